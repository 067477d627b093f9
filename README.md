# citefeed

A citation index takes in records faster than one machine could put them in order. So it spreads
them over *shards*, which store them first and number them later, to make one permanent *feed*.

citefeed is for trying that design out. You write a *scenario*, which says when records arrive and
what goes wrong. The command plays it on a simulated network, and then prints the feed, or says
where any record in it came from.

## How a record gets its position

- A shard is a group of machines, called *replicas*, that each keep a copy of its *log* of records.
  One is the *primary*, which takes in new records. The others are *backups*, which copy from it.
- A record's *offset* is its place in its shard's log, and its *position* is its place in the feed.
  Both count from 0.
- The replicas report only the lengths of their logs to a small group of *voters*.
- One voter is the *leader*. It offers a *cut*, which says how far all of each shard's replicas have
  reached, and *commits* that cut once a majority of the voters accept it. It does so only when
  something has changed.
- Every *node*, whether it's a replica or a voter, works out the same positions from the cuts: by
  cut, then by shard, then by offset. A cut that only adds or retires a shard has no positions.
- When the voters stop hearing from their leader, they elect another. Each candidate stands with a
  *ballot*, which is a number that ranks it against the others. A voter that backs a ballot promises
  to ignore lower ones.
- Nodes act at each *tick*, which comes every 10ms of simulated time, and when a message arrives.

## Running it

Build it with `stet build`, which writes tmp/main. The scenario in examples/slow.txt starts two
shards, slows down the backup of one, and sends three records:

    0ms   add journals
    0ms   add books
    0ms   slow books/1 150ms
    100ms send books Okafor 2019 cites Lindqvist 1987
    150ms send journals Ito 2024 cites Okafor 2019
    200ms send journals Ito 2024 cites Marsh 2001

`feed` plays it until the run *settles*, with nothing left to wait for, and prints the feed:

    $ tmp/main feed examples/slow.txt
    citefeed: settled at 640ms, with 3 records in 4 cuts
    position  cut  shard     offset  record
           0    2  journals       0  Ito 2024 cites Okafor 2019
           1    3  journals       1  Ito 2024 cites Marsh 2001
           2    4  books          0  Okafor 2019 cites Lindqvist 1987

Okafor's record arrived first, but its shard was slow to copy it, and the others didn't wait.

| Command | Prints |
|-|-|
| `tmp/main cuts examples/slow.txt` | each cut, when it was committed, and by whom |
| `tmp/main locate examples/slow.txt 2 0` | the shard, offset and record at positions 2 and 0 |
| `tmp/main position examples/slow.txt books 0` | the position of that shard's offset 0, which is 2 |
| `tmp/main feed examples/slow.txt --until 300ms` | the feed as it stood at that time |

examples/library.txt is a longer scenario, in which a leader crashes, a shard joins and another
retires.

`--seed N` chooses the network's random faults, and the same seed gives the same run. A scenario
named `-` is read from standard input. The summary of the run goes to standard error.

A record's control characters and direction marks, even tabs, are printed as U+FFFD, so that it's
safe to show in a terminal. With `--exact`, `feed` and `locate` print each just as it's stored.

A run *stalls*, and gives up, when nothing has changed for a long time, which very heavy loss can
cause too. `--until T` makes it keep trying: it then ends when it settles, or else stops at T.

| Exit code | Means |
|-|-|
| 0 | The run settled or stopped at `--until`, or `locate` or `position` found what you asked for. |
| 1 | What you asked for isn't in the feed. |
| 2 | The scenario or the command line is bad. |
| 3 | The output couldn't be written. |
| 4 | The run stalled, so what `feed` or `cuts` printed may be short. |
| 5 | Records were lost with a replaced machine. `feed` and `cuts` exit with this in place of 0. |

Refused records don't affect the exit code. Only the summary counts them.

## Scenarios

A scenario may begin with `voters N` (3 by default) and `replicas N` (2 for each shard by default).
Each other line is a time, such as `250ms`, and an action, in order of time. A line that begins
with `#` is a comment.

| Action | What happens |
|-|-|
| `add SHARD` | A new shard starts. |
| `retire SHARD` | It stops taking records, and retires once a cut includes all that it has. |
| `send SHARD RECORD` | The rest of the line arrives as a record. With `any` as the shard, the sound shards take turns. `any:KEY` keeps a key's records together. |
| `stream SHARD COUNT every DURATION` | That many made-up records arrive. `any` and `any:KEY` work here too. |
| `slow NODE DURATION` | Each message to or from it takes that much longer. `0s` ends that. |
| `crash NODE`, `restart NODE` | It stops, or starts again from what it had stored. |
| `isolate NODE`, `reconnect NODE` | It keeps running, but is cut off from every other node. |
| `replace SHARD/N` | That machine is gone with all that it stored, and an empty newcomer takes its name. |
| `lose N%`, `duplicate N%`, `jitter DURATION` | The whole network loses, repeats or randomly delays messages. |

A NODE is `voter/0` or `books/1`, where replica 0 is the shard's primary. `voter` or `books` alone
means the whole group.

A shard is *sound* while it hasn't been told to retire and none of its replicas is crashed,
isolated or still *filling* with records after a `replace`. If none is sound, a record for `any`
goes to the next in turn whose primary will take it. A refused record doesn't move the turn.

## Keeping a paper's citations together

Records for `any` are dealt out one by one, so a later one can get an earlier position. To keep some
in order, give them the same key, in `send` or `stream`. This is examples/keys.txt:

    0ms   add east
    0ms   add west
    0ms   slow east/1 200ms
    100ms send any:10.1000/182 Ito cites Marsh
    100ms send any:10.1000/182 Ito withdraws Marsh
    100ms send any Chen cites Duval

Without the key, the withdrawal would go to west, and come first.

    $ tmp/main feed examples/keys.txt
    citefeed: settled at 840ms, with 3 records in 3 cuts
    position  cut  shard  offset  record
           0    2  west        0  Chen cites Duval
           1    3  east        0  Ito cites Marsh
           2    3  east        1  Ito withdraws Marsh

- The key is the rest of the word, of any characters, and can't be empty. It's compared exactly,
  including case, has nothing to do with shard names, and isn't part of the record.
- A key's first record takes its turn like any other, and the shard that stores it becomes the key's
  *home*. Later ones go there, even if it's slow, and don't move the turn. Adding a shard moves no
  key.
- A record is treated like its key's first in two cases. One is that the home would refuse it,
  because that's retiring or its primary is crashed or filling. The other is that the home isn't
  sound and another shard is. Nothing else moves a key, and it stays at its new home when the old
  one recovers.
- A record that no shard takes is refused, and leaves its key's home as it was.

**A key's records can still get out of order when its home changes.** No stored record moves, so
those at the new home can overtake any that are still waiting for a cut at the old one. A key also
doesn't order records that were sent without it, or save one from being lost in a `replace`.

So the summary has a line such as `citefeed: 2 keys moved`, for every command, however the run ends.
It counts each key whose home has changed, once, whether or not its order suffered. Getting a first
home isn't a move. If there's no such line, each key's records are in the feed in the order sent. A
move doesn't change the exit code.

## Replacing a replica

`replace` names one primary or backup, even of a retired shard. Voters can't be replaced, and nor
can a whole shard at once. In examples/replacement.txt, a primary dies with a record's only copy:

    0ms   add books
    0ms   send books Okafor 2019 cites Lindqvist 1987
    100ms isolate books/0
    200ms send books Marsh 2001 cites Duval 1964
    1s    replace books/0
    2s    send books Duval 1964 cites Euler 1736

The next record takes the lost one's offset, and the command exits with 5.

    $ tmp/main feed examples/replacement.txt
    citefeed: settled at 2.04s, with 2 records in 2 cuts
    citefeed: 1 record lost
    position  cut  shard  offset  record
           0    1  books       0  Okafor 2019 cites Lindqvist 1987
           1    2  books       1  Duval 1964 cites Euler 1736

- The newcomer is running, connected and not slow. It's *filling* until it has caught up, over the
  network, and the summary names any that hasn't.
- A new backup copies from its primary, once that has filled. It fills only by catching up with the
  primary, which it may not do while records keep coming.
- A new primary waits to hear from every backup, takes the longest log, and refuses records until
  then.
- A record that no remaining replica holds is *lost*, unless it was on its way to one and gets there
  in time. Until then it's waiting, but only while that replica has, or could still get in time,
  every record before it. One that's counted as lost stays lost, and one that has a position is
  never lost.
- A `replace` is *declined*, and changes nothing, unless another replica of the shard isn't filling.
  One that's crashed or isolated counts. The summary says how many were declined.

## Slow voters

- A leader that has committed a cut keeps the lead while a majority, counting itself, keep hearing
  from it, even if it's slow. A voter that still hears the leader ignores any rival, and the leader
  outbids the rival's ballot, so that the rival can vote for it again.
- A voter gives up on a silent leader after one *wait*, which is 100ms at first and grows with each
  election that it stands in. A majority that's running, connected and not slow then elects a new
  one, as it would if the slow voters had crashed. A slow voter that asks for its votes just then
  costs it one more wait.
- A slow voter still counts. When a majority needs it, the feed goes on at its pace.

**A slow voter can still win an election over fast ones,** and then keeps the lead like any other.
Its request for votes has to reach them while they have no leader, and they have to hear that it has
won before they've elected one of their own. That happens if:

- its round trip to them takes no longer than about one wait, or
- the fast voters can't elect anyone in that time, because too few of them are running and
  connected, or because their messages are lost or delayed.

A slow leader's last heartbeats also arrive late, so the others are that late to miss it.

## How it works

| In src/ | |
|-|-|
| cuts, history | Cuts, and the positions that follow from them |
| replica | A backup fetches records from its primary, a new primary gathers them from its backups, and every replica reports its length |
| reports | The next cut takes each shard as far as its slowest replica, among reports of one epoch |
| consensus, voter, allegiance | Multi-Paxos on the cuts, the election of a leader, and whom a voter follows |
| messages, cluster | What the nodes say, and all of them together |
| scenario, simulation, agenda | Reading a scenario, playing it, and the order of its events |
| fleet | Crashes, retirements and replacements, and which shards are sound |
| intake | Which shard stores a record: the turn for `any`, and the keys' homes |
| network, transit, batches | A message's delays, and holding it once until its last copy is delivered |
| losses, lull | Which records are lost, and when a run has stalled |
| views, main | The command |
| proofs/ | Why the rules hold. Start with guarantees.stet and history.stet |
| tests/ | Tests of whole runs, with a file for each subject. A module's own tests are beside it |

Each new primary begins an *epoch*, since it may reuse offsets. A backup joins that once the primary
has all of its log, and from then on ignores the old primary's records.

## What's proved, and what's only tested

These promises of SPEC.md are proved of the code that the nodes run:

- A cut includes only records that every replica of their shard holds, or held before it was
  replaced.
- A cut never moves backward.
- Positions are consecutive and permanent, and every node works out the same ones.
- Converting a position to its shard and offset, and back, returns the same number.

It isn't proved that a stored record ever gets a position, or that a leader is elected and keeps the
lead. Those are only tested. So are most of the simulation, the reading of scenarios, the printing
and the exit codes. `stet prove` checks the proofs, and `stet test --scripts` runs the tests. The
rest of this section has the details.

### What the proofs assume

The proofs about the nodes allow any loss, repetition and reordering of messages, any restarts, any
replacements, and any adding and retiring of shards. They assume three things:

- Stored state survives a crash.
- A newcomer gets none of the messages that were sent to the old machine.
- Whoever replaces a machine knows the shard's epoch, and which of its replicas are filling, even
  those that are down. The simulation just looks, and no message carries that.

### Proved of records, cuts and positions

Here a shard's log is its primary's records, or while that's filling, those of the last primary that
had filled.

- If any node has given a record a position, every replica of its shard holds that very record, or
  is filling in the place of a machine that did.
- Whatever is replaced, and whenever, a position keeps its shard, offset and record, and some
  replica still holds that record.
- A replacement is declined exactly when every other replica of the shard is filling. One that's
  declined changes no node, and one that goes ahead changes only the node that it names.
- No two nodes hold different cuts under one number, or different sources for one position.
- No leader offers a cut that moves a shard backward, or that moves a retired shard at all.
- No node changes or drops a record or a cut unless it's replaced, and later cuts never change what
  a position means.
- A record that arrives is either counted as refused, or stored once, at the end of one shard's log.
  If it names a shard, no other stores it. No tick, message or restart adds a record to that log.
- Each replica holds its shard's log, or the start of it. That log shrinks only as a new primary
  finishes filling, and even then keeps all that any replica holds.
- Positions are consecutive from 0. Converting one to its shard and offset and back returns the same
  number, and every record that a cut includes has exactly one, in its shard's order.
- A shard's log ends for good only if the shard was told to retire. A replica reports that end only
  once it holds the whole log.
- A cut retires a shard only at the very end of its log, so no record that a replica holds is left
  out.
- No tick or message makes a node panic, outside the few short functions that add to a count, such
  as the one that notes a report. The proof leaves those out, since a count could overflow.

### Proved of single steps

Each of these steps toward the feed is proved to happen, whatever any other shard is doing:

- At every tick until it learns that its shard has retired, a replica reports its log's length to
  every voter, and a backup that hasn't reached the end of the log asks for more. A primary that
  has filled answers with the next records, a batch at a time, and the backup stores those of its
  own epoch.
- At every tick, a new primary asks each backup that it's waiting for. The backup answers with the
  next records, or joins the primary's epoch once there are none.
- A voter notes each report that hasn't been overtaken. A newly planned cut takes each shard that
  hasn't retired as far as the leader has heard that all of its replicas have reached in one epoch,
  and retires it once they've all reported the end in one epoch.
- A leader with no cut in flight offers the planned one at its next tick, if anything changed, and
  keeps offering it to every voter. A voter accepts it if that's its own next cut and it has seen no
  later election. The leader counts each acceptance, and commits the cut as soon as it has counted
  a majority. No shard's report disturbs that.
- However far behind a node is, a voter that it asks sends the next cuts that it knows, a batch at a
  time, and the node takes them in.

These steps toward keeping a leader, or replacing one, are also proved:

- A voter that hears from a leader, and has promised no higher ballot, begins a whole wait. Until
  that ends or it restarts, it stays with that leader, unless it hears from another that has won a
  later election.
- A leader that's in such a wait, having heard itself, doesn't give way to a rival's request for
  votes or to another voter's doubts. Its ballot ends up above theirs.
- No message restarts a voter's wait, except a leader's or one that raises its ballot.

The proofs stop at single steps. They don't say that the steps add up to progress, or to a leader
keeping the lead.

### Proved of the simulation

- While some shard is sound, a record that arrives for `any` is stored by a sound shard, with or
  without a key.
- A record with a key is stored once or counted as refused, and never both. If it's stored, it's
  last in the log of the shard that's then its key's home, and no other key's home changes. If it's
  refused, no home changes.
- An arrival notes a key as moved just when it takes the key from one home to another.
- A refused record doesn't move the turn.
- If a key's home is sound, the key's record is stored there, and doesn't move the turn. That also
  holds when no shard is sound, unless the home is retiring or its primary is crashed or filling.
- A run with `--until T` never ends as stalled: it ends as settled, or as stopped at T. A run
  without it ends only as settled or stalled.

Those are about one record's arrival, or the ending that a run reports. That a key's records stay in
order over a whole run, and that a run really keeps trying until T, are only tested.

### Checked as it runs

- A leader checks that a cut doesn't move backward before it commits it. That's proved never to
  fail.
- A run counts as settled only after a check, which is proved to pass only if every record that a
  replica holds is in the feed, just the shards that were told to retire have, and every newcomer
  that's running and connected has filled.
- A count that overflowed would stop the program.

### Only tested

- That the steps add up: a leader is elected, every stored record reaches the feed and a retirement
  finishes, once the shard's replicas and a majority of the voters can be reached. That's tested
  with drawn faults, both when they all heal and when a replica and a minority of the voters stay
  down, and with a bare majority of slow voters. On a calm network, a broken shard doesn't delay
  another's records at all.
- That a leader which a majority keep hearing from keeps the lead, and that a fast majority replace
  a lost one within about two waits. That's tested with drawn restarts and faults in a slow
  minority.
- That a newcomer finishes filling, that a retirement then finishes, and that a new primary of a
  retiring shard is told so before any record reaches it.
- The count of lost records, and so that every stored record is in the feed, waiting or lost, and
  just one of these. That's tested by following each record through drawn faults and replacements,
  and comparing the count with what the batches on their way could still save.
- That a node which is behind asks for cuts, and catches up. That's tested with a voter, a new shard
  and a backup that are each over two batches behind.
- When a voter stands for election, and that a restart loses its reports and leadership.
- Playing a scenario's steps, passing messages between nodes, and the simulated faults and clock.
- That a run which stalls says why, and is really stuck. With very heavy loss it may not be.
- Which arrivals are refused, whose turn it is for `any`, where such a record goes when no shard is
  sound, and which shard becomes a key's new home. That's compared with a plain model, on drawn
  faults.
- That only an arrival changes a home, and that over a whole run a key's records reach the feed in
  the order sent while it keeps its home. That's tested with drawn faults and replacements.
- That the summary counts just the keys that moved. That's compared with the printed feed, on drawn
  faults.
- That `--until T` plays every event up to T and no other, so that it prints the feed at that time.
- Reading scenarios, including which keys are the same, printing, including `--exact`, and that the
  feed printed is the longest that any voter has.
- The exit codes, including that without `--until`, `feed` exits with 0 only if the run settled and
  lost nothing.

## Limits

A run keeps everything in memory. Every tick is played, even while the scenario is idle, or is stuck
and waiting for `--until`.

- Five million records take about 3 s and 700 MB.
- A million records with different keys take about 1 s and 400 MB.
- Each simulated hour of a small cluster takes a second or two.
- Long delays cost more, since nodes repeat their requests at every tick. A node copies 1,024
  records or cuts for each round trip, so the cost grows with each 1,024. A backup that's an hour
  slow takes about 16 s for 1,000 records and 62 s for 5,000, and about 400 MB for either.
- A newcomer copies 1,024 records for each round trip, and at most that for each tick, so five
  million take 49 simulated seconds or more.
