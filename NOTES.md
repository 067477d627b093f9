# Notes

## Open questions
None.

## Rules that must always hold
1. A record gets a position only once every replica of its shard holds that very record, or held it
   before being replaced.
2. A cut never moves backward, and a retired shard never moves again.
3. Everyone sees the same feed: no two nodes ever hold different cuts under one number.
4. Positions are consecutive from 0. Whatever is replaced, and whenever, a position keeps its shard,
   offset and record, and some replica still holds that record.
5. Converting a position to its shard and offset, and back, returns the same number.
6. No stored record is repeated or overtaken by a later one of its shard, even if the shard retires.
   Each is in the feed, waiting, or counted as lost, and just one of these. Only a `replace` loses
   records, and never one that a remaining replica holds.
7. A slow or broken shard holds up only its own records.
8. `feed --until T` prints every record that gets a position by T, and no other.
9. Without `--until`, `feed` exits with 0 only if it printed every stored record.
10. While some shard is sound, a record for `any` is stored by a sound shard, with or without a key.
    A shard is *sound* while it hasn't been told to retire and none of its replicas is crashed,
    isolated or filling.
11. While a key keeps its home, its records reach the feed in the order that they were sent.
12. A record with a key is stored once, or counted as refused, and never both.
13. A leader that a majority keep hearing from, counting itself, keeps the lead.
14. While a majority of the voters can be reached, however slowly, the feed goes on.
15. If the summary names no moved key, each key's records are in the feed in the order sent.

## Other rules
- A primary that has crashed, is filling or is retiring refuses a record. That's counted, and isn't
  tried again. Refused records don't affect the exit code.
- A record for `any` with no key goes to the next sound shard in turn, however slow or lossy. If
  none is sound, it goes to the next whose primary will take it, or else it's refused. The next turn
  begins after the shard that took it. That's judged for each record as it arrives, and no stored
  record moves.
- The first turn is the first shard's, and no refused record moves the turn.
- A record with a key goes to the key's *home*, and doesn't move the turn, if that shard is sound,
  or if none is and its primary will take the record. Otherwise, or if the key has no home, it goes
  as one with no key would, and the shard that stores it becomes the home. So a key leaves a home
  that isn't sound while another shard is, even if that home would take the record.
- Nothing else changes a key's home: not a refused record, a new shard, the old home's recovery, the
  loss of the key's records, or a fault that comes and goes between two of them.
- A key is all of the word after `any:`, even further colons, and is compared byte for byte. An
  empty one makes the scenario bad, even in a stream of no records.
- A citation that's sent twice is two records.
- A shard with a replica down waits until that's back or replaced, for ever if need be: its later
  records get no position, and it can't finish retiring.
- A backup never takes over from its primary. A shard that's told to retire while its primary is
  down or filling begins to once that's running and has filled.
- A message that's on its way to a machine when that's replaced is lost, and the newcomer never gets
  it. One that the old machine had sent arrives when it would have.
- A new backup fills only by catching up with its primary: one answer has to bring it to the end of
  the primary's log, as that stood when the answer was sent. While records keep coming, it may never
  do so.
- A new primary copies from the backups that it can reach while it waits for the rest, and what it
  has copied is kept even if they're then replaced. Once it has all of a backup's log, and that has
  said so, it doesn't wait for that backup again, or for a newcomer in its place.
- A record that no replica holds counts as waiting only while it's on its way to one that has, or
  could still get in time, every record before it. One that's crashed counts, since it may restart.
  So a record that's counted as lost at `--until` is lost in every longer run.
- A restart loses only a voter's reports, timers and leadership. A node needn't crash first. A
  follower that restarts begins a new wait for the leader that it last heard from.
- A message takes 1ms, plus the slowness at both ends and the jitter. Its fate is decided when it's
  sent, but it's lost if it arrives at a crashed node. Nodes act every 10ms.
- Jitter comes in whole milliseconds, so less than 1ms is none.
- Steps at the same time happen in the order written, and before any node acts or hears anything.
  Each record of a stream counts as a step on the stream's line.
- A leader is replaced when a majority haven't heard from it for 100ms. A voter waits 100ms longer
  for each election that it has stood in, and only a restart shrinks that wait.
- Only a leader's heartbeats and offers count as hearing from it. A candidate gets one wait from
  each voter that promises it. After that, any majority that agrees to stand before it hears of the
  win may do so.
- A leader that's slow but steady keeps the lead.
- A leader that hears of a rival's higher ballot outbids it. That holds up its cuts for a round trip
  to a majority and a tick or two, and doesn't lengthen its wait.
- A cut is committed only if something changed. One that just adds or retires a shard has no
  positions.
- After the last step, a run *settles* when every stored record is in the feed or lost, every
  retirement has finished, and each node that's running and connected has filled and caught up. A
  retired shard's replicas learn no more cuts once they've filled.
- The summary names every newcomer that's still filling, however the run ended. A run can settle
  with one that's crashed or isolated.
- Without `--until`, a run *stalls* if nothing changes for 10s plus 20 times the longest delay. That
  time begins once every message sent before the last step has arrived, and four of a voter's waits
  for the leader replace the 10s if they're longer.
- A run that stops at `--until` says which records and retirements are waiting. It names the nodes
  that are behind only if nothing has changed for as long as makes a stall.
- A run that stalls still prints its answer, and its summary says what's waiting: records,
  retirements, and nodes that are behind. `feed` and `cuts` then exit with 4, even if every record
  is in the feed, or some were lost. `locate` and `position` still exit with 0 or 1, and lost output
  is still 3.
- If records were lost, `feed` and `cuts` exit with 5 after a run that settled or stopped at
  `--until`.
- The feed that's printed is that of the voter that knows the most cuts, even if it has crashed.
- There are 1 to 99 voters, and 1 to 99 replicas, the same number for every shard.
- A shard's name is an ASCII letter followed by letters, digits, `-` and `_`. It can't be `any` or
  `voter`, and can't be used again after it retires.
- A record is stored without the ASCII whitespace at its two ends, such as spaces and tabs.
- `--exact` changes only the records that `feed` and `locate` print. `cuts` and `position` accept it
  and ignore it.
