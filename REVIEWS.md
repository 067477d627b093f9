# Reviews

## 2027-01-07, at 0c54a3a
One small bug, in the count of lost records. I found no wrong position, no wrong order within a
shard and no panic. Below, `;` is a line break in a scenario.

### What I tried
- 4,000 random scenarios on the built program, with 1 to 5 voters, 1 to 4 replicas, keys, streams at
  the edge of a batch, retirements, replacements, every fault, and delays of up to 15s. In each, the
  feed, waiting, lost and refused records added up to those sent, each shard kept its order,
  `--until` agreed with the times in `cuts`, and `locate` and `position` agreed with `feed`. No run
  stalled once its faults had healed, and none that stalled got further in twice the time. Where
  nothing was replaced, each record went to the shard that my own model of NOTES.md chose.
- The 24 given cases, and README.md's examples.
- Odd keys and text, CR LF, a byte-order mark, invalid UTF-8, an empty or cut-off file, a link, a
  pipe, the program's own output, a full or closed output, and huge numbers and times.
- A million keys on 3 and on 1,000 shards (1 to 7 s), 20,000 shards, 99 voters with 99 replicas, and
  70% to 95% loss. Only 95% made any run give up.

### Bug
**A record that's already lost is counted as waiting, and `feed --until` exits with 0.** It's minor:
it takes two replacements and a deadline soon after them, and the feed that's printed is right.

    replicas 3
    0s add a
    0s send a x
    100ms crash a/2
    100ms slow a/0 1s
    1200ms replace a/1
    1200ms send a y
    1300ms replace a/0
    1300ms isolate a/0

- **Right answer:** `feed - --until 2s` says `1 record lost`, and exits with 5. No replica has held
  `y` since 1300ms. NOTES.md lets such a record count as waiting only "while it's on its way to one
  that could still take it". `y` is on its way just to the new a/1, which can't take it: that lacks
  `x`, and can't get `x` from the machine that has gone.
- **What it did:** it said `a has 1 record waiting for a cut, and its replicas hold 0, 0, 1`, named
  no loss, and exited with 0. `position - a 1 --until 2s` said `a has a record at offset 1, but no
  cut includes it yet`. With `--until 2400ms`, and no further step, it says `1 record lost`, and
  exits with 5.

### For the owner to decide
Each of these is a gap that README.md or NOTES.md names, and that could hurt a user.

1. **A brief fault in a backup puts a withdrawal before its citation.** This is the open question in
   NOTES.md. `0s add a; 0s add b; 100ms send any:k cites; 101ms crash a/1; 101ms send any:k
   withdraws; 150ms restart a/1` gives `withdraws` position 0 and `cites` position 1. The ticket for
   keys would keep both on `a`, in order, since its primary takes them. Rule 10 moves the key.
2. **Nothing says that a key has moved.** That run exits with 0, and its summary just says that it
   settled. A planned retirement does the same, with no fault but slowness: `0s add a; 0s add b;
   0s slow b/1 1s; 0s send any x; 100ms send any:k cites; 101ms retire b; 101ms send any:k
   withdraws`. Should the summary count the keys that moved while they had records waiting?
3. **A long delay can cost minutes, where README.md leads one to expect 20 s.** Its figure for a
   backup that's an hour slow holds only up to 1,024 records or cuts, and each further 1,024 costs
   about 10 s more. I count this as the settled limit that every tick is played.
   - `0s add a; 0s slow a/1 1h; 0s stream a 20000 every 0s` took 216 s.
   - `0s add a; 0s slow a/1 1m; 0s stream a 1000000 every 0s` took 144 s.
   - `0s add a; 0s add b; 0s slow b/1 1h; 0s stream a 20000 every 10ms` took 228 s, though the slow
     shard has no records. With `--until 201s`, all 20,000 are printed in 0.2 s.
4. **Refused records don't affect the exit code.** `0s add a; 0s retire a; 0s send a x` exits with
   0, so a script that ignores the summary can't tell that a citation was turned away.

## 2027-01-07, a second review, at 167bc43
Two bugs in elections, which delay the feed, and a tiny one in the turn for `any`. I found no wrong
position, no record missing or repeated, and no panic. The code hasn't changed since the review
above, so its bug and questions stand. Again, `;` is a line break.

### What I tried
- When cuts are committed, and by whom, as slow voters meet restarts and elections.
- 2,000 random scenarios of slow, crashed and restarted voters under a steady stream. Each settled,
  with every record in order.
- 4,500 random scenarios of up to 300 steps, dense with replacements, with up to 9 voters and 6
  replicas, and times in microseconds. Each settled once healed, and its counts added up. An idle
  last line changed no feed, and a later `--until` never gave a shorter feed or fewer lost records.
  In the 1,500 with faults in just one shard, the other's records weren't delayed at all.
- Every Unicode character in a record, with and without `--exact`, a shard name of 5,000 letters,
  delays of thousands of years, and odd command lines.
- A simulated day of 864,000 cuts (25 s), 300 shards that retire in turn (6 s and 2.3 GB), a million
  records past 999 retired shards (5 s), 999 replacements, a minute of jitter, and 2 KB records.

### Bugs
1. **With one voter slow, a leader that restarts isn't replaced for twice that slowness, and the
   whole feed stops.**

       0s add a
       0s slow voter/2 5s
       0s stream a 2000 every 50ms
       20s restart voter/1

   - **Right answer:** cuts go on from about 20.2s. NOTES.md says that a restart loses the lead, and
     that "a leader is replaced when a majority haven't heard from it for 100ms". voter/0 and
     voter/1 are a majority, and are running, connected and fast. With `0s crash voter/2` in place
     of the `slow`, the next cut is at 20.212s, and `feed - --until 30s` prints 600 records.
   - **What it did:** `cuts -` shows none between 19.972s and 30.092s, and `feed - --until 30s`
     prints 400 records. So a slow voter does more harm than a dead one. There's no such gap with a
     record every 200ms, or with five voters.

2. **A slow voter takes the lead from a leader that's working, and keeps it.**

       0s add a
       0s slow voter/2 30s
       0s stream a 60000 every 10ms
       5m restart voter/1

   - **Right answer:** once voter/1 leads again, it keeps the lead, by the same rule: no fault
     follows, and voter/0 hears from it at every tick. With voter/2 crashed instead, every record is
     in the feed by 600.04s.
   - **What it did:** after the gap of bug 1, `cuts -` shows voter/1 committing a cut at every tick
     from 360.112s to 420.092s. Then there's none for 90s, and the rest are voter/2's, one a minute.
     The last record gets its position at 690.142s.
   - It happens without bug 1's gap too. In `0s add a; 0s slow voter/2 5s; 0s stream a 100 every 1s;
     20s isolate voter/2; 21s reconnect voter/2; 30500ms restart voter/1`, voter/1 numbers the
     record of 40s in 22ms. Then voter/2 takes over for good, and the record of 42s waits 24s.

3. **A refused record moves the turn, though it isn't the very first for `any`.** This is tiny,
   since it needs a record that's sent before any shard is added.

       0s send any p
       0s add a
       0s crash a/0
       0s send any q
       0s restart a/0
       0s add b
       0s send any r

   - **Right answer:** `r` goes to `a`, as it does without `q`. NOTES.md says that "a refused record
     doesn't move the turn". Its one exception is for `p`, and no shard had been added by then.
   - **What it did:** `feed -` shows `r` on `b`.

### For the owner to decide
**When has a new backup filled, if records keep coming?** NOTES.md says "once it holds all that its
primary held at some time since the `replace`". Take `0s add a; 0s stream a 30000 every 1ms; 2s
replace a/1; 2s slow a/1 1s`, where the primary holds 2,001 records at the `replace`. With `--until
20s`, a/1 holds 8,192 and `is still filling`, and a further step `20s replace a/0` is declined. The
ticket just says "caught up", and a/1 is 11,809 behind, so it may be NOTES.md that should change.
