# Reviews

## 2027-01-07, at 0c54a3a
One small bug, in the count of lost records. I found no wrong position, no wrong order within a
shard and no panic. Below, `;` is a line break in a scenario.

### What I tried
- 4,000 random scenarios on the built program, with 1 to 5 voters, 1 to 4 replicas, keys, streams at
  the edge of a batch, retirements, replacements, every fault, and delays of up to 15s. In each, the
  feed, waiting, lost and refused records added up to those sent, each shard kept its order,
  `--until` agreed with the times in `cuts`, and `locate` and `position` agreed with `feed`. No run
  stalled once its faults had healed, and none that stalled got further in twice the time. Where
  nothing was replaced, each record went to the shard that my own model of NOTES.md chose.
- The 24 given cases, and README.md's examples.
- Odd keys and text, CR LF, a byte-order mark, invalid UTF-8, an empty or cut-off file, a link, a
  pipe, the program's own output, a full or closed output, and huge numbers and times.
- A million keys on 3 and on 1,000 shards (1 to 7 s), 20,000 shards, 99 voters with 99 replicas, and
  70% to 95% loss. Only 95% made any run give up.

### Bug
**A record that's already lost is counted as waiting, and `feed --until` exits with 0.** It's minor:
it takes two replacements and a deadline soon after them, and the feed that's printed is right.

    replicas 3
    0s add a
    0s send a x
    100ms crash a/2
    100ms slow a/0 1s
    1200ms replace a/1
    1200ms send a y
    1300ms replace a/0
    1300ms isolate a/0

- **Right answer:** `feed - --until 2s` says `1 record lost`, and exits with 5. No replica has held
  `y` since 1300ms. NOTES.md lets such a record count as waiting only "while it's on its way to one
  that could still take it". `y` is on its way just to the new a/1, which can't take it: that lacks
  `x`, and can't get `x` from the machine that has gone.
- **What it did:** it said `a has 1 record waiting for a cut, and its replicas hold 0, 0, 1`, named
  no loss, and exited with 0. `position - a 1 --until 2s` said `a has a record at offset 1, but no
  cut includes it yet`. With `--until 2400ms`, and no further step, it says `1 record lost`, and
  exits with 5.

### For the owner to decide
Each of these is a gap that README.md or NOTES.md names, and that could hurt a user.

1. **A brief fault in a backup puts a withdrawal before its citation.** This is the open question in
   NOTES.md. `0s add a; 0s add b; 100ms send any:k cites; 101ms crash a/1; 101ms send any:k
   withdraws; 150ms restart a/1` gives `withdraws` position 0 and `cites` position 1. The ticket for
   keys would keep both on `a`, in order, since its primary takes them. Rule 10 moves the key.
2. **Nothing says that a key has moved.** That run exits with 0, and its summary just says that it
   settled. A planned retirement does the same, with no fault but slowness: `0s add a; 0s add b;
   0s slow b/1 1s; 0s send any x; 100ms send any:k cites; 101ms retire b; 101ms send any:k
   withdraws`. Should the summary count the keys that moved while they had records waiting?
3. **A long delay can cost minutes, where README.md leads one to expect 20 s.** Its figure for a
   backup that's an hour slow holds only up to 1,024 records or cuts, and each further 1,024 costs
   about 10 s more. I count this as the settled limit that every tick is played.
   - `0s add a; 0s slow a/1 1h; 0s stream a 20000 every 0s` took 216 s.
   - `0s add a; 0s slow a/1 1m; 0s stream a 1000000 every 0s` took 144 s.
   - `0s add a; 0s add b; 0s slow b/1 1h; 0s stream a 20000 every 10ms` took 228 s, though the slow
     shard has no records. With `--until 201s`, all 20,000 are printed in 0.2 s.
4. **Refused records don't affect the exit code.** `0s add a; 0s retire a; 0s send a x` exits with
   0, so a script that ignores the summary can't tell that a citation was turned away.
