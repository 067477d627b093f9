# Notes

## Open questions
- **What should become of a shard that loses a replica for good?** The spec lets a cut include only
  what every replica holds, and doesn't speak of replacing one. So that shard's later records wait
  for ever, and it can't finish retiring. The other shards carry on.
- **Is the same citation, sent twice, one record or two?** Here it's two, since records are opaque.
- **Should a record for `any` avoid a shard whose backup is down?** Here only the primary matters,
  so such a shard still takes its turn, and those records wait with it.
- **Should a run that stalls exit with an error?** Here it prints the feed so far and exits with 0,
  so a script that ignores the summary takes a partial feed for a whole one.
- **Should a voter's wait for the leader ever shrink?** Here only a restart resets it, so after a
  hundred elections, replacing a leader takes 10s.
- **Should a leader that's slow but steady be replaced?** Here only silence replaces it. One that
  slows to 2s a little at a time keeps the lead, and each record then takes 6s to reach the feed.
- **Should there be a way to print a record exactly?** Here a tab, or a direction mark in a Hebrew
  or Arabic citation, is printed as U+FFFD, even into a file.
- **Should jitter under 1ms count?** Here it's accepted and does nothing. Drawing it in microseconds
  would change what every seed gives.
- **Do scenarios need to span days?** Here every tick is played, so an idle day takes about 20 s,
  and a delay of a year runs out of memory. Skipping idle ticks would change what every seed gives.

## Rules that must always hold
1. A record gets a position only once every replica of its shard holds it.
2. A cut never moves backward, and a retired shard never moves again.
3. Everyone sees the same feed: no two nodes ever hold different cuts under one number.
4. Positions are consecutive from 0, and a position never comes to mean another record.
5. Converting a position to its shard and offset, and back, returns the same number.
6. No stored record is lost, repeated or overtaken by a later one of its shard, even if the shard
   retires.
7. A slow or broken shard holds up only its own records.
8. `feed --until T` prints every record that gets a position by T, and no other.

## Other rules
- A primary that has crashed or is retiring refuses a record. That's counted, and isn't tried again,
  except that a record for `any` shard goes to the next one that will take it.
- A backup never takes over from its primary. A shard that's told to retire while its primary is
  down begins to when that restarts.
- A restart loses only a voter's reports, timers and leadership. A node needn't crash first.
- A message takes 1ms, plus the slowness at both ends and the jitter. Its fate is decided when it's
  sent, but it's lost if it arrives at a crashed node. Nodes act every 10ms.
- Jitter comes in whole milliseconds, so less than 1ms is none.
- Steps at the same time happen in the order written, and before any node acts or hears anything.
  Each record of a stream counts as a step on the stream's line.
- A leader is replaced when a majority haven't heard from it for 100ms. A voter waits 100ms longer
  for each election that it has stood in since it started.
- A cut is committed only if something changed. One that just adds or retires a shard has no
  positions.
- After the last step, a run *settles* when every stored record is in the feed, every retirement has
  finished, and each node that's running and connected has caught up. A retired shard's replicas
  learn no more cuts.
- Without `--until`, a run *stalls* if nothing changes for 10s plus 20 times the longest delay. That
  time begins once every message sent before the last step has arrived, and four of a voter's waits
  for the leader replace the 10s if they're longer.
- A run that stops at `--until` says which records and retirements are waiting. It names the nodes
  that are behind only if nothing has changed for as long as makes a stall.
- A run that stalls still prints the feed so far and exits with 0, and its summary says what's
  waiting: records, retirements, and nodes that are behind.
- The feed that's printed is that of the voter that knows the most cuts, even if it has crashed.
- There are 1 to 99 voters, and 1 to 99 replicas, the same number for every shard.
- A shard's name is an ASCII letter followed by letters, digits, `-` and `_`. It can't be `any` or
  `voter`, and can't be used again after it retires.
- A record's control characters and direction marks are printed as U+FFFD.
