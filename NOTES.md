# Notes

## Rules that must always hold
- A record gets a position only once every replica of its shard holds that very record, or held it
  before being replaced.
- A cut never moves backward, and a retired shard never moves again.
- Everyone sees the same feed: no two nodes ever hold different cuts under one number.
- Positions are consecutive from 0, and converting one to its shard and offset, and back, returns
  the same number. Whatever is replaced, and whenever, a position keeps its shard, offset and
  record, and some replica still holds that record.
- A record is stored once or counted as refused, and never both. One that's stored is in the feed,
  waiting, or counted as lost, and just one of these. Only a `replace` loses records, and never one
  that a remaining replica holds.
- No stored record is repeated, or overtaken by a later one of its shard, even if the shard retires.
- A slow or broken shard holds up only its own records.
- While some shard is sound, a record for `any` is stored by a sound shard, with or without a key.
- While a key keeps its home, its records reach the feed in the order that they were sent. If the
  summary names no moved key, that holds of every key for the whole run.
- A leader that a majority keep hearing from, counting itself, keeps the lead.
- While a majority of the voters can be reached, however slowly, the feed goes on.
- `feed --until T` prints every record that gets a position by T, and no other.
- Without `--until`, `feed` exits with 0 only if it printed every stored record.

## Other rules

### Scenarios
- There are 1 to 99 voters, and 1 to 99 replicas, the same number for every shard.
- A shard's name is an ASCII letter followed by letters, digits, `-` and `_`. It can't be `any` or
  `voter`, and can't be used again after it retires.
- A record is stored without the ASCII whitespace at its two ends, such as spaces and tabs.
- A citation that's sent twice is two records.
- Steps at the same time happen in the order written, and before any node acts or hears anything.
  Each record of a stream counts as a step on the stream's line.

### Shards
- A primary that has crashed, is filling or is retiring refuses a record, which isn't tried again.
- The first turn for `any` is the first shard's, and each later one begins after the shard that took
  the last.
- A shard with a replica down waits until that's back or replaced, for ever if need be: its later
  records get no position, and it can't finish retiring.
- A shard that's told to retire while its primary is down or filling begins to once that's running
  and has filled. A backup never takes over.
- A new backup has caught up only when one answer brings it to the end of the primary's log, as that
  stood when the answer was sent.
- A new primary copies from the backups that it can reach while it waits for the rest, and what it
  has copied is kept even if they're then replaced. Once it has all of a backup's log, and that has
  said so, it doesn't wait for that backup again, or for a newcomer in its place.
- A record that's on its way only to a crashed replica can still count as waiting, since that may
  restart.

### Messages
- A message takes 1ms, plus the slowness at both ends and the jitter. Its fate is decided when it's
  sent, but it's lost if it arrives at a crashed node.
- A message that's on its way to a machine when that's replaced is lost. One that the old machine
  had sent arrives when it would have.
- Jitter comes in whole milliseconds, so less than 1ms is none.

### Voters
- A restart loses only a voter's reports, timers and leadership. A node needn't crash first. A
  follower that restarts begins a new wait for the leader that it last heard from.
- A voter's wait grows by 100ms each time that it stands, and only a restart shrinks it.
- Only a leader's heartbeats and offers count as hearing from it. A candidate gets one wait from
  each voter that promises it. After that, any majority that agrees to stand before it hears of the
  win may do so.
- Outbidding a rival holds up a leader's cuts for a round trip to a majority and a tick or two, and
  doesn't lengthen its wait.

### The end of a run
- After the last step, a run *settles* when every stored record is in the feed or lost, every
  retirement has finished, and each node that's running and connected has filled and caught up. A
  retired shard's replicas learn no more cuts once they've filled.
- Without `--until`, a run *stalls* if nothing changes for 10s plus 20 times the longest delay. That
  time begins once every message sent before the last step has arrived, and four of a voter's waits
  for the leader replace the 10s if they're longer. It can stall with every record in the feed.
- The summary of a run that didn't settle says which records and retirements are waiting. It names
  the nodes that are behind only if nothing has changed for as long as makes a stall.
- Where several exit codes apply, 3 comes before 4, and 4 before 5.
- The feed that's printed is that of the voter that knows the most cuts, even if it has crashed.
- `cuts` and `position` accept `--exact`, and ignore it.
