# Notes

## Open questions
- **What should become of a shard that loses a replica for good?** The spec lets a cut include only
  what every replica holds, and doesn't speak of replacing one. So that shard's later records wait
  for ever, and it can't finish retiring. The other shards carry on.
- **Is the same citation, sent twice, one record or two?** Here it's two, since records are opaque.

## Rules that must always hold
1. A record gets a position only once every replica of its shard holds it.
2. A cut never moves backward, and a retired shard never moves again.
3. Everyone sees the same feed: no two nodes ever hold different cuts under one number.
4. Positions are consecutive from 0, and a position never comes to mean another record.
5. Converting a position to its shard and offset, and back, returns the same number.
6. No stored record is lost, repeated or overtaken by a later one of its shard, even if the shard
   retires.
7. A slow or broken shard holds up only its own records.
