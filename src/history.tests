import ./helpers { cut_of }

test "records go by cut, then by shard, then by offset" {
  var history = History()
  history.add(cut_of([1, 2]))
  history.add(cut_of([1, 2]))
  history.add(cut_of([2, 2, 1]))

  feed = [0, 1, 2, 3, 4].filter_map(position => history.locate(position))
  expect feed.map(source => "{source.shard}:{source.offset}").join(" ") == "0:0 1:0 1:1 0:1 2:0"
  expect history.cut_number(2) == 1 and history.cut_number(3) == 3
}

test "an empty history has no positions" (position: Int, source: Source) {
  expect History().locate(position) is none and History().position_of(source) is none
}

type Growth = Int where 0 <= it <= 3

// Each round says how much each shard grows by, and may name shards that are new.
test "positions match a feed that's written out in full" (rounds: List<List<Growth>>) {
  var history = History(), lengths = List<Size>(), feed = List<Source>()
  for round in rounds {
    for shard, growth in round {
      if shard == lengths.size { lengths.push(0) }
      for _ in 0..growth {
        feed.push(Source { shard, offset: lengths[shard] })
        lengths[shard] += 1
      }
    }

    history.add(cut_of(lengths))
  }

  for position, source in feed {
    expect history.locate(position) == source and history.position_of(source) == position
  }

  expect history.feed_size() == feed.size
  expect history.locate(-1) is none and history.locate(feed.size) is none
  for shard, offset in lengths { expect history.position_of(Source { shard, offset }) is none }
}
