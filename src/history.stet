// The series of committed cuts, and the feed positions that follow from it.
//
// The feed lists the records that cut 1 adds, then those that cut 2 adds, and so on. Within a cut
// they go by shard, and within a shard by offset.
part proofs/history

import ./cuts { Cut, ShardId }

// Where a record is stored.
pub data Source { shard: ShardId, offset: Size }

// Cut 0 is empty, and every node starts with it.
pub type History { pub readonly cuts: List<Cut> } where cuts.size > 0
  claim @cuts[0].marks.is_empty()
  // No cut is behind an earlier one.
  claim every later in 0..@cuts.size {
    every earlier in 0..later { @cuts[later].extends(@cuts[earlier]) }
  }

pub fn History.new() -> History { History { cuts: [Cut([])] } }

pub fn History.latest(self) -> read Cut { @cuts[@cuts.size - 1] }

pub fn History.feed_size(self) -> Size { @latest().total }

pub fn History.add(edit self, cut: Cut) {
  require cut.follows(@latest())
  claim @cuts == old @cuts + [cut]

  @cuts.push(cut)
}

// Each cut that's new in this run is a step forward from the one before it.
pub spec fn History.is_continued_by(self, first: Size, batch: [Cut]) -> Bool {
  first > @cuts.size or every at, cut in batch {
    first + at < @cuts.size
      or cut.extends(if first + at == @cuts.size { @latest() } else { batch[at - 1] })
  }
}

// Adds what's new in a run of another node's cuts, unless that would leave a gap.
pub fn History.learn(edit self, first: Size, batch: [Cut]) {
  proved require @is_continued_by(first, batch)
  claim never panics
  claim @cuts
    == if first <= old @cuts.size <= first + batch.size {
      old @cuts + batch[old @cuts.size - first..]
    } else {
      old @cuts
    }

  // Each new replica learns every earlier cut, so it would be slow to check them again, as `add`
  // does.
  for at, cut in batch {
    if first + at == @cuts.size { @cuts.push(cut) }
  }
}

// Returns the number of the cut that gave out this position, if any has.
pub fn History.cut_number(self, position: Int) -> Size? {
  claim (result is not none) == (0 <= position < @feed_size())
  claim if result is some(number) {
    0 < number < @cuts.size and @cuts[number - 1].total <= position < @cuts[number].total
  }

  if not 0 <= position < @feed_size() { return none }
  @cuts.partition_point(cut => cut.total <= position)
}

pub fn History.locate(self, position: Int) -> Source? {
  // Positions are consecutive: every number below the feed's size has a record, and no other does.
  claim (result is not none) == (0 <= position < @feed_size())
  claim if result is some(source) { @numbers(source, position) }
  claim never panics

  number = try @cut_number(position)
  source_between(@cuts[number - 1], @cuts[number], position)
}

// Returns none until a cut includes the record.
pub fn History.position_of(self, source: Source) -> Size? {
  claim (result is not none) == (source.offset < @latest().length(source.shard))
  claim if result is some(position) { @numbers(source, position) }
  claim never panics

  if source.offset >= @latest().length(source.shard) { return none }
  number = @cuts.partition_point(cut => cut.length(source.shard) <= source.offset)
  position_between(@cuts[number - 1], @cuts[number], source)
}

// Some cut adds this record to the feed, at this position.
pub spec fn History.numbers(self, source: Source, position: Int) -> Bool {
  any number in 1..@cuts.size { adds(@cuts[number - 1], @cuts[number], source, position) }
}

spec fn adds(previous: Cut, cut: Cut, source: Source, position: Int) -> Bool {
  previous.length(source.shard) <= source.offset < cut.length(source.shard)
    and position
      == start_of(previous, cut, source.shard) + source.offset - previous.length(source.shard)
}

// The position of the first record that `cut` adds from this shard.
spec fn start_of(previous: Cut, cut: Cut, shard: ShardId) -> Int {
  if shard == 0 { return previous.total }
  start_of(previous, cut, shard - 1) + cut.length(shard - 1) - previous.length(shard - 1)
}

fn source_between(previous: Cut, cut: Cut, position: Int) -> Source {
  proved require cut.extends(previous) and previous.total <= position < cut.total
  claim adds(previous, cut, result, position)

  proof ends_at_total(previous, cut)
  var start: Int = previous.total
  for shard in 0..cut.marks.size {
    invariant start == start_of(previous, cut, shard) and start <= position

    added = cut.length(shard) - previous.length(shard)
    if position < start + added {
      return Source { shard, offset: previous.length(shard) + position - start }
    }

    start += added
  }

  panic("the position is below the cut's total")
}

fn position_between(previous: Cut, cut: Cut, source: Source) -> Size {
  proved require cut.extends(previous)
  proved require previous.length(source.shard) <= source.offset < cut.length(source.shard)
  claim adds(previous, cut, source, result)

  proof ends_at_total(previous, cut)
  proof starts_rise(previous, cut, source.shard + 1, cut.marks.size)
  var start: Int = previous.total
  for shard in 0..source.shard {
    invariant start == start_of(previous, cut, shard)

    proof starts_rise(previous, cut, shard + 1, source.shard)

    start += cut.length(shard) - previous.length(shard)
  }

  start + source.offset - previous.length(source.shard)
}
