// The series of committed cuts, and the feed positions that follow from it.
//
// The feed lists the records that cut 1 adds, then those that cut 2 adds, and so on. Within a cut
// they go by shard, and within a shard by offset.
import ./cuts { Cut, ShardId }

// Where a record is stored.
pub data Source { shard: ShardId, offset: Size }

// Cut 0 is empty, and every node starts with it.
pub type History { pub readonly cuts: List<Cut> } where cuts.size > 0
  claim @cuts[0].marks.is_empty()
  // No cut is behind an earlier one.
  claim every later in 0..@cuts.size {
    every earlier in 0..later { @cuts[later].follows(@cuts[earlier]) }
  }

pub fn History.new() -> History { History { cuts: [Cut([])] } }

pub fn History.latest(self) -> read Cut { @cuts[@cuts.size - 1] }

pub fn History.feed_size(self) -> Size { @latest().total }

pub fn History.add(edit self, cut: Cut) {
  require cut.follows(@latest())
  claim @cuts == old @cuts + [cut]

  @cuts.push(cut)
}

// Returns the number of the cut that gave out this position, if any has.
pub fn History.cut_number(self, position: Int) -> Size? {
  if not 0 <= position < @feed_size() { return none }
  @cuts.partition_point(cut => cut.total <= position)
}

pub fn History.locate(self, position: Int) -> Source? {
  number = try @cut_number(position)
  source_between(@cuts[number - 1], @cuts[number], position)
}

// Returns none until a cut includes the record.
pub fn History.position_of(self, source: Source) -> Size? {
  if source.offset >= @latest().length(source.shard) { return none }
  number = @cuts.partition_point(cut => cut.length(source.shard) <= source.offset)
  position_between(@cuts[number - 1], @cuts[number], source)
}

fn source_between(previous: Cut, cut: Cut, position: Int) -> Source {
  var start: Int = previous.total
  for shard in 0..cut.marks.size {
    added = cut.length(shard) - previous.length(shard)
    if position < start + added {
      return Source { shard, offset: previous.length(shard) + position - start }
    }

    start += added
  }

  panic("the position is below the cut's total")
}

fn position_between(previous: Cut, cut: Cut, source: Source) -> Size {
  var start: Int = previous.total
  for shard in 0..source.shard { start += cut.length(shard) - previous.length(shard) }
  start + source.offset - previous.length(source.shard)
}
