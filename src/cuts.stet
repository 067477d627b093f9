// A cut says how far each shard's log has safely reached.

// Shards are numbered from 0, in the order that they were added.
pub type ShardId = Size

// A point in one shard's log. It's final if the log ends there for good.
pub data Mark { length: Size = 0, is_final: Bool = false }

pub spec fn Mark.extends(self, earlier: Mark) -> Bool {
  @length >= earlier.length and (not earlier.is_final or self == earlier)
}

pub fn Mark.follows(self, earlier: Mark) -> Bool {
  if earlier.is_final { self == earlier } else { @length >= earlier.length }
}

// Every node keeps every cut, so copies share their marks.
pub type Cut { pub readonly marks: Frozen<List<Mark>>, pub readonly total: Size }
  claim @total == @marks.sum(mark => mark.length)

pub fn Cut.new(take marks: List<Mark>) -> Cut {
  claim result.marks == old marks

  total = marks.sum(mark => mark.length)
  Cut { marks: Frozen.of(marks), total }
}

// A shard that was added after this cut has no records in it.
pub fn Cut.mark(self, shard: ShardId) -> Mark {
  if shard < @marks.size { @marks[shard] } else { Mark {} }
}

pub fn Cut.length(self, shard: ShardId) -> Size { @mark(shard).length }

// No shard is dropped or moves backward, and a retired one doesn't move at all.
pub spec fn Cut.extends(self, earlier: Cut) -> Bool {
  @marks.size >= earlier.marks.size
    and every shard, mark in earlier.marks { @mark(shard).extends(mark) }
}

pub fn Cut.follows(self, earlier: Cut) -> Bool {
  claim result == @extends(earlier)

  @marks.size >= earlier.marks.size
    and every shard in 0..earlier.marks.size { @marks[shard].follows(earlier.marks[shard]) }
}
