// What the numbering promises, for every history.
part of history

// Converting a position to its shard and offset and back returns the same number.
pub proof fn position_converts_back(history: History, position: Int) {
  require 0 <= position < history.feed_size()
  claim history.locate(position) is some(source) and history.position_of(source) == position

  if history.locate(position) is some(source) {
    if history.position_of(source) is some(back) {
      is_one_to_one(history, source, position, source, back)
    }
  }
}

// Every record that a cut includes is in the feed.
pub proof fn source_converts_back(history: History, source: Source) {
  require source.offset < history.latest().length(source.shard)
  claim history.position_of(source) is some(position) and history.locate(position) == source

  if history.position_of(source) is some(position) {
    is_in_feed(history, source, position)
    if history.locate(position) is some(back) {
      is_one_to_one(history, source, position, back, position)
    }
  }
}

// Later cuts never change what a position means.
pub proof fn positions_are_permanent(earlier: History, later: History, position: Int) {
  require earlier.cuts.is_prefix_of(later.cuts), 0 <= position < earlier.feed_size()
  claim later.locate(position) == earlier.locate(position)

  if earlier.locate(position) is some(source) {
    is_in_feed(later, source, position)
    if later.locate(position) is some(now) { is_one_to_one(later, source, position, now, position) }
  }
}

// No record is overtaken by a later one of its shard.
pub proof fn shards_keep_their_order(history: History, first: Source, second: Source) {
  require first.shard == second.shard, first.offset < second.offset
  claim if history.position_of(second) is some(after) {
    history.position_of(first) is some(before) and before < after
  }

  if history.position_of(first) is some(before) and history.position_of(second) is some(after) {
    is_one_to_one(history, first, before, second, after)
  }
}

proof fn is_in_feed(history: History, source: Source, position: Int) {
  require history.numbers(source, position)
  claim 0 <= position < history.feed_size()
  claim source.offset < history.latest().length(source.shard)

  spec cuts = history.cuts
  prove every k in 1..cuts.size {
    if adds(cuts[k - 1], cuts[k], source, position) { 0 <= position < history.feed_size() }
  } by {
    is_within_cut(cuts[k - 1], cuts[k], source, position)
    totals_rise(history)
  }
}

proof fn is_one_to_one(history: History, a: Source, at_a: Int, b: Source, at_b: Int) {
  require history.numbers(a, at_a), history.numbers(b, at_b)
  claim (a == b) == (at_a == at_b)
  claim if a.shard == b.shard and a.offset < b.offset { at_a < at_b }

  spec cuts = history.cuts
  prove every j in 1..cuts.size {
    every k in 1..cuts.size {
      if adds(cuts[j - 1], cuts[j], a, at_a) and adds(cuts[k - 1], cuts[k], b, at_b) {
        (a == b) == (at_a == at_b) and (a.shard != b.shard or a.offset >= b.offset or at_a < at_b)
      }
    }
  } by {
    is_within_cut(cuts[j - 1], cuts[j], a, at_a)
    is_within_cut(cuts[k - 1], cuts[k], b, at_b)
    totals_rise(history)
    if j < k {
      prove at_a < at_b and cuts[j].length(a.shard) <= cuts[k - 1].length(a.shard)
    } else if k < j {
      prove at_b < at_a and cuts[k].length(b.shard) <= cuts[j - 1].length(b.shard)
    } else if a.shard < b.shard {
      starts_rise(cuts[k - 1], cuts[k], a.shard + 1, b.shard)
    } else if b.shard < a.shard {
      starts_rise(cuts[k - 1], cuts[k], b.shard + 1, a.shard)
    }
  }
}

proof fn totals_rise(history: History) {
  claim every later in 0..history.cuts.size {
    every earlier in 0..later { history.cuts[earlier].total <= history.cuts[later].total }
  }

  spec cuts = history.cuts
  prove every later in 0..cuts.size {
    every earlier in 0..later { cuts[earlier].total <= cuts[later].total }
  } by {
    ends_at_total(cuts[earlier], cuts[later])
  }
}

proof fn is_within_cut(previous: Cut, cut: Cut, source: Source, position: Int) {
  require cut.extends(previous), adds(previous, cut, source, position)
  claim previous.total <= position < cut.total

  ends_at_total(previous, cut)
}

proof fn starts_rise(previous: Cut, cut: Cut, low: ShardId, high: ShardId) {
  require cut.extends(previous), low <= high
  claim start_of(previous, cut, low) <= start_of(previous, cut, high)

  if low < high { starts_rise(previous, cut, low, high - 1) }
}

proof fn ends_at_total(previous: Cut, cut: Cut) {
  require cut.extends(previous)
  claim start_of(previous, cut, cut.marks.size) == cut.total

  start_as_sums(previous, cut, cut.marks.size)
}

proof fn start_as_sums(previous: Cut, cut: Cut, shard: ShardId) {
  require shard <= cut.marks.size
  claim start_of(previous, cut, shard)
    == cut.marks[..shard].sum(mark => mark.length)
      + previous.marks[min(shard, previous.marks.size)..].sum(mark => mark.length)

  if shard > 0 { start_as_sums(previous, cut, shard - 1) }
}
