import ./helpers { cut_of }

test "a cut may stand still, advance or gain shards" {
  expect cut_of([1, 2]).follows(cut_of([1, 2]))
  expect cut_of([1, 5, 3]).follows(cut_of([1, 2]))
}

test "a cut may not move one shard back, or drop one" {
  expect not cut_of([9, 1]).follows(cut_of([1, 2]))
  expect not cut_of([9]).follows(cut_of([1, 0]))
}

test "a retired shard stays where it is" {
  retired = Cut([Mark { length: 2, is_final: true }])
  expect retired.follows(cut_of([1])) and retired.follows(retired)
  expect not cut_of([2]).follows(retired)
  expect not Cut([Mark { length: 3, is_final: true }]).follows(retired)
}
