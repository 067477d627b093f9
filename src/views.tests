import ./helpers { Millis, Pair, Troubles, rows_of, steps_at }

test "a run that stalls says what it was waiting for, and one that settles has nothing waiting" (
  time: Millis,
  troubles: Troubles,
) {
  script = "0s add a\n0s send a x\n{steps_at(1ms * time, troubles)}"
  run = Run(scenario.parse(script), 1, none)
  reasons = run.summary()[1..].filter(line => not line.ends_with(" refused"))
  expect reasons.is_empty() == (run.ending is :settled)
}

test "after a replace, a stalled run says why, and a settled one names only newcomers that are down" (
  time: Millis,
  before: Troubles,
  after: Troubles,
) {
  at = 1ms * time
  replacement = "{at} replace a/{each(0, 1)}\n"
  script = "0s add a\n0s send a x\n{steps_at(at, before)}{replacement}{steps_at(at + 5ms, after)}"
  run = Run(scenario.parse(script), 1, none)
  reasons = run.summary()[1..]
    .filter(line => not line.ends_with(" refused") and not line.ends_with(" lost"))
  if run.ending is :settled {
    is_hit = after.any(trouble => trouble.incident is :crash | :isolate)
    expect reasons.all(line => is_hit and line.ends_with(" is still filling"))
  } else {
    expect not reasons.is_empty()
  }
}

type Sendings = List<(Millis, Troubles, Pair)> where it.size <= 6

test "the summary counts the keys that are split between shards, and the rest are in order" (
  sendings: Sendings,
) {
  // Shard a has the troubles, and b is slow. A record is its key and a rising number.
  var script = "0s add a\n0s add b\n0s slow b/1 30ms\n", time = 0ms
  for at, (pause, troubles, key) in sendings {
    time += 1ms * pause
    script.add("{steps_at(time, troubles)}{time} send any:k{key} k{key} {at}\n")
  }

  script.add("{time} restart a\n{time} reconnect a\n{time} restart voter\n{time} reconnect voter")
  run = Run(scenario.parse(script), 1, none)
  expect run.ending is :settled

  rows = rows_of(run.feed(is_exact: true))
  var split = 0
  for key in ["k0", "k1"] {
    own = rows.filter(row => row[4] == key)
    if own.any(row => row[2] != own[0][2]) {
      split += 1
    } else {
      expect own.map(row => copy row[5]).is_sorted()
    }
  }

  expected: [List<Text>; 3] = [[], ["1 key moved"], ["2 keys moved"]]
  expect run.summary().filter(line => line.ends_with(" moved")) == expected[split]
}
