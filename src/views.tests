import ./helpers { Millis, Troubles, steps_at }

test "a run that stalls says what it was waiting for, and one that settles has nothing waiting" (
  time: Millis,
  troubles: Troubles,
) {
  script = "0s add a\n0s send a x\n{steps_at(1ms * time, troubles)}"
  run = Run(scenario.parse(script), 1, none)
  reasons = run.summary()[1..].filter(line => not line.ends_with(" refused"))
  expect reasons.is_empty() == (run.ending is :settled)
}

test "after a replace, a stalled run says why, and a settled one names only newcomers that are down" (
  time: Millis,
  before: Troubles,
  after: Troubles,
) {
  at = 1ms * time
  replacement = "{at} replace a/{each(0, 1)}\n"
  script = "0s add a\n0s send a x\n{steps_at(at, before)}{replacement}{steps_at(at + 5ms, after)}"
  run = Run(scenario.parse(script), 1, none)
  reasons = run.summary()[1..]
    .filter(line => not line.ends_with(" refused") and not line.ends_with(" lost"))
  if run.ending is :settled {
    is_hit = after.any(trouble => trouble.incident is :crash | :isolate)
    expect reasons.all(line => is_hit and line.ends_with(" is still filling"))
  } else {
    expect not reasons.is_empty()
  }
}
