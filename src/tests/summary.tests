// What the summary says is waiting or behind, and the order of its counts.
import server/scenarios { CommandResult, run_command }
import ../helpers { Millis, Troubles, steps_at }
import ../main { feed_of_x, with_tool }
import ../scenario
import ../views { Run }

test "a run that's cut short says what's waiting" with scenarios {
  stderr = """
    citefeed: stopped at 500ms, with 5 records in 5 cuts
    citefeed: 1 record refused
    citefeed: books has 1 record waiting for a cut, and its replicas hold 2, 2
    citefeed: books is still retiring
    citefeed: books has a record at offset 1, but no cut includes it yet

    """
  with_tool(() => {
    expect run_command("position library books 1 --until 500ms")
      == CommandResult { exit_code: 1, stderr }
    expect run_command("position library preprints 0 --until 0s").stderr
      .ends_with("preprints has no record at offset 0\n")
  })
}

test "a record that only its primary holds is said to be waiting" with scenarios {
  with_tool(() => {
    result = run_command("position - a 0", input: "0s add a\n0s crash a/1\n0s send a x")
    expect result.exit_code == 1 and result.stdout == ""
    expect result.stderr.ends_with("a has a record at offset 0, but no cut includes it yet\n")
  })
}

test "a run that stalls with every record in the feed says which nodes are behind" with scenarios {
  stderr = """
    citefeed: stalled, and gave up at 10.05s, with 1 record in 1 cut
    citefeed: a/0 is 1 cut behind
    citefeed: a/1 is 1 cut behind

    """
  with_tool(() => {
    expect run_command("feed -", input: "0s add a\n0s send a x\n23ms crash voter").stderr == stderr
  })
}

test "a run that stops at --until says which nodes are behind, once it's stuck" with scenarios {
  input = "0s add a\n0s send a x\n23ms crash voter"
  stderr = """
    citefeed: stopped at 50s, with 1 record in 1 cut
    citefeed: a/0 is 1 cut behind
    citefeed: a/1 is 1 cut behind

    """
  with_tool(() => {
    expect run_command("feed - --until 50s", input).stderr == stderr
    expect run_command("feed - --until 30ms", input).stderr
      == "citefeed: stopped at 30ms, with 1 record in 1 cut\n"
  })
}

test "a run that stalls says what it was waiting for, and one that settles has nothing waiting" (
  time: Millis,
  troubles: Troubles,
) {
  script = "0s add a\n0s send a x\n{steps_at(1ms * time, troubles)}"
  run = Run(scenario.parse(script), 1, none)
  reasons = run.summary()[1..].filter(line => not line.ends_with(" refused"))
  expect reasons.is_empty() == (run.ending is :settled)
}

test "after a replace, a stalled run says why, and a settled one names only newcomers that are down" (
  time: Millis,
  before: Troubles,
  after: Troubles,
) {
  at = 1ms * time
  replacement = "{at} replace a/{each(0, 1)}\n"
  script = "0s add a\n0s send a x\n{steps_at(at, before)}{replacement}{steps_at(at + 5ms, after)}"
  run = Run(scenario.parse(script), 1, none)
  reasons = run.summary()[1..]
    .filter(line => not line.ends_with(" refused") and not line.ends_with(" lost"))
  if run.ending is :settled {
    is_hit = after.any(trouble => trouble.incident is :crash | :isolate)
    expect reasons.all(line => is_hit and line.ends_with(" is still filling"))
  } else {
    expect not reasons.is_empty()
  }
}

test "the summary gives its counts in a fixed order" with scenarios {
  input = """
    0s add a
    0s add b
    0s send any:k x
    100ms crash a/1
    200ms send a lost
    1s replace a/0
    1s replace a/1
    1s send a refused
    1s send any:k y
    """
  with_tool(() => {
    result = run_command("feed -", input)
    expect result.exit_code == 4 and result.stdout == "{feed_of_x}       1    2  b           0  y\n"
    expect result.stderr.lines()[1..6] == [
      "citefeed: 1 record refused",
      "citefeed: 1 record lost",
      "citefeed: 1 replacement declined",
      "citefeed: 1 key moved",
      "citefeed: a/0 is still filling",
    ]
  })
}
