// That a record waits for all of its shard's replicas, and for no other shard.
import server/scenarios { run_command }
import ../cuts { Mark }
import ../helpers { Breakage, Trio, breakages }
import ../main { with_tool }
import ../simulation { Outcome, after, commit_times, feed_of, play, simulation_of }

test "a record has no position while a slow backup lacks it" with scenarios {
  input = "0s add a\n0s send a x\n100ms slow a/1 5s\n200ms send a y\n"
  with_tool(() => {
    result = run_command("position - a 1 --until 1s", input)
    expect result.exit_code == 1 and result.stdout == ""
    expect result.stderr.contains("no cut includes it yet")
  })
}

test "a record waits for a crashed or isolated replica" {
  (fault, cure) = each(("crash", "restart"), ("isolate", "reconnect"))
  script = "0s {fault} a/1; 0s send a a0; 0s send b b0"
  expect play(script) == Outcome { feed: "b0", ending: :stalled }
  expect play("{script}; 20s {cure} a/1") == Outcome { feed: "b0 a0" }
}

test "a slow backup holds up its own shard alone" {
  script = "0s slow a/1 1s; 0s send a a0; 1s send b b0"
  expect play(script, until: 1100ms) == Outcome { feed: "b0", ending: :out_of_time }
  expect play(script) == Outcome { feed: "b0 a0" }
}

test "a broken shard doesn't delay another's records at all" {
  (broken, healthy) = each((0, 1), (1, 0))
  start = each(0ms, 100ms)
  fault = each(breakages).steps(start, "s{broken}/{each(0, 1)}")
  opening = "0s add s0; 0s add s1; 0s stream s0 9 every 25ms; 0s stream s1 9 every 25ms"
  var calm = simulation_of(opening)
  var troubled = simulation_of("{opening}; {start} send s{broken} stranded; {fault}")
  expect calm.run(300ms) == :settled and troubled.run(300ms) == :out_of_time

  expect commit_times(troubled, broken).size == start.ms() / 25
  expect commit_times(troubled, healthy) == commit_times(calm, healthy)
  expect commit_times(calm, healthy).size == 9
}

test "a filling shard doesn't delay another's records at all" {
  opening = "0s add a; 0s add b; 0s stream a 3000 every 0s; 100ms stream b 9 every 5ms"
  (calm, troubled) = (after(opening, 1s), after("{opening}; 100ms replace a/{each(0, 1)}", 1s))
  expect commit_times(troubled, 1) == commit_times(calm, 1) and commit_times(calm, 1).size == 9
}

test "in a storm that never ends, the healthy shards finish and the broken one waits" (
  seed: Int,
  breakage: Breakage,
  broken: Trio,
  index: Trio,
  lost_voter: Trio,
) {
  (busy, retiring, added) = ((broken + 1) % 3, (broken + 2) % 3, 3)

  // The voters restart after the break, so that none remembers a report from the broken replica.
  script = """
    voters 3; replicas 3; 0s add s0; 0s add s1; 0s add s2; 0s lose 20%; 0s duplicate 20%
    0s jitter 20ms; 0s stream s0 3 every 50ms; 0s stream s1 3 every 50ms; 0s stream s2 3 every 50ms
    300ms send s{broken} stranded; 300ms retire s{broken}
    {breakage.steps(300ms, "s{broken}/{index}")}
    400ms restart voter; 400ms crash voter/{lost_voter}; 400ms stream s{busy} 5 every 40ms
    450ms add s{added}; 450ms stream s{added} 4 every 40ms; 500ms send s{retiring} last
    500ms retire s{retiring}
    """
  var simulation = simulation_of(script, seed)
  expect simulation.run(3s) == :out_of_time

  latest = simulation.history().latest()
  expect latest.mark(busy) == Mark { length: 8 } and latest.mark(added) == Mark { length: 4 }
  expect latest.mark(retiring) == Mark { length: 4, is_final: true }
  expect not feed_of(simulation).has("stranded") and not latest.mark(broken).is_final
}
