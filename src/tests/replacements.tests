// How a newcomer fills, and when a replacement is declined. lost_records.tests has what one may
// lose.
import server/scenarios { CommandResult, run_command }
import ../helpers { breakages, rows_of }
import ../main { feed_of_x, stranded_y, with_tool }
import ../messages { batch_size }
import ../simulation { Outcome, after, feed_of, logs_of, play, simulation_of }

test "replacing a dead backup lets its shard go on, and finish retiring" with scenarios {
  with_tool(() => {
    expect run_command("position - a 1", input: "{stranded_y}300ms retire a\n1s replace a/1\n")
      == CommandResult {
        stdout: "1\n",
        stderr: "citefeed: settled at 1.04s, with 2 records in 2 cuts\n",
      }
  })
}

test "a newcomer is running, connected and not slow, whatever the old machine was" {
  node = each("a/0", "a/1")
  fault = each(breakages).steps(100ms, node)
  script = "0s send a a0; {fault}; 1s replace {node}; 1100ms send a a1"
  expect play(script, until: 1200ms) == Outcome { feed: "a0 a1" }
}

test "a step after a replace acts on the newcomer, whose restart loses nothing that it copied" {
  index = each(0, 1)
  script = """
    0s add a; 0s stream a {batch_size + 1} every 0s; 1s replace a/{index}; 1005ms crash a/{index}
    2005ms restart a/{index}
    """
  newcomer = after(script, 2005ms).fleet.cluster.shards[0][index]
  expect newcomer.is_filling and newcomer.log.size == batch_size
  expect not after(script, 2100ms).fleet.cluster.shards[0][index].is_filling
}

test "a newcomer gets nothing while the network loses every message" {
  index = each(0, 1)
  var simulation = simulation_of("0s add a; 0s send a x; 1s lose 100%; 1s replace a/{index}")
  expect simulation.run() == :stalled and feed_of(simulation) == ["x"]
  expect simulation.fleet.cluster.shards[0][index].log.is_empty()
}

test "a shard of three recovers from losing any two" {
  (first, second) = each((0, 1), (1, 0), (0, 2), (1, 2))
  var simulation = simulation_of("""
    replicas 3; 0s add a; 0s send a x; 1s replace a/{first}; 1s replace a/{second}; 2s send a y
    """)
  expect simulation.run() == :settled and feed_of(simulation) == ["x", "y"]
  expect simulation.fleet.cluster.shards[0].all(replica => replica.log == ["x", "y"])
}

test "a newcomer may itself be replaced" {
  node = each("a/0", "a/1")
  expect play(
    "0s send a a0; 1s replace {node}; {1s + 1ms * each(0..15)} replace {node}; 2s send a a1"
  ) == Outcome { feed: "a0 a1" }
}

test "a newcomer isn't filled by an answer that was sent to the old machine" {
  // Those answers have only x, and keep coming until 1.5s. Then a/0 has the last copy of y.
  script = """
    0s add a; 0s slow a/1 500ms; 500ms send a x; 1s slow a/1 0s; 1s send a y
    1200ms replace a/1; 1200ms isolate a/0; 2s replace a/0
    """
  simulation = after(script, 3s)
  expect simulation.fleet.declined == 1 and feed_of(simulation) == ["x", "y"]
}

test "the old machines' reports don't give a position to a record that reuses an offset" {
  // Only a/0 and a/1 hold y, and both have reported it. The new a/1 never gets v, and the voters
  // never hear from it.
  script = """
    replicas 3; 0s add a; 0s send a x; 100ms crash a/2; 200ms send a y
    1s replace a/0; 1s replace a/1; 1s restart a/2; 1s isolate voter
    1015ms crash a/1; 1015ms reconnect voter; 2s send a v
    """
  simulation = after(script, 3s)
  expect logs_of(simulation) == ["x v"] and feed_of(simulation) == ["x"]
}

test "a new primary waits for every backup, and later records reuse the lost offsets"
    with scenarios {
  input = """
    replicas 3
    0s add a
    0s add b
    0s send a x
    100ms crash a/1
    200ms send a y
    300ms isolate a/0
    400ms send a z
    1s replace a/0
    2s send a refused
    3s restart a/1
    5s send b w
    7s send a v
    """
  with_tool(() => {
    result = run_command("position - a 2", input)
    expect result.exit_code == 0 and result.stdout == "3\n"
    expect result.stderr.lines()[1..] == ["citefeed: 1 record refused", "citefeed: 1 record lost"]
    expect rows_of(run_command("feed -", input).stdout).map(row => row[4]) == ["x", "y", "w", "v"]

    // Until then, only a/2 has y.
    expect run_command("position - a 1 --until 1s", input).stderr.lines()[1..] == [
      "citefeed: 1 record lost",
      "citefeed: a has 1 record waiting for a cut, and its replicas hold 0, 1, 2",
      "citefeed: a/0 is still filling",
      "citefeed: a has a record at offset 1, but no cut includes it yet",
    ]
  })
}

test "the feed is printed while a newcomer is still filling" with scenarios {
  input = "0s add a\n0s send a x\n100ms crash a/1\n1s replace a/0\n"
  stderr = "citefeed: stopped at 2s, with 1 record in 1 cut\ncitefeed: a/0 is still filling\n"
  with_tool(() => {
    expect run_command("{each("feed -", "locate - 0")} --until 2s", input)
      == CommandResult { stdout: feed_of_x, stderr }
  })
}

test "a run settles without a newcomer that's down, and names it" with scenarios {
  node = each("a/0", "a/1")
  input = "0s add a\n0s send a x\n1s replace {node}\n1s {each("crash", "isolate")} {node}"
  stderr = "citefeed: settled at 1s, with 1 record in 1 cut\ncitefeed: {node} is still filling\n"
  with_tool(() => {
    expect run_command("feed -", input) == CommandResult { stdout: feed_of_x, stderr }
  })
}

test "a declined replacement changes nothing, not even the old machine's faults" {
  (opening, node) = each(("replicas 1; 0s add a", "a/0"), ("0s add a; 1s replace a/0", "a/1"))
  script = "{opening}; {each(breakages).steps(1s, node)}; 1s send a x"
  (plain, declined) = (after("{script}; 1s lose 0%", 2s), after("{script}; 1s replace {node}", 2s))
  expect (plain.fleet.declined, declined.fleet.declined) == (0, 1)
  expect declined.fleet.cluster.shards == plain.fleet.cluster.shards
  expect declined.fleet.crashed == plain.fleet.crashed
  expect declined.fleet.network.longest_delay() == plain.fleet.network.longest_delay()
  expect plain.fleet.cluster.nodes().all(id => declined.fleet.is_up(id) == plain.fleet.is_up(id))
}

test "the last copy isn't replaced, and that doesn't change the exit code" with scenarios {
  (replicas, steps, line) = each(
    (
      3,
      "100ms crash a/0\n100ms crash a/1\n1s replace a/0\n1s replace a/1\n1s replace a/2",
      "1 replacement declined",
    ),
    (1, "1s replace a/0\n2s replace a/0", "2 replacements declined"),
  )
  with_tool(() => {
    result = run_command("feed -", input: "replicas {replicas}\n0s add a\n0s send a x\n{steps}")
    expect result.exit_code == 0 and result.stdout == feed_of_x
    expect result.stderr.lines()[1..] == ["citefeed: {line}"]
  })
}

test "replacing a voter makes the scenario bad" with scenarios {
  with_tool(() => {
    expect run_command("feed -", input: "0s add a\n1s replace voter/0\n")
      == CommandResult { exit_code: 2, stderr: "citefeed: line 2: a voter can't be replaced\n" }
  })
}
