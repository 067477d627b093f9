// When a run gives up, and its exit code if it does.
import server/scenarios { CommandResult, run_command }
import ../helpers { Incident, Millis, Seconds, Target, Troubles, rows_of, steps_at }
import ../lull { measure_progress }
import ../main { feed_of_x, stranded_y, with_tool }
import ../messages { batch_size }
import ../simulation { Outcome, Simulation, after, play, schedule, simulation_of }

// Voters 2 and 1 are cut off in turn, each time for long enough to be replaced as the leader.
// Returns the steps, and a time just after the last.
fn failovers(count: Int) -> (Text, Duration) {
  var script = "", time = 1s
  for turn in 0..count {
    (leader, outage) = ("voter/{2 - turn % 2}", 400ms + 100ms * turn)
    script.add("{time} isolate {leader}; {time + outage} reconnect {leader};")
    time += outage + 100ms
  }

  (script, time)
}

// If the run stalls, carrying on for another minute has to change nothing.
fn Simulation.expect_to_stall_only_if_stuck(edit self) {
  if @run() is :settled { return }

  (progress, end) = (measure_progress(@fleet), @now + 1m)
  while @now < end { _ = @step() }
  expect measure_progress(@fleet) == progress
}

test "a run settles without a node that's cut off" {
  expect play("0s isolate {each("voter/0", "b")}; 0s send a a0") == Outcome { feed: "a0" }
}

test "a run stalls 10s and 20 of the longest delays after the last change" {
  // The slow backup gets its record or its seal at 202ms, which is noticed at the next tick.
  (script, last_change, longest_delay) = each(
    ("0s send a a0; 5s lose 0%", 5s, 1ms),
    ("0s slow a/1 100ms; 0s send a a0", 210ms, 201ms),
    ("0s slow a/1 100ms; 0s retire a", 210ms, 201ms),
  )
  var simulation = simulation_of("0s add a; 0s crash voter; {script}")
  expect simulation.run() == :stalled and simulation.now == last_change + 10s + longest_delay * 20
}

test "a run waits for messages that were sent before the network sped up" {
  script = each(
    // The backup's report takes a minute to arrive.
    "0s slow a/1 1m; 0s send a a0; 130s crash a/1; 130s slow a/1 0s",
    // The crashed leader's heartbeats keep coming for 20s, and put off the election.
    "1s slow voter 10s; 200s crash voter/2; 200s slow voter 0s; 200s send a a0",
  )
  expect play(script) == Outcome { feed: "a0" }
}

test "filling is progress, however long it takes" {
  // Each batch takes 2s, and 50s without progress would be a stall.
  node = each("a/0", "a/1")
  var simulation = simulation_of(
    "0s add a; 0s stream a {30 * batch_size} every 0s; 1s replace {node}; 1s slow {node} 1s"
  )
  expect simulation.run() == :settled and simulation.now > 1m
}

test "a run waits for an election, however many came before it" {
  (script, end) = failovers(110)
  expect play("{script} {end} crash voter/2; {end} send a a0") == Outcome { feed: "a0" }
}

test "a run that stalls after a spell of slowness is really stuck" (
  slow: Target,
  spell: Seconds,
  troubles: Troubles,
) {
  end = 1s + 1s * spell
  var simulation = simulation_of("""
    0s add a; 1s slow {slow.node} 12s; 1s send a a0
    {end} slow {slow.node} 0s; {end} crash {each(slow, Target.first_leader).node}
    {steps_at(end, troubles)}
    """)
  simulation.expect_to_stall_only_if_stuck()
}

test "a run that stalls after many elections is really stuck" {
  // The elections take long to play, so every case starts from a copy of one run.
  (script, end) = failovers(110)
  worn = after("0s add a; {script} {end} send a a0", end - 1ms)
  kinds: [Incident] = [:crash, :restart, :isolate]
  faults = [0, 1, 2].flat_map(id => kinds.map(kind => kind.steps(end, "voter/{id}")))

  for at, first in faults {
    for second in faults[at..] {
      var simulation = copy worn
      schedule(edit simulation, first + second)
      simulation.expect_to_stall_only_if_stuck()
    }
  }
}

test "a stalled run, or an empty one, still prints its feed" with scenarios {
  stdout = "position  cut  shard  offset  record\n"
  stderr = """
    citefeed: stalled, and gave up at 10.06s, with 0 records in 1 cut
    citefeed: a has 1 record waiting for a cut, and its replicas hold 1, 0

    """
  with_tool(() => {
    expect run_command("feed -", input: "0s add a\n0s crash a/1\n0s send a x")
      == CommandResult { exit_code: 4, stdout, stderr }
    expect run_command("feed -", input: "")
      == CommandResult { stdout, stderr: "citefeed: settled at 0s, with 0 records in 0 cuts\n" }
  })
}

test "feed and cuts print what they have after a stall, and exit with 4" with scenarios {
  cuts = "cut  time  leader   positions  a\n  1  22ms  voter/2  0          1\n"

  // In the second, every record is in the feed, and only the replicas are behind.
  input = each(stranded_y, "0s add a\n0s send a x\n23ms crash voter\n")
  (command, stdout) = each(("feed", feed_of_x), ("cuts", cuts))
  with_tool(() => {
    stalled = run_command("{command} -", input)
    expect stalled.exit_code == 4 and stalled.stdout == stdout
    expect stalled.stderr.starts_with("citefeed: stalled")

    stopped = run_command("{command} - --until 50s", input)
    expect stopped.exit_code == 0 and stopped.stdout == stdout
  })
}

test "a stall doesn't change the codes of locate and position" with scenarios {
  (command, exit_code, stdout) = each(
    ("locate - 0", 0, feed_of_x),
    ("locate - 1", 1, ""),
    ("position - a 0", 0, "0\n"),
    ("position - a 1", 1, ""),
  )
  with_tool(() => {
    result = run_command(command, input: stranded_y)
    expect result.exit_code == exit_code and result.stdout == stdout
    expect result.stderr.starts_with("citefeed: stalled")
  })
}

test "feed exits with 0 only if it printed every record that wasn't refused" (
  time: Millis,
  troubles: Troubles,
) with scenarios {
  // Each record that follows the troubles may be stored or refused.
  input = "0s add a\n0s send a x\n{steps_at(1ms * time, troubles)}"
  sent = 1 + troubles.count(trouble => trouble.incident is :send)
  with_tool(() => {
    result = run_command("feed -", input)
    refusals = result.stderr.lines().first_where(line => line.ends_with(" refused"))
    refused = refusals?.words().get(1)?.to_int() else 0
    expect result.exit_code == if result.stderr.starts_with("citefeed: settled") { 0 } else { 4 }
    if result.exit_code == 0 { expect rows_of(result.stdout).size == sent - refused }
  })
}
