// The helpers that play a scenario for all of tests/, and then the tests of the simulator itself:
// its seed, its faults and its streams.
import ./helpers { Few, Troubles, steps_at }
import ./history { Source }

// A semicolon stands for a line break.
pub fn simulation_of(script: Str, seed: Int = 1) -> Simulation {
  Simulation(scenario.parse(script.replace(";", "\n")), seed)
}

pub fn after(script: Str, time: Duration) -> Simulation {
  var simulation = simulation_of(script)
  _ = simulation.run(time)
  simulation
}

// Adds steps for the voters to a run that has begun.
pub fn schedule(edit simulation: Simulation, script: Str) {
  lines = "voters {simulation.fleet.cluster.voters.size}; {script}".replace(";", "\n")
  for step in scenario.parse(lines).steps {
    simulation.agenda.schedule_step(step.time, step.action)
  }
}

pub data Outcome { feed: Text, ending: Ending = :settled, refused: Size = 0 }

// Plays the script on two shards, a and b.
pub fn play(script: Str, until: Duration? = none) -> Outcome {
  var simulation = simulation_of("0s add a; 0s add b; {script}")
  ending = simulation.run(until)
  Outcome { feed: feed_of(simulation).join(" "), ending, refused: simulation.intake.refused }
}

pub fn feed_of(simulation: Simulation) -> List<Text> {
  List.filled_by(simulation.history().feed_size(), position => {
    source = simulation.history().locate(position) else panic("positions are consecutive")
    copy simulation.fleet.cluster.record(source)
  })
}

// Each primary's records, with spaces between them.
pub fn logs_of(simulation: Simulation) -> List<Text> {
  simulation.fleet.cluster.shards.map(replicas => replicas[0].log.join(" "))
}

// When each of the shard's records was given its position, for those that have one.
pub fn commit_times(simulation: Simulation, shard: ShardId) -> List<Duration> {
  List.filled_by(simulation.history().latest().length(shard), offset => {
    position =
      simulation.history().position_of(Source { shard, offset }) else panic("a cut includes it")
    number = simulation.history().cut_number(position) else panic("it's in the feed")
    simulation.commits[number - 1].time
  })
}

pub const storm = """
  voters 5; replicas 3; 0s add a; 0s add b; 0s lose 30%; 0s duplicate 20%; 0s jitter 40ms
  0s stream any 150 every 10ms; 300ms crash voter/4; 400ms add c; 500ms isolate voter/3
  600ms slow b/2 100ms; 700ms retire a; 800ms restart voter/4; 900ms crash c/1
  1s reconnect voter/3; 1100ms restart voter; 1300ms restart c/1
  """

test "a run depends on its seed, and on nothing else" {
  runs = [7, 7, 8].map(seed => {
    var simulation = simulation_of(storm, seed)
    _ = simulation.run()
    (feed_of(simulation), simulation.now)
  })

  expect runs[0] == runs[1] and runs[0] != runs[2]
}

// The storms would pass just as well on a simulator that left their faults out.
test "a scenario's network faults reach the network" {
  network = after("0s lose 10%; 0s duplicate 20%; 0s jitter 30ms", 0s).fleet.network
  expect (network.loss, network.duplication, network.jitter) == (10, 20, 30ms)
  expect play("0s lose 100%; 0s send a a0") == Outcome { feed: "", ending: :stalled }
}

test "a fault in a group reaches all of its nodes, and so does its cure" {
  (fault, cure) = each(
    ("crash voter", "restart voter"),
    ("isolate voter", "reconnect voter"),
    ("slow voter 1s", "slow voter 0s"),
  )
  script = "0s {fault}; 0s send a a0"
  expect play(script, until: 900ms).feed == ""
  expect play("{script}; 500ms {cure}", until: 900ms) == Outcome { feed: "a0" }
}

test "a message is lost if it arrives at a crashed node" {
  // The backup asks at 0ms, and the primary's answer reaches it at 2ms.
  script = "0s add a; 0s send a a0"
  expect after(script, 2ms).fleet.cluster.shards[0][1].log == ["a0"]
  expect after("{script}; 2ms crash a/1; 3ms restart a/1", 9ms).fleet.cluster.shards[0][1].log == []
}

test "a restart takes effect whether or not the voter has crashed" {
  script = "0s add a; 0s send a a0; {each("", "100ms crash voter/2;")} 105ms restart voter/2"
  expect after(script, 104ms).fleet.cluster.voters[2].member.role is :idle_leader
  expect after(script, 105ms).fleet.cluster.voters[2].member.role is :follower
}

test "a stream's records arrive ahead of a later step at the same time" {
  expect play("0s stream a 3 every 0s; 0s send a x; 0s retire a")
    == Outcome { feed: "citation 1 citation 2 citation 3 x" }
  expect play("0s stream a 2 every 1s; 1s retire a") == Outcome { feed: "citation 1 citation 2" }
}

test "a stream is the same as sending each of its records at its line" (
  seed: Int,
  count: Few,
  turn: Few,
  troubles: Troubles,
) {
  // The other steps come at the same time as one of the records, or after them all.
  gap = each(0ms, 1ms, 5ms, 10ms, 20ms)
  opening = "0s add a; 0s add b; 0s lose 10%; 0s jitter 5ms"
  sends = List.filled_by(count, at => "{gap * at} send any citation {at + 1};")
  steps = steps_at(gap * turn, troubles)
  split = if gap == 0s { count } else { min(turn + 1, count) }

  runs = [
    "{opening}; 0s stream any {count} every {gap}; {steps}",
    "{opening}; {sends[..split].join("")} {steps} {sends[split..].join("")}",
  ].map(script => {
    var simulation = simulation_of(script, seed)
    _ = simulation.run(300ms)
    (feed_of(simulation), simulation.intake.refused, copy simulation.commits)
  })

  expect runs[0] == runs[1]
}
