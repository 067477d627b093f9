import ./cuts { Mark }
import ./helpers { Breakage, Few, Target, Trio, Troubles, breakages, steps_at }
import ./history { Source }
import ./messages { batch_size }

// A semicolon stands for a line break.
pub fn simulation_of(script: Str, seed: Int = 1) -> Simulation {
  Simulation(scenario.parse(script.replace(";", "\n")), seed)
}

pub fn after(script: Str, time: Duration) -> Simulation {
  var simulation = simulation_of(script)
  _ = simulation.run(time)
  simulation
}

// Adds steps for the voters to a run that has begun.
pub fn schedule(edit simulation: Simulation, script: Str) {
  lines = "voters {simulation.fleet.cluster.voters.size}; {script}".replace(";", "\n")
  for step in scenario.parse(lines).steps {
    simulation.agenda.schedule_step(step.time, step.action)
  }
}

pub data Outcome { feed: Text, ending: Ending = :settled, refused: Size = 0 }

// Plays the script on two shards, a and b.
pub fn play(script: Str, until: Duration? = none) -> Outcome {
  var simulation = simulation_of("0s add a; 0s add b; {script}")
  ending = simulation.run(until)
  Outcome { feed: feed_of(simulation).join(" "), ending, refused: simulation.intake.refused }
}

pub fn feed_of(simulation: Simulation) -> List<Text> {
  List.filled_by(simulation.history().feed_size(), position => {
    source = simulation.history().locate(position) else panic("positions are consecutive")
    copy simulation.fleet.cluster.record(source)
  })
}

// Each primary's records, with spaces between them.
pub fn logs_of(simulation: Simulation) -> List<Text> {
  simulation.fleet.cluster.shards.map(replicas => replicas[0].log.join(" "))
}

// When each of the shard's records was given its position, for those that have one.
pub fn commit_times(simulation: Simulation, shard: ShardId) -> List<Duration> {
  List.filled_by(simulation.history().latest().length(shard), offset => {
    position =
      simulation.history().position_of(Source { shard, offset }) else panic("a cut includes it")
    number = simulation.history().cut_number(position) else panic("it's in the feed")
    simulation.commits[number - 1].time
  })
}

pub const storm = """
  voters 5; replicas 3; 0s add a; 0s add b; 0s lose 30%; 0s duplicate 20%; 0s jitter 40ms
  0s stream any 150 every 10ms; 300ms crash voter/4; 400ms add c; 500ms isolate voter/3
  600ms slow b/2 100ms; 700ms retire a; 800ms restart voter/4; 900ms crash c/1
  1s reconnect voter/3; 1100ms restart voter; 1300ms restart c/1
  """

test "a slow backup holds up its own shard alone" {
  script = "0s slow a/1 1s; 0s send a a0; 1s send b b0"
  expect play(script, until: 1100ms) == Outcome { feed: "b0", ending: :out_of_time }
  expect play(script) == Outcome { feed: "b0 a0" }
}

test "a record waits for a crashed or isolated replica" {
  (fault, cure) = each(("crash", "restart"), ("isolate", "reconnect"))
  script = "0s {fault} a/1; 0s send a a0; 0s send b b0"
  expect play(script) == Outcome { feed: "b0", ending: :stalled }
  expect play("{script}; 20s {cure} a/1") == Outcome { feed: "b0 a0" }
}

test "an added shard's records come after all that was numbered before" {
  expect play("0s send b b0; 1s add c; 1s send c c0; 1s send a a0") == Outcome { feed: "b0 a0 c0" }
}

test "a retiring shard keeps what it took in, and refuses the rest" {
  expect play("0s slow a 200ms; 0s send a a0; 0s retire a; 0s send a a1; 0s send any b0")
    == Outcome { feed: "b0 a0", refused: 1 }
}

test "a crashed primary refuses records, and retires once it's back" {
  script = "0s send a a0; 0s crash a/0; 0s send a a1; 0s retire a"
  expect play(script) == Outcome { feed: "", ending: :stalled, refused: 1 }
  expect play("{script}; 1s restart a/0; 1s send a a2") == Outcome { feed: "a0", refused: 2 }
}

test "in a storm the feed only grows, and ends with every record once" (seed: Int) {
  var simulation = simulation_of(storm, seed), earlier = List<Text>()
  for tenths in 1..15 {
    expect simulation.run(100ms * tenths) == :out_of_time
    feed = feed_of(simulation)
    expect feed.first_items(earlier.size) == earlier
    earlier = feed

    cluster = simulation.fleet.cluster
    expect cluster.nodes().map(node => cluster.history_of(node).cuts.size).max()
      == simulation.history().cuts.size
  }

  expect simulation.run() == :settled
  expect feed_of(simulation).first_items(earlier.size) == earlier
  expect feed_of(simulation).sorted() == List.filled_by(150, at => "citation {at + 1}").sorted()
}

test "a run depends on its seed, and on nothing else" {
  runs = [7, 7, 8].map(seed => {
    var simulation = simulation_of(storm, seed)
    _ = simulation.run()
    (feed_of(simulation), simulation.now)
  })

  expect runs[0] == runs[1] and runs[0] != runs[2]
}

test "a broken shard doesn't delay another's records at all" {
  (broken, healthy) = each((0, 1), (1, 0))
  start = each(0ms, 100ms)
  fault = each(breakages).steps(start, "s{broken}/{each(0, 1)}")
  opening = "0s add s0; 0s add s1; 0s stream s0 9 every 25ms; 0s stream s1 9 every 25ms"
  var calm = simulation_of(opening)
  var troubled = simulation_of("{opening}; {start} send s{broken} stranded; {fault}")
  expect calm.run(300ms) == :settled and troubled.run(300ms) == :out_of_time

  expect commit_times(troubled, broken).size == start.ms() / 25
  expect commit_times(troubled, healthy) == commit_times(calm, healthy)
  expect commit_times(calm, healthy).size == 9
}

test "in a storm that never ends, the healthy shards finish and the broken one waits" (
  seed: Int,
  breakage: Breakage,
  broken: Trio,
  index: Trio,
  lost_voter: Trio,
) {
  (busy, retiring, added) = ((broken + 1) % 3, (broken + 2) % 3, 3)

  // The voters restart after the break, so that none remembers a report from the broken replica.
  script = """
    voters 3; replicas 3; 0s add s0; 0s add s1; 0s add s2; 0s lose 20%; 0s duplicate 20%
    0s jitter 20ms; 0s stream s0 3 every 50ms; 0s stream s1 3 every 50ms; 0s stream s2 3 every 50ms
    300ms send s{broken} stranded; 300ms retire s{broken}
    {breakage.steps(300ms, "s{broken}/{index}")}
    400ms restart voter; 400ms crash voter/{lost_voter}; 400ms stream s{busy} 5 every 40ms
    450ms add s{added}; 450ms stream s{added} 4 every 40ms; 500ms send s{retiring} last
    500ms retire s{retiring}
    """
  var simulation = simulation_of(script, seed)
  expect simulation.run(3s) == :out_of_time

  latest = simulation.history().latest()
  expect latest.mark(busy) == Mark { length: 8 } and latest.mark(added) == Mark { length: 4 }
  expect latest.mark(retiring) == Mark { length: 4, is_final: true }
  expect not feed_of(simulation).has("stranded") and not latest.mark(broken).is_final
}

test "nodes that are over two batches of cuts behind catch up on a bad network" {
  // Each of these records gets a cut of its own.
  count = 2 * batch_size + 50
  start = 10ms * count
  script = """
    0s add a; 0s crash voter/0; 0s stream a {count} every 10ms
    {start} lose 20%; {start} duplicate 20%; {start} jitter 30ms
    {start} restart voter/0; {start} crash voter/2
    {start} add stays; {start} add retires; {start} send retires last; {start} retire retires
    """
  var simulation = simulation_of(script, each(1, 2))
  expect simulation.run(start - 1ms) == :out_of_time and simulation.commits.size > 2 * batch_size
  expect simulation.run() == :settled
  expect feed_of(simulation).size == count + 1 and feed_of(simulation).has("last")

  cluster = simulation.fleet.cluster
  expect cluster.voters[0].member.history == simulation.history()
  expect cluster.shards[1].all(replica => replica.history == simulation.history())
  expect cluster.shards[2].all(replica => replica.has_retired())
}

test "a backup that's over two batches of records behind catches up on a bad network" (seed: Int) {
  count = 2 * batch_size + 1
  script = """
    0s add a; 0s stream a {count} every 0s; 0s lose 20%; 0s duplicate 20%; 0s jitter 30ms
    1ms retire a
    """
  var simulation = simulation_of(script, seed)
  expect simulation.run() == :settled
  expect simulation.history().latest().mark(0) == Mark { length: count, is_final: true }
  expect simulation.fleet.cluster.shards[0][1].log
    == List.filled_by(count, at => "citation {at + 1}")
}

// The storms would pass just as well on a simulator that left their faults out.
test "a scenario's network faults reach the network" {
  network = after("0s lose 10%; 0s duplicate 20%; 0s jitter 30ms", 0s).fleet.network
  expect (network.loss, network.duplication, network.jitter) == (10, 20, 30ms)
  expect play("0s lose 100%; 0s send a a0") == Outcome { feed: "", ending: :stalled }
}

test "a fault in a group reaches all of its nodes, and so does its cure" {
  (fault, cure) = each(
    ("crash voter", "restart voter"),
    ("isolate voter", "reconnect voter"),
    ("slow voter 1s", "slow voter 0s"),
  )
  script = "0s {fault}; 0s send a a0"
  expect play(script, until: 900ms).feed == ""
  expect play("{script}; 500ms {cure}", until: 900ms) == Outcome { feed: "a0" }
}

test "a message is lost if it arrives at a crashed node" {
  // The backup asks at 0ms, and the primary's answer reaches it at 2ms.
  script = "0s add a; 0s send a a0"
  expect after(script, 2ms).fleet.cluster.shards[0][1].log == ["a0"]
  expect after("{script}; 2ms crash a/1; 3ms restart a/1", 9ms).fleet.cluster.shards[0][1].log == []
}

test "a restart takes effect whether or not the voter has crashed" {
  script = "0s add a; 0s send a a0; {each("", "100ms crash voter/2;")} 105ms restart voter/2"
  expect after(script, 104ms).fleet.cluster.voters[2].member.role is :idle_leader
  expect after(script, 105ms).fleet.cluster.voters[2].member.role is :follower
}

test "a crashed primary doesn't hear that it's to retire until it restarts" {
  script = "0s add a; 0s crash a/0; 0s retire a; 50ms restart a/1; 100ms restart a/0"
  expect not after(script, 99ms).fleet.cluster.shards[0][0].is_sealed
  expect after(script, 100ms).fleet.cluster.shards[0][0].is_sealed
}

test "a message is forgotten once it has been lost or its last copy has arrived" {
  simulation = after("0s add a; 0s lose 30%; 0s duplicate 30%; 1s send a a0", 505ms)
  expect simulation.fleet.cluster.sent_count > 500 and simulation.fleet.cluster.in_flight.is_empty()
}

test "the same citation sent twice is two records" {
  expect play("0s send a x; 0s send a x") == Outcome { feed: "x x" }
}

test "the feed includes a cut that only a crashed voter knows" {
  var simulation = simulation_of("0s add a; 0s send a a0; 23ms crash voter")
  expect simulation.run() == :stalled and feed_of(simulation) == ["a0"]
  expect simulation.fleet.cluster.voters.map(voter => voter.member.history.feed_size()) == [0, 0, 1]
}

// How many records and cuts are held in messages.
fn Simulation.cargo(self) -> Int {
  @fleet.cluster.in_flight.values().sum(envelope => match envelope.message {
    :records(_, _, batch, _) => batch.size
    :cuts(_, batch) => batch.size
    else => 0
  })
}

test "a slow backup's records are held once, however often it asks for them" {
  // Each voter is also sending it the one cut.
  expect after("0s add a; 0s slow a/1 10s; 0s stream a 1000 every 1ms", 19s).cargo() == 1000 + 3
}

type Lag = Int where 0 <= it <= 8

type Chance = Int where 0 <= it <= 50

test "what's held in messages doesn't grow with a node's slowness" (
  seed: Int,
  slow: Target,
  lag: Lag,
  chance: Chance,
) {
  // The new shard's backup lacks 200 records, and its replicas and voter 0 lack 200 cuts.
  script = """
    0s add old; 0s crash voter/0; 0s stream old 200 every 10ms
    3s add a; 3s slow {slow.node} {lag}s; 3s restart voter/0; 3s stream a 200 every 0s
    3s lose {chance}%; 3s duplicate {chance}%; 3s jitter {chance}ms
    """
  var simulation = simulation_of(script, seed)
  for second in 3..20 {
    _ = simulation.run(1s * second)

    // Each of the three may be sent what it lacks by each voter, as it stood at a few times.
    expect simulation.cargo() <= 200 + 3 * 3 * 3 * 200
  }
}

test "a batch that was sent many times is forgotten once its last copy has arrived" (seed: Int) {
  script = """
    0s add a; 0s slow a/1 300ms; 0s lose 30%; 0s duplicate 30%; 0s jitter 30ms
    0s stream a 9 every 50ms; 3s slow a/1 0s; 3s jitter 0s; 5s send a last
    """
  var simulation = simulation_of(script, seed)
  _ = simulation.run(4005ms)
  expect feed_of(simulation).size == 9 and simulation.fleet.cluster.in_flight.is_empty()
}

test "a stream's records arrive ahead of a later step at the same time" {
  expect play("0s stream a 3 every 0s; 0s send a x; 0s retire a")
    == Outcome { feed: "citation 1 citation 2 citation 3 x" }
  expect play("0s stream a 2 every 1s; 1s retire a") == Outcome { feed: "citation 1 citation 2" }
}

test "a stream is the same as sending each of its records at its line" (
  seed: Int,
  count: Few,
  turn: Few,
  troubles: Troubles,
) {
  // The other steps come at the same time as one of the records, or after them all.
  gap = each(0ms, 1ms, 5ms, 10ms, 20ms)
  opening = "0s add a; 0s add b; 0s lose 10%; 0s jitter 5ms"
  sends = List.filled_by(count, at => "{gap * at} send any citation {at + 1};")
  steps = steps_at(gap * turn, troubles)
  split = if gap == 0s { count } else { min(turn + 1, count) }

  runs = [
    "{opening}; 0s stream any {count} every {gap}; {steps}",
    "{opening}; {sends[..split].join("")} {steps} {sends[split..].join("")}",
  ].map(script => {
    var simulation = simulation_of(script, seed)
    _ = simulation.run(300ms)
    (feed_of(simulation), simulation.intake.refused, copy simulation.commits)
  })

  expect runs[0] == runs[1]
}

test "a shard refuses records from its replaced primary's first moment, if it's to retire" {
  // It's told before the primary is lost, while that's down, or while the newcomer fills.
  steps = each(
    "100ms isolate a/0; 200ms retire a; 1s replace a/0",
    "100ms crash a/0; 200ms retire a; 1s replace a/0",
    "1s replace a/0; 1s retire a",
    "100ms retire a; 1s replace a/0",
  )
  var simulation = simulation_of("0s add a; 0s send a x; {steps}; 1s stream a 100 every 500us")
  expect simulation.run() == :settled and simulation.intake.refused == 100
  expect simulation.history().latest().mark(0) == Mark { length: 1, is_final: true }
}

test "a filling shard doesn't delay another's records at all" {
  opening = "0s add a; 0s add b; 0s stream a 3000 every 0s; 100ms stream b 9 every 5ms"
  (calm, troubled) = (after(opening, 1s), after("{opening}; 100ms replace a/{each(0, 1)}", 1s))
  expect commit_times(troubled, 1) == commit_times(calm, 1) and commit_times(calm, 1).size == 9
}
