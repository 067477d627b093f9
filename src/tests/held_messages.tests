// That a batch is held once however often it's sent, and no message after its last copy.
import ../helpers { Target }
import ../simulation { Simulation, after, feed_of, simulation_of }

// How many records and cuts are held in messages.
fn Simulation.cargo(self) -> Int {
  @fleet.cluster.in_flight.values().sum(envelope => match envelope.message {
    :records(_, _, batch, _) => batch.size
    :cuts(_, batch) => batch.size
    else => 0
  })
}

type Lag = Int where 0 <= it <= 8

type Chance = Int where 0 <= it <= 50

test "a message is forgotten once it has been lost or its last copy has arrived" {
  simulation = after("0s add a; 0s lose 30%; 0s duplicate 30%; 1s send a a0", 505ms)
  expect simulation.fleet.cluster.sent_count > 500 and simulation.fleet.cluster.in_flight.is_empty()
}

test "a batch that was sent many times is forgotten once its last copy has arrived" (seed: Int) {
  script = """
    0s add a; 0s slow a/1 300ms; 0s lose 30%; 0s duplicate 30%; 0s jitter 30ms
    0s stream a 9 every 50ms; 3s slow a/1 0s; 3s jitter 0s; 5s send a last
    """
  var simulation = simulation_of(script, seed)
  _ = simulation.run(4005ms)
  expect feed_of(simulation).size == 9 and simulation.fleet.cluster.in_flight.is_empty()
}

test "a slow backup's records are held once, however often it asks for them" {
  // Each voter is also sending it the one cut.
  expect after("0s add a; 0s slow a/1 10s; 0s stream a 1000 every 1ms", 19s).cargo() == 1000 + 3
}

test "what's held in messages doesn't grow with a node's slowness" (
  seed: Int,
  slow: Target,
  lag: Lag,
  chance: Chance,
) {
  // The new shard's backup lacks 200 records, and its replicas and voter 0 lack 200 cuts.
  script = """
    0s add old; 0s crash voter/0; 0s stream old 200 every 10ms
    3s add a; 3s slow {slow.node} {lag}s; 3s restart voter/0; 3s stream a 200 every 0s
    3s lose {chance}%; 3s duplicate {chance}%; 3s jitter {chance}ms
    """
  var simulation = simulation_of(script, seed)
  for second in 3..20 {
    _ = simulation.run(1s * second)

    // Each of the three may be sent what it lacks by each voter, as it stood at a few times.
    expect simulation.cargo() <= 200 + 3 * 3 * 3 * 200
  }
}
