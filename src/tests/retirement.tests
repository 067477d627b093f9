// That a retiring shard's records reach the feed, and that it takes no more.
import server/scenarios { CommandResult, run_command }
import ../cuts { Mark }
import ../main { feed_of_x, with_tool }
import ../simulation { Outcome, after, play, simulation_of }

test "a retiring shard keeps what it took in, and refuses the rest" {
  expect play("0s slow a 200ms; 0s send a a0; 0s retire a; 0s send a a1; 0s send any b0")
    == Outcome { feed: "b0 a0", refused: 1 }
}

test "a crashed primary refuses records, and retires once it's back" {
  script = "0s send a a0; 0s crash a/0; 0s send a a1; 0s retire a"
  expect play(script) == Outcome { feed: "", ending: :stalled, refused: 1 }
  expect play("{script}; 1s restart a/0; 1s send a a2") == Outcome { feed: "a0", refused: 2 }
}

test "a crashed primary doesn't hear that it's to retire until it restarts" {
  script = "0s add a; 0s crash a/0; 0s retire a; 50ms restart a/1; 100ms restart a/0"
  expect not after(script, 99ms).fleet.cluster.shards[0][0].is_sealed
  expect after(script, 100ms).fleet.cluster.shards[0][0].is_sealed
}

test "a shard refuses records from its replaced primary's first moment, if it's to retire" {
  // It's told before the primary is lost, while that's down, or while the newcomer fills.
  steps = each(
    "100ms isolate a/0; 200ms retire a; 1s replace a/0",
    "100ms crash a/0; 200ms retire a; 1s replace a/0",
    "1s replace a/0; 1s retire a",
    "100ms retire a; 1s replace a/0",
  )
  var simulation = simulation_of("0s add a; 0s send a x; {steps}; 1s stream a 100 every 500us")
  expect simulation.run() == :settled and simulation.intake.refused == 100
  expect simulation.history().latest().mark(0) == Mark { length: 1, is_final: true }
}

test "a retired shard outlives all of its machines, and still refuses records" with scenarios {
  input = "0s add a\n0s send a x\n100ms retire a\n1s replace a/0\n3s replace a/1\n5s send a y\n"
  stderr = "citefeed: settled at 5s, with 1 record in 2 cuts\ncitefeed: 1 record refused\n"
  with_tool(() => {
    expect run_command("feed -", input) == CommandResult { stdout: feed_of_x, stderr }
  })
}
