// That --until plays every event up to its time, and no other.
import server/scenarios { CommandResult, run_command }
import ../helpers { Seconds, Troubles, rows_of, steps_at }
import ../main { feed_of_x, stranded_y, with_tool }
import ../simulation { feed_of, simulation_of }

type HeavyLoss = Int where 90 <= it <= 100

test "--until keeps trying for longer than a run would without it" with scenarios {
  // The record gets its position at 77.432s.
  input = "0s add a\n0s lose 99%\n0s send a x\n"
  with_tool(() => {
    result = run_command("feed - --until {each("77432ms", "5m")}", input)
    expect result.exit_code == 0 and result.stdout == feed_of_x
    expect rows_of(run_command("feed - --until 77431ms", input).stdout).is_empty()
  })
}

test "a run that's stuck stops at --until, and says what's waiting" with scenarios {
  stderr = """
    citefeed: stopped at 50s, with 1 record in 1 cut
    citefeed: a has 1 record waiting for a cut, and its replicas hold 2, 1

    """
  with_tool(() => {
    expect run_command("feed - --until 50s", input: stranded_y)
      == CommandResult { stdout: feed_of_x, stderr }
  })
}

test "the feed at a deadline is what playing every event up to it gives" (
  seed: Int,
  loss: HeavyLoss,
  seconds: Seconds,
  troubles: Troubles,
) {
  script = "0s add a; 0s lose {loss}%; 0s stream a 3 every 20ms; {steps_at(30ms, troubles)}"
  deadline = 1s * seconds
  var simulation = simulation_of(script, seed), plain = simulation_of(script, seed)
  ending = simulation.run(deadline)
  while plain.agenda.next_due().time <= deadline { _ = plain.step() }

  expect feed_of(simulation) == feed_of(plain)
  expect simulation.now == deadline or (ending is :settled and simulation.now < deadline)
}
