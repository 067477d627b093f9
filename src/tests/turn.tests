// Which shard stores a record for `any`. plain_shards.tests checks that on drawn faults.
import server/scenarios { CommandResult, run_command }
import ../main { expect_feed, with_tool }
import ../simulation { Outcome, after, feed_of, logs_of, play }

test "the shards take turns at a stream, until none is open" {
  expect play("0s stream any 4 every 1s; 2500ms retire a; 2500ms retire b")
    == Outcome { feed: "citation 1 citation 2 citation 3", refused: 1 }
}

test "a record for any shard passes over every one that's closed" {
  simulation = after(
    """
      0s add a; 0s add b; 0s add c; 0s add d; 0s add e; 0s stream any 0 every 1ms
      0s send any 1; 0s send any 2; 0s send any 3; 0s crash d/0; 0s retire e; 0s retire a
      0s send any 4; 0s send any 5; 0s send any 6; 1s restart d/0
      """,
    2s,
  )
  expect logs_of(simulation) == ["1", "2 4 6", "3 5", "", ""]
  expect simulation.intake.refused == 0 and feed_of(simulation).size == 6
  expect simulation.history().latest().marks.map(mark => mark.is_final)
    == [true, false, false, false, true]
}

test "a record for any shard passes over one with a replica down, until that's mended" {
  simulation = after(
    """
      0s add a; 0s add b; 0s add c; 0s add d; 100ms crash b/1; 100ms isolate c/0
      200ms send any p; 300ms send any q; 400ms send any r; 450ms restart b/1
      500ms send any s; 600ms send any t
      """,
    1s,
  )
  expect logs_of(simulation) == ["p r", "s", "", "q t"]
  expect feed_of(simulation) == ["p", "q", "r", "s", "t"]
}

test "a stream for any shard leaves one from the moment that it breaks" {
  expect play("0s stream any 6 every 100ms; 150ms {each("crash a/1", "isolate a/0")}").feed
    == "citation 1 citation 2 citation 3 citation 4 citation 5 citation 6"
}

test "a record for any shard passes over one that's filling, and only until it has filled" {
  simulation = after(
    "0s add a; 0s add b; 1s replace a/{each(0, 1)}; 1s stream any 2 every 0s; 1005ms send any x",
    2s,
  )
  expect logs_of(simulation) == ["x", "citation 1 citation 2"]
}

test "a shard that was filling takes its turn for any again" with scenarios {
  input = "0s add a\n0s add b\n0s send a w\n1s replace a/1\n1s send any x\n3s send any y\n"
  with_tool(() => {
    expect run_command("position - a 1", input) == CommandResult {
      stdout: "2\n",
      stderr: "citefeed: settled at 3.04s, with 3 records in 3 cuts\n",
    }
  })
}

test "with no shard sound, a record for any goes to the next primary that will take it" {
  simulation = after(
    """
      0s add a; 0s add b; 0s add c; 100ms crash a/1; 100ms crash b/0; 100ms isolate c/1
      200ms send any p; 200ms send any q; 200ms send any r; 300ms restart b
      400ms send any s; 500ms send any t; 600ms restart a; 700ms reconnect c
      """,
    1s,
  )
  expect logs_of(simulation) == ["p r", "s t", "q"]
  expect feed_of(simulation) == ["s", "t", "p", "r", "q"]
}

test "a refused record for any doesn't move the turn, not even the very first" {
  refusal = "0s crash a/0; 0s crash b/0; 0s send any lost; 0s restart a; 0s restart b; 0s add c"
  expect logs_of(after("0s add a; 0s add b; 0s send any p; {refusal}; 0s send any q", 0s))
    == ["p", "q", ""]
  expect logs_of(after("0s add a; 0s add b; {refusal}; 0s send any q", 0s)) == ["q", "", ""]
}

test "a refused record doesn't move the turn, even after one that came before any shard"
    with scenarios {
  input = """
    0s send any p
    0s add a
    0s crash a/0
    0s send any q
    0s restart a/0
    0s add b
    0s send any r
    """
  feed = """
    position  cut  shard  offset  record
           0    1  a           0  r
    """
  expect_feed(input, feed, notes: ["citefeed: 2 records refused"])
}
