// A key's home, the order of its records, and the count of keys that moved. plain_shards.tests
// checks homes on drawn faults.
import server/scenarios { CommandResult, run_command }
import ../agenda { next_step }
import ../helpers { Millis, Mishaps, Pair, Troubles, rows_of, steps_at, timed_steps }
import ../main { expect_feed, with_tool }
import ../scenario
import ../simulation { after, feed_of, logs_of, simulation_of }
import ../views { Run }

const keys: Str = embed "../../examples/keys.txt"

// After any of these, a's primary still takes records, but they can't get positions yet.
const hindrances: [Str] = ["crash a/1", "isolate a/0", "isolate a/1", "replace a/1"]

// k moves twice, j once, and m and n never.
const moving_two = """
  0s add a
  0s add b
  0s send any:k k1
  0s send any:j j1
  0s send any:m m1
  100ms crash a/0
  100ms send any:k k2
  200ms restart a/0
  300ms retire b
  300ms send any:k k3
  400ms send any:j j2
  400ms send any:m m2
  400ms send any:n n1

  """

type Sendings = List<(Millis, Troubles, Pair)> where it.size <= 6

test "README.md's example of a key" with scenarios {
  feed = """
    position  cut  shard  offset  record
           0    2  west        0  Chen cites Duval
           1    3  east        0  Ito cites Marsh
           2    3  east        1  Ito withdraws Marsh
    """
  expect_feed(keys, feed)
}

test "a withdrawal follows the citation that has its key" with scenarios {
  input = """
    0s add a
    0s add b
    0s send any first
    100ms send any:10.1000/182 Ito cites Marsh
    100ms send any:10.1000/182 Ito withdraws Marsh
    100ms send any last
    """
  feed = """
    position  cut  shard  offset  record
           0    1  a           0  first
           1    2  a           1  last
           2    2  b           0  Ito cites Marsh
           3    2  b           1  Ito withdraws Marsh
    """
  expect_feed(input, feed)
}

test "in a storm, a key's records keep their order while it keeps its home" (
  seed: Int,
  mishaps: Mishaps,
) {
  // Shard a has the mishaps, and b is slow. From 200ms to 300ms, there may be nowhere else to go.
  var script = """
    0s add a; 0s add b; 0s lose 10%; 0s duplicate 10%; 0s jitter 15ms; 0s slow b/1 30ms
    0s stream any:k 40 every 10ms; 0s stream any:j 40 every 10ms; 0s stream any 40 every 10ms
    """
  var steps: List<(Duration, Text)> = [(200ms, "200ms crash b/0"), (300ms, "300ms restart b/0")]
  steps.append(timed_steps(mishaps, replicas: 2))
  for (_, step) in steps.sorted_by(step => step.0) { script.add("; {step}") }
  var simulation = simulation_of("{script}; 500ms restart a; 500ms reconnect a", seed)

  // For each key, the records of each stay at one home.
  var stays: [List<List<Text>>; 2] = [[], []], refused = List<Text>()
  loop {
    action = next_step(simulation.agenda)
    (homes, refused_count) = (copy simulation.intake.homes, simulation.intake.refused)
    ending = simulation.step()
    expect ending != :stalled
    if ending == :settled { break }

    record = "citation {simulation.streamed_count}"
    if simulation.intake.refused > refused_count {
      refused.push(record)
    } else if action is some(:stream(:keyed(key), _, _)) {
      if simulation.intake.homes.get(key) != homes.get(key) { stays[key].push([]) }
      stays[key][stays[key].size - 1].push(record)
    }
  }

  feed = feed_of(simulation)
  for stay in stays[0] + stays[1] {
    expect feed.filter(record => stay.has(record)) == stay.filter(record => feed.has(record))
  }

  expect Set.of(feed + refused).size == feed.size + refused.size
  expect feed.size + simulation.lost() + simulation.intake.refused == 120
}

test "only a key's first record moves the turn" with scenarios {
  input = """
    0s add a
    0s add b
    0s add c
    0s stream any:k 3 every 0s
    0s send any x
    0s send any:k y
    0s send any:j z
    0s send any w
    """
  feed = """
    position  cut  shard  offset  record
           0    1  a           0  citation 1
           1    1  a           1  citation 2
           2    1  a           2  citation 3
           3    1  a           3  y
           4    1  a           4  w
           5    1  b           0  x
           6    1  c           0  z
    """
  expect_feed(input, feed)
}

test "a key stays at a slow home, and when a shard is added" with scenarios {
  input = """
    0s add a
    0s add b
    0s send any:b one
    0s send any:B two
    100ms add c
    100ms slow a/1 200ms
    100ms send any:b three
    100ms send any:B four
    100ms send any five
    """
  feed = """
    position  cut  shard  offset  record
           0    1  a           0  one
           1    1  b           0  two
           2    3  b           1  four
           3    3  c           0  five
           4    4  a           1  three
    """
  expect_feed(input, feed)
}

test "a key whose first record is refused has no home" {
  simulation = after("0s send any:k p; 0s add a; 0s add b; 0s send any q; 0s send any:k r", 0s)
  expect logs_of(simulation) == ["q", "r"] and simulation.intake.refused == 1
}

test "a record that no shard takes is refused once, and its key keeps its home" with scenarios {
  input = """
    0s add a
    0s add b
    0s send any:k one
    100ms crash a/0
    100ms crash b/0
    200ms send any:k refused
    300ms restart a/0
    300ms restart b/0
    400ms send any:k two
    400ms send any x
    """
  feed = """
    position  cut  shard  offset  record
           0    1  a           0  one
           1    2  a           1  two
           2    2  b           0  x
    """
  expect_feed(input, feed, notes: ["citefeed: 1 record refused"])
}

test "a key leaves a crashed primary, and doesn't go back" with scenarios {
  input = """
    0s add a
    0s add b
    0s add c
    0s send any:k one
    0s send any x
    100ms crash a/0
    200ms send any:k two
    300ms restart a/0
    400ms send any:k three
    400ms send any y
    """
  feed = """
    position  cut  shard  offset  record
           0    1  a           0  one
           1    1  b           0  x
           2    2  c           0  two
           3    3  a           1  y
           4    3  c           1  three
    """
  expect_feed(input, feed, notes: ["citefeed: 1 key moved"])
}

test "a stream's key leaves its home from the moment that it's retiring" with scenarios {
  input = """
    0s add a
    0s add b
    0s add c
    0s stream any:k 4 every 100ms
    150ms retire a
    """
  feed = """
    position  cut  shard  offset  record
           0    1  a           0  citation 1
           1    2  a           1  citation 2
           2    4  b           0  citation 3
           3    5  b           1  citation 4
    """
  expect_feed(input, feed, notes: ["citefeed: 1 key moved"])
}

test "a key leaves a filling primary only if a record arrives meanwhile" with scenarios {
  input = """
    0s add a
    0s add b
    0s send any:k one
    0s send any x
    0s send any:m two
    1s replace a/0
    1s send any:k three
    2s send any:k four
    2s send any y
    2s send any:m five
    """
  feed = """
    position  cut  shard  offset  record
           0    1  a           0  one
           1    1  a           1  two
           2    1  b           0  x
           3    2  b           1  three
           4    3  a           2  y
           5    3  a           3  five
           6    3  b           2  four
    """
  expect_feed(input, feed, notes: ["citefeed: 1 key moved"])
}

test "a key leaves a home that isn't sound for one that is, and doesn't go back" {
  simulation = after(
    """
      0s add a; 0s add b; 0s send any:k p; 1s {each(hindrances)}; 1s send any:k q
      2s restart a; 2s reconnect a; 3s send any:k r; 3s send any s
      """,
    4s,
  )
  expect logs_of(simulation) == ["p s", "q r"]
}

test "with no shard sound, a key stays at a home that takes its record" {
  simulation = after(
    """
      0s add a; 0s add b; 0s send any:k p; 1s crash b/1; 1s {each(hindrances)}
      1s send any:k q; 1s send any r
      """,
    1s,
  )
  expect logs_of(simulation) == ["p q", "r"]
}

test "the summary says that a key moved, when its withdrawal comes first" with scenarios {
  input = """
    0s add a
    0s add b
    100ms send any:k cites
    101ms crash a/1
    101ms send any:k withdraws
    150ms restart a/1
    """
  feed = """
    position  cut  shard  offset  record
           0    2  b           0  withdraws
           1    3  a           0  cites
    """
  expect_feed(input, feed, notes: ["citefeed: 1 key moved"])
}

test "a key counts once however often it moves, and a first home isn't a move" with scenarios {
  with_tool(() => {
    result = run_command("position - a 2", input: moving_two)
    expect result.exit_code == 0 and result.stdout == "4\n"
    expect result.stderr.lines()[1..] == ["citefeed: 2 keys moved"]
  })
}

test "moved keys are named for every command, however the run ends" with scenarios {
  (option, steps, feed_code) =
    each(("", "", 0), ("--until 400ms", "", 0), ("", "400ms crash a/1", 4))
  (command, exit_code) =
    each(("feed -", feed_code), ("cuts -", feed_code), ("locate - 0", 0), ("position - a 9", 1))
  with_tool(() => {
    result = run_command("{command} {option}", input: "{moving_two}{steps}")
    expect result.exit_code == exit_code and result.stderr.lines().has("citefeed: 2 keys moved")
  })
}

test "the summary counts the keys that are split between shards, and the rest are in order" (
  sendings: Sendings,
) {
  // Shard a has the troubles, and b is slow. A record is its key and a rising number.
  var script = "0s add a\n0s add b\n0s slow b/1 30ms\n", time = 0ms
  for at, (pause, troubles, key) in sendings {
    time += 1ms * pause
    script.add("{steps_at(time, troubles)}{time} send any:k{key} k{key} {at}\n")
  }

  script.add("{time} restart a\n{time} reconnect a\n{time} restart voter\n{time} reconnect voter")
  run = Run(scenario.parse(script), 1, none)
  expect run.ending is :settled

  rows = rows_of(run.feed(is_exact: true))
  var split = 0
  for key in ["k0", "k1"] {
    own = rows.filter(row => row[4] == key)
    if own.any(row => row[2] != own[0][2]) {
      split += 1
    } else {
      expect own.map(row => copy row[5]).is_sorted()
    }
  }

  expected: [List<Text>; 3] = [[], ["1 key moved"], ["2 keys moved"]]
  expect run.summary().filter(line => line.ends_with(" moved")) == expected[split]
}

test "an empty key makes the scenario bad" with scenarios {
  with_tool(() => {
    expect run_command("feed -", input: "0s add a\n0s send any:k x\n0s send any: y\n")
      == CommandResult { exit_code: 2, stderr: "citefeed: line 3: expected a key after 'any:'\n" }
  })
}
