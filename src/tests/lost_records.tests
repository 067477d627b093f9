// Which records are lost with a replaced machine, and how they're counted. ../losses.tests tries
// single batches.
import server/scenarios { CommandResult, run_command }
import ../agenda { deliveries_in_order, next_step }
import ../cuts { ShardId }
import ../helpers { Mishaps, Pause, rows_of, timed_steps }
import ../main { feed_of_x, with_tool }
import ../simulation { Simulation, feed_of, simulation_of }

const replacement: Str = embed "../../examples/replacement.txt"

// Only the primary has y and z.
const losing_two = """
  0s add a
  0s send a x
  100ms isolate a/0
  200ms send a y
  200ms send a z
  1s replace a/0

  """

// The most records that a replica of the shard would hold, if all were running, and got the batches
// that are on their way, in the order that those are due.
fn Simulation.most_within_reach(self, shard: ShardId) -> Size {
  var cluster = copy @fleet.cluster
  for id in deliveries_in_order(@agenda) {
    to = copy cluster.in_flight.get(id)?.to else continue
    if cluster.in_flight[id].message is :records(_, _, _, _) { cluster.deliver(id, to) }
  }

  cluster.shards[shard].map(replica => replica.log.size).max() else panic("a shard has replicas")
}

// Follows one shard's records by name, to see what becomes of each.
type Audit { stored: List<Text> = [], feed: List<Text> = [], lost: Int = 0 }

fn Audit.inspect(edit self, simulation: Simulation) {
  held = simulation.fleet.cluster.shards[0].flat_map(replica => copy replica.log)
  for record in held { @stored.push_unique(record) }
  expect @stored.size == simulation.streamed_count - simulation.intake.refused

  feed = feed_of(simulation)
  expect feed.first_items(@feed.size) == @feed
  @feed = feed

  // Nothing that's held is lost, and nothing that was lost comes back.
  missing = @stored.count(record => not held.has(record))
  expect @lost <= simulation.lost() <= missing
  expect simulation.lost() == missing or simulation.fleet.cluster.shards[0][0].is_filling
  expect simulation.lost() == @stored.size - simulation.most_within_reach(0)
  @lost = simulation.lost()
}

test "README.md's example of a replacement" with scenarios {
  stdout = """
    position  cut  shard  offset  record
           0    1  books       0  Okafor 2019 cites Lindqvist 1987
           1    2  books       1  Duval 1964 cites Euler 1736

    """
  stderr = "citefeed: settled at 2.04s, with 2 records in 2 cuts\ncitefeed: 1 record lost\n"
  with_tool(() => {
    expect run_command("feed -", input: replacement)
      == CommandResult { exit_code: 5, stdout, stderr }
  })
}

test "lost records are counted, and feed and cuts exit with 5 in place of 0" with scenarios {
  (command, exit_code, stdout) = each(
    ("feed -", 5, feed_of_x),
    ("feed - --until 1s", 5, feed_of_x),
    ("cuts -", 5, "cut  time  leader   positions  a\n  1  22ms  voter/2  0          1\n"),
    ("locate - 0", 0, feed_of_x),
    ("locate - 1", 1, ""),
    ("position - a 0", 0, "0\n"),
    ("position - a 1", 1, ""),
  )
  with_tool(() => {
    result = run_command(command, input: losing_two)
    expect result.exit_code == exit_code and result.stdout == stdout
    expect result.stderr.lines()[1] == "citefeed: 2 records lost"
  })
}

test "a run that loses records and then stalls exits with 4" with scenarios {
  stderr = """
    citefeed: stalled, and gave up at 11.03s, with 1 record in 1 cut
    citefeed: 2 records lost
    citefeed: a/0 is still filling

    """
  with_tool(() => {
    expect run_command("feed -", input: "{losing_two}1s crash a/1")
      == CommandResult { exit_code: 4, stdout: feed_of_x, stderr }
  })
}

test "a record that's on its way from the old primary is waiting, and not lost" with scenarios {
  // The primary sends x at 1ms, and it arrives at 2ms. If the backup is down by then, it's lost.
  input = "0s add a\n0s send a x\n1500us replace a/0\n"
  with_tool(() => {
    early = run_command("feed - --until 1500us", input)
    expect early.exit_code == 0 and early.stderr.contains("a has 1 record waiting")

    kept = run_command("feed -", input)
    expect kept.exit_code == 0 and rows_of(kept.stdout).map(row => row[4]) == ["x"]

    lost = run_command("feed -", input: "{input}2ms crash a/1\n3ms restart a/1")
    expect lost.exit_code == 5 and lost.stderr.ends_with("citefeed: 1 record lost\n")
  })
}

test "a record that's on its way only to a replica that can't take it is lost" with scenarios {
  // The primary answers the old a/1, which had x. The new one gets those answers, and lacks it.
  input = """
    replicas 3
    0s add a
    0s send a x
    100ms crash a/2
    100ms slow a/0 1s
    1200ms replace a/1
    1200ms send a y
    1300ms replace a/0
    1300ms isolate a/0
    """
  with_tool(() => {
    result = run_command("feed - --until 2s", input)
    expect result.exit_code == 5 and result.stdout == feed_of_x
    expect result.stderr.lines()[1..] == [
      "citefeed: 1 record lost",
      "citefeed: a/0 is still filling",
      "citefeed: a/1 is still filling",
    ]

    missing = run_command("position - a 1 --until 2s", input)
    expect missing.exit_code == 1 and missing.stderr.ends_with("a has no record at offset 1\n")
  })
}

test "whatever is replaced in a storm, each stored record ends up in the feed or lost" (
  seed: Int,
  mishaps: Mishaps,
) {
  replicas = each(2, 3)
  var script = """
    replicas {replicas}; 0s add a; 0s lose 10%; 0s duplicate 10%; 0s jitter 15ms
    0s stream a 40 every 10ms
    """
  for (_, step) in timed_steps(mishaps, replicas) { script.add("; {step}") }

  var simulation = simulation_of("{script}; 500ms restart a; 500ms reconnect a", seed)
  var audit = Audit {}
  loop {
    is_step = next_step(simulation.agenda) is not none
    ending = simulation.step()
    if is_step or ending is not none { audit.inspect(simulation) }
    expect ending != :stalled
    if ending == :settled { break }
  }

  expect audit.feed == audit.stored.filter(record => audit.feed.has(record))
  expect audit.feed.size + audit.lost == audit.stored.size
  for replica in simulation.fleet.cluster.shards[0] {
    expect not replica.is_filling and replica.log == audit.feed
  }

  // Only the primary ever has a record to itself.
  expect audit.lost == 0
    or mishaps.any(mishap => mishap.incident is :replace and mishap.index % replicas == 0)
}

test "a record that no replica holds is waiting just while it can still be taken" (
  seed: Int,
  jitter: Pause,
  pause: Pause,
  outage: Pause,
) {
  // The new a/1 is sent answers to the old one's requests and to its own, in any order, and misses
  // some. Only the old primary has the last records.
  replaced = 100ms + 1ms * (pause + each(0, 15, 30))
  var simulation = simulation_of(
    """
      replicas 3; 0s add a; 0s stream a 40 every 4ms; 0s jitter {jitter}ms; 0s duplicate 20%
      20ms crash a/2; 20ms slow a/1 {each(0, 20)}ms; 20ms slow a/0 10ms; 100ms replace a/1
      {replaced} replace a/0; {replaced} isolate a/0
      {replaced + 5ms} crash a/1; {replaced + 5ms + 1ms * outage} restart a/1
      """,
    seed,
  )

  var audit = Audit {}
  while simulation.now < replaced + 70ms {
    _ = simulation.step()
    if simulation.agenda.next_due().time != simulation.now or simulation.now == replaced {
      audit.inspect(simulation)
    }
  }
}
