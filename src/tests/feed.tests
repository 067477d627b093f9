// That every stored record gets one position for good, and that nodes which are behind catch up.
import server/scenarios { run_command }
import ../cuts { Mark }
import ../helpers { rows_of }
import ../main { with_tool }
import ../messages { batch_size }
import ../simulation { Outcome, feed_of, play, simulation_of, storm }

type Shard = a | b | c

type Arrivals = List<Shard> where it.size <= 12

test "an added shard's records come after all that was numbered before" {
  expect play("0s send b b0; 1s add c; 1s send c c0; 1s send a a0") == Outcome { feed: "b0 a0 c0" }
}

test "the same citation sent twice is two records" {
  expect play("0s send a x; 0s send a x") == Outcome { feed: "x x" }
}

test "the feed includes a cut that only a crashed voter knows" {
  var simulation = simulation_of("0s add a; 0s send a a0; 23ms crash voter")
  expect simulation.run() == :stalled and feed_of(simulation) == ["a0"]
  expect simulation.fleet.cluster.voters.map(voter => voter.member.history.feed_size()) == [0, 0, 1]
}

test "in a storm the feed only grows, and ends with every record once" (seed: Int) {
  var simulation = simulation_of(storm, seed), earlier = List<Text>()
  for tenths in 1..15 {
    expect simulation.run(100ms * tenths) == :out_of_time
    feed = feed_of(simulation)
    expect feed.first_items(earlier.size) == earlier
    earlier = feed

    cluster = simulation.fleet.cluster
    expect cluster.nodes().map(node => cluster.history_of(node).cuts.size).max()
      == simulation.history().cuts.size
  }

  expect simulation.run() == :settled
  expect feed_of(simulation).first_items(earlier.size) == earlier
  expect feed_of(simulation).sorted() == List.filled_by(150, at => "citation {at + 1}").sorted()
}

test "what's printed is what was sent, numbered as the printed cuts say" (
  seed: u32,
  arrivals: Arrivals,
) with scenarios {
  var input = "0s add a\n0s add b\n0s add c\n0s lose 20%\n0s duplicate 20%\n0s jitter 15ms\n"
  var sent = List.filled(3, List<Text>())
  for at, shard in arrivals {
    input.add("{20 * at}ms send {shard.name} record-{at}\n")
    sent[Int(shard)].push("record-{at}")
  }

  with_tool(() => {
    // Anyone can work the feed out from the cuts.
    var expected = List<List<Text>>(), reached = [0, 0, 0]
    for cut in rows_of(run_command("cuts - --seed {seed}", input).stdout) {
      for shard, length in cut[4..] {
        while reached[shard] < (length.to_int() else panic("no shard retires")) {
          offset = reached[shard]
          expected.push([
            "{expected.size}",
            cut[0],
            Shard.all[shard].name,
            "{offset}",
            sent[shard][offset],
          ])
          reached[shard] += 1
        }
      }
    }

    expect expected.size == arrivals.size
    expect rows_of(run_command("feed - --seed {seed}", input).stdout) == expected
    if expected.get(Int(seed) % max(expected.size, 1)) is some(row) {
      expect rows_of(run_command("locate - {row[0]} --seed {seed}", input).stdout) == [row]
      expect run_command("position - {row[2]} {row[3]} --seed {seed}", input).stdout == "{row[0]}\n"
    }
  })
}

test "several batches of records get one position each when every message is repeated"
    with scenarios {
  input = """
    voters 5
    replicas 3
    0s add a
    0s lose 20%
    0s duplicate 100%
    0s jitter 30ms
    0s stream a 2500 every 0s
    """
  with_tool(() => {
    result = run_command("position - a 2499 --seed 7", input)
    expect result.exit_code == 0 and result.stdout == "2499\n"
    expect result.stderr.contains("with 2,500 records")
  })
}

test "a backup that's over two batches of records behind catches up on a bad network" (seed: Int) {
  count = 2 * batch_size + 1
  script = """
    0s add a; 0s stream a {count} every 0s; 0s lose 20%; 0s duplicate 20%; 0s jitter 30ms
    1ms retire a
    """
  var simulation = simulation_of(script, seed)
  expect simulation.run() == :settled
  expect simulation.history().latest().mark(0) == Mark { length: count, is_final: true }
  expect simulation.fleet.cluster.shards[0][1].log
    == List.filled_by(count, at => "citation {at + 1}")
}

test "nodes that are over two batches of cuts behind catch up on a bad network" {
  // Each of these records gets a cut of its own.
  count = 2 * batch_size + 50
  start = 10ms * count
  script = """
    0s add a; 0s crash voter/0; 0s stream a {count} every 10ms
    {start} lose 20%; {start} duplicate 20%; {start} jitter 30ms
    {start} restart voter/0; {start} crash voter/2
    {start} add stays; {start} add retires; {start} send retires last; {start} retire retires
    """
  var simulation = simulation_of(script, each(1, 2))
  expect simulation.run(start - 1ms) == :out_of_time and simulation.commits.size > 2 * batch_size
  expect simulation.run() == :settled
  expect feed_of(simulation).size == count + 1 and feed_of(simulation).has("last")

  cluster = simulation.fleet.cluster
  expect cluster.voters[0].member.history == simulation.history()
  expect cluster.shards[1].all(replica => replica.history == simulation.history())
  expect cluster.shards[2].all(replica => replica.has_retired())
}
