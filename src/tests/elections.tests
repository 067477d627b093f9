// That any majority keeps the feed going, that a leader keeps the lead, and how soon a lost one is
// replaced. ../voter.tests tries a voter's single steps.
import server/scenarios { run_command }
import ../agenda { tick_interval }
import ../helpers { Incident, rows_of }
import ../main { feed_of_x, with_tool }
import ../messages { Node }
import ../simulation { Outcome, Simulation, after, feed_of, play, schedule, simulation_of }

// The slow voter misses the leader when the others do, and stands long after they've replaced it.
const late_rival = """
  0s add a
  0s slow voter/2 5s
  0s stream a 100 every 1s
  20s isolate voter/2
  21s reconnect voter/2
  30500ms restart voter/1

  """

// These two are in milliseconds.
type Wait = Int where 0 <= it <= 3000
type Slowness = Int where 700 <= it <= 1200

type Quintet = Int where 0 <= it <= 4
type VoterFault = Incident where it is :restart | :crash | :isolate | :reconnect | :slow

data Upset { pause: Wait, id: Quintet, fault: VoterFault, delay: Wait }
type Upsets = List<Upset> where it.size <= 8

// The fast voters have to stay a majority, so they only restart, whatever fault is drawn.
type Victim = leader | fast_followers | first_slow | last_slow | all_slow
type VoterFaults = List<(Wait, Victim, VoterFault)> where it.size <= 4

// A busy cluster whose voters are fast, but for the largest minority. Those have the highest
// numbers, which win ties.
type Contest {
  simulation: Simulation,
  fast: List<Node>,
  slow: List<Node>,
  slowness: Duration,
  // When a leader was restarted.
  losses: List<Duration> = [],
}

fn Contest.new(size: Int, slowness: Duration) -> Contest {
  voters = List.filled_by(size, id => Node.voter(id))
  var contest = Contest {
    simulation: simulation_of("voters {size}; 0s add a; 0s stream a 1000000 every 20ms"),
    fast: voters[..size / 2 + 1],
    slow: voters[size / 2 + 1..],
    slowness,
  }

  for id in size / 2 + 1..size {
    schedule(edit contest.simulation, "0s slow voter/{id} {slowness}")
  }

  contest.wait(slowness * 3)
  contest
}

// A voter that's slowed here gets slower than the slow ones began.
fn Contest.act(edit self, fault: VoterFault, voters: [Node]) {
  for voter in voters {
    :voter(id) = voter else panic("only voters contest")
    schedule(edit @simulation, fault.steps(@simulation.now, "voter/{id}", @slowness + 300ms))
  }
}

fn Contest.wait(edit self, pause: Duration) { _ = @simulation.run(@simulation.now + pause) }

fn Contest.leader(self) -> Node {
  @simulation.commits.last()?.leader else panic("there's a cut")
}

fn Contest.fast_followers(self) -> List<Node> { @fast.filter(node => node != @leader()) }

fn Contest.suffer(edit self, faults: [(Wait, Victim, VoterFault)]) {
  for (pause, victim, fault) in faults {
    @wait(1ms * pause)
    if victim is :leader { @losses.push(@simulation.now) }
    match victim {
      :leader => @act(:restart, [@leader()])
      :fast_followers => @act(:restart, @fast_followers())
      :first_slow => @act(fault, [@slow[0]])
      :last_slow => @act(fault, [@slow[@slow.size - 1]])
      :all_slow => @act(fault, @slow)
    }
  }
}

// How long it takes for the next cut to be committed, if that's within a second.
fn Contest.time_to_next_cut(edit self) -> Duration? {
  (start, count) = (@simulation.now, @simulation.commits.size)
  @wait(1s)
  (try @simulation.commits.get(count)).time - start
}

// The longest that any fast voter now waits for a leader.
fn Contest.longest_wait(self) -> Duration {
  wait = @simulation.fleet.cluster.voters[..@fast.size].map(voter => voter.allegiance.wait).max()
  tick_interval * (wait else panic("a majority is fast"))
}

test "a slow voter holds up nothing" {
  script = "100ms slow voter/{each(0..3)} 2s; 5s send a a0"
  expect play(script, until: 5050ms).feed == "a0"
}

test "cuts go on with a majority of voters, and wait without one" {
  expect play("1s crash voter/{each(0..3)}; 1s send a a0") == Outcome { feed: "a0" }

  script = "0s send b b0; 1s crash voter; 1s send a a0; 2s restart voter/0"
  expect play(script) == Outcome { feed: "b0", ending: :stalled }
  expect play("{script}; 3s restart voter/1") == Outcome { feed: "b0 a0" }
}

test "half of the voters can't number a record or retire a shard" with scenarios {
  input = """
    voters 4
    0s add a
    0s send a x
    100ms crash voter/0
    100ms isolate voter/1
    200ms send a y
    200ms retire a
    """
  with_tool(() => {
    result = run_command("feed -", input)
    expect result.exit_code == 4 and result.stdout == feed_of_x
    expect result.stderr.contains("a is still retiring")
  })
}

test "voters that are far apart still elect a leader" {
  expect play("0s slow voter 1s; 0s send a a0") == Outcome { feed: "a0" }
}

test "while a majority of the voters can be reached, however slowly, the feed goes on" (
  seed: Int,
  slowness: [Wait; 5],
  upsets: Upsets,
  first_down: Quintet,
) {
  (size, jitter) = (each(3, 4, 5), each(0ms, 300ms))
  var script = "voters {size}; 0s add a; 0s jitter {jitter}; 0s send a x", time = 0ms
  for id in 0..size { script.add("; 0s slow voter/{id} {slowness[id] / 3}ms") }
  for upset in upsets {
    time += 1ms * upset.pause
    script.add("; {upset.fault.steps(time, "voter/{upset.id % size}", 1ms * (upset.delay / 3))}")
  }

  var simulation = simulation_of("{script}; {time} send a y", seed)
  _ = simulation.run(time)

  // Just a majority are left, so each of them is needed.
  for at in 0..size {
    id = (first_down + at) % size
    schedule(edit simulation, "{time} reconnect voter/{id}")
    if at < (size - 1) / 2 {
      schedule(edit simulation, "{time} crash voter/{id}")
    } else if simulation.fleet.crashed.has(:voter(id)) {
      schedule(edit simulation, "{time} restart voter/{id}")
    }
  }

  expect simulation.run() == :settled and feed_of(simulation) == ["x", "y"]
}

test "a slow voter doesn't take the lead from a working leader" with scenarios {
  input = "0s add a\n0s slow voter/2 30s\n0s stream a 60000 every 10ms\n5m restart voter/1\n"
  with_tool(() => {
    result = run_command("position - a 59999 --until 601s", input)
    expect result.exit_code == 0 and result.stdout == "59999\n"
  })
}

test "a slow voter doesn't take the lead by standing in an election that's over" with scenarios {
  with_tool(() => {
    result = run_command("position - a 99 --until 100s", input: late_rival)
    expect result.exit_code == 0 and result.stdout == "99\n"
  })
}

test "a slow voter that was outbid still counts when the leader needs it" with scenarios {
  input = "{late_rival}60s crash voter/0\n"
  with_tool(() => {
    result = run_command("position - a 99", input)
    expect result.exit_code == 0 and result.stdout == "99\n"
    expect result.stderr.starts_with("citefeed: settled")
    expect rows_of(run_command("cuts -", input).stdout).all(row => row[2] == "voter/1")
  })
}

test "a leader that a majority keep hearing from keeps the lead" (
  slowness: Slowness,
  faults: VoterFaults,
) {
  var contest = Contest(each(3, 5), 1ms * slowness)
  contest.suffer([(0, :leader, :restart)] + faults)
  contest.wait(contest.slowness * each(1, 3, 8))

  // Whatever the slow voters are doing by now, the leader can go on with them alone.
  contest.act(:restart, contest.slow)
  contest.act(:reconnect, contest.slow)
  contest.act(:crash, contest.fast_followers())
  contest.wait(contest.slowness * 12)

  commits = contest.simulation.commits
  for at in 1..commits.size {
    (before, commit) = (commits[at - 1], commits[at])
    expect commit.leader == before.leader
      or contest.losses.any(time => before.time <= time <= commit.time)
  }

  expect commits[commits.size - 1].time > contest.simulation.now - contest.slowness * 4
}

test "a leader that's slow but steady keeps the lead when its followers restart" {
  // All of the voters are slow until one has been elected.
  slowness = each(5ms, 37ms, 300ms)
  (start, restart) = (slowness * 20, slowness * 40 + 1ms * each(0..10))
  simulation = after(
    """
      0s add a; 0s slow voter {slowness}; {start} slow voter/0 0s; {start} slow voter/1 0s
      {restart} restart voter/0; {restart} restart voter/1; {restart} send a x
      """,
    slowness * 60,
  )
  expect feed_of(simulation) == ["x"]
  expect simulation.commits.all(commit => commit.leader == :voter(2))
}

test "a slow voter doesn't delay an election" with scenarios {
  input = "0s add a\n0s slow voter/2 5s\n0s stream a 2000 every 50ms\n20s restart voter/1\n"
  with_tool(() => {
    result = run_command("position - a 405 --until 20500ms", input)
    expect result.exit_code == 0 and result.stdout == "405\n"
  })
}

test "a fast majority replace a lost leader after one wait, or two if a slow voter cuts in" (
  slowness: Slowness,
  faults: VoterFaults,
  pause: Wait,
) {
  var contest = Contest(each(3, 5), 1ms * slowness)
  contest.suffer(faults)
  contest.wait(1s + 1ms * pause)

  wait = contest.longest_wait()
  contest.act(:restart, [contest.leader()])
  contest.wait(3ms)
  expect contest.time_to_next_cut() is some(gap) and gap <= wait * 2 + 60ms
  expect contest.simulation.commits.all(commit => contest.fast.has(commit.leader))
}

test "a fast majority that comes back doesn't wait for a slow voter's election to end" {
  // Without the leader, the rest need the slow voters. Those stand after three of their delays,
  // which the others hear after four. They'd hear after six that one of them had won.
  var contest = Contest(each(3, 5), 1s)
  leader = contest.leader()
  contest.act(:crash, [leader])
  contest.wait(250ms * each(1..24))
  contest.act(:restart, [leader])
  expect contest.time_to_next_cut() is some(gap) and gap <= 500ms

  contest.wait(10s)
  expect contest.simulation.commits.all(commit => contest.fast.has(commit.leader))
}
