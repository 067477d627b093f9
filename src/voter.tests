import ./cuts { Mark }
import ./helpers { cut_of }
import ./messages { ReplicaId, Report }

const layout = Layout { voters: 3, replicas: 1 }

// The voters that are awake tick together, and hear each other at once.
fn run(edit voters: List<Voter>, awake: [VoterId], ticks: Int) {
  for _ in 0..ticks {
    var queue = Deque<Envelope>()
    for id in awake {
      for sent in voters[id].tick() { queue.push_back(sent) }
    }

    while queue.pop_front() is some(sent) {
      if sent.to is :voter(id) and awake.has(id) {
        for reply in voters[id].receive(sent.from, sent.message) { queue.push_back(reply) }
      }
    }
  }
}

fn settled_group() -> List<Voter> {
  var voters = List.filled_by(3, id => Voter(id, layout))
  run(edit voters, [0, 1, 2], 5)
  expect voters[2].member.role is :idle_leader
  voters
}

fn report(edit voters: List<Voter>, length: Size) {
  for edit voter in voters {
    _ = voter.receive(
      :replica(ReplicaId { shard: 0, index: 0 }),
      :report(Report { mark: Mark { length } }),
    )
  }
}

test "the leader commits one cut for a report, and none while nothing changes" {
  var voters = settled_group()
  report(edit voters, 7)
  run(edit voters, [0, 1, 2], 30)
  for voter in voters {
    expect voter.member.history.cuts.map(cut => cut.total) == [0, 7]
  }
}

test "the others replace a silent leader, which later catches up" {
  var voters = settled_group()
  report(edit voters, 7)
  run(edit voters, [0, 1], 30)
  expect voters.map(voter => voter.member.history.feed_size()) == [7, 7, 0]

  run(edit voters, [0, 1, 2], 5)
  expect voters[2].member.role is :follower and voters[2].member.history.feed_size() == 7
}

test "a voter that was cut off or restarted doesn't unseat a working leader" {
  var voters = settled_group()
  ballot = voters[2].member.promised
  run(edit voters, [0], 50)
  voters[1].restart()
  run(edit voters, [2, 0, 1], 30)
  expect voters[2].member.role is :idle_leader and voters[2].member.promised == ballot
}

test "a leader with no majority commits nothing" {
  var voters = settled_group()
  report(edit voters, 7)
  run(edit voters, [2], 50)
  expect voters[2].member.history.feed_size() == 0
}

// One follower sleeps while the others commit this many cuts, each with one more record.
fn group_without(sleeper: VoterId, cut_count: Size) -> List<Voter> {
  var voters = settled_group()
  for length in 1..=cut_count {
    report(edit voters, length)
    run(edit voters, [1 - sleeper, 2], 1)
  }

  expect voters[2].member.next_number() == cut_count + 1
  expect voters[sleeper].member.next_number() == 1
  voters
}

test "a voter that's far behind catches up a whole batch at a time" {
  missed = each(batch_size, batch_size + 1, 2 * batch_size + 1)
  var voters = group_without(0, missed)

  // It asks each of the three voters in turn, itself included.
  var known = List<Size>()
  for _ in 0..6 {
    run(edit voters, [0, 1, 2], 1)
    known.push_unique(voters[0].member.history.feed_size())
  }

  expect known.filter(count => count > 0)
    == List.filled_by(missed.ceil_div(batch_size), at => min((at + 1) * batch_size, missed))
  expect voters[0].member.history == voters[2].member.history
}

test "cuts go on when the majority needs a voter that's far behind" {
  // It has to vote for the old leader, vote for a new one, or be the new one.
  (sleeper, partner, leader) = each((0, 2, 2), (0, 1, 1), (1, 0, 1))
  missed = 2 * batch_size + 1
  var voters = group_without(sleeper, missed)
  earlier = copy voters[2].member.history.cuts

  report(edit voters, missed + 1)
  run(edit voters, [min(sleeper, partner), max(sleeper, partner)], 30)
  expect voters[leader].member.role is :idle_leader
  for id in [sleeper, partner] {
    expect voters[id].member.history.cuts == earlier + [cut_of([missed + 1])]
  }
}

const old_ballot = Ballot { round: 1, owner: 3 }
const leading_ballot = Ballot { round: 5, owner: 3 }

// Voter 0 of four, which has just heard from the leader.
fn new_follower() -> Voter {
  var voter = Voter(0, Layout { voters: 4, replicas: 1 })
  voter.hear_leader(leading_ballot)
  voter
}

fn Voter.hear_leader(edit self, ballot: Ballot) {
  _ = @receive(:voter(ballot.owner), :consensus(:heartbeat(ballot)))
}

fn Voter.hear_doubts(edit self, peers: [VoterId], ballot: Ballot = leading_ballot) {
  for peer in peers { _ = @receive(:voter(peer), :silent_here_too(ballot)) }
}

// Returns how many ticks it takes to ask the others whether they miss the leader too.
fn Voter.wait_for_leader(edit self) -> Int? {
  for ticks in 1..100 {
    if @tick().any(sent => sent.message is :leader_is_silent(_)) { return ticks }
  }

  none
}

test "a follower waits ten ticks for the leader, and ten more once it has stood itself" {
  var voter = new_follower()
  expect voter.wait_for_leader() == 10
  voter.hear_doubts([0, 1, 2])
  voter.hear_leader(Ballot { round: 9, owner: 3 })
  expect voter.wait_for_leader() == 20

  voter.restart()
  voter.hear_leader(Ballot { round: 9, owner: 3 })
  expect voter.wait_for_leader() == 10
}

test "a leader that was replaced can't stand in for a silent one" {
  var voter = new_follower()
  _ = voter.wait_for_leader()
  voter.hear_leader(old_ballot)
  expect voter.wait_for_leader() == 1
}

test "a voter stands only when more than half miss this leader now" {
  var voter = new_follower()
  voter.hear_doubts([1, 2, 3])  // It can still hear the leader itself.
  _ = voter.wait_for_leader()
  voter.hear_doubts([1, 2, 3], old_ballot)
  voter.hear_doubts([1, 2, 2])
  expect voter.member.role is :follower

  // Those two doubts are out of date once the leader is back.
  voter.hear_leader(leading_ballot)
  _ = voter.wait_for_leader()
  voter.hear_doubts([0, 1])
  expect voter.member.role is :follower
  voter.hear_doubts([2])
  expect voter.member.role is :candidate(_, _)
}

test "a restart loses a voter's reports and leadership, but not its cuts, promise or vote" {
  var voters = settled_group()
  report(edit voters, 7)
  run(edit voters, [0, 1, 2], 1)
  report(edit voters, 8)
  run(edit voters, [2], 1)
  before = copy voters[2].member
  expect before.history.feed_size() == 7 and before.vote?.cut == cut_of([8])

  voters[2].restart()
  after = voters[2].member
  expect (after.history, after.promised, after.vote)
    == (before.history, before.promised, before.vote)
  expect after.role is :follower and voters[2].reports == Reports(1)
}

const rival_ballot = Ballot { round: 5, owner: 0 }

// The leader has heard of the rival, from its request for votes or from one who promised it.
fn challenged_group() -> List<Voter> {
  var voters = settled_group()
  challenges: [Message; 2] = [:consensus(:prepare(rival_ballot)), :leader_is_silent(rival_ballot)]
  expect voters[2].receive(:voter(0), challenges[each(0, 1)]).is_empty()
  voters
}

test "a leader outbids a rival, and that doesn't lengthen its wait" {
  var voters = challenged_group()
  report(edit voters, 7)
  run(edit voters, [1, 2], 2)
  expect voters[2].member.promised == Ballot { round: 6, owner: 2 }
  expect voters[2].member.history.feed_size() == 7
  expect voters[2].allegiance.wait == settled_group()[2].allegiance.wait
}

test "a follower stays with a leader that's outbidding, however long that takes" {
  // The follower's promises never arrive.
  var voters = challenged_group()
  for _ in 0..50 {
    for sent in voters[2].tick() {
      if sent.to is :voter(id) and id > 0 { _ = voters[id].receive(sent.from, sent.message) }
    }

    expect not voters[1].tick().any(sent => sent.message is :leader_is_silent(_))
  }

  expect voters[1].receive(:voter(0), :consensus(:prepare(Ballot { round: 9, owner: 0 })))
    .is_empty()
}

test "a leader that's outbidding gives way if the rival turns out to have won" {
  var voters = challenged_group()
  voters[2].hear_leader(rival_ballot)
  expect voters[2].member.role is :follower

  // The rival has to outbid it in turn, and isn't resisted.
  later = Ballot { round: 7, owner: 0 }
  _ = voters[2].receive(:voter(0), :consensus(:prepare(later)))
  expect voters[2].member.promised == later
}
