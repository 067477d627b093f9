import ./cuts { Mark }
import ./messages { ReplicaId }

const layout = Layout { voters: 3, replicas: 1 }

// The voters that are awake tick together, and hear each other at once.
fn run(edit voters: List<Voter>, awake: [VoterId], ticks: Int) {
  for _ in 0..ticks {
    var queue = Deque<Envelope>()
    for id in awake {
      for sent in voters[id].tick() { queue.push_back(sent) }
    }

    while queue.pop_front() is some(sent) {
      if sent.to is :voter(id) and awake.has(id) {
        for reply in voters[id].receive(sent.from, sent.message) { queue.push_back(reply) }
      }
    }
  }
}

fn settled_group() -> List<Voter> {
  var voters = List.filled_by(3, id => Voter(id, layout))
  run(edit voters, [0, 1, 2], 5)
  expect voters[2].member.role is :idle_leader
  voters
}

fn report(edit voters: List<Voter>, length: Size) {
  for edit voter in voters {
    _ = voter.receive(:replica(ReplicaId { shard: 0, index: 0 }), :report(Mark { length }))
  }
}

test "the leader commits one cut for a report, and none while nothing changes" {
  var voters = settled_group()
  report(edit voters, 7)
  run(edit voters, [0, 1, 2], 30)
  for voter in voters {
    expect voter.member.history.cuts.map(cut => cut.total) == [0, 7]
  }
}

test "the others replace a silent leader, which later catches up" {
  var voters = settled_group()
  report(edit voters, 7)
  run(edit voters, [0, 1], 30)
  expect voters.map(voter => voter.member.history.feed_size()) == [7, 7, 0]

  run(edit voters, [0, 1, 2], 5)
  expect voters[2].member.role is :follower and voters[2].member.history.feed_size() == 7
}

test "a voter that was cut off or restarted doesn't unseat a working leader" {
  var voters = settled_group()
  ballot = voters[2].member.promised
  run(edit voters, [0], 50)
  voters[1].restart()
  run(edit voters, [2, 0, 1], 30)
  expect voters[2].member.role is :idle_leader and voters[2].member.promised == ballot
}

test "a leader with no majority commits nothing" {
  var voters = settled_group()
  report(edit voters, 7)
  run(edit voters, [2], 50)
  expect voters[2].member.history.feed_size() == 0
}
