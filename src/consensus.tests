import ./helpers { cut_of }

fn group_of(size: GroupSize) -> List<Member> { List.filled_by(size, id => Member(id, size)) }

// One member's announcement reaches just these members, and their replies come back.
fn announce(edit group: List<Member>, speaker: VoterId, hearers: [VoterId]) {
  message = group[speaker].announcement() else panic("a follower has nothing to announce")
  for hearer in hearers {
    if group[hearer].receive(speaker, message) is some(reply) {
      expect group[speaker].receive(hearer, reply) is none
    }
  }
}

fn elect(edit group: List<Member>, candidate: VoterId, hearers: [VoterId]) {
  group[candidate].campaign()
  announce(edit group, candidate, hearers)
}

test "it takes more than half to lead or to commit, and nobody counts twice" {
  var group = group_of(4)
  elect(edit group, 0, [0, 1, 1])
  expect group[0].role is :candidate(_, _)
  announce(edit group, 0, [2])

  group[0].propose(cut_of([5]))
  announce(edit group, 0, [0, 3, 3])
  expect group[0].history.feed_size() == 0
  announce(edit group, 0, [1])
  expect group[0].history.feed_size() == 5 and group[0].role is :idle_leader
}

test "a new leader commits the cut that the old one committed unheard" {
  var group = group_of(3)
  elect(edit group, 0, [0, 1])
  group[0].propose(cut_of([5]))
  announce(edit group, 0, [0, 1])

  group[1].step_down()
  elect(edit group, 2, [1, 2])
  announce(edit group, 2, [1, 2])
  expect group[2].history.feed_size() == 5 and group[2].history == group[0].history
}

test "of two unfinished offers, the later one is taken up" {
  var group = group_of(3)
  elect(edit group, 0, [0, 1])
  group[0].propose(cut_of([1]))
  announce(edit group, 0, [0])
  elect(edit group, 1, [1, 2])
  group[1].propose(cut_of([2]))
  announce(edit group, 1, [1])

  elect(edit group, 2, each([0, 1], [1, 0]))
  expect group[2].role is :offering_leader(_, cut) and cut == cut_of([2])
}

test "a leader that was replaced can't commit" {
  var group = group_of(3)
  elect(edit group, 0, [0, 1])
  group[0].propose(cut_of([5]))
  elect(edit group, 2, [1, 2])
  announce(edit group, 0, [0, 1, 2])
  expect group[0].history.feed_size() == 0
}

test "a candidate that's behind has to catch up before it leads" {
  var group = group_of(3)
  elect(edit group, 0, [0, 1])
  group[0].propose(cut_of([5]))
  announce(edit group, 0, [0, 1])

  elect(edit group, 2, [0, 2])
  expect group[2].role is :candidate(_, _)
  group[2].learn(1, [cut_of([5])])
  announce(edit group, 2, [0])
  expect group[2].role is :idle_leader
}
