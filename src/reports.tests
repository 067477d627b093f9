import ./helpers { cut_of }

// Each list has what one shard's replicas report.
fn reports_of(shards: [List<Size>]) -> Reports {
  var reports = Reports(3)
  for shard, lengths in shards {
    for index, length in lengths {
      reports.note(ReplicaId { shard, index }, Report { mark: Mark { length } })
    }
  }

  reports
}

test "each shard reaches as far as its slowest replica" {
  expect reports_of([[5, 2, 4], [7, 7, 7]]).next_cut(cut_of([])) == cut_of([2, 7])
}

test "a silent replica holds up its own shard alone" {
  expect reports_of([[5, 5], [], [1, 1, 1]]).next_cut(cut_of([])) == cut_of([0, 0, 1])
}

test "old reports don't move a cut backward" {
  var reports = reports_of([[5, 5, 5], [1, 1, 1]])
  reports.note(ReplicaId { shard: 0, index: 1 }, Report { mark: Mark { length: 2 } })
  expect reports.next_cut(cut_of([3, 4, 6])) == cut_of([5, 4, 6])
}

test "a shard retires only when every replica has the whole log" {
  var reports = reports_of([[4, 4, 4]])
  end = Mark { length: 4, is_final: true }
  for index in 0..3 {
    expect reports.next_cut(cut_of([])) == cut_of([4])
    reports.note(ReplicaId { shard: 0, index }, Report { mark: end })
  }

  expect reports.next_cut(cut_of([])) == Cut([end])
}

test "a shard stands still until all of its replicas have reported in one epoch" {
  var reports = reports_of([[5, 5, 2], [1, 1, 1]])
  for index in each([0, 1, 2], [2, 0, 1]) {
    expect reports.next_cut(cut_of([2])) == cut_of([2, 1])
    reports.note(ReplicaId { shard: 0, index }, Report { epoch: 1, mark: Mark { length: 3 } })
  }

  expect reports.next_cut(cut_of([2])) == cut_of([3, 1])
}

test "a new primary's report overrides the old one's, even if that was longer and final" {
  earlier = Report { mark: Mark { length: 5, is_final: true } }
  later = Report { epoch: 1, mark: Mark { length: 2, is_final: true } }
  var reports = Reports(1)
  for report in [earlier, later, earlier] { reports.note(ReplicaId { shard: 0, index: 0 }, report) }
  expect reports.next_cut(cut_of([])) == Cut([later.mark])
}
