import ./agenda { Agenda }
import ./batches { label_of }
import ./messages { Envelope, ReplicaId }

const backup: Node = :replica(ReplicaId { shard: 0, index: 1 })

// How far an empty backup could get. Each batch is its first offset, its size and its copies'
// delays, and they're sent in this order.
fn reach(sendings: [(Size, Size, List<Duration>)]) -> Size {
  var transit = Transit(), agenda = Agenda([])
  for id, (first, size, delays) in sendings {
    envelope = Envelope {
      from: :replica(ReplicaId { shard: 0, index: 0 }),
      to: backup,
      message: :records(0, first, List.filled(size, "x"), :more),
    }

    _ = transit.send(edit agenda, id, label_of(envelope), 0s, delays)
  }

  furthest(transit, backup, 0, held: 0)
}

test "a batch counts only if a copy arrives after all that comes before it" {
  expect reach([(1, 1, [5ms])]) == 0
  expect reach([(0, 1, [4ms]), (2, 1, [5ms])]) == 1
  expect reach([(2, 1, [6ms]), (1, 1, [5ms]), (0, 1, [4ms])]) == 3
  expect reach([(0, 1, [6ms]), (1, 1, [5ms])]) == 1
  expect reach([(0, 1, [6ms]), (1, 1, [5ms, 7ms])]) == 2
  expect reach([(0, 1, [4ms, 6ms]), (1, 1, [5ms])]) == 2
  expect reach([(0, 1, [6ms]), (1, 1, [5ms, 8ms]), (2, 1, [7ms])]) == 2
}

test "batches that are due together arrive in the order sent" {
  expect reach([(0, 1, [5ms]), (1, 1, [5ms])]) == 2
  expect reach([(1, 1, [5ms]), (0, 1, [5ms])]) == 1
}
