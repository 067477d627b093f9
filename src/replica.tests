import ./helpers { cut_of }

const primary_node: Node = :replica(ReplicaId { shard: 0, index: 0 })

fn new_replica(index: Size) -> Replica { Replica(ReplicaId { shard: 0, index }, Layout {}) }

// The backup asks once, and the primary answers.
fn copy_once(edit primary: Replica, edit backup: Replica) {
  for request in backup.tick().filter(sent => sent.to == primary_node) {
    for reply in primary.receive(request.from, request.message) {
      _ = backup.receive(reply.from, reply.message)
    }
  }
}

test "a backup copies a long log in batches, and is sealed only by the last" {
  var primary = new_replica(0), backup = new_replica(1)
  for offset in 0..=batch_size { expect primary.append("record {offset}") == offset }
  primary.seal()
  expect primary.append("too late") is none

  copy_once(edit primary, edit backup)
  expect backup.mark() == Mark { length: batch_size }
  copy_once(edit primary, edit backup)
  expect backup.log == primary.log and backup.is_sealed
}

test "batches may overlap, repeat or come early" {
  var backup = new_replica(1)
  _ = backup.receive(primary_node, :records(0, 2, ["c"], :nothing_ever))
  expect backup.mark() == Mark {}

  _ = backup.receive(primary_node, :records(0, 0, ["a", "b"], :nothing_yet))
  _ = backup.receive(primary_node, :records(0, 0, ["a"], :nothing_yet))
  _ = backup.receive(primary_node, :records(0, 1, ["b", "c"], :nothing_yet))
  expect backup.log == ["a", "b", "c"] and not backup.is_sealed
}

test "every voter is told the log's length, and none of its records" {
  var primary = new_replica(0)
  _ = primary.append("a")
  report: Message = :report(Report { mark: Mark { length: 1 } })
  expect primary.tick().map(sent => (sent.to, sent.message))
    == [(:voter(0), report), (:voter(1), report), (:voter(2), report), (:voter(0), :fetch_cuts(1))]
}

test "a replica learns cuts in order, and goes quiet once one retires its shard" {
  var backup = new_replica(1)
  last = Cut([Mark { length: 1, is_final: true }])
  _ = backup.receive(:voter(0), :cuts(2, [last]))
  expect backup.history.cuts.size == 1 and not backup.tick().is_empty()

  _ = backup.receive(:voter(0), :cuts(1, [cut_of([1]), last]))
  expect backup.has_retired() and backup.tick().is_empty()
}

fn newcomer(index: Size) -> Replica {
  Replica.newcomer(ReplicaId { shard: 0, index }, Layout {}, 0)
}

test "a new backup is filling until it has heard from its primary and has the whole log" {
  (count, rounds) = each((0, 1), (1, 1), (batch_size, 1), (batch_size + 1, 2))
  var primary = new_replica(0), backup = newcomer(1)
  for offset in 0..count { _ = primary.append("record {offset}") }

  for _ in 0..rounds {
    expect backup.is_filling
    copy_once(edit primary, edit backup)
  }

  expect not backup.is_filling and backup.log == primary.log
}

test "the answer to the old backup's request doesn't fill the new one" {
  var backup = newcomer(1)
  _ = backup.receive(primary_node, :records(0, 1, ["b"], :nothing_yet))
  expect backup.is_filling and backup.log.is_empty()
}

test "a new backup goes on filling after it learns that its shard has retired" {
  var primary = new_replica(0), backup = newcomer(1)
  _ = primary.append("a")
  primary.seal()
  _ = backup.receive(:voter(0), :cuts(1, [Cut([primary.mark()])]))

  copy_once(edit primary, edit backup)
  expect backup.mark() == primary.mark() and backup.tick().is_empty()
}

const trio = Layout { replicas: 3 }

fn backup_with(index: Size, log: List<Text>, rest: Rest = :nothing_yet) -> Replica {
  var backup = Replica(ReplicaId { shard: 0, index }, trio)
  _ = backup.receive(primary_node, :records(0, 0, log, rest))
  backup
}

fn new_primary(epoch: Epoch = 1) -> Replica {
  Replica.newcomer(ReplicaId { shard: 0, index: 0 }, trio, epoch)
}

// The new primary asks this backup, which answers, this many times.
fn gather(edit primary: Replica, edit backup: Replica, rounds: Int) {
  for _ in 0..rounds {
    for request in primary.tick().filter(sent => sent.to == :replica(backup.id)) {
      for reply in backup.receive(request.from, request.message) {
        _ = primary.receive(reply.from, reply.message)
      }
    }
  }
}

test "a new primary takes the longest log, and serves nobody until it has heard from every backup" {
  long = List.filled_by(batch_size + 1, offset => "record {offset}")
  (first_log, second_log) = each((long, copy long[..1]), (copy long[..1], long))
  var primary = new_primary()
  var first = backup_with(1, first_log), second = backup_with(2, second_log)

  gather(edit primary, edit first, rounds: 3)
  expect primary.is_filling and primary.append("too soon") is none
  expect primary.receive(:replica(second.id), :fetch_records(0, true)).is_empty()
  primary.seal()

  gather(edit primary, edit second, rounds: 3)
  expect not primary.is_filling and primary.log == long
  expect primary.append("next") == long.size
}

test "a new primary takes over a backup's seal, even if the shard is known to have retired" {
  var primary = new_primary()
  var open = backup_with(1, ["a"]), sealed = backup_with(2, ["a"], :nothing_ever)
  if each(false, true) {
    _ = primary.receive(:voter(0), :cuts(1, [Cut([sealed.mark()])]))
  }

  gather(edit primary, edit open, rounds: 2)
  gather(edit primary, edit sealed, rounds: 2)
  expect not primary.is_filling and primary.mark() == sealed.mark()
}

test "a backup takes the old primary's late batch only until it has joined the new one" {
  var primary = new_primary(), backup = backup_with(1, ["a"])
  gather(edit primary, edit backup, rounds: 1)
  _ = backup.receive(primary_node, :records(0, 1, ["kept"], :nothing_yet))
  expect backup.epoch == 0

  gather(edit primary, edit backup, rounds: 2)
  _ = backup.receive(primary_node, :records(0, 2, ["lost"], :nothing_yet))
  expect backup.epoch == 1 and backup.log == ["a", "kept"] and primary.log == backup.log
}

test "a new primary ignores answers to an earlier one, and batches once it has filled" {
  var primary = new_primary(epoch: 2), first = backup_with(1, []), second = backup_with(2, [])
  for backup in [first.id, second.id] { _ = primary.receive(:replica(backup), :joined(1)) }
  expect primary.is_filling

  gather(edit primary, edit first, rounds: 1)
  gather(edit primary, edit second, rounds: 1)
  _ = primary.receive(:replica(first.id), :records(2, 0, ["lost"], :nothing_yet))
  expect not primary.is_filling and primary.log.is_empty()
}
