// A lineage is all that one shard's machines have held, including those that were replaced. No node
// has it: it exists only to show why a position keeps its record.
//
// The heart of it is that some replica isn't filling, that such a replica has all that its name has
// ever held, and that a new primary takes all that every backup has.
import ../cuts { Mark }
import ../messages { Envelope, Message, Node, ReplicaId, Report, Rest }
import ../replica { Replica }
import ./ledger { is_batch_of }

// The time from when one primary has filled until the next has. `source` is that primary, so its
// log has every record of the era. `reached` has the furthest that each name's machines have got in
// it.
pub spec data Era { source: Replica, reached: List<Mark> }

// Every replica holds this much, or did before it was replaced.
pub spec fn Era.covers(self, mark: Mark) -> Bool {
  every furthest in @reached { furthest.extends(mark) }
}

pub spec fn Era.is_sound(self, replicas: Int) -> Bool {
  @reached.size == replicas and every furthest in @reached { @source.mark().extends(furthest) }
}

// `earlier` has the era of each epoch before the source's, and `gone` each replaced machine.
pub spec data Lineage { replicas: List<Replica>, now: Era, earlier: List<Era>, gone: List<Replica> }

pub spec fn Lineage.era(self, epoch: Int) -> Era {
  if 0 <= epoch < @earlier.size { @earlier[epoch] } else { @now }
}

pub spec fn Lineage.primary(self) -> Replica {
  if @replicas.size > 0 { @replicas[0] } else { @now.source }
}

pub spec fn Lineage.blank(replicas: List<Replica>, primary: Replica) -> Lineage {
  now = Era { source: primary, reached: replicas.map(_ => Mark {}) }
  Lineage { replicas, now, earlier: [], gone: [] }
}

pub spec fn start_alike(one: [Text], other: [Text], length: Int) -> Bool {
  every at in 0..length { one.get(at) == other.get(at) }
}

// Some machine that had this name held the first records of the era.
pub spec fn Lineage.once_held(self, id: ReplicaId, length: Int) -> Bool {
  any machine in @gone {
    machine.id == id and start_alike(machine.log, @now.source.log, length)
  }
}

spec fn Lineage.supports(self, replica: Replica, furthest: Mark) -> Bool {
  replica.log.is_prefix_of(@now.source.log)
    and furthest.extends(replica.mark())
    and (furthest == replica.mark()
      or (replica.is_filling and @once_held(replica.id, furthest.length)))
    and @earlier.size <= replica.epoch <= @primary().epoch
    and if replica.epoch == @primary().epoch {
      @primary().mark().extends(replica.mark())
    } else {
      @primary().awaited.has(replica.id.index)
    }
}

pub spec fn Lineage.is_sound(self) -> Bool {
  @now.is_sound(@replicas.size)
    and (any replica in @replicas { not replica.is_filling })
    and (if @primary().is_filling {
      @earlier.size < @primary().epoch
    } else {
      @earlier.size == @primary().epoch and @now.source == @primary()
    })
    and (every index, replica in @replicas {
      replica.id.shard == @primary().id.shard
        and replica.id.index == index
        and @supports(replica, @now.reached[index])
    })
    and every era in @earlier { era.is_sound(@replicas.size) and era.is_kept_by(@now) }
}

// Whatever could have been given a position in this era is still there in the later one.
pub spec fn Era.is_kept_by(self, later: Era) -> Bool {
  every mark: Mark {
    if @covers(mark) { later.covers(mark) }
  }
}

pub spec fn Lineage.could_report(self, index: Size, report: Report) -> Bool {
  report.epoch <= @primary().epoch
    and @era(report.epoch).reached.get(index) is some(furthest)
    and furthest.extends(report.mark)
    and (report.epoch < @primary().epoch or @primary().mark().extends(report.mark))
}

spec fn Era.has_batch(self, first: Size, batch: [Text], rest: Rest) -> Bool {
  is_batch_of(@source.log, first, batch)
    and (rest is not :nothing_ever or @source.ends_at(first + batch.size))
}

// A backup whose log ended here would have all that its name has ever held.
spec fn Lineage.would_fill(self, index: Size, length: Int, rest: Rest) -> Bool {
  @now.reached.get(index) is some(furthest)
    and @replicas.get(index) is some(replica)
    and (furthest == replica.mark()
      or (furthest.length <= length and (rest is :nothing_ever or not furthest.is_final)))
}

// The message, which is for one of these replicas, tells the truth.
pub spec fn Lineage.bears_out(self, from: Node, to: ReplicaId, message: Message) -> Bool {
  match message {
    :fetch_records(_, _) => from is :replica(backup)
      and backup.shard == to.shard
      and 0 < backup.index < @replicas.size
      and to.index == 0
    :gather(report) => from == :replica(ReplicaId { shard: to.shard, index: 0 })
      and to.index > 0
      and @could_report(0, report)
    :joined(epoch) => from is :replica(backup)
      and @replicas.get(backup.index) is some(sender)
      and sender.epoch >= epoch
    :records(epoch, first, batch, rest) => if to.index == 0 {
      0 < epoch <= @primary().epoch and @era(epoch - 1).has_batch(first, batch, rest)
    } else {
      epoch <= @earlier.size
        and @era(epoch).has_batch(first, batch, rest)
        and (epoch < @earlier.size
          or rest is :more
          or @would_fill(to.index, first + batch.size, rest))
    }
    else => true
  }
}

pub spec fn Lineage.describes(self, replica: Replica) -> Bool {
  @replicas.get(replica.id.index) == replica
}

// One step of a replica that keeps to the rules.
pub spec fn Lineage.allows(self, after: Replica) -> Bool {
  index = after.id.index
  before = @replicas.get(index) else return false
  furthest = @now.reached.get(index) else return false
  after.id == before.id
    and before.log.is_prefix_of(after.log)
    and after.mark().extends(before.mark())
    and (before.is_filling or not after.is_filling)
    and ((index == 0 and not before.is_filling)
      or (after.log.is_prefix_of(@now.source.log) and @now.source.mark().extends(after.mark())))
    and if index == 0 {
      after.epoch == before.epoch and every other, replica in @replicas {
        replica.epoch == after.epoch or after.awaited.has(other)
      }
    } else {
      before.epoch <= after.epoch <= @primary().epoch
        and (after.epoch < @primary().epoch or @primary().mark().extends(after.mark()))
        and (after.is_filling or after.mark().extends(furthest))
    }
}

// The lineage, brought up to date with a replica that has taken a step.
pub spec fn Lineage.noting(self, replica: Replica) -> Lineage {
  index = replica.id.index
  if index >= @replicas.size or index >= @now.reached.size { return self }

  replicas = @replicas.with_item_at(index, replica)
  mark = replica.mark()
  if index == 0 and @primary().is_filling and not replica.is_filling {
    // What the new primary doesn't have is lost.
    reached = @now.reached.map(furthest => if mark.extends(furthest) { furthest } else { mark })
    now = Era { source: replica, reached: reached.with_item_at(0, mark) }
    earlier = range_list(0, replica.epoch).map(epoch => @era(epoch))
    return Lineage { ..self, replicas, now, earlier }
  }

  furthest = if mark.extends(@now.reached[index]) { mark } else { @now.reached[index] }
  source = if index == 0 and not replica.is_filling { replica } else { @now.source }
  Lineage {
    ..self,
    replicas,
    now: Era { source, reached: @now.reached.with_item_at(index, furthest) },
  }
}

pub spec fn Lineage.replacing(self, newcomer: Replica) -> Lineage {
  index = newcomer.id.index
  machine = @replicas.get(index) else return self
  Lineage { ..self, replicas: @replicas.with_item_at(index, newcomer), gone: @gone + [machine] }
}

// No report comes to be false, and what may have a position keeps its records.
pub spec fn Lineage.grows_to(self, later: Lineage) -> Bool {
  @now.is_kept_by(later.now)
    and (every mark: Mark {
      if @now.covers(mark) {
        start_alike(@now.source.log, later.now.source.log, mark.length)
      }
    })
    and every index: Size, report: Report {
      if @could_report(index, report) { later.could_report(index, report) }
    }
}

pub proof fn step_keeps_lineage_sound(lineage: Lineage, after: Replica) {
  require lineage.is_sound(), lineage.allows(after)
  claim lineage.noting(after).is_sound()

  step_grows_lineage(lineage, after)
}

pub proof fn step_grows_lineage(lineage: Lineage, after: Replica) {
  require lineage.is_sound(), lineage.allows(after)
  claim lineage.grows_to(lineage.noting(after))
}

pub proof fn message_outlasts_step(
  lineage: Lineage,
  after: Replica,
  from: Node,
  to: ReplicaId,
  message: Message,
) {
  require lineage.is_sound(), lineage.allows(after), lineage.bears_out(from, to, message)
  claim lineage.noting(after).bears_out(from, to, message)
}

pub proof fn replies_tell_the_truth(
  lineage: Lineage,
  replica: Replica,
  from: Node,
  request: Message,
  reply: Envelope,
) {
  require lineage.is_sound(),
    lineage.describes(replica),
    lineage.bears_out(from, replica.id, request)
  require replica.stands_by(reply), reply.to == from, replica.answers(request, reply.message)
  claim reply.to is :replica(to)
    and to.shard == replica.id.shard
    and lineage.bears_out(reply.from, to, reply.message)
}

// An empty newcomer that knows the epoch takes the place of one that isn't the last to have filled.
pub spec fn Lineage.admits(self, newcomer: Replica) -> Bool {
  index = newcomer.id.index
  @replicas.get(index)?.id == newcomer.id
    and (any other, replica in @replicas { other != index and not replica.is_filling })
    and newcomer.is_filling
    and newcomer.mark() == Mark {}
    and if index == 0 {
      newcomer.epoch == @primary().epoch + 1
        and every backup in 1..@replicas.size { newcomer.awaited.has(backup) }
    } else {
      newcomer.epoch == @primary().epoch
    }
}

pub proof fn replacement_keeps_lineage_sound(lineage: Lineage, newcomer: Replica) {
  require lineage.is_sound(), lineage.admits(newcomer)
  claim lineage.replacing(newcomer).is_sound()
  claim lineage.grows_to(lineage.replacing(newcomer))
}

pub proof fn message_outlasts_replacement(
  lineage: Lineage,
  newcomer: Replica,
  from: Node,
  to: ReplicaId,
  message: Message,
) {
  require lineage.is_sound(), lineage.admits(newcomer), lineage.bears_out(from, to, message)
  require to.index != newcomer.id.index
  claim lineage.replacing(newcomer).bears_out(from, to, message)
}
