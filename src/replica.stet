// The rules that each replica of a shard follows. All of its state survives a crash.
import ./cuts { Cut, Mark }
import ./history { History }
import ./messages {
  Envelope, Epoch, Layout, Message, Node, ReplicaId, Report, Rest, batch_size, primary_of,
}
import ./proofs/ledger { is_batch_of }
import ./proofs/lineage { Lineage }

pub type Replica {
  pub readonly id: ReplicaId,
  pub readonly layout: Layout,
  pub readonly epoch: Epoch = 0,
  pub readonly log: List<Text> = [],
  // The shard is retiring, and this replica has the whole of its log.
  pub readonly is_sealed: Bool = false,
  // It has replaced another machine, and may still lack records that the shard has to keep.
  pub readonly is_filling: Bool = false,
  // The backups that a new primary is still waiting for.
  pub readonly awaited: List<Size> = [],
  pub readonly history: History,
  voter_to_ask: Size = 0,
}
  claim @voter_to_ask < @layout.voters
  claim every index in @awaited {
    @id.is_primary() and @is_filling and 0 < index < @layout.replicas
  }

pub fn Replica.new(id: ReplicaId, layout: Layout) -> Replica {
  Replica { id, layout, history: History() }
}

// An empty machine that takes another's name. It mustn't be given the messages that were sent to
// that one, or it could take an old answer to mean that it had caught up.
pub fn Replica.newcomer(id: ReplicaId, layout: Layout, epoch: Epoch) -> Replica {
  claim id.is_backup() or every backup in 1..layout.replicas { result.awaited.has(backup) }

  awaited = if id.is_primary() {
    List.filled_by(layout.replicas - 1, at => Size(at + 1))
  } else {
    []
  }

  prove id.is_backup() or every backup in 1..layout.replicas { awaited[backup - 1] == backup }
  Replica { id, layout, epoch, is_filling: true, awaited, history: History() }
}

pub fn Replica.mark(self) -> Mark { Mark { length: @log.size, is_final: @is_sealed } }

pub fn Replica.report(self) -> Report { Report { epoch: @epoch, mark: @mark() } }

pub spec fn Replica.ends_at(self, length: Int) -> Bool { @is_sealed and @log.size == length }

// Returns the record's offset, or none if it's filling or the shard has stopped taking records.
pub fn Replica.append(edit self, record: Str) -> Size? {
  require @id.is_primary()
  claim if old @is_sealed or old @is_filling {
    result is none and self == old self
  } else {
    result == old @log.size and @log.size == old @log.size + 1 and @log[@log.size - 1] == record
  }

  if @is_sealed or @is_filling { return none }
  @log.push(record)
  @log.size - 1
}

// Begins to retire the shard. It has retired once a cut gives it a final mark. A primary that's
// filling doesn't know where the log ends, and has to be told again.
pub fn Replica.seal(edit self) {
  require @id.is_primary()

  if not @is_filling { @is_sealed = true }
}

pub fn Replica.has_retired(self) -> Bool { @history.latest().mark(@id.shard).is_final }

pub fn Replica.tick(edit self) -> List<Envelope> {
  claim self == Replica { ..old self, voter_to_ask: @voter_to_ask }
  claim every envelope in result {
    @stands_by(envelope) and envelope.message is not :records(_, _, _, _) | :joined(_)
  }

  claim every envelope in result { @layout.includes(envelope.to, @id.shard + 1) }

  // Until its shard retires, it reports to every voter, and a backup asks for what it lacks.
  claim @history.latest().mark(@id.shard).is_final or every voter in 0..@layout.voters {
    result.has(Envelope { from: :replica(@id), to: :voter(voter), message: :report(@report()) })
  }

  claim if (@is_filling or not @history.latest().mark(@id.shard).is_final)
      and @id.is_backup()
      and not @is_sealed {
    result.has(Envelope {
      from: :replica(@id),
      to: :replica(primary_of(@id.shard)),
      message: :fetch_records(@log.size, @is_filling),
    })
  }

  // A new primary keeps asking each backup that it's waiting for.
  claim every index in @awaited {
    result.has(Envelope {
      from: :replica(@id),
      to: :replica(ReplicaId { ..@id, index }),
      message: :gather(@report()),
    })
  }

  if @has_retired() and not @is_filling { return [] }

  var sent = List.filled_by(@layout.voters, voter => @address(:voter(voter), :report(@report())))
  if @id.is_backup() and not @is_sealed {
    primary = primary_of(@id.shard)
    sent.push(@address(:replica(primary), :fetch_records(@log.size, @is_filling)))
  }

  for index in @awaited {
    sent.push(@address(:replica(ReplicaId { ..@id, index }), :gather(@report())))
  }

  // Any voter can pass on committed cuts, and asking each in turn gets past one that's down.
  sent.push(@address(:voter(@voter_to_ask), :fetch_cuts(@history.cuts.size)))
  @voter_to_ask = (@voter_to_ask + 1) % @layout.voters
  sent
}

pub fn Replica.receive(edit self, from: Node, message: Message) -> List<Envelope> {
  proved require if message is :cuts(first, batch) { @history.is_continued_by(first, batch) }
  claim never panics
  claim @id == old @id and @layout == old @layout and @mark().extends((old self).mark())
  claim (old @log).is_prefix_of(@log) and (old @history.cuts).is_prefix_of(@history.cuts)
  claim every envelope in result {
    @stands_by(envelope) and envelope.to == from and @answers(message, envelope.message)
  }

  // It's sealed by a batch that ends the log, once it has stored all of that batch, and by no
  // other.
  claim @is_sealed
    == (old @is_sealed
      or (message is :records(epoch, first, batch, :nothing_ever)
        and (old self).is_open_to(epoch)
        and @log.size == first + batch.size
        and first <= old @log.size))

  // Once it has filled, it answers a backup that is filling, or lacks a record or the seal, with as
  // much as fits in a batch.
  claim if message is :fetch_records(first, is_filling)
      and not @is_filling
      and (first < @log.size or (first == @log.size and (@is_sealed or is_filling))) {
    result.size == 1
      and result[0].message is :records(epoch, start, batch, _)
      and epoch == @epoch
      and start == first
      and batch.size == min(@log.size - first, batch_size)
  }

  // It takes in all of a batch of its own epoch that leaves no gap.
  claim if message is :records(epoch, first, batch, _)
      and epoch == @epoch
      and (@id.is_backup() or old @is_filling)
      and first <= old @log.size
      and not old @is_sealed {
    @log.size == max(old @log.size, first + batch.size)
  }

  claim if message is :cuts(first, batch) and first <= old @history.cuts.size {
    @history.cuts.size == max(old @history.cuts.size, first + batch.size)
  }

  claim every lineage: Lineage {
    if lineage.is_sound()
        and lineage.describes(old self)
        and lineage.bears_out(from, @id, message) {
      lineage.allows(self)
    }
  }

  // A backup hands over what a new primary lacks, a batch at a time, and then joins it.
  claim if message is :gather(primary) and primary.epoch >= old @epoch {
    if primary.epoch == old @epoch or primary.mark.extends(@mark()) {
      result.size == 1 and result[0].message == :joined(primary.epoch)
    } else {
      primary.mark.length > @log.size
        or (result.size == 1
          and result[0].message is :records(_, start, batch, _)
          and start == primary.mark.length
          and batch.size == min(@log.size - start, batch_size))
    }
  }

  claim every committed: List<Cut> {
    if (old @history.cuts).is_prefix_of(committed) and has_only_cuts_of(committed, message) {
      @history.cuts.is_prefix_of(committed)
    }
  }

  match message {
    :fetch_records(first, is_filling) => if not @is_filling and @has_news(first, is_filling) {
      return [@address(from, @records_from(first, @epoch))]
    }
    :records(epoch, first, batch, rest) => if @is_open_to(epoch) { @store(first, batch, rest) }
    :gather(primary) => if @hand_over(primary) is some(reply) { return [@address(from, reply)] }
    :joined(epoch) => if epoch == @epoch and from is :replica(backup) {
      @stop_awaiting(backup.index)
    }
    :cuts(first, batch) => @history.learn(first, batch)
    // These are for voters.
    :report(_) | :fetch_cuts(_) | :consensus(_) | :leader_is_silent(_) | :silent_here_too(_) => {}
  }

  []
}

// Other batches may have lost records, whose offsets are being reused.
pub fn Replica.is_open_to(self, epoch: Epoch) -> Bool {
  epoch == @epoch and (@id.is_backup() or @is_filling)
}

// The replica signs its own name, and reports just what it holds.
pub spec fn Replica.stands_by(self, envelope: Envelope) -> Bool {
  envelope.from == :replica(@id) and match envelope.message {
    :report(report) => report.epoch == @epoch
      and report.mark.length == @log.size
      and report.mark.is_final == @is_sealed
    :fetch_records(_, _) => @id.is_backup() and envelope.to == :replica(primary_of(@id.shard))
    :gather(report) => @id.is_primary()
      and report == @report()
      and envelope.to is :replica(other)
      and other.shard == @id.shard
      and other.is_backup()
    :records(_, first, batch, rest) => is_batch_of(@log, first, batch)
      and (rest is :more) == (first + batch.size < @log.size)
      and (rest is :nothing_ever) == @ends_at(first + batch.size)
    :cuts(_, _) => false
    else => true
  }
}

pub spec fn Replica.answers(self, request: Message, reply: Message) -> Bool {
  match (request, reply) {
    (:fetch_records(_, _), :records(epoch, _, _, _)) => epoch == @epoch and not @is_filling
    (:gather(primary), :records(epoch, _, _, _)) => epoch == primary.epoch and epoch > @epoch
    (:gather(_), :joined(epoch)) => epoch == @epoch
    else => false
  }
}

spec fn has_only_cuts_of(cuts: [Cut], message: Message) -> Bool {
  if message is :cuts(first, batch) { is_batch_of(cuts, first, batch) } else { true }
}

// Whether there's anything to tell a replica that has `first` records. To one that's filling, it's
// news that there are no more.
fn Replica.has_news(self, first: Size, is_filling: Bool) -> Bool {
  first < @log.size or (first == @log.size and (@is_sealed or is_filling))
}

fn Replica.records_from(self, first: Size, epoch: Epoch) -> Message {
  end = min(first + batch_size, @log.size)
  rest: Rest = if end < @log.size {
    :more
  } else if @is_sealed {
    :nothing_ever
  } else {
    :nothing_yet
  }

  :records(epoch, first, @log[first..end], rest)
}

// A batch that was repeated or late overlaps the log, and only the rest of it is stored.
fn Replica.store(edit self, first: Size, batch: [Text], rest: Rest) {
  if @is_sealed or not first <= @log.size <= first + batch.size { return }
  @log.extend(batch[@log.size - first..])
  @is_sealed = rest is :nothing_ever
  if @id.is_backup() and rest is not :more { @is_filling = false }
}

// A backup joins a new primary's epoch only once that has all of its log, and any seal. So nothing
// that it reports in that epoch can be lost, and no late batch of the old primary's can add to it.
fn Replica.hand_over(edit self, primary: Report) -> Message? {
  if primary.epoch > @epoch and primary.mark.follows(@mark()) { @epoch = primary.epoch }
  if primary.epoch <= @epoch { return :joined(@epoch) }
  if not @has_news(primary.mark.length, is_filling: false) { return none }
  @records_from(primary.mark.length, primary.epoch)
}

fn Replica.stop_awaiting(edit self, backup: Size) {
  at = @awaited.find(backup) else return
  _ = @awaited.remove(at)
  if @awaited.is_empty() { @is_filling = false }
}

fn Replica.address(self, to: Node, take message: Message) -> Envelope {
  Envelope { from: :replica(@id), to, message }
}
