// What the replicas really hold, and why no report or cut ever says more.
import ../consensus { Ballot }
import ../cuts { Cut, Mark }
import ../history { History }
import ../messages { Envelope, ReplicaId }
import ../replica { Replica }
import ../voter { Voter }
import ./ledger { Ledger, is_batch_of }

pub spec fn true_mark(shards: [List<Replica>], id: ReplicaId) -> Mark {
  if id.shard < shards.size and id.index < shards[id.shard].size {
    shards[id.shard][id.index].mark()
  } else {
    Mark {}
  }
}

pub spec fn is_held(cut: Cut, shards: [List<Replica>], replicas: Size) -> Bool {
  every id: ReplicaId {
    if id.index < replicas { true_mark(shards, id).extends(cut.mark(id.shard)) }
  }
}

pub spec fn offers_are_held(ledger: Ledger, shards: [List<Replica>], replicas: Size) -> Bool {
  every number: Size, ballot: Ballot {
    if ledger.offer(number, ballot) is some(cut) { is_held(cut, shards, replicas) }
  }
}

pub spec fn reports_are_true(voter: Voter, shards: [List<Replica>]) -> Bool {
  every id: ReplicaId { true_mark(shards, id).extends(voter.reports.latest(id).mark) }
}

// Records travel only within their shard, and are copies of its primary's. A batch ends the log
// only if the primary's has ended there.
pub spec fn is_true_copy(envelope: Envelope, shards: [List<Replica>]) -> Bool {
  match envelope.message {
    :fetch_records(_, _) =>
      envelope.from is :replica(from) and envelope.to is :replica(to) and from.shard == to.shard
    :records(_, first, batch, rest) => envelope.to is :replica(to)
      and to.shard < shards.size
      and shards[to.shard].size > 0
      and is_batch_of(shards[to.shard][0].log, first, batch)
      and (rest is not :nothing_ever or shards[to.shard][0].ends_at(first + batch.size))
    else => true
  }
}

pub spec fn is_true_report(envelope: Envelope, shards: [List<Replica>]) -> Bool {
  if envelope.from is :replica(id) and envelope.message is :report(report) {
    true_mark(shards, id).extends(report.mark)
  } else {
    true
  }
}

pub spec fn have_grown(before: [List<Replica>], after: [List<Replica>]) -> Bool {
  every id: ReplicaId { true_mark(after, id).extends(true_mark(before, id)) }
}

pub proof fn committed_cuts_are_held(ledger: Ledger, shards: [List<Replica>], replicas: Size) {
  require ledger.is_sound(), offers_are_held(ledger, shards, replicas)
  claim every cut in ledger.committed { is_held(cut, shards, replicas) }
}

// Logs only grow, so whatever was true of them stays true.
pub proof fn growth_keeps_truth(before: [List<Replica>], after: [List<Replica>]) {
  require have_grown(before, after)
  claim every cut: Cut, replicas: Size {
    if is_held(cut, before, replicas) { is_held(cut, after, replicas) }
  }

  claim every voter: Voter {
    if reports_are_true(voter, before) { reports_are_true(voter, after) }
  }

  claim every envelope: Envelope {
    if is_true_report(envelope, before) { is_true_report(envelope, after) }
  }
}

// A leader offers a cut that was offered before, or a step forward that its reports justify.
pub spec fn has_fair_offer(ledger: Ledger, voter: Voter) -> Bool {
  if voter.member.role is :offering_leader(_, cut) {
    ledger.repeats_an_offer(voter.member)
      or (voter.reports.justify(voter.member.history.latest(), cut)
        and cut.extends(voter.member.history.latest()))
  } else {
    true
  }
}

pub proof fn offer_is_held(ledger: Ledger, voter: Voter, shards: [List<Replica>]) {
  spec later = ledger.noting(voter.member)

  require ledger.is_sound(), offers_are_held(ledger, shards, voter.reports.replicas)
  require has_fair_offer(ledger, voter), reports_are_true(voter, shards)
  require voter.member.role is not :offering_leader(_, _)
    or voter.member.history.cuts.is_prefix_of(ledger.committed)

  claim offers_are_held(later, shards, voter.reports.replicas)

  // A shard that stands still keeps its mark from a committed cut.
  committed_cuts_are_held(ledger, shards, voter.reports.replicas)
}

pub spec fn offers_move_forward(ledger: Ledger) -> Bool {
  every number: Size, ballot: Ballot {
    if ledger.offer(number, ballot) is some(cut) {
      0 < number <= ledger.committed.size and cut.extends(ledger.committed[number - 1])
    }
  }
}

pub proof fn offer_moves_forward(ledger: Ledger, voter: Voter) {
  spec later = ledger.noting(voter.member)

  require offers_move_forward(ledger), has_fair_offer(ledger, voter)
  require ledger.committed.is_prefix_of(later.committed), later.describes(voter.member)

  claim offers_move_forward(later)
}

// A node can take in any run of committed cuts, since each was offered as a step forward.
pub proof fn committed_cuts_continue(ledger: Ledger, history: History) {
  require ledger.is_sound(),
    offers_move_forward(ledger),
    history.cuts.is_prefix_of(ledger.committed)
  claim every first: Size, batch: List<Cut> {
    if is_batch_of(ledger.committed, first, batch) { history.is_continued_by(first, batch) }
  }
}
