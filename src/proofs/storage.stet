// What the replicas really hold, and why no report or cut ever says more.
import ../consensus { Ballot }
import ../cuts { Cut, Mark, ShardId }
import ../history { History }
import ../messages { Envelope, ReplicaId, Report }
import ../replica { Replica }
import ../voter { Voter }
import ./ledger { Ledger, is_batch_of }
import ./lineage { Lineage, message_outlasts_step, step_grows_lineage, step_keeps_lineage_sound }

pub spec fn is_held(cut: Cut, lineages: [Lineage]) -> Bool {
  every shard: ShardId {
    if shard < lineages.size {
      lineages[shard].now.covers(cut.mark(shard))
    } else {
      cut.mark(shard) == Mark {}
    }
  }
}

pub spec fn offers_are_held(ledger: Ledger, lineages: [Lineage]) -> Bool {
  every number: Size, ballot: Ballot {
    if ledger.offer(number, ballot) is some(cut) { is_held(cut, lineages) }
  }
}

pub spec fn is_true_report(id: ReplicaId, report: Report, lineages: [Lineage]) -> Bool {
  report == Report {}
    or (id.shard < lineages.size and lineages[id.shard].could_report(id.index, report))
}

pub spec fn reports_are_true(voter: Voter, lineages: [Lineage]) -> Bool {
  every id: ReplicaId { is_true_report(id, voter.reports.latest(id), lineages) }
}

// What the message says of a shard's records is true.
pub spec fn is_truthful(envelope: Envelope, lineages: [Lineage]) -> Bool {
  match (envelope.from, envelope.to, envelope.message) {
    (:replica(from), _, :report(report)) => is_true_report(from, report, lineages)
    (from, :replica(to), message) =>
      to.shard < lineages.size and lineages[to.shard].bears_out(from, to, message)
    (_, :voter(_), message) => message is not :records(_, _, _, _)
  }
}

pub spec fn have_grown(before: [Lineage], after: [Lineage]) -> Bool {
  before.size <= after.size and every shard, lineage in after {
    if shard < before.size { before[shard].grows_to(lineage) } else { true }
  }
}

pub proof fn committed_cuts_are_held(ledger: Ledger, lineages: [Lineage]) {
  require ledger.is_sound(), offers_are_held(ledger, lineages)
  claim every cut in ledger.committed { is_held(cut, lineages) }
}

// Whatever was held or truly reported stays so.
pub proof fn growth_keeps_truth(before: [Lineage], after: [Lineage]) {
  require have_grown(before, after)
  claim every cut: Cut {
    if is_held(cut, before) { is_held(cut, after) }
  }

  claim every id: ReplicaId, report: Report {
    if is_true_report(id, report, before) { is_true_report(id, report, after) }
  }

  claim every voter: Voter {
    if reports_are_true(voter, before) { reports_are_true(voter, after) }
  }
}

// The lineages, brought up to date with a replica that has taken a step.
pub spec fn noting(lineages: [Lineage], replica: Replica) -> [Lineage] {
  shard = replica.id.shard
  if shard >= lineages.size { return lineages }
  lineages.with_item_at(shard, lineages[shard].noting(replica))
}

pub proof fn replica_step(lineages: [Lineage], after: Replica) {
  spec shard = after.id.shard
  spec later = noting(lineages, after)

  require shard < lineages.size, lineages[shard].is_sound(), lineages[shard].allows(after)

  claim later[shard].is_sound() and have_grown(lineages, later)
  claim later[shard].replicas == lineages[shard].replicas.with_item_at(after.id.index, after)
  claim every cut: Cut {
    if is_held(cut, lineages) { is_held(cut, later) }
  }

  claim every voter: Voter {
    if reports_are_true(voter, lineages) { reports_are_true(voter, later) }
  }

  claim every envelope: Envelope {
    if is_truthful(envelope, lineages) { is_truthful(envelope, later) }
  }

  step_grows_lineage(lineages[shard], after)
  step_keeps_lineage_sound(lineages[shard], after)
  prove every envelope: Envelope {
    if is_truthful(envelope, lineages) { is_truthful(envelope, later) }
  } by {
    if envelope.to is :replica(to) and to.shard == shard {
      message_outlasts_step(lineages[shard], after, envelope.from, to, envelope.message)
    }
  }
}

// A leader offers a cut that was offered before, or a step forward that its reports justify.
pub spec fn has_fair_offer(ledger: Ledger, voter: Voter) -> Bool {
  if voter.member.role is :offering_leader(_, cut) {
    ledger.repeats_an_offer(voter.member)
      or (voter.reports.justify(voter.member.history.latest(), cut)
        and cut.extends(voter.member.history.latest()))
  } else {
    true
  }
}

// If every replica of a shard has reported this much in one epoch, it's never lost.
pub proof fn reported_mark_is_held(voter: Voter, lineages: [Lineage], shard: ShardId, mark: Mark) {
  require reports_are_true(voter, lineages)
  require every lineage in lineages {
    lineage.is_sound() and lineage.replicas.size == voter.reports.replicas
  }

  require every index in 0..voter.reports.replicas {
    voter.reports.mark(ReplicaId { shard, index }).extends(mark)
  }

  claim if shard < lineages.size { lineages[shard].now.covers(mark) } else { mark == Mark {} }

  // That epoch's era covers the mark, and every later one keeps it.
  spec epoch = voter.reports.latest(ReplicaId { shard, index: 0 }).epoch
  if shard < lineages.size {
    prove every index, furthest in lineages[shard].era(epoch).reached { furthest.extends(mark) }
  }
}

pub proof fn offer_is_held(ledger: Ledger, voter: Voter, lineages: [Lineage]) {
  spec later = ledger.noting(voter.member)

  require ledger.is_sound(), offers_are_held(ledger, lineages)
  require every lineage in lineages {
    lineage.is_sound() and lineage.replicas.size == voter.reports.replicas
  }

  require has_fair_offer(ledger, voter), reports_are_true(voter, lineages)
  require voter.member.role is not :offering_leader(_, _)
    or voter.member.history.cuts.is_prefix_of(ledger.committed)

  claim offers_are_held(later, lineages)

  // A shard that stands still keeps its mark from a committed cut.
  committed_cuts_are_held(ledger, lineages)
  spec previous = voter.member.history.latest()
  if voter.member.role is :offering_leader(_, cut) and voter.reports.justify(previous, cut) {
    prove is_held(previous, lineages)
    prove every shard: ShardId {
      if cut.mark(shard) != previous.mark(shard) {
        if shard < lineages.size {
          lineages[shard].now.covers(cut.mark(shard))
        } else {
          cut.mark(shard) == Mark {}
        }
      }
    } by {
      reported_mark_is_held(voter, lineages, shard, cut.mark(shard))
    }
  }
}

pub spec fn offers_move_forward(ledger: Ledger) -> Bool {
  every number: Size, ballot: Ballot {
    if ledger.offer(number, ballot) is some(cut) {
      0 < number <= ledger.committed.size and cut.extends(ledger.committed[number - 1])
    }
  }
}

pub proof fn offer_moves_forward(ledger: Ledger, voter: Voter) {
  spec later = ledger.noting(voter.member)

  require offers_move_forward(ledger), has_fair_offer(ledger, voter)
  require ledger.committed.is_prefix_of(later.committed), later.describes(voter.member)

  claim offers_move_forward(later)
}

// A node can take in any run of committed cuts, since each was offered as a step forward.
pub proof fn committed_cuts_continue(ledger: Ledger, history: History) {
  require ledger.is_sound(),
    offers_move_forward(ledger),
    history.cuts.is_prefix_of(ledger.committed)
  claim every first: Size, batch: List<Cut> {
    if is_batch_of(ledger.committed, first, batch) { history.is_continued_by(first, batch) }
  }
}
