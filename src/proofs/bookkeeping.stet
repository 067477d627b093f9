// Brings the ledger or the lineages up to date after a node's step, and shows that what a cluster
// claims of them still holds. They exist only for proofs, so none of this costs a run anything.
//
// A cluster can't be passed on until its claims hold again, so these take just its fields.
import ../messages { Envelope }
import ../replica { Replica }
import ../voter { Voter }
import ./ledger { Ledger, is_from_voter, voter_step }
import ./lineage { Lineage }
import ./storage {
  committed_cuts_are_held, has_fair_offer, have_grown, is_truthful, noting, offer_is_held,
  offer_moves_forward, offers_are_held, offers_move_forward, replica_step, reports_are_true,
}

// `before` is all of the voters as they were, and `voter` is the one that has taken a step.
pub fn note_voter_step(
  edit ledger: ProofOnly<Ledger>,
  lineages: ProofOnly<List<Lineage>>,
  before: ProofOnly<List<Voter>>,
  voter: Voter,
  sent: [Envelope],
) {
  spec id = voter.member.id

  proved require ledger.is_sound(), ledger.describes_voters(before), id < before.size
  proved require offers_are_held(ledger, lineages), offers_move_forward(ledger)
  proved require every lineage in lineages {
    lineage.is_sound() and lineage.replicas.size == voter.reports.replicas
  }

  proved require ledger.allows(before[id].member, voter.member)
  proved require has_fair_offer(ledger, voter), reports_are_true(voter, lineages)
  proved require every envelope in sent { is_from_voter(envelope, voter.member) }
  proved require voter.member.role is not :offering_leader(_, _)
    or voter.member.history.cuts.is_prefix_of(ledger.committed)

  claim ledger.is_sound() and ledger.describes_voters(before.with_item_at(id, voter))
  claim (old ledger).committed.is_prefix_of(ledger.committed)
  claim offers_are_held(ledger, lineages) and offers_move_forward(ledger)
  claim every envelope: Envelope {
    if sent.has(envelope) or (old ledger).vouches_for(envelope.from, envelope.message) {
      ledger.vouches_for(envelope.from, envelope.message)
    }
  }

  proof voter_step(ledger, before, id, voter, sent)

  // Any cut that it now offers is held by the replicas.
  proof offer_is_held(ledger, voter, lineages)

  // That cut also moves no shard backward.
  proof offer_moves_forward(ledger, voter)
  ledger = proof_only(ledger.noting(voter.member))
}

pub fn note_replica_step(
  edit lineages: ProofOnly<List<Lineage>>,
  ledger: ProofOnly<Ledger>,
  replica: Replica,
) {
  spec shard = replica.id.shard

  proved require ledger.is_sound(), offers_are_held(ledger, lineages)
  proved require shard < lineages.size, lineages[shard].is_sound(), lineages[shard].allows(replica)

  claim lineages[shard].is_sound() and have_grown(old lineages, lineages)
  claim offers_are_held(ledger, lineages)
  claim every voter: Voter {
    if reports_are_true(voter, old lineages) { reports_are_true(voter, lineages) }
  }

  claim every envelope: Envelope {
    if is_truthful(envelope, old lineages) { is_truthful(envelope, lineages) }
  }

  proof committed_cuts_are_held(ledger, lineages)
  proof replica_step(lineages, replica)
  lineages = proof_only(noting(lineages, replica))
}
