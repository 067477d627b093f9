// What the ledger says about a whole cluster, and why that survives each step of each node.
part of ledger

pub spec fn Ledger.blank(voters: List<Voter>) -> Ledger {
  Ledger {
    promised: voters.map(_ => Ballot { round: 0, owner: 0 }),
    offers: SpecMap(),
    votes: SpecSet(),
    committed: History().cuts,
  }
}

pub spec fn Ledger.vouches_for(self, sender: Node, message: Message) -> Bool {
  match (sender, message) {
    (:voter(from), :consensus(inner)) => @bears_out(from, inner)
    (_, :cuts(first, batch)) => is_batch_of(@committed, first, batch)
    else => true
  }
}

pub spec fn Ledger.describes_voters(self, voters: [Voter]) -> Bool {
  every id, voter in voters { voter.member.id == id and @describes(voter.member) }
}

// The voter signs its own name, and says only what its state does.
pub spec fn is_from_voter(envelope: Envelope, member: Member) -> Bool {
  envelope.from == :voter(member.id) and match envelope.message {
    :consensus(message) => is_said_by(message, member)
    :cuts(first, batch) => is_batch_of(member.history.cuts, first, batch)
    :fetch_records(_, _) | :records(_, _, _, _) | :gather(_) | :joined(_) => false
    else => true
  }
}

pub proof fn voter_step(
  ledger: Ledger,
  voters: [Voter],
  id: VoterId,
  after: Voter,
  sent: [Envelope],
) {
  require ledger.is_sound(), ledger.describes_voters(voters), id < voters.size
  require ledger.allows(voters[id].member, after.member)
  require every envelope in sent { is_from_voter(envelope, after.member) }

  spec later = ledger.noting(after.member)
  claim later.is_sound() and later.describes_voters(voters.with_item_at(id, after))
  claim ledger.committed.is_prefix_of(later.committed)
  claim every envelope: Envelope {
    if ledger.vouches_for(envelope.from, envelope.message) {
      later.vouches_for(envelope.from, envelope.message)
    }
  }

  claim every envelope in sent { later.vouches_for(envelope.from, envelope.message) }

  step_keeps_ledger_sound(ledger, voters[id].member, after.member)
  step_is_noted(ledger, voters[id].member, after.member)
  prove every other, voter in voters {
    if other != id { later.describes(voter.member) }
  } by {
    bystander_is_unaffected(ledger, later, id, voter.member)
  }

  // Messages that are still in flight stay true.
  prove every from: VoterId, message: consensus.Message {
    if ledger.bears_out(from, message) { later.bears_out(from, message) }
  } by {
    // The ledger only grew.
    truth_lasts(ledger, later, id, from, message)
  }

  // The new ones are true too.
  prove every message: consensus.Message {
    if is_said_by(message, after.member) { later.bears_out(id, message) }
  } by {
    // They say only what the member's state does, and the ledger has noted that.
    members_tell_the_truth(later, after.member, message)
  }
}
