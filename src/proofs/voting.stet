// What a member may do, given the ledger, and why doing only that keeps the ledger sound.
part of ledger

// Below this ballot and from this number on, the voter's latest vote is `vote`, for good.
pub spec fn Ledger.is_promise(
  self,
  voter: VoterId,
  ballot: Ballot,
  number: Size,
  vote: Vote?,
) -> Bool {
  voter < @promised.size
    and not @promised[voter].is_below(ballot)
    and every voted_number: Size, voted: Ballot {
      if @has_voted(voter, voted_number, voted) and voted.is_below(ballot) {
        accounts_for(number, vote, voted_number, voted)
      }
    }
}

spec fn accounts_for(number: Size, latest: Vote?, voted_number: Size, voted: Ballot) -> Bool {
  voted_number < number
    or (voted_number == number and latest is some(vote) and not vote.ballot.is_below(voted))
}

pub spec fn Ledger.was_offered(self, number: Size, vote: Vote?, limit: Ballot) -> Bool {
  if vote is some(cast) {
    @offer(number, cast.ballot) == cast.cut and not limit.is_below(cast.ballot)
  } else {
    true
  }
}

// The message tells the truth.
pub spec fn Ledger.bears_out(self, from: VoterId, message: consensus.Message) -> Bool {
  match message {
    :promise(ballot, number, vote) =>
      @is_promise(from, ballot, number, vote) and @was_offered(number, vote, ballot)
    :offer(ballot, number, cut) => @offer(number, ballot) == cut
    :accept(ballot, number) => @has_voted(from, number, ballot)
    :prepare(_) | :heartbeat(_) => true
  }
}

// This ballot may offer any cut under the numbers after `last`.
pub spec fn Ledger.is_free_after(self, last: Int, ballot: Ballot) -> Bool {
  (every number: Size {
    if number > last { @offer(number, ballot) is none }
  })
    and every number: Size, lower: Ballot {
      if number > last and lower.is_below(ballot) { @has_lost(number, lower) }
    }
}

pub spec fn Ledger.supports_role(self, role: Role, ballot: Ballot, number: Size) -> Bool {
  match role {
    :follower => true
    :candidate(backers, latest) => backers.size == @promised.size
      and @was_offered(number, latest, ballot)
      and (every any_number: Size { @offer(any_number, ballot) is none })
      and every voter, backs in backers { not backs or @is_promise(voter, ballot, number, latest) }
    :idle_leader => @is_free_after(number - 1, ballot)
    :offering_leader(backers, cut) => backers.size == @promised.size
      and @is_free_after(number, ballot)
      and @is_safe(number, ballot, cut)
      and (@offer(number, ballot) is none or @offer(number, ballot) == cut)
      and every voter, backs in backers { not backs or @has_voted(voter, number, ballot) }
  }
}

pub spec fn Ledger.supports(self, member: Member) -> Bool {
  member.id < member.group_size
    and member.group_size == @promised.size
    and (member.role is :follower or member.promised.owner == member.id)
    and @was_offered(member.next_number(), member.vote, member.promised)
    and @supports_role(member.role, member.promised, member.next_number())
}

// The ledger is up to date with this member.
pub spec fn Ledger.describes(self, member: Member) -> Bool {
  @supports(member)
    and @promised[member.id] == member.promised
    and member.history.cuts.is_prefix_of(@committed)
    and (if member.vote is some(vote) {
      @has_voted(member.id, member.next_number(), vote.ballot)
    } else {
      true
    })
    and (if member.role is :offering_leader(_, cut) {
      @offer(member.next_number(), member.promised) == cut
    } else {
      true
    })
    and every number: Size, ballot: Ballot {
      if @has_voted(member.id, number, ballot) {
        accounts_for(member.next_number(), member.vote, number, ballot)
          and not member.promised.is_below(ballot)
      }
    }
}

// One step of a member that keeps to the rules.
pub spec fn Ledger.allows(self, before: Member, after: Member) -> Bool {
  after.id == before.id
    and @supports(after)
    and not after.promised.is_below(before.promised)
    and if after.next_number() == before.next_number() {
      after.history.cuts == before.history.cuts
        and (after.vote == before.vote
          or (after.vote is some(vote) and vote.ballot == after.promised))
    } else {
      after.next_number() > before.next_number()
        and after.vote is none
        and (after.history.cuts.is_prefix_of(@committed)
          or (after.history.cuts == before.history.cuts + [after.history.latest()]
            and @is_chosen(before.next_number(), after.history.latest())))
    }
}

// If the member is offering a cut, it didn't make that cut up.
pub spec fn Ledger.repeats_an_offer(self, member: Member) -> Bool {
  if member.role is :offering_leader(_, cut) {
    member.history.cuts.is_prefix_of(@committed)
      and any ballot: Ballot { @offer(member.next_number(), ballot) == cut }
  } else {
    true
  }
}

pub spec fn keeps_rules(before: Member, after: Member) -> Bool {
  every ledger: Ledger {
    if ledger.is_sound() and ledger.describes(before) { ledger.allows(before, after) }
  }
}

pub spec fn is_batch_of<T: Exact>(whole: [T], first: Size, batch: [T]) -> Bool {
  first + batch.size <= whole.size and every at, item in batch { whole[first + at] == item }
}

// The ledger, brought up to date with a member that has taken a step.
pub spec fn Ledger.noting(self, member: Member) -> Ledger {
  number = member.next_number()
  Ledger {
    promised: if member.id < @promised.size {
      @promised.with_item_at(member.id, member.promised)
    } else {
      @promised
    },
    offers: if member.role is :offering_leader(_, cut) {
      @offers.with_entry((number, member.promised), cut)
    } else {
      @offers
    },
    votes: if member.vote is some(vote) {
      @votes.with_key((member.id, number, vote.ballot))
    } else {
      @votes
    },
    committed: if number > @committed.size { member.history.cuts } else { @committed },
  }
}

// The message says only what the member's state does.
pub spec fn is_said_by(message: consensus.Message, member: Member) -> Bool {
  match message {
    :promise(ballot, number, vote) =>
      ballot == member.promised and number == member.next_number() and vote == member.vote
    :offer(ballot, number, cut) => ballot == member.promised
      and number == member.next_number()
      and member.role is :offering_leader(_, offered)
      and offered == cut
    :accept(ballot, number) =>
      number == member.next_number() and member.vote is some(vote) and vote.ballot == ballot
    :prepare(_) | :heartbeat(_) => true
  }
}

// A majority's promises rule out every lower ballot that could have chosen another cut.
pub proof fn majority_elects(
  ledger: Ledger,
  backers: List<Bool>,
  latest: Vote?,
  ballot: Ballot,
  number: Size,
) {
  require ledger.offers_are_safe(),
    backers.size <= 99,
    2 * backers.count(backs => backs) > backers.size
  require ledger.supports_role(:candidate(backers, latest), ballot, number)
  claim ledger.is_free_after(number, ballot)
  claim if latest is some(vote) {
    ledger.is_safe(number, ballot, vote.cut)
  } else {
    ledger.is_free_after(number - 1, ballot)
  }

  prove every other: Size, lower: Ballot {
    if lower.is_below(ballot) and not accounts_for(number, latest, other, lower) {
      ledger.has_lost(other, lower)
    }
  } by {
    backers_defeat(ledger, backers, other, lower)
  }
}

pub proof fn members_tell_the_truth(ledger: Ledger, member: Member, message: consensus.Message) {
  require ledger.describes(member), is_said_by(message, member)
  claim ledger.bears_out(member.id, message)
}

pub proof fn step_grows_ledger(ledger: Ledger, before: Member, after: Member) {
  require ledger.is_sound(), ledger.describes(before), ledger.allows(before, after)
  claim ledger.grows_to(ledger.noting(after), before.id)
}

pub proof fn step_keeps_ledger_sound(ledger: Ledger, before: Member, after: Member) {
  require ledger.is_sound(), ledger.describes(before), ledger.allows(before, after)
  claim ledger.noting(after).is_sound()

  spec later = ledger.noting(after)
  outcomes_last(ledger, later, before.id)
  prove every number: Size, ballot: Ballot {
    if later.offer(number, ballot) is some(cut) { later.is_safe(number, ballot, cut) }
  }

  prove later.offers_are_safe()
}

pub proof fn step_is_noted(ledger: Ledger, before: Member, after: Member) {
  require ledger.is_sound(), ledger.describes(before), ledger.allows(before, after)
  claim ledger.noting(after).describes(after)

  spec later = ledger.noting(after)
  spec number = before.next_number()
  role_lasts(ledger, later, before.id, after.role, after.promised, after.next_number())
  if number < ledger.committed.size and ledger.is_chosen(number, after.history.latest()) {
    only_one_is_chosen(ledger, number, ledger.committed[number], after.history.latest())
  }
}

pub proof fn bystander_is_unaffected(
  ledger: Ledger,
  later: Ledger,
  actor: VoterId,
  member: Member,
) {
  require ledger.grows_to(later, actor), ledger.describes(member), member.id != actor
  claim later.describes(member)

  if member.role is not :follower {
    role_lasts(ledger, later, actor, member.role, member.promised, member.next_number())
  }
}

pub proof fn truth_lasts(
  ledger: Ledger,
  later: Ledger,
  actor: VoterId,
  from: VoterId,
  message: consensus.Message,
) {
  require ledger.grows_to(later, actor), ledger.bears_out(from, message)
  claim later.bears_out(from, message)
}

proof fn role_lasts(
  ledger: Ledger,
  later: Ledger,
  actor: VoterId,
  role: Role,
  ballot: Ballot,
  number: Size,
) {
  require ledger.grows_to(later, actor), ledger.supports_role(role, ballot, number)
  require role is :follower or every other: Size {
    later.offer(other, ballot) == ledger.offer(other, ballot)
      or (other == number
        and role is :offering_leader(_, cut)
        and later.offer(other, ballot) == cut)
  }

  claim later.supports_role(role, ballot, number)

  outcomes_last(ledger, later, actor)
}
