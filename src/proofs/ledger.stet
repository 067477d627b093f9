// The ledger is all that the voters have ever promised, offered, accepted and committed. No node
// has it: it exists only to show why they agree. This file has its rules, and shows that they
// allow only one cut under each number.
part voting, agreement

import ../consensus { Ballot, Member, Role, Vote }
import ../cuts { Cut }
import ../history { History }
import ../messages { Envelope, Message, Node, VoterId }
import ../voter { Voter }

pub spec data Ledger {
  promised: List<Ballot>,
  offers: SpecMap<(Size, Ballot), Cut>,
  votes: SpecSet<(VoterId, Size, Ballot)>,
  committed: List<Cut>,
}

pub spec fn Ledger.offer(self, number: Size, ballot: Ballot) -> Cut? {
  @offers.get((number, ballot))
}

pub spec fn Ledger.has_voted(self, voter: VoterId, number: Size, ballot: Ballot) -> Bool {
  @votes.has((voter, number, ballot))
}

// The voter didn't accept this ballot's offer, and has promised that it never will.
pub spec fn Ledger.has_refused(self, voter: VoterId, number: Size, ballot: Ballot) -> Bool {
  voter < @promised.size
    and ballot.is_below(@promised[voter])
    and not @has_voted(voter, number, ballot)
}

pub spec fn Ledger.has_won(self, number: Size, ballot: Ballot) -> Bool {
  opaque
  2 * range_list(0, @promised.size)
      .count(voter => Size.of(voter) is some(v) and @has_voted(v, number, ballot))
    > @promised.size
}

pub spec fn Ledger.has_lost(self, number: Size, ballot: Ballot) -> Bool {
  opaque
  2 * range_list(0, @promised.size)
      .count(voter => Size.of(voter) is some(v) and @has_refused(v, number, ballot))
    > @promised.size
}

// No lower ballot can ever win with another cut.
pub spec fn Ledger.is_safe(self, number: Size, ballot: Ballot, cut: Cut) -> Bool {
  every lower: Ballot {
    if lower.is_below(ballot) { @has_lost(number, lower) or @offer(number, lower) == cut }
  }
}

pub spec fn Ledger.is_chosen(self, number: Size, cut: Cut) -> Bool {
  any ballot: Ballot { @has_won(number, ballot) and @offer(number, ballot) == cut }
}

pub spec fn Ledger.offers_are_safe(self) -> Bool {
  every number: Size, ballot: Ballot {
    if @offer(number, ballot) is some(cut) {
      @is_safe(number, ballot, cut)
        and ballot.owner < @promised.size
        and not @promised[ballot.owner].is_below(ballot)
    }
  }
}

pub spec fn Ledger.is_sound(self) -> Bool {
  @offers_are_safe()
    and 0 < @committed.size <= 1 << 48
    and @committed[0].marks.is_empty()
    and every number in 1..@committed.size { @is_chosen(number, @committed[number]) }
}

// Nothing is forgotten, no promise is broken, and only the actor's entries are new.
pub spec fn Ledger.grows_to(self, later: Ledger, actor: VoterId) -> Bool {
  later.promised.size == @promised.size
    and @committed.is_prefix_of(later.committed)
    and (every voter, ballot in @promised {
      later.promised[voter] == ballot or (voter == actor and ballot.is_below(later.promised[voter]))
    })
    and (every number: Size, ballot: Ballot {
      later.offer(number, ballot) == @offer(number, ballot)
        or (ballot.owner == actor and @offer(number, ballot) is none)
    })
    and every voter: VoterId, number: Size, ballot: Ballot {
      later.has_voted(voter, number, ballot) == @has_voted(voter, number, ballot)
        or (voter == actor
          and voter < @promised.size
          and later.has_voted(voter, number, ballot)
          and not ballot.is_below(@promised[voter]))
    }
}

// This is the heart of Paxos.
pub proof fn only_one_is_chosen(ledger: Ledger, number: Size, first: Cut, second: Cut) {
  require ledger.offers_are_safe(),
    ledger.is_chosen(number, first),
    ledger.is_chosen(number, second)
  claim first == second

  // Any two majorities share a voter, who can't have both accepted and refused.
  prove every ballot: Ballot {
    not (ledger.has_won(number, ballot) and ledger.has_lost(number, ballot))
  }
}

pub proof fn outcomes_last(ledger: Ledger, later: Ledger, actor: VoterId) {
  require ledger.grows_to(later, actor)
  claim every number: Size, ballot: Ballot {
    if ledger.has_won(number, ballot) { later.has_won(number, ballot) }
  }

  claim every number: Size, ballot: Ballot {
    if ledger.has_lost(number, ballot) { later.has_lost(number, ballot) }
  }
}

pub proof fn backers_win(ledger: Ledger, backers: [Bool], number: Size, ballot: Ballot) {
  require backers.size == ledger.promised.size <= 99,
    2 * backers.count(backs => backs) > backers.size
  require every voter, backs in backers { not backs or ledger.has_voted(voter, number, ballot) }
  claim ledger.has_won(number, ballot)

  count_backers(backers, voter => Size.of(voter) is some(v) and ledger.has_voted(v, number, ballot))
}

pub proof fn backers_defeat(ledger: Ledger, backers: [Bool], number: Size, ballot: Ballot) {
  require backers.size == ledger.promised.size <= 99,
    2 * backers.count(backs => backs) > backers.size
  require every voter, backs in backers { not backs or ledger.has_refused(voter, number, ballot) }
  claim ledger.has_lost(number, ballot)

  count_backers(
    backers,
    voter => Size.of(voter) is some(v) and ledger.has_refused(v, number, ballot),
  )
}

proof fn count_backers(backers: [Bool], counts: fn(Int) -> Bool) {
  require every voter, backs in backers { not backs or counts(voter) }
  claim backers.count(backs => backs) <= range_list(0, backers.size).count(counts)

  if backers.size > 0 { count_backers(backers[..backers.size - 1], counts) }
}
