// How the voters agree on each cut. This is Multi-Paxos, with one cut in flight at a time.
//
// A member becomes the leader when a majority promise to ignore ballots below its own. It then
// offers cuts, and commits each one that a majority accept. A member votes only on the cut that
// comes next in its own history, so it has at most one vote to remember.
import ./cuts { Cut }
import ./history { History }
import ./messages { GroupSize, VoterId }
import ./proofs/ledger {
  Ledger, is_batch_of, is_said_by, keeps_rules, backers_win, majority_elects,
}

pub data Ballot { round: Size, owner: VoterId }

pub fn Ballot.is_below(self, other: Ballot) -> Bool {
  @round < other.round or (@round == other.round and @owner < other.owner)
}

pub data Vote { ballot: Ballot, cut: Cut }

// `number` is the number of the cut that the message is about.
pub type Message =
  | prepare(ballot: Ballot)
  | promise(ballot: Ballot, number: Size, vote: Vote?)
  | offer(ballot: Ballot, number: Size, cut: Cut)
  | accept(ballot: Ballot, number: Size)
  | heartbeat(ballot: Ballot)

pub fn Message.ballot(self) -> Ballot {
  match self {
    :prepare(ballot)
      | :promise(ballot, _, _)
      | :offer(ballot, _, _)
      | :accept(ballot, _)
      | :heartbeat(ballot) => ballot
  }
}

// Only a ballot that has won its election sends these.
pub fn Message.is_from_leader(self) -> Bool { self is :offer(_, _, _) | :heartbeat(_) }

// `backers` says, for each member, whether it has promised or accepted.
pub type Role =
  | follower
  | candidate(backers: List<Bool>, latest_vote: Vote?)
  | idle_leader
  | offering_leader(backers: List<Bool>, cut: Cut)

// Everything but `role` survives a crash.
pub type Member {
  pub readonly id: VoterId,
  pub readonly group_size: GroupSize,
  pub readonly history: History,
  // The highest ballot that it has seen. Unless it's a follower, this is its own.
  pub readonly promised: Ballot = Ballot { round: 0, owner: 0 },
  pub readonly vote: Vote? = none,
  pub readonly role: Role = :follower,
}

pub fn Member.new(id: VoterId, group_size: GroupSize) -> Member {
  Member { id, group_size, history: History() }
}

pub fn Member.next_number(self) -> Size { @history.cuts.size }

pub fn Member.step_down(edit self) {
  claim keeps_rules(old self, self)

  @role = :follower
}

pub fn Member.campaign(edit self) {
  claim keeps_rules(old self, self)

  @promised = Ballot { round: @promised.round + 1, owner: @id }
  @role = :candidate(@no_backers(), none)
}

// Campaigns with a ballot above the rival's. A campaign begins one round past the highest ballot
// that the member has seen, so it first has to notice that one. The rival is sent no promise.
pub fn Member.outbid(edit self, rival: Ballot) {
  @notice(rival)
  @campaign()
}

pub fn Member.propose(edit self, cut: Cut) {
  require @role is :idle_leader
  claim keeps_rules(old self, self)

  @role = :offering_leader(@no_backers(), cut)
}

// What it has to keep telling every member, including itself.
pub fn Member.announcement(self) -> Message? {
  claim if result is some(message) { is_said_by(message, self) }

  match @role {
    :follower => none
    :candidate(_, _) => :prepare(@promised)
    :idle_leader => :heartbeat(@promised)
    :offering_leader(_, cut) => :offer(@promised, @next_number(), cut)
  }
}

// Gives way to a higher ballot.
pub fn Member.notice(edit self, ballot: Ballot) {
  claim keeps_rules(old self, self)

  if @promised.is_below(ballot) {
    @promised = ballot
    @role = :follower
  }
}

// It has a place for this member's backing, and could commit the cut that it's offering.
pub spec fn Member.can_count(self, from: VoterId) -> Bool {
  match @role {
    :candidate(backers, _) => from < backers.size
    :offering_leader(backers, cut) => from < backers.size and cut.extends(@history.latest())
    :follower | :idle_leader => true
  }
}

// Returns the reply, if there is one.
pub fn Member.receive(edit self, from: VoterId, message: Message) -> Message? {
  proved require @can_count(from)
  claim never panics
  claim every ledger: Ledger {
    if ledger.is_sound() and ledger.describes(old self) and ledger.bears_out(from, message) {
      ledger.allows(old self, self) and ledger.repeats_an_offer(self)
    }
  }

  claim if result is some(reply) { is_said_by(reply, self) }

  // It never turns down an offer because of what's in the cut.
  claim if message is :offer(ballot, number, _) and (old self).is_open_to(ballot, number) {
    result == :accept(ballot, number)
  }

  claim if message is :accept(ballot, number) { @has_counted(old self, from, ballot, number) }

  if message.ballot().is_below(@promised) { return none }
  @notice(message.ballot())

  match message {
    :prepare(ballot) => return :promise(ballot, @next_number(), @vote)
    :promise(_, number, vote) => @count_promise(from, number, vote)
    :offer(ballot, number, cut) => if number == @next_number() {
      @vote = Vote { ballot, cut }
      return :accept(ballot, number)
    }
    :accept(_, number) => @count_acceptance(from, number)
    :heartbeat(_) => {}
  }

  none
}

pub spec fn Member.is_open_to(self, ballot: Ballot, number: Size) -> Bool {
  not ballot.is_below(@promised) and number == @next_number()
}

// A leader counts each acceptance of its offer, and commits the cut as soon as it has a majority.
pub spec fn Member.has_counted(
  self,
  earlier: Member,
  from: VoterId,
  ballot: Ballot,
  number: Size,
) -> Bool {
  :offering_leader(earlier_backers, cut) = earlier.role else return true
  if ballot != earlier.promised or number != earlier.next_number() { return true }
  if from >= earlier_backers.size { return true }

  backers = earlier_backers.with_item_at(from, true)
  if 2 * backers.count(backs => backs) > backers.size {
    @history.cuts == earlier.history.cuts + [cut] and @role is :idle_leader
  } else {
    @role is :offering_leader(counted, offered) and counted == backers and offered == cut
  }
}

// Takes in cuts that another member has committed.
pub fn Member.learn(edit self, first: Size, batch: [Cut]) {
  proved require @history.is_continued_by(first, batch)
  claim every ledger: Ledger {
    if ledger.is_sound()
        and ledger.describes(old self)
        and is_batch_of(ledger.committed, first, batch) {
      ledger.allows(old self, self) and ledger.repeats_an_offer(self)
    }
  }

  claim if first <= (old self).next_number() {
    @next_number() == max((old self).next_number(), first + batch.size)
  }

  number = @next_number()
  @history.learn(first, batch)
  if @next_number() > number { @leave_settled_cut() }
}

fn Member.count_promise(edit self, from: VoterId, number: Size, vote: Vote?) {
  claim self == Member { ..old self, role: @role }
  claim if old @role is :follower { @role is :follower }
  claim every ledger: Ledger {
    if ledger.is_sound()
        and ledger.describes(old self)
        and ledger.bears_out(from, :promise(@promised, number, vote)) {
      ledger.allows(old self, self) and ledger.repeats_an_offer(self)
    }
  }

  :candidate(earlier_backers, earlier_vote) = @role else return

  // A member that's ahead no longer has its vote on our next cut, so we have to catch up first.
  if number > @next_number() { return }

  backers = with_backer(earlier_backers, from)
  latest_vote = if number == @next_number() { later_of(earlier_vote, vote) } else { earlier_vote }
  prove every ledger: Ledger {
    if ledger.describes(self) and ledger.bears_out(from, :promise(@promised, number, vote)) {
      ledger.supports_role(:candidate(backers, latest_vote), @promised, @next_number())
    }
  }

  prove every ledger: Ledger {
    if ledger.is_sound()
        and is_majority(backers)
        and ledger.describes(self)
        and ledger.supports_role(:candidate(backers, latest_vote), @promised, @next_number()) {
      ledger.is_free_after(@next_number(), @promised)
        and if latest_vote is some(latest) {
          ledger.is_safe(@next_number(), @promised, latest.cut)
        } else {
          ledger.is_free_after(@next_number() - 1, @promised)
        }
    }
  } by {
    majority_elects(ledger, backers, latest_vote, @promised, @next_number())
  }

  @role = if not is_majority(backers) {
    :candidate(backers, latest_vote)
  } else if latest_vote is some(latest) {
    // An earlier leader may have committed this cut, so no other may take its place.
    :offering_leader(@no_backers(), latest.cut)
  } else {
    :idle_leader
  }
}

fn Member.count_acceptance(edit self, from: VoterId, number: Size) {
  claim if old @role is :follower { self == old self }
  claim @has_counted(old self, from, old @promised, number)
  claim every ledger: Ledger {
    if ledger.is_sound()
        and ledger.describes(old self)
        and ledger.has_voted(from, number, old @promised) {
      ledger.allows(old self, self) and ledger.repeats_an_offer(self)
    }
  }

  :offering_leader(earlier_backers, cut) = @role else return
  if number != @next_number() { return }

  backers = with_backer(earlier_backers, from)
  if is_majority(backers) {
    prove every ledger: Ledger {
      if ledger.describes(self) and ledger.has_voted(from, number, @promised) {
        ledger.is_chosen(number, cut)
      }
    } by {
      backers_win(ledger, backers, number, @promised)
    }

    @history.add(cut)  // allow(slow-guard): it's one pass over the shards for each cut
    @leave_settled_cut()
  } else {
    @role = :offering_leader(backers, cut)
  }
}

// Forgets the votes on a cut that's now in the history. Promises cover later cuts too, and stay.
fn Member.leave_settled_cut(edit self) {
  @vote = none
  match @role {
    :candidate(backers, _) => @role = :candidate(backers, none)
    :offering_leader(_, _) => @role = :idle_leader
    :follower | :idle_leader => {}
  }
}

fn Member.no_backers(self) -> List<Bool> { List.filled(@group_size, false) }

fn with_backer(take backers: List<Bool>, backer: VoterId) -> List<Bool> {
  backers[backer] = true
  backers
}

fn is_majority(backers: [Bool]) -> Bool { 2 * backers.count(backs => backs) > backers.size }

fn later_of(first: Vote?, second: Vote?) -> Vote? {
  a = first else return second
  b = second else return first
  if a.ballot.is_below(b.ballot) { second } else { first }
}
