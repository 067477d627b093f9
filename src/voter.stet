// The rules that each voter follows: when to seek the lead, what to propose, and whom to tell.
//
// A slow voter may stand on doubts that are long out of date, with a ballot above the leader's.
// Those who still hear the leader ignore that ballot, and the leader outbids it, since it may need
// the votes of those who have promised it.
import ./allegiance { Allegiance }
import ./consensus { Ballot, Member }
import ./messages { Envelope, Layout, Message, Node, ReplicaId, VoterId, batch_size }
import ./proofs/ledger { Ledger, is_from_voter, keeps_rules }
import ./proofs/storage { has_fair_offer }
import ./reports { Reports, supersedes }

// Only the member's durable part and the mandate survive a crash.
pub type Voter {
  pub readonly member: Member,
  pub readonly reports: Reports,
  pub readonly allegiance: Allegiance = Allegiance(),
  // The voters that have said that they can't hear the leader either.
  doubters: Set<VoterId> = Set(),
  peer_to_ask: Size = 0,
}
  claim @peer_to_ask < @member.group_size
  claim if @allegiance.mandate is some(ballot) { not @member.promised.is_below(ballot) }
  // It follows only a leader that has its promise.
  claim if @allegiance.leader is some(leader) { leader == @member.promised.owner }

pub fn Voter.new(id: VoterId, layout: Layout) -> Voter {
  Voter { member: Member(id, layout.voters), reports: Reports(layout.replicas) }
}

pub fn Voter.restart(edit self) {
  claim keeps_rules(old @member, @member)

  @member.step_down()
  self = Voter {
    member: @member,
    reports: Reports(@reports.replicas),
    allegiance: Allegiance(@allegiance.mandate),
  }

  // The leader may be working still, so it gets a whole wait in which to be heard.
  if @allegiance.mandate is some(ballot) and ballot.owner != @member.id { @note_winner(ballot) }
}

pub fn Voter.tick(edit self) -> List<Envelope> {
  claim keeps_rules(old @member, @member)
  claim every ledger: Ledger {
    if ledger.describes(old @member) { has_fair_offer(ledger, self) }
  }

  claim identical(@reports, old @reports) and @member.history == old @member.history
  claim every envelope in result { @is_peer(envelope.to) }
  claim every envelope in result { is_from_voter(envelope, @member) }

  // A leader that's free offers the planned cut at once, whichever shards it leaves behind.
  claim if old @member.role is :idle_leader {
    if @reports.next_cut(@member.history.latest()) returns planned {
      if planned == @member.history.latest() {
        @member.role is :idle_leader
      } else {
        @member.role is :offering_leader(_, cut) and cut == planned
      }
    }
  }

  // It stays with its leader until the whole of its wait has passed.
  claim if (old self).leader() is some(leader) and old @allegiance.ticks_left > 1 {
    @leader() == leader and @allegiance.ticks_left == old @allegiance.ticks_left - 1
  }

  // It keeps making its offer to every voter.
  claim if old @member.role is :offering_leader(_, _) { @member == old @member }
  claim if @member.role is :offering_leader(_, cut) {
    every peer in 0..@member.group_size {
      result.has(Envelope {
        from: :voter(@member.id),
        to: :voter(peer),
        message: :consensus(:offer(@member.promised, @member.next_number(), cut)),
      })
    }
  }

  @allegiance.tick()
  if @member.role is :idle_leader { @propose_if_advanced() }

  var sent: List<Envelope> = [@address(:voter(@peer_to_ask), :fetch_cuts(@member.next_number()))]
  @peer_to_ask = (@peer_to_ask + 1) % @member.group_size
  if @member.announcement() is some(announcement) {
    sent.append(@to_every_voter(:consensus(announcement)))
  } else if @misses_leader() {
    sent.append(@to_every_voter(:leader_is_silent(@member.promised)))
  }

  // A leader that's outbidding a rival still has to be heard, however long that takes.
  if @member.role is :candidate(_, _) and @is_leading() and @allegiance.mandate is some(ballot) {
    sent.append(@to_every_voter(:consensus(:heartbeat(ballot))))
  }

  sent
}

pub fn Voter.receive(edit self, from: Node, message: Message) -> List<Envelope> {
  proved require if from is :voter(peer) { @member.can_count(peer) }
  proved require if message is :cuts(first, batch) { @member.history.is_continued_by(first, batch) }

  claim never panics except [Reports.note, Member.campaign, Allegiance.lengthen_wait]
  claim every envelope in result { envelope.to == from or @is_peer(envelope.to) }
  claim every ledger: Ledger {
    if ledger.is_sound() and ledger.describes(old @member) and ledger.vouches_for(from, message) {
      ledger.allows(old @member, @member) and ledger.repeats_an_offer(@member)
    }
  }

  claim every envelope in result { is_from_voter(envelope, @member) }
  claim @reports.replicas == old @reports.replicas
  claim every id: ReplicaId {
    @reports.latest(id) == (old @reports).latest(id)
      or (from == :replica(id) and message == :report(@reports.latest(id)))
  }

  // It notes each report, and does its part in each vote, whatever any other shard is doing.
  claim match (from, message) {
    (:replica(id), :report(report)) =>
      @reports.latest(id) == report or not supersedes(report, (old @reports).latest(id))
    (:voter(_), :consensus(:offer(ballot, number, _))) => result.has(Envelope {
      from: :voter(@member.id),
      to: from,
      message: :consensus(:accept(ballot, number)),
    }) or not (old @member).is_open_to(ballot, number)
    (:voter(peer), :consensus(:accept(ballot, number))) =>
      @member.has_counted(old @member, peer, ballot, number)
    else => true
  }

  // Hearing from a leader begins a whole wait, unless it has promised a higher ballot.
  claim if from is :voter(_)
      and message is :consensus(:heartbeat(ballot) | :offer(ballot, _, _))
      and not ballot.is_below(old @member.promised) {
    @leader() == ballot.owner and @allegiance.ticks_left == @allegiance.wait
  }

  // Until that ends, only the winner of a later election takes it from that leader.
  claim if (old self).leader() is some(leader) and not (old self).learns_of_winner(message) {
    @leader() == leader
      and (@allegiance.ticks_left == old @allegiance.ticks_left
        or @allegiance.ticks_left == @allegiance.wait)
  }

  // A leader doesn't give way to a rival who hasn't won, and stays above that rival's ballot.
  claim if from is :voter(_)
      and message is :consensus(:prepare(ballot)) | :leader_is_silent(ballot)
      and ballot.owner != @member.id
      and (old self).leader() == @member.id
      and old @member.role is not :follower {
    @member.role is not :follower and ballot.is_below(@member.promised)
  }

  // Nothing but a leader, or a ballot that's new to it, puts off an election.
  claim @allegiance.ticks_left == old @allegiance.ticks_left
    or message is :consensus(:heartbeat(_) | :offer(_, _, _))
    or (old @member.promised).is_below(@member.promised)

  // No shard's report disturbs an election or a vote.
  claim if message is :report(_) { @member == old @member }

  // However far behind a node is, it's sent the very next cuts, as many as fit in a batch.
  claim if message is :fetch_cuts(first) and first < @member.next_number() {
    result.size == 1
      and result[0].to == from
      and result[0].message is :cuts(start, batch)
      and start == first
      and batch.size == min(@member.next_number() - first, batch_size)
  }

  claim if message is :cuts(first, batch) and first <= (old @member).next_number() {
    @member.next_number() == max((old @member).next_number(), first + batch.size)
  }

  if @challenge_in(message) is some(rival) {
    if @is_leading() { @member.outbid(rival) }
    return []
  }

  match (from, message) {
    (:replica(id), :report(report)) => @reports.note(id, report)
    (_, :fetch_cuts(first)) => if first < @member.next_number() {
      return [@address(from, @cuts_from(first))]
    }
    (_, :cuts(first, batch)) => @member.learn(first, batch)
    (:voter(peer), :consensus(inner)) => return @take_part(peer, inner)
    (_, :leader_is_silent(ballot)) => {
      @member.notice(ballot)
      if @misses_leader() { return [@address(from, :silent_here_too(ballot))] }
    }
    (:voter(peer), :silent_here_too(ballot)) => @count_doubter(peer, ballot)
    else => {}  // No node sends a voter anything else.
  }

  []
}

pub spec fn Voter.is_peer(self, node: Node) -> Bool {
  node is :voter(id) and id < @member.group_size
}

// The winner that it has promised and is still hearing from, which may be itself.
spec fn Voter.leader(self) -> VoterId? {
  ballot = try @allegiance.mandate
  if @allegiance.leader is not none
      and @allegiance.ticks_left > 0
      and ballot.owner == @member.promised.owner {
    ballot.owner
  } else {
    none
  }
}

// The message is from another leader, who has won a later election than any that it knew of.
spec fn Voter.learns_of_winner(self, message: Message) -> Bool {
  message is :consensus(:heartbeat(ballot) | :offer(ballot, _, _))
    and @allegiance.mandate is some(known)
    and known.is_below(ballot)
    and ballot.owner != known.owner
}

fn Voter.propose_if_advanced(edit self) {
  cut = @reports.next_cut(@member.history.latest())
  if cut != @member.history.latest() { @member.propose(cut) }
}

fn Voter.take_part(edit self, peer: VoterId, message: consensus.Message) -> List<Envelope> {
  proved require @member.can_count(peer)
  proved require @challenge_in(:consensus(message)) is none

  if message.is_from_leader() { @note_winner(message.ballot()) }

  (number, promised) = (@member.next_number(), @member.promised)
  reply = @member.receive(peer, message)
  if @member.promised != promised {
    // A candidate gets just one wait, so a majority that's quicker needn't wait for a slow one.
    @allegiance.wait_again()
    @doubters.clear()
  }

  if reply is some(answer) { return [@address(:voter(peer), :consensus(answer))] }

  // The others can't vote on the next cut until they have the one that was just committed.
  if @member.next_number() > number { @to_every_voter(@cuts_from(number)) } else { [] }
}

// The ballot of a rival who hasn't won, if it would take this voter from the leader that it
// follows.
fn Voter.challenge_in(self, message: Message) -> Ballot? {
  rival = match message {
    :consensus(inner) if not inner.is_from_leader() => inner.ballot()
    :leader_is_silent(ballot) => ballot
    else => return none
  }

  leader = try @allegiance.leader
  if rival.owner != leader and @member.promised.is_below(rival) { rival } else { none }
}

// It has won an election, and still hears itself, though it may be outbidding a rival.
fn Voter.is_leading(self) -> Bool { @allegiance.leader == @member.id }

fn Voter.note_winner(edit self, ballot: Ballot) {
  if @allegiance.mandate is some(known) and ballot.is_below(known) { return }
  @member.notice(ballot)

  // It gives way to a new leader even if its own ballot is higher. Otherwise two leaders could
  // outbid each other for ever.
  if @allegiance.mandate != ballot and ballot.owner != @member.id { @member.step_down() }
  if ballot.owner == @member.promised.owner {
    @allegiance.follow(ballot)
    @doubters.clear()
  } else {
    @allegiance.withhold_from(ballot)
  }
}

fn Voter.misses_leader(self) -> Bool { @member.role is :follower and not @allegiance.is_waiting() }

// A voter seeks the lead only if a majority miss the leader. Otherwise one that's slow or cut off
// would keep taking over from one that works.
fn Voter.count_doubter(edit self, peer: VoterId, ballot: Ballot) {
  if not @misses_leader() or ballot != @member.promised { return }
  @doubters.add(peer)
  if 2 * @doubters.size <= @member.group_size { return }

  @member.campaign()
  @doubters.clear()
  @allegiance.lengthen_wait()  // On a bad network, this ends a run of elections.
}

fn Voter.cuts_from(self, first: Size) -> Message {
  :cuts(first, @member.history.cuts[first..].first_items(batch_size))
}

fn Voter.to_every_voter(self, message: Message) -> List<Envelope> {
  List.filled_by(@member.group_size, peer => @address(:voter(peer), message))
}

fn Voter.address(self, to: Node, take message: Message) -> Envelope {
  Envelope { from: :voter(@member.id), to, message }
}
