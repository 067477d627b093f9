// The rules that each voter follows: when to seek the lead, what to propose, and whom to tell.
//
// A slow voter may stand on doubts that are long out of date, with a ballot above the leader's.
// Those who still hear the leader ignore that ballot, and the leader outbids it, since it may need
// the votes of those who have promised it.
import ./consensus { Ballot, Member }
import ./messages { Envelope, Layout, Message, Node, ReplicaId, VoterId, batch_size }
import ./proofs/ledger { Ledger, is_from_voter, keeps_rules }
import ./proofs/storage { has_fair_offer }
import ./reports { Reports, supersedes }

// How many ticks a follower waits to hear from the leader, at first.
const first_patience = 10

// Only the member's durable part and the mandate survive a crash.
pub type Voter {
  pub readonly member: Member,
  pub readonly reports: Reports,
  pub readonly patience: Size = first_patience,
  // The highest ballot that it knows to have won an election.
  mandate: Ballot? = none,
  // It's still hearing from that ballot's owner, which may be itself, and has promised it.
  is_loyal: Bool = false,
  ticks_to_wait: Size = 0,
  // The voters that have said that they can't hear the leader either.
  doubters: Set<VoterId> = Set(),
  peer_to_ask: Size = 0,
}
  claim @peer_to_ask < @member.group_size and @patience > 0
  claim if @mandate is some(ballot) { not @member.promised.is_below(ballot) }

pub fn Voter.new(id: VoterId, layout: Layout) -> Voter {
  Voter { member: Member(id, layout.voters), reports: Reports(layout.replicas) }
}

pub fn Voter.restart(edit self) {
  claim keeps_rules(old @member, @member)

  @member.step_down()
  self = Voter { member: @member, reports: Reports(@reports.replicas), mandate: @mandate }

  // The leader may be working still, so it gets a whole wait in which to be heard.
  if @mandate is some(ballot) and ballot.owner != @member.id { @note_winner(ballot) }
}

pub fn Voter.tick(edit self) -> List<Envelope> {
  claim keeps_rules(old @member, @member)
  claim every ledger: Ledger {
    if ledger.describes(old @member) { has_fair_offer(ledger, self) }
  }

  claim identical(@reports, old @reports) and @member.history == old @member.history
  claim every envelope in result { @is_peer(envelope.to) }
  claim every envelope in result { is_from_voter(envelope, @member) }

  // A leader that's free offers the planned cut at once, whichever shards it leaves behind.
  claim if old @member.role is :idle_leader {
    if @reports.next_cut(@member.history.latest()) returns planned {
      if planned == @member.history.latest() {
        @member.role is :idle_leader
      } else {
        @member.role is :offering_leader(_, cut) and cut == planned
      }
    }
  }

  // It stays with its leader until the whole of its wait has passed.
  claim if (old self).leader() is some(leader) and old @ticks_to_wait > 1 {
    @leader() == leader and @ticks_to_wait == old @ticks_to_wait - 1
  }

  // It keeps making its offer to every voter.
  claim if old @member.role is :offering_leader(_, _) { @member == old @member }
  claim if @member.role is :offering_leader(_, cut) {
    every peer in 0..@member.group_size {
      result.has(Envelope {
        from: :voter(@member.id),
        to: :voter(peer),
        message: :consensus(:offer(@member.promised, @member.next_number(), cut)),
      })
    }
  }

  if @ticks_to_wait > 0 { @ticks_to_wait -= 1 }
  if @ticks_to_wait == 0 { @is_loyal = false }
  if @member.role is :idle_leader { @propose_if_advanced() }

  var sent: List<Envelope> = [@address(:voter(@peer_to_ask), :fetch_cuts(@member.next_number()))]
  @peer_to_ask = (@peer_to_ask + 1) % @member.group_size
  if @member.announcement() is some(announcement) {
    sent.append(@to_every_voter(:consensus(announcement)))
  } else if @misses_leader() {
    sent.append(@to_every_voter(:leader_is_silent(@member.promised)))
  }

  // A leader that's outbidding a rival still has to be heard, however long that takes.
  if @member.role is :candidate(_, _) and @is_loyal and @mandate is some(ballot) {
    sent.append(@to_every_voter(:consensus(:heartbeat(ballot))))
  }

  sent
}

pub fn Voter.receive(edit self, from: Node, message: Message) -> List<Envelope> {
  proved require if from is :voter(peer) { @member.can_count(peer) }
  proved require if message is :cuts(first, batch) { @member.history.is_continued_by(first, batch) }

  claim never panics except [Reports.note, Member.campaign, Voter.count_doubter]
  claim every envelope in result { envelope.to == from or @is_peer(envelope.to) }
  claim every ledger: Ledger {
    if ledger.is_sound() and ledger.describes(old @member) and ledger.vouches_for(from, message) {
      ledger.allows(old @member, @member) and ledger.repeats_an_offer(@member)
    }
  }

  claim every envelope in result { is_from_voter(envelope, @member) }
  claim @reports.replicas == old @reports.replicas
  claim every id: ReplicaId {
    @reports.latest(id) == (old @reports).latest(id)
      or (from == :replica(id) and message == :report(@reports.latest(id)))
  }

  // It notes each report, and does its part in each vote, whatever any other shard is doing.
  claim match (from, message) {
    (:replica(id), :report(report)) =>
      @reports.latest(id) == report or not supersedes(report, (old @reports).latest(id))
    (:voter(_), :consensus(:offer(ballot, number, _))) => result.has(Envelope {
      from: :voter(@member.id),
      to: from,
      message: :consensus(:accept(ballot, number)),
    }) or not (old @member).is_open_to(ballot, number)
    (:voter(peer), :consensus(:accept(ballot, number))) =>
      @member.has_counted(old @member, peer, ballot, number)
    else => true
  }

  // Hearing from a leader begins a whole wait, unless it has promised a higher ballot.
  claim if from is :voter(_)
      and message is :consensus(:heartbeat(ballot) | :offer(ballot, _, _))
      and not ballot.is_below(old @member.promised) {
    @leader() == ballot.owner and @ticks_to_wait == @patience
  }

  // Until that ends, only the winner of a later election takes it from that leader.
  claim if (old self).leader() is some(leader) and not (old self).learns_of_winner(message) {
    @leader() == leader and (@ticks_to_wait == old @ticks_to_wait or @ticks_to_wait == @patience)
  }

  // A leader doesn't give way to a rival who hasn't won, and stays above that rival's ballot.
  claim if from is :voter(_)
      and message is :consensus(:prepare(ballot)) | :leader_is_silent(ballot)
      and ballot.owner != @member.id
      and (old self).leader() == @member.id
      and old @member.role is not :follower {
    @member.role is not :follower and ballot.is_below(@member.promised)
  }

  // Nothing but a leader, or a ballot that's new to it, puts off an election.
  claim @ticks_to_wait == old @ticks_to_wait
    or message is :consensus(:heartbeat(_) | :offer(_, _, _))
    or (old @member.promised).is_below(@member.promised)

  // No shard's report disturbs an election or a vote.
  claim if message is :report(_) { @member == old @member }

  // However far behind a node is, it's sent the very next cuts, as many as fit in a batch.
  claim if message is :fetch_cuts(first) and first < @member.next_number() {
    result.size == 1
      and result[0].to == from
      and result[0].message is :cuts(start, batch)
      and start == first
      and batch.size == min(@member.next_number() - first, batch_size)
  }

  claim if message is :cuts(first, batch) and first <= (old @member).next_number() {
    @member.next_number() == max((old @member).next_number(), first + batch.size)
  }

  match (from, message) {
    (:replica(id), :report(report)) => @reports.note(id, report)
    (_, :fetch_cuts(first)) => if first < @member.next_number() {
      return [@address(from, @cuts_from(first))]
    }
    (_, :cuts(first, batch)) => @member.learn(first, batch)
    (:voter(peer), :consensus(inner)) => return @take_part(peer, inner)
    (_, :leader_is_silent(ballot)) => if @is_challenged_by(ballot) {
      @outbid_if_leading(ballot)
    } else {
      @member.notice(ballot)
      if @misses_leader() { return [@address(from, :silent_here_too(ballot))] }
    }
    (:voter(peer), :silent_here_too(ballot)) => @count_doubter(peer, ballot)
    else => {}  // No node sends a voter anything else.
  }

  []
}

pub spec fn Voter.is_peer(self, node: Node) -> Bool {
  node is :voter(id) and id < @member.group_size
}

// The winner that it has promised and is still hearing from, which may be itself.
spec fn Voter.leader(self) -> VoterId? {
  ballot = try @mandate
  if @is_loyal and @ticks_to_wait > 0 and ballot.owner == @member.promised.owner {
    ballot.owner
  } else {
    none
  }
}

// The message is from another leader, who has won a later election than any that it knew of.
spec fn Voter.learns_of_winner(self, message: Message) -> Bool {
  message is :consensus(:heartbeat(ballot) | :offer(ballot, _, _))
    and @mandate is some(known)
    and known.is_below(ballot)
    and ballot.owner != known.owner
}

fn Voter.propose_if_advanced(edit self) {
  cut = @reports.next_cut(@member.history.latest())
  if cut != @member.history.latest() { @member.propose(cut) }
}

fn Voter.take_part(edit self, peer: VoterId, message: consensus.Message) -> List<Envelope> {
  proved require @member.can_count(peer)

  ballot = message.ballot()
  if not message.is_from_leader() and @is_challenged_by(ballot) {
    @outbid_if_leading(ballot)
    return []
  }

  (number, promised) = (@member.next_number(), @member.promised)
  reply = @member.receive(peer, message)
  if message.is_from_leader() {
    @note_winner(ballot)
  } else if @member.promised != promised {
    // A candidate gets just one wait, so a majority that's quicker needn't wait for a slow one.
    @wait_again()
  }

  if reply is some(answer) { return [@address(:voter(peer), :consensus(answer))] }

  // The others can't vote on the next cut until they have the one that was just committed.
  if @member.next_number() > number { @to_every_voter(@cuts_from(number)) } else { [] }
}

// This ballot would take the voter from a leader that it's still hearing from.
fn Voter.is_challenged_by(self, ballot: Ballot) -> Bool {
  @is_loyal and @member.promised.is_below(ballot) and ballot.owner != @member.promised.owner
}

fn Voter.outbid_if_leading(edit self, rival: Ballot) {
  if @member.promised.owner != @member.id { return }
  @member.notice(rival)
  @member.campaign()
}

fn Voter.note_winner(edit self, ballot: Ballot) {
  proved require not @member.promised.is_below(ballot)

  if @mandate is some(known) and ballot.is_below(known) { return }

  // It gives way to a new leader even if its own ballot is higher. Otherwise two leaders could
  // outbid each other for ever.
  if @mandate != ballot and ballot.owner != @member.id { @member.step_down() }
  @mandate = ballot
  @is_loyal = ballot.owner == @member.promised.owner
  if @is_loyal { @wait_again() }
}

fn Voter.wait_again(edit self) {
  @ticks_to_wait = @patience
  @doubters.clear()
}

fn Voter.misses_leader(self) -> Bool { @member.role is :follower and @ticks_to_wait == 0 }

// A voter seeks the lead only if a majority miss the leader. Otherwise one that's slow or cut off
// would keep taking over from one that works.
fn Voter.count_doubter(edit self, peer: VoterId, ballot: Ballot) {
  if not @misses_leader() or ballot != @member.promised { return }
  @doubters.add(peer)
  if 2 * @doubters.size <= @member.group_size { return }

  @member.campaign()
  @doubters.clear()
  @patience += first_patience  // On a bad network, this ends a run of elections.
}

fn Voter.cuts_from(self, first: Size) -> Message {
  :cuts(first, @member.history.cuts[first..].first_items(batch_size))
}

fn Voter.to_every_voter(self, message: Message) -> List<Envelope> {
  List.filled_by(@member.group_size, peer => @address(:voter(peer), message))
}

fn Voter.address(self, to: Node, take message: Message) -> Envelope {
  Envelope { from: :voter(@member.id), to, message }
}
