// All the nodes, and the messages in flight between them.
//
// Whoever drives a cluster chooses which node ticks and which message arrives, how often, or never.
// It can't forge a message or reach into a node.
import ./cuts { ShardId }
import ./history { History, Source }
import ./messages { Envelope, Layout, Node, ReplicaId, VoterId }
import ./proofs/ledger { Ledger, voter_step }
import ./proofs/storage {
  committed_cuts_are_held, growth_keeps_truth, is_held, is_true_report, offer_is_held,
  offers_are_held, reports_are_true,
}
import ./replica { Replica }
import ./voter { Voter }

// Messages are numbered from 0, in the order that they were sent.
pub type MessageId = Size

pub type Cluster {
  pub readonly layout: Layout,
  pub readonly voters: List<Voter>,
  pub readonly shards: List<List<Replica>> = [],
  pub readonly in_flight: Map<MessageId, Envelope> = Map(),
  pub readonly sent_count: Size = 0,
  ledger: ProofOnly<Ledger>,
}
  claim @ledger.is_sound() and @ledger.describes_voters(@voters)
  claim every shard in @shards {
    every replica in shard { replica.history.cuts.is_prefix_of(@ledger.committed) }
  }
  claim every _, envelope in @in_flight { @ledger.vouches_for(envelope.from, envelope.message) }
  claim every shard, replicas in @shards {
    replicas.size == @layout.replicas
      and every index, replica in replicas { replica.id == ReplicaId { shard, index } }
  }
  claim every voter in @voters {
    voter.reports.replicas == @layout.replicas and reports_are_true(voter, @shards)
  }
  claim every _, envelope in @in_flight { is_true_report(envelope, @shards) }
  claim offers_are_held(@ledger, @shards, @layout.replicas)

pub fn Cluster.new(layout: Layout) -> Cluster {
  voters = List.filled_by(layout.voters, id => Voter(id, layout))
  Cluster { layout, ledger: proof_only(Ledger.blank(voters)), voters }
}

pub fn Cluster.nodes(self) -> List<Node> {
  var nodes = List.filled_by(@voters.size, id => Node.voter(id))
  for shard in @shards {
    for replica in shard { nodes.push(:replica(replica.id)) }
  }

  nodes
}

pub fn Cluster.history_of(self, node: Node) -> read History {
  match node {
    :voter(id) => @voters[id].member.history
    :replica(id) => @shards[id.shard][id.index].history
  }
}

pub fn Cluster.record(self, source: Source) -> Str { @shards[source.shard][0].log[source.offset] }

// Nobody else is told. The voters hear of the shard when its replicas report.
pub fn Cluster.add_shard(edit self) {
  shard = @shards.size
  @shards.push(
    List.filled_by(@layout.replicas, index => Replica(ReplicaId { shard, index }, @layout))
  )
  proof growth_keeps_truth(old @shards, @shards)
}

// Returns the record's offset, or none if the shard has stopped taking records.
pub fn Cluster.append(edit self, shard: ShardId, record: Str) -> Size? {
  offset = @shards[shard][0].append(record)
  proof growth_keeps_truth(old @shards, @shards)
  offset
}

pub fn Cluster.seal(edit self, shard: ShardId) {
  @shards[shard][0].seal()
  proof growth_keeps_truth(old @shards, @shards)
}

pub fn Cluster.restart_voter(edit self, id: VoterId) {
  @voters[id].restart()
  proof voter_step(@ledger, old @voters, id, @voters[id], [])
  proof offer_is_held(@ledger, @voters[id], @shards)
  @ledger = proof_only(@ledger.noting(@voters[id].member))
}

pub fn Cluster.tick(edit self, node: Node) {
  match node {
    :voter(id) => @tick_voter(id)
    :replica(id) => @tick_replica(id)
  }
}

// The message stays in flight, and may be delivered again, until it's discarded.
pub fn Cluster.deliver(edit self, message_id: MessageId) {
  match @in_flight[message_id].to {
    :voter(id) => @deliver_to_voter(id, message_id)
    :replica(id) => @deliver_to_replica(id, message_id)
  }
}

pub fn Cluster.discard(edit self, message_id: MessageId) { _ = @in_flight.swap_remove(message_id) }

fn Cluster.tick_voter(edit self, id: VoterId) {
  sent = @voters[id].tick()
  proof voter_step(@ledger, old @voters, id, @voters[id], sent)
  proof offer_is_held(@ledger, @voters[id], @shards)
  @ledger = proof_only(@ledger.noting(@voters[id].member))
  post(edit @in_flight, edit @sent_count, sent)
}

fn Cluster.deliver_to_voter(edit self, id: VoterId, message_id: MessageId) {
  envelope = @in_flight[message_id]
  sent = @voters[id].receive(envelope.from, envelope.message)
  proof voter_step(@ledger, old @voters, id, @voters[id], sent)
  proof offer_is_held(@ledger, @voters[id], @shards)
  @ledger = proof_only(@ledger.noting(@voters[id].member))
  post(edit @in_flight, edit @sent_count, sent)
}

fn Cluster.tick_replica(edit self, id: ReplicaId) {
  sent = @shards[id.shard][id.index].tick()
  proof growth_keeps_truth(old @shards, @shards)
  post(edit @in_flight, edit @sent_count, sent)
}

fn Cluster.deliver_to_replica(edit self, id: ReplicaId, message_id: MessageId) {
  envelope = @in_flight[message_id]
  sent = @shards[id.shard][id.index].receive(envelope.from, envelope.message)
  proof growth_keeps_truth(old @shards, @shards)
  post(edit @in_flight, edit @sent_count, sent)
}

fn post(
  edit in_flight: Map<MessageId, Envelope>,
  edit sent_count: Size,
  take sent: List<Envelope>,
) {
  claim every id, envelope in in_flight {
    (old in_flight).get(id) == envelope or (old sent).has(envelope)
  }

  for envelope in take sent {
    in_flight[sent_count] = envelope
    sent_count += 1
  }
}

// Everyone sees the same feed. No two nodes ever hold different cuts under one number.
pub proof fn nodes_agree(cluster: Cluster, one: Node, other: Node) {
  require cluster.has(one), cluster.has(other)
  claim cluster.history_of(one).cuts.is_prefix_of(cluster.history_of(other).cuts)
    or cluster.history_of(other).cuts.is_prefix_of(cluster.history_of(one).cuts)
}

// No cut at any node goes past the log of any replica. If it retires a shard, every replica of that
// shard has stopped at exactly that length, so no record is left behind.
pub proof fn cuts_are_held(cluster: Cluster, node: Node, id: ReplicaId) {
  require cluster.has(node), cluster.has(:replica(id))

  spec replica = cluster.shards[id.shard][id.index]
  claim every cut in cluster.history_of(node).cuts {
    cut.length(id.shard) <= replica.log.size
      and (not cut.mark(id.shard).is_final
        or (replica.is_sealed and cut.length(id.shard) == replica.log.size))
  }

  committed_cuts_are_held(cluster.ledger, cluster.shards, cluster.layout.replicas)
  prove every cut in cluster.history_of(node).cuts {
    is_held(cut, cluster.shards, cluster.layout.replicas)
  }
}

pub spec fn Cluster.has(self, node: Node) -> Bool {
  match node {
    :voter(id) => id < @voters.size
    :replica(id) => id.shard < @shards.size and id.index < @shards[id.shard].size
  }
}
