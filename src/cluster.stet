// All the nodes, and the messages in flight between them.
//
// Whoever drives a cluster chooses which node ticks and which message arrives, how often, or never.
// It can't forge a message or reach into a node.
import ./cuts { ShardId }
import ./history { History, Source }
import ./messages { Envelope, Layout, Node, ReplicaId, VoterId }
import ./replica { Replica }
import ./voter { Voter }

// Messages are numbered from 0, in the order that they were sent.
pub type MessageId = Size

pub type Cluster {
  pub readonly layout: Layout,
  pub readonly voters: List<Voter>,
  pub readonly shards: List<List<Replica>> = [],
  pub readonly in_flight: Map<MessageId, Envelope> = Map(),
  pub readonly sent_count: Size = 0,
}

pub fn Cluster.new(layout: Layout) -> Cluster {
  Cluster { layout, voters: List.filled_by(layout.voters, id => Voter(id, layout)) }
}

pub fn Cluster.nodes(self) -> List<Node> {
  var nodes = List.filled_by(@voters.size, id => Node.voter(id))
  for shard in @shards {
    for replica in shard { nodes.push(:replica(replica.id)) }
  }

  nodes
}

pub fn Cluster.history_of(self, node: Node) -> read History {
  match node {
    :voter(id) => @voters[id].member.history
    :replica(id) => @shards[id.shard][id.index].history
  }
}

pub fn Cluster.record(self, source: Source) -> Str { @shards[source.shard][0].log[source.offset] }

// Nobody else is told. The voters hear of the shard when its replicas report.
pub fn Cluster.add_shard(edit self) {
  shard = @shards.size
  @shards.push(
    List.filled_by(@layout.replicas, index => Replica(ReplicaId { shard, index }, @layout))
  )
}

// Returns the record's offset, or none if the shard has stopped taking records.
pub fn Cluster.append(edit self, shard: ShardId, record: Str) -> Size? {
  @shards[shard][0].append(record)
}

pub fn Cluster.seal(edit self, shard: ShardId) { @shards[shard][0].seal() }

pub fn Cluster.restart_voter(edit self, id: VoterId) { @voters[id].restart() }

pub fn Cluster.tick(edit self, node: Node) {
  sent = match node {
    :voter(id) => @voters[id].tick()
    :replica(id) => @shards[id.shard][id.index].tick()
  }

  @post(sent)
}

// The message stays in flight, and may be delivered again, until it's discarded.
pub fn Cluster.deliver(edit self, message_id: MessageId) {
  envelope = @in_flight[message_id]
  sent = match envelope.to {
    :voter(id) => @voters[id].receive(envelope.from, envelope.message)
    :replica(id) => @shards[id.shard][id.index].receive(envelope.from, envelope.message)
  }

  @post(sent)
}

pub fn Cluster.discard(edit self, message_id: MessageId) { _ = @in_flight.swap_remove(message_id) }

fn Cluster.post(edit self, take sent: List<Envelope>) {
  for envelope in take sent {
    @in_flight[@sent_count] = envelope
    @sent_count += 1
  }
}
