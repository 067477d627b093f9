// All the nodes, and the messages in flight between them.
//
// Whoever drives a cluster chooses which node ticks and which message arrives, how often, or never.
// It can't forge a message or reach into a node.
part proofs/guarantees

import ./batches { label_of }
import ./cuts { ShardId }
import ./history { History, Source, positions_are_permanent }
import ./messages { Envelope, Layout, Node, ReplicaId, VoterId, primary_index }
import ./proofs/bookkeeping { note_replica_step, note_voter_step }
import ./proofs/ledger { Ledger }
import ./proofs/lineage {
  Lineage, message_outlasts_replacement, replacement_keeps_lineage_sound, replies_tell_the_truth,
  start_alike,
}
import ./proofs/storage {
  committed_cuts_are_held, committed_cuts_continue, growth_keeps_truth, is_held, is_truthful,
  offers_are_held, offers_move_forward, reported_mark_is_held, reports_are_true,
}
import ./replica { Replica }
import ./reports
import ./voter { Voter }

// Messages are numbered from 0, in the order that they were sent.
pub type MessageId = Size

pub type Cluster {
  pub readonly layout: Layout,
  pub readonly voters: List<Voter>,
  pub readonly shards: List<List<Replica>> = [],
  pub readonly in_flight: Map<MessageId, Envelope> = Map(),
  pub readonly sent_count: Size = 0,
  ledger: ProofOnly<Ledger>,
  lineages: ProofOnly<List<Lineage>> = proof_only([]),
}
  // No step changes or drops a cut or a record, at any node that it doesn't replace.
  claim every method except [replace] { @continues(old self) }
  // Whatever is replaced, the records that have positions stay as they are.
  claim every method { @keeps_feed_of(old self) }
  // Only an arrival adds a record to a shard. No message does, however often it's delivered. The
  // last records may go, but only as a new primary fills.
  claim every method except [append] {
    every shard: ShardId {
      @stored(shard) == (old self).stored(shard)
        or ((old self).awaits_primary(shard)
          and not @awaits_primary(shard)
          and @stored(shard).is_prefix_of((old self).stored(shard)))
    }
  }
  // A shard stops taking records only when it's told to. A new primary may have to be told again.
  claim every method except [seal] {
    every shard: ShardId {
      @is_closed(shard) == (old self).is_closed(shard)
        or ((old self).awaits_primary(shard) and not @is_closed(shard))
    }
  }
  // The rest hold between steps, and proofs/guarantees.stet draws the conclusions from them.
  claim every shard, replicas in @shards {
    replicas.size == @layout.replicas and every index, replica in replicas {
      replica.id == ReplicaId { shard, index } and replica.layout == @layout
    }
  }
  claim @voters.size == @layout.voters
    and every voter in @voters { voter.member.group_size == @layout.voters }
  // Every message is between nodes that exist.
  claim every _, envelope in @in_flight {
    @layout.includes(envelope.from, @shards.size) and @layout.includes(envelope.to, @shards.size)
  }
  // Every node and message agrees with the ledger.
  claim @ledger.is_sound() and @ledger.describes_voters(@voters)
  claim every shard in @shards {
    every replica in shard { replica.history.cuts.is_prefix_of(@ledger.committed) }
  }
  claim every _, envelope in @in_flight { @ledger.vouches_for(envelope.from, envelope.message) }
  // Every replica agrees with its shard's lineage.
  claim @lineages.size == @shards.size and every shard, lineage in @lineages {
    lineage.is_sound() and lineage.replicas == @shards[shard]
  }
  // No message or offer goes past what the replicas have held, and no offer goes backward.
  claim every _, envelope in @in_flight { is_truthful(envelope, @lineages) }
  claim every voter in @voters {
    voter.reports.replicas == @layout.replicas and reports_are_true(voter, @lineages)
  }
  claim offers_are_held(@ledger, @lineages)
  claim offers_move_forward(@ledger)

// No node has gone, none has changed or dropped a cut or a record, and a sealed log stays as it is.
pub spec fn Cluster.continues(self, earlier: Cluster) -> Bool {
  @voters.size == earlier.voters.size
    and @shards.size >= earlier.shards.size
    and (every id, voter in earlier.voters {
      voter.member.history.cuts.is_prefix_of(@voters[id].member.history.cuts)
    })
    and every shard, replicas in earlier.shards {
      @shards[shard].size == replicas.size and every index, replica in replicas {
        replica.log.is_prefix_of(@shards[shard][index].log)
          and @shards[shard][index].mark().extends(replica.mark())
          and replica.history.cuts.is_prefix_of(@shards[shard][index].history.cuts)
      }
    }
}

// No record that any node's cut includes has changed or gone.
pub spec fn Cluster.keeps_feed_of(self, earlier: Cluster) -> Bool {
  earlier.ledger.committed.is_prefix_of(@ledger.committed)
    and every cut in earlier.ledger.committed {
      every shard: ShardId {
        start_alike(earlier.stored(shard), @stored(shard), cut.length(shard))
      }
    }
}

// The log of a shard's primary, or while that's filling, of the last one that had filled.
pub spec fn Cluster.stored(self, shard: ShardId) -> [Text] {
  if shard < @lineages.size { @lineages[shard].now.source.log } else { [] }
}

pub spec fn Cluster.is_closed(self, shard: ShardId) -> Bool {
  shard < @lineages.size and @lineages[shard].now.source.is_sealed
}

pub spec fn Cluster.awaits_primary(self, shard: ShardId) -> Bool {
  shard < @shards.size and @shards[shard][primary_index].is_filling
}

pub spec fn Cluster.stores_same_as(self, earlier: Cluster) -> Bool {
  every shard: ShardId { @stored(shard) == earlier.stored(shard) }
}

// Just one record is new, at the end of this shard alone.
pub spec fn Cluster.stores_one_more(self, earlier: Cluster, shard: ShardId, record: Text) -> Bool {
  @stored(shard) == earlier.stored(shard) + [record]
    and every other: ShardId { other == shard or @stored(other) == earlier.stored(other) }
}

pub fn Cluster.new(layout: Layout) -> Cluster {
  claim result.shards.is_empty()

  voters = List.filled_by(layout.voters, id => Voter(id, layout))
  Cluster { layout, ledger: proof_only(Ledger.blank(voters)), voters }
}

pub fn Cluster.nodes(self) -> List<Node> {
  var nodes = List.filled_by(@voters.size, id => Node.voter(id))
  for shard in @shards {
    for replica in shard { nodes.push(:replica(replica.id)) }
  }

  nodes
}

pub fn Cluster.has(self, node: Node) -> Bool {
  match node {
    :voter(id) => id < @voters.size
    :replica(id) => id.shard < @shards.size and id.index < @shards[id.shard].size
  }
}

pub fn Cluster.is_filling(self, node: Node) -> Bool {
  node is :replica(id) and @shards[id.shard][id.index].is_filling
}

pub fn Cluster.history_of(self, node: Node) -> read History {
  require @has(node)
  claim never panics

  match node {
    :voter(id) => @voters[id].member.history
    :replica(id) => @shards[id.shard][id.index].history
  }
}

// A replica that's filling may lack it, but all that have an offset have the same record there.
pub fn Cluster.record(self, source: Source) -> Str {
  claim result == @stored(source.shard)[source.offset]

  holder = @shards[source.shard].first_where(replica => source.offset < replica.log.size)
    else panic("some replica holds the record")
  holder.log[source.offset]
}

// Nobody else is told. The voters hear of the shard when its replicas report.
pub fn Cluster.add_shard(edit self) {
  shard = @shards.size
  @shards.push(
    List.filled_by(@layout.replicas, index => Replica(ReplicaId { shard, index }, @layout))
  )
  @lineages = proof_only(@lineages + [Lineage.blank(@shards[shard], @shards[shard][primary_index])])
  proof growth_keeps_truth(old @lineages, @lineages)
  proof committed_cuts_are_held(@ledger, old @lineages)
}

// Returns the record's offset, or none if the primary is filling or has stopped taking records.
pub fn Cluster.append(edit self, shard: ShardId, record: Str) -> Size? {
  claim (result is none)
    == old (@shards[shard][primary_index].is_sealed or @shards[shard][primary_index].is_filling)
  claim if result is some(offset) { @record(Source { shard, offset }) == record }
  claim if result is some(offset) {
    offset == (old self).stored(shard).size and @stores_one_more(old self, shard, record)
  } else {
    @stores_same_as(old self)
  }

  offset = @shards[shard][primary_index].append(record)
  note_replica_step(edit @lineages, @ledger, @shards[shard][primary_index])
  offset
}

// This does nothing while the primary is filling.
pub fn Cluster.seal(edit self, shard: ShardId) {
  claim every other: ShardId {
    @is_closed(other)
      == ((other == shard and not @awaits_primary(shard)) or (old self).is_closed(other))
  }

  @shards[shard][primary_index].seal()
  note_replica_step(edit @lineages, @ledger, @shards[shard][primary_index])
}

// Puts an empty newcomer in a replica's place. The messages that are on their way to the old
// machine go with it. Returns false, and changes nothing, if that might destroy the last copy of a
// record.
pub fn Cluster.replace(edit self, id: ReplicaId) -> Bool {
  require @has(:replica(id))
  claim result
    == any index, other in old @shards[id.shard] { index != id.index and not other.is_filling }
  claim result or identical(self, old self)

  // Every other node stays as it was.
  claim identical(@voters, old @voters) and @shards.size == old @shards.size
  claim every shard, replicas in @shards {
    every index, replica in replicas {
      if result and replica.id == id {
        replica.is_filling and replica.log.is_empty()
      } else {
        replica == (old @shards)[shard][index]
      }
    }
  }

  if @shards[id.shard].all(other => other.id == id or other.is_filling) { return false }

  epoch = @shards[id.shard][primary_index].epoch + Int(id.is_primary())
  newcomer = Replica.newcomer(id, @layout, epoch)
  spec lineage = @lineages[id.shard]
  proof committed_cuts_are_held(@ledger, @lineages)
  proof replacement_keeps_lineage_sound(lineage, newcomer)
  @lineages = proof_only(@lineages.with_item_at(id.shard, lineage.replacing(newcomer)))
  @shards[id.shard][id.index] = newcomer
  @in_flight.retain((_, envelope) => envelope.to != :replica(id))
  proof growth_keeps_truth(old @lineages, @lineages)
  prove every _, envelope in @in_flight { is_truthful(envelope, @lineages) } by {
    if envelope.to is :replica(to) and to.shard == id.shard {
      message_outlasts_replacement(
        lineage,
        @shards[id.shard][id.index],
        envelope.from,
        to,
        envelope.message,
      )
    }
  }

  true
}

pub fn Cluster.restart_voter(edit self, id: VoterId) {
  @voters[id].restart()
  note_voter_step(edit @ledger, @lineages, proof_only(old @voters), @voters[id], [])
}

pub fn Cluster.tick(edit self, node: Node) {
  require @has(node)

  // These only panic if a count or a cut's total overflows.
  claim never panics except [post, cuts.Cut.new, prelude.Slice.sum]

  match node {
    :voter(id) => @tick_voter(id)
    :replica(id) => @tick_replica(id)
  }
}

// The message stays in flight, and may be delivered again, until it's discarded.
pub fn Cluster.deliver(edit self, message_id: MessageId, to: Node) {
  proved require @in_flight.get(message_id)?.to == to

  // No message stops a node. These four only panic if a count overflows.
  claim never panics except [
    post,
    reports.Reports.note,
    consensus.Member.campaign,
    allegiance.Allegiance.lengthen_wait,
  ]

  match to {
    :voter(id) => @deliver_to_voter(id, message_id)
    :replica(id) => @deliver_to_replica(id, message_id)
  }
}

pub fn Cluster.discard(edit self, message_id: MessageId) -> ignorable Envelope? {
  @in_flight.swap_remove(message_id)
}

fn Cluster.tick_voter(edit self, id: VoterId) {
  sent = @voters[id].tick()
  note_voter_step(edit @ledger, @lineages, proof_only(old @voters), @voters[id], sent)
  post(edit @in_flight, edit @sent_count, sent)
}

fn Cluster.deliver_to_voter(edit self, id: VoterId, message_id: MessageId) {
  proved require @in_flight.get(message_id)?.to == :voter(id)

  envelope = @in_flight[message_id]
  proof committed_cuts_continue(@ledger, @voters[id].member.history)
  sent = @voters[id].receive(envelope.from, envelope.message)
  note_voter_step(edit @ledger, @lineages, proof_only(old @voters), @voters[id], sent)
  post(edit @in_flight, edit @sent_count, sent)
}

fn Cluster.tick_replica(edit self, id: ReplicaId) {
  sent = @shards[id.shard][id.index].tick()
  note_replica_step(edit @lineages, @ledger, @shards[id.shard][id.index])
  post(edit @in_flight, edit @sent_count, sent)
}

fn Cluster.deliver_to_replica(edit self, id: ReplicaId, message_id: MessageId) {
  proved require @in_flight.get(message_id)?.to == :replica(id)

  envelope = @in_flight[message_id]
  proof committed_cuts_continue(@ledger, @shards[id.shard][id.index].history)
  sent = @shards[id.shard][id.index].receive(envelope.from, envelope.message)
  note_replica_step(edit @lineages, @ledger, @shards[id.shard][id.index])
  prove every reply in sent { is_truthful(reply, @lineages) } by {
    replies_tell_the_truth(
      @lineages[id.shard],
      @shards[id.shard][id.index],
      envelope.from,
      envelope.message,
      reply,
    )
  }

  post(edit @in_flight, edit @sent_count, sent)
}

fn post(
  edit in_flight: Map<MessageId, Envelope>,
  edit sent_count: Size,
  take sent: List<Envelope>,
) {
  claim every id, envelope in in_flight {
    (old in_flight).get(id) == envelope or (old sent).has(envelope)
  }

  for envelope in take sent {
    in_flight[sent_count] = envelope
    sent_count += 1
  }
}
