// What holds of every cluster, however it has been driven.
part of cluster

// Everyone sees the same feed. No two nodes ever hold different cuts under one number.
pub proof fn nodes_agree(cluster: Cluster, one: Node, other: Node) {
  require cluster.has(one), cluster.has(other)
  claim cluster.history_of(one).cuts.is_prefix_of(cluster.history_of(other).cuts)
    or cluster.history_of(other).cuts.is_prefix_of(cluster.history_of(one).cuts)
}

// No cut at any node goes past the log of any replica. If it retires a shard, every replica of that
// shard has stopped at exactly that length, so no record is left behind.
pub proof fn cuts_are_held(cluster: Cluster, node: Node, id: ReplicaId) {
  require cluster.has(node), cluster.has(:replica(id))

  spec replica = cluster.shards[id.shard][id.index]
  claim every cut in cluster.history_of(node).cuts {
    cut.length(id.shard) <= replica.log.size
      and (not cut.mark(id.shard).is_final
        or (replica.is_sealed and cut.length(id.shard) == replica.log.size))
  }
}

// A leader checks that a cut doesn't move backward before it commits it, but it never offers one
// that does, even if it took that cut over from an earlier leader.
pub proof fn offers_never_go_back(cluster: Cluster, id: VoterId) {
  require id < cluster.voters.size

  spec member = cluster.voters[id].member
  claim if member.role is :offering_leader(_, cut) { cut.extends(member.history.latest()) }
}

// A position has the same source at any two nodes that know it.
pub proof fn positions_agree(cluster: Cluster, one: Node, other: Node, position: Int) {
  require cluster.has(one), cluster.has(other)

  spec first = cluster.history_of(one)
  spec second = cluster.history_of(other)

  require 0 <= position < min(first.feed_size(), second.feed_size())

  claim first.locate(position) == second.locate(position)

  // One node's cuts are the start of the other's.
  nodes_agree(cluster, one, other)

  // Whichever node is behind, the other's later cuts don't change the position.
  if first.cuts.is_prefix_of(second.cuts) {
    positions_are_permanent(first, second, position)
  } else {
    positions_are_permanent(second, first, position)
  }
}

// If any node has given a record a position, every replica of its shard holds that very record.
pub proof fn feed_is_stored(
  cluster: Cluster,
  node: Node,
  position: Int,
  source: Source,
  index: Size,
) {
  require cluster.has(node), cluster.history_of(node).locate(position) == source
  require index < cluster.layout.replicas
  claim source.shard < cluster.shards.size
  claim cluster.shards[source.shard][index].log.get(source.offset) is some(record)
    and record == cluster.record(source)

  spec id = ReplicaId { shard: source.shard, index }
  committed_cuts_are_held(cluster.ledger, cluster.shards, cluster.layout.replicas)
  prove every cut in cluster.history_of(node).cuts {
    is_held(cut, cluster.shards, cluster.layout.replicas)
  }

  prove source.offset < storage.true_mark(cluster.shards, id).length
}

// Once every replica of a shard has told a voter that its log has ended, the cut that this voter
// plans retires the shard, with all of its records. The replicas can't disagree about the end, and
// no earlier cut can have passed it.
pub proof fn reported_ends_retire(cluster: Cluster, id: VoterId, shard: ShardId) {
  require id < cluster.voters.size

  spec voter = cluster.voters[id]

  require every index in 0..cluster.layout.replicas {
    voter.reports.mark(ReplicaId { shard, index }).is_final
  }

  claim if voter.reports.next_cut(voter.member.history.latest()) returns planned {
    planned.mark(shard).is_final and planned.length(shard) == cluster.stored(shard).size
  }

  spec primary = ReplicaId { shard, index: 0 }
  spec end = storage.true_mark(cluster.shards, primary)

  // Each report is of a sealed log, and every sealed log is the primary's.
  prove voter.reports.all_end_at(shard, end)
  cuts_are_held(cluster, :voter(id), primary)
}

// Two batches in flight with one label are the same, so the simulation may deliver one for both.
pub proof fn labels_tell_batches_apart(cluster: Cluster, one: MessageId, other: MessageId) {
  require cluster.in_flight.has(one), cluster.in_flight.has(other)

  spec first = cluster.in_flight[one]
  spec second = cluster.in_flight[other]

  require label_of(first) is not none, label_of(first) == label_of(second)

  claim first == second
}
