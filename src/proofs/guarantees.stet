// What holds of every cluster, however it has been driven.
part of cluster

// Everyone sees the same feed. No two nodes ever hold different cuts under one number.
pub proof fn nodes_agree(cluster: Cluster, one: Node, other: Node) {
  require cluster.has(one), cluster.has(other)
  claim cluster.history_of(one).cuts.is_prefix_of(cluster.history_of(other).cuts)
    or cluster.history_of(other).cuts.is_prefix_of(cluster.history_of(one).cuts)
}

// No cut at any node goes past the log of any replica that isn't filling. If it retires a shard,
// each such replica has stopped at exactly that length, and no other has more, so no record is left
// behind.
pub proof fn cuts_are_held(cluster: Cluster, node: Node, id: ReplicaId) {
  require cluster.has(node), cluster.has(:replica(id))

  spec replica = cluster.shards[id.shard][id.index]
  claim every cut in cluster.history_of(node).cuts {
    (replica.is_filling or replica.mark().extends(cut.mark(id.shard)))
      and (not cut.mark(id.shard).is_final or replica.log.size <= cut.length(id.shard))
  }
}

// Each shard has a replica that isn't filling, and every replica's log is the start of the shard's.
// A backup is sealed only if it has all of that, and the shard was told to retire.
pub proof fn replicas_hold_one_log(cluster: Cluster, shard: ShardId) {
  require shard < cluster.shards.size

  spec replicas = cluster.shards[shard]
  claim any replica in replicas { not replica.is_filling }
  claim replicas[primary_index].is_filling or replicas[primary_index].log == cluster.stored(shard)
  claim every replica in replicas { replica.log.is_prefix_of(cluster.stored(shard)) }
  claim every replica in replicas {
    if replica.is_sealed {
      cluster.is_closed(shard) and replica.log == cluster.stored(shard)
    }
  }
}

// A leader checks that a cut doesn't move backward before it commits it, but it never offers one
// that does, even if it took that cut over from an earlier leader.
pub proof fn offers_never_go_back(cluster: Cluster, id: VoterId) {
  require id < cluster.voters.size

  spec member = cluster.voters[id].member
  claim if member.role is :offering_leader(_, cut) { cut.extends(member.history.latest()) }
}

// A position has the same source at any two nodes that know it.
pub proof fn positions_agree(cluster: Cluster, one: Node, other: Node, position: Int) {
  require cluster.has(one), cluster.has(other)

  spec first = cluster.history_of(one)
  spec second = cluster.history_of(other)

  require 0 <= position < min(first.feed_size(), second.feed_size())

  claim first.locate(position) == second.locate(position)

  // One node's cuts are the start of the other's.
  nodes_agree(cluster, one, other)

  // Whichever node is behind, the other's later cuts don't change the position.
  if first.cuts.is_prefix_of(second.cuts) {
    positions_are_permanent(first, second, position)
  } else {
    positions_are_permanent(second, first, position)
  }
}

// If any node has given a record a position, every replica of its shard holds that very record, or
// is filling in the place of a machine that did.
pub proof fn feed_is_stored(
  cluster: Cluster,
  node: Node,
  position: Int,
  source: Source,
  index: Size,
) {
  require cluster.has(node), cluster.history_of(node).locate(position) == source
  require index < cluster.layout.replicas
  claim source.shard < cluster.shards.size
  claim cluster.stored(source.shard).get(source.offset) is some(record)
    and cluster.shards[source.shard].get(index) is some(replica)
    and (replica.log.get(source.offset) == record
      or (replica.is_filling and any machine in cluster.lineages[source.shard].gone {
        machine.id == replica.id and machine.log.get(source.offset) == record
      }))

  committed_cuts_are_held(cluster.ledger, cluster.lineages)
  prove every cut in cluster.history_of(node).cuts { is_held(cut, cluster.lineages) }
  prove source.shard < cluster.shards.size
  prove source.offset < cluster.lineages[source.shard].now.reached[index].length
}

// After any step, a position has the same source and record at any node that knows it, and some
// replica still holds that record.
pub proof fn positions_keep_their_records(
  earlier: Cluster,
  later: Cluster,
  one: Node,
  other: Node,
  position: Int,
  source: Source,
) {
  require later.keeps_feed_of(earlier), earlier.has(one), later.has(other)
  require earlier.history_of(one).locate(position) == source

  spec first = earlier.history_of(one)
  spec second = later.history_of(other)
  claim position >= second.feed_size() or second.locate(position) == source
  claim source.shard < later.shards.size
  claim earlier.stored(source.shard).get(source.offset) is some(record)
    and later.stored(source.shard).get(source.offset) == record
    and any replica in later.shards[source.shard] { replica.log.get(source.offset) == record }

  committed_cuts_are_held(later.ledger, later.lineages)
  prove every cut in first.cuts { is_held(cut, later.lineages) }
  prove every cut in first.cuts {
    start_alike(earlier.stored(source.shard), later.stored(source.shard), cut.length(source.shard))
  }

  if first.cuts.is_prefix_of(second.cuts) {
    positions_are_permanent(first, second, position)
  } else if position < second.feed_size() {
    positions_are_permanent(second, first, position)
  }
}

// Once every replica of a shard has told a voter in one epoch that its log has ended, the cut that
// this voter plans retires the shard, with all of its records. The replicas can't disagree about
// the end, and no earlier cut can have passed it.
pub proof fn reported_ends_retire(cluster: Cluster, id: VoterId, shard: ShardId) {
  require id < cluster.voters.size

  spec voter = cluster.voters[id]

  require every index in 0..cluster.layout.replicas {
    voter.reports.mark(ReplicaId { shard, index }).is_final
  }

  claim if voter.reports.next_cut(voter.member.history.latest()) returns planned {
    planned.mark(shard).is_final and planned.length(shard) == cluster.stored(shard).size
  }

  spec primary = ReplicaId { shard, index: primary_index }
  spec end = voter.reports.mark(primary)

  // Each report is of a sealed log, and every sealed log of one era is its primary's.
  prove voter.reports.all_end_at(shard, end)
  reported_mark_is_held(voter, cluster.lineages, shard, end)
  committed_cuts_are_held(cluster.ledger, cluster.lineages)
  prove is_held(voter.member.history.latest(), cluster.lineages)
}

// Two batches in flight with one label are the same, so the simulation may deliver one for both.
pub proof fn labels_tell_batches_apart(cluster: Cluster, one: MessageId, other: MessageId) {
  require cluster.in_flight.has(one), cluster.in_flight.has(other)

  spec first = cluster.in_flight[one]
  spec second = cluster.in_flight[other]

  require label_of(first) is not none, label_of(first) == label_of(second)

  claim first == second

  // Each is that stretch of one era's log.
  if first.to is :replica(to)
      and first.message is :records(epoch, start, batch, _)
      and second.message is :records(_, _, other_batch, _) {
    spec log =
      cluster.lineages[to.shard].era(if to.is_primary() { epoch - 1 } else { epoch }).source.log
    prove ledger.is_batch_of(log, start, batch) and ledger.is_batch_of(log, start, other_batch)
    prove batch == other_batch
  }
}
