// The cluster's machines and their network, as a scenario has changed and broken them, and which
// shards that leaves sound.
import ./cluster { Cluster, MessageId }
import ./cuts { ShardId }
import ./messages { Envelope, Layout, Node, ReplicaId, primary_of }
import ./network { Network }
import ./scenario { Change }

pub type Fleet {
  pub readonly cluster: Cluster,
  pub readonly network: Network,
  pub readonly crashed: Set<Node> = Set(),
  // The shards that have been told to retire, even if a primary is down or filling.
  pub readonly retiring: Set<ShardId> = Set(),
  // How many replacements have been declined.
  pub readonly declined: Size = 0,
  // In order, or none if they have to be found again. Finding them for each record would be slow.
  sound_shards: List<ShardId>? = none,
}
  // So a sound shard never refuses a record.
  claim every shard: ShardId {
    if @cluster.is_closed(shard) { @retiring.has(shard) }
  }
  // So whatever may change which shards are sound has to clear the list.
  claim if @sound_shards is some(sound) {
    every shard: ShardId { sound.has(shard) == @counts_as_sound(shard) }
  }

// The shard has been added, hasn't been told to retire, and has no replica crashed, isolated or
// filling.
pub spec fn Fleet.counts_as_sound(self, shard: ShardId) -> Bool {
  shard < @cluster.shards.size
    and not @retiring.has(shard)
    and every index in 0..@cluster.layout.replicas {
      not @crashed.has(:replica(ReplicaId { shard, index }))
        and not @network.is_isolated(:replica(ReplicaId { shard, index }))
        and not @cluster.shards[shard][index].is_filling
    }
}

pub fn Fleet.new(layout: Layout, seed: Int) -> Fleet {
  Fleet { cluster: Cluster(layout), network: Network(seed) }
}

// It's running and connected.
pub fn Fleet.is_up(self, node: Node) -> Bool {
  not @crashed.has(node) and not @network.is_isolated(node)
}

// Slowness and loss don't count, since the shard's records may still get through.
pub fn Fleet.is_sound(self, shard: ShardId) -> Bool {
  not @retiring.has(shard) and @cluster.shards[shard].all(replica => {
    node: Node = :replica(replica.id)
    @is_up(node) and not replica.is_filling
  })
}

// The first sound shard from this one on, going round to the start if need be.
pub fn Fleet.next_sound_shard(edit self, from: ShardId) -> ShardId? {
  claim identical(self, Fleet { ..old self, sound_shards: @sound_shards })
  claim match result {
    some(shard) => @counts_as_sound(shard)
    none => every shard: ShardId { not @counts_as_sound(shard) }
  }

  if @sound_shards is none {
    shards = List.filled_by(@cluster.shards.size, shard => ShardId(shard))
    @sound_shards = shards.filter(shard => @is_sound(shard))
  }

  sound = @sound_shards else panic("they've just been found")
  sound.get(sound.partition_point(shard => shard < from)) else sound.first()
}

pub fn Fleet.apply(edit self, change: Change) {
  @sound_shards = none
  match change {
    :add_shard => @cluster.add_shard()
    :retire(shard) => {
      @retiring.add(shard)
      @seal_retiring()
    }
    :slow(nodes, delay) => for node in nodes { @network.slow(node, delay) }
    :crash(nodes) => @crashed.extend(nodes)
    :restart(nodes) => for node in nodes { @restart(node) }
    :isolate(nodes) => for node in nodes { @network.isolate(node) }
    :reconnect(nodes) => for node in nodes { @network.reconnect(node) }
    :replace(id) => @replace(id)
    :lose(percent) => @network.loss = percent
    :duplicate(percent) => @network.duplication = percent
    :jitter(delay) => @network.jitter = delay
  }
}

// A message is lost if it reaches a node that has crashed.
pub inline fn Fleet.deliver(edit self, id: MessageId, to: Node) {
  proved require @cluster.in_flight.get(id)?.to == to

  if @crashed.has(to) { return }
  was_filling = @cluster.is_filling(to)
  @cluster.deliver(id, to)

  // A newcomer that has just filled may make its shard sound, or be ready to hear that it retires.
  if was_filling and not @cluster.is_filling(to) {
    @sound_shards = none
    @seal_retiring()
  }
}

pub fn Fleet.tick(edit self) {
  for node in @cluster.nodes() {
    if not @crashed.has(node) { @cluster.tick(node) }
  }
}

pub fn Fleet.try_append(edit self, shard: ShardId, record: Str) -> Bool {
  claim if result {
    @cluster.stores_one_more(old @cluster, shard, record)
  } else {
    @cluster.stores_same_as(old @cluster)
  }

  not @crashed.has(:replica(primary_of(shard))) and @cluster.append(shard, record) is not none
}

// Has the network decide how long each copy of this message takes.
pub fn Fleet.delays(edit self, from: Node, to: Node) -> List<Duration> { @network.delays(from, to) }

pub fn Fleet.discard(edit self, id: MessageId) -> ignorable Envelope? { @cluster.discard(id) }

fn Fleet.restart(edit self, node: Node) {
  proved require @sound_shards is none

  _ = @crashed.swap_remove(node)
  match node {
    :voter(id) => @cluster.restart_voter(id)
    :replica(_) => @seal_retiring()
  }
}

fn Fleet.replace(edit self, id: ReplicaId) {
  proved require @sound_shards is none

  if not @cluster.replace(id) {
    @declined += 1
    return
  }

  node: Node = :replica(id)
  _ = @crashed.swap_remove(node)
  @network.reconnect(node)
  @network.slow(node, 0s)
}

// A primary that's crashed or filling can't be told to retire, so this is done again whenever one
// restarts or fills, before any record can reach it.
fn Fleet.seal_retiring(edit self) {
  for shard in @retiring {
    if not @crashed.has(:replica(primary_of(shard))) { @cluster.seal(shard) }
  }
}
