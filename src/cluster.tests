// An adversary drives the cluster, and an observer who sees every node checks the rules.
import random
import ./cuts { Cut }
import ./history { Source }

// The feed as it was first seen at any node, written out with no help from History.
type Observer { cuts: List<Cut> = [Cut([])], feed: List<(Source, Text)> = [] }

fn Observer.inspect(edit self, cluster: Cluster, node: Node) {
  for number, cut in cluster.history_of(node).cuts {
    if number == @cuts.size { @admit(cluster, cut) }
    expect cut == @cuts[number]
  }
}

fn Observer.admit(edit self, cluster: Cluster, cut: Cut) {
  previous = @cuts[@cuts.size - 1]
  for shard, replicas in cluster.shards {
    mark = cut.mark(shard)
    expect mark.length >= previous.length(shard)
    expect mark == previous.mark(shard) or not previous.mark(shard).is_final
    expect not mark.is_final or replicas.all(replica => replica.mark() == mark)
    for offset in previous.length(shard)..mark.length {
      record = replicas[0].log[offset]
      expect replicas.all(replica => replica.log.get(offset) == record)
      @feed.push((Source { shard, offset }, record))
    }
  }

  @cuts.push(cut)
}

// Delivers a random message, which it may keep for another time, or loses it.
fn meddle(edit cluster: Cluster, edit observer: Observer, edit rng: random.Rng, cut_off: [Node]) {
  id = rng.choice(cluster.in_flight.keys()) else return
  envelope = copy cluster.in_flight[id]
  crosses_gap = cut_off.has(envelope.from) != cut_off.has(envelope.to)
  if not crosses_gap and rng.below(10) > 0 {
    cluster.deliver(id)
    observer.inspect(cluster, envelope.to)
  }

  if rng.below(5) > 0 { cluster.discard(id) }
}

// Every node but those that are down ticks, and hears from the others at once.
fn run_calmly(edit cluster: Cluster, ticks: Int, down: [Node] = []) {
  for _ in 0..ticks {
    for node in cluster.nodes() {
      if not down.has(node) { cluster.tick(node) }
    }

    while not cluster.in_flight.is_empty() {
      for id in cluster.in_flight.keys() {
        if not down.has(cluster.in_flight[id].to) { cluster.deliver(id) }
        cluster.discard(id)
      }
    }
  }
}

// Records arrive and shards come and go, while the network does its worst. Returns what was stored.
fn run_wildly(
  edit cluster: Cluster,
  edit observer: Observer,
  edit rng: random.Rng,
  rounds: Int,
) -> List<(Source, Text)> {
  var stored = List<(Source, Text)>(), cut_off = List<Node>()
  for round in 0..rounds {
    shard = rng.below(cluster.shards.size)
    if cluster.append(shard, "record {round}") is some(offset) {
      stored.push((Source { shard, offset }, "record {round}"))
    }

    match rng.below(60) {
      0 | 1 => if cluster.shards.size < 3 { cluster.add_shard() }
      2 => if cluster.shards.size > 1 { cluster.seal(shard) }
      3..=8 => cluster.restart_voter(rng.below(cluster.voters.size))
      9..=12 => cut_off = cluster.nodes().filter(_ => rng.below(4) == 0)
      else => {}
    }

    for node in cluster.nodes() {
      if rng.below(2) == 0 { cluster.tick(node) }
    }

    backlog = rng.below(30)
    while cluster.in_flight.size > backlog {
      meddle(edit cluster, edit observer, edit rng, cut_off)
    }
  }

  stored
}

type Few = Int where 1 <= it <= 5

test "whatever the network does, every stored record ends up once in one feed" (
  seed: u32,
  voters: Few,
  replicas: Few,
) {
  var rng = random.new(seed), observer = Observer {}, cluster = Cluster(Layout { voters, replicas })
  cluster.add_shard()
  stored = run_wildly(edit cluster, edit observer, edit rng, rounds: 150)

  run_calmly(edit cluster, 100)
  for node in cluster.nodes() {
    observer.inspect(cluster, node)
    history = cluster.history_of(node)
    for position in 0..history.feed_size() {
      expect history.locate(position) == observer.feed[position].0
    }
  }

  expect observer.feed.size == stored.size and stored.all(entry => observer.feed.has(entry))
  for voter in cluster.voters { expect voter.member.history.feed_size() == stored.size }
  for shard in cluster.shards {
    expect shard.all(replica => replica.has_retired() == shard[0].is_sealed)
  }
}

test "the other shards finish while a replica and a minority of the voters stay down" (
  seed: u32,
  voters: Few,
  replicas: Few,
) {
  var rng = random.new(seed), observer = Observer {}, cluster = Cluster(Layout { voters, replicas })
  for _ in 0..3 { cluster.add_shard() }
  var stored = run_wildly(edit cluster, edit observer, edit rng, rounds: each(0, 40))

  broken = ReplicaId { shard: rng.below(3), index: rng.below(replicas) }
  var down = List.filled_by(voters, id => Node.voter(id))
  rng.shuffle(edit down)
  down.truncate((voters - 1) / 2)
  down.push(:replica(broken))

  // There's new work of every kind, some of it for the broken shard.
  cluster.add_shard()
  for shard in 0..4 {
    if cluster.append(shard, "late {shard}") is some(offset) {
      stored.push((Source { shard, offset }, "late {shard}"))
    }
  }

  cluster.seal(broken.shard)
  cluster.seal((broken.shard + 1) % 4)

  run_calmly(edit cluster, 100, down)
  for node in cluster.nodes() { observer.inspect(cluster, node) }
  for shard, group in cluster.shards {
    if shard == broken.shard { continue }
    expect observer.feed.filter(entry => entry.0.shard == shard)
      == stored.filter(entry => entry.0.shard == shard)
    for replica in group {
      expect replica.history.latest().mark(shard) == group[0].mark()
    }
  }
}
