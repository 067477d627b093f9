// An adversary drives the cluster, and an observer who sees every node checks the rules.
import random
import ./cuts { Cut }
import ./history { Source }

// The feed as it was first seen at any node, written out with no help from History.
type Observer {
  cuts: List<Cut> = [Cut([])],
  feed: List<(Source, Text)> = [],
  replaced: List<Replica> = [],
}

// Whether this replica passes the test, or a machine that it replaced did.
fn Observer.ever(self, replica: Replica, passes: fn(Replica) -> Bool) -> Bool {
  passes(replica) or @replaced.any(gone => gone.id == replica.id and passes(gone))
}

fn Observer.inspect(edit self, cluster: Cluster, node: Node) {
  for number, cut in cluster.history_of(node).cuts {
    if number == @cuts.size { @admit(cluster, cut) }
    expect cut == @cuts[number]
  }
}

fn Observer.admit(edit self, cluster: Cluster, cut: Cut) {
  previous = @cuts[@cuts.size - 1]
  for shard, replicas in cluster.shards {
    mark = cut.mark(shard)
    expect mark.length >= previous.length(shard)
    expect mark == previous.mark(shard) or not previous.mark(shard).is_final
    expect not mark.is_final
      or replicas.all(replica => @ever(replica, machine => machine.mark() == mark))
    for offset in previous.length(shard)..mark.length {
      record = cluster.record(Source { shard, offset })
      expect replicas.all(replica => @ever(replica, machine => machine.log.get(offset) == record))
      expect replicas.all(replica => replica.is_filling or replica.log.get(offset) == record)
      @feed.push((Source { shard, offset }, record))
    }
  }

  @cuts.push(cut)
}

// Delivers a random message, which it may keep for another time, or loses it.
fn meddle(edit cluster: Cluster, edit observer: Observer, edit rng: random.Rng, cut_off: [Node]) {
  id = rng.choice(cluster.in_flight.keys()) else return
  envelope = copy cluster.in_flight[id]
  crosses_gap = cut_off.has(envelope.from) != cut_off.has(envelope.to)
  if not crosses_gap and rng.below(10) > 0 {
    cluster.deliver(id, envelope.to)
    observer.inspect(cluster, envelope.to)
  }

  if rng.below(5) > 0 { cluster.discard(id) }
}

// Every node but those that are down ticks, and hears from the others at once.
fn run_calmly(edit cluster: Cluster, ticks: Int, down: [Node] = []) {
  for _ in 0..ticks {
    for node in cluster.nodes() {
      if not down.has(node) { cluster.tick(node) }
    }

    while not cluster.in_flight.is_empty() {
      for id in cluster.in_flight.keys() {
        to = cluster.in_flight[id].to
        if not down.has(to) { cluster.deliver(id, to) }
        cluster.discard(id)
      }
    }
  }
}

// Records arrive and shards come and go, while the network does its worst. Returns what was stored.
fn run_wildly(
  edit cluster: Cluster,
  edit observer: Observer,
  edit rng: random.Rng,
  rounds: Int,
) -> List<(Source, Text)> {
  var stored = List<(Source, Text)>(), cut_off = List<Node>()
  for round in 0..rounds {
    shard = rng.below(cluster.shards.size)
    if cluster.append(shard, "record {round}") is some(offset) {
      stored.push((Source { shard, offset }, "record {round}"))
    }

    match rng.below(60) {
      0 | 1 => if cluster.shards.size < 3 { cluster.add_shard() }
      2 => if cluster.shards.size > 1 { cluster.seal(shard) }
      3..=8 => cluster.restart_voter(rng.below(cluster.voters.size))
      9..=12 => cut_off = cluster.nodes().filter(_ => rng.below(4) == 0)
      else => {}
    }

    for node in cluster.nodes() {
      if rng.below(2) == 0 { cluster.tick(node) }
    }

    backlog = rng.below(30)
    while cluster.in_flight.size > backlog {
      meddle(edit cluster, edit observer, edit rng, cut_off)
    }
  }

  stored
}

type SmallGroup = Int where 1 <= it <= 5

test "whatever the network does, every stored record ends up once in one feed" (
  seed: u32,
  voters: SmallGroup,
  replicas: SmallGroup,
) {
  var rng = random.new(seed), observer = Observer {}, cluster = Cluster(Layout { voters, replicas })
  cluster.add_shard()
  stored = run_wildly(edit cluster, edit observer, edit rng, rounds: 150)

  run_calmly(edit cluster, 100)
  for node in cluster.nodes() {
    observer.inspect(cluster, node)
    history = cluster.history_of(node)
    for position in 0..history.feed_size() {
      expect history.locate(position) == observer.feed[position].0
    }
  }

  expect observer.feed.size == stored.size and stored.all(entry => observer.feed.has(entry))
  for voter in cluster.voters { expect voter.member.history.feed_size() == stored.size }
  for shard in cluster.shards {
    expect shard.all(replica => replica.has_retired() == shard[0].is_sealed)
  }
}

test "the other shards finish while a replica and a minority of the voters stay down" (
  seed: u32,
  voters: SmallGroup,
  replicas: SmallGroup,
) {
  var rng = random.new(seed), observer = Observer {}, cluster = Cluster(Layout { voters, replicas })
  for _ in 0..3 { cluster.add_shard() }
  var stored = run_wildly(edit cluster, edit observer, edit rng, rounds: each(0, 40))

  broken = ReplicaId { shard: rng.below(3), index: rng.below(replicas) }
  var down = List.filled_by(voters, id => Node.voter(id))
  rng.shuffle(edit down)
  down.truncate((voters - 1) / 2)
  down.push(:replica(broken))

  // There's new work of every kind, some of it for the broken shard.
  cluster.add_shard()
  for shard in 0..4 {
    if cluster.append(shard, "late {shard}") is some(offset) {
      stored.push((Source { shard, offset }, "late {shard}"))
    }
  }

  cluster.seal(broken.shard)
  cluster.seal((broken.shard + 1) % 4)

  run_calmly(edit cluster, 100, down)
  for node in cluster.nodes() { observer.inspect(cluster, node) }
  for shard, group in cluster.shards {
    if shard == broken.shard { continue }
    expect observer.feed.filter(entry => entry.0.shard == shard)
      == stored.filter(entry => entry.0.shard == shard)
    for replica in group {
      expect replica.history.latest().mark(shard) == group[0].mark()
    }
  }
}

// Returns the records that a replica of this shard holds.
fn held_by(replicas: [Replica]) -> List<Text> {
  longest = replicas.max_by(replica => replica.log.size) else panic("a shard has replicas")
  expect replicas.all(replica => replica.log == longest.log[..replica.log.size])
  copy longest.log
}

fn replace_one(edit cluster: Cluster, edit observer: Observer, id: ReplicaId) {
  machine = copy cluster.shards[id.shard][id.index]
  if cluster.replace(id) { observer.replaced.push(machine) }
}

type Several = Int where 2 <= it <= 4
type Odds = Int where 5 <= it <= 50

test "whatever is replaced, positions keep their records, and all that's still held gets one" (
  seed: u32,
  replicas: Several,
  odds: Odds,
) {
  var rng = random.new(seed), observer = Observer {}
  var cluster = Cluster(Layout { voters: 1, replicas })
  cluster.add_shard()

  // Messages wait while their link is jammed, and some far longer, until offsets have been reused.
  var jammed = Set<(Node, Node)>(), delayed = Set<MessageId>()
  retire_at = rng.below(200)
  for round in 0..150 {
    _ = cluster.append(0, "record {round}")
    if round >= retire_at { cluster.seal(0) }
    for index in 0..replicas {
      if rng.below(odds) == 0 {
        replace_one(edit cluster, edit observer, ReplicaId { shard: 0, index })
      }
    }

    held = held_by(cluster.shards[0])
    for node in cluster.nodes() {
      if rng.below(3) > 0 { cluster.tick(node) }
    }

    if rng.below(8) == 0 {
      links = cluster.nodes().flat_map(from => cluster.nodes().map(to => (from, to)))
      jammed = Set.of(links.filter(_ => rng.below(4) == 0))
    }

    had_primary = not cluster.shards[0][0].is_filling
    for id in cluster.in_flight.keys() {
      (from, to) = (cluster.in_flight[id].from, cluster.in_flight[id].to)
      if jammed.has((from, to)) { continue }
      if rng.below(10) == 0 { delayed.add(id) }
      if delayed.has(id) and rng.below(10) > 0 { continue }
      cluster.deliver(id, to)
      cluster.discard(id)
      observer.inspect(cluster, :voter(0))
    }

    // A record that was on its way may be kept, but only until a new primary has filled.
    now_held = held_by(cluster.shards[0])
    expect if had_primary { now_held == held } else { now_held.first_items(held.size) == held }
    for (source, record) in observer.feed { expect cluster.record(source) == record }
  }

  run_calmly(edit cluster, 30)
  observer.inspect(cluster, :voter(0))
  for replica in cluster.shards[0] {
    expect not replica.is_filling and replica.log == observer.feed.map(entry => entry.1)
    expect replica.has_retired() == cluster.shards[0][0].is_sealed
  }
}
