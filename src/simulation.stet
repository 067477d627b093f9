// Plays a scenario on a cluster, in simulated time. The same seed always gives the same run.
import ./agenda { Agenda, tick_interval }
import ./cluster { Cluster, MessageId }
import ./cuts { ShardId }
import ./history { History }
import ./losses
import ./messages { Node, ReplicaId }
import ./network { Network }
import ./replica { Replica }
import ./scenario { Action, Destination, KeyId, Scenario }
import ./transit { Transit }

// When a cut was first committed, and by which voter.
pub data Commit { time: Duration, leader: Node }

pub type Ending = settled | stalled | out_of_time

pub type Simulation {
  pub readonly cluster: Cluster,
  pub readonly network: Network,
  pub readonly now: Duration = 0s,
  // The first is for cut 1.
  pub readonly commits: List<Commit> = [],
  pub readonly crashed: Set<Node> = Set(),
  // The shards that have been told to retire, even if a primary is down or filling.
  pub readonly retiring: Set<ShardId> = Set(),
  pub readonly refused: Size = 0,
  pub readonly declined: Size = 0,
  // The keys whose home has ever changed.
  pub readonly moved_keys: Set<KeyId> = Set(),
  agenda: Agenda,
  transit: Transit = Transit(),
  routed_count: Size = 0,
  streamed_count: Size = 0,
  stored_count: Size = 0,
  next_shard: ShardId = 0,
  // The shard that stored each key's latest record.
  homes: Map<KeyId, ShardId> = Map(),
  // In order, or none if a step may have changed them. Finding them for each record would be slow.
  sound_shards: List<ShardId>? = none,
  progress: Int = 0,
  // The time that counts toward a stall begins here, which may still be ahead.
  quiet_from: Duration = 0s,
}
  // So a sound shard never refuses a record.
  claim every shard: ShardId {
    if @cluster.is_closed(shard) { @retiring.has(shard) }
  }
  claim if @sound_shards is some(sound) {
    every shard: ShardId { sound.has(shard) == @counts_as_sound(shard) }
  }

// The shard has been added, hasn't been told to retire, and has no replica crashed, isolated or
// filling.
spec fn Simulation.counts_as_sound(self, shard: ShardId) -> Bool {
  shard < @cluster.shards.size
    and not @retiring.has(shard)
    and every index in 0..@cluster.layout.replicas {
      not @crashed.has(:replica(ReplicaId { shard, index }))
        and not @network.is_isolated(:replica(ReplicaId { shard, index }))
        and not @cluster.shards[shard][index].is_filling
    }
}

// The shard is sound, or else none is and its primary still takes records.
spec fn Simulation.keeps_its_keys(self, shard: ShardId) -> Bool {
  @counts_as_sound(shard)
    or ((every other: ShardId { not @counts_as_sound(other) })
      and not @retiring.has(shard)
      and not @crashed.has(primary_of(shard))
      and not @cluster.awaits_primary(shard))
}

pub fn Simulation.new(scenario: Scenario, seed: Int) -> Simulation {
  Simulation {
    cluster: Cluster(scenario.layout),
    network: Network(seed),
    agenda: Agenda(scenario.steps),
  }
}

// Runs to the end of the scenario, and on until the cluster has settled. It stops at the deadline
// if there is one, and otherwise gives up if the cluster stalls.
pub fn Simulation.run(edit self, until: Duration? = none) -> Ending {
  claim if result is :settled { @has_nothing_waiting() }

  // Only settling ends a run before its deadline.
  claim match until {
    some(deadline) => result is :settled or (result is :out_of_time and @now == deadline)
    none => result is not :out_of_time
  }

  loop {
    if until is some(deadline) and @agenda.next_due().time > deadline {
      @now = deadline
      return :out_of_time
    }

    if @step() is some(ending) and (ending is :settled or until is none) { return ending }
  }
}

// The history of whichever voter knows the most cuts.
pub fn Simulation.history(self) -> read History {
  @cluster.history_of(@commits.last()?.leader else :voter(0))
}

// How many of a shard's records aren't lost.
pub fn Simulation.kept(self, shard: ShardId) -> Size {
  claim every replica in @cluster.shards[shard] { replica.log.size <= result }

  losses.kept(@cluster.shards[shard], @transit)
}

pub fn Simulation.lost(self) -> Int {
  var count: Int = @stored_count
  for shard in 0..@cluster.shards.size { count -= @kept(shard) }
  count
}

// Every record that a replica holds has a position, just the shards that were told to retire have,
// and each newcomer has filled unless it's crashed or isolated.
pub spec fn Simulation.has_nothing_waiting(self) -> Bool {
  every shard, replicas in @cluster.shards {
    @history().latest().mark(shard).is_final == @retiring.has(shard) and every replica in replicas {
      node: Node = :replica(replica.id)
      @history().latest().length(shard) >= replica.log.size
        and (not replica.is_filling or @crashed.has(node) or @network.is_isolated(node))
    }
  }
}

fn Simulation.step(edit self) -> Ending? {
  claim if result == :settled { @has_nothing_waiting() }

  (time, event) = @agenda.pop()
  @now = time
  match event {
    :perform(action) => {
      // A message that's on its way may have been sent when the network was far slower.
      @quiet_from = max(@now, @agenda.last_delivery)
      @perform(action)
    }
    :deliver(id) => @deliver(id)
    :tick => {
      @tick()
      return @ending()
    }
  }

  none
}

fn Simulation.perform(edit self, action: Action) {
  if action is not :send(_, _) | :stream(_, _, _) { @sound_shards = none }
  match action {
    :add_shard => @cluster.add_shard()
    :retire(shard) => {
      @retiring.add(shard)
      @seal_retiring()
    }
    :send(destination, record) => @take_in(destination, record)
    :stream(destination, count, _) => if count > 0 {
      @streamed_count += 1
      @take_in(destination, "citation {@streamed_count}")
    }
    :slow(nodes, delay) => for node in nodes { @network.slow(node, delay) }
    :crash(nodes) => @crashed.extend(nodes)
    :restart(nodes) => for node in nodes { @restart(node) }
    :isolate(nodes) => for node in nodes { @network.isolate(node) }
    :reconnect(nodes) => for node in nodes { @network.reconnect(node) }
    :replace(id) => @replace(id)
    :lose(percent) => @network.loss = percent
    :duplicate(percent) => @network.duplication = percent
    :jitter(delay) => @network.jitter = delay
  }
}

fn Simulation.restart(edit self, node: Node) {
  proved require @sound_shards is none

  _ = @crashed.swap_remove(node)
  match node {
    :voter(id) => @cluster.restart_voter(id)
    :replica(_) => @seal_retiring()
  }
}

fn Simulation.replace(edit self, id: ReplicaId) {
  proved require @sound_shards is none

  if not @cluster.replace(id) {
    @declined += 1
    return
  }

  node: Node = :replica(id)
  @transit.keep_only(@cluster.in_flight)
  _ = @crashed.swap_remove(node)
  @network.reconnect(node)
  @network.slow(node, 0s)
}

fn Simulation.seal_retiring(edit self) {
  for shard in @retiring {
    if not @crashed.has(primary_of(shard)) { @cluster.seal(shard) }
  }
}

fn Simulation.take_in(edit self, destination: Destination, record: Str) {
  // An arrival is either counted as refused, or stored once, by a shard that it was sent to.
  claim if @refused == old @refused {
    any shard: ShardId {
      @cluster.stores_one_more(old @cluster, shard, record)
        and (destination is not :shard(_) or destination == :shard(shard))
    }
  } else {
    @refused == old @refused + 1 and @cluster.stores_same_as(old @cluster)
  }

  // A refused record doesn't move the turn.
  claim @refused == old @refused or @next_shard == old @next_shard

  // While some shard is sound, a record for any shard is stored by a sound one, even with a key.
  claim if destination is not :shard(_)
      and any shard: ShardId { (old self).counts_as_sound(shard) } {
    any shard: ShardId {
      (old self).counts_as_sound(shard) and @cluster.stores_one_more(old @cluster, shard, record)
    }
  }

  // A record with a key is stored at the end of what's then the key's home, so it's behind all that
  // the key has there. No other home changes, and a refusal changes none.
  claim every key: KeyId {
    if destination == :keyed(key) and @refused == old @refused {
      @homes.get(key) is some(home) and @cluster.stores_one_more(old @cluster, home, record)
    } else {
      @homes.get(key) == (old @homes).get(key)
    }
  }

  // A key is noted as moved just when it leaves one home for another.
  claim every key: KeyId {
    @moved_keys.has(key)
      == ((old @moved_keys).has(key)
        or ((old @homes).get(key) is some(home) and @homes.get(key) != home))
  }

  // A key isn't moved or refused without cause, and staying doesn't move the turn.
  claim if destination is :keyed(key)
      and (old @homes).get(key) is some(home)
      and (old self).keeps_its_keys(home) {
    @refused == old @refused and @homes.get(key) == home and @next_shard == old @next_shard
  }

  is_stored = match destination {
    :shard(shard) => @try_append(shard, record)
    :any_shard => @try_each_shard(record) is not none
    :keyed(key) => @try_home(key, record) or @try_new_home(key, record)
  }

  if is_stored { @stored_count += 1 } else { @refused += 1 }
}

// A home that isn't sound would leave the record waiting, so it's only tried if no shard is sound.
fn Simulation.try_home(edit self, key: KeyId, record: Str) -> Bool {
  home = @homes.get(key) else return false
  (@is_sound(home) or @next_sound_shard() is none) and @try_append(home, record)
}

fn Simulation.try_new_home(edit self, key: KeyId, record: Str) -> Bool {
  home = @try_each_shard(record) else return false
  if @homes.get(key) is some(earlier) and earlier != home { @moved_keys.add(key) }
  @homes[key] = home
  true
}

// The shards take turns. The turn skips to a sound shard if there is one, and passes over any that
// refuses. Returns the shard that stored the record.
fn Simulation.try_each_shard(edit self, record: Str) -> ShardId? {
  claim @refused == old @refused and identical(@homes, old @homes)
  claim identical(@moved_keys, old @moved_keys)
  claim if result is some(shard) {
    @cluster.stores_one_more(old @cluster, shard, record)
  } else {
    @cluster.stores_same_as(old @cluster) and @next_shard == old @next_shard
  }

  claim if any shard: ShardId { (old self).counts_as_sound(shard) } {
    result is some(shard) and (old self).counts_as_sound(shard)
  }

  sound = @next_sound_shard()
  first = sound else @next_shard
  for tried in 0..@cluster.shards.size {
    invariant @cluster.stores_same_as(old @cluster)

    // A sound shard takes the record at the first try.
    invariant if sound is some(shard) { tried == 0 and @counts_as_sound(shard) }

    shard = (first + tried) % @cluster.shards.size
    if @try_append(shard, record) {
      @next_shard = shard + 1
      return shard
    }
  }

  none
}

fn Simulation.next_sound_shard(edit self) -> ShardId? {
  claim identical(self, Simulation { ..old self, sound_shards: @sound_shards })
  claim match result {
    some(shard) => @counts_as_sound(shard)
    none => every shard: ShardId { not @counts_as_sound(shard) }
  }

  if @sound_shards is none {
    shards = List.filled_by(@cluster.shards.size, shard => ShardId(shard))
    @sound_shards = shards.filter(shard => @is_sound(shard))
  }

  sound = @sound_shards else panic("they've just been found")
  sound.get(sound.partition_point(shard => shard < @next_shard)) else sound.first()
}

// Slowness and loss don't count, since the shard's records may still get through.
fn Simulation.is_sound(self, shard: ShardId) -> Bool {
  not @retiring.has(shard) and @cluster.shards[shard].all(replica => {
    node: Node = :replica(replica.id)
    @is_up(node) and not replica.is_filling
  })
}

// It's running and connected.
fn Simulation.is_up(self, node: Node) -> Bool {
  not @crashed.has(node) and not @network.is_isolated(node)
}

fn Simulation.try_append(edit self, shard: ShardId, record: Str) -> Bool {
  claim if result {
    @cluster.stores_one_more(old @cluster, shard, record)
  } else {
    @cluster.stores_same_as(old @cluster)
  }

  not @crashed.has(primary_of(shard)) and @cluster.append(shard, record) is not none
}

fn Simulation.tick(edit self) {
  for node in @cluster.nodes() {
    if not @crashed.has(node) { @cluster.tick(node) }
  }

  @route_new_messages()
  @agenda.schedule_tick(@now + tick_interval)
}

fn Simulation.deliver(edit self, id: MessageId) {
  // The message has gone if it was for a machine that has since been replaced.
  to = copy @cluster.in_flight.get(id)?.to else return
  was_filling = @cluster.is_filling(to)
  if not @crashed.has(to) { @cluster.deliver(id) }
  if was_filling and not @cluster.is_filling(to) {
    @sound_shards = none
    @seal_retiring()
  }

  if @transit.release(id, @cluster.in_flight) { @cluster.discard(id) }
  @route_new_messages()

  if @cluster.history_of(to).cuts.size - 1 > @commits.size {
    @commits.push(Commit { time: @now, leader: to })
  }
}

fn Simulation.route_new_messages(edit self) {
  for id in @routed_count..@cluster.sent_count {
    envelope = @cluster.in_flight[id]
    delays = @network.delays(envelope.from, envelope.to)
    if not @transit.send(edit @agenda, id, envelope, @now, delays) { @cluster.discard(id) }
  }

  @routed_count = @cluster.sent_count
}

fn Simulation.ending(edit self) -> Ending? {
  if @agenda.has_steps() { return none }
  if @is_settled() { return :settled }

  progress = @measure_progress()
  if progress != @progress {
    (@progress, @quiet_from) = (progress, max(@now, @quiet_from))
  }

  if @seems_stuck() { :stalled } else { none }
}

// The steps are over, and nothing has changed for a long time.
pub fn Simulation.seems_stuck(self) -> Bool {
  not @agenda.has_steps() and @now >= @quiet_from + @longest_lull()
}

// How long a cluster that isn't stuck may go without progress. Before an election, the voters may
// wait twice for a leader. That and a commit then take about seven trips, or eleven if the winner
// has to outbid a rival. This leaves room for some messages to be lost.
fn Simulation.longest_lull(self) -> Duration {
  patience = @cluster.voters.map(voter => voter.patience).max() else panic("there's a voter")
  max(10s, tick_interval * patience * 4) + @network.longest_delay() * 20
}

// Every stored record is in the feed or lost, and every node that can hear has filled, and knows
// all that concerns it.
fn Simulation.is_settled(self) -> Bool {
  claim if result { @has_nothing_waiting() }

  latest = @history().latest()
  for shard, replicas in @cluster.shards {
    mark = latest.mark(shard)
    if replicas.any(replica => replica.is_filling and @is_up(:replica(replica.id))) { return false }
    if mark.length < @kept(shard) or mark.is_final != @retiring.has(shard) { return false }
  }

  @cluster.nodes().all(node => @cuts_awaited_by(node) == 0)
}

// A node that's down or cut off awaits none, and nor does one that knows its shard has retired.
pub fn Simulation.cuts_awaited_by(self, node: Node) -> Int {
  known = @cluster.history_of(node)
  if not @is_up(node) { return 0 }
  if node is :replica(id) and known.latest().mark(id.shard).is_final { return 0 }
  @history().cuts.size - known.cuts.size
}

// This grows whenever a node stores a record, is sealed, learns a cut or gets on with filling.
fn Simulation.measure_progress(self) -> Int {
  @cluster.nodes().sum(node => @cluster.history_of(node).cuts.size)
    + @cluster.shards.sum(shard => shard.sum(progress_of))
}

fn progress_of(replica: Replica) -> Int {
  steps_left = replica.awaited.size + Int(replica.is_filling)
  replica.log.size + Int(replica.is_sealed) + replica.epoch - steps_left
}

fn primary_of(shard: ShardId) -> Node { :replica(ReplicaId { shard, index: 0 }) }
