// Plays a scenario on a cluster, in simulated time. The same seed always gives the same run.
import ./agenda { Agenda, tick_interval }
import ./cluster { MessageId }
import ./cuts { ShardId }
import ./fleet { Fleet }
import ./history { History }
import ./losses
import ./messages { Node, ReplicaId, primary_of }
import ./replica { Replica }
import ./scenario { Action, Change, Destination, KeyId, Scenario }
import ./transit { Transit }

// When a cut was first committed, and by which voter.
pub data Commit { time: Duration, leader: Node }

pub type Ending = settled | stalled | out_of_time

pub type Simulation {
  pub readonly fleet: Fleet,
  pub readonly now: Duration = 0s,
  // The first is for cut 1.
  pub readonly commits: List<Commit> = [],
  pub readonly refused: Size = 0,
  // The keys whose home has ever changed.
  pub readonly moved_keys: Set<KeyId> = Set(),
  agenda: Agenda,
  transit: Transit = Transit(),
  routed_count: Size = 0,
  streamed_count: Size = 0,
  stored_count: Size = 0,
  next_shard: ShardId = 0,
  // The shard that stored each key's latest record.
  homes: Map<KeyId, ShardId> = Map(),
  progress: Int = 0,
  // The time that counts toward a stall begins here, which may still be ahead.
  quiet_from: Duration = 0s,
}

// The shard is sound, or else none is and its primary still takes records.
spec fn Simulation.keeps_its_keys(self, shard: ShardId) -> Bool {
  @fleet.counts_as_sound(shard)
    or ((every other: ShardId { not @fleet.counts_as_sound(other) })
      and not @fleet.retiring.has(shard)
      and not @fleet.crashed.has(:replica(primary_of(shard)))
      and not @fleet.cluster.awaits_primary(shard))
}

pub fn Simulation.new(scenario: Scenario, seed: Int) -> Simulation {
  Simulation { fleet: Fleet(scenario.layout, seed), agenda: Agenda(scenario.steps) }
}

// Runs to the end of the scenario, and on until the cluster has settled. It stops at the deadline
// if there is one, and otherwise gives up if the cluster stalls.
pub fn Simulation.run(edit self, until: Duration? = none) -> Ending {
  claim if result is :settled { @has_nothing_waiting() }

  // Only settling ends a run before its deadline.
  claim match until {
    some(deadline) => result is :settled or (result is :out_of_time and @now == deadline)
    none => result is not :out_of_time
  }

  loop {
    if until is some(deadline) and @agenda.next_due().time > deadline {
      @now = deadline
      return :out_of_time
    }

    if @step() is some(ending) and (ending is :settled or until is none) { return ending }
  }
}

// The history of whichever voter knows the most cuts.
pub fn Simulation.history(self) -> read History {
  @fleet.cluster.history_of(@commits.last()?.leader else :voter(0))
}

// How many of a shard's records aren't lost.
pub fn Simulation.kept(self, shard: ShardId) -> Size {
  claim every replica in @fleet.cluster.shards[shard] { replica.log.size <= result }

  losses.kept(@fleet.cluster.shards[shard], @transit)
}

pub fn Simulation.lost(self) -> Int {
  var count: Int = @stored_count
  for shard in 0..@fleet.cluster.shards.size { count -= @kept(shard) }
  count
}

// Every record that a replica holds has a position, just the shards that were told to retire have,
// and each newcomer has filled unless it's crashed or isolated.
pub spec fn Simulation.has_nothing_waiting(self) -> Bool {
  every shard, replicas in @fleet.cluster.shards {
    @history().latest().mark(shard).is_final == @fleet.retiring.has(shard)
      and every replica in replicas {
        node: Node = :replica(replica.id)
        @history().latest().length(shard) >= replica.log.size
          and (not replica.is_filling
            or @fleet.crashed.has(node)
            or @fleet.network.is_isolated(node))
      }
  }
}

fn Simulation.step(edit self) -> Ending? {
  claim if result == :settled { @has_nothing_waiting() }

  (time, event) = @agenda.pop()
  @now = time
  match event {
    :perform(action) => {
      // A message that's on its way may have been sent when the network was far slower.
      @quiet_from = max(@now, @agenda.last_delivery)
      @perform(action)
    }
    :deliver(id) => @deliver(id)
    :tick => {
      @tick()
      return @ending()
    }
  }

  none
}

fn Simulation.perform(edit self, action: Action) {
  match action {
    :send(destination, record) => @take_in(destination, record)
    // This is just the stream's next record. The agenda has the rest.
    :stream(destination, count, _) => if count > 0 {
      @streamed_count += 1
      @take_in(destination, "citation {@streamed_count}")
    }
    :change(change) => @apply(change)
  }
}

fn Simulation.apply(edit self, change: Change) {
  held = @fleet.cluster.in_flight.size
  @fleet.apply(change)

  // A replacement that goes ahead drops the messages for the old machine.
  in_flight = @fleet.cluster.in_flight
  if in_flight.size < held { @transit.forget_dropped_batches(in_flight) }
}

fn Simulation.take_in(edit self, destination: Destination, record: Str) {
  // An arrival is either counted as refused, or stored once, by a shard that it was sent to.
  claim if @refused == old @refused {
    any shard: ShardId {
      @fleet.cluster.stores_one_more(old @fleet.cluster, shard, record)
        and (destination is not :shard(_) or destination == :shard(shard))
    }
  } else {
    @refused == old @refused + 1 and @fleet.cluster.stores_same_as(old @fleet.cluster)
  }

  // A refused record doesn't move the turn.
  claim @refused == old @refused or @next_shard == old @next_shard

  // While some shard is sound, a record for any shard is stored by a sound one, even with a key.
  claim if destination is not :shard(_)
      and any shard: ShardId { (old @fleet).counts_as_sound(shard) } {
    any shard: ShardId {
      (old @fleet).counts_as_sound(shard)
        and @fleet.cluster.stores_one_more(old @fleet.cluster, shard, record)
    }
  }

  // A record with a key is stored at the end of what's then the key's home, so it's behind all that
  // the key has there. No other home changes, and a refusal changes none.
  claim every key: KeyId {
    if destination == :keyed(key) and @refused == old @refused {
      @homes.get(key) is some(home)
        and @fleet.cluster.stores_one_more(old @fleet.cluster, home, record)
    } else {
      @homes.get(key) == (old @homes).get(key)
    }
  }

  // A key is noted as moved just when it leaves one home for another.
  claim every key: KeyId {
    @moved_keys.has(key)
      == ((old @moved_keys).has(key)
        or ((old @homes).get(key) is some(home) and @homes.get(key) != home))
  }

  // A key isn't moved or refused without cause, and staying doesn't move the turn.
  claim if destination is :keyed(key)
      and (old @homes).get(key) is some(home)
      and (old self).keeps_its_keys(home) {
    @refused == old @refused and @homes.get(key) == home and @next_shard == old @next_shard
  }

  is_stored = match destination {
    :shard(shard) => @fleet.try_append(shard, record)
    :any_shard => @try_each_shard(record) is not none
    :keyed(key) => @try_home(key, record) or @try_new_home(key, record)
  }

  if is_stored { @stored_count += 1 } else { @refused += 1 }
}

// A home that isn't sound would leave the record waiting, so it's only tried if no shard is sound.
fn Simulation.try_home(edit self, key: KeyId, record: Str) -> Bool {
  home = @homes.get(key) else return false
  (@fleet.is_sound(home) or @fleet.next_sound_shard(@next_shard) is none)
    and @fleet.try_append(home, record)
}

fn Simulation.try_new_home(edit self, key: KeyId, record: Str) -> Bool {
  home = @try_each_shard(record) else return false
  if @homes.get(key) is some(earlier) and earlier != home { @moved_keys.add(key) }
  @homes[key] = home
  true
}

// The shards take turns. The turn skips to a sound shard if there is one, and passes over any that
// refuses. Returns the shard that stored the record.
fn Simulation.try_each_shard(edit self, record: Str) -> ShardId? {
  claim @refused == old @refused and identical(@homes, old @homes)
  claim identical(@moved_keys, old @moved_keys)
  claim if result is some(shard) {
    @fleet.cluster.stores_one_more(old @fleet.cluster, shard, record)
  } else {
    @fleet.cluster.stores_same_as(old @fleet.cluster) and @next_shard == old @next_shard
  }

  claim if any shard: ShardId { (old @fleet).counts_as_sound(shard) } {
    result is some(shard) and (old @fleet).counts_as_sound(shard)
  }

  sound = @fleet.next_sound_shard(@next_shard)
  first = sound else @next_shard
  for tried in 0..@fleet.cluster.shards.size {
    invariant @fleet.cluster.stores_same_as(old @fleet.cluster)

    // A sound shard takes the record at the first try.
    invariant if sound is some(shard) { tried == 0 and @fleet.counts_as_sound(shard) }

    shard = (first + tried) % @fleet.cluster.shards.size
    if @fleet.try_append(shard, record) {
      @next_shard = shard + 1
      return shard
    }
  }

  none
}

fn Simulation.tick(edit self) {
  @fleet.tick()
  @route_new_messages()
  @agenda.schedule_tick(@now + tick_interval)
}

fn Simulation.deliver(edit self, id: MessageId) {
  is_last_copy = @transit.release(id, @fleet.cluster.in_flight)

  // The message has gone if it was for a machine that has since been replaced.
  to = copy @fleet.cluster.in_flight.get(id)?.to else return
  @fleet.deliver(id, to)
  if is_last_copy { @fleet.discard(id) }
  @route_new_messages()
  @note_commit(to)
}

// Nodes have no clock, so a commit has to be seen as it happens. A leader commits a cut only as a
// message reaches it, and is the first node to know that cut.
fn Simulation.note_commit(edit self, node: Node) {
  if @fleet.cluster.history_of(node).cuts.size - 1 > @commits.size {
    @commits.push(Commit { time: @now, leader: node })
  }
}

fn Simulation.route_new_messages(edit self) {
  for id in @routed_count..@fleet.cluster.sent_count {
    envelope = @fleet.cluster.in_flight[id]
    delays = @fleet.delays(envelope.from, envelope.to)
    if not @transit.send(edit @agenda, id, envelope, @now, delays) { @fleet.discard(id) }
  }

  @routed_count = @fleet.cluster.sent_count
}

fn Simulation.ending(edit self) -> Ending? {
  if @agenda.has_steps() { return none }
  if @is_settled() { return :settled }

  progress = @measure_progress()
  if progress != @progress {
    (@progress, @quiet_from) = (progress, max(@now, @quiet_from))
  }

  if @seems_stuck() { :stalled } else { none }
}

// The steps are over, and nothing has changed for a long time.
pub fn Simulation.seems_stuck(self) -> Bool {
  not @agenda.has_steps() and @now >= @quiet_from + @longest_lull()
}

// How long a cluster that isn't stuck may go without progress. Before an election, the voters may
// wait twice for a leader. That and a commit then take about seven trips, or eleven if the winner
// has to outbid a rival. This leaves room for some messages to be lost.
fn Simulation.longest_lull(self) -> Duration {
  patience = @fleet.cluster.voters.map(voter => voter.patience).max() else panic("there's a voter")
  max(10s, tick_interval * patience * 4) + @fleet.network.longest_delay() * 20
}

// Every stored record is in the feed or lost, and every node that can hear has filled, and knows
// all that concerns it.
fn Simulation.is_settled(self) -> Bool {
  claim if result { @has_nothing_waiting() }

  latest = @history().latest()
  for shard, replicas in @fleet.cluster.shards {
    mark = latest.mark(shard)
    if replicas.any(replica => replica.is_filling and @fleet.is_up(:replica(replica.id))) {
      return false
    }

    if mark.length < @kept(shard) or mark.is_final != @fleet.retiring.has(shard) { return false }
  }

  @fleet.cluster.nodes().all(node => @cuts_awaited_by(node) == 0)
}

// A node that's down or cut off awaits none, and nor does one that knows its shard has retired.
pub fn Simulation.cuts_awaited_by(self, node: Node) -> Int {
  known = @fleet.cluster.history_of(node)
  if not @fleet.is_up(node) { return 0 }
  if node is :replica(id) and known.latest().mark(id.shard).is_final { return 0 }
  @history().cuts.size - known.cuts.size
}

// This grows whenever a node stores a record, is sealed, learns a cut or gets on with filling.
fn Simulation.measure_progress(self) -> Int {
  @fleet.cluster.nodes().sum(node => @fleet.cluster.history_of(node).cuts.size)
    + @fleet.cluster.shards.sum(shard => shard.sum(progress_of))
}

fn progress_of(replica: Replica) -> Int {
  steps_left = replica.awaited.size + Int(replica.is_filling)
  replica.log.size + Int(replica.is_sealed) + replica.epoch - steps_left
}
