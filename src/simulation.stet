// Plays a scenario on a cluster, in simulated time. The same seed always gives the same run.
import ./agenda { Agenda, tick_interval }
import ./batches { label_of }
import ./cluster { MessageId }
import ./cuts { ShardId }
import ./fleet { Fleet }
import ./history { History }
import ./intake { Intake }
import ./losses
import ./lull { Lull }
import ./messages { Node }
import ./scenario { Action, Change, Scenario }
import ./transit { Transit }

// When a cut was first committed, and by which voter.
pub data Commit { time: Duration, leader: Node }

pub type Ending = settled | stalled | out_of_time

pub type Simulation {
  pub readonly fleet: Fleet,
  pub readonly intake: Intake = Intake(),
  pub readonly agenda: Agenda,
  pub readonly now: Duration = 0s,
  // The first is for cut 1.
  pub readonly commits: List<Commit> = [],
  // How many records all of the streams have made up.
  pub readonly streamed_count: Size = 0,
  // How many of the cluster's messages have been put on the network.
  routed_count: Size = 0,
  transit: Transit = Transit(),
  lull: Lull = Lull(),
}

pub fn Simulation.new(scenario: Scenario, seed: Int) -> Simulation {
  Simulation { fleet: Fleet(scenario.layout, seed), agenda: Agenda(scenario.steps) }
}

// Runs to the end of the scenario, and on until the cluster has settled. It stops at the deadline
// if there is one, and otherwise gives up if the cluster stalls.
pub fn Simulation.run(edit self, until: Duration? = none) -> Ending {
  claim if result is :settled { @has_nothing_waiting() }

  // Only settling ends a run before its deadline.
  claim match until {
    some(deadline) => result is :settled or (result is :out_of_time and @now == deadline)
    none => result is not :out_of_time
  }

  loop {
    if until is some(deadline) and @agenda.next_due().time > deadline {
      @now = deadline
      return :out_of_time
    }

    if @step() is some(ending) and (ending is :settled or until is none) { return ending }
  }
}

// The history of whichever voter knows the most cuts.
pub fn Simulation.history(self) -> read History {
  @fleet.cluster.history_of(@commits.last()?.leader else :voter(0))
}

// How many of a shard's records aren't lost.
pub fn Simulation.kept(self, shard: ShardId) -> Size {
  claim every replica in @fleet.cluster.shards[shard] { replica.log.size <= result }

  losses.kept(@fleet.cluster.shards[shard], @transit)
}

pub fn Simulation.lost(self) -> Int {
  var count: Int = @intake.stored
  for shard in 0..@fleet.cluster.shards.size { count -= @kept(shard) }
  count
}

// Every record that a replica holds has a position, just the shards that were told to retire have,
// and each newcomer has filled unless it's crashed or isolated.
pub spec fn Simulation.has_nothing_waiting(self) -> Bool {
  every shard, replicas in @fleet.cluster.shards {
    @history().latest().mark(shard).is_final == @fleet.retiring.has(shard)
      and every replica in replicas {
        node: Node = :replica(replica.id)
        @history().latest().length(shard) >= replica.log.size
          and (not replica.is_filling
            or @fleet.crashed.has(node)
            or @fleet.network.is_isolated(node))
      }
  }
}

// Plays the next event. Returns how the run would end, if it could end here.
pub fn Simulation.step(edit self) -> Ending? {
  claim if result == :settled { @has_nothing_waiting() }

  (time, event) = @agenda.pop()
  @now = time
  match event {
    :perform(action) => {
      // A message that's on its way may have been sent when the network was far slower.
      @lull.restart(max(@now, @agenda.last_delivery))
      @perform(action)
    }
    :deliver(id) => @deliver(id)
    :tick => {
      @tick()
      return @ending()
    }
  }

  none
}

fn Simulation.perform(edit self, action: Action) {
  match action {
    :send(destination, record) => @intake.take_in(edit @fleet, destination, record)
    // This is just the stream's next record. The agenda has the rest.
    :stream(destination, count, _) => if count > 0 {
      @streamed_count += 1
      @intake.take_in(edit @fleet, destination, "citation {@streamed_count}")
    }
    :change(change) => @apply(change)
  }
}

fn Simulation.apply(edit self, change: Change) {
  held = @fleet.cluster.in_flight.size
  @fleet.apply(change)

  // A replacement that goes ahead drops the messages for the old machine.
  in_flight = @fleet.cluster.in_flight
  if in_flight.size < held { @transit.forget_dropped_batches(in_flight) }
}

fn Simulation.tick(edit self) {
  @fleet.tick()
  @route_new_messages()
  @agenda.schedule_tick(@now + tick_interval)
}

fn Simulation.deliver(edit self, id: MessageId) {
  is_last_copy = @transit.release(id)

  // The message has gone if it was for a machine that has since been replaced.
  to = copy @fleet.cluster.in_flight.get(id)?.to else return
  @fleet.deliver(id, to)
  if is_last_copy and @fleet.discard(id) is some(discarded) { @transit.forget(discarded) }
  @route_new_messages()
  @note_commit(to)
}

// Nodes have no clock, so a commit has to be seen as it happens. A leader commits a cut only as a
// message reaches it, and is the first node to know that cut.
fn Simulation.note_commit(edit self, node: Node) {
  if @fleet.cluster.history_of(node).cuts.size - 1 > @commits.size {
    @commits.push(Commit { time: @now, leader: node })
  }
}

fn Simulation.route_new_messages(edit self) {
  for id in @routed_count..@fleet.cluster.sent_count {
    envelope = @fleet.cluster.in_flight[id]
    label = label_of(envelope)
    delays = @fleet.delays(envelope.from, envelope.to)
    if not @transit.send(edit @agenda, id, label, @now, delays) { @fleet.discard(id) }
  }

  @routed_count = @fleet.cluster.sent_count
}

fn Simulation.ending(edit self) -> Ending? {
  if @agenda.has_steps() { return none }
  if @is_settled() { return :settled }

  @lull.note_progress(@fleet, @now)
  if @seems_stuck() { :stalled } else { none }
}

// The steps are over, and nothing has changed for a long time.
pub fn Simulation.seems_stuck(self) -> Bool {
  not @agenda.has_steps() and @lull.is_too_long(@fleet, @now)
}

// Every stored record is in the feed or lost, and every node that can hear has filled, and knows
// all that concerns it.
fn Simulation.is_settled(self) -> Bool {
  claim if result { @has_nothing_waiting() }

  latest = @history().latest()
  for shard, replicas in @fleet.cluster.shards {
    mark = latest.mark(shard)
    if replicas.any(replica => replica.is_filling and @fleet.is_up(:replica(replica.id))) {
      return false
    }

    if mark.length < @kept(shard) or mark.is_final != @fleet.retiring.has(shard) { return false }
  }

  @fleet.cluster.nodes().all(node => @cuts_awaited_by(node) == 0)
}

// A node that's down or cut off awaits none, and nor does one that knows its shard has retired.
pub fn Simulation.cuts_awaited_by(self, node: Node) -> Int {
  known = @fleet.cluster.history_of(node)
  if not @fleet.is_up(node) { return 0 }
  if node is :replica(id) and known.latest().mark(id.shard).is_final { return 0 }
  @history().cuts.size - known.cuts.size
}
