// Judges whether a run has gone so long without progress that it seems to be stuck.
import ./agenda { tick_interval }
import ./fleet { Fleet }
import ./replica { Replica }

// A stretch of time without progress. Its start may still be ahead.
pub type Lull { start: Duration = 0s, progress: Int = 0 }

pub fn Lull.new() -> Lull { Lull {} }

pub fn Lull.restart(edit self, start: Duration) { @start = start }

pub fn Lull.note_progress(edit self, fleet: Fleet, now: Duration) {
  progress = measure_progress(fleet)
  if progress != @progress { self = Lull { start: max(now, @start), progress } }
}

pub fn Lull.is_too_long(self, fleet: Fleet, now: Duration) -> Bool {
  now >= @start + longest_lull(fleet)
}

// How long a cluster that isn't stuck may go without progress. Before an election, the voters may
// wait twice for a leader. That and a commit then take about seven trips, or eleven if the winner
// has to outbid a rival. This leaves room for some messages to be lost.
fn longest_lull(fleet: Fleet) -> Duration {
  wait =
    fleet.cluster.voters.map(voter => voter.allegiance.wait).max() else panic("there's a voter")
  max(10s, tick_interval * wait * 4) + fleet.network.longest_delay() * 20
}

// This grows whenever a node stores a record, is sealed, learns a cut or gets on with filling.
pub fn measure_progress(fleet: Fleet) -> Int {
  fleet.cluster.nodes().sum(node => fleet.cluster.history_of(node).cuts.size)
    + fleet.cluster.shards.sum(shard => shard.sum(progress_of))
}

fn progress_of(replica: Replica) -> Int {
  steps_left = replica.awaited.size + Int(replica.is_filling)
  replica.log.size + Int(replica.is_sealed) + replica.epoch - steps_left
}
