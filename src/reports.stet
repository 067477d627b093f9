// What a voter has heard of the replicas' logs, and the cut that this allows.
import ./cuts { Cut, Mark, ShardId }
import ./messages { GroupSize, ReplicaId, Report, primary_of }

pub type Reports {
  pub readonly replicas: GroupSize,
  // A shard joins just by reporting, so this is one more than the highest that has.
  shard_count: Size = 0,
  heard: Map<ReplicaId, Report> = Map(),
}
  claim every id, _ in @heard { id.shard < @shard_count }

pub fn Reports.new(replicas: GroupSize) -> Reports { Reports { replicas } }

// A replica that hasn't reported counts as holding nothing.
pub fn Reports.latest(self, id: ReplicaId) -> Report { @heard.get(id) else Report {} }

// So does one whose epoch isn't its primary's, since their offsets may not mean the same records.
pub spec fn Reports.mark(self, id: ReplicaId) -> Mark {
  primary = ReplicaId { shard: id.shard, index: 0 }
  if @latest(id).epoch == @latest(primary).epoch { @latest(id).mark } else { Mark {} }
}

pub spec fn supersedes(report: Report, earlier: Report) -> Bool {
  report.epoch > earlier.epoch
    or (report.epoch == earlier.epoch and report.mark.extends(earlier.mark))
}

// Ignores a report that a later one has overtaken. A new backup's are ignored too, until it reaches
// what the old machine reported in the same epoch.
pub fn Reports.note(edit self, id: ReplicaId, report: Report) {
  claim @replicas == old @replicas
  claim every other: ReplicaId {
    @latest(other)
      == if other == id and supersedes(report, (old self).latest(id)) {
        report
      } else {
        (old self).latest(other)
      }
  }

  @shard_count = max(@shard_count, id.shard + 1)
  Report { epoch, mark } = @latest(id)
  if report.epoch > epoch or (report.epoch == epoch and report.mark.follows(mark)) {
    @heard[id] = report
  }
}

// Each shard either stands still, or moves to a mark that all of its replicas have reported.
pub spec fn Reports.justify(self, previous: Cut, cut: Cut) -> Bool {
  every id: ReplicaId {
    id.index >= @replicas
      or cut.mark(id.shard) == previous.mark(id.shard)
      or @mark(id).extends(cut.mark(id.shard))
  }
}

pub spec fn Reports.all_end_at(self, shard: ShardId, end: Mark) -> Bool {
  end.is_final and every index in 0..@replicas { @mark(ReplicaId { shard, index }) == end }
}

pub fn Reports.next_cut(self, previous: Cut) -> Cut {
  claim result.extends(previous) and @justify(previous, result)

  // A shard is held up by nothing but its own slowest replica.
  claim every shard: ShardId {
    previous.mark(shard).is_final or any index in 0..@replicas {
      result.length(shard) >= @mark(ReplicaId { shard, index }).length
    }
  }

  // It retires once all of its replicas have reported the same end.
  claim every shard: ShardId, end: Mark {
    if @all_end_at(shard, end) and end.extends(previous.mark(shard)) { result.mark(shard) == end }
  }

  shard_count = max(@shard_count, previous.marks.size)
  Cut(List.filled_by(shard_count, shard => @next_mark(shard, previous.mark(shard))))
}

// The reports may be behind the previous cut, if another voter proposed it.
fn Reports.next_mark(self, shard: ShardId, previous: Mark) -> Mark {
  reached = @reached_by_all(shard)
  if reached.follows(previous) { reached } else { previous }
}

fn Reports.reached_by_all(self, shard: ShardId) -> Mark {
  claim every index in 0..@replicas { @mark(ReplicaId { shard, index }).extends(result) }
  claim any index in 0..@replicas { @mark(ReplicaId { shard, index }).length == result.length }
  claim every end: Mark {
    if @all_end_at(shard, end) { result == end }
  }

  primary = @latest(primary_of(shard))
  var reached = primary.mark
  for index in 1..@replicas {
    Report { epoch, mark } = @latest(ReplicaId { shard, index })
    if epoch != primary.epoch { return Mark {} }
    reached = Mark {
      length: min(reached.length, mark.length),
      is_final: reached.is_final and mark == reached,
    }
  }

  reached
}
