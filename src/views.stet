// What the command prints about a finished run.
import printf
import unicode
import ./history { Source }
import ./scenario { Scenario }
import ./simulation { Ending, Simulation }

pub type Run {
  pub readonly scenario: Scenario,
  simulation: Simulation,
  pub readonly ending: Ending,
}

// A question that the feed has no answer to.
pub data NotFound { reason: Text }

pub fn Run.new(take scenario: Scenario, seed: Int, until: Duration?) -> Run {
  var simulation = Simulation(scenario, seed)
  ending = simulation.run(until)
  Run { scenario, simulation, ending }
}

pub fn Run.feed(self, is_exact: Bool) -> Text {
  @feed_rows(List.filled_by(@simulation.history().feed_size(), position => position), is_exact)
}

// The feed's rows for just these positions. There may be millions, and `format_table` would keep
// every cell, so the columns are sized from the history instead.
pub fn Run.feed_rows(self, positions: [Int], is_exact: Bool) -> Text {
  history = @simulation.history()
  widths = [
    "{history.feed_size()}".size,
    "{history.cuts.size}".size,
    @scenario.shard_names.map(name => name.size).max() else 0,
    "{history.feed_size()}".size,
  ]

  var text = feed_row(widths, feed_headings, "record", is_exact)
  for position in positions {
    (some(number), some(source)) = (history.cut_number(position), history.locate(position))
      else fail NotFound {
        reason: "there's no position {position}: the feed has {records(history.feed_size())}",
      }

    cells: [Str; 4] = [
      "{position}",
      "{number}",
      @scenario.shard_names[source.shard],
      "{source.offset}",
    ]
    text.add(feed_row(widths, cells, @simulation.fleet.cluster.record(source), is_exact))
  }

  text
}

const feed_headings: [Str; 4] = ["position", "cut", "shard", "offset"]

fn feed_row(widths: [Int], cells: [Str], record: Str, is_exact: Bool) -> Text {
  var row = ""
  for column, cell in cells {
    width = max(widths[column], feed_headings[column].size)
    row.add(
      if feed_headings[column] == "shard" { cell.pad_end(width) } else { cell.pad_start(width) }
    )
    row.add("  ")
  }

  if is_exact { "{row}{record}\n" } else { "{row}{printf.replace_control_chars(record)}\n" }
}

pub fn Run.position_of(self, shard_name: Str, offset: Size) -> Size {
  shard = @scenario.find_shard(shard_name)
    else fail NotFound { reason: "the scenario has no shard called '{shard_name}'" }

  if @simulation.history().position_of(Source { shard, offset }) is some(position) {
    return position
  }

  is_stored = shard < @simulation.fleet.cluster.shards.size and offset < @simulation.kept(shard)
  fail NotFound {
    reason: if is_stored {
      "{shard_name} has a record at offset {offset}, but no cut includes it yet"
    } else {
      "{shard_name} has no record at offset {offset}"
    },
  }
}

pub fn Run.cuts(self) -> Text {
  names = @scenario.shard_names[..@simulation.fleet.cluster.shards.size]
  heading: List<Text> = ["cut", "time", "leader", "positions"]
  var rows: List<List<Text>> = [heading + names]
  cuts = @simulation.history().cuts
  for number in 1..cuts.size {
    (cut, first, commit) = (cuts[number], cuts[number - 1].total, @simulation.commits[number - 1])
    positions = match cut.total - first {
      0 => "none"
      1 => "{first}"
      else => "{first}-{cut.total - 1}"
    }

    row: List<Text> = ["{number}", "{commit.time}", @scenario.node_name(commit.leader), positions]
    rows.push(
      row + cut.marks.map(mark => if mark.is_final {
        "{mark.length} retired"
      } else {
        "{mark.length}"
      })
    )
  }

  unicode.format_table(rows, [:right, :right])
}

pub fn Run.has_lost_records(self) -> Bool { @simulation.lost() > 0 }

// How the run ended, and whatever it was still waiting for.
pub fn Run.summary(self) -> List<Text> {
  history = @simulation.history()
  verb = match @ending {
    :settled => "settled"
    :stalled => "stalled, and gave up"
    :out_of_time => "stopped"
  }

  cuts = cut_count(history.cuts.size - 1)
  var lines: List<Text> = [
    "{verb} at {@simulation.now}, with {records(history.feed_size())} in {cuts}",
  ]
  if @simulation.intake.refused > 0 { lines.push("{records(@simulation.intake.refused)} refused") }
  if @has_lost_records() { lines.push("{records(@simulation.lost())} lost") }
  if @simulation.fleet.declined > 0 {
    lines.push("{@simulation.fleet.declined.with_noun("replacement", "replacements")} declined")
  }

  moved = @simulation.intake.moved_keys.size
  if moved > 0 { lines.push("{moved.with_noun("key", "keys")} moved") }

  for shard, replicas in @simulation.fleet.cluster.shards {
    name = @scenario.shard_names[shard]
    mark = history.latest().mark(shard)
    waiting = @simulation.kept(shard) - mark.length
    if waiting > 0 {
      held = replicas.map(replica => "{replica.log.size}").join(", ")
      lines.push("{name} has {records(waiting)} waiting for a cut, and its replicas hold {held}")
    }

    if @simulation.fleet.retiring.has(shard) and not mark.is_final {
      lines.push("{name} is still retiring")
    }

    for replica in replicas {
      if replica.is_filling {
        lines.push("{@scenario.node_name(:replica(replica.id))} is still filling")
      }
    }
  }

  // While a run is going, some node is nearly always behind.
  if @simulation.seems_stuck() {
    for node in @simulation.fleet.cluster.nodes() {
      behind = @simulation.cuts_awaited_by(node)
      if behind > 0 {
        lines.push("{@scenario.node_name(node)} is {cut_count(behind)} behind")
      }
    }
  }

  lines
}

fn cut_count(count: Int) -> Text { count.with_noun("cut", "cuts") }

fn records(count: Int) -> Text { count.with_noun("record", "records") }
