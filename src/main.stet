// citefeed: plays a scenario, and answers one question about the feed that results.
import cli
import io
import system
import ./scenario
import ./simulation { Ending }
import ./views { Run }

// Simulates citation shards and their voters, and shows the feed that they agree on.
data Options {
  seed: Int = 1,     // chooses which messages are lost, repeated and delayed
  until: Deadline?,  // stop at this simulated time, such as 500ms
  exact: Bool,       // print records just as they're stored, even control characters
  command: Command,
}

type Command =
  | feed(scenario: cli.FileOrDash)  // print every record, in order
  | cuts(scenario: cli.FileOrDash)  // print the committed cuts
  // print where these positions' records came from
  | locate(scenario: cli.FileOrDash, positions: Positions)
  | position(scenario: cli.FileOrDash, shard: Text, offset: Size)  // print a record's position

type Deadline = Duration where it >= 0s, "can't be negative"
type Positions = List<Int> where it.size > 0

Options is cli.Cli { command as "COMMAND" }

fn Command.scenario_file(self) -> cli.FileOrDash {
  match self {
    :feed(file) | :cuts(file) | :locate(file, _) | :position(file, _, _) => file
  }
}

fn answer(command: Command, run: Run, is_exact: Bool) -> Text {
  match command {
    :feed(_) => run.feed(is_exact)
    :cuts(_) => run.cuts()
    :locate(_, positions) => run.feed_rows(positions, is_exact)
    :position(_, shard, offset) => "{run.position_of(shard, offset)}\n"
  }
}

// The exit code once the answer has been printed. A stall or a loss may leave the feed or its cuts
// short, but a position is permanent.
table exit_code_after(command: Command, ending: Ending, has_lost_records: Bool) -> u8 {
  :feed(_) or :cuts(_) | :stalled | _    => 4
  :feed(_) or :cuts(_) | _        | true => 5
  _                    | _        | _    => 0
}

fn report(exit_code: u8, message: Str) -> u8 {
  io.report(exit_code, "citefeed: {system.unquoted_line(message)}")
}

fn main() -> u8 {
  options = cli.read<Options>("citefeed") catch e { return cli.report(e) }
  file = options.command.scenario_file()
  bytes = io.reader_or_stdin(file.path()).read_all() catch e { return report(2, "{e}") }
  text = bytes.utf8() else return report(2, "the scenario isn't UTF-8")
  plan = scenario.parse(text) catch e { return report(2, "line {e.number}: {e.reason}") }

  run = Run(plan, options.seed, options.until)
  for line in run.summary() { Log.line("citefeed: {system.unquoted_line(line)}") }
  output = answer(options.command, run, options.exact) catch e { return report(1, e.reason) }
  io.with_stdout(add => add(output)) catch e { return report(3, "output was lost: {e}") }
  exit_code_after(options.command, run.ending, run.has_lost_records())
}
