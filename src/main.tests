// The helpers that run the real main on a simulated machine for all of tests/, and then the tests
// of the command line and of printing.
import server/scenarios { CommandResult, run_command }

pub fn with_tool(scene: fn()) {
  scenarios.run(main, autostart: false, files: [("library", library)], scene)
}

// Runs `feed` on a scenario that settles, and checks the lines that follow the summary's first.
pub fn expect_feed(input: Str, feed: Str, notes: [Str] = []) {
  with_tool(() => {
    result = run_command("feed -", input)
    expect result.exit_code == 0 and result.stdout == "{feed}\n"
    expect result.stderr.lines()[1..] == notes
  })
}

pub const feed_of_x = "position  cut  shard  offset  record\n       0    1  a           0  x\n"

// The second record never reaches the backup.
pub const stranded_y = "0s add a\n0s send a x\n100ms crash a/1\n200ms send a y\n"

const slow: Str = embed "../examples/slow.txt"

const library: Str = embed "../examples/library.txt"

const library_summary = """
  citefeed: settled at 940ms, with 7 records in 8 cuts
  citefeed: 1 record refused

  """

fn success(stdout: Str) -> CommandResult {
  CommandResult { stdout: "{stdout}\n", stderr: library_summary }
}

fn not_found(reason: Str) -> CommandResult {
  CommandResult { exit_code: 1, stderr: "{library_summary}citefeed: {reason}\n" }
}

test "README.md's first example" with scenarios {
  stdout = """
    position  cut  shard     offset  record
           0    2  journals       0  Ito 2024 cites Okafor 2019
           1    3  journals       1  Ito 2024 cites Marsh 2001
           2    4  books          0  Okafor 2019 cites Lindqvist 1987

    """
  stderr = "citefeed: settled at 640ms, with 3 records in 4 cuts\n"
  with_tool(() => {
    expect run_command("feed -", input: slow) == CommandResult { stdout, stderr }
    expect run_command("position - books 0", input: slow).stdout == "2\n"
  })
}

test "feed prints every record" with scenarios {
  feed = """
    position  cut  shard      offset  record
           0    2  journals        0  Ito 2024 cites Okafor 2019
           1    3  journals        1  Ito 2024 cites Marsh 2001
           2    4  journals        2  Baptiste 2025 cites Ito 2024
           3    4  preprints       0  Chen 2026 cites Baptiste 2025
           4    5  books           0  Okafor 2019 cites Lindqvist 1987
           5    6  books           1  Marsh 2001 cites Duval 1964
           6    8  preprints       1  Chen 2026 cites Duval 1964
    """
  with_tool(() => {
    expect run_command("feed library") == success(feed)
    expect run_command("feed -", input: library) == success(feed)
  })
}

test "cuts shows shards lagging, joining and retiring" with scenarios {
  cuts = """
    cut   time  leader   positions  journals  books      preprints
      1   22ms  voter/2  none       0         0
      2  122ms  voter/2  0          1         0
      3  172ms  voter/2  1          2         0
      4  462ms  voter/1  2-3        3         0          1
      5  472ms  voter/1  4          3         1          1
      6  522ms  voter/1  5          3         2          1
      7  772ms  voter/1  none       3         2 retired  1
      8  922ms  voter/1  6          3         2 retired  2
    """
  with_tool(() => { expect run_command("cuts library") == success(cuts) })
}

test "locate and position convert both ways" with scenarios {
  rows = """
    position  cut  shard      offset  record
           5    6  books           1  Marsh 2001 cites Duval 1964
           0    2  journals        0  Ito 2024 cites Okafor 2019
    """
  with_tool(() => {
    expect run_command("locate library 5 0") == success(rows)
    expect run_command("position library books 1") == success("5")
  })
}

test "what isn't in the feed exits with 1" with scenarios {
  with_tool(() => {
    expect run_command("locate library 0 7")
      == not_found("there's no position 7: the feed has 7 records")
    expect run_command("locate library -1")
      == not_found("there's no position -1: the feed has 7 records")
    expect run_command("position library books 2") == not_found("books has no record at offset 2")
    expect run_command("position library maps 0")
      == not_found("the scenario has no shard called 'maps'")
  })
}

test "a bad scenario or command line exits with 2" with scenarios {
  with_tool(() => {
    expect run_command("feed -", input: "\n0s retire a") == CommandResult {
      exit_code: 2,
      stderr: "citefeed: line 2: no shard called 'a' has been added\n",
    }

    expect run_command("feed -", input: [0xff])
      == CommandResult { exit_code: 2, stderr: "citefeed: the scenario isn't UTF-8\n" }
    expect run_command("feed x")
      == CommandResult { exit_code: 2, stderr: "citefeed: \"x\": no such file or folder\n" }
    expect run_command(
      each("locate library", "feed library --until=-1s", "position library books -1")
    ).exit_code == 2
  })
}

test "a step that's out of order makes the scenario bad, and its line is named" with scenarios {
  with_tool(() => {
    result = run_command("feed -", input: "0s add a\n2s send a x\n1s send a y\n")
    expect result.exit_code == 2 and result.stdout == "" and result.stderr.contains("line 3")
  })
}

test "a record can't send control codes to the terminal" with scenarios {
  with_tool(() => {
    printed = run_command("feed -", input: "0s add a\n0s send a Müller\u{1b}[2J\u{202e}").stdout
    expect printed.ends_with("  Müller\u{fffd}[2J\u{fffd}\n")
  })
}

test "the seed chooses the faults, and is 1 by default" with scenarios {
  input = "0s add a\n0s jitter 50ms\n0s stream a 5 every 50ms"
  with_tool(() => {
    expect run_command("cuts -", input) == run_command("cuts - --seed 1", input)
    expect run_command("cuts -", input).stdout != run_command("cuts - --seed 2", input).stdout
  })
}

test "the columns still line up after a thousand cuts" with scenarios {
  rows = """
    position   cut  shard  offset  record
           0     1  a           0  citation 1
        1099  1100  a        1099  citation 1100

    """
  with_tool(() => {
    expect run_command("locate - 0 1099", input: "0s add a\n0s stream a 1100 every 10ms").stdout
      == rows
  })
}

test "--exact keeps a record's tabs and direction marks, and changes nothing else" with scenarios {
  (tabbed, hebrew) = ("Ito 2024\tOkafor 2019", "\u{5db}\u{5d4}\u{5df}\u{200f} 2020 cites Ito 2024")
  input = "0s add a\n0s send a {tabbed}\n0s send a {hebrew}\n"
  stdout = """
    position  cut  shard  offset  record
           0    1  a           0  {tabbed}
           1    1  a           1  {hebrew}

    """
  command = each("feed -", "locate - 0 1")
  with_tool(() => {
    safe = run_command(command, input)
    expect safe.stdout == stdout.replace("\t", "\u{fffd}").replace("\u{200f}", "\u{fffd}")
    expect run_command("{command} --exact", input) == CommandResult { stdout, stderr: safe.stderr }
  })
}

test "--exact gives back any record as it was sent" (middle: Text) with scenarios {
  // A record is one line, and the whitespace around it isn't stored.
  record = "<{middle.replace("\n", "\r")}>"
  with_tool(() => {
    expect run_command("feed - --exact", input: "0s add a\n0s send a \t{record} \t\r\n").stdout
      == "position  cut  shard  offset  record\n       0    1  a           0  {record}\n"
  })
}

test "cuts and position ignore --exact" with scenarios {
  command = each("cuts library", "position library books 1")
  with_tool(() => {
    expect run_command("{command} --exact") == run_command(command)
  })
}

test "a cut that only adds or retires a shard has no positions" with scenarios {
  input = "0s add a\n0s stream a 3 every 0s\n100ms add b\n200ms retire a\n300ms send b x\n"
  stdout = """
    cut   time  leader   positions  a          b
      1   22ms  voter/2  0-2        3
      2  112ms  voter/2  none       3          0
      3  222ms  voter/2  none       3 retired  0
      4  322ms  voter/2  3          3 retired  1

    """
  with_tool(() => {
    result = run_command("cuts -", input)
    expect result.exit_code == 0 and result.stdout == stdout
    expect result.stderr.starts_with("citefeed: settled")
  })
}

test "a file from Windows is read, and a record keeps only its inner whitespace" with scenarios {
  sends =
    "0s send a   Ito  cites Marsh \t\r\n0s send a Ito  cites Marsh\r\n0s send a Ito\tDuval\r\n"
  stdout = """
    position  cut  shard  offset  record
           2    1  a           2  Ito\u{fffd}Duval
           0    1  a           0  Ito  cites Marsh
           1    1  a           1  Ito  cites Marsh

    """
  with_tool(() => {
    scenarios.write_file("plan.txt", "\u{feff}# From Windows.\r\n0s add a\r\n\r\n{sends}")
    result = run_command("locate plan.txt 2 0 1")
    expect result.exit_code == 0 and result.stdout == stdout
  })
}

test "locate prints nothing if one of its positions isn't in the feed" with scenarios {
  with_tool(() => {
    result = run_command("locate - 0 1", input: "0s add a\n0s send a x\n")
    expect result.exit_code == 1 and result.stdout == ""
    expect result.stderr.contains("there's no position 1")
  })
}
