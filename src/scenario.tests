fn changing(change: Change) -> Action { :change(Box.of(change)) }

test "every kind of line is read" {
  scenario = parse("""
    # A comment.
    voters 2
    replicas 3

    0s add books
    0s send books  Ito  cites #4
    5ms stream any 10 every 2ms
    1s slow books/2 1.5s
    1s crash voter
    1s restart voter/1
    1s isolate books/2
    1s reconnect books/2
    1s replace books/1
    1m lose 10%
    1m duplicate 100%
    1m jitter 0s
    1h retire books
    """)

  backup: Node = :replica(ReplicaId { shard: 0, index: 2 })
  expect scenario.layout == Layout { voters: 2, replicas: 3 } and scenario.shard_names == ["books"]
  expect scenario.steps.map(step => (step.time, step.action)) == [
    (0s, changing(:add_shard)),
    (0s, :send(:shard(0), "Ito  cites #4")),
    (5ms, :stream(:any_shard, 10, 2ms)),
    (1s, changing(:slow([backup], 1500ms))),
    (1s, changing(:crash([:voter(0), :voter(1)]))),
    (1s, changing(:restart([:voter(1)]))),
    (1s, changing(:isolate([backup]))),
    (1s, changing(:reconnect([backup]))),
    (1s, changing(:replace(ReplicaId { shard: 0, index: 1 }))),
    (1m, changing(:lose(10))),
    (1m, changing(:duplicate(100))),
    (1m, changing(:jitter(0s))),
    (1h, changing(:retire(0))),
  ]
  expect scenario.node_name(backup) == "books/2"
}

fn mistake_in(second_line: Str) -> Text {
  _ = parse("1s add books\n{second_line}") catch e {
    expect e.number == 2
    return e.reason
  }

  "none"
}

test mistake_in {
  "hello"                     => "expected 'TIME ACTION', 'voters N' or 'replicas N'"
  "voters 3"                  => "'voters' and 'replicas' have to come before the first step"
  "soon add maps"             => "expected a time such as 250ms or 2s, not 'soon'"
  "999ms add maps"            => "999ms is earlier than the step above it"
  "1s burn books"             => "there's no action called 'burn'"
  "1s add books"              => "shard 'books' has already been added"
  "1s add any"                => "a shard can't be called 'any'"
  "1s add voter"              => "a shard can't be called 'voter'"
  "1s add Maps_2-b"           => "none"
  "1s add 2nd"                => "a shard's name is a letter followed by letters, digits, - and _"
  "1s add a/b"                => "a shard's name is a letter followed by letters, digits, - and _"
  "1s send books"             => "expected 'TIME send SHARD RECORD'"
  "1s send maps x"            => "no shard called 'maps' has been added"
  "1s send any: x"            => "expected a key after 'any:'"
  "1s stream any: 0 every 1s" => "expected a key after 'any:'"
  "1s send any:k"             => "expected 'TIME send SHARD RECORD'"
  "1s send books:k x"         => "no shard called 'books:k' has been added"
  "1s stream any -1 every 1s" => "expected a number of records, not '-1'"
  "1s crash books/2"          => "there's no node 'books/2': the last is books/1"
  "1s crash voter/-1"         => "there's no node 'voter/-1': the last is voter/2"
  "1s replace voter/0"        => "a voter can't be replaced"
  "1s replace voter"          => "a voter can't be replaced"
  "1s replace books"          => "expected one replica, such as books/0, and not a whole shard"
  "1s replace books/2"        => "there's no node 'books/2': the last is books/1"
  "1s replace"                => "expected 'TIME replace SHARD/N'"
  "1s jitter -1s"             => "a time can't be negative"
  "1s lose 101%"              => "expected a percentage from 0% to 100%, not '101%'"
}

test "a retired shard's name can't be used again" {
  expect parse("0s add a\n0s retire a\n1s add a") fails InvalidLine { number: 3, .. }
}

test "a group has from 1 to 99 nodes" {
  expect parse("voters {each(0, 100)}") fails InvalidLine { number: 1, .. }
  expect parse("replicas {each(1, 99)}") succeeds
}

test "a whole shard can't be replaced, even if it has just one replica" {
  expect parse("replicas 1\n0s add a\n0s replace a") fails InvalidLine { number: 3, .. }
}

test "a file from Windows reads the same" {
  expect parse("\u{feff}0s add a\r\n0s send a x\r\n") == parse("0s add a\n0s send a x")
}

test "a key is the rest of its word, compared exactly, and isn't part of the record" {
  keys = ["k", "K", "k:", ":k", ":", "k:j", "a", "any", "#", "a/0", "\u{e9}", "e\u{301}", "\u{a0}"]
  sends = keys.map(key => "0s send any:{key}\t{key} any:{key}\n").join("")
  streams = keys.map(key => "0s stream any:{key} 2 every 1s\n").join("")
  steps = parse("0s add a\n{sends}{streams}").steps[1..]
  for id, key in keys {
    expect steps[id].action == :send(:keyed(id), "{key} any:{key}")
    expect steps[keys.size + id].action == :stream(:keyed(id), 2, 1s)
  }
}
