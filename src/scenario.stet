// Reads a scenario, which says what happens to the cluster and when. README.md has the format.
import time
import ./cuts { ShardId }
import ./messages { GroupSize, Layout, Node, ReplicaId }
import ./network { Percent }

// Keys are numbered from 0, in the order that they first appear.
pub type KeyId = Size

pub type Destination = shard(ShardId) | any_shard | keyed(KeyId)

pub type Action =
  | send(Destination, record: Text)
  | stream(Destination, count: Size, gap: Duration)
  // Without the box, each of a scenario's millions of records would take more room.
  | change(Box<Change>)

// An action on the machines or their network.
pub type Change =
  | add_shard
  | retire(ShardId)
  | slow(List<Node>, Duration)
  | crash(List<Node>)
  | restart(List<Node>)
  | isolate(List<Node>)
  | reconnect(List<Node>)
  | replace(ReplicaId)
  | lose(Percent)
  | duplicate(Percent)
  | jitter(Duration)

pub data Step { time: Duration, action: Action }

pub type Scenario {
  pub readonly layout: Layout = Layout {},
  pub readonly shard_names: List<Text> = [],
  pub readonly steps: List<Step> = [],
  key_ids: Map<Text, KeyId> = Map(),
}

pub data InvalidLine { number: Int, reason: Text }

type Mistake { reason: Text }

table Verb  | operands: Str {
  add       | "SHARD"
  retire    | "SHARD"
  send      | "SHARD RECORD"
  stream    | "SHARD COUNT every DURATION"
  slow      | "NODE DURATION"
  crash     | "NODE"
  restart   | "NODE"
  isolate   | "NODE"
  reconnect | "NODE"
  replace   | "SHARD/N"
  lose      | "N%"
  duplicate | "N%"
  jitter    | "DURATION"
}

const name_characters = ascii_set_where(c => c is 'a'..='z' | 'A'..='Z' | '0'..='9' | '-' | '_')

pub fn parse(text: Str) -> Scenario {
  var scenario = Scenario {}
  for index, line in text.trim_prefix("\u{feff}").lines() {
    scenario.read_line(line) catch e { fail InvalidLine { number: index + 1, reason: e.reason } }
  }

  scenario
}

pub fn Scenario.node_name(self, node: Node) -> Text {
  match node {
    :voter(id) => "voter/{id}"
    :replica(id) => "{@shard_names[id.shard]}/{id.index}"
  }
}

pub fn Scenario.find_shard(self, name: Str) -> ShardId? {
  @shard_names.find_where(known => known == name)
}

fn Scenario.read_line(edit self, line: Str) {
  if line.is_blank() or line.trim_start().starts_with("#") { return }

  words = line.words().list()
  match words {
    ["voters", size] => @layout.voters = @read_group_size(size)
    ["replicas", size] => @layout.replicas = @read_group_size(size)
    [time_word, verb_word, ..] => {
      at = read_duration(time_word)
      if @steps.last() is some(last) and at < last.time {
        refuse("{time_word} is earlier than the step above it")
      }

      verb = Verb.from_name(verb_word) else refuse("there's no action called '{verb_word}'")
      action = @read_action(verb, words[2..], line)
      @steps.push(Step { time: at, action })
    }
    else => refuse("expected 'TIME ACTION', 'voters N' or 'replicas N'")
  }
}

fn Scenario.read_group_size(self, word: Str) -> GroupSize {
  if not @steps.is_empty() {
    refuse("'voters' and 'replicas' have to come before the first step")
  }

  if word.to_int() is some(number) and GroupSize.of(number) is some(size) { return size }
  refuse("expected a number from 1 to 99, not '{word}'")
}

fn Scenario.read_action(edit self, verb: Verb, operands: [Str], line: Str) -> Action {
  match (verb, operands) {
    (:send, [name, _, ..]) => :send(@read_destination(name), after_words(line, 3))
    (:stream, [name, count, "every", gap]) =>
      :stream(@read_destination(name), read_count(count), read_duration(gap))
    else => :change(Box.of(@read_change(verb, operands)))
  }
}

fn Scenario.read_change(edit self, verb: Verb, operands: [Str]) -> Change {
  match (verb, operands) {
    (:add, [name]) => {
      @name_new_shard(name)
      :add_shard
    }
    (:retire, [name]) => :retire(@read_shard(name))
    (:slow, [name, delay]) => :slow(@read_nodes(name), read_duration(delay))
    (:crash, [name]) => :crash(@read_nodes(name))
    (:restart, [name]) => :restart(@read_nodes(name))
    (:isolate, [name]) => :isolate(@read_nodes(name))
    (:reconnect, [name]) => :reconnect(@read_nodes(name))
    (:replace, [name]) => :replace(@read_replaceable(name))
    (:lose, [percent]) => :lose(read_percent(percent))
    (:duplicate, [percent]) => :duplicate(read_percent(percent))
    (:jitter, [delay]) => :jitter(read_duration(delay))
    else => refuse("expected 'TIME {verb.name} {verb.operands}'")
  }
}

fn Scenario.name_new_shard(edit self, name: Str) {
  if not name.bytes[0].is_letter() or not name.bytes.all(byte => name_characters.has(byte)) {
    refuse("a shard's name is a letter followed by letters, digits, - and _")
  }

  if name is "any" | "voter" { refuse("a shard can't be called '{name}'") }
  if @find_shard(name) is not none { refuse("shard '{name}' has already been added") }
  @shard_names.push(name)
}

fn Scenario.read_shard(self, name: Str) -> ShardId {
  @find_shard(name) else refuse("no shard called '{name}' has been added")
}

// Reads `books`, `any` or `any:KEY`.
fn Scenario.read_destination(edit self, word: Str) -> Destination {
  match word.cut(':') {
    ("any", none) => :any_shard
    ("any", some("")) => refuse("expected a key after 'any:'")
    ("any", some(key)) => :keyed(@key_ids.get_or_insert(key, @key_ids.size))
    else => :shard(@read_shard(word))
  }
}

// Reads `voter/1` or `books/0`. With no number, it's the whole group.
fn Scenario.read_nodes(self, word: Str) -> List<Node> {
  (name, number) = word.cut('/')
  group = if name == "voter" {
    List.filled_by(@layout.voters, id => Node.voter(id))
  } else {
    shard = @read_shard(name)
    List.filled_by(@layout.replicas, index => Node.replica(ReplicaId { shard, index }))
  }

  digits = number else return group
  if digits.to_int() is some(index) and group.get(index) is some(node) { return [node] }
  refuse("there's no node '{word}': the last is {name}/{group.size - 1}")
}

fn Scenario.read_replaceable(self, word: Str) -> ReplicaId {
  [:replica(id), ..] = @read_nodes(word) else refuse("a voter can't be replaced")
  if not word.has('/') {
    refuse("expected one replica, such as {word}/0, and not a whole shard")
  }

  id
}

fn read_duration(word: Str) -> Duration {
  duration = time.parse_duration(word) else {
    refuse("expected a time such as 250ms or 2s, not '{word}'")
  }

  if duration < 0s { refuse("a time can't be negative") }
  duration
}

fn read_count(word: Str) -> Size {
  if word.to_int() is some(number) and Size.of(number) is some(count) { return count }
  refuse("expected a number of records, not '{word}'")
}

fn read_percent(word: Str) -> Percent {
  if word.strip_suffix("%")?.to_int() is some(number) and Percent.of(number) is some(percent) {
    return percent
  }

  refuse("expected a percentage from 0% to 100%, not '{word}'")
}

// The rest of the line, with the spaces inside it as they were written.
fn after_words(line: Str, count: Size) -> Str {
  var rest = line.trim()
  for word in line.words().list()[..count] { rest = rest.trim_prefix(word).trim_start() }
  rest
}

fn refuse(reason: Str) -> never { fail Mistake { reason } }
