// What the tests share, whatever they run. simulation.tests and main.tests begin with the helpers
// that play a scenario.
import ./cuts { Cut, Mark }

// A cut in which no shard has retired.
pub fn cut_of(lengths: [Size]) -> Cut { Cut(lengths.map(length => Mark { length })) }

// The words of each line below the heading.
pub fn rows_of(output: Str) -> List<List<Text>> {
  output.lines()[1..].map(line => line.words().map(word => copy word))
}

// One of two things, or of three.
pub type Pair = Int where 0 <= it <= 1
pub type Trio = Int where 0 <= it <= 2

pub type Few = Int where 0 <= it <= 4
pub type Seconds = Int where 1 <= it <= 60

// The first cut is committed at 22ms, and has reached every node by 33ms.
pub type Millis = Int where 0 <= it <= 40

// All that a test can draw to happen. Each test narrows this to the kinds that suit its rule.
pub type Incident = send | retire | crash | restart | isolate | reconnect | mend | slow | replace

// An incident that befalls a node. The others are for the shard called a.
pub type Fault = Incident where it is not :send | :retire

// Its lines in a scenario. By default, a slow node stays slow for longer than any test.
pub fn Incident.steps(self, time: Duration, node: Str, slowness: Duration = 1h) -> Text {
  match self {
    :send => "{time} send a sent at {time}\n"
    :retire => "{time} retire a\n"
    :crash | :restart | :isolate | :reconnect | :replace => "{time} {@name} {node}\n"
    :mend => "{time} restart {node}\n{time} reconnect {node}\n"
    :slow => "{time} slow {node} {slowness}\n"
  }
}

// The faults that put a node out of action.
pub const breakages: [Incident] = [:crash, :isolate, :slow]
pub type Breakage = Incident where breakages.has(it)

pub table Target | node: Str {
  a              | "a"
  primary        | "a/0"
  backup         | "a/1"
  voters         | "voter"
  first_leader   | "voter/2"
  follower       | "voter/0"
}

// A few incidents at one moment, among shard a and three voters. None loses a record.
pub data Trouble { incident: Incident, target: Target }
  where incident is :send | :retire | :crash | :restart | :isolate

pub type Troubles = List<Trouble> where it.size <= 3

pub fn steps_at(time: Duration, troubles: [Trouble]) -> Text {
  troubles.map(trouble => trouble.incident.steps(time, trouble.target.node)).join("")
}

// In milliseconds.
pub type Pause = Int where 0 <= it <= 30

// A series of incidents among the replicas of shard a.
pub data Mishap { pause: Pause, incident: Incident, index: Trio }
  where incident is :retire | :replace | :crash | :isolate | :slow | :mend

pub type Mishaps = List<Mishap> where it.size <= 12

// Each mishap's time and lines, from 50ms on.
pub fn timed_steps(mishaps: [Mishap], replicas: Int) -> List<(Duration, Text)> {
  var time = 50ms, steps = List<(Duration, Text)>()
  for mishap in mishaps {
    time += 1ms * mishap.pause
    steps.push((time, mishap.incident.steps(time, "a/{mishap.index % replicas}", slowness: 40ms)))
  }

  steps
}
