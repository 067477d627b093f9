import ./cuts { Cut, Mark }

// A cut in which no shard has retired.
pub fn cut_of(lengths: [Size]) -> Cut { Cut(lengths.map(length => Mark { length })) }

pub type Target = a | primary | backup | voters | first_leader | follower

pub fn Target.node(self) -> Str {
  match self {
    :a => "a"
    :primary => "a/0"
    :backup => "a/1"
    :voters => "voter"
    :first_leader => "voter/2"
    :follower => "voter/0"
  }
}

pub type Trouble = send | retire | crash(Target) | restart(Target) | isolate(Target)
pub type Troubles = List<Trouble> where it.size <= 3

// Steps at one time, for a scenario that has a shard called a. No message is lost at random.
pub fn steps_at(time: Duration, troubles: [Trouble]) -> Text {
  troubles
    .map(trouble => match trouble {
      :send => "{time} send a sent at {time}\n"
      :retire => "{time} retire a\n"
      :crash(target) => "{time} crash {target.node()}\n"
      :restart(target) => "{time} restart {target.node()}\n"
      :isolate(target) => "{time} isolate {target.node()}\n"
    })
    .join("")
}
