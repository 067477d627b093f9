// Which leader a voter follows, if any, and how long it waits before it looks for another.
import ./consensus { Ballot }
import ./messages { VoterId }

// How many ticks a voter's wait has at first, and how many it grows by.
const first_wait = 10

pub type Allegiance {
  // The highest ballot that the voter knows to have won an election.
  pub readonly mandate: Ballot?,
  // That ballot's owner, which may be the voter itself, for as long as the voter follows it.
  pub readonly leader: VoterId? = none,
  // How many ticks a whole wait has.
  pub readonly wait: Size = first_wait,
  // What's left of its wait for the leader or, if it has none, for a candidate to win.
  pub readonly ticks_left: Size = 0,
}
  claim @wait > 0
  claim if @leader is some(leader) { @mandate?.owner == leader and @ticks_left > 0 }

pub fn Allegiance.new(mandate: Ballot? = none) -> Allegiance { Allegiance { mandate } }

pub fn Allegiance.is_waiting(self) -> Bool { @ticks_left > 0 }

pub fn Allegiance.tick(edit self) {
  if @ticks_left > 0 { @ticks_left -= 1 }
  if @ticks_left == 0 { @leader = none }
}

// Follows an election's winner, for one whole wait from now.
pub fn Allegiance.follow(edit self, winner: Ballot) {
  (@mandate, @leader, @ticks_left) = (winner, winner.owner, @wait)
}

// Notes a winner that the voter can't follow, because it has promised someone a higher ballot.
pub fn Allegiance.withhold_from(edit self, winner: Ballot) { (@mandate, @leader) = (winner, none) }

pub fn Allegiance.wait_again(edit self) { @ticks_left = @wait }

pub fn Allegiance.lengthen_wait(edit self) { @wait += first_wait }
