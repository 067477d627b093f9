// The nodes' addresses, and all that they say to each other.
//
// A node never waits for a reply. It repeats its requests at every tick, so any message may be
// lost, repeated or late.
import ./consensus { Ballot }
import ./cuts { Cut, Mark, ShardId }

pub type GroupSize = Int where 1 <= it <= 99

// Every node knows how many voters there are, and how many replicas each shard has.
pub data Layout { voters: GroupSize = 3, replicas: GroupSize = 2 }

pub type VoterId = Size

pub data ReplicaId { shard: ShardId, index: Size }

// This replica takes in the shard's records. The others are backups.
pub const primary_index = 0

pub fn primary_of(shard: ShardId) -> ReplicaId { ReplicaId { shard, index: primary_index } }

pub fn ReplicaId.is_primary(self) -> Bool { @index == primary_index }

pub fn ReplicaId.is_backup(self) -> Bool { not @is_primary() }

// Claims share those three with the code, so this says on its own what they mean.
claim every id: ReplicaId {
  id.is_primary() == (id.index == 0)
    and id.is_backup() == (id.index > 0)
    and primary_of(id.shard) == ReplicaId { ..id, index: 0 }
}

// How many times a shard's primary has been replaced. A new primary may reuse the offsets of lost
// records, so a length says which records it covers only within one epoch.
pub type Epoch = Size

// How far a replica's log has reached.
pub data Report { epoch: Epoch = 0, mark: Mark = Mark {} }

pub type Node = voter(VoterId) | replica(ReplicaId)

pub spec fn Layout.includes(self, node: Node, shard_count: Int) -> Bool {
  match node {
    :voter(id) => id < @voters
    :replica(id) => id.shard < shard_count and id.index < @replicas
  }
}

// The most records or cuts in one reply. A node that's further behind asks again.
pub const batch_size = 1024

// The claims that a node is sent a batch would also hold of empty ones.
claim batch_size > 0

// What comes after a batch in its sender's log.
pub type Rest = more | nothing_yet | nothing_ever

pub type Message =
  | fetch_records(first: Size, is_filling: Bool)
  | records(epoch: Epoch, first: Size, batch: List<Text>, rest: Rest)
  // A new primary says how much it has, and a backup answers with the next records.
  | gather(Report)
  // Or else it says that the primary of this epoch has its whole log.
  | joined(Epoch)
  | report(Report)
  | fetch_cuts(first: Size)
  | cuts(first: Size, batch: List<Cut>)
  | consensus(consensus.Message)
  | leader_is_silent(Ballot)
  | silent_here_too(Ballot)

pub data Envelope { from: Node, to: Node, message: Message }
