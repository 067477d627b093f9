// Chooses the shard for each record that arrives: the one that it names, its key's home, or the one
// whose turn it is.
import ./cuts { ShardId }
import ./fleet { Fleet }
import ./messages { primary_of }
import ./scenario { Destination, KeyId }

pub type Intake {
  // The shard after the one that last stored a record in its turn.
  turn: ShardId = 0,
  // The shard that stored each key's latest record.
  pub readonly homes: Map<KeyId, ShardId> = Map(),
  // The keys whose home has ever changed.
  pub readonly moved_keys: Set<KeyId> = Set(),
  pub readonly stored: Size = 0,
  pub readonly refused: Size = 0,
}

pub fn Intake.new() -> Intake { Intake {} }

// The shard is sound, or else none is and its primary still takes records.
spec fn keeps_its_keys(fleet: Fleet, shard: ShardId) -> Bool {
  fleet.counts_as_sound(shard)
    or ((every other: ShardId { not fleet.counts_as_sound(other) })
      and not fleet.retiring.has(shard)
      and not fleet.crashed.has(:replica(primary_of(shard)))
      and not fleet.cluster.awaits_primary(shard))
}

pub fn Intake.take_in(edit self, edit fleet: Fleet, destination: Destination, record: Str) {
  // An arrival is either counted as refused, or stored once, by a shard that it was sent to.
  claim if @refused == old @refused {
    any shard: ShardId {
      fleet.cluster.stores_one_more(old fleet.cluster, shard, record)
        and (destination is not :shard(_) or destination == :shard(shard))
    }
  } else {
    @refused == old @refused + 1 and fleet.cluster.stores_same_as(old fleet.cluster)
  }

  // A refused record doesn't move the turn.
  claim @refused == old @refused or @turn == old @turn

  // While some shard is sound, a record for any shard is stored by a sound one, even with a key.
  claim if destination is not :shard(_)
      and any shard: ShardId { (old fleet).counts_as_sound(shard) } {
    any shard: ShardId {
      (old fleet).counts_as_sound(shard)
        and fleet.cluster.stores_one_more(old fleet.cluster, shard, record)
    }
  }

  // A record with a key is stored at the end of what's then the key's home, so it's behind all that
  // the key has there. No other home changes, and a refusal changes none.
  claim every key: KeyId {
    if destination == :keyed(key) and @refused == old @refused {
      @homes.get(key) is some(home)
        and fleet.cluster.stores_one_more(old fleet.cluster, home, record)
    } else {
      @homes.get(key) == (old @homes).get(key)
    }
  }

  // A key is noted as moved just when it leaves one home for another.
  claim every key: KeyId {
    @moved_keys.has(key)
      == ((old @moved_keys).has(key)
        or ((old @homes).get(key) is some(home) and @homes.get(key) != home))
  }

  // A key isn't moved or refused without cause, and staying doesn't move the turn.
  claim if destination is :keyed(key)
      and (old @homes).get(key) is some(home)
      and keeps_its_keys(old fleet, home) {
    @refused == old @refused and @homes.get(key) == home and @turn == old @turn
  }

  is_stored = match destination {
    :shard(shard) => fleet.try_append(shard, record)
    :any_shard => @try_each_shard(edit fleet, record) is not none
    :keyed(key) => @try_home(edit fleet, key, record) or @try_new_home(edit fleet, key, record)
  }

  if is_stored { @stored += 1 } else { @refused += 1 }
}

// A home that isn't sound would leave the record waiting, so it's only tried if no shard is sound.
fn Intake.try_home(self, edit fleet: Fleet, key: KeyId, record: Str) -> Bool {
  claim if @homes.get(key) is some(home) and keeps_its_keys(old fleet, home) { result }

  home = @homes.get(key) else return false
  (fleet.is_sound(home) or fleet.next_sound_shard(@turn) is none) and fleet.try_append(home, record)
}

fn Intake.try_new_home(edit self, edit fleet: Fleet, key: KeyId, record: Str) -> Bool {
  home = @try_each_shard(edit fleet, record) else return false
  if @homes.get(key) is some(earlier) and earlier != home { @moved_keys.add(key) }
  @homes[key] = home
  true
}

// The shards take turns. The turn skips to a sound shard if there is one, and passes over any that
// refuses. Returns the shard that stored the record.
fn Intake.try_each_shard(edit self, edit fleet: Fleet, record: Str) -> ShardId? {
  claim @refused == old @refused and identical(@homes, old @homes)
  claim identical(@moved_keys, old @moved_keys)
  claim if result is some(shard) {
    fleet.cluster.stores_one_more(old fleet.cluster, shard, record)
  } else {
    fleet.cluster.stores_same_as(old fleet.cluster) and @turn == old @turn
  }

  claim if any shard: ShardId { (old fleet).counts_as_sound(shard) } {
    result is some(shard) and (old fleet).counts_as_sound(shard)
  }

  sound = fleet.next_sound_shard(@turn)
  first = sound else @turn
  for tried in 0..fleet.cluster.shards.size {
    invariant fleet.cluster.stores_same_as(old fleet.cluster)

    // A sound shard takes the record at the first try.
    invariant if sound is some(shard) { tried == 0 and fleet.counts_as_sound(shard) }

    shard = (first + tried) % fleet.cluster.shards.size
    if fleet.try_append(shard, record) {
      @turn = shard + 1
      return shard
    }
  }

  none
}
