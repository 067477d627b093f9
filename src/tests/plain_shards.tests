// Refusals, the turn and keys' homes, compared with a plain model that shares no code with them.
import ../cuts { ShardId }
import ../helpers { Fault, Few, Pair, Trio }
import ../simulation { after, logs_of }

type Traffic =
  | send_any
  | burst(count: Few)
  | send_keyed(key: Pair)
  | burst_keyed(key: Pair, count: Few)
  | send(shard: Trio)
  | add
  | retire(shard: Trio)

type Move = traffic(Traffic) | fault(Fault, shard: Trio, index: Pair)

type Moves = List<Move> where it.size <= 30

// Where records go, from the rules alone.
data PlainShard {
  log: List<Text> = [],
  is_retiring: Bool = false,
  crashed: [Bool; 2] = [false, false],
  isolated: [Bool; 2] = [false, false],
  filling: [Bool; 2] = [false, false],
}

fn PlainShard.takes_records(self) -> Bool {
  not @is_retiring and not @crashed[0] and not @filling[0]
}

fn PlainShard.is_sound(self) -> Bool {
  not @is_retiring and not @crashed.has(true) and not @isolated.has(true) and not @filling.has(true)
}

// Returns false for a replacement that's declined.
fn PlainShard.suffer(edit self, fault: Fault, index: Pair) -> Bool {
  if fault is :crash { @crashed[index] = true }
  if fault is :restart | :mend { @crashed[index] = false }
  if fault is :isolate { @isolated[index] = true }
  if fault is :reconnect | :mend { @isolated[index] = false }
  if fault is :replace {
    if @filling[1 - index] { return false }
    (@filling[index], @crashed[index], @isolated[index]) = (true, false, false)
    if index == 0 { @log = [] }
  }

  true
}

data PlainShards {
  shards: List<PlainShard>,
  turn: Size = 0,
  refused: Size = 0,
  homes: [ShardId?; 2] = [none, none],
}

fn PlainShards.send(edit self, shard: ShardId, record: Str) {
  if @shards[shard].takes_records() { @shards[shard].log.push(record) } else { @refused += 1 }
}

fn PlainShards.send_any(edit self, record: Str) {
  ids = List.filled_by(@shards.size, id => id)
  in_turn = ids[@turn..] + ids[..@turn]
  takers =
    in_turn.filter(id => @shards[id].is_sound()) + in_turn.filter(id => @shards[id].takes_records())
  if takers.first() is some(id) {
    @shards[id].log.push(record)
    @turn = id + 1
  } else {
    @refused += 1
  }
}

fn PlainShards.send_keyed(edit self, key: Pair, record: Str) {
  if @homes[key] is some(home) and @shards[home].takes_records() {
    has_better_shard = @shards.any(shard => shard.is_sound()) and not @shards[home].is_sound()
    if not has_better_shard { return @send(home, record) }
  }

  @send_any(record)
  if @shards.find_where(shard => shard.log.has(record)) is some(id) { @homes[key] = id }
}

test "records go to the shards that a plain model chooses" (moves: Moves) {
  // The model can't say when a newcomer fills, so it replaces only where no message gets through.
  loss = each(50, 100)
  var script = "0s add s0; 0s add s1; 0s add s2; 0s lose {loss}%", streamed = 0, declined = 0
  var plain = PlainShards { shards: List.filled(3, PlainShard {}) }
  for at, move in moves {
    match move {
      :fault(fault, shard, index) => if fault is not :replace or loss == 100 {
        nodes = if fault is :slow { "s{shard}" } else { "s{shard}/{index}" }
        script.add("; {fault.steps(1ms * at, nodes)}")
        if not plain.shards[shard].suffer(fault, index) { declined += 1 }
      }
      :traffic(:send_any) => {
        script.add("; {at}ms send any {at}")
        plain.send_any("{at}")
      }
      :traffic(:burst(count)) => {
        script.add("; {at}ms stream any {count} every 100us")
        for _ in 0..count {
          streamed += 1
          plain.send_any("citation {streamed}")
        }
      }
      :traffic(:send_keyed(key)) => {
        script.add("; {at}ms send any:s{key} {at}")
        plain.send_keyed(key, "{at}")
      }
      :traffic(:burst_keyed(key, count)) => {
        script.add("; {at}ms stream any:s{key} {count} every 100us")
        for _ in 0..count {
          streamed += 1
          plain.send_keyed(key, "citation {streamed}")
        }
      }
      :traffic(:send(shard)) => {
        script.add("; {at}ms send s{shard} {at}")
        plain.send(shard, "{at}")
      }
      :traffic(:add) => {
        script.add("; {at}ms add s{plain.shards.size}")
        plain.shards.push(PlainShard {})
      }
      :traffic(:retire(shard)) => {
        script.add("; {at}ms retire s{shard}")
        plain.shards[shard].is_retiring = true
      }
    }
  }

  simulation = after(script, 30ms)
  expect logs_of(simulation) == plain.shards.map(shard => shard.log.join(" "))
  expect simulation.intake.refused == plain.refused and simulation.fleet.declined == declined
}
