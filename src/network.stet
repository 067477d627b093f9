// The simulated network, which decides when each message arrives, and how many times.
import random
import ./messages { Node }

const base_delay = 1ms

pub type Percent = Int where 0 <= it <= 100

pub type Network {
  rng: random.Rng,
  pub loss: Percent = 0,
  pub duplication: Percent = 0,
  // Each message takes up to this much longer, at random, so that messages overtake each other.
  pub jitter: Duration = 0s,
  slowness: Map<Node, Duration> = Map(),
  isolated: Set<Node> = Set(),
}

pub fn Network.new(seed: Int) -> Network { Network { rng: random.new(seed) } }

// From now on, each message to or from this node takes this much longer.
pub fn Network.slow(edit self, node: Node, delay: Duration) { @slowness[node] = delay }

pub fn Network.isolate(edit self, node: Node) { _ = @isolated.add(node) }

pub fn Network.reconnect(edit self, node: Node) { _ = @isolated.swap_remove(node) }

pub fn Network.is_isolated(self, node: Node) -> Bool { @isolated.has(node) }

// Returns how long each copy of a message takes, soonest first. A lost message has no copies.
pub fn Network.delays(edit self, from: Node, to: Node) -> List<Duration> {
  if from == to { return [0s] }
  if @is_isolated(from) or @is_isolated(to) or @happens(@loss) { return [] }

  least = base_delay + (@slowness.get(from) else 0s) + (@slowness.get(to) else 0s)
  if not @happens(@duplication) { return [least + @draw_jitter()] }

  (one, other) = (least + @draw_jitter(), least + @draw_jitter())
  [min(one, other), max(one, other)]
}

// No message that's sent now takes longer than this.
pub fn Network.longest_delay(self) -> Duration {
  base_delay + (@slowness.values().max() else 0s) * 2 + @jitter
}

fn Network.happens(edit self, chance: Percent) -> Bool { @rng.below(100) < chance }

fn Network.draw_jitter(edit self) -> Duration { Duration.from_ms(@rng.between(0, @jitter.ms())) }
