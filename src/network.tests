const near: Node = :voter(0)
const far: Node = :voter(1)

test "slowness counts at both ends" {
  var network = Network(1)
  network.slow(far, 40ms)
  expect network.delays(near, far) == [41ms] and network.delays(far, near) == [41ms]
  network.slow(near, 2ms)
  expect network.delays(near, far) == [43ms]
}

test "an isolated node reaches only itself" {
  var network = Network(1)
  network.isolate(far)
  expect network.delays(near, far) == [] and network.delays(far, near) == []
  expect network.delays(far, far) == [0s]
  network.reconnect(far)
  expect network.delays(near, far) == [1ms]
}

test "messages are lost, repeated and delayed about as often as asked" {
  var network = Network(1)
  (network.loss, network.duplication, network.jitter) = (20, 50, 5ms)
  fates = List.filled_by(1000, _ => network.delays(near, far))
  expect 150 < fates.count(delays => delays.is_empty()) < 250
  expect 350 < fates.count(delays => delays.size == 2) < 450
  expect fates.all(delays => delays.is_sorted())

  delays = fates.join([])
  expect delays.min() == 1ms and delays.max() == 6ms and network.longest_delay() == 6ms
}

test "a node's latest slowness replaces the one before" {
  var network = Network(1)
  network.slow(near, 40ms)
  network.slow(far, 40ms)
  expect network.delays(near, far) == [81ms] and network.longest_delay() == 81ms
  network.slow(near, 0s)
  network.slow(far, 0s)
  expect network.delays(near, far) == [1ms] and network.longest_delay() == 1ms
}
