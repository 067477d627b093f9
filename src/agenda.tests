// The next event's action, if that's a step.
pub fn next_step(agenda: Agenda) -> Action? {
  step = try agenda.steps.peek()
  if step.due == agenda.next_due() { step.subject } else { none }
}

// The messages that have copies on their way, once for each copy, in the order due.
pub fn deliveries_in_order(agenda: Agenda) -> List<MessageId> {
  agenda.deliveries.unordered()
    .sorted_by(delivery => (delivery.due.time, delivery.due.order))
    .map(delivery => delivery.subject)
}

test "events happen in order of time, and then in the order that they were scheduled" {
  var agenda = Agenda([Step { time: 0s, action: :send(:any_shard, "x") }])
  _ = agenda.schedule_delivery(10ms, 1)
  _ = agenda.schedule_delivery(0s, 2)
  expect agenda.pop() == (0s, :perform(:send(:any_shard, "x")))
  expect agenda.pop() == (0s, :tick)

  agenda.schedule_tick(10ms)
  _ = agenda.schedule_delivery(10ms, 3)
  expect List.filled_by(3, _ => agenda.pop())
    == [(0s, :deliver(2)), (10ms, :deliver(1)), (10ms, :tick)]
  expect agenda.last_delivery == 10ms
}

test "a stream counts as a step until its last record has come up" {
  var agenda = Agenda([Step { time: 0s, action: :stream(:any_shard, 2, 3ms) }])
  agenda.schedule_tick(10ms)
  expect agenda.pop() == (0s, :perform(:stream(:any_shard, 2, 3ms))) and agenda.has_steps()
  expect agenda.pop() == (3ms, :perform(:stream(:any_shard, 1, 3ms))) and not agenda.has_steps()
}
