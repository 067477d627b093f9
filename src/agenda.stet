// All that's still to happen in a simulation, and the order in which it does.
import ./cluster { MessageId }
import ./scenario { Action, Step }

pub const tick_interval = 10ms

pub type Event = perform(Action) | tick | deliver(MessageId)

// When an event happens. Those at the same time happen in the order that they were scheduled.
pub data Due { time: Duration, order: Size }

pub Due is Ordered

data Appointment<T> { due: Due, subject: T }

fn is_sooner<T>(a: Appointment<T>, b: Appointment<T>) -> Bool { a.due < b.due }

pub type Agenda {
  steps: Heap<Appointment<Action>> = Heap(),
  deliveries: Heap<Appointment<MessageId>> = Heap(),
  next_tick: Due = Due { time: 0s, order: 0 },
  scheduled_count: Size = 0,
  // Every delivery that has been scheduled is due by this time.
  pub readonly last_delivery: Duration = 0s,
}

pub fn Agenda.new(steps: [Step]) -> Agenda {
  var agenda = Agenda {}
  for step in steps { agenda.schedule_step(step.time, step.action) }

  // The steps at 0s come before the first tick.
  agenda.schedule_tick(0s)
  agenda
}

pub fn Agenda.schedule_step(edit self, time: Duration, take action: Action) {
  due = @new_due(time)
  @steps.push(Appointment { due, subject: action }, is_sooner)
}

pub fn Agenda.schedule_delivery(edit self, time: Duration, id: MessageId) -> Due {
  due = @new_due(time)
  @deliveries.push(Appointment { due, subject: id }, is_sooner)
  @last_delivery = max(@last_delivery, time)
  due
}

// There's always just one tick on the agenda, so this takes the place of the last.
pub fn Agenda.schedule_tick(edit self, time: Duration) { @next_tick = @new_due(time) }

pub fn Agenda.has_steps(self) -> Bool { not @steps.is_empty() }

pub fn Agenda.next_due(self) -> Due {
  var due = @next_tick
  if @steps.peek() is some(step) and step.due < due { due = step.due }
  if @deliveries.peek() is some(delivery) and delivery.due < due { due = delivery.due }
  due
}

// Returns the next event and its time. A tick stays on the agenda until the next is scheduled.
pub fn Agenda.pop(edit self) -> (Duration, Event) {
  due = @next_due()
  if due == @next_tick { return (due.time, :tick) }
  if due == @steps.peek()?.due { return (due.time, :perform(@pop_step())) }

  delivery = @deliveries.pop(is_sooner) else panic("nothing else can be due")
  (due.time, :deliver(delivery.subject))
}

// A stream comes up once for each of its records, and keeps its step's order throughout.
fn Agenda.pop_step(edit self) -> Action {
  step = @steps.pop(is_sooner) else panic("a step is due")
  if step.subject is :stream(destination, count, gap) and count > 1 {
    due = Due { ..step.due, time: step.due.time + gap }
    @steps.push(Appointment { due, subject: :stream(destination, count - 1, gap) }, is_sooner)
  }

  step.subject
}

fn Agenda.new_due(edit self, time: Duration) -> Due {
  @scheduled_count += 1
  Due { time, order: @scheduled_count }
}
