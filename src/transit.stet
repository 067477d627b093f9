// The copies of messages that are on their way, so that each message is held until its last copy
// has been delivered.
//
// A message has several copies if the network repeats it, or if it stands for other batches that
// say the same.
import ./agenda { Agenda, Due }
import ./batches { Label, label_of }
import ./cluster { MessageId }
import ./messages { Envelope }

fn is_sooner(a: Due, b: Due) -> Bool { a < b }

pub type Transit {
  // The message that stands for all of the batches with each label.
  pub readonly batches: Map<Label, MessageId> = Map(),
  // When each copy of a message is due. Most can only ever have one, and are left out for speed.
  pub readonly copies: Map<MessageId, Heap<Due>> = Map(),
}

pub fn Transit.new() -> Transit { Transit {} }

// Schedules a copy after each of the delays. Returns whether this message has to be held, which it
// needn't be if it's lost, or if an earlier one says the same and is delivered in its place.
pub fn Transit.send(
  edit self,
  edit agenda: Agenda,
  id: MessageId,
  label: Label?,
  now: Duration,
  delays: [Duration],
) -> Bool {
  if delays.is_empty() { return false }

  if label is none and delays is [delay] {
    _ = agenda.schedule_delivery(now + delay, id)
    return true
  }

  held_id = if label is some(known) { @batches.get_or_insert(known, id) } else { id }
  edit copies = @copies.get_or_insert(held_id, Heap())
  for delay in delays {
    copies.push(agenda.schedule_delivery(now + delay, held_id), is_sooner)
  }

  held_id == id
}

// Notes that the message's next copy has been delivered. Returns whether that was the last.
pub fn Transit.release(edit self, id: MessageId) -> Bool {
  edit copies = @copies.get(id) else return true
  copies.pop(is_sooner)
  if not copies.is_empty() { return false }

  _ = @copies.swap_remove(id)
  true
}

// A message that has been discarded can't stand for later batches.
pub fn Transit.forget(edit self, discarded: Envelope) {
  if label_of(discarded) is some(label) { _ = @batches.swap_remove(label) }
}

// A batch that has gone with a replaced machine can't stand for those that the newcomer is sent.
pub fn Transit.forget_dropped_batches(edit self, in_flight: Map<MessageId, Envelope>) {
  @batches.retain((_, id) => in_flight.has(id))
}
