// Lets the simulated network hold a batch once, however many times it's on its way.
//
// A slow node asks again at every tick until the first answer arrives, and each answer has the same
// records or cuts.
import ./cluster { MessageId }
import ./messages { Envelope, Epoch, Node, Rest }

pub type Contents = records(Epoch, Rest) | cuts

// Histories only grow, and so do logs within an epoch, so this tells a batch from every other
// without reading it.
pub data Label { from: Node, to: Node, first: Size, size: Size, contents: Contents }

// Returns none for a message with no batch, which is too small to be worth sharing.
pub fn label_of(envelope: Envelope) -> Label? {
  Envelope { from, to, .. } = envelope
  match envelope.message {
    :records(epoch, first, batch, rest) => Label {
      from,
      to,
      first,
      size: batch.size,
      contents: :records(epoch, rest),
    }
    :cuts(first, batch) => Label { from, to, first, size: batch.size, contents: :cuts }
    else => none
  }
}

// When a copy arrives. Those that are due at one time arrive in the order that they were sent.
type Due = (Duration, MessageId)

fn is_sooner(a: Due, b: Due) -> Bool { a < b }

data Shared { id: MessageId, copies: Heap<Due> = Heap() }

pub type Batches { on_the_way: Map<Label, Shared> = Map() }

pub fn Batches.new() -> Batches { Batches {} }

// Returns the message to deliver for this one, which is an earlier one if that says the same. A
// copy arrives after each of the delays.
pub fn Batches.share(
  edit self,
  id: MessageId,
  envelope: Envelope,
  now: Duration,
  delays: [Duration],
) -> MessageId {
  label = label_of(envelope) else return id
  edit shared = @on_the_way.get_or_insert(label, Shared { id })
  for delay in delays { shared.copies.push((now + delay, id), is_sooner) }
  shared.id
}

// Notes that a copy has arrived, which may be the last of its sending. Returns whether the message
// can now be discarded.
pub fn Batches.release(edit self, envelope: Envelope, is_last_copy: Bool) -> Bool {
  label = label_of(envelope) else return is_last_copy
  edit shared = @on_the_way.get(label) else panic("each batch is shared when it's sent")
  shared.copies.pop(is_sooner)
  if not shared.copies.is_empty() { return false }

  _ = @on_the_way.swap_remove(label)
  true
}

// How long a log of `held` records could get from this epoch's batches that are on their way to it.
// A batch is of use only if a copy arrives once the log has every record before it.
pub fn Batches.furthest(self, to: Node, epoch: Epoch, held: Size) -> Size {
  labels = @on_the_way.keys()
    .filter(label => label.to == to and label.contents is :records(sent_in, _) and sent_in == epoch)

  // Each length that the log could reach, and the soonest that this batch could bring it there.
  var reached = List<(Size, Due)>()
  for label in labels.sorted_by(label => label.first) {
    copies = @on_the_way[label].copies
    soonest: Due? = if label.first <= held {
      copies.peek()
    } else {
      ready = reached.filter(step => step.0 >= label.first).map(step => step.1).min() else continue
      copies.unordered().filter(due => is_sooner(ready, due)).min()
    }

    if soonest is some(due) { reached.push((label.first + label.size, due)) }
  }

  max(held, reached.map(step => step.0).max() else held)
}

// The batches that were on their way to this node will never arrive.
pub fn Batches.forget(edit self, to: Node) { @on_the_way.retain((label, _) => label.to != to) }
