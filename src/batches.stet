// Lets the simulated network hold a batch once, however many times it's on its way.
//
// A slow node asks again at every tick until the first answer arrives, and each answer has the same
// records or cuts.
import ./cluster { MessageId }
import ./messages { Envelope, Epoch, Node, Rest }

pub type Contents = records(Epoch, Rest) | cuts

// Histories only grow, and so do logs within an epoch, so this tells a batch from every other
// without reading it.
pub data Label { from: Node, to: Node, first: Size, size: Size, contents: Contents }

// Returns none for a message with no batch, which is too small to be worth sharing.
pub fn label_of(envelope: Envelope) -> Label? {
  Envelope { from, to, .. } = envelope
  match envelope.message {
    :records(epoch, first, batch, rest) => Label {
      from,
      to,
      first,
      size: batch.size,
      contents: :records(epoch, rest),
    }
    :cuts(first, batch) => Label { from, to, first, size: batch.size, contents: :cuts }
    else => none
  }
}

data Shared { id: MessageId, sendings: Size = 0 }

pub type Batches { on_the_way: Map<Label, Shared> = Map() }

pub fn Batches.new() -> Batches { Batches {} }

// Returns the message to deliver for this one, which is an earlier one if that says the same.
pub fn Batches.share(edit self, id: MessageId, envelope: Envelope) -> MessageId {
  label = label_of(envelope) else return id
  edit shared = @on_the_way.get_or_insert(label, Shared { id })
  shared.sendings += 1
  shared.id
}

// Notes that one sending has arrived. Returns whether the message can now be discarded.
pub fn Batches.release(edit self, envelope: Envelope) -> Bool {
  label = label_of(envelope) else return true
  edit shared = @on_the_way.get(label) else panic("each batch is shared when it's sent")
  shared.sendings -= 1
  if shared.sendings > 0 { return false }

  _ = @on_the_way.swap_remove(label)
  true
}

// How long a log would be with the furthest of this epoch's batches that are on their way to it.
pub fn Batches.furthest(self, to: Node, epoch: Epoch) -> Size {
  var length: Size = 0
  for label, _ in @on_the_way {
    if label.to == to and label.contents is :records(sent_in, _) and sent_in == epoch {
      length = max(length, label.first + label.size)
    }
  }

  length
}

// The batches that were on their way to this node will never arrive.
pub fn Batches.forget(edit self, to: Node) { @on_the_way.retain((label, _) => label.to != to) }
