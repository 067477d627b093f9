// Labels each batch, so that the simulation can hold it once, however many times it's on its way.
//
// A slow node asks again at every tick until the first answer arrives, and each answer has the same
// records or cuts.
import ./messages { Envelope, Epoch, Node, Rest }

pub type Contents = records(Epoch, Rest) | cuts

// Histories only grow, and so do logs within an epoch, so this tells a batch from every other
// without reading it.
pub data Label { from: Node, to: Node, first: Size, size: Size, contents: Contents }

// Returns none for a message with no batch, which is too small to be worth sharing.
pub fn label_of(envelope: Envelope) -> Label? {
  Envelope { from, to, .. } = envelope
  match envelope.message {
    :records(epoch, first, batch, rest) => Label {
      from,
      to,
      first,
      size: batch.size,
      contents: :records(epoch, rest),
    }
    :cuts(first, batch) => Label { from, to, first, size: batch.size, contents: :cuts }
    else => none
  }
}
