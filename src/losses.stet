// Decides which of a shard's records are lost when its primary is replaced.
//
// A record that no replica holds isn't lost yet if a batch that's on its way could still save it.
import ./agenda { Due }
import ./messages { Epoch, Node, primary_index }
import ./replica { Replica }
import ./transit { Transit }

// How many of a shard's records aren't lost. Until a new primary has filled, that includes any that
// are on their way to a replica that could still take them.
pub fn kept(replicas: [Replica], transit: Transit) -> Size {
  primary = replicas[primary_index]
  if not primary.is_filling { return primary.log.size }

  lengths = replicas.map(
    replica => furthest(transit, :replica(replica.id), replica.epoch, replica.log.size)
  )
  lengths.max() else panic("a shard has replicas")
}

// A length that a batch could bring a log to, and the soonest that it could.
data Milestone { length: Size, due: Due }

// How long a log of `held` records could get from this epoch's batches that are on their way to it.
// A batch is of use only if a copy is delivered once the log has every record before it.
fn furthest(transit: Transit, to: Node, epoch: Epoch, held: Size) -> Size {
  labels = transit.batches.keys()
    .filter(label => label.to == to and label.contents is :records(sent_in, _) and sent_in == epoch)

  var milestones = List<Milestone>()
  for label in labels.sorted_by(label => label.first) {
    copies = transit.copies[transit.batches[label]]
    soonest: Due? = if label.first <= held {
      copies.peek()
    } else {
      ready = soonest_to_reach(milestones, label.first) else continue
      copies.unordered().filter(due => ready < due).min()
    }

    if soonest is some(due) {
      milestones.push(Milestone { length: label.first + label.size, due })
    }
  }

  max(held, milestones.map(milestone => milestone.length).max() else held)
}

fn soonest_to_reach(milestones: [Milestone], length: Size) -> Due? {
  milestones.filter(milestone => milestone.length >= length).map(milestone => milestone.due).min()
}
