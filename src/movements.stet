// Joins a device's changes into movements, each of which is told as one story.
import ./history { Author, Change, History, OrderId }

pub data Movement {
  last: Change,
  passed: List<Change> = [],  // The earlier changes, oldest first.
}

// Returns the movements in the order of their last changes, given changes in the log's order.
pub fn find(history: History, changes: [Change], within: Duration) -> List<Movement> {
  // What a story can take in depends on its last change, so this works backward.
  var movements = List<Movement>(), open = Map<Text, Int>()
  for change in reverse changes {
    device = history.entry(change.entry).name
    if open.get(device) is some(index) and movements[index].can_take(history, change, within) {
      movements[index].passed.push(change)
    } else {
      open[device] = movements.size
      movements.push(Movement { last: change })
    }
  }

  for edit movement in movements { movement.passed.reverse() }
  movements.reverse()
  movements
}

// This is asked while `passed` still has the oldest change at its end.
fn Movement.can_take(self, history: History, change: Change, within: Duration) -> Bool {
  next = @passed.last() else @last
  history.entry(next.entry).stamp.at - history.entry(change.entry).stamp.at <= within
    and can_speak_for(history, @last, change)
}

// A movement's headline names only those behind its last change, and mustn't pin an earlier change
// on them if it's unexplained or somebody else's.
fn can_speak_for(history: History, last: Change, earlier: Change) -> Bool {
  if not history.is_explained(last) { return true }
  (named, senders) = (authors_of(history, last.orders), authors_of(history, earlier.orders))
  if not senders.any(author => author is not :unknown and named.has(author)) { return false }
  if not named.any(author => author is :resident(_)) { return true }

  // A resident isn't named alone for a report that could confirm somebody else's command.
  late = authors_of(history, last.lapsed)
  (senders + authors_of(history, earlier.lapsed)).all(
    author => named.has(author) or late.has(author)
  )
}

fn authors_of(history: History, orders: [OrderId]) -> List<Author> {
  orders.flat_map(order => history.authors(order))
}
