// Joins a device's changes into movements, each of which is told as one story.
import ./history { Author, Change, History, OrderId }
import ./log { EntryId }

pub data Movement {
  last: Change,
  passed: List<Change> = [],  // The earlier changes, oldest first.
}

// Returns the movements in the order of their last changes, given changes in the log's order.
pub fn find(history: History, changes: [Change], within: Duration) -> List<Movement> {
  // No change is lost or repeated.
  claim every id: EntryId {
    result.sum(movement => movement.count_of(id)) == changes.count(change => change.entry == id)
  }

  claim every movement in result { movement.is_fair(history) }

  // What a story can take in depends on its last change, so this works backward.
  var movements = List<Movement>(), open = Map<Text, Int>()
  for change in reverse changes {
    invariant every movement in movements { movement.is_fair(history) }
    invariant every name, index in open {
      movements.get(index) is some(movement) and history.entry(movement.last.entry).name == name
    }

    device = history.entry(change.entry).name
    if open.get(device) is some(index) and movements[index].can_take(history, change, within) {
      movements[index].passed.push(change)
    } else {
      open[device] = movements.size
      movements.push(Movement { last: change })
    }
  }

  for edit movement in movements {
    invariant every each in movements { each.is_fair(history) }

    movement.passed.reverse()
  }

  movements.reverse()
  movements
}

// This is asked while `passed` still has the oldest change at its end.
fn Movement.can_take(self, history: History, change: Change, within: Duration) -> Bool {
  next = @passed.last() else @last
  history.entry(next.entry).stamp.at - history.entry(change.entry).stamp.at <= within
    and can_speak_for(history, @last, change)
}

// A movement's headline names only those behind its last change, and mustn't pin an earlier change
// on them if it's unexplained or somebody else's. If it names nobody, it mustn't hide a cause.
fn can_speak_for(history: History, last: Change, earlier: Change) -> Bool {
  claim result == is_fair_blame(history, last, earlier)

  if not history.is_explained(last) { return not history.is_explained(earlier) }
  (named, senders) = (authors_of(history, last.orders), authors_of(history, earlier.orders))
  if not senders.any(author => author is not :unknown and named.has(author)) { return false }
  if not named.any(author => author is :resident(_)) { return true }

  // A resident isn't named alone for a report that could confirm somebody else's command.
  late = authors_of(history, last.lapsed)
  (senders + authors_of(history, earlier.lapsed)).all(
    author => named.has(author) or late.has(author)
  )
}

fn authors_of(history: History, orders: [OrderId]) -> List<Author> {
  claim every author: Author { result.has(author) == is_behind(history, orders, author) }

  orders.flat_map(order => history.authors(order))
}

spec fn Movement.count_of(self, id: EntryId) -> Int {
  @passed.count(change => change.entry == id) + if @last.entry == id { 1 } else { 0 }
}

spec fn Movement.is_fair(self, history: History) -> Bool {
  every earlier in @passed {
    history.entry(earlier.entry).name == history.entry(@last.entry).name
      and is_fair_blame(history, @last, earlier)
  }
}

spec fn is_fair_blame(history: History, last: Change, earlier: Change) -> Bool {
  if not history.is_explained(last) { return not history.is_explained(earlier) }
  (any author: Author {
    author is not :unknown
      and is_behind(history, last.orders, author)
      and is_behind(history, earlier.orders, author)
  })
    and every resident: Author {
      if resident is :resident(_) and is_behind(history, last.orders, resident) {
        every author: Author {
          if could_answer(history, earlier, author) { could_answer(history, last, author) }
        }
      }
    }
}

spec fn could_answer(history: History, change: Change, author: Author) -> Bool {
  is_behind(history, change.orders, author) or is_behind(history, change.lapsed, author)
}

spec fn is_behind(history: History, orders: [OrderId], author: Author) -> Bool {
  any order in orders { history.authors(order).has(author) }
}
