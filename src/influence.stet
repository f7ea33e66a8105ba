// Links a sensor's readings to the changes that the rules file says they follow from.
import ./history { ChangeId, History }
import ./log { EntryId }

// A change that a sensor may notice, after the start and up to and including the deadline.
data Ripple { change: ChangeId, start: EntryId, deadline: Moment }

// A sensor's ripples that haven't started, with the next at the end, and those that have, with the
// latest at the end.
data Ripples { ahead: List<Ripple> = [], started: List<Ripple> = [] }

// Returns the latest change that each reading could have noticed.
pub fn link(history: History) -> Map<EntryId, ChangeId> {
  var by_sensor = ripples_by_sensor(history), affected = Map<EntryId, ChangeId>()
  for id: EntryId, entry in history.log.entries {
    if entry.kind is not :sensor { continue }
    edit ripples = by_sensor.get(entry.name) else continue
    while ripples.ahead.last() is some(next) and next.start < id {
      ripples.started.push(next)
      ripples.ahead.pop()
    }

    while ripples.started.last() is some(latest) and latest.deadline < entry.stamp.at {
      ripples.started.pop()
    }

    if ripples.started.last() is some(latest) { affected[id] = latest.change }
  }

  affected
}

fn ripples_by_sensor(history: History) -> Map<Text, Ripples> {
  var by_sensor = Map<Text, Ripples>()
  for id: ChangeId, change in history.changes {
    report = history.entry(change.entry)
    profile = history.home.profiles.get(report.name) else continue

    // A sensor can notice a change before a late device has reported it.
    start = if change.lead_order() is some(order) {
      history.orders[order].entry
    } else {
      change.entry
    }

    for influence in profile.influences {
      ripple = Ripple { change: id, start, deadline: report.stamp.at + influence.delay }
      by_sensor.get_or_insert(influence.sensor, Ripples {}).ahead.push(ripple)
    }
  }

  for _, edit ripples in by_sensor {
    ripples.ahead.sort_by(ripple => ripple.start)
    ripples.ahead.reverse()
  }

  by_sensor
}
