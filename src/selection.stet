// The part of the history that the installer asked about. The whole log is replayed regardless.
import time
import ./history { Change, History }
import ./loops { Loop }
import ./reversals { Reversal }
import ./stamp { Stamp }

pub data Selection {
  devices: List<Text> = [],    // If it's empty, all of them.
  days: List<time.Date> = [],  // Likewise.
  has_stories: Bool = true,
  join_within: Duration? = none,  // If it's none, each change has its own story.
}

fn Selection.has(self, device: Str, stamp: Stamp) -> Bool {
  (@devices.is_empty() or @devices.has(device)) and (@days.is_empty() or @days.has(stamp.date()))
}

pub fn Selection.has_change(self, history: History, change: Change) -> Bool {
  report = history.entry(change.entry)
  @has(report.name, report.stamp)
}

pub fn Selection.has_reversal(self, history: History, found: Reversal) -> Bool {
  order = history.orders[found.later]
  @has(order.device, history.entry(order.entry).stamp)
}

// Keeps the laps that include a selected change. Returns none if there aren't any.
pub fn Selection.part_of_loop(self, history: History, found: Loop) -> Loop? {
  laps = found.laps.filter(lap => lap.changes.any(id => @has_change(history, history.changes[id])))
  if laps.is_empty() { none } else { Loop { rules: found.rules, laps } }
}
