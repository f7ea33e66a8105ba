// Puts the report together.
import printf
import ./evidence
import ./history { ChangeId, History, OrderId }
import ./limits { Limits }
import ./loops { Loop }
import ./movements
import ./reversals { Kind, Reversal }
import ./selection { Selection }
import ./stamp { Stamp }
import ./stories
import ./warnings
import ./wording

const fights_shown = 3

// Passes the report to `write_line`, a line at a time.
pub fn write<E>(
  history: History,
  limits: Limits,
  selection: Selection,
  write_line: fn(Str) fails E,
) {
  proved require evidence.is_in_order(history)

  // Names come from the files, and mustn't be able to control the terminal.
  write_sections(history, limits, selection, line => write_line(printf.replace_control_chars(line)))
}

fn write_sections<E>(
  history: History,
  limits: Limits,
  selection: Selection,
  print: fn(Str) fails E,
) {
  proved require evidence.is_in_order(history)

  changes = history.changes.filter(change => selection.has_change(history, change))
  unexplained = changes.count(change => not history.is_explained(change))
  print("{changes.size.with_noun("change", "changes")}, {unexplained.with_commas()} unexplained.")
  for warning in warnings.find(history.home, history.log) { print("Warning: {warning}.") }

  selected = reversals.find(history, limits).filter(found => selection.has_reversal(history, found))
  for kind in Kind.all {
    groups = selected.filter(found => found.kind == kind).group_by(found => summary(history, found))
    print_heading(kind.title, groups.size, print)
    for title, group in groups {
      print_block(describe_reversals(history, title, group), print)
    }
  }

  found_loops = loops.find(history).filter_map(found => selection.part_of_loop(history, found))
  print_heading("Feedback loops", found_loops.size, print)
  for found in found_loops { print_block(describe_loop(history, found), print) }

  if not selection.has_stories { return }
  print_heading("Stories", changes.size, print)
  if selection.join_within is some(within) {
    for movement in movements.find(history, changes, within) {
      print_block(stories.tell(history, movement.last, movement.passed), print)
    }
  } else {
    for change in changes { print_block(stories.tell(history, change), print) }
  }
}

fn print_heading<E>(title: Str, count: Int, print: fn(Str) fails E) {
  print_block([if count == 0 { "== {title}: none" } else { "== {title}" }], print)
}

fn print_block<E>(block: [Text], print: fn(Str) fails E) {
  print("")
  for line in block { print(line) }
}

fn times(count: Int) -> Text {
  if count == 1 { "once" } else { "{count.with_commas()} times" }
}

fn summary(history: History, found: Reversal) -> Text {
  earlier = wording.sender(history, history.orders[found.earlier])
  later = wording.sender(history, history.orders[found.later])
  device = history.orders[found.later].device
  match found.kind {
    :undo => "{device}: a resident undid {earlier}"
    :override => "{device}: {later} overrode a resident"
    :fight => "{device}: {later} reversed {earlier}"
  }
}

fn describe_reversals(history: History, title: Str, group: [Reversal]) -> List<Text> {
  var block: List<Text> = ["{title}, {times(group.size)}"]

  // Rules in a loop can fight thousands of times, and each time is much like the last.
  shown = if group[0].kind is :fight { group.first_items(fights_shown) } else { group }
  for found in shown {
    start = history.entry(history.orders[found.earlier].entry).stamp
    gap = wording.duration(history.entry(history.orders[found.later].entry).stamp.at - start.at)
    block.push("  {start}  {describe_order(history, found.earlier)}")
    block.push("    {gap} later, {describe_order(history, found.later)}")
  }

  if shown.size < group.size {
    block.push("  and {(group.size - shown.size).with_commas()} more")
  }

  block
}

fn describe_order(history: History, id: OrderId) -> Text {
  order = history.orders[id]
  line = history.entry(order.entry).line
  "{wording.sender(history, order)} set it to {order.value} (line {line})"
}

fn describe_loop(history: History, found: Loop) -> List<Text> {
  names = found.rules.map(rule => wording.rule(history, rule))
  first = found.laps[0]
  start = stamp_of(history, first.changes[0])
  last = found.laps[found.laps.size - 1]
  end = stamp_of(history, last.changes[last.changes.size - 1])
  var block: List<Text> = [
    "{names.join(" -> ")} -> {names[0]}",
    "  Went around {times(found.laps.size)}, from {start} to {end}, starting with:",
  ]

  for id in first.changes {
    block.push("    {stories.headline(history, history.changes[id])}")
  }

  for sensor in loops.sensors_in(history, first) {
    block.push("  The link through {sensor} is inferred from an `affects` line in the rules.")
  }

  block
}

fn stamp_of(history: History, change: ChangeId) -> Stamp {
  history.entry(history.changes[change].entry).stamp
}
