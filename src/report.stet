// Puts the report together.
import printf
import ./history { ChangeId, History }
import ./loops { Loop }
import ./stamp { Stamp }
import ./stories
import ./wording

// Passes the report to `write_line`, a line at a time.
pub fn write<E>(history: History, write_line: fn(Str) fails E) {
  // Names come from the files, and mustn't be able to control the terminal.
  write_sections(history, line => write_line(printf.replace_control_chars(line)))
}

fn write_sections<E>(history: History, print: fn(Str) fails E) {
  unexplained = history.changes.count(change => not history.is_explained(change))
  print("{history.changes.size.with_noun("change", "changes")}, {unexplained} unexplained.")

  found_loops = loops.find(history)
  print_heading("Feedback loops", found_loops.size, print)
  for found in found_loops { print_block(describe_loop(history, found), print) }

  print_heading("Stories", history.changes.size, print)
  for change in history.changes { print_block(stories.tell(history, change), print) }
}

fn print_heading<E>(title: Str, count: Int, print: fn(Str) fails E) {
  print_block([if count == 0 { "== {title}: none" } else { "== {title}" }], print)
}

fn print_block<E>(block: [Text], print: fn(Str) fails E) {
  print("")
  for line in block { print(line) }
}

fn describe_loop(history: History, found: Loop) -> List<Text> {
  names = found.rules.map(rule => wording.rule(history, rule))
  first = found.laps[0]
  start = stamp_of(history, first.changes[0])
  last = found.laps[found.laps.size - 1]
  end = stamp_of(history, last.changes[last.changes.size - 1])
  var block: List<Text> = [
    "{names.join(" -> ")} -> {names[0]}",
    "  Went around {found.laps.size.with_noun("time", "times")} between {start} and {end}. First:",
  ]

  for id in first.changes {
    block.push("  {stories.headline(history, history.changes[id])}")
  }

  block
}

fn stamp_of(history: History, change: ChangeId) -> Stamp {
  history.entry(history.changes[change].entry).stamp
}
