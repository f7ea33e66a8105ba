// Puts the report together.
import printf
import ./history { History }
import ./stories

// Passes the report to `write_line`, a line at a time.
pub fn write<E>(history: History, write_line: fn(Str) fails E) {
  unexplained = history.changes.count(change => not history.is_explained(change))
  write_line("{history.changes.size.with_noun("change", "changes")}, {unexplained} unexplained.")
  for change in history.changes {
    write_line("")

    // Names come from the files, and mustn't be able to control the terminal.
    for line in stories.tell(history, change) { write_line(printf.replace_control_chars(line)) }
  }
}
