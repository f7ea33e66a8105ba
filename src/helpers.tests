import ./history { History }
import ./limits { Limits }
import ./log
import ./replay
import ./rules_file
import ./stories
import ./wording

// Replays a log whose lines may leave out the date.
pub fn history_of(log_text: Str, rules: Str = "") -> History {
  dated = log_text.lines().map(line => if line.get(2) == ':' { "2027-01-08T{line}" } else { line })
  replay.replay(rules_file.parse(rules), log.parse(dated.join("\n")), Limits {})
}

// Sums up each change, as in "on: Anna".
pub fn causes(log_text: Str, rules: Str = "") -> List<Text> {
  history = history_of(log_text, rules)
  history.changes.map(change => {
    senders = wording.suspects(history, change)
    cause = if senders.is_empty() { "nothing" } else { senders.join(" or ") }
    "{history.entry(change.entry).value}: {cause}"
  })
}

pub fn last_story(log_text: Str, rules: Str = "") -> Text {
  history = history_of(log_text, rules)
  stories.tell(history, history.changes.last() else panic("nothing changed")).join("\n")
}
