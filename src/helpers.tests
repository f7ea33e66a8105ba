// What several test files share.
import ./history { History }
import ./limits { Limits }
import ./lines { Mistake }
import ./log
import ./replay
import ./report
import ./rules_file
import ./selection { Selection }
import ./stories
import ./wording

// Replays a log whose lines may leave out the date.
pub fn history_of(log_text: Str, rules: Str = "") -> History {
  dated = log_text.lines().map(line => if line.get(2) == ':' { "2027-01-08T{line}" } else { line })
  replay.replay(rules_file.parse(rules), log.parse(dated.join("\n")), Limits {})
}

// Sums up each change, as in "on: Anna".
pub fn causes(log_text: Str, rules: Str = "") -> List<Text> {
  history = history_of(log_text, rules)
  history.changes.map(change => {
    senders = wording.suspects(history, change)
    cause = if senders.is_empty() { "nothing" } else { senders.join(" or ") }
    "{history.entry(change.entry).value}: {cause}"
  })
}

pub fn last_story(log_text: Str, rules: Str = "") -> Text {
  history = history_of(log_text, rules)
  stories.tell(history, history.changes.last() else panic("nothing changed")).join("\n")
}

// Returns the lines of the report.
pub fn printed(
  history: History,
  limits: Limits = Limits {},
  selection: Selection = Selection {},
) -> List<Text> {
  var captured = List<Text>()
  report.write(history, limits, selection, line => captured.push(line))
  captured
}

// Returns the mistake that a parser finds, as in "2: expected TIME KIND NAME VALUE".
pub fn mistake_in<T>(parse: fn(Str) -> T fails Mistake, text: Str) -> Text {
  _ = parse(text) catch mistake { return "{mistake.line}: {mistake.message}" }
  "no mistake"
}

// The time of day that many seconds after midnight.
pub fn time_after(seconds: Int) -> Text {
  "{(seconds / 3600).zero_pad(2)}:{(seconds / 60 % 60).zero_pad(2)}:{(seconds % 60).zero_pad(2)}"
}

// The seconds between two generated lines. They're few, so that timers often end in the same
// instant as a reading.
pub type Seconds = Int where 0 <= it <= 3

// The seconds that a generated `--join-within` allows.
pub type Gap = Int where 0 <= it <= 10
