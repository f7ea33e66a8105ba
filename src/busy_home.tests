// Checks the rules that must always hold, in one busy home with generated logs.
import ./helpers { Seconds, history_of, printed, time_after }
import ./limits { Limits }
import ./reversals

const busy_home = """
  device lamp
    reports within 4s
    affects lux within 3s
  switch rocker
    on sets lamp to on
    off sets lamp to off
  rule Dark
    when lux is off
    set lamp to on
  rule Bright
    when lux is on for 1s
    set lamp to off
  rule Thrift
    when lamp is on
    wait 2s
    cancel when rocker changes
    set lamp to off
  """

table Source | words: Str      | ending: Str {
  sensor     | "sensor lux"    | ""
  press      | "switch rocker" | ""
  app        | "command lamp"  | " by Anna"
  hub        | "command lamp"  | ""
  report     | "state lamp"    | ""
}

type OnOff = on | off

data Happening { pause: Seconds, source: Source, value: OnOff }

fn log_of(happenings: [Happening]) -> Text {
  var log = "", now = 0
  for each in happenings {
    now += each.pause
    log += "{time_after(now)} {each.source.words} {each.value}{each.source.ending}\n"
  }

  log
}

test "every change is told once, and only blamed on a recent order for it" (all: List<Happening>) {
  history = history_of(log_of(all), busy_home)
  var state: OnOff? = none
  for index, happening in all {
    told = history.changes.filter(change => Int(change.entry) == index)
    if happening.source is not :report or state == happening.value {
      expect told.is_empty()
      continue
    }

    expect told.size == 1 or (state is none and told.is_empty())
    state = happening.value
    for id in told.flat_map(change => change.orders) {
      at = Int(history.orders[id].entry)
      expect at < index and all[at].value == happening.value
      expect all[at + 1..index + 1].sum(each => each.pause) <= 4
      expect (history.author(id) is :resident(_)) == (all[at].source is :press | :app)
    }
  }
}

test "where nobody is home, no resident is blamed for anything" (all: List<Happening>) {
  history = history_of(log_of(all.filter(each => each.source is not :press | :app)), busy_home)
  text = printed(history).join("\n")
  expect not text.contains("a resident") and not text.contains("Anna")
}

test "every undo is a resident's order against a rule's" (all: List<Happening>) {
  history = history_of(log_of(all), busy_home)
  for found in reversals.find(history, Limits {}).filter(each => each.kind is :undo) {
    (earlier, later) = (history.orders[found.earlier].entry, history.orders[found.later].entry)
    expect earlier < later and all[Int(earlier)].value != all[Int(later)].value
    expect all[Int(earlier)].source is :hub and all[Int(later)].source is :press | :app
  }

  _ = printed(history)  // Printing them mustn't panic.
}
