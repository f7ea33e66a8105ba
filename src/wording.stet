// Phrases that several parts of the report use.
import time
import ./firing { Check, Run }
import ./history { Change, FiringId, History, Order, OrderId }
import ./log { Entry }
import ./rules { RuleId }
import ./stamp { Stamp }
import ./value { Value }

// Writes 5m where the library writes 5m0s.
pub fn duration(length: Duration) -> Text {
  time.format_duration(length).replace("m0s", "m").replace("h0m", "h")
}

expect [0s, 250ms, 90s, 10m, 2h, 2h + 5s].map(duration)
  == ["0s", "250ms", "1m30s", "10m", "2h", "2h5s"]

// Leaves out the date if it's the same as that of `other`.
pub fn time_beside(stamp: Stamp, other: Stamp) -> Text {
  if stamp.date() == other.date() { "{stamp.time_of_day()}" } else { "{stamp}" }
}

pub fn rule(history: History, id: RuleId) -> Text { "rule \"{history.home.rules[id].name}\"" }

pub fn sender(history: History, order: Order) -> Text {
  match order.sender {
    :rule(firing) => fired_rule(history, firing)
    :wall_switch => "a resident at {history.entry(order.entry).name}"
    :person(name) => name
    :unknown => "an unexplained command"
  }
}

fn fired_rule(history: History, firing: FiringId) -> Text {
  name = rule(history, history.firings[firing].run.rule)
  press = history.press_answered_at_once(firing) else return name
  "a resident at {history.entry(press).name} (through {name})"
}

// Names everything that may have given the order.
pub fn senders(history: History, order: Order) -> List<Text> {
  var names: List<Text> = [sender(history, order)]
  for firing in order.also_fired { names.push_unique(fired_rule(history, firing)) }
  names
}

// Names everything that asked for the change in time. If that includes a resident, it also names
// whatever else the device could be answering late.
pub fn suspects(history: History, change: Change) -> List<Text> {
  in_time = names_behind(history, change.orders)
  authors = change.orders.flat_map(order => history.authors(order))
  if not authors.any(author => author is :resident(_)) { return in_time }
  late = names_behind(history, change.lapsed).filter(name => not in_time.has(name))
  in_time + late.map(name => "a late answer to {name}")
}

fn names_behind(history: History, orders: [OrderId]) -> List<Text> {
  Set.of(orders.flat_map(order => senders(history, history.orders[order]))).keys()
}

// Says when a rule fires, as in "2m after motion is clear".
pub fn occasion(history: History, run: Run) -> Text {
  fired = history.home.rules[run.rule]
  start = if fired.wait is some(wait) { "{duration(wait)} after" } else { "when" }
  match fired.triggers[run.trigger] {
    :event(event) => "{start} {event}"
    :held(event, hold) => "{start} {event} for {duration(hold)}"
    :daily(clock) => "{start} time is {clock}"
  }
}

pub fn news(entry: Entry, earlier: Value?) -> Text {
  if entry.kind is :switch { return "a resident used {entry.name} ({entry.value})" }
  before = earlier else return "{entry.name} first read {entry.value}"
  "{entry.name} went from {before} to {entry.value}"
}

pub fn check(history: History, judged: Check, stamp: Stamp) -> Text {
  if judged.condition is :hours(_, _) { return "{judged.condition}: it was {stamp.time_of_day()}" }
  if judged.condition is :days(_) { return "{judged.condition}: it was {stamp.weekday()}" }
  id = judged.entry else return "{judged.condition}: the log had no reading yet"
  entry = history.entry(id)
  "{judged.condition}: it was {entry.value} (line {entry.line})"
}
