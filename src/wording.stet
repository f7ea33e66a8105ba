// Phrases that several parts of the report use.
import time
import ./history { History, OrderId }
import ./stamp { Stamp }

// Writes 5m where the library writes 5m0s.
pub fn duration(length: Duration) -> Text {
  time.format_duration(length).replace("m0s", "m").replace("h0m", "h")
}

expect [0s, 250ms, 90s, 10m, 2h, 2h + 5s].map(duration)
  == ["0s", "250ms", "1m30s", "10m", "2h", "2h5s"]

// Leaves out the date if it's the same as that of `other`.
pub fn time_beside(stamp: Stamp, other: Stamp) -> Text {
  if stamp.date() == other.date() { "{stamp.time_of_day()}" } else { "{stamp}" }
}

pub fn sender(history: History, order: OrderId) -> Text {
  match history.orders[order].sender {
    :person(name) => name
    :unknown => "an unexplained command"
  }
}
