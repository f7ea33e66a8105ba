// Simulates a lamp that obeys every order in turn, however late. What each of its reports really
// confirms is known, so these tests check whom the replay blames against the truth.
import ./helpers { history_of }
import ./history { History }
import ./log { Entry, EntryId }
import ./stories
import ./value { Value }
import ./wording

type Source = hub | rocker | itself
type Lateness = Int where 0 <= it <= 9

// The lamp can be given an order or change by itself, and it reports the oldest of those when it
// carries that out. That takes up to 90s each time, and it may dawdle too.
type Event = order(Source, is_on: Bool) | carry_out(Lateness) | dawdle(Lateness)

data Wish { line: Int, at: Moment, source: Source, state: Text }

// `confirms` has what each report is really for, by its line.
data SlowLamp { history: History, confirms: Map<Int, Wish> }

// What the lamp reports as it comes on, what it reports when it's off, and what the rules say of
// it.
table Make | on: Str    | off: Str | terms: Str {
  echoing  | "on"       | "off"    | ""
  dimmable | "80"       | "0"      | "confirms on as above 0\nconfirms off as 0"
  fading   | "20 50 80" | "0"      | "confirms on as above 0\nconfirms off as 0\nmoves gradually"
}

fn is_off(state: Value) -> Bool { "{state}" is "off" | "0" }

fn slow_lamp(events: [Event], reports_repeats: Bool = true, make: Make = :echoing) -> SlowLamp {
  var lines: List<Text> = ["2027-01-08T10:00:00Z state lamp {make.off}"]
  var now = Moment.from_seconds(1_800_000_000)
  var wishes = Deque<Wish>(), confirms = Map<Int, Wish>(), reported: Text = "off"
  for event in events {
    match event {
      :order(source, is_on) => {
        (state, press) = if is_on { ("on", "up") } else { ("off", "down") }
        if source is :hub { lines.push("{now} command lamp {state}") }
        if source is :rocker { lines.push("{now} switch rocker {press}") }
        wishes.push_back(Wish { line: lines.size, at: now, source, state })
      }
      :dawdle(lateness) => now += 10s * lateness
      :carry_out(lateness) => {
        wish = wishes.pop_front() else continue
        now += 10s * lateness
        if wish.state == reported and not reports_repeats { continue }
        states = (if wish.state == "on" { make.on } else { make.off }).words().list()
        for state in if wish.state == reported { states.last_items(1) } else { states } {
          lines.push("{now} state lamp {state}")
          confirms[lines.size] = wish
        }

        reported = wish.state
      }
    }
  }

  rules = "device lamp\n{make.terms}\nswitch rocker\nup sets lamp to on\ndown sets lamp to off"
  SlowLamp { history: history_of(lines.join("\n"), rules), confirms }
}

// Every run of that many orders.
fn bursts(size: Int) -> List<List<Event>> {
  if size == 0 { return [[]] }
  bursts(size - 1).flat_map(rest => Source.all.flat_map(source => {
    [true, false].map(is_on => [Event.order(source, is_on)] + rest)
  }))
}

// An overdue order is taken as lost once it has been named beside a timely one, or else a device
// that had missed an order would seem to be behind for good. If the lamp answers it after all,
// nothing more is promised.
fn was_named(history: History, wish: Wish, report: Entry) -> Bool {
  history.changes.any(change => {
    earlier = history.entry(change.entry)
    wish.line < earlier.line < report.line
      and is_off(earlier.value) == is_off(report.value)
      and not change.orders.is_empty()
  })
}

fn check_residents(lamp: SlowLamp) {
  history = lamp.history
  for id: EntryId, report in history.log.entries {
    wish = lamp.confirms.get(report.line) else continue
    is_overdue = report.stamp.at - wish.at > 30s
    if is_overdue and was_named(history, wish, report) { return }
    change = history.changes.first_where(each => each.entry == id) else continue
    if wish.source is :itself {
      // No log could tell this from an answer, or from a change that came after the orders since.
      is_asked_for = history.orders.any(order => {
        age = report.stamp.at - history.entry(order.entry).stamp.at
        order.entry < id and is_off(order.value) == is_off(report.value) and age <= 30s
      })

      if is_overdue or is_asked_for or not change.lapsed.is_empty() { return }
    }

    headline = stories.headline(history, change)
    expect wish.source is :rocker
      or not headline.contains("a resident")
      or headline.contains("an unexplained command")
  }
}

test "a slow lamp's answer to a command is never put down to a resident alone" (
  events: List<Event>,
) {
  for make in Make.all {
    check_residents(slow_lamp(events, make: make))
    check_residents(slow_lamp(events.filter(event => event is not :order(:itself, _)), make: make))
  }
}

test "a press between any two of a slow lamp's reports isn't blamed alone for a command's answer" {
  press: List<Event> = [:order(:rocker, each(true, false))]
  reports = List.filled(4, Event.carry_out(1))
  (reported, make) = (each(0..3), each(Make.all))
  for burst in bursts(3) {
    check_residents(
      slow_lamp(burst + reports[..reported] + press + reports[reported..], make: make)
    )
  }
}

test "a slow lamp's timely answer is put down to whoever gave the order" (events: List<Event>) {
  orders = events.filter(event => event is not :order(:itself, _))
  lamp = slow_lamp(orders, reports_repeats: false)
  history = lamp.history
  for change in history.changes {
    report = history.entry(change.entry)
    wish = lamp.confirms.get(report.line) else panic("each change is an answer")
    if report.stamp.at - wish.at <= 30s {
      expect change.orders.any(id => {
        (history.orders[id].sender is :wall_switch) == (wish.source is :rocker)
      })
    } else if not change.orders.is_empty() or was_named(history, wish, report) {
      return  // The lamp seems to be past a later order, or this one had been taken as lost.
    }
  }
}

// Returns who each change is put down to, as often as that make of lamp would report it.
fn suspects_of(lamp: SlowLamp, times_if_on: Int) -> List<List<Text>> {
  lamp.history.changes.flat_map(change => {
    times = if is_off(lamp.history.entry(change.entry).value) { 1 } else { times_if_on }
    List.filled(times, wording.suspects(lamp.history, change))
  })
}

test "a slow lamp that reports levels is put down to the same senders as one that echoes" (
  events: List<Event>,
) {
  // A repeated echo can close a later order, where a lamp that's settling stays with the oldest.
  (make, repeats) = each((Make.dimmable, true), (Make.dimmable, false), (Make.fading, false))

  // An `on` that needs no answer is still in time for the next order, where an echo's isn't. So the
  // lamps are only compared on the other events.
  var kept = List<Event>()
  for event in events.first_items(40) {
    orders = slow_lamp(kept + [event], repeats).history.orders
    if not orders.any(order => order.from?.value == order.value and not is_off(order.value)) {
      kept.push(event)
    }
  }

  expect suspects_of(slow_lamp(kept, repeats, make), 1)
    == suspects_of(slow_lamp(kept, repeats), make.on.words().count())
}
