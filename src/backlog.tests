import ./helpers { causes, history_of, last_story }
import ./history { History }
import ./log { Entry, EntryId }
import ./stories
import ./value { Value }
import ./wording

const home = """
  device lamp
    passes warming before on
  switch rocker
    up sets lamp to on
    down sets lamp to off
  switch button
    pressed toggles lamp
  rule Hall
    when motion is detected
    set lamp to on
  """

const hall_commands_on = """
  10:00:00 state lamp off
  10:00:01 sensor motion detected
  10:00:01 command lamp on

  """

const resident = "a resident at rocker"
const or_hall = "or a late answer to rule \"Hall\""
const or_nobody = "or a late answer to an unexplained command"

// A press of the rocker at that minute, and the lamp's prompt report.
fn presses(minute: Str, state: Str) -> Text {
  "{minute}:00 switch rocker {if state == "on" { "up" } else { "down" }}\n"
    + "{minute}:01 state lamp {state}\n"
}

test "a resident isn't named alone for what may be a late answer to a command" {
  log = hall_commands_on + "10:00:35 switch rocker up\n10:00:36 state lamp on"
  expect last_story(log, home) == """
    2027-01-08 10:00:36  lamp off -> on: a resident at rocker, or a late answer to rule "Hall"
      10:00:35  a resident used rocker (up), wired to set lamp on (line 4)
      10:00:36  lamp reported on, 1s after it was told to (line 5)
      10:00:36    rule "Hall" had asked for it 35s earlier (line 3), so this may be a late answer
    """
}

test "that holds however late it is, and however the resident asked" {
  minute = each("10:01", "2031-06-01T10:00")
  order = each("switch rocker up", "switch button pressed", "command lamp on by Anna")
  [cause] = causes(hall_commands_on + "{minute}:00 {order}\n{minute}:01 state lamp on", home)
    else panic("the lamp changed once")
  expect cause.ends_with(or_hall)
}

test "it holds whatever happened meanwhile, short of an answer to a later order" {
  meanwhile = each(
    "10:01:00 state lamp off",
    "10:01:00 state lamp unavailable",
    "10:01:00 state lamp flickering",
    "10:01:00 command lamp off\n10:01:01 state lamp off",
  )

  expect causes("{hall_commands_on}{meanwhile}\n{presses("10:05", "on")}", home).last()
    == "on: {resident} {or_hall}"
  overtaken = "10:01:00 command lamp 40\n10:01:01 state lamp 40\n"
  expect causes(hall_commands_on + overtaken + presses("10:05", "on"), home).last()
    == "on: {resident}"
}

test "it holds for the states that a device passes through" {
  log = hall_commands_on + "10:01:00 switch rocker up\n10:01:01 state lamp warming"
  expect causes(log + "\n10:01:09 state lamp on", home)
    == ["warming: {resident} {or_hall}", "on: {resident} {or_hall}"]
  expect last_story(log, home)
    .ends_with("had asked for on 1m earlier (line 3), so this may be a late answer")
}

test "a command that only seemed to change nothing can be answered late too" {
  log = hall_commands_on + "10:01:00 command lamp off\n10:02:00 state lamp on\n"
  expect causes(log + presses("10:03", "off"), home)
    == ["on: nothing", "off: {resident} {or_nobody}"]
}

test "a command that was answered, even late, casts no doubt on a resident" {
  log = hall_commands_on + "{each("10:00:02", "10:02:00")} state lamp on\n10:03:00 state lamp off\n"
  expect causes(log + presses("10:05", "on"), home).last() == "on: {resident}"
}

test "nor does one that changed nothing" {
  log = "09:00:00 state lamp on\n09:01:00 command lamp on\n09:02:00 state lamp off\n"
  expect causes(log + presses("10:05", "on"), home).last() == "on: {resident}"
}

test "unless the lamp had already left that state, and was still to say so" {
  log = """
    10:00:00 state lamp on
    10:00:05 sensor motion detected
    10:00:05 command lamp on
    10:00:20 state lamp off

    """
  expect causes(log + presses(each("10:01", "15:00"), "on"), home)
    == ["off: nothing", "on: {resident} {or_hall}"]
}

test "or it left that state between a command and its repeat" {
  log = hall_commands_on + "10:00:03 command lamp on\n10:00:10 state lamp on\n"
  expect causes(log + "10:00:20 state lamp off\n" + presses("10:01", "on"), home).last()
    == "on: {resident} {or_nobody}"
}

test "even if that repeat had been named for an earlier change" {
  log = """
    10:00:00 state lamp off
    10:00:01 command lamp on
    10:00:02 command lamp off
    10:00:03 command lamp on
    10:00:04 sensor motion detected
    10:00:04 command lamp on
    10:00:05 state lamp on
    10:00:06 state lamp off
    10:00:07 state lamp on
    10:00:08 state lamp off

    """
  expect causes(log + presses("10:05", "on"), home).last() == "on: {resident} {or_hall}"
}

test "commands that were lost are doubted once, and not for good" {
  var log: Text = hall_commands_on
  for minute in 1..=5 {
    log += "10:0{minute}:00 command lamp {if minute % 2 == 1 { "off" } else { "on" }}\n"
  }

  log += presses("11:00", "on") + presses("11:01", "off")
  log += presses("11:02", "on") + presses("11:03", "off")
  expect causes(log, home) == [
    "on: {resident} {or_hall} {or_nobody}",
    "off: {resident} {or_nobody}",
    "on: {resident}",
    "off: {resident}",
  ]
}

test "a device that's several orders behind answers them in turn" {
  log = hall_commands_on + """
    10:00:02 command lamp off by Ben
    10:00:03 command lamp on
    10:01:00 state lamp on
    10:02:00 state lamp off

    """
  expect causes(log + presses("10:03", "on"), home)
    == ["on: nothing", "off: nothing", "on: {resident} {or_nobody}"]
}

test "a report that's too late for both a command and a press mentions both" {
  log = hall_commands_on + "10:00:35 switch rocker up\n10:02:01 state lamp on"
  expect last_story(log, home) == """
    2027-01-08 10:02:01  lamp off -> on: unexplained
      10:02:01  lamp reported on, with no order waiting for that (line 5)
      10:02:01    rule "Hall" had asked for it 2m earlier (line 3), too long ago to count
      10:02:01    a resident at rocker had asked for it 1m26s earlier (line 4), too long ago to count
      10:02:01    no link to rule "Hall": it last fired at 10:00:01
    """
}

test "a resident's lost order doesn't make a rule's change theirs" {
  log =
    "09:00:00 state lamp off\n09:00:00 switch rocker up\n{hall_commands_on}10:00:02 state lamp on"
  expect causes(log, home) == ["on: rule \"Hall\""]
}

test "an order that's still in time is never taken as lost" {
  log = hall_commands_on + """
    10:00:02 command lamp off
    10:00:03 command lamp on
    10:00:04 state lamp off
    10:00:04 switch rocker up
    10:00:05 state lamp on
    10:00:06 state lamp off
    10:00:07 switch rocker up
    10:00:08 state lamp on
    """
  expect causes(log, home).last() == "on: {resident} {or_nobody}"
}

type Source = hub | rocker | itself
type Lateness = Int where 0 <= it <= 9

// The lamp can be given an order or change by itself, and it reports the oldest of those when it
// carries that out. That takes up to 90s each time, and it may dawdle too.
type Event = order(Source, is_on: Bool) | carry_out(Lateness) | dawdle(Lateness)

data Wish { line: Int, at: Moment, source: Source, state: Text }

// `confirms` has what each report is really for, by its line.
data SlowLamp { history: History, confirms: Map<Int, Wish> }

// What the lamp reports as it comes on, what it reports when it's off, and what the rules say of
// it.
table Make | on: Str    | off: Str | terms: Str {
  echoing  | "on"       | "off"    | ""
  dimmable | "80"       | "0"      | "confirms on as above 0\nconfirms off as 0"
  fading   | "20 50 80" | "0"      | "confirms on as above 0\nconfirms off as 0\nmoves gradually"
}

fn is_off(state: Value) -> Bool { "{state}" is "off" | "0" }

// This lamp obeys every order in turn, so what it's confirming is known.
fn slow_lamp(events: [Event], reports_repeats: Bool = true, make: Make = :echoing) -> SlowLamp {
  var lines: List<Text> = ["2027-01-08T10:00:00Z state lamp {make.off}"]
  var now = Moment.from_seconds(1_800_000_000)
  var wishes = Deque<Wish>(), confirms = Map<Int, Wish>(), reported: Text = "off"
  for event in events {
    match event {
      :order(source, is_on) => {
        (state, press) = if is_on { ("on", "up") } else { ("off", "down") }
        if source is :hub { lines.push("{now} command lamp {state}") }
        if source is :rocker { lines.push("{now} switch rocker {press}") }
        wishes.push_back(Wish { line: lines.size, at: now, source, state })
      }
      :dawdle(lateness) => now += 10s * lateness
      :carry_out(lateness) => {
        wish = wishes.pop_front() else continue
        now += 10s * lateness
        if wish.state == reported and not reports_repeats { continue }
        states = (if wish.state == "on" { make.on } else { make.off }).words().list()
        for state in if wish.state == reported { states.last_items(1) } else { states } {
          lines.push("{now} state lamp {state}")
          confirms[lines.size] = wish
        }

        reported = wish.state
      }
    }
  }

  rules = home.replace("device lamp", "device lamp\n{make.terms}")
  SlowLamp { history: history_of(lines.join("\n"), rules), confirms }
}

// Every run of that many orders.
fn bursts(size: Int) -> List<List<Event>> {
  if size == 0 { return [[]] }
  bursts(size - 1).flat_map(rest => Source.all.flat_map(source => {
    [true, false].map(is_on => [Event.order(source, is_on)] + rest)
  }))
}

// NOTES.md says why an overdue order is taken as lost once it has been named beside a timely one.
// If the lamp answers it after all, nothing more is promised.
fn was_named(history: History, wish: Wish, report: Entry) -> Bool {
  history.changes.any(change => {
    earlier = history.entry(change.entry)
    wish.line < earlier.line < report.line
      and is_off(earlier.value) == is_off(report.value)
      and not change.orders.is_empty()
  })
}

fn check_residents(lamp: SlowLamp) {
  history = lamp.history
  for id: EntryId, report in history.log.entries {
    wish = lamp.confirms.get(report.line) else continue
    is_overdue = report.stamp.at - wish.at > 30s
    if is_overdue and was_named(history, wish, report) { return }
    change = history.changes.first_where(each => each.entry == id) else continue
    if wish.source is :itself {
      // No log could tell this from an answer, or from a change that came after the orders since.
      is_asked_for = history.orders.any(order => {
        age = report.stamp.at - history.entry(order.entry).stamp.at
        order.entry < id and is_off(order.value) == is_off(report.value) and age <= 30s
      })

      if is_overdue or is_asked_for or not change.lapsed.is_empty() { return }
    }

    headline = stories.headline(history, change)
    expect wish.source is :rocker
      or not headline.contains("a resident")
      or headline.contains("an unexplained command")
  }
}

test "a slow lamp's answer to a command is never put down to a resident alone" (
  events: List<Event>,
) {
  for make in Make.all {
    check_residents(slow_lamp(events, make: make))
    check_residents(slow_lamp(events.filter(event => event is not :order(:itself, _)), make: make))
  }
}

test "nor is it when a press comes between any two of its reports" {
  press: List<Event> = [:order(:rocker, each(true, false))]
  reports = List.filled(4, Event.carry_out(1))
  (reported, make) = (each(0..3), each(Make.all))
  for burst in bursts(3) {
    check_residents(
      slow_lamp(burst + reports[..reported] + press + reports[reported..], make: make)
    )
  }
}

test "a slow lamp's timely answer is put down to whoever gave the order" (events: List<Event>) {
  orders = events.filter(event => event is not :order(:itself, _))
  lamp = slow_lamp(orders, reports_repeats: false)
  history = lamp.history
  for change in history.changes {
    report = history.entry(change.entry)
    wish = lamp.confirms.get(report.line) else panic("each change is an answer")
    if report.stamp.at - wish.at <= 30s {
      expect change.orders.any(id => {
        (history.orders[id].sender is :wall_switch) == (wish.source is :rocker)
      })
    } else if not change.orders.is_empty() or was_named(history, wish, report) {
      return  // The lamp seems to be past a later order, or this one had been taken as lost.
    }
  }
}

// Returns who each change is put down to, as often as that make of lamp would report it.
fn suspects_of(lamp: SlowLamp, times_if_on: Int) -> List<List<Text>> {
  lamp.history.changes.flat_map(change => {
    times = if is_off(lamp.history.entry(change.entry).value) { 1 } else { times_if_on }
    List.filled(times, wording.suspects(lamp.history, change))
  })
}

test "a slow lamp that reports levels is put down to the same senders as one that echoes" (
  events: List<Event>,
) {
  // A repeated echo can close a later order, where a lamp that's settling stays with the oldest.
  (make, repeats) = each((Make.dimmable, true), (Make.dimmable, false), (Make.fading, false))

  // An `on` that needs no answer is still in time for the next order, where an echo's isn't. So the
  // lamps are only compared on the other events.
  var kept = List<Event>()
  for event in events.first_items(40) {
    orders = slow_lamp(kept + [event], repeats).history.orders
    if not orders.any(order => order.from?.value == order.value and not is_off(order.value)) {
      kept.push(event)
    }
  }

  expect suspects_of(slow_lamp(kept, repeats, make), 1)
    == suspects_of(slow_lamp(kept, repeats), make.on.words().count())
}

test "a late lamp that's still brightening hasn't answered the orders that came since" {
  log = """
    10:00:00 state lamp 0
    10:00:01 command lamp on by Anna
    10:00:02 command lamp 0 by Ben
    10:00:03 command lamp on by Cleo
    10:01:00 state lamp 20
    10:01:01 state lamp 80
    10:02:00 command lamp 0 by Dora
    10:02:01 state lamp 0
    """
  expect causes(log, "device lamp\nconfirms on as above 0").last()
    == "0: Dora or a late answer to Ben"
}
