import ./blinds
import ./helpers { Gap, history_of }
import ./homes
import ./wording

const rules = """
  device blind
    moves gradually
  rule Shade
    when lux is above 100
    set blind to 30
  rule Gale
    when wind is high
    set blind to 100
  """

// Sums up each movement by its states, as in "80 50 30".
fn movements_in(log: Str, within: Duration = 5s) -> List<Text> {
  history = history_of("06:00:00 state blind 100\n06:00:00 state lamp off\n{log}", rules)
  find(history, history.changes, within).map(movement => {
    changes = movement.passed + [movement.last]
    changes.map(change => "{history.entry(change.entry).value}").join(" ")
  })
}

const shade = "07:00:00 sensor lux 200\n07:00:00 command blind 30\n"

test "a movement's changes each come in time after the one before, and a repeat doesn't help" {
  log = """
    07:00:00 state blind 90
    07:00:05 state blind 80
    07:00:10 state blind 70
    07:00:13 state blind 70
    07:00:15.001 state blind 60
    07:00:15.001 state blind 50
    """
  expect movements_in(log) == ["90 80 70", "60 50"]
  expect movements_in(log, 0s) == ["90", "80", "70", "60 50"]
  expect movements_in("").is_empty()
}

test "other lines don't break a movement, which takes the place of its last change" {
  log = """
    07:00:01 state blind 80
    07:00:02 state lamp on
    07:00:03 state blind unavailable
    07:00:04 state blind 30
    """
  expect movements_in(shade + log) == ["on", "80 30"]
}

test "joining doesn't tell an unexplained change as somebody's" {
  log = "06:59:57 state blind 95\n06:59:58 state blind 90\n"
    + each(shade, "07:00:00 command blind 30 by Anna\n")
  expect movements_in(log + "07:00:01 state blind 60\n07:00:02 state blind 30")
    == ["95 90", "60 30"]
}

test "an unexplained change isn't joined even if its command could be behind the last change" {
  log = """
    07:00:00 command blind 30
    07:00:01 state blind 60
    07:00:02 command blind 30 by Anna
    07:00:03 state blind 30
    """
  expect movements_in(log) == ["60", "30"]
}

test "joining doesn't tell a rule's change as a resident's, or as another rule's" {
  log = shade
    + "07:00:01 state blind 60\n07:00:02 state blind 30\n07:00:03 sensor wind high\n"
    + "07:00:03 command blind 100{each("", " by Anna")}\n"
  expect movements_in(log + "07:00:04 state blind 70\n07:00:05 state blind 100")
    == ["60 30", "70 100"]
}

test "joining doesn't tell a change as a resident's alone if a rule could have caused it too" {
  log = """
    07:00:01 command blind 0 by Anna
    07:00:02 state blind 60
    07:00:03 state blind 30
    07:00:04 state blind 10
    07:00:05 state blind 0
    """
  expect movements_in(shade + log) == ["60 30", "10 0"]
}

test "joining doesn't tell a change as a resident's alone if it may be a late answer to a rule" {
  log = """
    07:05:00 command blind 0 by Anna
    07:05:01 state blind 30
    07:05:02 state blind 10
    07:05:03 state blind 0
    """
  expect movements_in(shade + log) == ["30", "10 0"]
}

test "a story that names a second sender takes in the first one's changes" {
  log = "07:00:01 state blind 60\n07:00:02 command blind 30 by Anna\n07:00:03 state blind 30"
  expect movements_in(shade + log) == ["60 30"]
}

test "one sender's orders make one movement, even if it turns back" {
  log = """
    07:00:00 command lamp on by Anna
    07:00:01 state lamp on
    07:00:02 command lamp off by Anna
    07:00:03 state lamp off
    """
  expect movements_in(log) == ["on off"]
}

test "an unexplained story takes in only unexplained changes" {
  log = "07:00:01 state blind 60\n07:00:02 state blind 30\n07:00:03 state blind 29"
  expect movements_in(shade + log) == ["60 30", "29"]
  expect movements_in(shade + log + "\n07:00:04 command blind 0\n07:00:05 state blind 0")
    == ["60 30", "29 0"]
}

// The rest is a slow model, which goes by the names that a change's own headline would have.

// A rule that answers a press counts as the resident.
fn names(history: History, orders: [OrderId]) -> List<Text> {
  orders
    .flat_map(order => wording.senders(history, history.orders[order]))
    .map(name => copy name.cut_text(" (through").0)
}

fn is_misleading(history: History, last: Change, earlier: Change) -> Bool {
  blamed = names(history, last.orders).filter(name => name != "an unexplained command")
  if blamed.is_empty() {
    return names(history, earlier.orders).any(name => name != "an unexplained command")
  }

  shown = names(history, last.orders + last.lapsed)
  is_hiding = names(history, earlier.orders + earlier.lapsed).any(name => not shown.has(name))
  not names(history, earlier.orders).any(name => blamed.has(name))
    or (is_hiding and blamed.any(name => not name.starts_with("rule ")))
}

// Returns the position of the change whose story tells the one at `index`.
fn teller(history: History, index: Int, within: Duration) -> Int {
  changes = history.changes
  report = history.entry(changes[index].entry)
  for next in index + 1..changes.size {
    later = history.entry(changes[next].entry)
    if later.name != report.name { continue }
    if later.stamp.at > report.stamp.at + within { break }
    last = teller(history, next, within)
    return if is_misleading(history, changes[last], changes[index]) { index } else { last }
  }

  index
}

test "the movements are the model's" (seed: Int, gap: Gap) {
  for tried in [homes.trial(seed), blinds.wayward_trial(seed), blinds.inexact_trial(seed)] {
    (history, changes) = (tried.history, tried.history.changes)
    tellers = List.filled_by(changes.size, index => teller(history, index, 1s * gap))
    var expected = List<Movement>()
    for index, last in changes {
      if tellers[index] != index { continue }
      passed = List.filled_by(index, i => i).filter(i => tellers[i] == index).map(i => changes[i])
      expected.push(Movement { last, passed })
    }

    expect find(history, changes, 1s * gap) == expected
  }
}
