import ./helpers { causes, history_of, last_story }

const by_rule: List<Text> = ["closed: rule \"Night\""]
const by_nobody: List<Text> = ["closed: an unexplained command"]

fn closes(time: Str) -> Text {
  "\n{time} command shutter closed\n{time} state shutter closed"
}

fn night(lines: Str) -> Text { "rule Night\n{lines}\nset shutter to closed" }

test "a rule fires at its time of day, on every day of the log" {
  rules = night("when time is 22:00")
  start = each("", "2027-01-01T12:00:00 sensor lux 5", "22:00:00 sensor lux 5")
  expect causes(start + closes(each("22:00:00", "22:00:03")), rules) == by_rule
  expect causes(start + closes(each("21:59:59", "22:00:06")), rules) == by_nobody
}

test "a time of day can start a delay that crosses midnight" {
  log = "21:00:00 sensor lux 5" + closes("2027-01-09T01:00:00")
  expect last_story(log, night("when time is 22:00\nwait 3h")) == """
    2027-01-09 01:00:00  shutter -> closed: rule "Night"
      2027-01-08 22:00:00  the clock reached 22:00:00
      01:00:00  rule "Night" fired, as it does 3h after time is 22:00:00
      01:00:00  the hub commanded shutter closed (line 2)
      01:00:00  shutter reported closed, 0s after it was told to (line 3)
    """
}

test "a delay that began before the log did is unknown, since it may have been canceled" {
  expect causes(closes("23:00:00"), night("when time is 22:00\nwait 1h")) == by_nobody
}

test "when the clocks change, times of day follow them and delays don't" {
  start = "2027-03-28T01:30:00+01:00 sensor lux 5"
  expect causes(start + closes("2027-03-28T06:00:00+02:00"), night("when time is 06:00")) == by_rule
  expect causes(start + closes("2027-03-28T03:30:00+02:00"), night("when lux changes\nwait 1h"))
    == by_rule
}

test "a time of day just before a clock change is placed by the later offset" {
  rules = night("when time is 22:00\nwait 7h")
  end = closes("2027-03-28T05:00:00+02:00")
  expect causes("2027-03-27T20:00:00+01:00 sensor lux 5{end}", rules) == by_rule
  expect causes("2027-03-27T21:30:00+01:00 sensor lux 5{end}", rules) == by_nobody
}

fn fires_at(time: Str, condition: Str) -> Bool {
  causes("{time} sensor lux 5" + closes(time), night("when lux changes\nif {condition}")) == by_rule
}

test "a span of hours includes its start but not its end, and may cross midnight" {
  expect fires_at(each("10:00:00", "17:59:59"), "time is between 10:00 and 18:00")
  expect not fires_at(each("09:59:59", "18:00:00"), "time is between 10:00 and 18:00")
  expect fires_at(each("22:00:00", "00:00:00", "05:59:59"), "time is between 22:00 and 06:00")
  expect not fires_at(each("21:59:59", "06:00:00"), "time is between 22:00 and 06:00")
}

test "days are those of the home's own calendar" {
  expect fires_at("2027-01-09T00:30:00+01:00", "day is saturday or sunday")
  expect not fires_at("2027-01-08T23:30:00-05:00", "day is saturday or sunday")
}

test "every rule that waits for the same time of day fires" {
  rules = night("when time is 22:00") + "\nrule Porch\nwhen time is 22:00\nset lamp to on"
  log = closes("22:00:00") + "\n22:00:01 command lamp on\n22:00:01 state lamp on"
  expect causes(log, rules) == by_rule + ["on: rule \"Porch\""]
}

test "another device's command doesn't make a daily rule miss a reading in its instant" {
  log = """
    10:00:00 state blind open
    10:00:00 sensor lux 60
    18:00:00 command fan on
    18:00:00 sensor lux 40
    18:00:00 command blind closed
    18:00:20 state blind closed
    """
  rules = "rule Dusk\nwhen time is 18:00\nif lux is below 50\nset blind to closed"
  expect last_story(log, rules) == """
    2027-01-08 18:00:20  blind open -> closed: rule "Dusk"
      18:00:00  the clock reached 18:00:00
      18:00:00  rule "Dusk" fired, as it does when time is 18:00:00
      18:00:00    if lux is below 50: it was 40 (line 4)
      18:00:00  the hub commanded blind closed (line 5)
      18:00:20  blind reported closed, 20s after it was told to (line 6)
    """
}

test "a daily rule fires once, however many of its commands share its instant" {
  log = "22:00:00 command lamp on" + closes("22:00:00") + closes("22:00:00") + closes("22:00:01")
  expect history_of(log, night("when time is 22:00\nset lamp to on")).firings.size == 1
}

test "a line from a device whose clock was never set doesn't replay two thousand years" {
  log = "0001-01-01T00:00:00 sensor lux 5" + closes("22:00:00")
  rules = night("when time is 22:00")
  expect causes(log, rules) == by_rule
  expect history_of(log, rules).firings.size < 10
}

type Hours = Int where 1 <= it <= 60
type Days = Int where 0 <= it <= 40

data Silence { days: Days, hour: Hours, wait: Hours?, hold: Hours }

test "a silence in the log changes no story, and costs the same however long it is" (
  silence: Silence,
) {
  wait = if silence.wait is some(hours) { "\nwait {hours}h" } else { "" }
  rules = night("when time is 22:00\nwhen lux changes for {silence.hold}h{wait}")
  start = Moment.from_seconds(1_800_000_000)  // It's 08:00.
  length = 24 * silence.days + silence.hour
  filler = List.filled_by(length, hour => "\n{start + 1h * hour} sensor other 1").join("")
  (first, last) = ("{start} sensor lux 5", closes("{start + 1h * length}"))

  // Blank lines keep the line numbers the same.
  silent = first + "\n".repeat(length) + last
  expect last_story(silent, rules) == last_story(first + filler + last, rules)
  expect history_of(silent, rules).firings.size <= 5
}
