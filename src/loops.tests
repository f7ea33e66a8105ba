import ./helpers { history_of, last_story }

// Sums up each loop, as in "Up Down: 2", for two laps.
fn loops_in(log: Str, rules: Str) -> List<Text> {
  history = history_of(log, rules)
  find(history).map(found => {
    "{found.rules.map(rule => history.home.rules[rule].name).join(" ")}: {found.laps.size}"
  })
}

// A command at the start of the minute, and its report.
fn turns(minute: Int, device: Str, value: Str) -> Text {
  "07:{minute.zero_pad(2)}:00 command {device} {value}\n"
    + "07:{minute.zero_pad(2)}:00 state {device} {value}\n"
}

const seesaw = """
  rule Up
    when lamp is off
    wait 1m
    set lamp to on
  rule Down
    when lamp is on
    wait 1m
    set lamp to off
  """

fn flips(minutes: Int, first: Str, second: Str) -> Text {
  var log = "07:00:00 state lamp {first}\n"
  for minute in 1..=minutes {
    log += turns(minute, "lamp", if minute % 2 == 1 { second } else { first })
  }

  log
}

test "a loop is counted each time it closes, wherever it was entered" {
  expect loops_in(flips(2, "off", "on"), seesaw).is_empty()
  expect loops_in(flips(3, "off", "on"), seesaw) == ["Up Down: 1"]
  expect loops_in(flips(8, "on", "off"), seesaw) == ["Up Down: 3"]
}

test "a resident in the chain breaks the loop" {
  log = flips(1, "off", "on") + "07:02:00 command lamp off by Anna\n07:02:00 state lamp off\n"
  expect loops_in(log + turns(3, "lamp", "on"), seesaw).is_empty()
}

test "a rule that only follows a loop isn't part of it" {
  var log = "07:00:00 state lamp off\n07:00:00 state fan off\n"
  for minute in [1, 3, 5] {
    log += turns(minute, "lamp", "on") + turns(minute, "fan", "on")
    log += turns(minute + 1, "lamp", "off") + "07:0{minute + 1}:30 state fan off\n"
  }

  expect loops_in(log, seesaw + "\nrule Fan\nwhen lamp is on\nset fan to on") == ["Up Down: 2"]
}

test "a story goes around a loop only once" {
  story = last_story(flips(50, "off", "on"), seesaw)
  expect story.lines().size == 11
  expect story.lines()[1].ends_with("from off to on (line 95), as a feedback loop went on")
}

test "a story doesn't go back for good through two loops that share a rule" {
  rules = """
    rule Stop
      when fan is not off
      set fan to off
    rule Low
      when fan is off
      set fan to low
    rule High
      when fan is off
      set fan to high
    """
  lap = ["low", "off", "high", "off"].map(value => turns(0, "fan", value)).join("")
  story = last_story("07:00:00 state fan off\n" + lap.repeat(20), rules)
  expect story.count(" fired, ") == 5 and story.lines()[1].ends_with("loop went on")
}

test "a story that reaches back to what started a loop tells its cause" {
  (order, cause) = each(
    ("command lamp on by Anna", "Anna commanded lamp on (line 2)"),
    ("sensor gate open\n07:00:00 command lamp on", "gate first read open (line 2)"),
    ("switch button up\n07:00:00 command lamp on", "a resident used button (up) (line 2)"),
  )

  rules = """
    rule Up
      when lamp is off
      when button is up
      set lamp to on
    rule Down
      when lamp is on
      set lamp to off
    rule Porch
      when gate is open
      set lamp to on
    """
  start = "06:00:00 state lamp off\n07:00:00 {order}\n07:00:00 state lamp on\n"
  log = start + ["off", "on", "off"].map(value => turns(0, "lamp", value)).join("")
  expect last_story(log, rules).lines()[1] == "  07:00:00  {cause}"
  expect last_story(log + turns(0, "lamp", "on"), rules).lines()[1].ends_with("loop went on")
}

const dusk = """
  rule Dusk
    when lux is below 50
    set lamp to on
  rule Dawn
    when lux is above 100
    set lamp to off
  """

test "a loop runs through a sensor only if the device is said to affect it, and in time" {
  log = "07:00:00 sensor lux 20\n"
    + turns(0, "lamp", "on")
    + "07:01:00 sensor lux 200\n"
    + turns(1, "lamp", "off")
    + "07:02:00 sensor lux 20\n"
    + turns(2, "lamp", "on")
  affects = "\ndevice lamp\naffects lux within"
  expect loops_in(log, "{dusk}{affects} 1m") == ["Dusk Dawn: 1"]
  expect loops_in(log, each("{dusk}", "{dusk}{affects} 59s")).is_empty()
  history = history_of(log, "{dusk}{affects} 1m")
  expect sensors_in(history, find(history)[0].laps[0]).keys() == ["lux"]
  expect last_story(log, "{dusk}{affects} 1m")
    .contains("07:02:00  lux went from 200 to 20, probably because of lamp (line 7)")
}

test "a loop is found even if the sensor notices each change before the device reports it" {
  log = """
    07:00:00 sensor lux 20
    07:00:00 command lamp on
    07:00:01 sensor lux 200
    07:00:01 command lamp off
    07:00:02 sensor lux 20
    07:00:02 command lamp on
    07:00:10 state lamp on
    07:00:11 state lamp off
    07:00:12 state lamp on
    """
  expect loops_in(log, "{dusk}\ndevice lamp\naffects lux within 5s") == ["Dusk Dawn: 1"]
}
