import ./helpers { causes, last_story }

const home = """
  device lamp
    passes warming before on
  switch rocker
    up sets lamp to on
    down sets lamp to off
  switch button
    pressed toggles lamp
  rule Hall
    when motion is detected
    set lamp to on
  """

const hall_commands_on = """
  10:00:00 state lamp off
  10:00:01 sensor motion detected
  10:00:01 command lamp on

  """

const resident = "a resident at rocker"
const or_hall = "or a late answer to rule \"Hall\""
const or_nobody = "or a late answer to an unexplained command"

// A press of the rocker at that minute, and the lamp's prompt report.
fn presses(minute: Str, state: Str) -> Text {
  "{minute}:00 switch rocker {if state == "on" { "up" } else { "down" }}\n"
    + "{minute}:01 state lamp {state}\n"
}

test "a resident isn't named alone for what may be a late answer to a command" {
  log = hall_commands_on + "10:00:35 switch rocker up\n10:00:36 state lamp on"
  expect last_story(log, home) == """
    2027-01-08 10:00:36  lamp off -> on: a resident at rocker, or a late answer to rule "Hall"
      10:00:35  a resident used rocker (up), wired to set lamp on (line 4)
      10:00:36  lamp reported on, 1s after it was told to (line 5)
      10:00:36    rule "Hall" had asked for it 35s earlier (line 3), so this may be a late answer
    """
}

test "a late answer is named beside a resident, however late it is and however they asked" {
  minute = each("10:01", "2031-06-01T10:00")
  order = each("switch rocker up", "switch button pressed", "command lamp on by Anna")
  [cause] = causes(hall_commands_on + "{minute}:00 {order}\n{minute}:01 state lamp on", home)
    else panic("the lamp changed once")
  expect cause.ends_with(or_hall)
}

test "an unanswered command is named beside a resident until a later order is answered" {
  meanwhile = each(
    "10:01:00 state lamp off",
    "10:01:00 state lamp unavailable",
    "10:01:00 state lamp flickering",
    "10:01:00 command lamp off\n10:01:01 state lamp off",
  )

  expect causes("{hall_commands_on}{meanwhile}\n{presses("10:05", "on")}", home).last()
    == "on: {resident} {or_hall}"
  overtaken = "10:01:00 command lamp 40\n10:01:01 state lamp 40\n"
  expect causes(hall_commands_on + overtaken + presses("10:05", "on"), home).last()
    == "on: {resident}"
}

test "a late answer is named beside a resident for the states that a device passes through" {
  log = hall_commands_on + "10:01:00 switch rocker up\n10:01:01 state lamp warming"
  expect causes(log + "\n10:01:09 state lamp on", home)
    == ["warming: {resident} {or_hall}", "on: {resident} {or_hall}"]
  expect last_story(log, home)
    .ends_with("had asked for on 1m earlier (line 3), so this may be a late answer")
}

test "a command that only seemed to change nothing can be answered late too" {
  log = hall_commands_on + "10:01:00 command lamp off\n10:02:00 state lamp on\n"
  expect causes(log + presses("10:03", "off"), home)
    == ["on: nothing", "off: {resident} {or_nobody}"]
}

test "a command that was answered, even late, casts no doubt on a resident" {
  log = hall_commands_on + "{each("10:00:02", "10:02:00")} state lamp on\n10:03:00 state lamp off\n"
  expect causes(log + presses("10:05", "on"), home).last() == "on: {resident}"
}

test "a command that changed nothing casts no doubt on a resident" {
  log = "09:00:00 state lamp on\n09:01:00 command lamp on\n09:02:00 state lamp off\n"
  expect causes(log + presses("10:05", "on"), home).last() == "on: {resident}"
}

test "a needless command casts doubt on a resident if the lamp had already left that state" {
  log = """
    10:00:00 state lamp on
    10:00:05 sensor motion detected
    10:00:05 command lamp on
    10:00:20 state lamp off

    """
  expect causes(log + presses(each("10:01", "15:00"), "on"), home)
    == ["off: nothing", "on: {resident} {or_hall}"]
}

test "a repeat casts doubt on a resident if the lamp left that state before the repeat came" {
  log = hall_commands_on + "10:00:03 command lamp on\n10:00:10 state lamp on\n"
  expect causes(log + "10:00:20 state lamp off\n" + presses("10:01", "on"), home).last()
    == "on: {resident} {or_nobody}"
}

test "a repeat that's waiting again isn't lost for having been named for an earlier change" {
  log = """
    10:00:00 state lamp off
    10:00:01 command lamp on
    10:00:02 command lamp off
    10:00:03 command lamp on
    10:00:04 sensor motion detected
    10:00:04 command lamp on
    10:00:05 state lamp on
    10:00:06 state lamp off
    10:00:07 state lamp on
    10:00:08 state lamp off

    """
  expect causes(log + presses("10:05", "on"), home).last() == "on: {resident} {or_hall}"
}

test "commands that were lost are doubted once, and not for good" {
  var log: Text = hall_commands_on
  for minute in 1..=5 {
    log += "10:0{minute}:00 command lamp {if minute % 2 == 1 { "off" } else { "on" }}\n"
  }

  log += presses("11:00", "on") + presses("11:01", "off")
  log += presses("11:02", "on") + presses("11:03", "off")
  expect causes(log, home) == [
    "on: {resident} {or_hall} {or_nobody}",
    "off: {resident} {or_nobody}",
    "on: {resident}",
    "off: {resident}",
  ]
}

test "a device that's several orders behind answers them in turn" {
  log = hall_commands_on + """
    10:00:02 command lamp off by Ben
    10:00:03 command lamp on
    10:01:00 state lamp on
    10:02:00 state lamp off

    """
  expect causes(log + presses("10:03", "on"), home)
    == ["on: nothing", "off: nothing", "on: {resident} {or_nobody}"]
}

test "a report that's too late for both a command and a press mentions both" {
  log = hall_commands_on + "10:00:35 switch rocker up\n10:02:01 state lamp on"
  expect last_story(log, home) == """
    2027-01-08 10:02:01  lamp off -> on: unexplained
      10:02:01  lamp reported on, with no order waiting for that (line 5)
      10:02:01    rule "Hall" had asked for it 2m earlier (line 3), too long ago to count
      10:02:01    a resident at rocker had asked for it 1m26s earlier (line 4), too long ago to count
      10:02:01    no link to rule "Hall": it last fired at 10:00:01
    """
}

test "a resident's lost order doesn't make a rule's change theirs" {
  log =
    "09:00:00 state lamp off\n09:00:00 switch rocker up\n{hall_commands_on}10:00:02 state lamp on"
  expect causes(log, home) == ["on: rule \"Hall\""]
}

test "an order that's still in time is never taken as lost" {
  log = hall_commands_on + """
    10:00:02 command lamp off
    10:00:03 command lamp on
    10:00:04 state lamp off
    10:00:04 switch rocker up
    10:00:05 state lamp on
    10:00:06 state lamp off
    10:00:07 switch rocker up
    10:00:08 state lamp on
    """
  expect causes(log, home).last() == "on: {resident} {or_nobody}"
}

test "a late lamp that's still brightening hasn't answered the orders that came since" {
  log = """
    10:00:00 state lamp 0
    10:00:01 command lamp on by Anna
    10:00:02 command lamp 0 by Ben
    10:00:03 command lamp on by Cleo
    10:01:00 state lamp 20
    10:01:01 state lamp 80
    10:02:00 command lamp 0 by Dora
    10:02:01 state lamp 0
    """
  expect causes(log, "device lamp\nconfirms on as above 0").last()
    == "0: Dora or a late answer to Ben"
}
