import ./helpers { causes }

const hall = """
  rule Hall
    when motion is detected
    if lux is below 50
    set lamp to on
  """

const lamp_comes_on = "\n07:01:01 command lamp on\n07:01:02 state lamp on"
const by_hall = "on: rule \"Hall\""
const by_nobody = "on: an unexplained command"

test "a rule is blamed only if its conditions held when it was set off" {
  motion = "07:01:00 sensor motion detected"
  expect causes("07:00:00 sensor lux 49\n{motion}{lamp_comes_on}", hall) == [by_hall]
  expect causes("07:00:00 sensor lux 50\n{motion}{lamp_comes_on}", hall) == [by_nobody]

  // What the sensor reads a moment later makes no difference.
  expect causes("07:00:00 sensor lux 9\n{motion}\n07:01:00 sensor lux 90{lamp_comes_on}", hall)
    == [by_hall]
  expect causes("07:00:00 sensor lux 90\n{motion}\n07:01:00 sensor lux 9{lamp_comes_on}", hall)
    == [by_nobody]
}

test "a condition that the log can't vouch for doesn't hold" {
  start = each("", "07:00:00 sensor lux 9\n07:00:30 sensor lux unavailable\n")
  expect causes("{start}07:01:00 sensor motion detected{lamp_comes_on}", hall) == [by_nobody]
}

test "a repeated reading sets nothing off, but a repeated press does" {
  log = "07:00:00 sensor lux 9\n07:00:00 KIND motion detected\n07:01:00 KIND motion detected"
  expect causes(log.replace("KIND", "sensor") + lamp_comes_on, hall) == [by_nobody]
  expect causes(log.replace("KIND", "switch") + lamp_comes_on, hall)
    == ["on: a resident at motion (through rule \"Hall\")"]
}

test "a limit sets a rule off when it's crossed, and `changes` at each new value" {
  log = "07:00:00 sensor lux 40\n07:01:00 sensor lux 30{lamp_comes_on}"
  expect causes(log, "rule Hall\nwhen lux is below 35\nset lamp to on") == [by_hall]
  expect causes(log, "rule Hall\nwhen lux is below 45\nset lamp to on") == [by_nobody]
  expect causes(log, "rule Hall\nwhen lux changes\nset lamp to on") == [by_hall]
}

test "a rule that waits for one tag isn't blamed for another that's nearly the same" {
  log = "07:01:00 sensor tag 36028797018963969{lamp_comes_on}"
  expect causes(log, "rule Hall\nwhen tag is 36028797018963968\nset lamp to on") == [by_nobody]
}

test "a firing accounts for one prompt command, unless that names a person" {
  start = "07:00:00 state lamp off\n07:00:00 sensor lux 9\n07:01:00 sensor motion detected\n"
  expect causes(start + "07:01:05 command lamp on\n07:01:07 state lamp on", hall) == [by_hall]
  expect causes(start + "07:01:06 command lamp on\n07:01:07 state lamp on", hall) == [by_nobody]
  expect causes(start + "07:01:01 command lamp on by Anna\n07:01:07 state lamp on", hall)
    == ["on: Anna"]
  expect causes(start + "07:01:01 state lamp on", hall) == ["on: nothing"]
  expect causes(
    start + """
      07:01:00 command lamp on
      07:01:01 state lamp on
      07:01:02 state lamp off
      07:01:03 command lamp on
      07:01:04 state lamp on
      """,
    hall,
  ) == [by_hall, "off: nothing", by_nobody]
}

test "two rules that call for the same thing are both named" {
  rules = hall + "\nrule Porch\nwhen motion is detected\nset lamp to on"
  start = "07:00:00 sensor lux 9\n07:01:00 sensor motion detected"
  second_command = each("", "\n07:01:00 command lamp on")
  expect causes(start + second_command + lamp_comes_on, rules) == ["{by_hall} or rule \"Porch\""]
}

test "a firing is owed a command for each device that it sets" {
  log = "07:00:00 sensor lux 9\n07:01:00 sensor motion detected\n07:01:00 command fan on"
  expect causes(log + lamp_comes_on + "\n07:01:03 state fan on", hall + "\nset fan to on")
    == [by_hall, by_hall]
}

test "a line that matches two of a rule's triggers fires it once" {
  rules = "rule Hall\nwhen motion is detected\nwhen motion changes\nset lamp to on"
  again = "\n07:01:03 state lamp off\n07:01:04 command lamp on\n07:01:04 state lamp on"
  expect causes("07:01:00 sensor motion detected{lamp_comes_on}{again}", rules)
    == [by_hall, "off: nothing", by_nobody]
}
