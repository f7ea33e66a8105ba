import ./helpers { causes, last_story }

const by_rule: List<Text> = ["off: rule \"Off\""]
const by_nobody: List<Text> = ["off: an unexplained command"]

fn lamp_goes_off(time: Str) -> Text { "\n{time} command lamp off\n{time} state lamp off" }

const held = "rule Off\nwhen motion is clear for 5m\nset lamp to off"
const delayed = "rule Off\nwhen motion is clear\nwait 5m\nset lamp to off"
const cancelable = delayed + "\ncancel when motion is detected"
const cleared = "07:00:00 sensor motion clear"

test "a rule fires when its timer ends, and not before" {
  rules = each(held, delayed)
  expect causes(cleared + lamp_goes_off("07:05:00"), rules) == by_rule
  expect causes(cleared + lamp_goes_off(each("07:00:00", "07:04:59", "07:05:06")), rules)
    == by_nobody
}

test "a canceled timer causes nothing, even if it's canceled in its last instant" {
  log = "{cleared}\n{each("07:00:00", "07:04:00", "07:05:00")} sensor motion detected"
  expect causes(log + lamp_goes_off("07:05:00"), each(held, cancelable)) == by_nobody
  expect causes(log + lamp_goes_off("07:05:00"), delayed) == by_rule
}

test "it's too late to cancel once the timer has ended" {
  log = "{cleared}\n07:05:01 sensor motion detected"
  expect causes(log + lamp_goes_off("07:05:02"), each(held, cancelable)) == by_rule
}

test "a sensor that drops off the network breaks a `for`, and a repeat doesn't restart it" {
  expect causes("{cleared}\n07:01:00 sensor motion unknown" + lamp_goes_off("07:05:00"), held)
    == by_nobody
  expect causes("{cleared}\n07:01:00 sensor motion clear" + lamp_goes_off("07:05:00"), held)
    == by_rule
}

test "a second trigger restarts the timer" {
  rules = each(held, delayed, cancelable)
  log = "{cleared}\n07:01:00 sensor motion detected\n07:02:00 sensor motion clear"
  expect causes(log + lamp_goes_off("07:05:00"), rules) == by_nobody
  expect causes(log + lamp_goes_off("07:07:00"), rules) == by_rule
}

test "conditions are judged when the timer ends, and not when it starts" {
  rules = each(held, delayed) + "\nif tv is off"
  end = lamp_goes_off("07:05:01")
  expect causes("06:00:00 state tv on\n{cleared}\n07:04:00 state tv off{end}", rules).last()
    == by_rule[0]
  expect causes("06:00:00 state tv off\n{cleared}\n07:04:00 state tv on{end}", rules).last()
    == by_nobody[0]
  expect causes("06:00:00 state tv on\n{cleared}\n07:05:01 state tv off{end}", rules).last()
    == by_nobody[0]
}

test "a timer that a wall switch started is automatic" {
  expect causes("07:00:00 switch motion clear" + lamp_goes_off("07:05:00"), each(held, delayed))
    == by_rule
}

test "a `wait` follows a `for`, and outlasts the reading" {
  log = "{cleared}\n07:05:30 sensor motion detected" + lamp_goes_off("07:06:00")
  expect last_story(log, held + "\nwait 1m") == """
    2027-01-08 07:06:00  lamp -> off: rule "Off"
      07:00:00  motion first read clear (line 1)
      07:06:00  rule "Off" fired, as it does 1m after motion is clear for 5m
      07:06:00  the hub commanded lamp off (line 3)
      07:06:00  lamp reported off, 0s after it was told to (line 4)
    """
}

test "any one of a rule's `cancel when` lines cancels it, whatever name it's about" {
  rules = each(held, delayed)
    + "\ncancel when door is open\ncancel when tv changes"
    + "\ncancel when door is forced"
  end = lamp_goes_off("07:05:00")
  expect causes("{cleared}\n07:01:00 sensor door shut{end}", rules) == by_rule
  expect causes(
    "{cleared}\n07:01:00 sensor {each("door open", "tv on", "door forced")}{end}",
    rules,
  ) == by_nobody
}

test "a `changes … for` is broken when the sensor drops off the network" {
  rules = "rule Off\nwhen motion changes for 5m\nset lamp to off"
  end = lamp_goes_off("07:05:00")
  expect causes("{cleared}\n07:01:00 sensor motion clear{end}", rules) == by_rule
  expect causes("{cleared}\n07:01:00 sensor motion {each("unavailable", "detected")}{end}", rules)
    == by_nobody
}

test "a timer that ends between two milliseconds doesn't see the next one's readings" {
  rules = "rule Off\nwhen motion is clear\nwait 1.5ms\nif tv is off\nset lamp to off"
  log = "06:00:00 sensor tv on\n{cleared}\n07:00:00.002 sensor tv off"
  expect causes(log + lamp_goes_off("07:00:01"), rules) == by_nobody
}

test "a line that breaks one `for` and begins another leaves the rule timing" {
  rules = held + "\nwhen motion is detected for 1h"
  log = "06:59:00 sensor motion detected\n{cleared}" + lamp_goes_off("07:01:00")
  expect last_story(log, rules).contains("its timer had until 07:05:00 to run")
}

const canceled_after_fan = """
  10:00:00 state lamp on
  10:00:00 sensor motion clear
  10:05:00 command fan on
  10:05:00 sensor motion detected
  10:05:00 command lamp off
  10:05:01 state lamp off
  """

test "a cancel in a timer's last instant wins, even after another device's command" {
  expect last_story(canceled_after_fan, each(cancelable, held)) == """
    2027-01-08 10:05:01  lamp on -> off: unexplained
      10:05:00  no rule or person accounts for the command lamp off (line 5)
      10:05:00    no link to rule "Off": its timer was canceled at 10:05:00, by motion detected (line 4)
      10:05:01  lamp reported off, 1s after it was told to (line 6)
    """
}

test "a cancel in a timer's last instant loses to an earlier command for a device that it sets" {
  expect last_story(canceled_after_fan, cancelable + "\nset fan to {each("on", "off")}") == """
    2027-01-08 10:05:01  lamp on -> off: rule "Off"
      10:00:00  motion first read clear (line 2)
      10:05:00  rule "Off" fired, as it does 5m after motion is clear
      10:05:00  the hub commanded lamp off (line 5)
      10:05:01  lamp reported off, 1s after it was told to (line 6)
    """
}
