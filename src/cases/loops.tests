// Whole reports on feedback loops.
import server/scenarios
import ./check { Report, check_report }

test "the change that starts a loop isn't put down to the loop" with scenarios {
  rules = """
    rule Off
      when lamp is on
      wait 10s
      set lamp to off
    rule On
      when lamp is off
      wait 10s
      set lamp to on
    """
  log = """
    2027-01-08T10:00:00 state lamp off
    2027-01-08T10:01:00 state lamp on
    2027-01-08T10:01:10 command lamp off
    2027-01-08T10:01:11 state lamp off
    2027-01-08T10:01:21 command lamp on
    2027-01-08T10:01:22 state lamp on
    2027-01-08T10:01:32 command lamp off
    2027-01-08T10:01:33 state lamp off
    2027-01-08T10:01:43 command lamp on
    2027-01-08T10:01:44 state lamp on
    """
  report = Report {
    summary: "5 changes, 1 unexplained.",
    fights: """
      lamp: rule "On" reversed rule "Off", 2 times
        2027-01-08 10:01:10  rule "Off" set it to off (line 3)
          11s later, rule "On" set it to on (line 5)
        2027-01-08 10:01:32  rule "Off" set it to off (line 7)
          11s later, rule "On" set it to on (line 9)

      lamp: rule "Off" reversed rule "On", once
        2027-01-08 10:01:21  rule "On" set it to on (line 5)
          11s later, rule "Off" set it to off (line 7)
      """,
    loops: """
      rule "Off" -> rule "On" -> rule "Off"
        Went around once, from 2027-01-08 10:01:11 to 2027-01-08 10:01:33, starting with:
          2027-01-08 10:01:11  lamp on -> off: rule "Off"
          2027-01-08 10:01:22  lamp off -> on: rule "On"
          2027-01-08 10:01:33  lamp on -> off: rule "Off"
      """,
    stories: """
      2027-01-08 10:01:00  lamp off -> on: unexplained
        10:01:00  lamp reported on, with no order waiting for that (line 2)
        10:01:00    no link to rule "On": it last fired at 10:00:10

      2027-01-08 10:01:11  lamp on -> off: rule "Off"
        10:01:00  lamp reported on, with no order waiting for that (line 2)
        10:01:00    no link to rule "On": it last fired at 10:00:10
        10:01:10  rule "Off" fired, as it does 10s after lamp is on
        10:01:10  the hub commanded lamp off (line 3)
        10:01:11  lamp reported off, 1s after it was told to (line 4)

      2027-01-08 10:01:22  lamp off -> on: rule "On"
        10:01:00  lamp reported on, with no order waiting for that (line 2)
        10:01:00    no link to rule "On": it last fired at 10:00:10
        10:01:10  rule "Off" fired, as it does 10s after lamp is on
        10:01:10  the hub commanded lamp off (line 3)
        10:01:11  lamp reported off, 1s after it was told to (line 4)
        10:01:21  rule "On" fired, as it does 10s after lamp is off
        10:01:21  the hub commanded lamp on (line 5)
        10:01:22  lamp reported on, 1s after it was told to (line 6)

      2027-01-08 10:01:33  lamp on -> off: rule "Off"
        10:01:00  lamp reported on, with no order waiting for that (line 2)
        10:01:00    no link to rule "On": it last fired at 10:00:10
        10:01:10  rule "Off" fired, as it does 10s after lamp is on
        10:01:10  the hub commanded lamp off (line 3)
        10:01:11  lamp reported off, 1s after it was told to (line 4)
        10:01:21  rule "On" fired, as it does 10s after lamp is off
        10:01:21  the hub commanded lamp on (line 5)
        10:01:22  lamp reported on, 1s after it was told to (line 6)
        10:01:32  rule "Off" fired, as it does 10s after lamp is on
        10:01:32  the hub commanded lamp off (line 7)
        10:01:33  lamp reported off, 1s after it was told to (line 8)

      2027-01-08 10:01:44  lamp off -> on: rule "On"
        10:01:11  lamp went from on to off (line 4), as a feedback loop went on
        10:01:21  rule "On" fired, as it does 10s after lamp is off
        10:01:21  the hub commanded lamp on (line 5)
        10:01:22  lamp reported on, 1s after it was told to (line 6)
        10:01:32  rule "Off" fired, as it does 10s after lamp is on
        10:01:32  the hub commanded lamp off (line 7)
        10:01:33  lamp reported off, 1s after it was told to (line 8)
        10:01:43  rule "On" fired, as it does 10s after lamp is off
        10:01:43  the hub commanded lamp on (line 9)
        10:01:44  lamp reported on, 1s after it was told to (line 10)
      """,
  }

  check_report(rules, log, report)
}

test "a loop through a sensor is said to be inferred, and its stories go back through the sensor"
    with scenarios {
  rules = """
    device lamp
      affects lux within 5s
    rule Dusk
      when lux is below 50
      set lamp to on
    rule Dawn
      when lux is above 100
      wait 2m
      set lamp to off
    """
  log = """
    2027-01-08T18:00:00 state lamp off
    2027-01-08T18:00:10 sensor lux 20
    2027-01-08T18:00:10 command lamp on
    2027-01-08T18:00:11 state lamp on
    2027-01-08T18:00:13 sensor lux 200
    2027-01-08T18:02:13 command lamp off
    2027-01-08T18:02:14 state lamp off
    2027-01-08T18:02:16 sensor lux 20
    2027-01-08T18:02:16 command lamp on
    2027-01-08T18:02:17 state lamp on
    """
  report = Report {
    summary: "3 changes, 0 unexplained.",
    fights: """
      lamp: rule "Dusk" reversed rule "Dawn", once
        2027-01-08 18:02:13  rule "Dawn" set it to off (line 6)
          3s later, rule "Dusk" set it to on (line 9)
      """,
    loops: """
      rule "Dusk" -> rule "Dawn" -> rule "Dusk"
        Went around once, from 2027-01-08 18:00:11 to 2027-01-08 18:02:17, starting with:
          2027-01-08 18:00:11  lamp off -> on: rule "Dusk"
          2027-01-08 18:02:14  lamp on -> off: rule "Dawn"
          2027-01-08 18:02:17  lamp off -> on: rule "Dusk"
        The link through lux is inferred from an `affects` line in the rules.
      """,
    stories: """
      2027-01-08 18:00:11  lamp off -> on: rule "Dusk"
        18:00:10  lux first read 20 (line 2)
        18:00:10  rule "Dusk" fired, as it does when lux is below 50
        18:00:10  the hub commanded lamp on (line 3)
        18:00:11  lamp reported on, 1s after it was told to (line 4)

      2027-01-08 18:02:14  lamp on -> off: rule "Dawn"
        18:00:10  lux first read 20 (line 2)
        18:00:10  rule "Dusk" fired, as it does when lux is below 50
        18:00:10  the hub commanded lamp on (line 3)
        18:00:11  lamp reported on, 1s after it was told to (line 4)
        18:00:13  lux went from 20 to 200, probably because of lamp (line 5)
        18:02:13  rule "Dawn" fired, as it does 2m after lux is above 100
        18:02:13  the hub commanded lamp off (line 6)
        18:02:14  lamp reported off, 1s after it was told to (line 7)

      2027-01-08 18:02:17  lamp off -> on: rule "Dusk"
        18:00:10  lux first read 20 (line 2)
        18:00:10  rule "Dusk" fired, as it does when lux is below 50
        18:00:10  the hub commanded lamp on (line 3)
        18:00:11  lamp reported on, 1s after it was told to (line 4)
        18:00:13  lux went from 20 to 200, probably because of lamp (line 5)
        18:02:13  rule "Dawn" fired, as it does 2m after lux is above 100
        18:02:13  the hub commanded lamp off (line 6)
        18:02:14  lamp reported off, 1s after it was told to (line 7)
        18:02:16  lux went from 200 to 20, probably because of lamp (line 8)
        18:02:16  rule "Dusk" fired, as it does when lux is below 50
        18:02:16  the hub commanded lamp on (line 9)
        18:02:17  lamp reported on, 1s after it was told to (line 10)
      """,
  }

  check_report(rules, log, report)
}
