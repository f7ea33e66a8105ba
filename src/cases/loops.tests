// Whole reports on feedback loops.
import server/scenarios
import ./check { Report, check_report }

test "the change that starts a loop isn't put down to the loop" with scenarios {
  rules = """
    rule Off
      when lamp is on
      wait 10s
      set lamp to off
    rule On
      when lamp is off
      wait 10s
      set lamp to on
    """
  log = """
    2027-01-08T10:00:00 state lamp off
    2027-01-08T10:01:00 state lamp on
    2027-01-08T10:01:10 command lamp off
    2027-01-08T10:01:11 state lamp off
    2027-01-08T10:01:21 command lamp on
    2027-01-08T10:01:22 state lamp on
    2027-01-08T10:01:32 command lamp off
    2027-01-08T10:01:33 state lamp off
    2027-01-08T10:01:43 command lamp on
    2027-01-08T10:01:44 state lamp on
    """
  report = Report {
    summary: "5 changes, 1 unexplained.",
    fights: """
      lamp: rule "On" reversed rule "Off", 2 times
        2027-01-08 10:01:10  rule "Off" set it to off (line 3)
          11s later, rule "On" set it to on (line 5)
        2027-01-08 10:01:32  rule "Off" set it to off (line 7)
          11s later, rule "On" set it to on (line 9)

      lamp: rule "Off" reversed rule "On", once
        2027-01-08 10:01:21  rule "On" set it to on (line 5)
          11s later, rule "Off" set it to off (line 7)
      """,
    loops: """
      rule "Off" -> rule "On" -> rule "Off"
        Went around once, from 2027-01-08 10:01:11 to 2027-01-08 10:01:33, starting with:
          2027-01-08 10:01:11  lamp on -> off: rule "Off"
          2027-01-08 10:01:22  lamp off -> on: rule "On"
          2027-01-08 10:01:33  lamp on -> off: rule "Off"
      """,
    stories: """
      2027-01-08 10:01:00  lamp off -> on: unexplained
        10:01:00  lamp reported on, with no order waiting for that (line 2)
        10:01:00    no link to rule "On": it last fired at 10:00:10

      2027-01-08 10:01:11  lamp on -> off: rule "Off"
        10:01:00  lamp reported on, with no order waiting for that (line 2)
        10:01:00    no link to rule "On": it last fired at 10:00:10
        10:01:10  rule "Off" fired, as it does 10s after lamp is on
        10:01:10  the hub commanded lamp off (line 3)
        10:01:11  lamp reported off, 1s after it was told to (line 4)

      2027-01-08 10:01:22  lamp off -> on: rule "On"
        10:01:00  lamp reported on, with no order waiting for that (line 2)
        10:01:00    no link to rule "On": it last fired at 10:00:10
        10:01:10  rule "Off" fired, as it does 10s after lamp is on
        10:01:10  the hub commanded lamp off (line 3)
        10:01:11  lamp reported off, 1s after it was told to (line 4)
        10:01:21  rule "On" fired, as it does 10s after lamp is off
        10:01:21  the hub commanded lamp on (line 5)
        10:01:22  lamp reported on, 1s after it was told to (line 6)

      2027-01-08 10:01:33  lamp on -> off: rule "Off"
        10:01:00  lamp reported on, with no order waiting for that (line 2)
        10:01:00    no link to rule "On": it last fired at 10:00:10
        10:01:10  rule "Off" fired, as it does 10s after lamp is on
        10:01:10  the hub commanded lamp off (line 3)
        10:01:11  lamp reported off, 1s after it was told to (line 4)
        10:01:21  rule "On" fired, as it does 10s after lamp is off
        10:01:21  the hub commanded lamp on (line 5)
        10:01:22  lamp reported on, 1s after it was told to (line 6)
        10:01:32  rule "Off" fired, as it does 10s after lamp is on
        10:01:32  the hub commanded lamp off (line 7)
        10:01:33  lamp reported off, 1s after it was told to (line 8)

      2027-01-08 10:01:44  lamp off -> on: rule "On"
        10:01:11  lamp went from on to off (line 4), as a feedback loop went on
        10:01:21  rule "On" fired, as it does 10s after lamp is off
        10:01:21  the hub commanded lamp on (line 5)
        10:01:22  lamp reported on, 1s after it was told to (line 6)
        10:01:32  rule "Off" fired, as it does 10s after lamp is on
        10:01:32  the hub commanded lamp off (line 7)
        10:01:33  lamp reported off, 1s after it was told to (line 8)
        10:01:43  rule "On" fired, as it does 10s after lamp is off
        10:01:43  the hub commanded lamp on (line 9)
        10:01:44  lamp reported on, 1s after it was told to (line 10)
      """,
  }

  check_report(rules, log, report)
}
