// Whole reports on delayed rules.
import server/scenarios
import ./check { Report, check_report }

test "a wait runs across a clock change, and its conditions go by the new time" with scenarios {
  rules = """
    rule Off
      when motion is clear
      wait 30m
      if day is saturday or sunday
      if time is between 03:00 and 06:00
      set lamp to off
    """
  log = """
    2027-03-28T01:00:00+01:00 state lamp on
    2027-03-28T01:50:00+01:00 sensor motion clear
    2027-03-28T03:20:00+02:00 command lamp off
    2027-03-28T03:20:02+02:00 state lamp off
    """
  report = Report {
    summary: "1 change, 0 unexplained.",
    stories: """
      2027-03-28 03:20:02  lamp on -> off: rule "Off"
        01:50:00  motion first read clear (line 2)
        03:20:00  rule "Off" fired, as it does 30m after motion is clear
        03:20:00    if day is saturday or sunday: it was sunday
        03:20:00    if time is between 03:00:00 and 06:00:00: it was 03:20:00
        03:20:00  the hub commanded lamp off (line 3)
        03:20:02  lamp reported off, 2s after it was told to (line 4)
      """,
  }

  check_report(rules, log, report)
}
