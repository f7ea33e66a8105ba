// Whole reports on devices that may be answering an overdue order.
import server/scenarios
import ./check { Report, check_report }

test "a level can be a late answer to `on`" with scenarios {
  rules = """
    device lamp
      confirms on as above 0
    switch rocker
      up sets lamp to on
    rule Hall
      when motion is detected
      set lamp to on
    """
  log = """
    2027-01-08T09:00:00 state lamp 0
    2027-01-08T10:00:00 sensor motion detected
    2027-01-08T10:00:00 command lamp on
    2027-01-08T10:00:35 switch rocker up
    2027-01-08T10:00:36 state lamp 80
    """
  report = Report {
    summary: "1 change, 0 unexplained.",
    stories: """
      2027-01-08 10:00:36  lamp 0 -> 80: a resident at rocker, or a late answer to rule "Hall"
        10:00:35  a resident used rocker (up), wired to set lamp on (line 4)
        10:00:36  lamp reported 80, taken as on, 1s after it was told to (line 5)
        10:00:36    rule "Hall" had asked for on 36s earlier (line 3), so this may be a late answer
      """,
  }

  check_report(rules, log, report)
}
