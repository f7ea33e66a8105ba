// Whole reports on devices that may be answering an overdue order.
import server/scenarios
import ./check { Report, check_report }

test "a level can be a late answer to `on`" with scenarios {
  rules = """
    device lamp
      confirms on as above 0
    switch rocker
      up sets lamp to on
    rule Hall
      when motion is detected
      set lamp to on
    """
  log = """
    2027-01-08T09:00:00 state lamp 0
    2027-01-08T10:00:00 sensor motion detected
    2027-01-08T10:00:00 command lamp on
    2027-01-08T10:00:35 switch rocker up
    2027-01-08T10:00:36 state lamp 80
    """
  report = Report {
    summary: "1 change, 0 unexplained.",
    stories: """
      2027-01-08 10:00:36  lamp 0 -> 80: a resident at rocker, or a late answer to rule "Hall"
        10:00:35  a resident used rocker (up), wired to set lamp on (line 4)
        10:00:36  lamp reported 80, taken as on, 1s after it was told to (line 5)
        10:00:36    rule "Hall" had asked for on 36s earlier (line 3), so this may be a late answer
      """,
  }

  check_report(rules, log, report)
}

test "a blind's steps name an overdue order, which is lost once the timely order has closed"
    with scenarios {
  rules = """
    device blind
      moves gradually
    rule Shade
      when lux is above 20000
      set blind to 30
    """
  log = """
    2027-01-08T10:00:00 state blind 100
    2027-01-08T10:00:10 sensor lux 30000
    2027-01-08T10:00:10 command blind 30
    2027-01-08T10:05:00 command blind 0 by Anna
    2027-01-08T10:05:05 state blind 60
    2027-01-08T10:05:10 state blind 40
    2027-01-08T10:10:00 command blind 20 by Ben
    2027-01-08T10:10:05 state blind 35
    """
  report = Report {
    summary: "3 changes, 0 unexplained.",
    stories: """
      2027-01-08 10:05:05  blind 100 -> 60: Anna, or a late answer to rule "Shade"
        10:05:00  Anna commanded blind 0 (line 4)
        10:05:05  blind reported 60, on its way to 0 (line 5)
        10:05:05    rule "Shade" had asked for 30 4m55s earlier (line 3), so this may be a late answer

      2027-01-08 10:05:10  blind 60 -> 40: Anna, or a late answer to rule "Shade"
        10:05:00  Anna commanded blind 0 (line 4)
        10:05:10  blind reported 40, on its way to 0 (line 6)
        10:05:10    rule "Shade" had asked for 30 5m earlier (line 3), so this may be a late answer

      2027-01-08 10:10:05  blind 40 -> 35: Ben, or a late answer to Anna
        10:10:00  Ben commanded blind 20 (line 7)
        10:10:05  blind reported 35, on its way to 20 (line 8)
        10:10:05    Anna had asked for 0 5m5s earlier (line 4), so this may be a late answer
      """,
  }

  check_report(rules, log, report)
}

test "a report that's too late mentions each sender's latest order" with scenarios {
  log = """
    2027-01-08T10:00:00 state lamp off
    2027-01-08T10:01:00 command lamp on by Anna
    2027-01-08T10:02:00 command lamp on by Ben
    2027-01-08T10:03:00 command lamp on by Anna
    2027-01-08T10:03:11 state lamp on
    2027-01-08T10:04:00 state lamp unavailable
    2027-01-08T10:05:00 state lamp on
    """
  report = Report {
    summary: "1 change, 1 unexplained.",
    stories: """
      2027-01-08 10:03:11  lamp off -> on: unexplained
        10:03:11  lamp reported on, with no order waiting for that (line 5)
        10:03:11    Ben had asked for it 1m11s earlier (line 3), too long ago to count
        10:03:11    Anna had asked for it 11s earlier (line 4), too long ago to count
      """,
  }

  check_report("", log, report, "--reports-within 10s")
}
