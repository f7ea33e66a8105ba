// Whole reports with `--join-within`.
import server/scenarios
import ./check { Report, check_report }

const shade_rules = """
  device shutter
    moves gradually
    stops within 2
    confirms closed as 0
  rule Shade
    when lux is above 20000 for 2m
    if temp is above 23
    set shutter to 30
  """

test "a movement is one story, in the place of its last change's" with scenarios {
  log = """
    2027-01-08T12:00:00 state shutter 100
    2027-01-08T12:00:00 state lamp off
    2027-01-08T12:00:00 sensor temp 25
    2027-01-08T12:10:00 sensor lux 30000
    2027-01-08T12:12:00 command shutter 30
    2027-01-08T12:12:03 state shutter 80
    2027-01-08T12:12:04 command lamp on by Anna
    2027-01-08T12:12:05 state lamp on
    2027-01-08T12:12:06 state shutter 55
    2027-01-08T12:12:09 state shutter 32
    2027-01-08T12:12:12 state shutter 31
    """
  report = Report {
    summary: "5 changes, 0 unexplained.",
    stories: """
      2027-01-08 12:12:05  lamp off -> on: Anna
        12:12:04  Anna commanded lamp on (line 7)
        12:12:05  lamp reported on, 1s after it was told to (line 8)

      2027-01-08 12:12:12  shutter 100 -> 31: rule "Shade"
        12:10:00  lux first read 30000 (line 4)
        12:12:00  rule "Shade" fired, as it does when lux is above 20000 for 2m
        12:12:00    if temp is above 23: it was 25 (line 3)
        12:12:00  the hub commanded shutter 30 (line 5)
        12:12:03  shutter passed 80 (line 6)
        12:12:06  shutter passed 55 (line 9)
        12:12:09  shutter passed 32 (line 10)
        12:12:12  shutter reported 31, taken as 30, 12s after it was told to (line 11)
      """,
  }

  check_report(shade_rules, log, report, "--join-within 5s")
}

test "a repeated report doesn't prolong a movement" with scenarios {
  rules = """
    device shutter
      moves gradually
      stops within 2
      confirms closed as 0
    """
  log = """
    2027-01-08T09:00:00 state shutter 100
    2027-01-08T09:30:00 command shutter 30 by Anna
    2027-01-08T09:30:00 state shutter 90
    2027-01-08T09:30:05 state shutter 70
    2027-01-08T09:30:08 state shutter 70
    2027-01-08T09:30:10.001 state shutter 50
    2027-01-08T09:30:10.001 state shutter 30
    """
  report = Report {
    summary: "4 changes, 0 unexplained.",
    stories: """
      2027-01-08 09:30:05  shutter 100 -> 70: Anna
        09:30:00  Anna commanded shutter 30 (line 2)
        09:30:00  shutter passed 90 (line 3)
        09:30:05  shutter reported 70, on its way to 30 (line 4)

      2027-01-08 09:30:10.001  shutter 70 -> 30: Anna
        09:30:00  Anna commanded shutter 30 (line 2)
        09:30:10.001  shutter passed 50 (line 6)
        09:30:10.001  shutter reported 30, 10.001s after it was told to (line 7)
      """,
  }

  check_report(rules, log, report, "--join-within 5s")
}

test "a movement may start from no state, and its undo is printed as ever" with scenarios {
  rules = """
    device shutter
      passes closing before closed
      passes opening before open
    switch rocker
      up sets shutter to open
    rule Dusk
      when lux is below 50
      set shutter to closed
    """
  log = """
    2027-01-08T17:00:00 sensor lux 40
    2027-01-08T17:00:00 command shutter closed
    2027-01-08T17:00:01 state shutter closing
    2027-01-08T17:00:19 state shutter closed
    2027-01-08T17:01:00 switch rocker up
    2027-01-08T17:01:01 state shutter opening
    2027-01-08T17:01:20 state shutter open
    """
  report = Report {
    summary: "4 changes, 0 unexplained.",
    undos: """
      shutter: a resident undid rule "Dusk", once
        2027-01-08 17:00:00  rule "Dusk" set it to closed (line 2)
          1m later, a resident at rocker set it to open (line 5)
      """,
    stories: """
      2027-01-08 17:00:19  shutter -> closed: rule "Dusk"
        17:00:00  lux first read 40 (line 1)
        17:00:00  rule "Dusk" fired, as it does when lux is below 50
        17:00:00  the hub commanded shutter closed (line 2)
        17:00:01  shutter passed closing (line 3)
        17:00:19  shutter reported closed, 19s after it was told to (line 4)

      2027-01-08 17:01:20  shutter closed -> open: a resident at rocker
        17:01:00  a resident used rocker (up), wired to set shutter open (line 5)
        17:01:01  shutter passed opening (line 6)
        17:01:20  shutter reported open, 20s after it was told to (line 7)
      """,
  }

  check_report(rules, log, report, "--join-within 20s")
}

test "a movement can cross midnight, and `--day` picks its changes first" with scenarios {
  rules = """
    device shutter
      moves gradually
      stops within 2
      confirms closed as 0
    rule Night
      when time is 23:59:50
      set shutter to closed
    """
  log = """
    2027-01-08T20:00:00 state shutter 100
    2027-01-08T23:59:50 command shutter closed
    2027-01-08T23:59:54 state shutter 75
    2027-01-08T23:59:58 state shutter 50
    2027-01-09T00:00:02 state shutter 25
    2027-01-09T00:00:06 state shutter 0
    """
  report = Report {
    summary: "4 changes, 0 unexplained.",
    stories: """
      2027-01-09 00:00:06  shutter 100 -> 0: rule "Night"
        2027-01-08 23:59:50  the clock reached 23:59:50
        2027-01-08 23:59:50  rule "Night" fired, as it does when time is 23:59:50
        2027-01-08 23:59:50  the hub commanded shutter closed (line 2)
        2027-01-08 23:59:54  shutter passed 75 (line 3)
        2027-01-08 23:59:58  shutter passed 50 (line 4)
        00:00:02  shutter passed 25 (line 5)
        00:00:06  shutter reported 0, taken as closed, 16s after it was told to (line 6)
      """,
  }

  check_report(rules, log, report, "--join-within 5s")
  one_day = Report {
    summary: "2 changes, 0 unexplained.",
    stories: """
      2027-01-09 00:00:06  shutter 50 -> 0: rule "Night"
        2027-01-08 23:59:50  the clock reached 23:59:50
        2027-01-08 23:59:50  rule "Night" fired, as it does when time is 23:59:50
        2027-01-08 23:59:50  the hub commanded shutter closed (line 2)
        00:00:02  shutter passed 25 (line 5)
        00:00:06  shutter reported 0, taken as closed, 16s after it was told to (line 6)
      """,
  }

  check_report(rules, log, one_day, "--join-within 5s --day 2027-01-09")
}

test "an unexplained movement keeps the remarks on its last change" with scenarios {
  log = """
    2027-01-08T12:00:00 state shutter 100
    2027-01-08T12:00:00 sensor temp 19
    2027-01-08T12:10:00 sensor lux 30000
    2027-01-08T12:12:03 state shutter 80
    2027-01-08T12:12:06 state shutter 55
    2027-01-08T12:12:09 state shutter 30
    """
  report = Report {
    summary: "3 changes, 3 unexplained.",
    stories: """
      2027-01-08 12:12:09  shutter 100 -> 30: unexplained
        12:12:03  shutter passed 80 (line 4)
        12:12:06  shutter passed 55 (line 5)
        12:12:09  shutter reported 30, with no order waiting for that (line 6)
        12:12:09    no link to rule "Shade": at 12:12:00 it could fire only if temp is above 23: it was 19 (line 2)
      """,
  }

  check_report(shade_rules, log, report, "--join-within 5s")
}

test "an unexplained slip at the end doesn't take over a rule's movement" with scenarios {
  rules = """
    device blind
      moves gradually
      stops within 2
    rule Shade
      when lux is above 20000
      set blind to 30
    """
  log = """
    2027-01-08T10:00:00 state blind 100
    2027-01-08T10:00:10 sensor lux 30000
    2027-01-08T10:00:10 command blind 30
    2027-01-08T10:00:12 state blind 80
    2027-01-08T10:00:14 state blind 30
    2027-01-08T10:00:16 state blind 29
    2027-01-08T10:00:18 state blind 28
    """
  report = Report {
    summary: "4 changes, 2 unexplained.",
    stories: """
      2027-01-08 10:00:14  blind 100 -> 30: rule "Shade"
        10:00:10  lux first read 30000 (line 2)
        10:00:10  rule "Shade" fired, as it does when lux is above 20000
        10:00:10  the hub commanded blind 30 (line 3)
        10:00:12  blind passed 80 (line 4)
        10:00:14  blind reported 30, 4s after it was told to (line 5)

      2027-01-08 10:00:18  blind 30 -> 28: unexplained
        10:00:16  blind passed 29 (line 6)
        10:00:18  blind reported 28, with no order waiting for that (line 7)
        10:00:18    no link to rule "Shade": it last fired at 10:00:10
      """,
  }

  check_report(rules, log, report, "--join-within 5s")
}
