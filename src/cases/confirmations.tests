// Whole reports on devices that don't echo their orders.
import server/scenarios
import ./check { Report, check_report }

test "a shutter that stops short can be undone, and one that stops too far off is unexplained"
    with scenarios {
  rules = """
    device shutter
      stops within 2
      confirms open as 100
    switch rocker
      up sets shutter to open
    rule Shade
      when lux is above 20000
      set shutter to 30
    """
  log = """
    2027-01-08T12:00:00 state shutter 100
    2027-01-08T12:10:00 sensor lux 30000
    2027-01-08T12:10:00 command shutter 30
    2027-01-08T12:10:25 state shutter 32
    2027-01-08T12:12:20 switch rocker up
    2027-01-08T12:12:40 state shutter 99
    2027-01-08T13:00:00 sensor lux 100
    2027-01-08T13:10:00 sensor lux 30000
    2027-01-08T13:10:00 command shutter 30
    2027-01-08T13:10:20 state shutter 27
    """
  report = Report {
    summary: "3 changes, 1 unexplained.",
    undos: """
      shutter: a resident undid rule "Shade", once
        2027-01-08 12:10:00  rule "Shade" set it to 30 (line 3)
          2m20s later, a resident at rocker set it to open (line 5)
      """,
    stories: """
      2027-01-08 12:10:25  shutter 100 -> 32: rule "Shade"
        12:10:00  lux first read 30000 (line 2)
        12:10:00  rule "Shade" fired, as it does when lux is above 20000
        12:10:00  the hub commanded shutter 30 (line 3)
        12:10:25  shutter reported 32, taken as 30, 25s after it was told to (line 4)

      2027-01-08 12:12:40  shutter 32 -> 99: a resident at rocker
        12:12:20  a resident used rocker (up), wired to set shutter open (line 5)
        12:12:40  shutter reported 99, taken as open, 20s after it was told to (line 6)

      2027-01-08 13:10:20  shutter 99 -> 27: unexplained
        13:10:20  shutter reported 27, with no order waiting for that (line 10)
      """,
  }

  check_report(rules, log, report)
}

test "a lamp and a lock confirm in their own terms, and the lamp can be toggled" with scenarios {
  rules = """
    device lamp
      confirms on as above 0
      confirms off as 0
    device door
      confirms lock as locked
    switch button
      pressed toggles lamp
    rule Hall
      when motion is detected
      set lamp to on
      set door to lock
    """
  log = """
    2027-01-08T09:00:00 state lamp 0
    2027-01-08T09:00:00 state door unlocked
    2027-01-08T10:00:00 sensor motion detected
    2027-01-08T10:00:00 command lamp on
    2027-01-08T10:00:00 command door lock
    2027-01-08T10:00:01 state lamp 80
    2027-01-08T10:00:02 state door locked
    2027-01-08T10:00:40 switch button pressed
    2027-01-08T10:00:41 state lamp 0
    """
  report = Report {
    summary: "3 changes, 0 unexplained.",
    undos: """
      lamp: a resident undid rule "Hall", once
        2027-01-08 10:00:00  rule "Hall" set it to on (line 4)
          40s later, a resident at button set it to off (line 8)
      """,
    stories: """
      2027-01-08 10:00:01  lamp 0 -> 80: rule "Hall"
        10:00:00  motion first read detected (line 3)
        10:00:00  rule "Hall" fired, as it does when motion is detected
        10:00:00  the hub commanded lamp on (line 4)
        10:00:01  lamp reported 80, taken as on, 1s after it was told to (line 6)

      2027-01-08 10:00:02  door unlocked -> locked: rule "Hall"
        10:00:00  motion first read detected (line 3)
        10:00:00  rule "Hall" fired, as it does when motion is detected
        10:00:00  the hub commanded door lock (line 5)
        10:00:02  door reported locked, taken as lock, 2s after it was told to (line 7)

      2027-01-08 10:00:41  lamp 80 -> 0: a resident at button
        10:00:40  a resident used button (pressed), wired to set lamp off (line 8)
        10:00:41  lamp reported 0, taken as off, 1s after it was told to (line 9)
      """,
  }

  check_report(rules, log, report)
}

test "a gradual blind settles until it's exact" with scenarios {
  rules = """
    device blind
      moves gradually
      stops within 2
      confirms closed as 0
    """
  log = """
    2027-01-08T09:00:00 state blind 100
    2027-01-08T10:00:00 command blind closed by Anna
    2027-01-08T10:00:08 state blind 60
    2027-01-08T10:00:19 state blind 2
    2027-01-08T10:00:20 state blind 0
    2027-01-08T10:00:25 state blind 1
    """
  report = Report {
    summary: "4 changes, 1 unexplained.",
    stories: """
      2027-01-08 10:00:08  blind 100 -> 60: Anna
        10:00:00  Anna commanded blind closed (line 2)
        10:00:08  blind reported 60, on its way to closed (line 3)

      2027-01-08 10:00:19  blind 60 -> 2: Anna
        10:00:00  Anna commanded blind closed (line 2)
        10:00:19  blind reported 2, taken as closed, 19s after it was told to (line 4)

      2027-01-08 10:00:20  blind 2 -> 0: Anna
        10:00:00  Anna commanded blind closed (line 2)
        10:00:20  blind reported 0, taken as closed, 20s after it was told to (line 5)

      2027-01-08 10:00:25  blind 0 -> 1: unexplained
        10:00:25  blind reported 1, with no order waiting for that (line 6)
      """,
  }

  check_report(rules, log, report)
}

test "an order that's already fulfilled explains only an exact report" with scenarios {
  rules = """
    device lamp
      confirms on as above 0
    device blind
      stops within 2
    rule Hall
      when motion is detected
      set lamp to on
      set blind to 30
    """
  log = """
    2027-01-08T09:00:00 state lamp 80
    2027-01-08T09:00:00 state blind 29
    2027-01-08T10:00:00 sensor motion detected
    2027-01-08T10:00:00 command lamp on
    2027-01-08T10:00:00 command blind 30
    2027-01-08T10:00:02 state blind 30
    2027-01-08T10:00:05 command lamp 40 by Anna
    2027-01-08T10:00:06 state lamp 40
    2027-01-08T10:10:00 sensor motion clear
    2027-01-08T11:00:00 sensor motion detected
    2027-01-08T11:00:00 command lamp on
    2027-01-08T11:00:10 state lamp 60
    """
  report = Report {
    summary: "3 changes, 1 unexplained.",
    stories: """
      2027-01-08 10:00:02  blind 29 -> 30: rule "Hall"
        10:00:00  motion first read detected (line 3)
        10:00:00  rule "Hall" fired, as it does when motion is detected
        10:00:00  the hub commanded blind 30 (line 5)
        10:00:02  blind reported 30, 2s after it was told to (line 6)

      2027-01-08 10:00:06  lamp 80 -> 40: Anna
        10:00:05  Anna commanded lamp 40 (line 7)
        10:00:06  lamp reported 40, 1s after it was told to (line 8)

      2027-01-08 11:00:10  lamp 40 -> 60: unexplained
        11:00:10  lamp reported 60, with no order waiting for that (line 12)
        11:00:10    no link to rule "Hall": it last fired at 11:00:00
      """,
  }

  check_report(rules, log, report)
}

test "a report that fulfills two orders names both, and answers the older" with scenarios {
  rules = """
    device shutter
      stops within 2
    rule Shade
      when lux is above 20000
      set shutter to 30
    """
  log = """
    2027-01-08T11:00:00 state shutter 100
    2027-01-08T12:00:00 sensor lux 30000
    2027-01-08T12:00:00 command shutter 30
    2027-01-08T12:00:05 command shutter 32 by Anna
    2027-01-08T12:00:10 state shutter 31
    2027-01-08T12:00:12 state shutter 33
    """
  report = Report {
    summary: "2 changes, 0 unexplained.",
    stories: """
      2027-01-08 12:00:10  shutter 100 -> 31: rule "Shade", or Anna
        12:00:00  lux first read 30000 (line 2)
        12:00:00  rule "Shade" fired, as it does when lux is above 20000
        12:00:00  the hub commanded shutter 30 (line 3)
        12:00:05  Anna commanded shutter 32 (line 4)
        12:00:10  shutter reported 31, taken as 30, 10s after it was told to (line 5)

      2027-01-08 12:00:12  shutter 31 -> 33: Anna
        12:00:05  Anna commanded shutter 32 (line 4)
        12:00:12  shutter reported 33, taken as 32, 7s after it was told to (line 6)
      """,
  }

  check_report(rules, log, report)
}

test "a blind that's stopped short is told with the order that stopped it" with scenarios {
  rules = """
    device blind
      moves gradually
    """
  log = """
    2027-01-08T10:00:00 state blind 100
    2027-01-08T10:00:10 command blind 0 by Anna
    2027-01-08T10:00:12 state blind 90
    2027-01-08T10:00:13 command blind 70 by Anna
    2027-01-08T10:00:16 state blind 70
    """
  report = Report {
    summary: "2 changes, 0 unexplained.",
    stories: """
      2027-01-08 10:00:16  blind 100 -> 70: Anna
        10:00:10  Anna commanded blind 0 (line 2)
        10:00:12  blind passed 90 (line 3)
        10:00:13  Anna commanded blind 70 (line 4)
        10:00:16  blind reported 70, 3s after it was told to (line 5)
      """,
  }

  check_report(rules, log, report, "--join-within 5s")
}

test "a blind that stops near a resident's order, and short of a rule's, is told with both"
    with scenarios {
  rules = """
    device blind
      moves gradually
      stops within 2
    rule Shade
      when lux is above 20000
      set blind to 30
    """
  log = """
    2027-01-08T10:00:00 state blind 100
    2027-01-08T10:00:10 sensor lux 30000
    2027-01-08T10:00:10 command blind 30
    2027-01-08T10:00:12 state blind 90
    2027-01-08T10:00:13 command blind 70 by Anna
    2027-01-08T10:00:16 state blind 71
    """
  report = Report {
    summary: "2 changes, 0 unexplained.",
    undos: """
      blind: a resident undid rule "Shade", once
        2027-01-08 10:00:10  rule "Shade" set it to 30 (line 3)
          3s later, Anna set it to 70 (line 5)
      """,
    stories: """
      2027-01-08 10:00:12  blind 100 -> 90: rule "Shade"
        10:00:10  lux first read 30000 (line 2)
        10:00:10  rule "Shade" fired, as it does when lux is above 20000
        10:00:10  the hub commanded blind 30 (line 3)
        10:00:12  blind reported 90, on its way to 30 (line 4)

      2027-01-08 10:00:16  blind 90 -> 71: rule "Shade", or Anna
        10:00:10  lux first read 30000 (line 2)
        10:00:10  rule "Shade" fired, as it does when lux is above 20000
        10:00:10  the hub commanded blind 30 (line 3)
        10:00:13  Anna commanded blind 70 (line 5)
        10:00:16  blind reported 71, taken as 70, 3s after it was told to (line 6)
      """,
  }

  check_report(rules, log, report)
}
