// Whole reports on undos, overrides and fights.
import server/scenarios
import ./check { Report, check_report }

test "levels and reversals go by each device's own terms" with scenarios {
  rules = """
    device blind
      confirms closed as 100
      confirms open as 0
    device awning
      confirms closed as 100
      confirms open as 0
    device heater
      stops within 0.1
    device lamp
      confirms on as above 0
    rule Morning
      when time is 07:00
      set blind to 50
      set awning to 50
      set heater to 20
      set lamp to on
    """
  log = """
    2027-01-08T06:00:00 state blind 0
    2027-01-08T06:00:00 state awning 0
    2027-01-08T06:00:00 state heater 18
    2027-01-08T06:00:00 state lamp 0
    2027-01-08T07:00:00 command blind 50
    2027-01-08T07:00:00 command awning 50
    2027-01-08T07:00:00 command heater 20
    2027-01-08T07:00:00 command lamp on
    2027-01-08T07:00:01 state lamp 80
    2027-01-08T07:00:02 state heater 20.1
    2027-01-08T07:00:10 state blind 50
    2027-01-08T07:00:10 state awning 50
    2027-01-08T07:00:40 command blind closed by Anna
    2027-01-08T07:00:45 command awning open by Anna
    2027-01-08T07:00:50 command lamp 40 by Anna
    """
  report = Report {
    summary: "4 changes, 0 unexplained.",
    undos: """
      awning: a resident undid rule "Morning", once
        2027-01-08 07:00:00  rule "Morning" set it to 50 (line 6)
          45s later, Anna set it to open (line 14)
      """,
  }

  check_report(rules, log, report, "--no-stories")
}

test "turning off a lamp that confirms `on` as `not 0` is an undo" with scenarios {
  rules = """
    device lamp
      confirms on as not 0
      confirms off as 0
    switch b
      pressed toggles lamp
    rule Hall
      when motion is detected
      set lamp to on
    """
  log = """
    2027-01-08T10:00:00 state lamp 0
    2027-01-08T10:00:10 sensor motion detected
    2027-01-08T10:00:10 command lamp on
    2027-01-08T10:00:11 state lamp 80
    2027-01-08T10:00:20 switch b pressed
    2027-01-08T10:00:21 state lamp 0
    """
  report = Report {
    summary: "2 changes, 0 unexplained.",
    undos: """
      lamp: a resident undid rule "Hall", once
        2027-01-08 10:00:10  rule "Hall" set it to on (line 3)
          10s later, a resident at b set it to off (line 5)
      """,
  }

  check_report(rules, log, report, "--no-stories")
}

test "a staircase timer overrides neither of two presses, but does override an app" with scenarios {
  rules = """
    switch button
      pressed sets light to on
    rule Stairs off
      when button is pressed
      wait 1m
      set light to off
    """
  log = """
    2027-01-08T10:00:00 state light off
    2027-01-08T10:00:10 switch button pressed
    2027-01-08T10:00:11 state light on
    2027-01-08T10:00:12 switch button pressed
    2027-01-08T10:01:12 command light off
    2027-01-08T10:01:13 state light off
    2027-01-08T11:00:00 switch button pressed
    2027-01-08T11:00:01 state light on
    2027-01-08T11:00:20 command light off by Anna
    2027-01-08T11:00:21 state light off
    2027-01-08T11:00:30 command light on by Anna
    2027-01-08T11:00:31 state light on
    2027-01-08T11:01:00 command light off
    2027-01-08T11:01:01 state light off
    """
  report = Report {
    summary: "6 changes, 0 unexplained.",
    overrides: """
      light: rule "Stairs off" overrode a resident, once
        2027-01-08 11:00:30  Anna set it to on (line 11)
          30s later, rule "Stairs off" set it to off (line 13)
      """,
  }

  check_report(rules, log, report, "--no-stories")
}

test "a staircase timer doesn't override presses that work through a rule" with scenarios {
  rules = """
    rule Stairs on
      when bottom is pressed
      when top is pressed
      set light to on
    rule Stairs off
      when bottom is pressed
      when top is pressed
      wait 1m
      set light to off
    """
  log = """
    2027-01-08T10:00:00 state light off
    2027-01-08T10:00:10 switch bottom pressed
    2027-01-08T10:00:10 command light on
    2027-01-08T10:00:11 state light on
    2027-01-08T10:00:25 switch top pressed
    2027-01-08T10:00:25 command light on
    2027-01-08T10:01:25 command light off
    2027-01-08T10:01:26 state light off
    """
  report = Report { summary: "2 changes, 0 unexplained." }

  check_report(rules, log, report, "--no-stories")
}

test "two timers that one press started can fight" with scenarios {
  rules = """
    rule Night light
      when bed is pressed
      wait 10s
      set hall to on
    rule All off
      when bed is pressed
      wait 15s
      set hall to off
    """
  log = """
    2027-01-08T22:00:00 state hall off
    2027-01-08T22:00:10 switch bed pressed
    2027-01-08T22:00:20 command hall on
    2027-01-08T22:00:21 state hall on
    2027-01-08T22:00:25 command hall off
    2027-01-08T22:00:26 state hall off
    """
  report = Report {
    summary: "2 changes, 0 unexplained.",
    fights: """
      hall: rule "All off" reversed rule "Night light", once
        2027-01-08 22:00:20  rule "Night light" set it to on (line 3)
          5s later, rule "All off" set it to off (line 5)
      """,
  }

  check_report(rules, log, report, "--no-stories")
}

test "two rules that answer one press fight, however late the second command is" with scenarios {
  rules = """
    rule Welcome
      when button is pressed
      set lamp to on
    rule Leave
      when button is pressed
      set lamp to off
    """
  log = """
    2027-01-08T10:00:00 state lamp off
    2027-01-08T10:00:10 switch button pressed
    2027-01-08T10:00:10 command lamp on
    2027-01-08T10:00:11 state lamp on
    2027-01-08T10:00:14 command lamp off
    2027-01-08T10:00:15 state lamp off
    """
  report = Report {
    summary: "2 changes, 0 unexplained.",
    fights: """
      lamp: a resident at button (through rule "Leave") reversed a resident at button (through rule "Welcome"), once
        2027-01-08 10:00:10  a resident at button (through rule "Welcome") set it to on (line 3)
          4s later, a resident at button (through rule "Leave") set it to off (line 5)
      """,
  }

  check_report(rules, log, report, "--no-stories --fight-within 1s")
}
