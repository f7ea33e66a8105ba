// These tests run the real main on a simulated machine.
import server/scenarios { CommandResult, run_command, write_file }

const home_rules = """
  rule Hall light
    when motion is detected
    set lamp to on
  """

const home_log = """
  2027-01-08T07:00:00 state lamp off
  2027-01-08T07:01:00 sensor motion detected
  2027-01-08T07:01:01 command lamp on
  2027-01-08T07:01:03 state lamp on
  """

const home_report = """
  1 change, 0 unexplained.

  == Residents undoing rules: none

  == Rules overriding residents: none

  == Rules fighting each other: none

  == Feedback loops: none

  == Stories

  2027-01-08 07:01:03  lamp off -> on: rule "Hall light"
    07:01:00  motion first read detected (line 2)
    07:01:00  rule "Hall light" fired, as it does when motion is detected
    07:01:01  the hub commanded lamp on (line 3)
    07:01:03  lamp reported on, 2s after it was told to (line 4)

  """

fn with_tool(scene: fn()) {
  scenarios.run(
    main,
    autostart: false,
    files: [("rules", home_rules), ("log", home_log), ("bad", "\nwhat")],
    scene,
  )
}

test "reads a file or standard input" with scenarios {
  with_tool(() => {
    expect run_command("rules log") == CommandResult { stdout: home_report }
    expect run_command("rules -", input: home_log) == run_command("rules log")
  })
}

test "each exit code" with scenarios {
  with_tool(() => {
    expect run_command("rules bad")
      == CommandResult { exit_code: 1, stderr: "shutters: bad:2: expected TIME KIND NAME VALUE\n" }
    expect run_command("bad log").stderr.starts_with("shutters: bad:2: expected `rule NAME`")
    expect run_command("rules x")
      == CommandResult { exit_code: 2, stderr: "shutters: x: no such file or folder\n" }
    expect run_command("rules").exit_code == 2
    expect run_command("--help").stdout.contains("usage")
  })
}

test "an undo is reported with both of its orders" with scenarios {
  log = home_log + "\n2027-01-08T07:01:30 command lamp off by Anna"
  with_tool(() => {
    expect run_command("rules -", input: log).stdout.contains("""
      lamp: a resident undid rule "Hall light", once
        2027-01-08 07:01:01  rule "Hall light" set it to on (line 3)
          29s later, Anna set it to off (line 5)
      """)
    expect run_command("rules - --undo-within 20s", input: log).stdout.contains("rules: none")
  })
}

test "the limits can be changed" with scenarios {
  with_tool(() => {
    expect run_command("rules log --reports-within 1s").stdout.contains("on: unexplained")
    expect run_command("rules log --sends-within 0s").stdout.contains("on: unexplained")
    expect run_command("rules log --reports-within=-1s").exit_code == 2
  })
}

test "the report can be narrowed to devices and days" with scenarios {
  log = home_log + """

    2027-01-08T07:01:30 command lamp off by Anna
    2027-01-09T08:00:00 command fan on
    2027-01-09T08:00:01 state fan on
    """
  with_tool(() => {
    both = run_command("rules - -d fan -d lamp", input: log).stdout
    expect both == run_command("rules -", input: log).stdout and both.starts_with("2 changes, 1 un")
    fan = run_command("rules - --device fan", input: log).stdout
    expect fan.starts_with("1 change, 1 unexplained") and not fan.contains("lamp")
    expect run_command("rules - --day 2027-01-09", input: log).stdout == fan
    brief = run_command("rules - --no-stories", input: log).stdout
    expect both.starts_with(brief) and brief.contains("undid") and not brief.contains("Stories")
    expect run_command("rules log -d motion")
      == CommandResult { exit_code: 2, stderr: "shutters: the log has no device named motion\n" }
  })
}

test "it warns of a name that the log lacks, and of lines out of order" with scenarios {
  log = "2027-01-08T07:00:01 state lamp on\n2027-01-08T07:00:00 sensor motoin clear"
  with_tool(() => {
    expect run_command("rules -", input: log).stdout.starts_with("""
      0 changes, 0 unexplained.
      Warning: the log wasn't in order of time, so it was sorted.
      Warning: the log never mentions motion.
      """)
  })
}

test "a name can't control the terminal" with scenarios {
  log = home_log.replace("07:01:01 command lamp on", "07:01:01 command lamp on by \u{1b}[2J")
  with_tool(() => {
    expect run_command("rules -", input: log).stdout.contains("on: \u{fffd}[2J")
  })
}

fn check_report(rules: Str, log: Str, report: Str, options: Str = "") {
  scenarios.run(main, autostart: false, files: [("rules", rules), ("log", log)], () => {
    expect run_command("rules log {options}") == CommandResult { stdout: "{report}\n" }
  })
}

test "a shutter that stops short can be undone, and one that stops too far off is unexplained"
    with scenarios {
  rules = """
    device shutter
      stops within 2
      confirms open as 100
    switch rocker
      up sets shutter to open
    rule Shade
      when lux is above 20000
      set shutter to 30
    """
  log = """
    2027-01-08T12:00:00 state shutter 100
    2027-01-08T12:10:00 sensor lux 30000
    2027-01-08T12:10:00 command shutter 30
    2027-01-08T12:10:25 state shutter 32
    2027-01-08T12:12:20 switch rocker up
    2027-01-08T12:12:40 state shutter 99
    2027-01-08T13:00:00 sensor lux 100
    2027-01-08T13:10:00 sensor lux 30000
    2027-01-08T13:10:00 command shutter 30
    2027-01-08T13:10:20 state shutter 27
    """
  report = """
    3 changes, 1 unexplained.

    == Residents undoing rules

    shutter: a resident undid rule "Shade", once
      2027-01-08 12:10:00  rule "Shade" set it to 30 (line 3)
        2m20s later, a resident at rocker set it to open (line 5)

    == Rules overriding residents: none

    == Rules fighting each other: none

    == Feedback loops: none

    == Stories

    2027-01-08 12:10:25  shutter 100 -> 32: rule "Shade"
      12:10:00  lux first read 30000 (line 2)
      12:10:00  rule "Shade" fired, as it does when lux is above 20000
      12:10:00  the hub commanded shutter 30 (line 3)
      12:10:25  shutter reported 32, taken as 30, 25s after it was told to (line 4)

    2027-01-08 12:12:40  shutter 32 -> 99: a resident at rocker
      12:12:20  a resident used rocker (up), wired to set shutter open (line 5)
      12:12:40  shutter reported 99, taken as open, 20s after it was told to (line 6)

    2027-01-08 13:10:20  shutter 99 -> 27: unexplained
      13:10:20  shutter reported 27, with no order waiting for that (line 10)
    """
  check_report(rules, log, report)
}

test "a lamp and a lock confirm in their own terms, and the lamp can be toggled" with scenarios {
  rules = """
    device lamp
      confirms on as above 0
      confirms off as 0
    device door
      confirms lock as locked
    switch button
      pressed toggles lamp
    rule Hall
      when motion is detected
      set lamp to on
      set door to lock
    """
  log = """
    2027-01-08T09:00:00 state lamp 0
    2027-01-08T09:00:00 state door unlocked
    2027-01-08T10:00:00 sensor motion detected
    2027-01-08T10:00:00 command lamp on
    2027-01-08T10:00:00 command door lock
    2027-01-08T10:00:01 state lamp 80
    2027-01-08T10:00:02 state door locked
    2027-01-08T10:00:40 switch button pressed
    2027-01-08T10:00:41 state lamp 0
    """
  report = """
    3 changes, 0 unexplained.

    == Residents undoing rules

    lamp: a resident undid rule "Hall", once
      2027-01-08 10:00:00  rule "Hall" set it to on (line 4)
        40s later, a resident at button set it to off (line 8)

    == Rules overriding residents: none

    == Rules fighting each other: none

    == Feedback loops: none

    == Stories

    2027-01-08 10:00:01  lamp 0 -> 80: rule "Hall"
      10:00:00  motion first read detected (line 3)
      10:00:00  rule "Hall" fired, as it does when motion is detected
      10:00:00  the hub commanded lamp on (line 4)
      10:00:01  lamp reported 80, taken as on, 1s after it was told to (line 6)

    2027-01-08 10:00:02  door unlocked -> locked: rule "Hall"
      10:00:00  motion first read detected (line 3)
      10:00:00  rule "Hall" fired, as it does when motion is detected
      10:00:00  the hub commanded door lock (line 5)
      10:00:02  door reported locked, taken as lock, 2s after it was told to (line 7)

    2027-01-08 10:00:41  lamp 80 -> 0: a resident at button
      10:00:40  a resident used button (pressed), wired to set lamp off (line 8)
      10:00:41  lamp reported 0, taken as off, 1s after it was told to (line 9)
    """
  check_report(rules, log, report)
}

test "a gradual blind settles until it's exact" with scenarios {
  rules = """
    device blind
      moves gradually
      stops within 2
      confirms closed as 0
    """
  log = """
    2027-01-08T09:00:00 state blind 100
    2027-01-08T10:00:00 command blind closed by Anna
    2027-01-08T10:00:08 state blind 60
    2027-01-08T10:00:19 state blind 2
    2027-01-08T10:00:20 state blind 0
    2027-01-08T10:00:25 state blind 1
    """
  report = """
    4 changes, 1 unexplained.

    == Residents undoing rules: none

    == Rules overriding residents: none

    == Rules fighting each other: none

    == Feedback loops: none

    == Stories

    2027-01-08 10:00:08  blind 100 -> 60: Anna
      10:00:00  Anna commanded blind closed (line 2)
      10:00:08  blind reported 60, on its way to closed (line 3)

    2027-01-08 10:00:19  blind 60 -> 2: Anna
      10:00:00  Anna commanded blind closed (line 2)
      10:00:19  blind reported 2, taken as closed, 19s after it was told to (line 4)

    2027-01-08 10:00:20  blind 2 -> 0: Anna
      10:00:00  Anna commanded blind closed (line 2)
      10:00:20  blind reported 0, taken as closed, 20s after it was told to (line 5)

    2027-01-08 10:00:25  blind 0 -> 1: unexplained
      10:00:25  blind reported 1, with no order waiting for that (line 6)
    """
  check_report(rules, log, report)
}

test "a level can be a late answer to `on`" with scenarios {
  rules = """
    device lamp
      confirms on as above 0
    switch rocker
      up sets lamp to on
    rule Hall
      when motion is detected
      set lamp to on
    """
  log = """
    2027-01-08T09:00:00 state lamp 0
    2027-01-08T10:00:00 sensor motion detected
    2027-01-08T10:00:00 command lamp on
    2027-01-08T10:00:35 switch rocker up
    2027-01-08T10:00:36 state lamp 80
    """
  report = """
    1 change, 0 unexplained.

    == Residents undoing rules: none

    == Rules overriding residents: none

    == Rules fighting each other: none

    == Feedback loops: none

    == Stories

    2027-01-08 10:00:36  lamp 0 -> 80: a resident at rocker, or a late answer to rule "Hall"
      10:00:35  a resident used rocker (up), wired to set lamp on (line 4)
      10:00:36  lamp reported 80, taken as on, 1s after it was told to (line 5)
      10:00:36    rule "Hall" had asked for on 36s earlier (line 3), so this may be a late answer
    """
  check_report(rules, log, report)
}

test "an order that's already fulfilled explains only an exact report" with scenarios {
  rules = """
    device lamp
      confirms on as above 0
    device blind
      stops within 2
    rule Hall
      when motion is detected
      set lamp to on
      set blind to 30
    """
  log = """
    2027-01-08T09:00:00 state lamp 80
    2027-01-08T09:00:00 state blind 29
    2027-01-08T10:00:00 sensor motion detected
    2027-01-08T10:00:00 command lamp on
    2027-01-08T10:00:00 command blind 30
    2027-01-08T10:00:02 state blind 30
    2027-01-08T10:00:05 command lamp 40 by Anna
    2027-01-08T10:00:06 state lamp 40
    2027-01-08T10:10:00 sensor motion clear
    2027-01-08T11:00:00 sensor motion detected
    2027-01-08T11:00:00 command lamp on
    2027-01-08T11:00:10 state lamp 60
    """
  report = """
    3 changes, 1 unexplained.

    == Residents undoing rules: none

    == Rules overriding residents: none

    == Rules fighting each other: none

    == Feedback loops: none

    == Stories

    2027-01-08 10:00:02  blind 29 -> 30: rule "Hall"
      10:00:00  motion first read detected (line 3)
      10:00:00  rule "Hall" fired, as it does when motion is detected
      10:00:00  the hub commanded blind 30 (line 5)
      10:00:02  blind reported 30, 2s after it was told to (line 6)

    2027-01-08 10:00:06  lamp 80 -> 40: Anna
      10:00:05  Anna commanded lamp 40 (line 7)
      10:00:06  lamp reported 40, 1s after it was told to (line 8)

    2027-01-08 11:00:10  lamp 40 -> 60: unexplained
      11:00:10  lamp reported 60, with no order waiting for that (line 12)
      11:00:10    no link to rule "Hall": it last fired at 11:00:00
    """
  check_report(rules, log, report)
}

test "levels and reversals go by each device's own terms" with scenarios {
  rules = """
    device blind
      confirms closed as 100
      confirms open as 0
    device awning
      confirms closed as 100
      confirms open as 0
    device heater
      stops within 0.1
    device lamp
      confirms on as above 0
    rule Morning
      when time is 07:00
      set blind to 50
      set awning to 50
      set heater to 20
      set lamp to on
    """
  log = """
    2027-01-08T06:00:00 state blind 0
    2027-01-08T06:00:00 state awning 0
    2027-01-08T06:00:00 state heater 18
    2027-01-08T06:00:00 state lamp 0
    2027-01-08T07:00:00 command blind 50
    2027-01-08T07:00:00 command awning 50
    2027-01-08T07:00:00 command heater 20
    2027-01-08T07:00:00 command lamp on
    2027-01-08T07:00:01 state lamp 80
    2027-01-08T07:00:02 state heater 20.1
    2027-01-08T07:00:10 state blind 50
    2027-01-08T07:00:10 state awning 50
    2027-01-08T07:00:40 command blind closed by Anna
    2027-01-08T07:00:45 command awning open by Anna
    2027-01-08T07:00:50 command lamp 40 by Anna
    """
  report = """
    4 changes, 0 unexplained.

    == Residents undoing rules

    awning: a resident undid rule "Morning", once
      2027-01-08 07:00:00  rule "Morning" set it to 50 (line 6)
        45s later, Anna set it to open (line 14)

    == Rules overriding residents: none

    == Rules fighting each other: none

    == Feedback loops: none
    """
  check_report(rules, log, report, "--no-stories")
}

test "a report that fulfills two orders names both, and answers the older" with scenarios {
  rules = """
    device shutter
      stops within 2
    rule Shade
      when lux is above 20000
      set shutter to 30
    """
  log = """
    2027-01-08T11:00:00 state shutter 100
    2027-01-08T12:00:00 sensor lux 30000
    2027-01-08T12:00:00 command shutter 30
    2027-01-08T12:00:05 command shutter 32 by Anna
    2027-01-08T12:00:10 state shutter 31
    2027-01-08T12:00:12 state shutter 33
    """
  report = """
    2 changes, 0 unexplained.

    == Residents undoing rules: none

    == Rules overriding residents: none

    == Rules fighting each other: none

    == Feedback loops: none

    == Stories

    2027-01-08 12:00:10  shutter 100 -> 31: rule "Shade", or Anna
      12:00:00  lux first read 30000 (line 2)
      12:00:00  rule "Shade" fired, as it does when lux is above 20000
      12:00:00  the hub commanded shutter 30 (line 3)
      12:00:05  Anna commanded shutter 32 (line 4)
      12:00:10  shutter reported 31, taken as 30, 10s after it was told to (line 5)

    2027-01-08 12:00:12  shutter 31 -> 33: Anna
      12:00:05  Anna commanded shutter 32 (line 4)
      12:00:12  shutter reported 33, taken as 32, 7s after it was told to (line 6)
    """
  check_report(rules, log, report)
}

test "a second `confirms` for one value is a mistake in the file" with scenarios {
  rules = "device lamp\n  confirms on as above 0\n  confirms ON as 100\n"
  with_tool(() => {
    write_file("twice", rules)
    expect run_command("twice log")
      == CommandResult { exit_code: 1, stderr: "shutters: twice:3: `confirms on` is given twice\n" }
  })
}

const nothing_but_stories = """
  == Residents undoing rules: none

  == Rules overriding residents: none

  == Rules fighting each other: none

  == Feedback loops: none

  == Stories
  """

const shade_rules = """
  device shutter
    moves gradually
    stops within 2
    confirms closed as 0
  rule Shade
    when lux is above 20000 for 2m
    if temp is above 23
    set shutter to 30
  """

test "a movement is one story, in the place of its last change's" with scenarios {
  log = """
    2027-01-08T12:00:00 state shutter 100
    2027-01-08T12:00:00 state lamp off
    2027-01-08T12:00:00 sensor temp 25
    2027-01-08T12:10:00 sensor lux 30000
    2027-01-08T12:12:00 command shutter 30
    2027-01-08T12:12:03 state shutter 80
    2027-01-08T12:12:04 command lamp on by Anna
    2027-01-08T12:12:05 state lamp on
    2027-01-08T12:12:06 state shutter 55
    2027-01-08T12:12:09 state shutter 32
    2027-01-08T12:12:12 state shutter 31
    """
  report = """
    5 changes, 0 unexplained.

    {nothing_but_stories}

    2027-01-08 12:12:05  lamp off -> on: Anna
      12:12:04  Anna commanded lamp on (line 7)
      12:12:05  lamp reported on, 1s after it was told to (line 8)

    2027-01-08 12:12:12  shutter 100 -> 31: rule "Shade"
      12:10:00  lux first read 30000 (line 4)
      12:12:00  rule "Shade" fired, as it does when lux is above 20000 for 2m
      12:12:00    if temp is above 23: it was 25 (line 3)
      12:12:00  the hub commanded shutter 30 (line 5)
      12:12:03  shutter passed 80 (line 6)
      12:12:06  shutter passed 55 (line 9)
      12:12:09  shutter passed 32 (line 10)
      12:12:12  shutter reported 31, taken as 30, 12s after it was told to (line 11)
    """
  check_report(shade_rules, log, report, "--join-within 5s")
}

test "a repeated report doesn't prolong a movement" with scenarios {
  rules = """
    device shutter
      moves gradually
      stops within 2
      confirms closed as 0
    """
  log = """
    2027-01-08T09:00:00 state shutter 100
    2027-01-08T09:30:00 command shutter 30 by Anna
    2027-01-08T09:30:00 state shutter 90
    2027-01-08T09:30:05 state shutter 70
    2027-01-08T09:30:08 state shutter 70
    2027-01-08T09:30:10.001 state shutter 50
    2027-01-08T09:30:10.001 state shutter 30
    """
  report = """
    4 changes, 0 unexplained.

    {nothing_but_stories}

    2027-01-08 09:30:05  shutter 100 -> 70: Anna
      09:30:00  Anna commanded shutter 30 (line 2)
      09:30:00  shutter passed 90 (line 3)
      09:30:05  shutter reported 70, on its way to 30 (line 4)

    2027-01-08 09:30:10.001  shutter 70 -> 30: Anna
      09:30:00  Anna commanded shutter 30 (line 2)
      09:30:10.001  shutter passed 50 (line 6)
      09:30:10.001  shutter reported 30, 10.001s after it was told to (line 7)
    """
  check_report(rules, log, report, "--join-within 5s")
}

test "a movement may start from no state, and its undo is printed as ever" with scenarios {
  rules = """
    device shutter
      passes closing before closed
      passes opening before open
    switch rocker
      up sets shutter to open
    rule Dusk
      when lux is below 50
      set shutter to closed
    """
  log = """
    2027-01-08T17:00:00 sensor lux 40
    2027-01-08T17:00:00 command shutter closed
    2027-01-08T17:00:01 state shutter closing
    2027-01-08T17:00:19 state shutter closed
    2027-01-08T17:01:00 switch rocker up
    2027-01-08T17:01:01 state shutter opening
    2027-01-08T17:01:20 state shutter open
    """
  report = """
    4 changes, 0 unexplained.

    == Residents undoing rules

    shutter: a resident undid rule "Dusk", once
      2027-01-08 17:00:00  rule "Dusk" set it to closed (line 2)
        1m later, a resident at rocker set it to open (line 5)

    == Rules overriding residents: none

    == Rules fighting each other: none

    == Feedback loops: none

    == Stories

    2027-01-08 17:00:19  shutter -> closed: rule "Dusk"
      17:00:00  lux first read 40 (line 1)
      17:00:00  rule "Dusk" fired, as it does when lux is below 50
      17:00:00  the hub commanded shutter closed (line 2)
      17:00:01  shutter passed closing (line 3)
      17:00:19  shutter reported closed, 19s after it was told to (line 4)

    2027-01-08 17:01:20  shutter closed -> open: a resident at rocker
      17:01:00  a resident used rocker (up), wired to set shutter open (line 5)
      17:01:01  shutter passed opening (line 6)
      17:01:20  shutter reported open, 20s after it was told to (line 7)
    """
  check_report(rules, log, report, "--join-within 20s")
}

test "an unexplained movement keeps the remarks on its last change" with scenarios {
  log = """
    2027-01-08T12:00:00 state shutter 100
    2027-01-08T12:00:00 sensor temp 19
    2027-01-08T12:10:00 sensor lux 30000
    2027-01-08T12:12:03 state shutter 80
    2027-01-08T12:12:06 state shutter 55
    2027-01-08T12:12:09 state shutter 30
    """
  report = """
    3 changes, 3 unexplained.

    {nothing_but_stories}

    2027-01-08 12:12:09  shutter 100 -> 30: unexplained
      12:12:03  shutter passed 80 (line 4)
      12:12:06  shutter passed 55 (line 5)
      12:12:09  shutter reported 30, with no order waiting for that (line 6)
      12:12:09    no link to rule "Shade": at 12:12:00 it could fire only if temp is above 23: it was 19 (line 2)
    """
  check_report(shade_rules, log, report, "--join-within 5s")
}

test "a movement can cross midnight, and `--day` picks its changes first" with scenarios {
  rules = """
    device shutter
      moves gradually
      stops within 2
      confirms closed as 0
    rule Night
      when time is 23:59:50
      set shutter to closed
    """
  log = """
    2027-01-08T20:00:00 state shutter 100
    2027-01-08T23:59:50 command shutter closed
    2027-01-08T23:59:54 state shutter 75
    2027-01-08T23:59:58 state shutter 50
    2027-01-09T00:00:02 state shutter 25
    2027-01-09T00:00:06 state shutter 0
    """
  report = """
    4 changes, 0 unexplained.

    {nothing_but_stories}

    2027-01-09 00:00:06  shutter 100 -> 0: rule "Night"
      2027-01-08 23:59:50  the clock reached 23:59:50
      2027-01-08 23:59:50  rule "Night" fired, as it does when time is 23:59:50
      2027-01-08 23:59:50  the hub commanded shutter closed (line 2)
      2027-01-08 23:59:54  shutter passed 75 (line 3)
      2027-01-08 23:59:58  shutter passed 50 (line 4)
      00:00:02  shutter passed 25 (line 5)
      00:00:06  shutter reported 0, taken as closed, 16s after it was told to (line 6)
    """
  check_report(rules, log, report, "--join-within 5s")
  one_day = """
    2 changes, 0 unexplained.

    {nothing_but_stories}

    2027-01-09 00:00:06  shutter 50 -> 0: rule "Night"
      2027-01-08 23:59:50  the clock reached 23:59:50
      2027-01-08 23:59:50  rule "Night" fired, as it does when time is 23:59:50
      2027-01-08 23:59:50  the hub commanded shutter closed (line 2)
      00:00:02  shutter passed 25 (line 5)
      00:00:06  shutter reported 0, taken as closed, 16s after it was told to (line 6)
    """
  check_report(rules, log, one_day, "--join-within 5s --day 2027-01-09")
}

test "`--join-within` takes 0s, but no time that's negative or can't be read" with scenarios {
  log = home_log
    + "\n2027-01-08T07:01:03 state lamp 70"
    + "\n2027-01-08T07:01:03 state lamp 80\n2027-01-08T07:01:03.001 state lamp 90"
  with_tool(() => {
    joined = run_command("rules - --join-within 0s", input: log).stdout
    expect joined.contains("lamp on -> 80: ") and joined.contains("lamp 80 -> 90: ")
    for wrong in ["=-5s", " -5s", " soon", " 5", "=", ""] {
      refused = run_command("rules log --join-within{wrong}")
      expect refused.exit_code == 2 and refused.stdout == ""
      expect refused.stderr.contains("--join-within")
    }
  })
}

test "a staircase timer overrides neither of two presses, but does override an app" with scenarios {
  rules = """
    switch button
      pressed sets light to on
    rule Stairs off
      when button is pressed
      wait 1m
      set light to off
    """
  log = """
    2027-01-08T10:00:00 state light off
    2027-01-08T10:00:10 switch button pressed
    2027-01-08T10:00:11 state light on
    2027-01-08T10:00:12 switch button pressed
    2027-01-08T10:01:12 command light off
    2027-01-08T10:01:13 state light off
    2027-01-08T11:00:00 switch button pressed
    2027-01-08T11:00:01 state light on
    2027-01-08T11:00:20 command light off by Anna
    2027-01-08T11:00:21 state light off
    2027-01-08T11:00:30 command light on by Anna
    2027-01-08T11:00:31 state light on
    2027-01-08T11:01:00 command light off
    2027-01-08T11:01:01 state light off
    """
  report = """
    6 changes, 0 unexplained.

    == Residents undoing rules: none

    == Rules overriding residents

    light: rule "Stairs off" overrode a resident, once
      2027-01-08 11:00:30  Anna set it to on (line 11)
        30s later, rule "Stairs off" set it to off (line 13)

    == Rules fighting each other: none

    == Feedback loops: none
    """
  check_report(rules, log, report, "--no-stories")
}

test "nor does it override presses that work through a rule" with scenarios {
  rules = """
    rule Stairs on
      when bottom is pressed
      when top is pressed
      set light to on
    rule Stairs off
      when bottom is pressed
      when top is pressed
      wait 1m
      set light to off
    """
  log = """
    2027-01-08T10:00:00 state light off
    2027-01-08T10:00:10 switch bottom pressed
    2027-01-08T10:00:10 command light on
    2027-01-08T10:00:11 state light on
    2027-01-08T10:00:25 switch top pressed
    2027-01-08T10:00:25 command light on
    2027-01-08T10:01:25 command light off
    2027-01-08T10:01:26 state light off
    """
  report = """
    2 changes, 0 unexplained.

    == Residents undoing rules: none

    == Rules overriding residents: none

    == Rules fighting each other: none

    == Feedback loops: none
    """
  check_report(rules, log, report, "--no-stories")
}

test "a blind that's stopped short is told with the order that stopped it" with scenarios {
  rules = """
    device blind
      moves gradually
    """
  log = """
    2027-01-08T10:00:00 state blind 100
    2027-01-08T10:00:10 command blind 0 by Anna
    2027-01-08T10:00:12 state blind 90
    2027-01-08T10:00:13 command blind 70 by Anna
    2027-01-08T10:00:16 state blind 70
    """
  report = """
    2 changes, 0 unexplained.

    {nothing_but_stories}

    2027-01-08 10:00:16  blind 100 -> 70: Anna
      10:00:10  Anna commanded blind 0 (line 2)
      10:00:12  blind passed 90 (line 3)
      10:00:13  Anna commanded blind 70 (line 4)
      10:00:16  blind reported 70, 3s after it was told to (line 5)
    """
  check_report(rules, log, report, "--join-within 5s")
}

test "so it is if a rule had started it, and it stops only near that order" with scenarios {
  rules = """
    device blind
      moves gradually
      stops within 2
    rule Shade
      when lux is above 20000
      set blind to 30
    """
  log = """
    2027-01-08T10:00:00 state blind 100
    2027-01-08T10:00:10 sensor lux 30000
    2027-01-08T10:00:10 command blind 30
    2027-01-08T10:00:12 state blind 90
    2027-01-08T10:00:13 command blind 70 by Anna
    2027-01-08T10:00:16 state blind 71
    """
  report = """
    2 changes, 0 unexplained.

    == Residents undoing rules

    blind: a resident undid rule "Shade", once
      2027-01-08 10:00:10  rule "Shade" set it to 30 (line 3)
        3s later, Anna set it to 70 (line 5)

    == Rules overriding residents: none

    == Rules fighting each other: none

    == Feedback loops: none

    == Stories

    2027-01-08 10:00:12  blind 100 -> 90: rule "Shade"
      10:00:10  lux first read 30000 (line 2)
      10:00:10  rule "Shade" fired, as it does when lux is above 20000
      10:00:10  the hub commanded blind 30 (line 3)
      10:00:12  blind reported 90, on its way to 30 (line 4)

    2027-01-08 10:00:16  blind 90 -> 71: rule "Shade", or Anna
      10:00:10  lux first read 30000 (line 2)
      10:00:10  rule "Shade" fired, as it does when lux is above 20000
      10:00:10  the hub commanded blind 30 (line 3)
      10:00:13  Anna commanded blind 70 (line 5)
      10:00:16  blind reported 71, taken as 70, 3s after it was told to (line 6)
    """
  check_report(rules, log, report)
}

test "the change that starts a loop isn't put down to the loop" with scenarios {
  rules = """
    rule Off
      when lamp is on
      wait 10s
      set lamp to off
    rule On
      when lamp is off
      wait 10s
      set lamp to on
    """
  log = """
    2027-01-08T10:00:00 state lamp off
    2027-01-08T10:01:00 state lamp on
    2027-01-08T10:01:10 command lamp off
    2027-01-08T10:01:11 state lamp off
    2027-01-08T10:01:21 command lamp on
    2027-01-08T10:01:22 state lamp on
    2027-01-08T10:01:32 command lamp off
    2027-01-08T10:01:33 state lamp off
    2027-01-08T10:01:43 command lamp on
    2027-01-08T10:01:44 state lamp on
    """
  report = """
    5 changes, 1 unexplained.

    == Residents undoing rules: none

    == Rules overriding residents: none

    == Rules fighting each other

    lamp: rule "On" reversed rule "Off", 2 times
      2027-01-08 10:01:10  rule "Off" set it to off (line 3)
        11s later, rule "On" set it to on (line 5)
      2027-01-08 10:01:32  rule "Off" set it to off (line 7)
        11s later, rule "On" set it to on (line 9)

    lamp: rule "Off" reversed rule "On", once
      2027-01-08 10:01:21  rule "On" set it to on (line 5)
        11s later, rule "Off" set it to off (line 7)

    == Feedback loops

    rule "Off" -> rule "On" -> rule "Off"
      Went around once, from 2027-01-08 10:01:11 to 2027-01-08 10:01:33, starting with:
        2027-01-08 10:01:11  lamp on -> off: rule "Off"
        2027-01-08 10:01:22  lamp off -> on: rule "On"
        2027-01-08 10:01:33  lamp on -> off: rule "Off"

    == Stories

    2027-01-08 10:01:00  lamp off -> on: unexplained
      10:01:00  lamp reported on, with no order waiting for that (line 2)
      10:01:00    no link to rule "On": it last fired at 10:00:10

    2027-01-08 10:01:11  lamp on -> off: rule "Off"
      10:01:00  lamp reported on, with no order waiting for that (line 2)
      10:01:00    no link to rule "On": it last fired at 10:00:10
      10:01:10  rule "Off" fired, as it does 10s after lamp is on
      10:01:10  the hub commanded lamp off (line 3)
      10:01:11  lamp reported off, 1s after it was told to (line 4)

    2027-01-08 10:01:22  lamp off -> on: rule "On"
      10:01:00  lamp reported on, with no order waiting for that (line 2)
      10:01:00    no link to rule "On": it last fired at 10:00:10
      10:01:10  rule "Off" fired, as it does 10s after lamp is on
      10:01:10  the hub commanded lamp off (line 3)
      10:01:11  lamp reported off, 1s after it was told to (line 4)
      10:01:21  rule "On" fired, as it does 10s after lamp is off
      10:01:21  the hub commanded lamp on (line 5)
      10:01:22  lamp reported on, 1s after it was told to (line 6)

    2027-01-08 10:01:33  lamp on -> off: rule "Off"
      10:01:00  lamp reported on, with no order waiting for that (line 2)
      10:01:00    no link to rule "On": it last fired at 10:00:10
      10:01:10  rule "Off" fired, as it does 10s after lamp is on
      10:01:10  the hub commanded lamp off (line 3)
      10:01:11  lamp reported off, 1s after it was told to (line 4)
      10:01:21  rule "On" fired, as it does 10s after lamp is off
      10:01:21  the hub commanded lamp on (line 5)
      10:01:22  lamp reported on, 1s after it was told to (line 6)
      10:01:32  rule "Off" fired, as it does 10s after lamp is on
      10:01:32  the hub commanded lamp off (line 7)
      10:01:33  lamp reported off, 1s after it was told to (line 8)

    2027-01-08 10:01:44  lamp off -> on: rule "On"
      10:01:11  lamp went from on to off (line 4), as a feedback loop went on
      10:01:21  rule "On" fired, as it does 10s after lamp is off
      10:01:21  the hub commanded lamp on (line 5)
      10:01:22  lamp reported on, 1s after it was told to (line 6)
      10:01:32  rule "Off" fired, as it does 10s after lamp is on
      10:01:32  the hub commanded lamp off (line 7)
      10:01:33  lamp reported off, 1s after it was told to (line 8)
      10:01:43  rule "On" fired, as it does 10s after lamp is off
      10:01:43  the hub commanded lamp on (line 9)
      10:01:44  lamp reported on, 1s after it was told to (line 10)
    """
  check_report(rules, log, report)
}

test "two timers that one press started can fight" with scenarios {
  rules = """
    rule Night light
      when bed is pressed
      wait 10s
      set hall to on
    rule All off
      when bed is pressed
      wait 15s
      set hall to off
    """
  log = """
    2027-01-08T22:00:00 state hall off
    2027-01-08T22:00:10 switch bed pressed
    2027-01-08T22:00:20 command hall on
    2027-01-08T22:00:21 state hall on
    2027-01-08T22:00:25 command hall off
    2027-01-08T22:00:26 state hall off
    """
  report = """
    2 changes, 0 unexplained.

    == Residents undoing rules: none

    == Rules overriding residents: none

    == Rules fighting each other

    hall: rule "All off" reversed rule "Night light", once
      2027-01-08 22:00:20  rule "Night light" set it to on (line 3)
        5s later, rule "All off" set it to off (line 5)

    == Feedback loops: none
    """
  check_report(rules, log, report, "--no-stories")
}

test "turning off a lamp that confirms `on` as `not 0` is an undo" with scenarios {
  rules = """
    device lamp
      confirms on as not 0
      confirms off as 0
    switch b
      pressed toggles lamp
    rule Hall
      when motion is detected
      set lamp to on
    """
  log = """
    2027-01-08T10:00:00 state lamp 0
    2027-01-08T10:00:10 sensor motion detected
    2027-01-08T10:00:10 command lamp on
    2027-01-08T10:00:11 state lamp 80
    2027-01-08T10:00:20 switch b pressed
    2027-01-08T10:00:21 state lamp 0
    """
  report = """
    2 changes, 0 unexplained.

    == Residents undoing rules

    lamp: a resident undid rule "Hall", once
      2027-01-08 10:00:10  rule "Hall" set it to on (line 3)
        10s later, a resident at b set it to off (line 5)

    == Rules overriding residents: none

    == Rules fighting each other: none

    == Feedback loops: none
    """
  check_report(rules, log, report, "--no-stories")
}

test "an unexplained slip at the end doesn't take over a rule's movement" with scenarios {
  rules = """
    device blind
      moves gradually
      stops within 2
    rule Shade
      when lux is above 20000
      set blind to 30
    """
  log = """
    2027-01-08T10:00:00 state blind 100
    2027-01-08T10:00:10 sensor lux 30000
    2027-01-08T10:00:10 command blind 30
    2027-01-08T10:00:12 state blind 80
    2027-01-08T10:00:14 state blind 30
    2027-01-08T10:00:16 state blind 29
    2027-01-08T10:00:18 state blind 28
    """
  report = """
    4 changes, 2 unexplained.

    {nothing_but_stories}

    2027-01-08 10:00:14  blind 100 -> 30: rule "Shade"
      10:00:10  lux first read 30000 (line 2)
      10:00:10  rule "Shade" fired, as it does when lux is above 20000
      10:00:10  the hub commanded blind 30 (line 3)
      10:00:12  blind passed 80 (line 4)
      10:00:14  blind reported 30, 4s after it was told to (line 5)

    2027-01-08 10:00:18  blind 30 -> 28: unexplained
      10:00:16  blind passed 29 (line 6)
      10:00:18  blind reported 28, with no order waiting for that (line 7)
      10:00:18    no link to rule "Shade": it last fired at 10:00:10
    """
  check_report(rules, log, report, "--join-within 5s")
}
