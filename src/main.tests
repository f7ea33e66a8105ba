// Tests the command line, by running the real main on a simulated machine. The tests in cases/ run
// it too, and compare whole reports.
import server/scenarios { CommandResult, run_command, write_file }
import ./cases/check { Report }

const home_rules = """
  rule Hall light
    when motion is detected
    set lamp to on
  """

const home_log = """
  2027-01-08T07:00:00 state lamp off
  2027-01-08T07:01:00 sensor motion detected
  2027-01-08T07:01:01 command lamp on
  2027-01-08T07:01:03 state lamp on
  """

const home_report = """
  1 change, 0 unexplained.

  == Residents undoing rules: none

  == Rules overriding residents: none

  == Rules fighting each other: none

  == Feedback loops: none

  == Stories

  2027-01-08 07:01:03  lamp off -> on: rule "Hall light"
    07:01:00  motion first read detected (line 2)
    07:01:00  rule "Hall light" fired, as it does when motion is detected
    07:01:01  the hub commanded lamp on (line 3)
    07:01:03  lamp reported on, 2s after it was told to (line 4)

  """

fn with_tool(scene: fn()) {
  scenarios.run(
    main,
    autostart: false,
    files: [("rules", home_rules), ("log", home_log), ("bad", "\nwhat")],
    scene,
  )
}

test "the log can be a file or standard input" with scenarios {
  with_tool(() => {
    expect run_command("rules log") == CommandResult { stdout: home_report }
    expect run_command("rules -", input: home_log) == run_command("rules log")
  })
}

test "a mistake in a file exits with 1, and a missing file or operand with 2" with scenarios {
  with_tool(() => {
    expect run_command("rules bad")
      == CommandResult { exit_code: 1, stderr: "shutters: bad:2: expected TIME KIND NAME VALUE\n" }
    expect run_command("bad log").stderr.starts_with("shutters: bad:2: expected `rule NAME`")
    expect run_command("rules x")
      == CommandResult { exit_code: 2, stderr: "shutters: x: no such file or folder\n" }
    expect run_command("rules").exit_code == 2
    expect run_command("--help").stdout.contains("usage")
  })
}

test "an undo is reported with both of its orders" with scenarios {
  log = home_log + "\n2027-01-08T07:01:30 command lamp off by Anna"
  with_tool(() => {
    expect run_command("rules -", input: log).stdout.contains("""
      lamp: a resident undid rule "Hall light", once
        2027-01-08 07:01:01  rule "Hall light" set it to on (line 3)
          29s later, Anna set it to off (line 5)
      """)
    expect run_command("rules - --undo-within 20s", input: log).stdout.contains("rules: none")
  })
}

test "options change how late a command and a report may come" with scenarios {
  with_tool(() => {
    expect run_command("rules log --reports-within 1s").stdout.contains("on: unexplained")
    expect run_command("rules log --sends-within 0s").stdout.contains("on: unexplained")
    expect run_command("rules log --reports-within=-1s").exit_code == 2
  })
}

test "the report can be narrowed to devices and days" with scenarios {
  log = home_log + """

    2027-01-08T07:01:30 command lamp off by Anna
    2027-01-09T08:00:00 command fan on
    2027-01-09T08:00:01 state fan on
    """
  with_tool(() => {
    both = run_command("rules - -d fan -d lamp", input: log).stdout
    expect both == run_command("rules -", input: log).stdout and both.starts_with("2 changes, 1 un")
    fan = run_command("rules - --device fan", input: log).stdout
    expect fan.starts_with("1 change, 1 unexplained") and not fan.contains("lamp")
    expect run_command("rules - --day 2027-01-09", input: log).stdout == fan
    brief = run_command("rules - --no-stories", input: log).stdout
    expect both.starts_with(brief) and brief.contains("undid") and not brief.contains("Stories")
    expect run_command("rules log -d motion")
      == CommandResult { exit_code: 2, stderr: "shutters: the log has no device named motion\n" }
  })
}

test "the report warns of a name that the log lacks, and of lines out of order" with scenarios {
  log = "2027-01-08T07:00:01 state lamp on\n2027-01-08T07:00:00 sensor motoin clear"
  with_tool(() => {
    expect run_command("rules -", input: log).stdout.starts_with("""
      0 changes, 0 unexplained.
      Warning: the log wasn't in order of time, so it was sorted.
      Warning: the log never mentions motion.
      """)
  })
}

test "a name can't control the terminal" with scenarios {
  log = home_log.replace("07:01:01 command lamp on", "07:01:01 command lamp on by \u{1b}[2J")
  with_tool(() => {
    expect run_command("rules -", input: log).stdout.contains("on: \u{fffd}[2J")
  })
}

test "a second `confirms` for one value is a mistake in the file" with scenarios {
  rules = "device lamp\n  confirms on as above 0\n  confirms ON as 100\n"
  with_tool(() => {
    write_file("twice", rules)
    expect run_command("twice log")
      == CommandResult { exit_code: 1, stderr: "shutters: twice:3: `confirms on` is given twice\n" }
  })
}

test "`--join-within` takes 0s, but no time that's negative or can't be read" with scenarios {
  log = home_log
    + "\n2027-01-08T07:01:03 state lamp 70"
    + "\n2027-01-08T07:01:03 state lamp 80\n2027-01-08T07:01:03.001 state lamp 90"
  with_tool(() => {
    joined = run_command("rules - --join-within 0s", input: log).stdout
    expect joined.contains("lamp on -> 80: ") and joined.contains("lamp 80 -> 90: ")
    for wrong in ["=-5s", " -5s", " soon", " 5", "=", ""] {
      refused = run_command("rules log --join-within{wrong}")
      expect refused.exit_code == 2 and refused.stdout == ""
      expect refused.stderr.contains("--join-within")
    }
  })
}

test "a piped log is sorted, and narrowed to a device whose command came too late for its rule"
    with scenarios {
  rules = """
    rule Door
      when door is open
      set lamp to off
    rule Slow
      when motion is clear
      wait 1h
      set lamp to off
    rule Quick
      when motion changes
      set lamp to off
    """
  log = """
    2027-01-08T10:00:00 state lamp on
    2027-01-08T10:05:03 command lamp off
    2027-01-08T10:05:00 sensor motion clear
    2027-01-08T10:05:04 state lamp off
    2027-01-08T10:06:00 command fan on by Anna
    2027-01-08T10:06:01 state fan on
    """
  report = Report {
    summary: """
      1 change, 1 unexplained.
      Warning: the log wasn't in order of time, so it was sorted.
      Warning: the log never mentions door.
      """,
    stories: """
      2027-01-08 10:05:04  lamp on -> off: unexplained
        10:05:03  no rule or person accounts for the command lamp off (line 2)
        10:05:03    no link to rule "Door": nothing had set it off
        10:05:03    no link to rule "Slow": its timer had until 11:05:00 to run
        10:05:03    no link to rule "Quick": it last fired at 10:05:00
        10:05:04  lamp reported off, 1s after it was told to (line 4)
      """,
  }

  scenarios.run(main, autostart: false, files: [("rules", rules)], () => {
    expect run_command("rules - --device lamp --sends-within 2s", input: log)
      == CommandResult { stdout: report.text() }
  })
}

test "`--device` refuses a sensor's name" with scenarios {
  log = "2027-01-08T10:00:00 sensor motion clear\n2027-01-08T10:00:01 state lamp on\n"
  scenarios.run(main, autostart: false, files: [("rules", ""), ("log", log)], () => {
    expect run_command("rules log --device motion")
      == CommandResult { exit_code: 2, stderr: "shutters: the log has no device named motion\n" }
  })
}
