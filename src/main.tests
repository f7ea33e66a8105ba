// These tests run the real main on a simulated machine.
import server/scenarios { CommandResult, run_command }

const home_rules = """
  rule Hall light
    when motion is detected
    set lamp to on
  """

const home_log = """
  2027-01-08T07:00:00 state lamp off
  2027-01-08T07:01:00 sensor motion detected
  2027-01-08T07:01:01 command lamp on
  2027-01-08T07:01:03 state lamp on
  """

const home_report = """
  1 change, 0 unexplained.

  == Residents undoing rules: none

  == Rules overriding residents: none

  == Rules fighting each other: none

  == Feedback loops: none

  == Stories

  2027-01-08 07:01:03  lamp off -> on: rule "Hall light"
    07:01:00  motion first read detected (line 2)
    07:01:00  rule "Hall light" fired, as it does when motion is detected
    07:01:01  the hub commanded lamp on (line 3)
    07:01:03  lamp reported on, 2s after it was told to (line 4)

  """

fn with_tool(scene: fn()) {
  scenarios.run(
    main,
    autostart: false,
    files: [("rules", home_rules), ("log", home_log), ("bad", "\nwhat")],
    scene,
  )
}

test "reads a file or standard input" with scenarios {
  with_tool(() => {
    expect run_command("rules log") == CommandResult { stdout: home_report }
    expect run_command("rules -", input: home_log) == run_command("rules log")
  })
}

test "each exit code" with scenarios {
  with_tool(() => {
    expect run_command("rules bad")
      == CommandResult { exit_code: 1, stderr: "shutters: bad:2: expected TIME KIND NAME VALUE\n" }
    expect run_command("bad log").stderr.starts_with("shutters: bad:2: expected `rule NAME`")
    expect run_command("rules x")
      == CommandResult { exit_code: 2, stderr: "shutters: x: no such file or folder\n" }
    expect run_command("rules").exit_code == 2
    expect run_command("--help").stdout.contains("usage")
  })
}

test "an undo is reported with both of its orders" with scenarios {
  log = home_log + "\n2027-01-08T07:01:30 command lamp off by Anna"
  with_tool(() => {
    expect run_command("rules -", input: log).stdout.contains("""
      lamp: a resident undid rule "Hall light", 1 time
        2027-01-08 07:01:01  rule "Hall light" set it to on (line 3)
          29s later, Anna set it to off (line 5)
      """)
    expect run_command("rules - --undo-within 20s", input: log).stdout.contains("rules: none")
  })
}

test "the limits can be changed" with scenarios {
  with_tool(() => {
    expect run_command("rules log --reports-within 1s").stdout.contains("on: unexplained")
    expect run_command("rules log --sends-within 0s").stdout.contains("on: unexplained")
    expect run_command("rules log --reports-within=-1s").exit_code == 2
  })
}
