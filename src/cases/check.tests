// Runs the real main on a home's two files, and compares all that it prints.
import server/scenarios { CommandResult, run_command }
import ../main

// A section that's left out has to be printed as "none", but for the stories, which then mustn't be
// printed at all.
pub data Report {
  summary: Text,
  undos: Text? = none,
  overrides: Text? = none,
  fights: Text? = none,
  loops: Text? = none,
  stories: Text? = none,
}

pub fn check_report(rules: Str, log: Str, report: Report, options: Str = "") {
  scenarios.run(main.main, autostart: false, files: [("rules", rules), ("log", log)], () => {
    expect run_command("rules log {options}") == CommandResult { stdout: report.text() }
  })
}

pub fn Report.text(self) -> Text {
  "{@summary}\n"
    + section("Residents undoing rules", @undos)
    + section("Rules overriding residents", @overrides)
    + section("Rules fighting each other", @fights)
    + section("Feedback loops", @loops)
    + if @stories is none { "" } else { section("Stories", @stories) }
}

fn section(title: Str, body: Text?) -> Text {
  if body is some(lines) { "\n== {title}\n\n{lines}\n" } else { "\n== {title}: none\n" }
}
