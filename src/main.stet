// shutters RULES LOG
import cli
import io
import system
import time
import ./limits { Limits }
import ./lines { Mistake }
import ./log
import ./replay
import ./report
import ./rules_file
import ./selection { Selection }

const defaults = Limits {}

type Length = Duration where it >= 0s, "can't be negative"

// Explains why a home's devices changed.
data Options {
  rules: cli.File,                                   // the home's rules
  log: cli.FileOrDash,                               // the home's log, or - for standard input
  devices: List<Text>,                               // report only on this device
  days: List<time.Date>,                             // report only on this day
  no_stories: Bool,                                  // print only the undos, fights and loops
  join_within: Length?,                              // tell changes this close as one story
  sends_within: Length = defaults.sends_within,      // how late the hub may send a rule's command
  reports_within: Length = defaults.reports_within,  // how late a device may confirm an order
  undo_within: Length = defaults.undo_within,        // how soon a resident or rule undoes the other
  fight_within: Length = defaults.fight_within,      // how soon a rule reverses another
}

Options is cli.Cli {
  rules as "RULES", log as "LOG", devices as "-d --device NAME", days as "--day DATE"
}

data Failure { exit_code: u8, message: Text }

fn load<T: Owned>(name: Str, path: Path?, parse: fn(Str) -> T fails Mistake) -> T {
  bytes = io.reader_or_stdin(path).read_all() catch e {
    fail Failure { exit_code: 2, message: e.unquoted() }
  }

  text = bytes.utf8() else fail Failure { exit_code: 1, message: "{name}: it isn't UTF-8 text" }
  parse(text) catch mistake {
    fail Failure { exit_code: 1, message: "{name}:{mistake.line}: {mistake.message}" }
  }
}

fn run(options: Options) {
  limits = Limits {
    sends_within: options.sends_within,
    reports_within: options.reports_within,
    undo_within: options.undo_within,
    fight_within: options.fight_within,
  }

  home = load(options.rules.text(), options.rules.path(), rules_file.parse)
  events = load(options.log.text(), options.log.path(), log.parse)
  for name in options.devices {
    if events.kinds.get(name) is not some(:command | :state) {
      fail Failure { exit_code: 2, message: "the log has no device named {name}" }
    }
  }

  selection = Selection {
    devices: options.devices,
    days: options.days,
    has_stories: not options.no_stories,
    join_within: options.join_within,
  }

  history = replay.replay(home, events, limits)
  io.with_stdout(add => report.write(history, limits, selection, line => add("{line}\n"))) catch e {
    fail Failure { exit_code: 3, message: "the report is incomplete: {e.text()}" }
  }
}

pub fn main() -> u8 {
  options = cli.read<Options>("shutters") catch e { return cli.report(e) }
  run(options) catch failure {
    return io.report(failure.exit_code, "shutters: {system.unquoted_line(failure.message)}")
  }

  0
}
