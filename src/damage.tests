import ./helpers { printed }
import ./limits { Limits }
import ./log
import ./replay
import ./rules_file

const example_rules: [u8] = embed "../example/home.rules"
const example_log: [u8] = embed "../example/home.log"

// Changes one byte, or cuts the file off there.
fn damaged(original: [u8], position: u16, new_byte: u8?) -> Text {
  var bytes = copy original
  index = Int(position) % bytes.size
  if new_byte is some(byte) { bytes[index] = byte } else { bytes.truncate(index) }
  bytes.utf8_lossy()
}

// Returns none if either file is refused.
fn report_on(rules_text: Str, log_text: Str) -> Text? {
  home = rules_file.parse(rules_text) catch _ { return none }
  entries = log.parse(log_text) catch _ { return none }
  printed(replay.replay(home, entries, Limits {})).join("\n")
}

test "a damaged file is reported on or refused" (position: u16, new_byte: u8?) {
  for outcome in [
    report_on(damaged(example_rules, position, new_byte), example_log.utf8_lossy()),
    report_on(example_rules.utf8_lossy(), damaged(example_log, position, new_byte)),
  ] {
    if outcome is some(text) { expect text.contains("== Stories") }
  }
}

test "the ends of the calendar and the longest delays don't overflow" {
  rules = "device a\nreports within 290y\naffects b within 290y\n"
    + "rule Slow\nwhen b changes for 290y\nwait 290y\nif day is monday\nset a to 1e+308"
  log_text = "0000-01-01T00:00:00-23:59 sensor b 1\n9999-12-31T23:59:59+23:59 sensor b 2\n"
    + "9999-12-31T23:59:59+23:59 command a 1e+308\n9999-12-31T23:59:59+23:59 state a 1e+308"
  text = report_on(rules.replace("290y", each("290y", "30000y", "1us")), log_text)
  expect text is some(report) and report.starts_with("1 change, 1 unexplained.")
}
