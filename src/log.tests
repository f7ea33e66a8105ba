import ./helpers { mistake_in }

test "each kind of line in a log is read" {
  log = parse("""
    2027-01-08T07:00:00 sensor lux 120.50
    2027-01-08T07:00:01 switch rocker up
    2027-01-08T07:00:02 command lamp ON by Anna Berg
    2027-01-08T07:00:03 state lamp on
    """)
  expect log.entries.map(entry => "{entry.kind} {entry.name} {entry.value}")
    == ["sensor lux 120.5", "switch rocker up", "command lamp on", "state lamp on"]
  expect log.entries[2].person == "Anna Berg" and not log.was_out_of_order
}

test "lines are sorted by instant, and ties keep their order" {
  log = parse("""
    2026-10-25T02:10:00+01:00 sensor a 1
    2026-10-25T02:50:00+02:00 sensor a 2
    2026-10-25T00:50:00Z sensor a 3
    """)
  expect log.entries.map(entry => entry.line) == [2, 3, 1] and log.was_out_of_order
}

test "a line that can't be read is refused" {
  expect mistake_in(parse, "\n2027-01-08T07:00:00 sensor a") == "2: expected TIME KIND NAME VALUE"
  expect mistake_in(parse, "noon sensor a 1") == "1: noon isn't a time such as 2027-01-08T07:30:00"
  expect mistake_in(parse, "2027-01-08T07:00:00 lamp a 1")
    == "1: lamp isn't sensor, switch, command or state"
  expect mistake_in(parse, "2027-01-08T07:00:00 command a unknown")
    == "1: a device can't be commanded to be unknown"
  expect mistake_in(parse, "2027-01-08T07:00:00 sensor a 1\n2027-01-08T07:00:01Z sensor a 2")
    == "2: either every time has a UTC offset, or none has"
}

test "a device's report can't be logged as a person's doing" {
  expect mistake_in(parse, "2027-01-08T07:00:00 state lamp on by Anna")
    == "1: only a command's `by PERSON` can follow the value"
  expect mistake_in(
    parse,
    "2027-01-08T07:00:00 command lamp on\n2027-01-08T07:00:01 switch lamp on",
  ) == "2: lamp is a wall switch here, but was a device before"
}
