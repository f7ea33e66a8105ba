import ./helpers { mistake_in }

test "a rules file's rules and devices are read" {
  home = parse("""
    device shutter
      reports within 1m30s
    rule Afternoon shade  # added in May
      when lux is above 40000
      when wind changes
      if door is not OPEN
      if outside is below -2.5
      set shutter to closed
    """)
  [rule] = home.rules else panic("there's one rule")
  expect rule.name == "Afternoon shade" and rule.line == 3
  [:event(first), :event(second)] = rule.triggers else panic("it has two plain triggers")
  expect "{first}; {second}" == "lux is above 40000; wind changes"
  expect "{rule.conditions[0]}; {rule.conditions[1]}" == "door is not open; outside is below -2.5"
  expect rule.actions == [Action { device: "shutter", value: :word("closed") }]
  expect home.profiles.get("shutter")?.reports_within == 90s
}

test "a rule that's incomplete or unclear is refused" {
  expect mistake_in(parse, "rule a\nset b to on") == "1: this rule has no `when`"
  expect mistake_in(parse, "rule a\nwhen b is on") == "1: this rule has no `set`"
  expect mistake_in(parse, "rule a\nwhen b is on\ncancel when b is off\nset c to on")
    == "1: this rule has no `wait`"
  expect mistake_in(parse, "rule a\nwait 1m\nwait 2m") == "3: `wait` is given twice"
  expect mistake_in(parse, "rule a\nwhen b is on for 5").starts_with("2: 5 isn't a length of time")
  expect mistake_in(parse, "rule a\nrule a") == "2: two rules are named a"
  expect mistake_in(parse, "rule a\nset b to on\nset b to off") == "3: this rule already sets b"
  expect mistake_in(parse, "rule a\nif b is above high") == "2: high isn't a number"
  expect mistake_in(parse, "rule a\nif b is unknown") == "2: unknown means that there's no value"
  expect mistake_in(
    parse,
    "rule a\n" + each("if b is above", "if b on", "when b", "set b on", "unless"),
  ).starts_with("2: expected")
  expect mistake_in(parse, "when b is on").starts_with("1: expected `rule NAME`")
}

test "a time or a day that's unclear is refused" {
  expect mistake_in(parse, "rule a\nwhen time is 24:30") == "2: 24:30 isn't a time such as 07:30"
  expect mistake_in(parse, "rule a\nif day is monday or fun") == "2: fun isn't a day such as monday"
  expect mistake_in(parse, "rule a\nif time is between 07:00 and 07:00")
    == "2: the two times are the same"
  expect mistake_in(parse, "rule a\ncancel when time is 07:00").starts_with("2: only `when time")
}

test "a device that's unclear is refused" {
  expect mistake_in(parse, "device a\ndevice a") == "2: a is described twice"
  expect mistake_in(parse, "device a\nreports within 1s\nreports within 2s")
    == "3: `reports within` is given twice"
  expect mistake_in(parse, "device a\nreports within -5s")
    == "2: -5s isn't a length of time such as 30s, 5m or 1h30m"
}

test "a device confirms each value in one way" {
  expect mistake_in(parse, "device lamp\n  confirms on as above 0\n  confirms ON as 100")
    == "3: `confirms on` is given twice"
  expect mistake_in(parse, "device a\nconfirms 30 as 77\nconfirms 30.0 as 77")
    == "3: `confirms 30` is given twice"
  expect mistake_in(
    parse,
    "device a\nconfirms on as 1\nconfirms up as 1\ndevice b\nconfirms on as 1",
  ) == "no mistake"
  expect mistake_in(
    parse,
    "device a\nconfirms on" + each("", " as", " as above", " as 1 2", " by 1"),
  ).starts_with("2: expected")
  expect mistake_in(parse, "device a\nconfirms " + each("on as unknown", "unknown as on"))
    == "2: unknown means that there's no value"
}

test "a device stops within one distance, which is above 0" {
  expect mistake_in(parse, "device a\nstops within 1\nstops within 1")
    == "3: `stops within` is given twice"
  distance = each("0", "-0", "-2", "1e-400", "1e+400", "nan", "near", "2s")
  expect mistake_in(parse, "device a\nstops within {distance}")
    == "2: {distance} isn't a number above 0"
}

test "a switch that's unclear is refused" {
  expect mistake_in(parse, "switch a\nswitch a") == "2: a is described twice"
  expect mistake_in(parse, "switch a\nup toggles b\nup sets b to on") == "3: up already works b"
  expect mistake_in(parse, "switch a\nup sets b").starts_with("2: expected `PRESS sets")
}
