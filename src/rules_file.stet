// Reads a rules file. A line that begins with `rule`, `device` or `switch` opens a block, and the
// lines up to the next such line belong to it.
import time
import ./lines { Mistake }
import ./rules { Action, Condition, Delay, Event, Home, Influence, Profile, Rule, Trigger, Wire }
import ./stamp { Weekday }
import ./value { Test, Value }

// A mistake whose line isn't known yet.
data Problem { message: Text }

fn problem(message: Str) -> Problem { Problem { message } }

type Block = outside | rule | device(Text) | switch(Text)

type Reader { home: Home = Home {}, block: Block = :outside }

pub fn parse(text: Str) -> Home {
  var reader = Reader {}
  lines.each_line(text, (line, words) => {
    reader.read_line(line, words) catch e { fail Mistake { line, message: e.message } }
  })

  for rule in reader.home.rules {
    if missing_part(rule) is some(part) {
      fail Mistake { line: rule.line, message: "this rule has no `{part}`" }
    }
  }

  take reader.home
}

fn missing_part(rule: Rule) -> Str? {
  if rule.triggers.is_empty() { return "when" }
  if rule.actions.is_empty() { return "set" }
  has_timer = rule.wait is not none or rule.triggers.any(trigger => trigger is :held(_, _))
  if not rule.cancelers.is_empty() and not has_timer { return "wait" }
  none
}

fn Reader.read_line(edit self, line: Int, words: [Str]) {
  match words {
    ["rule", _, ..] => @open_rule(line, words[1..].join(" "))
    ["device", name] => {
      if @home.profiles.has(name) { fail problem("{name} is described twice") }
      @home.profiles[name] = Profile {}
      @block = :device(name)
    }
    ["switch", name] => {
      if @home.wires.has(name) { fail problem("{name} is described twice") }
      @home.wires[name] = []
      @block = :switch(name)
    }
    else => match @block {
      :outside => fail problem("expected `rule NAME`, `device NAME` or `switch NAME`")
      :rule => read_rule_line(edit @home.rules[@home.rules.size - 1], words)
      :device(name) => read_device_line(edit @home.profiles.get_or_insert(name, Profile {}), words)
      :switch(name) => read_switch_line(edit @home.wires.get_or_insert(name, []), words)
    }
  }
}

fn Reader.open_rule(edit self, line: Int, name: Str) {
  if @home.rules.any(rule => rule.name == name) { fail problem("two rules are named {name}") }
  @home.rules.push(Rule { name, line })
  @block = :rule
}

fn read_rule_line(edit rule: Rule, words: [Str]) {
  match words {
    ["when", ..] => rule.triggers.push(parse_trigger(words[1..]))
    ["wait", length] => {
      if rule.wait is not none { fail problem("`wait` is given twice") }
      rule.wait = parse_duration(length)
    }
    ["cancel", "when", ..] => rule.cancelers.push(parse_event(words[2..]))
    ["if", ..] => rule.conditions.push(parse_condition(words[1..]))
    ["set", device, "to", value] => {
      if rule.sets(device) { fail problem("this rule already sets {device}") }

      rule.actions.push(Action { device, value: parse_value(value) })
    }
    else =>
      fail problem("expected `when`, `wait DURATION`, `cancel when`, `if` or `set DEVICE to VALUE`")
  }
}

fn read_device_line(edit profile: Profile, words: [Str]) {
  match words {
    ["reports", "within", length] => {
      if profile.reports_within is not none { fail problem("`reports within` is given twice") }
      profile.reports_within = parse_duration(length)
    }
    ["passes", waypoint, "before", target] => {
      profile.manner.waypoints.push((parse_value(waypoint), parse_value(target)))
    }
    ["moves", "gradually"] => profile.manner.is_gradual = true
    ["confirms", order, "as", ..] => {
      value = parse_value(order)
      if profile.manner.test_for(value) is not none {
        fail problem("`confirms {value}` is given twice")
      }

      profile.manner.confirmations.push((value, parse_test(words[3..])))
    }
    ["stops", "within", distance] => {
      if profile.manner.tolerance is not none { fail problem("`stops within` is given twice") }
      profile.manner.tolerance = parse_distance(distance)
    }
    ["affects", sensor, "within", length] => {
      profile.influences.push(Influence { sensor, delay: parse_duration(length) })
    }
    else => fail problem(
      "expected `reports within DURATION`, `passes VALUE before VALUE`, `moves gradually`, "
        + "`confirms VALUE as TEST`, `stops within NUMBER` or `affects SENSOR within DURATION`"
    )
  }
}

fn read_switch_line(edit wires: List<Wire>, words: [Str]) {
  wire = match words {
    [press, "sets", device, "to", value] => {
      Wire { press: parse_value(press), device, effect: :sets(parse_value(value)) }
    }
    [press, "toggles", device] => Wire { press: parse_value(press), device, effect: :toggles }
    else => fail problem("expected `PRESS sets DEVICE to VALUE` or `PRESS toggles DEVICE`")
  }

  if wires.any(other => other.press == wire.press and other.device == wire.device) {
    fail problem("{wire.press} already works {wire.device}")
  }

  wires.push(wire)
}

fn parse_trigger(words: [Str]) -> Trigger {
  match words {
    ["time", "is", clock] => :daily(parse_time(clock))
    [.., "for", length] => :held(parse_event(words[..words.size - 2]), parse_duration(length))
    else => :event(parse_event(words))
  }
}

fn parse_event(words: [Str]) -> Event {
  match words {
    ["time" | "day", ..] => fail problem("only `when time is HH:MM` can wait for the clock")
    [name, "changes"] => Event { name, test: none }
    [name, "is", ..] => Event { name, test: parse_test(words[2..]) }
    else => fail problem("expected `NAME is …` or `NAME changes`")
  }
}

fn parse_condition(words: [Str]) -> Condition {
  match words {
    ["time", "is", "between", start, "and", end] => {
      if parse_time(start) == parse_time(end) { fail problem("the two times are the same") }
      :hours(parse_time(start), parse_time(end))
    }
    ["time", ..] => fail problem("expected `time is between HH:MM and HH:MM`")
    ["day", "is", _, ..] => :days(words[2..].join(" ").split_text(" or ").map(parse_day))
    [name, "is", ..] => :reading(name, parse_test(words[2..]))
    else => fail problem("expected `NAME is …`")
  }
}

fn parse_time(text: Str) -> time.TimeOfDay {
  time.TimeOfDay.parse(text) else fail problem("{text} isn't a time such as 07:30")
}

fn parse_day(text: Str) -> Weekday {
  Weekday.from_name(text.lower_ascii()) else fail problem("{text} isn't a day such as monday")
}

fn parse_test(words: [Str]) -> Test {
  match words {
    ["above", limit] => :above(parse_number(limit))
    ["below", limit] => :below(parse_number(limit))
    ["not", value] => :differs(parse_value(value))
    [value] if value is not "above" | "below" | "not" => :equals(parse_value(value))
    else => fail problem("expected a value, `not VALUE`, `above NUMBER` or `below NUMBER`")
  }
}

fn parse_value(text: Str) -> Value {
  value = Value.parse(text)
  if value is :unavailable { fail problem("{text} means that there's no value") }
  value
}

fn parse_number(text: Str) -> F64 {
  :number(amount) = Value.parse(text) else fail problem("{text} isn't a number")
  amount
}

fn parse_distance(text: Str) -> F64 {
  if Value.parse(text) is :number(amount) and amount > 0.0 { return amount }
  fail problem("{text} isn't a number above 0")
}

fn parse_duration(text: Str) -> Delay {
  if time.parse_duration(text) is some(length) and length > 0s { return length }
  fail problem("{text} isn't a length of time such as 30s, 5m or 1h30m")
}
