// Makes up small, busy homes for the models to be tried on. Everything happens within a minute or
// two of a Friday's midnight, in whole seconds, so ties and near misses are common.
// blinds.tests makes homes that have only a blind.
import random { Rng }
import ./history { History }
import ./limits { Limits }
import ./log
import ./replay
import ./rules { Home, Rule }
import ./rules_file
import ./value { Value }

// `files` has the rules and the log, to `trace` when a seed fails.
pub data Trial { files: Text, limits: Limits, history: History }

pub fn Trial.of(rules_text: Str, log_text: Str, limits: Limits) -> Trial {
  history = replay.replay(rules_file.parse(rules_text), log.parse(log_text), limits)
  Trial { files: "{rules_text}\n{log_text}", limits, history }
}

// A home with rules of every kind.
pub fn trial(seed: Int) -> Trial {
  var rng = random.new(seed)
  limits = Limits {
    sends_within: 1s * rng.between(0, 3),
    reports_within: 1s * rng.between(1, 5),
    undo_within: 1s * rng.between(1, 8),
    fight_within: 1s * rng.between(1, 8),
  }

  rules_text = made_up_rules(edit rng)
  Trial.of(rules_text, made_up_log(edit rng, rules_file.parse(rules_text), Thing.all), limits)
}

table Thing | kind: Str | values: Str {
  motion    | "sensor"  | "on off"
  lux       | "sensor"  | "0 50 100"
  rocker    | "switch"  | "on off"
  remote    | "switch"  | "on off"
  lamp      | "state"   | "on off"
  fan       | "state"   | "on off"
  blind     | "state"   | "0 50 100"
}

const devices: List<Thing> = [:lamp, :lamp, :fan, :blind]

pub fn pick<T: Copy>(edit rng: Rng, items: [T]) -> T { items[rng.below(items.size)] }

fn Thing.some_value(self, edit rng: Rng) -> Text { pick(edit rng, @values.words().list()) }

// Second 30 is midnight.
pub fn clock(second: Int) -> Text {
  if second < 30 { return "23:59:{30 + second}" }
  "00:{((second - 30) / 60).zero_pad(2)}:{((second - 30) % 60).zero_pad(2)}"
}

fn made_up_rules(edit rng: Rng) -> Text {
  var lines: List<Text> = ["switch rocker"]
  for press in ["on", "off"] {
    if rng.chance(0.6) { lines.push("{press} toggles fan") }
    if rng.chance(0.8) { lines.push("{press} sets lamp to {press}") }
    if rng.chance(0.3) {
      lines.push("{press} sets blind to {Thing.blind.some_value(edit rng)}")
    }
  }

  lines += ["device lamp", "passes warming before on"]
  if rng.chance(0.5) { lines.push("affects lux within {rng.between(1, 4)}s") }
  if rng.chance(0.3) { lines.push("affects motion within 2s") }
  lines += ["device blind", "reports within {rng.between(2, 8)}s"]
  if rng.chance(0.7) { lines.push("moves gradually") }
  if rng.chance(0.5) { lines.push("affects lux within {rng.between(1, 6)}s") }
  for number in 0..rng.between(2, 5) { lines += made_up_rule(edit rng, number) }
  if rng.chance(0.3) { lines += made_up_ring(edit rng) }
  lines.join("\n")
}

// Rules seldom form a long loop by chance. Each line here is a rule's trigger and what it sets.
const rings: List<Text> = [
  """
    lamp is on: lamp to off
    lamp is off: lamp to on
    """,
  """
    lamp is on: fan to on
    fan is on: lamp to off
    lamp is off: fan to off
    fan is off: lamp to on
    """,
  """
    lux changes: lamp to on
    lamp is on: blind to 0
    blind is 0: lamp to off
    lamp is off: blind to 100
    """,
]

fn made_up_ring(edit rng: Rng) -> List<Text> {
  var steps = rings[rng.below(rings.size)].lines(), lines = List<Text>()
  rng.shuffle(edit steps)
  for number, step in steps {
    lines += ["rule Ring{number}", "when {step.replace(": ", "\nset ")}"]
    if rng.chance(0.3) { lines.push("wait 1s") }
  }

  lines
}

fn made_up_rule(edit rng: Rng, number: Int) -> List<Text> {
  var lines: List<Text> = ["rule R{number}"]
  for _ in 0..rng.between(1, 3) {
    lines.push(match rng.below(8) {
      0 => "when time is {clock(pick(edit rng, [0, 20, 30]))}"
      1 | 2 => "when {made_up_event(edit rng)} for {rng.between(1, 4)}s"
      else => "when {made_up_event(edit rng)}"
    })
  }

  if rng.chance(0.4) { lines.push("wait {rng.between(1, 4)}s") }
  if lines.any(line => line.starts_with("wait") or line.contains(" for ")) {
    for _ in 0..rng.below(4) { lines.push("cancel when {made_up_event(edit rng)}") }
  }

  for _ in 0..pick(edit rng, [0, 0, 1, 2]) {
    lines.push(match rng.below(5) {
      0 => "if time is between {clock(rng.below(25))} and {clock(rng.between(25, 60))}"
      1 => "if day is {pick(edit rng, ["friday", "saturday", "sunday or friday"])}"
      else => "if {made_up_test(edit rng, pick(edit rng, Thing.all))}"
    })
  }

  for device in Set.of([pick(edit rng, devices), pick(edit rng, devices)]) {
    lines.push("set {device} to {device.some_value(edit rng)}")
  }

  lines
}

fn made_up_event(edit rng: Rng) -> Text {
  thing = pick(edit rng, Thing.all)
  if rng.chance(0.3) { "{thing} changes" } else { made_up_test(edit rng, thing) }
}

fn made_up_test(edit rng: Rng, thing: Thing) -> Text {
  if thing is :lux | :blind and rng.chance(0.6) {
    return "{thing} is {pick(edit rng, ["above 0", "above 50", "below 50", "below 100"])}"
  }

  "{thing} is {pick(edit rng, ["", "", "not "])}{thing.some_value(edit rng)}"
}

data Line { second: Int, kind: Text, name: Text, value: Text, ending: Text = "" }

// Random lines, with roughly what would follow from each. The hub here ignores cancels and
// conditions, so the log also has the commands that a wrong replay would account for.
fn made_up_log(edit rng: Rng, home: Home, things: [Thing]) -> Text {
  var agenda = List.filled_by(rng.between(4, 24), _ => stray_line(edit rng, things)), text = ""
  for rule in home.rules {
    for trigger in rule.triggers {
      :daily(time) = trigger else continue
      agenda += commands(edit rng, rule, (time.ms_since_midnight() / 1000 + 30) % 86_400)
    }
  }

  for _ in 0..80 {
    line = agenda.remove(agenda.find_min_by(each => each.second) else break)
    date = if line.second < 30 { "2027-01-08" } else { "2027-01-09" }
    text += "{date}T{clock(line.second)} {line.kind} {line.name} {line.value}{line.ending}\n"
    agenda += consequences(edit rng, home, line)
  }

  text
}

fn stray_line(edit rng: Rng, things: [Thing]) -> Line {
  second = rng.below(50)
  if rng.chance(0.25) {
    device = pick(edit rng, devices)
    ending = pick(edit rng, ["", " by Anna", " by Ben"])
    return Line {
      second,
      kind: "command",
      name: device.name,
      value: device.some_value(edit rng),
      ending,
    }
  }

  thing = pick(edit rng, things)
  value = if rng.chance(0.15) { "unavailable" } else { thing.some_value(edit rng) }
  Line { second, kind: thing.kind, name: thing.name, value }
}

fn consequences(edit rng: Rng, home: Home, line: Line) -> List<Line> {
  if line.kind == "command" { return reports(edit rng, line.second, line.name, line.value) }
  var lines = List<Line>()
  value = Value.parse(line.value)
  for wire in (home.wires.get(line.name) else []).filter(each => each.press == value) {
    state = if wire.effect is :sets(to) { "{to}" } else { Thing.fan.some_value(edit rng) }
    lines += reports(edit rng, line.second, wire.device, state)
  }

  for influence in home.profiles.get(line.name)?.influences else [] {
    sensor = Thing.from_name(influence.sensor) else panic("it's one of the things")
    second = line.second + rng.below(4)
    lines.push(Line {
      second,
      kind: "sensor",
      name: sensor.name,
      value: sensor.some_value(edit rng),
    })
  }

  for rule in home.rules {
    for trigger in rule.triggers {
      (event, hold) = match trigger {
        :event(event) => (event, 0)
        :held(event, hold) => (event, hold.seconds())
        :daily(_) => continue
      }

      if event.name == line.name and (event.test?.passes(value) else true) {
        lines += commands(edit rng, rule, line.second + hold)
      }
    }
  }

  lines
}

fn commands(edit rng: Rng, rule: Rule, start: Int) -> List<Line> {
  rule.actions.filter(_ => rng.chance(0.8)).map(action => Line {
    second: start + (rule.wait else 0s).seconds() + pick(edit rng, [0, 0, 0, 1, 2, 4]),
    kind: "command",
    name: action.device,
    value: "{action.value}",
  })
}

// A device may report promptly, late or never, and may pass through another state first.
fn reports(edit rng: Rng, start: Int, name: Str, value: Str) -> List<Line> {
  second = start + pick(edit rng, [0, 0, 1, 1, 2, 3, 5, 9])
  var lines = List<Line>()
  if name != "fan" and rng.chance(0.2) {
    passing = if name == "lamp" { "warming" } else { pick(edit rng, ["25", "75"]) }
    lines.push(Line { second: (start + second) / 2, kind: "state", name, value: passing })
  }

  if rng.chance(0.85) { lines.push(Line { second, kind: "state", name, value }) }
  lines
}

const stair_triggers: List<Text> = [
  "rocker is on",
  "rocker is on for 2s",
  "rocker changes",
  "remote is on",
  "remote changes for 1s",
  "motion is on",
]

// A staircase, where presses and a sensor keep restarting the timers of its lamp's rules.
pub fn stairs_trial(seed: Int) -> Trial {
  var rng = random.new(seed)
  var rules_text =
    "switch rocker\non sets lamp to on\n" + "rule Up\nwhen remote is on\nset lamp to on\n"
  for number, value in ["off", pick(edit rng, ["on", "off"])] {
    rules_text += "rule Timer{number}\nset lamp to {value}\n"
    for _ in 0..rng.between(1, 3) { rules_text += "when {pick(edit rng, stair_triggers)}\n" }
    rules_text += "wait {rng.between(1, 7)}s\n"
    if rng.chance(0.3) {
      rules_text += "cancel when {pick(edit rng, ["motion is off", "rocker changes"])}\n"
    }
  }

  home = rules_file.parse(rules_text)
  log_text = made_up_log(edit rng, home, [:rocker, :rocker, :remote, :motion])
  limits = Limits { sends_within: 2s, reports_within: 4s, undo_within: 20s, fight_within: 4s }
  Trial.of(rules_text, log_text, limits)
}

test "every line of a made-up rules file is read" (seed: Int) {
  var rng = random.new(seed)
  text = made_up_rules(edit rng)
  home = rules_file.parse(text)
  expect home.rules.sum(rule => rule.triggers.size) == text.count("\nwhen ")
  expect home.rules.sum(rule => rule.cancelers.size) == text.count("\ncancel ")
  expect home.rules.sum(rule => rule.conditions.size) == text.count("\nif ")
  expect home.rules.sum(rule => rule.actions.size) == text.count("\nset ")
  expect home.wires.values().sum(wires => wires.size)
    == text.count(" sets ") + text.count(" toggles ")
}
