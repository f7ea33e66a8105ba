// Makes up homes that have only a blind, to try the models on orders that overlap and repeat.
import random { Rng }
import ./homes { Trial, clock, pick }
import ./limits { Limits }

const positions: List<Text> = ["closed", "off", "0", "20", "50", "80", "100", "open", "on"]
const passing_states: List<Text> = ["moving", "20", "50", "80"]

// The blind is logged in both words and numbers, and may stall or wander on its way.
pub fn wayward_trial(seed: Int) -> Trial {
  var rng = random.new(seed), device = "device blind\nmoves gradually\npasses 50 before on\n"
  for position in positions { device += "passes moving before {position}\n" }

  pace = Pace { turns: 30, pauses: [0, 1, 2], new_target_chance: 0.25 }
  log_text = made_up_log(edit rng, positions, pace, wayward_turn)
  trial_of(device, positions, log_text, 3s)
}

fn wayward_turn(edit rng: Rng, target: Str) -> List<Text> {
  match rng.below(8) {
    0 | 1 => by_rule(target)
    2 => ["command blind {target} by Anna"]
    3 | 4 => ["state blind {target}"]
    5 | 6 => ["state blind {pick(edit rng, passing_states)}"]
    else => ["state blind {pick(edit rng, positions)}"]
  }
}

const wishes: List<Text> = ["on", "off", "closed", "0", "30", "32", "34", "100"]
const stops: List<Text> = ["0", "1", "2", "28", "30", "31", "32", "33", "34", "60", "99", "100"]

// The tests that each value may be confirmed by.
const confirmations: List<(Text, List<Text>)> = [
  ("on", ["above 0", "above 31", "not 0", "100", "lit"]),
  ("off", ["0", "below 2", "below 33"]),
  ("closed", ["0", "100", "above 60", "lit"]),
  ("30", ["60", "above 28"]),
]

// The blind confirms its orders in its own terms, and seldom exactly.
pub fn inexact_trial(seed: Int) -> Trial {
  var rng = random.new(seed), device = "device blind\npasses moving before on\n"
  if rng.chance(0.6) { device += "moves gradually\n" }
  if rng.chance(0.8) { device += "stops within {rng.between(1, 3)}\n" }
  for (value, tests) in confirmations {
    if rng.chance(0.7) { device += "confirms {value} as {pick(edit rng, tests)}\n" }
  }

  pace = Pace { turns: 40, pauses: [0, 0, 1, 1, 2, 4], new_target_chance: 0.3 }
  log_text = made_up_log(edit rng, wishes, pace, inexact_turn)
  trial_of(
    "{device}switch rocker\npressed toggles blind\n",
    wishes,
    log_text,
    1s * rng.between(2, 7),
  )
}

fn inexact_turn(edit rng: Rng, target: Str) -> List<Text> {
  near = if target.to_int() is some(n) { "{n + rng.below(5) - 2}" } else { pick(edit rng, stops) }
  match rng.below(12) {
    0 | 1 => by_rule(target)
    2 | 3 => ["command blind {target} by {pick(edit rng, ["Anna", "Ben"])}"]
    4 => ["switch rocker pressed"]
    5 => ["state blind {target}"]
    6 | 7 | 8 => ["state blind {near}"]
    9 | 10 => ["state blind {pick(edit rng, stops)}"]
    else => ["state blind {pick(edit rng, ["moving", "lit", "unavailable"])}"]
  }
}

data Pace { turns: Int, pauses: List<Int>, new_target_chance: F64 }

// Each turn has a few lines about the target of the moment.
fn made_up_log(
  edit rng: Rng,
  targets: [Text],
  pace: Pace,
  turn: fn(edit Rng, Str) -> List<Text>,
) -> Text {
  var text = "", second = 30, target = pick(edit rng, targets)
  for _ in 0..pace.turns {
    second += pick(edit rng, pace.pauses)
    if rng.chance(pace.new_target_chance) { target = pick(edit rng, targets) }
    for line in turn(edit rng, target) { text += "2027-01-09T{clock(second)} {line}\n" }
  }

  text
}

// Adds a rule for each target, which the sensor `wish` sets off.
fn trial_of(blocks: Str, targets: [Text], log_text: Str, reports_within: Duration) -> Trial {
  rules = targets.map(each => "rule To {each}\nwhen wish is {each}\nset blind to {each}\n")
  limits = Limits { reports_within, undo_within: 8s, fight_within: 6s }
  Trial.of(blocks + rules.join(""), log_text, limits)
}

fn by_rule(target: Str) -> List<Text> {
  ["sensor wish none", "sensor wish {target}", "command blind {target}"]
}
