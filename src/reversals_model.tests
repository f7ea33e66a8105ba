// Finds a made-up home's undos, overrides and fights by trying every pair of its orders.
import ./blinds
import ./firings_model
import ./fulfilling_model as fulfilling
import ./history { Change, History, Order }
import ./homes { Trial }
import ./log { Entry }
import ./manner { Position }
import ./reversals { Kind }
import ./value { Value }

type Party = resident | pressed_rule | automatic_rule | nobody

// This goes by the rule's own delays, where the program compares times.
fn party(history: History, order: Order) -> Party {
  if order.sender is :unknown { return :nobody }
  :rule(firing) = order.sender else return :resident
  run = history.firings[firing].run
  rule = history.home.rules[run.rule]
  is_prompt = rule.wait is none and rule.triggers[run.trigger] is :event(_)
  if is_prompt and origin(history, order)?.kind == :switch {
    :pressed_rule
  } else {
    :automatic_rule
  }
}

// The line that started it all, unless that was the clock.
fn origin(history: History, order: Order) -> Entry? {
  :rule(firing) = order.sender else return history.entry(order.entry)
  history.entry(try history.firings[firing].run.spark.entry())
}

table kind_of(first: Party, second: Party) -> Kind? {
  :automatic_rule            | :resident or :pressed_rule => :undo
  :resident or :pressed_rule | :automatic_rule            => :override
  :automatic_rule            | :automatic_rule            => :fight
  _                          | _                          => none
}

// The first of those changes that's put down to the order.
fn effect_of(history: History, changes: [Change], order: Order) -> Change? {
  changes.first_where(change => change.orders.first().map(id => copy history.orders[id]) == order)
}

fn fulfills(history: History, state: Value?, order: Order) -> Bool {
  fulfilling.fulfills(history.home, order.device, state, order.value)
}

fn is_at(history: History, position: Position?, order: Order) -> Bool {
  fulfilling.is_at(history.home, order.device, position, order.value)
}

fn is_new_target(history: History, order: Order) -> Bool { not is_at(history, order.from, order) }

fn is_opposite(history: History, start: Value?, first: Order, second: Order) -> Bool {
  is_partway = changes_between(history, first, second).last() is some(change)
    and second.from?.value == history.entry(change.entry).value
    and change.orders.any(id => history.orders[id].value == first.value)
  if is_at(history, fulfilling.ordered(second.value), first)
      or is_at(history, fulfilling.ordered(first.value), second) {
    return false
  }

  if not (is_at(history, second.from, first) or is_partway) { return false }
  [began, target, here, wish] = [start, first.value, second.from?.value, second.value].map(
    value => level(history, first.device, value)
  ) else panic("it has four values")
  next = wish else return true
  if target == next { return false }
  origin = began else return true
  stops = [target, here].filter_map(stop => stop)
  way = (stops.first() else origin) - origin
  way == 0.0 or stops.all(stop => (next - stop) * way < 0.0)
}

fn level(history: History, device: Str, value: Value?) -> F64? {
  for state in fulfilling.exact_states(history.home, device, try value) {
    if state is :number(amount) { return amount }
  }

  "{try value}".replace("closed", "0").replace("off", "0").replace("open", "100").to_float()
}

// Whether the first order came from a press that started or restarted the timer behind the second.
fn wears_off(tried: Trial, first: Order, second: Order) -> Bool {
  (some(press), :rule(firing)) = (origin(tried.history, first), second.sender) else return false
  press.kind is :switch and firings_model.starting_lines(tried)[Int(firing)]
    .any(line => { tried.history.log.entries[line].line == press.line })
}

// The second order is the next to give the device a new target.
fn judged(tried: Trial, first: Order, second: Order) -> Kind? {
  (history, limits) = (tried.history, tried.limits)

  // What brings the device there unexplained ends the order, until a change is put down to it
  // again.
  changes = changes_between(history, first, second)
  taken_over = changes.find_last_where(change => {
    change.orders.is_empty()
      and fulfills(history, history.entry(change.entry).value, first)
      and not fulfills(history, change.before, first)
  })

  (start, begun) = if taken_over is none and is_new_target(history, first) {
    (first.from?.value, first.entry)
  } else {
    effect = try effect_of(history, changes[(taken_over else 0)..], first)
    (effect.before, effect.entry)
  }

  if not is_opposite(history, start, first, second) { return none }
  arrivals = changes.filter(change => {
    begun <= change.entry
      and not change.orders.is_empty()
      and fulfills(history, history.entry(change.entry).value, first)
  })

  parties = (party(history, first), party(history, second))
  if parties != (:automatic_rule, :automatic_rule)
      and origin(history, first) is some(press)
      and press.kind is :switch
      and origin(history, second)?.line == press.line {
    return if parties == (:pressed_rule, :pressed_rule) { :fight } else { none }
  }

  kind = try kind_of(parties.0, parties.1)
  if kind is :override and wears_off(tried, first, second) { return none }
  since = history.entry(arrivals.last()?.entry else first.entry).stamp.at
  window = if kind is :fight { limits.fight_within } else { limits.undo_within }
  if history.entry(second.entry).stamp.at <= since + window { kind } else { none }
}

fn expected_reversals(tried: Trial) -> List<(Kind, Int, Int)> {
  history = tried.history
  var found = List<(Kind, Int, Int)>()
  for later, second in history.orders {
    if not is_new_target(history, second) { continue }
    earlier = history.orders[..later].find_last_where(order => {
      order.device == second.device
        and (is_new_target(history, order)
          or (effect_of(history, history.changes, order) is some(change)
            and change.entry < second.entry))
    }) else continue

    kind = judged(tried, history.orders[earlier], second) else continue
    found.push((kind, earlier, later))
  }

  found
}

fn found_reversals(tried: Trial) -> List<(Kind, Int, Int)> {
  reversals.find(tried.history, tried.limits)
    .map(each => (each.kind, Int(each.earlier), Int(each.later)))
}

test "every undo, override and fight is found, and nothing else" (seed: Int) {
  tried = homes.trial(seed)
  expect found_reversals(tried) == expected_reversals(tried)
}

test "a slow, wayward blind that's logged in words and numbers has the model's reversals" {
  tried = blinds.wayward_trial(each(0..2000))
  expect found_reversals(tried) == expected_reversals(tried)
}

test "a blind that confirms its orders in its own terms has the model's reversals" {
  // In these rare ones, an order that needed no answer takes effect after other changes.
  rare: List<Int> = [21443, 34187, 35487, 41884, 42713, 64434, 70630, 140547]
  tried = blinds.inexact_trial(each(List.filled_by(3000, seed => seed) + rare))
  expect found_reversals(tried) == expected_reversals(tried)
}

test "a staircase whose timers are restarted and canceled has the model's reversals" {
  tried = homes.stairs_trial(each(0..2000))
  expect found_reversals(tried) == expected_reversals(tried)
}

test "the made-up homes have plenty of undos, overrides and fights" {
  kinds = List
    .filled_by(100, seed => homes.trial(seed))
    .flat_map(tried => { expected_reversals(tried).map(((kind, _, _)) => kind) })

  for kind in Kind.all { expect kinds.count(each => each == kind) >= 10 }
}

// The device's changes between two of its orders.
fn changes_between(history: History, first: Order, second: Order) -> List<Change> {
  history.changes.filter(change => {
    first.entry < change.entry < second.entry and history.entry(change.entry).name == first.device
  })
}

test "an order that was reversed is one that its device's story names" {
  for seed in 0..500 {
    tried = homes.trial(seed)
    history = tried.history
    for found in reversals.find(history, tried.limits) {
      (first, second) = (history.orders[found.earlier], history.orders[found.later])
      arrival = changes_between(history, first, second)
          .last_where(change => history.entry(change.entry).value == first.value)
        else continue
      expect arrival.orders.any(id => history.author(id) == history.author(found.earlier))
    }
  }
}

test "a resident who promptly reverses what a story puts down to a rule has undone it" {
  for seed in 0..3000 {
    tried = homes.trial(seed)
    history = tried.history
    undos = reversals.find(history, tried.limits).filter(each => each.kind is :undo)
    for later, second in history.orders {
      first = history.orders[..later].last_where(each => each.device == second.device) else continue
      change = changes_between(history, first, second).last() else continue
      gap = history.entry(second.entry).stamp.at - history.entry(first.entry).stamp.at
      if change.orders.map(id => history.orders[id].entry) == [first.entry]
          and party(history, first) is :automatic_rule
          and party(history, second) is :resident
          and second.value == change.before
          and second.value != first.value
          and gap <= tried.limits.undo_within {
        expect undos.any(each => Int(each.later) == later)
      }
    }
  }
}
