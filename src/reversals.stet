// Finds orders that were promptly reversed. Only orders are compared, and never reports, so a
// device's confirmation can't count as somebody's objection.
part proofs/reversals

import ./evidence
import ./history { Change, History, Order, OrderId }
import ./limits { Limits }
import ./log { EntryId }
import ./manner { Manner }
import ./value { Value }

pub table Kind | title: Str {
  undo         | "Residents undoing rules"
  override     | "Rules overriding residents"
  fight        | "Rules fighting each other"
}

pub data Reversal { kind: Kind, earlier: OrderId, later: OrderId }

// The latest order that gave a device a new target, or that a change was put down to. Time runs
// from its confirmation once there is one, since nobody can object to a shutter that hasn't moved.
data Standing {
  order: OrderId,
  start: Value?,
  since: Moment,
  reached: Value? = none,  // The device's state, if it got there on this order or one like it.
}

pub fn find(history: History, limits: Limits) -> List<Reversal> {
  proved require evidence.is_in_order(history)
  claim every each in result { is_reversal(history, limits, each) }

  var standing = Map<Text, Standing>(), found = List<Reversal>(), next_change = 0
  for id: OrderId, order in history.orders {
    while history.changes.get(next_change) is some(change) and change.entry < order.entry {
      invariant 0 <= next_change <= history.changes.size
      invariant every i in 0..next_change { history.changes[i].entry < order.entry }
      invariant every device, each in standing {
        Int(each.order) < Int(id) and is_standing(history, device, each, next_change)
      }

      note_cause(edit standing, history, change, id)
      note_change(edit standing, history, change)
      next_change += 1
    }

    if history.home.manner_of(order.device).is_at(order.from, order.value) { continue }
    now = history.entry(order.entry).stamp.at
    if standing.get(order.device) is some(earlier)
        and turns_back(history, earlier, order)
        and judge(history, earlier.order, id, now - earlier.since, limits) is some(kind) {
      found.push(Reversal { kind, earlier: earlier.order, later: id })
    }

    standing[order.device] = Standing { order: id, start: order.from?.value, since: now }
  }

  found
}

fn is_at_target(history: History, state: Value?, order: Order) -> Bool {
  state is some(known) and history.home.manner_of(order.device).fulfills(known, order.value)
}

// An order that seemed to be a mere repeat can turn out to be the one that moved the device.
fn note_cause(edit standing: Map<Text, Standing>, history: History, change: Change, next: OrderId) {
  require change.lead_order() is not some(order) or order < next

  cause = change.lead_order() else return
  order = history.orders[cause]
  if standing.get(order.device) is some(latest) and cause <= latest.order { return }
  since = history.entry(order.entry).stamp.at
  standing[order.device] = Standing { order: cause, start: change.before, since }
}

fn note_change(edit standing: Map<Text, Standing>, history: History, change: Change) {
  report = history.entry(change.entry)
  edit latest = standing.get(report.name) else return
  given = history.orders[latest.order]
  is_for_target = change.orders.any(order => history.orders[order].value == given.value)
  latest.reached = if is_for_target { report.value } else { none }
  if not is_at_target(history, report.value, given) { return }
  if not change.orders.is_empty() {
    latest.since = report.stamp.at
  } else if not is_at_target(history, change.before, given) {
    standing.swap_remove(report.name)  // Something else has put the device in this state.
  }
}

fn judge(
  history: History,
  earlier: OrderId,
  later: OrderId,
  gap: Duration,
  limits: Limits,
) -> Kind? {
  claim if result is some(kind) { is_of_kind(history, kind, earlier, later) }
  claim if result is some(kind) {
    gap <= window_for(kind, limits)
      or (is_human(history, history.orders[earlier]) and is_human(history, history.orders[later]))
  }

  tie = tie_between(history, earlier, later)
  match verdict_on(role_of(history, earlier), role_of(history, later), tie) {
    :no_reversal => none
    :however_late(kind) => kind
    :if_prompt(kind) => {
      window = if kind is :fight { limits.fight_within } else { limits.undo_within }
      if gap <= window { kind } else { none }
    }
  }
}

type Verdict = no_reversal | if_prompt(Kind) | however_late(Kind)

// Presses make three differences. Two rules that answer one press are fighting, though each counts
// as the resident. A press doesn't undo a rule that it set off itself, since the hub only sent its
// commands out of turn. And a timer overrides only a press that's unrelated to it, since one that
// started it, as on a staircase, was meant to wear off.
table verdict_on(earlier: Role, later: Role, tie: Tie) -> Verdict {
  :automatic_rule            | :automatic_rule            | _           => :if_prompt(:fight)
  :pressed_rule              | :pressed_rule              | :same_press => :however_late(:fight)
  :automatic_rule            | :resident or :pressed_rule | :same_press => :no_reversal
  :automatic_rule            | :resident or :pressed_rule | _           => :if_prompt(:undo)
  :resident or :pressed_rule | :automatic_rule            | :unrelated  => :if_prompt(:override)
  _                          | _                          | _           => :no_reversal
}

type Role =
  | resident        // A wired switch, or a command that names a person.
  | pressed_rule    // A rule that answered a press at once, and so counts as the resident.
  | automatic_rule  // Any other rule.
  | nobody

fn role_of(history: History, id: OrderId) -> Role {
  match history.orders[id].sender {
    :wall_switch | :person(_) => :resident
    :rule(firing) if history.press_answered_at_once(firing) is not none => :pressed_rule
    :rule(_) => :automatic_rule
    :unknown => :nobody
  }
}

// What the earlier order's latest press has to do with the later order.
type Tie =
  | same_press     // It's the later order's latest press too.
  | started_timer  // It started or restarted that order's timer, but wasn't the last to.
  | unrelated      // Neither holds, or there was no such press.

fn tie_between(history: History, earlier: OrderId, later: OrderId) -> Tie {
  press = latest_press(history, earlier) else return :unrelated
  if latest_press(history, later) == press { return :same_press }
  :rule(firing) = history.orders[later].sender else return :unrelated
  if history.firings[firing].run.starting_presses.has(press) { :started_timer } else { :unrelated }
}

// Returns the press that gave the order, or that was the last thing to set its rule off. If a timer
// was restarted, that's the latest restart, and Run.starting_presses has the earlier presses too.
fn latest_press(history: History, id: OrderId) -> EntryId? {
  order = history.orders[id]
  entry = if order.sender is :rule(firing) {
    try history.firings[firing].run.spark.entry()
  } else {
    order.entry
  }

  if history.entry(entry).kind is :switch { entry } else { none }
}

// A device that's overdue may have got only partway, and can be turned back from there too.
fn turns_back(history: History, earlier: Standing, later: Order) -> Bool {
  manner = history.home.manner_of(later.device)
  target = history.orders[earlier.order].value
  from = later.from?.value else return false
  (manner.is_at(later.from, target) or earlier.reached == from)
    and not manner.order_fulfills(later.value, target)
    and not manner.order_fulfills(target, later.value)
    and not goes_along(manner, earlier.start, target, from, later.value)
}

// Asking for the same level again doesn't undo anything, and nor does going further the same way,
// even from partway.
fn goes_along(manner: Manner, start: Value?, target: Value, from: Value, next: Value) -> Bool {
  end = level_of(manner, next) else return false
  if level_of(manner, target) == end { return true }
  origin = level_of(manner, start else return false) else return false
  goal = (level_of(manner, target) else level_of(manner, from)) else return false
  here = level_of(manner, from) else goal
  (origin < goal and (here <= end or goal <= end))
    or (goal < origin and (end <= here or end <= goal))
}

fn level_of(manner: Manner, value: Value) -> F64? {
  if value is :word(_) and manner.test_for(value) is some(:equals(:number(amount))) {
    return amount
  }

  usual_level(value)
}

table usual_level(value: Value) -> F64? {
  :number(amount) => amount
  :word("off")    => 0.0
  :word("closed") => 0.0
  :word("open")   => 100.0
  else            => none
}
