// Finds orders that were promptly reversed. Only orders are compared, and never reports, so a
// device's confirmation can't count as somebody's objection.
import ./evidence
import ./history { Author, Change, History, Order, OrderId }
import ./limits { Limits }
import ./log { EntryId }
import ./manner { Manner }
import ./value { Value }

pub table Kind | title: Str {
  undo         | "Residents undoing rules"
  override     | "Rules overriding residents"
  fight        | "Rules fighting each other"
}

pub data Reversal { kind: Kind, earlier: OrderId, later: OrderId }

// The latest order that gave a device a new target, or that a change was put down to. Time runs
// from its confirmation once there is one, since nobody can object to a shutter that hasn't moved.
data Standing {
  order: OrderId,
  start: Value?,
  since: Moment,
  reached: Value? = none,  // The device's state, if it got there on this order or one like it.
}

pub fn find(history: History, limits: Limits) -> List<Reversal> {
  proved require evidence.is_in_order(history)
  claim every each in result { is_reversal(history, limits, each) }

  var standing = Map<Text, Standing>(), found = List<Reversal>(), next_change = 0
  for id: OrderId, order in history.orders {
    while history.changes.get(next_change) is some(change) and change.entry < order.entry {
      invariant 0 <= next_change <= history.changes.size
      invariant every i in 0..next_change { history.changes[i].entry < order.entry }
      invariant every device, each in standing {
        Int(each.order) < Int(id) and is_standing(history, device, each, next_change)
      }

      note_cause(edit standing, history, change, id)
      note_change(edit standing, history, change)
      next_change += 1
    }

    if history.home.manner_of(order.device).is_at(order.from, order.value) { continue }
    now = history.entry(order.entry).stamp.at
    if standing.get(order.device) is some(earlier)
        and turns_back(history, earlier, order)
        and judge(history, earlier.order, id, now - earlier.since, limits) is some(kind) {
      found.push(Reversal { kind, earlier: earlier.order, later: id })
    }

    standing[order.device] = Standing { order: id, start: order.from?.value, since: now }
  }

  found
}

fn is_at_target(history: History, state: Value?, order: Order) -> Bool {
  state is some(known) and history.home.manner_of(order.device).fulfills(known, order.value)
}

// An order that seemed to be a mere repeat can turn out to be the one that moved the device.
fn note_cause(edit standing: Map<Text, Standing>, history: History, change: Change, next: OrderId) {
  require change.orders.is_empty() or change.orders[0] < next

  cause = change.orders.first() else return
  order = history.orders[cause]
  if standing.get(order.device) is some(latest) and cause <= latest.order { return }
  since = history.entry(order.entry).stamp.at
  standing[order.device] = Standing { order: cause, start: change.before, since }
}

fn note_change(edit standing: Map<Text, Standing>, history: History, change: Change) {
  report = history.entry(change.entry)
  edit latest = standing.get(report.name) else return
  given = history.orders[latest.order]
  is_for_target = change.orders.any(order => history.orders[order].value == given.value)
  latest.reached = if is_for_target { report.value } else { none }
  if not is_at_target(history, report.value, given) { return }
  if not change.orders.is_empty() {
    latest.since = report.stamp.at
  } else if not is_at_target(history, change.before, given) {
    standing.swap_remove(report.name)  // Something else has put the device in this state.
  }
}

fn judge(
  history: History,
  earlier: OrderId,
  later: OrderId,
  gap: Duration,
  limits: Limits,
) -> Kind? {
  claim if result is some(kind) { is_between(history, kind, earlier, later) }
  claim if result is some(kind) {
    gap <= window_for(kind, limits)
      or (is_human(history, history.orders[earlier]) and is_human(history, history.orders[later]))
  }

  is_one_press = press_of(history, earlier) is some(press) and press_of(history, later) == press
  if is_one_press and is_rule_by_hand(history, earlier) and is_rule_by_hand(history, later) {
    return :fight
  }

  kind = try kind_between(history.author(earlier), history.author(later))
  if kind is :undo and is_one_press { return none }  // The hub only sent its commands out of turn.
  if kind is :override and wears_off(history, earlier, later) { return none }
  window = if kind is :fight { limits.fight_within } else { limits.undo_within }
  if gap <= window { kind } else { none }
}

table kind_between(earlier: Author, later: Author) -> Kind? {
  :rule(_)     | :resident(_) => :undo
  :resident(_) | :rule(_)     => :override
  :rule(_)     | :rule(_)     => :fight
  _            | _            => none
}

// A device that's overdue may have got only partway, and can be turned back from there too.
fn turns_back(history: History, earlier: Standing, later: Order) -> Bool {
  manner = history.home.manner_of(later.device)
  target = history.orders[earlier.order].value
  from = later.from?.value else return false
  (manner.is_at(later.from, target) or earlier.reached == from)
    and not manner.order_fulfills(later.value, target)
    and not manner.order_fulfills(target, later.value)
    and not goes_along(manner, earlier.start, target, from, later.value)
}

// Asking for the same level again doesn't undo anything, and nor does going further the same way,
// even from partway.
fn goes_along(manner: Manner, start: Value?, target: Value, from: Value, next: Value) -> Bool {
  end = level_of(manner, next) else return false
  if level_of(manner, target) == end { return true }
  origin = level_of(manner, start else return false) else return false
  goal = (level_of(manner, target) else level_of(manner, from)) else return false
  here = level_of(manner, from) else goal
  (origin < goal and (here <= end or goal <= end))
    or (goal < origin and (end <= here or end <= goal))
}

fn level_of(manner: Manner, value: Value) -> F64? {
  if value is :word(_) and manner.test_for(value) is some(:equals(:number(amount))) {
    return amount
  }

  usual_level(value)
}

table usual_level(value: Value) -> F64? {
  :number(amount) => amount
  :word("off")    => 0.0
  :word("closed") => 0.0
  :word("open")   => 100.0
  else            => none
}

// Returns the press that led straight to the order, or started its timer.
fn press_of(history: History, id: OrderId) -> EntryId? {
  order = history.orders[id]
  entry = if order.sender is :rule(firing) {
    try history.firings[firing].run.spark.entry()
  } else {
    order.entry
  }

  if history.entry(entry).kind is :switch { entry } else { none }
}

// A press that also starts or restarts a timer, as on a staircase, was meant to wear off.
fn wears_off(history: History, earlier: OrderId, later: OrderId) -> Bool {
  (some(press), :rule(firing)) =
    (press_of(history, earlier), history.orders[later].sender) else return false
  history.firings[firing].run.presses.has(press)
}

fn is_rule_by_hand(history: History, id: OrderId) -> Bool {
  history.orders[id].sender is :rule(firing) and history.press_behind(firing) is not none
}

// Two orders for one device, of which the later takes it away from where the earlier was taking it.
spec fn is_reversal(history: History, limits: Limits, found: Reversal) -> Bool {
  first = history.orders.get(Int(found.earlier)) else return false
  second = history.orders.get(Int(found.later)) else return false
  manner = history.home.manner_of(first.device)
  found.earlier < found.later
    and first.device == second.device
    and (second.from is some(here)
      and (evidence.is_at(manner, here, first.value)
        or is_still_at(history, first, here.value, second))
      and not evidence.is_at(manner, here, second.value))
    and not evidence.order_fulfills(manner, second.value, first.value)
    and not evidence.order_fulfills(manner, first.value, second.value)
    and (any start: Value? {
      began_at(history, found.earlier, start) and not agrees(manner, start, first, second)
    })
    and is_between(history, found.kind, found.earlier, found.later)
    and (is_within(history, first, second, window_for(found.kind, limits))
      or (is_human(history, first) and is_human(history, second)))  // Two rules, over one press.
}

// Whether the order gave its device a new target in place of that state, or a change from that
// state was put down to it.
spec fn began_at(history: History, id: OrderId, start: Value?) -> Bool {
  order = history.orders.get(Int(id)) else return false
  manner = history.home.manner_of(order.device)
  is_new = not evidence.is_at(manner, order.from, order.value)
  (is_new and identical(order.from?.value, start)) or any change in history.changes {
    change.orders.first() == id and identical(change.before, start)
  }
}

// Whether the second order asks for the first one's level, or for one that's further the same way
// than either that or the state that the device had got to.
spec fn agrees(manner: Manner, start: Value?, first: Order, second: Order) -> Bool {
  (target, here) = (level(manner, first.value), level(manner, second.from?.value))
  next = level(manner, second.value) else return false
  target == next
    or (level(manner, start) is some(origin) and match (target, here) {
      (some(goal), some(at)) => (origin < goal and (goal < next or at < next))
        or (origin > goal and (goal > next or at > next))
      (some(at), none) | (none, some(at)) => origin < at < next or origin > at > next
      (none, none) => false
    })
}

spec fn level(manner: Manner, state: Value?) -> F64? {
  value = try state
  match (value, evidence.test_of(manner, value)) {
    (:number(amount), _) | (:word(_), some(:equals(:number(amount)))) => amount
    (:word("closed" | "off"), _) => 0.0
    (:word("open"), _) => 100.0
    else => none
  }
}

// Whether the device changed to that state between the two orders, and hasn't changed since.
spec fn is_still_at(history: History, first: Order, state: Value, second: Order) -> Bool {
  any change in history.changes {
    brings_to(history, first, change, state)
      and change.entry < second.entry
      and every other in history.changes {
        not (change.entry < other.entry < second.entry and is_of(history, other, first.device))
      }
  }
}

// Whether the change follows the order, and takes its device to that state on an order for the same
// target.
spec fn brings_to(history: History, order: Order, change: Change, state: Value) -> Bool {
  report = history.log.entries.get(Int(change.entry)) else return false
  order.entry <= change.entry
    and report.name == order.device
    and (report.value == state or identical(report.value, state))  // A Value could be NaN.
    and any id in change.orders { history.orders.get(Int(id))?.value == order.value }
}

spec fn is_of(history: History, change: Change, device: Str) -> Bool {
  history.log.entries.get(Int(change.entry))?.name == device
}

spec fn is_between(history: History, kind: Kind, earlier: OrderId, later: OrderId) -> Bool {
  first = history.orders.get(Int(earlier)) else return false
  second = history.orders.get(Int(later)) else return false
  match kind {
    :undo => is_automatic(history, first) and is_human(history, second)
    :override => is_human(history, first)
      and is_automatic(history, second)
      and not has_started(history, first, second)
    :fight => first.sender is :rule(_)
      and second.sender is :rule(_)
      and is_human(history, first) == is_human(history, second)
  }
}

// Whether the resident's order came from one of the presses behind the timer that sent the other.
spec fn has_started(history: History, by_hand: Order, timed: Order) -> Bool {
  :rule(id) = timed.sender else return false
  history.firings.get(Int(id)) is some(timer) and any press in timer.run.presses {
    match by_hand.sender {
      :rule(relay) => history.firings.get(Int(relay))?.run.spark.entry() == press
      else => by_hand.entry == press
    } and history.log.entries.get(Int(press))?.kind == :switch
  }
}

spec fn window_for(kind: Kind, limits: Limits) -> Duration {
  if kind is :fight { limits.fight_within } else { limits.undo_within }
}

spec fn is_automatic(history: History, order: Order) -> Bool {
  order.sender is :rule(_) and not is_human(history, order)
}

// Whether the order was a wall switch's, a named person's, or that of a rule which answered a press
// with no delay.
spec fn is_human(history: History, order: Order) -> Bool {
  match order.sender {
    :wall_switch | :person(_) => true
    :rule(id) => history.firings.get(Int(id)) is some(firing)
      and firing.run.spark is :logged(spark, _)
      and history.log.entries.get(Int(spark)) is some(entry)
      and entry.kind is :switch
      and entry.stamp.at == firing.stamp.at
    :unknown => false
  }
}

spec fn is_within(history: History, first: Order, second: Order, limit: Duration) -> Bool {
  given = history.log.entries.get(Int(second.entry)) else return false
  any since: Moment {
    is_start(history, first, since) and given.stamp.at - since <= limit
  }
}

// Whether the order was given then, or its device then changed to a state that fulfills it.
spec fn is_start(history: History, order: Order, at: Moment) -> Bool {
  history.log.entries.get(Int(order.entry))?.stamp.at == at or any change in history.changes {
    history.log.entries.get(Int(change.entry)) is some(report)
      and report.stamp.at == at
      and report.name == order.device
      and evidence.fulfills(history.home.manner_of(order.device), report.value, order.value)
      and not change.orders.is_empty()
  }
}

// What's kept for a device agrees with the first `count` changes.
spec fn is_standing(history: History, device: Str, standing: Standing, count: Int) -> Bool {
  order = history.orders.get(Int(standing.order)) else return false
  changes = history.changes
  0 <= count <= changes.size
    and order.device == device
    and began_at(history, standing.order, standing.start)
    and is_start(history, order, standing.since)
    and (every i in count..changes.size { order.entry <= changes[i].entry })
    and if standing.reached is some(state) {
      any last in 0..count {
        brings_to(history, order, changes[last], state)
          and every i in last + 1..count { not is_of(history, changes[i], device) }
      }
    }
}
