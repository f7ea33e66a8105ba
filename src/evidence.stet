// What the log has to show before anyone may be blamed. These definitions are only for the claims.
// They read just the rules and the log. All that they share with the replay is how the local time
// is worked out, how far apart two numbers are, and what counts as on the way to a state.
import ./distance
import ./firing { Firing, Run, Spark }
import ./history { Change, FiringId, History, Order, OrderId }
import ./limits { Limits }
import ./log { Entry, Log }
import ./manner { Manner, Position }
import ./rules { Condition, Event, Home, Rule }
import ./stamp { Stamp }
import ./value { Test, Value }

// The change is a device's report of a new state. Each order that's named for it was given to that
// device earlier, and that state fulfills it or is on the way to it. Those that explain it were in
// time.
pub spec fn is_linked(
  home: Home,
  log: Log,
  limits: Limits,
  orders: [Order],
  change: Change,
) -> Bool {
  report = log.entries.get(Int(change.entry)) else return false
  within = home.profiles.get(report.name)?.reports_within else limits.reports_within
  is_state_of(report, report.name)
    and identical(change.before, state_after(log, Int(change.entry), report.name))
    and change.before != report.value
    and (change.before is not none or not change.orders.is_empty())
    and (every id in change.lapsed { asks_for(home, log, orders, id, change) })
    and every id: OrderId {
      if change.orders.has(id) or change.fulfilled == id {
        asks_for(home, log, orders, id, change)
          and log.entries.get(Int(orders[Int(id)].entry)) is some(given)
          and report.stamp.at <= given.stamp.at + within
      }
    }
}

spec fn asks_for(home: Home, log: Log, orders: [Order], id: OrderId, change: Change) -> Bool {
  order = orders.get(Int(id)) else return false
  report = log.entries.get(Int(change.entry)) else return false
  manner = home.manner_of(report.name)
  order.entry < change.entry
    and order.device == report.name
    and (fulfills(manner, report.value, order.value)
      or manner.is_on_the_way(change.before, report.value, order.value))
}

// The state is the order's value, passes that value's test, or is near a number that's exact.
pub spec fn fulfills(manner: Manner, state: Value, order: Value) -> Bool {
  test = test_of(manner, order)
  state == order
    or (test is some(given) and firing.passes(given, state))
    or (manner.tolerance is some(limit)
      and state is :number(here)
      and ((order is :number(exact) and distance.is_within(here, exact, limit))
        or (test is some(:equals(:number(only))) and distance.is_within(here, only, limit))))
}

// So it is for an order's value, except that one confirmed as X never fulfills one confirmed as
// `not X`.
pub spec fn order_fulfills(manner: Manner, order: Value, other: Value) -> Bool {
  fulfills(manner, order, other) and match test_of(manner, other) {
    some(:differs(unwanted)) => test_of(manner, order) != Test.equals(unwanted)
    else => true
  }
}

pub spec fn is_at(manner: Manner, position: Position?, order: Value) -> Bool {
  position is some(here)
    and fulfills(manner, here.value, order)
    and (here.is_reported or order_fulfills(manner, here.value, order))
}

// The test in the device's `confirms` line for that value.
pub spec fn test_of(manner: Manner, order: Value) -> Test? {
  manner.confirmations.first_where(line => line.0 == order)?.1
}

// Each of the log's first `count` lines that gives a device another state is among the changes,
// once.
pub spec fn has_every_change(log: Log, count: Int, changes: [Change]) -> Bool {
  (every change in changes { Int(change.entry) < count })
    and (every i in 0..changes.size {
      every j in 0..i { changes[j].entry < changes[i].entry }
    })
    and every line in 0..count {
      if is_change(log, line) {
        any change in changes { Int(change.entry) == line }
      }
    }
}

// The orders and the changes are in the log's order, and a change comes after those that explain
// it.
pub spec fn is_in_order(history: History) -> Bool {
  (orders, changes) = (history.orders, history.changes)
  (every i in 0..orders.size {
    every j in 0..i { orders[j].entry <= orders[i].entry }
  })
    and (every i in 0..changes.size {
      every j in 0..i { changes[j].entry < changes[i].entry }
    })
    and every change in changes {
      every id in change.orders {
        orders.get(Int(id)) is some(order) and order.entry < change.entry
      }
    }
}

spec fn is_change(log: Log, line: Int) -> Bool {
  entry = log.entries.get(line) else return false
  is_state_of(entry, entry.name)
    and state_after(log, line, entry.name) is some(before)
    and before != entry.value
}

// The latest state that a device has reported in the log's first `count` lines.
pub spec fn state_after(log: Log, count: Int, device: Str) -> Value? {
  decreases count

  entry = log.entries.get(count - 1) else return none
  if is_state_of(entry, device) { entry.value } else { state_after(log, count - 1, device) }
}

spec fn is_state_of(entry: Entry, device: Str) -> Bool {
  entry.kind is :state and entry.name == device and entry.value is not :unavailable
}

// The log shows the order's sender giving it. A device's own report is never an order.
pub spec fn is_given(
  home: Home,
  log: Log,
  limits: Limits,
  firings: [Firing],
  order: Order,
) -> Bool {
  entry = log.entries.get(Int(order.entry)) else return false
  is_command =
    entry.kind is :command and entry.name == order.device and identical(entry.value, order.value)
  (every id in order.also_fired {
    order.sender is :rule(_)
      and calls_for(home, log, limits.sends_within, firings, id, Int(order.entry))
  })
    and match order.sender {
      :rule(id) => is_command
        and entry.person is none
        and calls_for(home, log, limits.sends_within, firings, id, Int(order.entry))
      :wall_switch => entry.kind is :switch and is_wired(home, entry, order)
      :person(name) => is_command and entry.person == name
      :unknown => is_command and entry.person is none
    }
}

// The firing came shortly before the command on that line, and its rule sets that device so.
pub spec fn calls_for(
  home: Home,
  log: Log,
  within: Duration,
  firings: [Firing],
  id: FiringId,
  line: Int,
) -> Bool {
  fired = firings.get(Int(id)) else return false
  rule = home.rules.get(Int(fired.run.rule)) else return false
  command = log.entries.get(line) else return false
  fired.lines_read <= line
    and command.stamp.at <= fired.stamp.at + within
    and any action in rule.actions {
      action.device == command.name and action.value == command.value
    }
}

spec fn is_wired(home: Home, press: Entry, order: Order) -> Bool {
  home.wires.get(press.name) is some(wires) and any wire in wires {
    wire.press == press.value and wire.device == order.device and match wire.effect {
      :sets(value) => identical(order.value, value)
      :toggles => order.value is :word("on" | "off")
    }
  }
}

// The rule was set off, nothing canceled it, its delays ran out, and its conditions held then.
pub spec fn is_justified(home: Home, log: Log, fired: Firing) -> Bool {
  rule = home.rules.get(Int(fired.run.rule)) else return false
  is_due(rule, log, fired.run, fired.lines_read, fired.stamp)
    and every condition in rule.conditions { held(condition, log, fired.lines_read, fired.stamp) }
}

// The rule's moment to fire is `stamp`, which comes after the log's first `count` lines.
pub spec fn is_due(rule: Rule, log: Log, run: Run, count: Int, stamp: Stamp) -> Bool {
  is_live(rule, log, run, count)
    and was_held(rule, log, run, count)
    and stamp.at == ready_at(rule, log, run) + (rule.wait else 0s)
    and if rule.wait is none {
      is_placed(rule, log, run, count, stamp)
    } else {
      is_between_lines(rule, log, count, stamp)
    }
}

// One of its triggers happened, and none of its `cancel when` lines has since.
pub spec fn is_live(rule: Rule, log: Log, run: Run, count: Int) -> Bool {
  is_set_off(rule, log, run, count) and every i in 0..count {
    if follows(log, i, run.spark) { not cancels(rule, log, i) }
  }
}

spec fn is_set_off(rule: Rule, log: Log, run: Run, count: Int) -> Bool {
  match (rule.triggers.get(run.trigger), run.spark) {
    (some(:event(event) | :held(event, _)), :logged(id, _)) => {
      Int(id) < count and is_event(event, log, Int(id))
    }
    (some(:daily(clock)), :clock(stamp)) => stamp.time_of_day() == clock
    else => false
  }
}

spec fn follows(log: Log, line: Int, spark: Spark) -> Bool {
  match spark {
    :logged(id, _) => Int(id) < line
    :clock(stamp) => log.entries.get(line) is some(entry) and stamp.at < entry.stamp.at
  }
}

pub spec fn cancels(rule: Rule, log: Log, line: Int) -> Bool {
  any canceler in rule.cancelers { is_event(canceler, log, line) }
}

// If the trigger has a `for`, no line broke its spell before that had run out.
pub spec fn was_held(rule: Rule, log: Log, run: Run, count: Int) -> Bool {
  rule.triggers.get(run.trigger) is not some(:held(_, _)) or any end in 0..=count {
    is_unbroken(rule, log, run, end) and comes_before(rule, ready_at(rule, log, run), log, end)
  }
}

pub spec fn is_unbroken(rule: Rule, log: Log, run: Run, count: Int) -> Bool {
  some(:held(event, _)) = rule.triggers.get(run.trigger) else return false
  every i in 0..count {
    if follows(log, i, run.spark) { not breaks(event, log, i) }
  }
}

pub spec fn breaks(event: Event, log: Log, line: Int) -> Bool {
  entry = log.entries.get(line) else return false
  is_about(entry, event.name) and match event.test {
    some(test) => not firing.passes(test, entry.value)
    none => entry.value is :unavailable
  }
}

// When the trigger was complete, after any `for` and before any `wait`.
pub spec fn ready_at(rule: Rule, log: Log, run: Run) -> Moment {
  start = match run.spark {
    :logged(id, _) => log.entries.get(Int(id))?.stamp.at else Moment.epoch()
    :clock(stamp) => stamp.at
  }

  if rule.triggers.get(run.trigger) is some(:held(_, hold)) { start + hold } else { start }
}

// A plain trigger is complete straight after its line, and the others when time has passed.
pub spec fn is_placed(rule: Rule, log: Log, run: Run, count: Int, stamp: Stamp) -> Bool {
  if rule.triggers.get(run.trigger) is some(:event(_)) and run.spark is :logged(id, _) {
    count == Int(id) + 1 and log.entries.get(Int(id))?.stamp == stamp
  } else {
    is_between_lines(rule, log, count, stamp)
  }
}

// The home's clocks follow the UTC offset of the next line.
pub spec fn is_between_lines(rule: Rule, log: Log, count: Int, stamp: Stamp) -> Bool {
  comes_after(stamp.at, log, count)
    and comes_before(rule, stamp.at, log, count)
    and log.entries.get(count)?.stamp.offset == stamp.offset
}

// None of the log's first `count` lines is later than that.
pub spec fn comes_after(at: Moment, log: Log, count: Int) -> Bool {
  count == 0 or (log.entries.get(count - 1) is some(last) and last.stamp.at <= at)
}

// Of the lines in the same instant, only a command for a device that the rule sets shows that its
// timer has ended.
pub spec fn comes_before(rule: Rule, at: Moment, log: Log, line: Int) -> Bool {
  next = log.entries.get(line) else return false
  at < next.stamp.at
    or (at == next.stamp.at
      and next.kind is :command
      and any action in rule.actions { action.device == next.name })
}

pub spec fn held(condition: Condition, log: Log, count: Int, stamp: Stamp) -> Bool {
  match condition {
    :reading(name, test) => firing.passes(test, value_after(log, count, name))
    :hours(start, end) => firing.is_in_hours(stamp, start, end)
    :days(days) => any day in days { day == stamp.weekday() }
  }
}

// A press is an event every time, and a reading only if the one before it was otherwise.
pub spec fn is_event(event: Event, log: Log, line: Int) -> Bool {
  entry = log.entries.get(line) else return false
  before = if entry.kind is :switch { none } else { value_after(log, line, entry.name) }
  is_about(entry, event.name) and match event.test {
    some(test) => firing.passes(test, entry.value) and not firing.passes(test, before)
    none => entry.value is not :unavailable and before != entry.value
  }
}

// The latest that the log's first `count` lines say about a name.
pub spec fn value_after(log: Log, count: Int, name: Str) -> Value? {
  decreases count

  entry = log.entries.get(count - 1) else return none
  if is_about(entry, name) { entry.value } else { value_after(log, count - 1, name) }
}

// A command only asks for a state.
spec fn is_about(entry: Entry, name: Str) -> Bool {
  entry.kind is not :command and entry.name == name
}
