// The terms that the reversals' claims and proofs use.
part of reversals

// Two orders for one device, of which the later takes it away from where the earlier was taking it.
spec fn is_reversal(history: History, limits: Limits, found: Reversal) -> Bool {
  first = history.orders.get(Int(found.earlier)) else return false
  second = history.orders.get(Int(found.later)) else return false
  manner = history.home.manner_of(first.device)
  found.earlier < found.later
    and first.device == second.device
    and (second.from is some(here)
      and (evidence.is_at(manner, here, first.value)
        or is_still_at(history, first, here.value, second))
      and not evidence.is_at(manner, here, second.value))
    and not evidence.order_fulfills(manner, second.value, first.value)
    and not evidence.order_fulfills(manner, first.value, second.value)
    and (any start: Value? {
      began_at(history, found.earlier, start) and not agrees(manner, start, first, second)
    })
    and is_of_kind(history, found.kind, found.earlier, found.later)
    and (is_in_window(history, first, second, window_for(found.kind, limits))
      or (is_human(history, first) and is_human(history, second)))  // Two rules, over one press.
}

// Whether the order gave its device a new target in place of that state, or a change from that
// state was put down to it.
spec fn began_at(history: History, id: OrderId, start: Value?) -> Bool {
  order = history.orders.get(Int(id)) else return false
  manner = history.home.manner_of(order.device)
  is_new = not evidence.is_at(manner, order.from, order.value)
  (is_new and identical(order.from?.value, start)) or any change in history.changes {
    change.orders.first() == id and identical(change.before, start)
  }
}

// Whether the second order asks for the first one's level, or for one that's further the same way
// than either that or the state that the device had got to.
spec fn agrees(manner: Manner, start: Value?, first: Order, second: Order) -> Bool {
  (target, here) = (level(manner, first.value), level(manner, second.from?.value))
  next = level(manner, second.value) else return false
  target == next
    or (level(manner, start) is some(origin) and match (target, here) {
      (some(goal), some(at)) => (origin < goal and (goal < next or at < next))
        or (origin > goal and (goal > next or at > next))
      (some(at), none) | (none, some(at)) => origin < at < next or origin > at > next
      (none, none) => false
    })
}

spec fn level(manner: Manner, state: Value?) -> F64? {
  value = try state
  match (value, evidence.test_of(manner, value)) {
    (:number(amount), _) | (:word(_), some(:equals(:number(amount)))) => amount
    (:word("closed" | "off"), _) => 0.0
    (:word("open"), _) => 100.0
    else => none
  }
}

// Whether the device changed to that state between the two orders, and hasn't changed since.
spec fn is_still_at(history: History, first: Order, state: Value, second: Order) -> Bool {
  any change in history.changes {
    brings_to(history, first, change, state)
      and change.entry < second.entry
      and every other in history.changes {
        not (change.entry < other.entry < second.entry and is_of(history, other, first.device))
      }
  }
}

// Whether the change follows the order, and takes its device to that state on an order for the same
// target.
spec fn brings_to(history: History, order: Order, change: Change, state: Value) -> Bool {
  report = history.log.entries.get(Int(change.entry)) else return false
  order.entry <= change.entry
    and report.name == order.device
    and (report.value == state or identical(report.value, state))  // A Value could be NaN.
    and any id in change.orders { history.orders.get(Int(id))?.value == order.value }
}

spec fn is_of(history: History, change: Change, device: Str) -> Bool {
  history.log.entries.get(Int(change.entry))?.name == device
}

// Whether the two orders' senders are those that this kind of reversal needs.
spec fn is_of_kind(history: History, kind: Kind, earlier: OrderId, later: OrderId) -> Bool {
  first = history.orders.get(Int(earlier)) else return false
  second = history.orders.get(Int(later)) else return false
  match kind {
    :undo => is_automatic(history, first) and is_human(history, second)
    :override => is_human(history, first)
      and is_automatic(history, second)
      and not has_started(history, first, second)
    :fight => first.sender is :rule(_)
      and second.sender is :rule(_)
      and is_human(history, first) == is_human(history, second)
  }
}

// Whether the resident's order came from one of the presses behind the timer that sent the other.
spec fn has_started(history: History, by_hand: Order, timed: Order) -> Bool {
  :rule(id) = timed.sender else return false
  history.firings.get(Int(id)) is some(timer) and any press in timer.run.starting_presses {
    match by_hand.sender {
      :rule(relay) => history.firings.get(Int(relay))?.run.spark.entry() == press
      else => by_hand.entry == press
    } and history.log.entries.get(Int(press))?.kind == :switch
  }
}

spec fn window_for(kind: Kind, limits: Limits) -> Duration {
  if kind is :fight { limits.fight_within } else { limits.undo_within }
}

spec fn is_automatic(history: History, order: Order) -> Bool {
  order.sender is :rule(_) and not is_human(history, order)
}

// Whether the order was a wall switch's, a named person's, or that of a rule which answered a press
// with no delay.
spec fn is_human(history: History, order: Order) -> Bool {
  match order.sender {
    :wall_switch | :person(_) => true
    :rule(id) => history.firings.get(Int(id)) is some(firing)
      and firing.run.spark is :logged(spark, _)
      and history.log.entries.get(Int(spark)) is some(entry)
      and entry.kind is :switch
      and entry.stamp.at == firing.stamp.at
    :unknown => false
  }
}

// Whether the second order came within the limit of a moment that the first can be timed from.
spec fn is_in_window(history: History, first: Order, second: Order, limit: Duration) -> Bool {
  given = history.log.entries.get(Int(second.entry)) else return false
  any since: Moment {
    is_start(history, first, since) and given.stamp.at - since <= limit
  }
}

// Whether the order was given then, or its device then changed to a state that fulfills it.
spec fn is_start(history: History, order: Order, at: Moment) -> Bool {
  history.log.entries.get(Int(order.entry))?.stamp.at == at or any change in history.changes {
    history.log.entries.get(Int(change.entry)) is some(report)
      and report.stamp.at == at
      and report.name == order.device
      and evidence.fulfills(history.home.manner_of(order.device), report.value, order.value)
      and not change.orders.is_empty()
  }
}

// What's kept for a device agrees with the first `count` changes.
spec fn is_standing(history: History, device: Str, standing: Standing, count: Int) -> Bool {
  order = history.orders.get(Int(standing.order)) else return false
  changes = history.changes
  0 <= count <= changes.size
    and order.device == device
    and began_at(history, standing.order, standing.start)
    and is_start(history, order, standing.since)
    and (every i in count..changes.size { order.entry <= changes[i].entry })
    and if standing.reached is some(state) {
      any last in 0..count {
        brings_to(history, order, changes[last], state)
          and every i in last + 1..count { not is_of(history, changes[i], device) }
      }
    }
}
