// The terms that the replay's proofs use.
part of replay

// All is as it should be after the log's first `count` lines.
spec fn Replay.is_in_step(self, count: Int) -> Bool {
  @hub.lines_read == count
    and @hub.sends_within == @limits.sends_within
    and @hub.is_in_step(@history.home, @history.log, @history.firings)
    and @is_sound(count)
}

// Time has passed up to the entry, which is the next to be read.
spec fn Replay.is_at(self, id: EntryId, entry: Entry) -> Bool {
  @is_in_step(Int(id))
    and identical(@history.log.entries.get(Int(id)), some(entry))
    and @hub.has_reached(entry.stamp.at)
}

// The orders, the changes and the devices agree with the log's first `count` lines.
spec fn Replay.is_sound(self, count: Int) -> Bool {
  (home, log) = (@history.home, @history.log)
  (every order in @history.orders {
    evidence.is_given(home, log, @limits, @history.firings, order)
  })
    and (every i in 0..@history.orders.size {
      every j in 0..i { @history.orders[j].entry <= @history.orders[i].entry }
    })
    and (every change in @history.changes {
      evidence.is_linked(home, log, @limits, @history.orders, change)
    })
    and evidence.has_every_change(log, count, @history.changes)
    and (every name: Text {
      identical(@devices.get(name)?.state, evidence.state_after(log, count, name))
    })
    and every name, device in @devices {
      is_kept(home, log, @limits, @history.orders, name, device)
    }
}

spec fn Replay.has_only_earlier_orders(self, count: Int) -> Bool {
  every order in @history.orders { Int(order.entry) < count }
}

// The device moves as the rules file says, and waits only for its own orders.
spec fn is_kept(
  home: Home,
  log: Log,
  limits: Limits,
  orders: [Order],
  name: Str,
  device: Device,
) -> Bool {
  within = home.profiles.get(name)?.reports_within else limits.reports_within
  identical(device.manner, home.manner_of(name))
    and (every request in device.open { is_for(log, orders, name, within, request) })
    and (every request in device.doubts { is_for(log, orders, name, within, request) })
    and every request: Request {
      if device.backlog.holds(request) { is_for(log, orders, name, within, request) }
    }
}

spec fn is_for(log: Log, orders: [Order], device: Str, within: Duration, request: Request) -> Bool {
  order = orders.get(Int(request.order)) else return false
  given = log.entries.get(Int(order.entry)) else return false
  order.device == device
    and identical(order.value, request.value)
    and request.deadline == given.stamp.at + within
}

// Whether one of the orders that were kept is by all the same authors as this one.
spec fn has_authors(history: History, kept: [OrderId], order: OrderId) -> Bool {
  any each in kept { history.authors(each) == history.authors(order) }
}
