// Goes through a log in order, and links each change to what caused it.
import ./device { Device, Request }
import ./history { Author, Change, History, Order, OrderId, Sender }
import ./hub { Hub }
import ./influence
import ./limits { Limits }
import ./log { Entry, EntryId, Log }
import ./rules { Home, Travel }
import ./value { Value }

type Replay {
  history: History,
  limits: Limits,
  hub: Hub,
  devices: Map<Text, Device>,
  awaited: Map<Text, OrderId> = Map(),
}

pub fn replay(take home: Home, take log: Log, limits: Limits) -> History {
  hub = Hub.new(home, limits.sends_within)
  devices = Map.of(home.profiles.entry_list(), each => (each.key, Device.new(each.value.travel)))
  var state = Replay { history: History { home, log }, limits, hub, devices }
  for index in 0..state.history.log.entries.size {
    id = EntryId.at(state.history.log.entries, index)
    entry = state.history.entry(id)
    state.read_entry(id, entry)
  }

  state.history.affected = influence.link(state.history)
  take state.history
}

fn Replay.device(edit self, name: Str) -> edit Device {
  @devices.get_or_insert_by(name, () => Device.new(Travel {}))
}

fn Replay.read_entry(edit self, id: EntryId, entry: Entry) {
  @hub.advance_to(edit @history, entry)
  match entry.kind {
    :command => return @read_command(id, entry)
    :state => @read_report(id, entry)
    :switch => @read_press(id, entry)
    :sensor => {}
  }

  @hub.observe(edit @history, id, entry)
}

fn Replay.read_command(edit self, id: EntryId, entry: Entry) {
  var order = Order { entry: id, device: entry.name, value: entry.value, sender: :unknown }
  if entry.person is some(name) {
    order.sender = :person(name)
  } else {
    firings = @hub.account_for(entry)
    if firings.first() is some(oldest) {
      order.sender = :rule(oldest)
      order.also_fired = firings[1..]
    } else {
      @history.alibis[id] = @hub.alibis(entry)
    }
  }

  @give(order)
}

fn Replay.read_press(edit self, id: EntryId, entry: Entry) {
  wires = @history.home.wires.get(entry.name) else return
  for wire in wires.filter(each => each.press == entry.value) {
    value = match wire.effect {
      :sets(value) => value
      :toggles => @toggled(wire.device, entry.stamp.at) else continue
    }

    @give(Order { entry: id, device: wire.device, value, sender: :wall_switch })
  }
}

// Returns none unless the device is known to be on or off.
fn Replay.toggled(self, device: Str, now: Moment) -> Value? {
  match try (try @devices.get(device)).heading_for(now) {
    :word("on") => Value.word("off")
    :word("off") => Value.word("on")
    else => none
  }
}

fn Replay.give(edit self, take order: Order) {
  now = @history.entry(order.entry).stamp.at
  order.from = @device(order.device).heading_for(now)
  @history.orders.push(order)
  id = OrderId.at(@history.orders, @history.orders.size - 1)
  reports_within =
    @history.home.profiles.get(order.device)?.reports_within else @limits.reports_within
  request = Request { order: id, value: order.value, deadline: now + reports_within }
  if @device(order.device).receive(request, now) { @awaited[order.device] = id }
}

fn Replay.read_report(edit self, id: EntryId, entry: Entry) {
  // A device that drops off the network hasn't moved.
  if entry.value is :unavailable { return }
  edit device = @device(entry.name)
  before = copy device.state
  orders = first_of_each_author(@history, device.report(entry.value, entry.stamp.at))
  awaited = @stop_awaiting(entry)

  // A first report that nobody asked for only says how things stood.
  if before == entry.value or (before is none and orders.is_empty()) { return }
  if orders.is_empty() { @history.alibis[id] = @hub.alibis(entry) }
  lapsed = if orders.is_empty() { awaited } else { none }
  @history.changes.push(Change { entry: id, before, orders, lapsed })
}

// Returns the device's latest order, if this is the first report of the state that it asked for.
fn Replay.stop_awaiting(edit self, report: Entry) -> OrderId? {
  order = try @awaited.get(report.name)
  if @history.orders[order].value == report.value {
    @awaited.swap_remove(report.name)
  } else {
    none
  }
}

fn first_of_each_author(history: History, orders: [OrderId]) -> List<OrderId> {
  // A resident isn't named alone for a report that could confirm somebody else's command.
  claim every order in orders {
    any kept in result { history.author(kept) == history.author(order) }
  }

  claim every kept in result { orders.has(kept) }

  var authors = Set<Author>(), firsts = List<OrderId>()
  for order in orders {
    invariant every author in authors {
      any kept in firsts { history.author(kept) == author }
    }

    if authors.add(history.author(order)) { firsts.push(order) }
  }

  firsts
}
