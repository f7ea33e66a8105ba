// Goes through a log in order, and links each change to what caused it.
part proofs/replay

import ./device { Answer, Device }
import ./evidence
import ./history { Author, Change, History, Order, OrderId, Sender }
import ./hub { Hub }
import ./influence
import ./limits { Limits }
import ./log { Entry, EntryId, Log }
import ./request { Request }
import ./rules { Home }
import ./value { Value }

type Replay {
  history: History,
  limits: Limits,
  hub: Hub,
  devices: Map<Text, Device> = Map(),
  senders: Map<List<Author>, Int> = Map(),  // Numbers each list of an order's authors.
}

pub fn replay(take home: Home, take log: Log, limits: Limits) -> History {
  claim identical(result.home, old home) and identical(result.log, old log)

  // A change names orders, and an order names firings. The log bears out each of those links.
  claim every fired in result.firings { evidence.is_justified(result.home, result.log, fired) }
  claim every order in result.orders {
    evidence.is_given(result.home, result.log, limits, result.firings, order)
  }

  claim every change in result.changes {
    evidence.is_linked(result.home, result.log, limits, result.orders, change)
  }

  // No change is lost or repeated.
  claim evidence.has_every_change(result.log, result.log.entries.size, result.changes)
  claim evidence.is_in_order(result)

  hub = Hub.new(home, limits.sends_within)
  var state = Replay { history: History { home, log }, limits, hub }
  for index in 0..state.history.log.entries.size {
    // proofs/replay.stet says what holds between any two lines.
    invariant state.is_in_step(index) and state.has_only_earlier_orders(index)

    id = EntryId.at(state.history.log.entries, index)
    entry = state.history.entry(id)
    state.read_entry(id, entry)
  }

  state.history.affected = influence.link(state.history)
  take state.history
}

fn Replay.device(edit self, name: Str) -> edit Device {
  @devices.get_or_insert_by(name, () => Device.new(@history.home.manner_of(name)))
}

fn Replay.read_entry(edit self, id: EntryId, entry: Entry) {
  proved require @is_in_step(Int(id)) and identical(@history.log.entries.get(Int(id)), some(entry))
  proved require @has_only_earlier_orders(Int(id))
  claim @is_in_step(Int(id) + 1) and @has_only_earlier_orders(Int(id) + 1)

  @hub.advance_to(edit @history, entry)
  match entry.kind {
    :command => @read_command(id, entry)
    :state => @read_report(id, entry)
    :switch => @read_press(id, entry)
    :sensor => {}
  }

  @hub.observe(edit @history, id, entry)
}

fn Replay.read_command(edit self, id: EntryId, entry: Entry) {
  proved require @is_at(id, entry) and @has_only_earlier_orders(Int(id)) and entry.kind is :command
  claim @is_at(id, entry) and @has_only_earlier_orders(Int(id) + 1)

  var order = Order { entry: id, device: entry.name, value: entry.value, sender: :unknown }
  if entry.person is some(name) {
    order.sender = :person(name)
  } else {
    firings = @hub.account_for(@history, entry)
    if firings.first() is some(oldest) {
      order.sender = :rule(oldest)
      order.also_fired = firings[1..]
    } else {
      @history.alibis[id] = @hub.alibis(@history.home, entry)
    }
  }

  @give(order)
}

fn Replay.read_press(edit self, id: EntryId, entry: Entry) {
  proved require @is_at(id, entry) and @has_only_earlier_orders(Int(id)) and entry.kind is :switch
  claim @is_at(id, entry) and @has_only_earlier_orders(Int(id) + 1)

  wires = @history.home.wires.get(entry.name) else return
  for wire in wires.filter(each => each.press == entry.value) {
    invariant @is_at(id, entry) and @has_only_earlier_orders(Int(id) + 1)

    value = match wire.effect {
      :sets(value) => value
      :toggles => @devices.get(wire.device)?.toggled(entry.stamp.at) else continue
    }

    @give(Order { entry: id, device: wire.device, value, sender: :wall_switch })
  }
}

fn Replay.give(edit self, take order: Order) {
  proved require @is_sound(Int(order.entry)) and @has_only_earlier_orders(Int(order.entry) + 1)
  proved require evidence.is_given(@history.home, @history.log, @limits, @history.firings, order)
  claim @is_sound(Int(old order.entry))
  claim every count: Int {
    if (old self).has_only_earlier_orders(count) and Int(old order.entry) < count {
      @has_only_earlier_orders(count)
    }
  }

  now = @history.entry(order.entry).stamp.at
  order.from = @device(order.device).heading_for(now)
  @history.orders.push(order)
  id = OrderId.at(@history.orders, @history.orders.size - 1)
  reports_within =
    @history.home.profiles.get(order.device)?.reports_within else @limits.reports_within
  next = @senders.size
  sender = copy @senders.get_or_insert(@history.authors(id), next)
  request = Request { order: id, sender, value: order.value, deadline: now + reports_within }
  @device(order.device).receive(request, now)
}

fn Replay.read_report(edit self, id: EntryId, entry: Entry) {
  proved require @is_sound(Int(id)) and @has_only_earlier_orders(Int(id))
  proved require identical(@history.log.entries.get(Int(id)), some(entry)) and entry.kind is :state
  claim @is_sound(Int(id) + 1)

  edit device = @device(entry.name)
  if entry.value is :unavailable {
    device.drop_off()  // That isn't a change.
    return
  }

  before = copy device.state
  answer = device.report(entry.value, entry.stamp.at)

  // A first report that nobody asked for only says how things stood.
  if before == entry.value or (before is none and answer.orders.is_empty()) { return }
  if answer.orders.is_empty() { @history.alibis[id] = @hub.alibis(@history.home, entry) }
  @history.changes.push(change_of(@history, id, before, answer))
}

fn change_of(history: History, entry: EntryId, before: Value?, answer: Answer) -> Change {
  // A resident isn't named alone for a report that could confirm somebody else's command.
  claim every order in answer.orders { has_authors(history, result.orders, order) }
  claim every order in answer.unanswered {
    has_authors(history, result.orders, order) or has_authors(history, result.lapsed, order)
  }

  claim result.entry == entry and identical(result.before, before)
  claim result.fulfilled == answer.fulfilled
  claim every kept in result.orders { answer.orders.has(kept) }
  claim every kept in result.lapsed { answer.unanswered.has(kept) }

  orders = first_by_same_authors(history, answer.orders)
  named = orders.map(order => history.authors(order))
  others = answer.unanswered.filter(order => not named.has(history.authors(order)))
  lapsed = first_by_same_authors(history, others.reversed()).reversed()
  Change { entry, before, orders, fulfilled: answer.fulfilled, lapsed }
}

fn first_by_same_authors(history: History, orders: [OrderId]) -> List<OrderId> {
  claim every order in orders { has_authors(history, result, order) }
  claim every kept in result { orders.has(kept) }

  var seen = Set<List<Author>>(), firsts = List<OrderId>()
  for order in orders {
    invariant every authors in seen {
      any kept in firsts { history.authors(kept) == authors }
    }

    if seen.add(history.authors(order)) { firsts.push(order) }
  }

  firsts
}
