// Works out a made-up home's orders and changes from its firings, by keeping every order in one
// list and searching that.
import ./history { History }
import ./homes { Trial }
import ./limits { Limits }
import ./log { Entry }
import ./value { Value }

data Told {
  line: Int,
  device: Text,
  value: Value,
  firings: List<Int> = [],  // Those that called for it, oldest first.
  from: Value? = none,
  deadline: Moment = Moment.epoch(),
  is_open: Bool = false,
  is_unanswered: Bool = false,
  seems_needless: Bool = false,
  lost_after: Moment? = none,
}

data Moved { line: Int, orders: List<Int>, lapsed: List<Int> }

data PlainHome { history: History, limits: Limits, told: List<Told> = [], moves: List<Moved> = [] }

fn PlainHome.entry(self, line: Int) -> Entry { @history.log.entries[line] }

fn PlainHome.state(self, device: Str, line: Int) -> Value? {
  @history.log.entries[..line].last_where(entry => {
    entry.kind is :state and entry.name == device and entry.value is not :unavailable
  })?.value
}

fn PlainHome.is_away(self, device: Str, line: Int) -> Bool {
  @history.log.entries[..line].last_where(
    entry => entry.kind is :state and entry.name == device
  )?.value == :unavailable
}

fn PlainHome.orders_where(self, device: Str, test: fn(Told) -> Bool) -> List<Int> {
  List.filled_by(@told.size, id => id).filter(id => @told[id].device == device and test(@told[id]))
}

fn PlainHome.open_orders(self, device: Str, line: Int) -> List<Int> {
  @orders_where(device, told => told.is_open and @entry(line).stamp.at <= told.deadline)
}

fn PlainHome.unanswered(self, device: Str, line: Int) -> List<Int> {
  @orders_where(device, told => {
    told.is_unanswered and not (told.lost_after is some(end) and end < @entry(line).stamp.at)
  })
}

fn PlainHome.target(self, device: Str, line: Int) -> Value? {
  latest = @open_orders(device, line).last() else return @state(device, line)
  @told[latest].value
}

fn PlainHome.tell(edit self, take told: Told) {
  within = @history.home.profiles.get(told.device)?.reports_within else @limits.reports_within
  is_news = @state(told.device, told.line) != told.value or @is_away(told.device, told.line)
  told.from = @target(told.device, told.line)
  told.deadline = @entry(told.line).stamp.at + within
  told.is_unanswered = is_news or not @unanswered(told.device, told.line).is_empty()
  may_leave =
    @unanswered(told.device, told.line).last() is some(id) and @told[id].value != told.value
  told.is_open = is_news or may_leave or not @open_orders(told.device, told.line).is_empty()
  told.seems_needless = not told.is_unanswered
  @told.push(told)
}

fn PlainHome.read_command(edit self, line: Int) {
  command = @entry(line)
  var told = Told { line, device: command.name, value: command.value }
  for id, fired in @history.firings {
    actions = @history.home.rules[fired.run.rule].actions
    if command.person is none
        and fired.lines_read <= line
        and command.stamp.at - fired.stamp.at <= @limits.sends_within
        and actions.any(action => action.device == command.name and action.value == command.value)
        and not @told.any(each => each.device == command.name and each.firings.first() == id) {
      told.firings.push(id)
    }
  }

  @tell(told)
}

fn PlainHome.read_press(edit self, line: Int) {
  press = @entry(line)
  for wire in copy (@history.home.wires.get(press.name) else return) {
    if wire.press != press.value { continue }
    is_unknown = @is_away(wire.device, line) and @open_orders(wire.device, line).is_empty()
    value = match (wire.effect, @target(wire.device, line)) {
      (:sets(value), _) => value
      (:toggles, _) if is_unknown => continue
      (:toggles, some(:word("on"))) => Value.word("off")
      (:toggles, some(:word("off"))) => Value.word("on")
      else => continue
    }

    @tell(Told { line, device: wire.device, value })
  }
}

// Whether the report on that line fulfills the order.
fn PlainHome.fulfills(self, line: Int, id: Int) -> Bool {
  homes.fulfills(@history.home, @told[id].device, @entry(line).value, @told[id].value)
}

// Whether the report on that line fulfills the order, or is of a state that leads to it.
fn PlainHome.leads_to(self, line: Int, id: Int) -> Bool {
  (report, target) = (@entry(line), @told[id].value)
  manner = @history.home.manner_of(report.name)
  if @fulfills(line, id) or manner.waypoints.has((report.value, target)) { return true }
  (some(:number(from)), :number(here), :number(to)) =
    (@state(report.name, line), report.value, target) else return false
  manner.is_gradual and min(from, to) < here < max(from, to)
}

// Those orders that come before `first`, and if the report fulfills that, it and its repeats.
fn PlainHome.finished(self, orders: [Int], first: Int, line: Int) -> List<Int> {
  orders.filter(id => {
    id < first
      or (@fulfills(line, first) and orders.all(other => {
        not first <= other <= id or @told[other].value == @told[first].value
      }))
  })
}

fn PlainHome.read_report(edit self, line: Int) {
  report = @entry(line)
  if report.value is :unavailable { return }
  open = @open_orders(report.name, line)
  answered = open.filter(id => @leads_to(line, id))
  if (open.first_where(id => @fulfills(line, id)) else answered.first()) is some(first) {
    for id in @finished(open, first, line) { @told[id].is_open = false }
  }

  before = @state(report.name, line)
  if before == report.value { return }
  needless = @orders_where(report.name, told => told.seems_needless)
  is_unasked =
    answered.is_empty() and @unanswered(report.name, line).all(id => not @fulfills(line, id))
  lapsed = if answered.is_empty() { @answer_late(line) } else { @answer_in_time(line, answered) }
  recent = needless.filter(id => is_unasked and report.stamp.at <= @told[id].deadline)
  has_left = recent.any(id => not @fulfills(line, id))
  for id in needless {
    @told[id].seems_needless = recent.has(id) and not has_left
    @told[id].lost_after = none
    @told[id].is_unanswered = recent.has(id) and has_left
  }

  if before is none and answered.is_empty() { return }
  @moves.push(Moved {
    line,
    orders: answered.filter(
      id => not answered.any(other => other < id and @is_same_author(other, id))
    ),
    lapsed: lapsed.filter(id => {
      not (answered + lapsed.filter(other => other > id)).any(other => @is_same_author(other, id))
    }),
  })
}

fn PlainHome.answer_in_time(edit self, line: Int, answered: [Int]) -> List<Int> {
  report = @entry(line)
  waiting = @unanswered(report.name, line)
  named = waiting.filter(id => @leads_to(line, id))
  for id in waiting.filter(each => each < named[0]) { @told[id].is_unanswered = false }
  if answered.any(id => @fulfills(line, id)) {
    for id in @finished(waiting, named[0], line) {
      @told[id].is_unanswered = false
      @told[id].seems_needless = id > named[0]
    }

    for id in named { @told[id].lost_after = @told[id].deadline }
  } else {
    for id in named.filter(each => @told[each].deadline < report.stamp.at) {
      @told[id].lost_after = answered.map(each => @told[each].deadline).max()
    }
  }

  named
}

fn PlainHome.answer_late(edit self, line: Int) -> List<Int> {
  report = @entry(line)
  waiting = @unanswered(report.name, line)
  asking = waiting.filter(id => @fulfills(line, id))
  finished = @finished(waiting, asking.first() else return [], line)
  for id in finished {
    @told[id].is_unanswered = false
    @told[id].seems_needless = id > asking[0]
  }

  asking.filter(id => {
    is_in_run = waiting.all(other => not asking[0] <= other <= id or asking.has(other))
    (is_in_run or waiting.last() == id) and @told[id].deadline < report.stamp.at
  })
}

fn PlainHome.is_same_author(self, a: Int, b: Int) -> Bool {
  @authors(@told[a]) == @authors(@told[b])
}

fn PlainHome.authors(self, told: Told) -> List<Text> {
  entry = @entry(told.line)
  if entry.kind is :switch { return [entry.name] }
  if told.firings.is_empty() { return [entry.person else "nobody"] }
  Set.of(told.firings.map(firing => @author(firing))).keys()
}

fn PlainHome.author(self, firing: Int) -> Text {
  run = @history.firings[firing].run
  rule = @history.home.rules[run.rule]
  if rule.wait is none
      and rule.triggers[run.trigger] is :event(event)
      and event.name is "rocker" | "remote" {
    return event.name
  }

  rule.name
}

fn modeled(history: History, limits: Limits) -> PlainHome {
  var home = PlainHome { history, limits }
  for line, entry in history.log.entries {
    match entry.kind {
      :command => home.read_command(line)
      :switch => home.read_press(line)
      :state => home.read_report(line)
      :sensor => {}
    }
  }

  home
}

fn check_orders(tried: Trial) {
  found = tried.history.orders.map(order => {
    firings = if order.sender is :rule(first) { [first] + order.also_fired } else { [] }
    (Int(order.entry), copy order.device, order.value, order.from, firings.map(id => Int(id)))
  })

  expect found == modeled(tried.history, tried.limits).told.map(told => {
    (told.line, copy told.device, told.value, told.from, told.firings)
  })
}

fn check_changes(tried: Trial) {
  found = tried.history.changes.map(change => Moved {
    line: Int(change.entry),
    orders: change.orders.map(id => Int(id)),
    lapsed: change.lapsed.map(id => Int(id)),
  })

  expect found == modeled(tried.history, tried.limits).moves
}

test "each command and press gives the orders that the model says" (seed: Int) {
  check_orders(homes.trial(seed))
}

test "each change is linked to the orders that the model says" (seed: Int) {
  check_changes(homes.trial(seed))
}

test "so it is for a blind that confirms its orders in its own terms" {
  tried = homes.inexact_trial(each(0..3000))
  check_orders(tried)
  check_changes(tried)
}
