// Works out a made-up home's orders and changes from its firings, by keeping every order in one
// list and searching that.
import ./blinds
import ./fulfilling_model as fulfilling
import ./history { History }
import ./homes { Trial }
import ./limits { Limits }
import ./log { Entry }
import ./manner { Position }
import ./stories
import ./value { Value }

data Told {
  line: Int,
  device: Text,
  value: Value,
  firings: List<Int> = [],  // Those that called for it, oldest first.
  from: Position? = none,
  deadline: Moment = Moment.epoch(),
  is_open: Bool = false,
  is_optional: Bool = false,  // It needs no answer.
  is_settling: Bool = false,
  doubts: List<Int> = [],  // The unanswered orders that were named when it began to settle.
  is_unanswered: Bool = false,
  seems_needless: Bool = false,
  lost_after: Moment? = none,
}

data Moved { line: Int, orders: List<Int>, lapsed: List<Int> }

data PlainHome {
  history: History,
  limits: Limits,
  told: List<Told> = [],
  moves: List<Moved> = [],
  answered: Map<Int, List<Int>> = Map(),  // All the orders that explain the change on each line.
}

fn PlainHome.entry(self, line: Int) -> Entry { @history.log.entries[line] }

fn PlainHome.state(self, device: Str, line: Int) -> Value? {
  @history.log.entries[..line].last_where(entry => {
    entry.kind is :state and entry.name == device and entry.value is not :unavailable
  })?.value
}

fn PlainHome.is_away(self, device: Str, line: Int) -> Bool {
  @history.log.entries[..line].last_where(
    entry => entry.kind is :state and entry.name == device
  )?.value == :unavailable
}

fn PlainHome.orders_where(self, device: Str, test: fn(Told) -> Bool) -> List<Int> {
  List.filled_by(@told.size, id => id).filter(id => @told[id].device == device and test(@told[id]))
}

fn PlainHome.open_orders(self, device: Str, line: Int) -> List<Int> {
  @orders_where(device, told => told.is_open and @entry(line).stamp.at <= told.deadline)
}

fn PlainHome.under_way(self, device: Str, line: Int) -> List<Int> {
  @open_orders(device, line).filter(id => not @told[id].is_optional and not @told[id].is_settling)
}

fn PlainHome.unanswered(self, device: Str, line: Int) -> List<Int> {
  @orders_where(device, told => {
    told.is_unanswered and not (told.lost_after is some(end) and end < @entry(line).stamp.at)
  })
}

fn PlainHome.target(self, device: Str, line: Int) -> Position? {
  latest = @under_way(device, line).last() else return fulfilling.reported(@state(device, line))
  fulfilling.ordered(@told[latest].value)
}

fn PlainHome.tell(edit self, take told: Told) {
  within = @history.home.profiles.get(told.device)?.reports_within else @limits.reports_within
  state = if @is_away(told.device, told.line) { none } else { @state(told.device, told.line) }
  is_news = not fulfilling.fulfills(@history.home, told.device, state, told.value)
  is_exact =
    fulfilling.exact_states(@history.home, told.device, told.value).any(each => each == state)
  told.from = fulfilling.reported(@state(told.device, told.line))
  for id in @under_way(told.device, told.line) {
    next = @told[id].value
    if not fulfilling.is_at(@history.home, told.device, told.from, next) {
      told.from = fulfilling.ordered(next)
    }
  }

  told.deadline = @entry(told.line).stamp.at + within
  told.is_unanswered = is_news or not @unanswered(told.device, told.line).is_empty()
  may_leave =
    @unanswered(told.device, told.line).last() is some(id) and @told[id].value != told.value
  told.is_open = not is_exact or may_leave or not @open_orders(told.device, told.line).is_empty()
  told.is_optional =
    not (is_news or is_exact or may_leave) and @under_way(told.device, told.line).is_empty()
  told.seems_needless = not told.is_unanswered
  @told.push(told)
}

fn PlainHome.read_command(edit self, line: Int) {
  command = @entry(line)
  var told = Told { line, device: command.name, value: command.value }
  for id, fired in @history.firings {
    actions = @history.home.rules[fired.run.rule].actions
    if command.person is none
        and fired.lines_read <= line
        and command.stamp.at - fired.stamp.at <= @limits.sends_within
        and actions.any(action => action.device == command.name and action.value == command.value)
        and not @told.any(each => each.device == command.name and each.firings.first() == id) {
      told.firings.push(id)
    }
  }

  @tell(told)
}

fn PlainHome.read_press(edit self, line: Int) {
  press = @entry(line)
  for wire in copy (@history.home.wires.get(press.name) else return) {
    if wire.press != press.value { continue }
    is_unknown = @is_away(wire.device, line) and @under_way(wire.device, line).is_empty()
    here = @target(wire.device, line)
    sides = [Value.word("on"), Value.word("off")]
    taken = sides.filter(side => fulfilling.is_at(@history.home, wire.device, here, side))
    target: Value? = if taken.size == 1 { taken[0] } else { here?.value }
    value = match (wire.effect, target) {
      (:sets(value), _) => value
      (:toggles, _) if is_unknown => continue
      (:toggles, some(:word("on"))) => Value.word("off")
      (:toggles, some(:word("off"))) => Value.word("on")
      else => continue
    }

    @tell(Told { line, device: wire.device, value })
  }
}

// Whether the report on that line fulfills the order.
fn PlainHome.fulfills(self, line: Int, id: Int) -> Bool {
  fulfilling.fulfills(@history.home, @told[id].device, @entry(line).value, @told[id].value)
}

fn PlainHome.is_exact(self, line: Int, id: Int) -> Bool {
  fulfilling.exact_states(@history.home, @told[id].device, @told[id].value).has(@entry(line).value)
}

fn PlainHome.carries_out(self, line: Int, id: Int) -> Bool {
  if @told[id].is_optional { @is_exact(line, id) } else { @fulfills(line, id) }
}

fn PlainHome.is_put_down_to(self, line: Int, id: Int) -> Bool {
  @carries_out(line, id) or @leads_to(line, id, @told[id].is_optional)
}

// Whether the report on that line is of a state that leads to the order's value, or, unless
// `value_only`, to any number that would fulfill it.
fn PlainHome.leads_to(self, line: Int, id: Int, value_only: Bool = false) -> Bool {
  (report, target) = (@entry(line), @told[id].value)
  manner = @history.home.manner_of(report.name)
  if manner.waypoints.has((report.value, target)) { return true }
  state = @state(report.name, line)
  (some(:number(from)), :number(here)) = (state, report.value) else return false
  var ends: List<Value> = [target]
  if not value_only and not fulfilling.fulfills(@history.home, report.name, state, target) {
    ends += List
      .filled_by(120, n => Value.number(F64(n - 10)))
      .filter(end => fulfilling.fulfills(@history.home, report.name, end, target))
  }

  manner.is_gradual and ends.any(end => end is :number(to) and min(from, to) < here < max(from, to))
}

// Those orders that come before `first`, and if that's done, it and its repeats.
fn PlainHome.finished(self, orders: [Int], first: Int, is_done: Bool) -> List<Int> {
  orders.filter(id => {
    id < first
      or (is_done and orders.all(other => {
        not first <= other <= id or @told[other].value == @told[first].value
      }))
  })
}

fn PlainHome.read_report(edit self, line: Int) {
  report = @entry(line)
  if report.value is :unavailable { return }
  for id in @open_orders(report.name, line) {
    if @told[id].is_settling and not @fulfills(line, id) { @told[id].is_open = false }
  }

  open = @open_orders(report.name, line)
  answered = open.filter(id => @is_put_down_to(line, id))
  before = @state(report.name, line)
  settling = answered.filter(id => @told[id].is_settling)
  doubts = settling.flat_map(id => copy @told[id].doubts).filter(id => @fulfills(line, id))
  arrivals = answered.filter(id => {
    is_new = not fulfilling.fulfills(@history.home, report.name, before, @told[id].value)
    not settling.has(id)
      and @carries_out(line, id)
      and settling.all(other => is_new or (@is_exact(line, id) and not @is_exact(line, other)))
  })

  fresh =
    answered.filter(id => not settling.has(id) and (settling.is_empty() or not arrivals.is_empty()))
  if (arrivals.first() else answered.first()) is some(first) {
    goes_on = @history.home.manner_of(report.name).is_gradual and not @is_exact(line, first)
    for id in @finished(open, first, arrivals.has(first) or (settling.has(first) and not goes_on)) {
      @told[id].is_open = id >= first and goes_on
      @told[id].is_settling = true
    }
  }

  if before == report.value { return }
  if fresh.first() is some(timely) { @recall(line, timely) }
  needless = @orders_where(report.name, told => told.seems_needless)
  is_late = answered.is_empty() and @unanswered(report.name, line).any(id => @fulfills(line, id))
  is_unasked = fresh.is_empty() and not is_late
  var lapsed = List<Int>()
  waiting = @unanswered(report.name, line)
  if is_late { lapsed = @answer_late(line) }
  is_unmoved = is_late and waiting == @unanswered(report.name, line)
  if not fresh.is_empty() { lapsed = @answer_in_time(line, fresh) }
  for id in fresh.filter(each => @told[each].is_settling) { @told[id].doubts = lapsed }
  recent = needless.filter(id => is_unasked and report.stamp.at <= @told[id].deadline)
  has_left = recent.any(id => not @fulfills(line, id))
  for id in needless.filter(_ => not is_unmoved) {
    @told[id].seems_needless = recent.has(id) and not has_left
    @told[id].lost_after = none
    @told[id].is_unanswered = recent.has(id) and has_left
  }

  if fresh.is_empty() and not answered.is_empty() {
    lapsed = @unanswered(report.name, line).filter(id => @fulfills(line, id) or @leads_to(line, id))
  }

  lapsed = Set.of(lapsed + doubts).keys().sorted()
  if before is none and answered.is_empty() { return }
  @answered[line] = answered
  @moves.push(Moved {
    line,
    orders: answered.filter(
      id => not answered.any(other => other < id and @is_same_author(other, id))
    ),
    lapsed: lapsed.filter(id => {
      not (answered + lapsed.filter(other => other > id)).any(other => @is_same_author(other, id))
    }),
  })
}

// An order that seemed needless is unanswered if the device may only now have got to it.
fn PlainHome.recall(edit self, line: Int, timely: Int) {
  needless = @orders_where(@entry(line).name, told => told.seems_needless)
  reached = needless.filter(id => @told[id].is_optional and @is_put_down_to(line, id)) + [timely]
  for id in needless.filter(each => reached.any(other => other <= each)) {
    @told[id].seems_needless = false
    @told[id].lost_after = none
    @told[id].is_unanswered = true
  }
}

fn PlainHome.answer_in_time(edit self, line: Int, answered: [Int]) -> List<Int> {
  report = @entry(line)
  waiting = @unanswered(report.name, line)
  named = waiting.filter(id => @fulfills(line, id) or @leads_to(line, id))
  ahead = waiting.filter(id => id >= answered[0] or named.any(other => other <= id))
  for id in waiting { @told[id].is_unanswered = ahead.has(id) }
  if answered.any(id => @fulfills(line, id)) {
    first = ahead.first() else return []
    for id in @finished(ahead, first, @fulfills(line, first)) {
      @told[id].is_unanswered = false
      @told[id].seems_needless = id > first
    }

    for id in named { @told[id].lost_after = @told[id].deadline }
  } else {
    for id in named.filter(each => @told[each].deadline < report.stamp.at) {
      @told[id].lost_after = answered.map(each => @told[each].deadline).max()
    }
  }

  named
}

fn PlainHome.answer_late(edit self, line: Int) -> List<Int> {
  report = @entry(line)
  waiting = @unanswered(report.name, line)
  asking = waiting.filter(id => @fulfills(line, id))
  is_drift = asking[0] != waiting[0]
    and fulfilling.fulfills(
      @history.home,
      report.name,
      @state(report.name, line),
      @told[asking[0]].value,
    )
    and not @is_exact(line, asking[0])
  finished: List<Int> = if is_drift { [] } else { @finished(waiting, asking[0], true) }
  for id in finished {
    @told[id].is_unanswered = false
    @told[id].seems_needless = id > asking[0]
  }

  asking.filter(id => {
    is_in_run = waiting.all(other => not asking[0] <= other <= id or asking.has(other))
    (is_in_run or waiting.last() == id) and @told[id].deadline < report.stamp.at
  })
}

fn PlainHome.is_same_author(self, a: Int, b: Int) -> Bool {
  @authors(@told[a]) == @authors(@told[b])
}

fn PlainHome.authors(self, told: Told) -> List<Text> {
  entry = @entry(told.line)
  if entry.kind is :switch { return [entry.name] }
  if told.firings.is_empty() { return [entry.person else "nobody"] }
  Set.of(told.firings.map(firing => @author(firing))).keys()
}

fn PlainHome.author(self, firing: Int) -> Text {
  run = @history.firings[firing].run
  rule = @history.home.rules[run.rule]
  if rule.wait is none
      and rule.triggers[run.trigger] is :event(event)
      and event.name is "rocker" | "remote" {
    return event.name
  }

  rule.name
}

fn modeled(history: History, limits: Limits) -> PlainHome {
  var home = PlainHome { history, limits }
  for line, entry in history.log.entries {
    match entry.kind {
      :command => home.read_command(line)
      :switch => home.read_press(line)
      :state => home.read_report(line)
      :sensor => {}
    }
  }

  home
}

fn check_orders(tried: Trial) {
  found = tried.history.orders.map(order => {
    firings = if order.sender is :rule(first) { [first] + order.also_fired } else { [] }
    (Int(order.entry), copy order.device, order.value, order.from, firings.map(id => Int(id)))
  })

  expect found == modeled(tried.history, tried.limits).told.map(told => {
    (told.line, copy told.device, told.value, told.from, told.firings)
  })
}

fn check_changes(tried: Trial) {
  found = tried.history.changes.map(change => Moved {
    line: Int(change.entry),
    orders: change.orders.map(id => Int(id)),
    lapsed: change.lapsed.map(id => Int(id)),
  })

  expect found == modeled(tried.history, tried.limits).moves
}

// A report is said to be on its way only if it fulfills none of the orders that explain it.
fn check_stories(tried: Trial) {
  home = modeled(tried.history, tried.limits)
  for change in tried.history.changes {
    line = Int(change.entry)
    answered = home.answered.get(line) else panic("the model has each change")
    fulfilled = answered.first_where(id => home.fulfills(line, id))
    told = home.told[(fulfilled else answered.first()) else continue]
    (given, report) = (home.entry(told.line), home.entry(line))
    taken = if told.value == report.value { "" } else { "taken as {told.value}, " }
    remark = if fulfilled is none {
      "on its way to {told.value}"
    } else {
      "{taken}{(report.stamp.at - given.stamp.at).seconds()}s after it was told to"
    }

    story = stories.tell(tried.history, change)
    expect story.any(step => step.ends_with("{told.device} {told.value} (line {given.line})"))
    expect story.any(step => step.ends_with("{report.value}, {remark} (line {report.line})"))
  }
}

test "a story shows the oldest order that its report fulfills, and speaks of that one" {
  seed = each(0..500)
  for tried in [homes.trial(seed), blinds.wayward_trial(seed), blinds.inexact_trial(seed)] {
    check_stories(tried)
  }
}

test "each command and press gives the orders that the model says" (seed: Int) {
  check_orders(homes.trial(seed))
}

test "each change is linked to the orders that the model says" (seed: Int) {
  check_changes(homes.trial(seed))
}

test "a blind that confirms in its own terms has the orders and changes that the model says" {
  tried = blinds.inexact_trial(each(0..3000))
  check_orders(tried)
  check_changes(tried)
}
