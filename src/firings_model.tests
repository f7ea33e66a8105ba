// A plain hub, which goes through a made-up home's log a second at a time. The proofs say that no
// rule fires without cause, and this shows that none fails to.
import ./history { History }
import ./homes { Trial }
import ./log { Entry }
import ./replay
import ./rules { Condition, Event, Rule }
import ./value { Test, Value }

// A rule that has been set off, by a line or else by the clock.
data Start {
  rule: Int,
  trigger: Int,
  line: Int?,
  restarted: List<Start> = [],  // The earlier ones whose countdowns it took over.
}

fn Start.lines(self) -> List<Int> {
  @restarted.flat_map(earlier => earlier.lines()) + [@line].filter_map(line => line)
}

data Countdown { start: Start, is_holding: Bool, ends: Moment }

data PlainHub {
  rules: List<Rule>,
  now: Moment,
  ticked: List<Int> = [],  // The rules for which this second has taken effect.
  seen: List<Entry> = [],
  countdowns: List<Countdown> = [],  // In the order that they began.
  firings: List<Text> = [],
  starts: List<Start> = [],  // One for each firing.
}

fn describe(start: Start, at: Moment, lines_read: Int) -> Text {
  "R{start.rule}.{start.trigger} from line {start.line else -1}, at {at} after {lines_read} lines"
}

fn passes(test: Test, reading: Value?) -> Bool {
  value = reading else return false
  match (test, value) {
    (_, :unavailable) => false
    (:equals(wanted), _) => value == wanted
    (:differs(unwanted), _) => value != unwanted
    (:above(limit), :number(amount)) => amount > limit
    (:below(limit), :number(amount)) => amount < limit
    else => false
  }
}

fn latest(entries: [Entry], name: Str) -> Value? {
  entries.last_where(entry => entry.name == name and entry.kind is not :command)?.value
}

// Whether the line that has just been read is that event.
fn PlainHub.has_seen(self, event: Event) -> Bool {
  [.., entry] = @seen else return false
  before = if entry.kind is :switch { none } else { latest(@seen[..@seen.size - 1], entry.name) }
  if entry.name != event.name { return false }
  test = event.test else return entry.value is not :unavailable and before != entry.value
  passes(test, entry.value) and not passes(test, before)
}

fn PlainHub.holds(self, condition: Condition) -> Bool {
  ms = @now.ms() % 86_400_000
  match condition {
    :reading(name, test) => passes(test, latest(@seen, name))
    :hours(start, end) if start < end => start.ms_since_midnight() <= ms < end.ms_since_midnight()
    :hours(start, end) => not end.ms_since_midnight() <= ms < start.ms_since_midnight()
    :days(days) => days.has(if ms > 12h.ms() { :friday } else { :saturday })
  }
}

fn PlainHub.fire(edit self, start: Start) {
  if @rules[start.rule].conditions.all(condition => @holds(condition)) {
    @firings.push(describe(start, @now, @seen.size))
    @starts.push(start)
  }
}

fn PlainHub.set_off(edit self, start: Start) {
  wait = @rules[start.rule].wait else return @fire(start)
  running = @stop(each => not each.is_holding and each.start.rule == start.rule)
  restart = Start { ..start, restarted: start.restarted + running }
  @countdowns.push(Countdown { start: restart, is_holding: false, ends: @now + wait })
}

fn PlainHub.stop(edit self, is_chosen: fn(Countdown) -> Bool) -> List<Start> {
  stopped = @countdowns.filter(each => is_chosen(each)).map(each => copy each.start)
  @countdowns.retain(each => not is_chosen(each))
  stopped
}

// Lets the present second take effect for those of the rules that it hasn't yet.
fn PlainHub.tick(edit self, is_chosen: fn(Rule) -> Bool) {
  chosen = List
    .filled_by(@rules.size, rule => rule)
    .filter(rule => is_chosen(@rules[rule]) and not @ticked.has(rule))
  @ticked += chosen
  while @countdowns.find_where(each => each.ends == @now and chosen.has(each.start.rule))
      is some(index) {
    ended = @countdowns.remove(index)
    if ended.is_holding { @set_off(ended.start) } else { @fire(ended.start) }
  }

  for rule in chosen {
    for trigger, when in copy @rules[rule].triggers {
      if when is :daily(clock) and clock.ms_since_midnight() == @now.ms() % 86_400_000 {
        @set_off(Start { rule, trigger, line: none })
      }
    }
  }
}

fn PlainHub.read(edit self, entry: Entry) {
  line = @seen.size
  @seen.push(entry)
  if entry.kind is :command { return }
  for rule, definition in copy @rules {
    if definition.cancelers.any(event => @has_seen(event)) {
      @countdowns.retain(each => each.start.rule != rule)
    }

    for trigger, when in definition.triggers {
      :held(event, hold) = when else continue
      value = latest(@seen, event.name)
      lasts = if event.test is some(test) { passes(test, value) } else { value != :unavailable }
      if lasts and not @has_seen(event) { continue }
      restarted =
        @stop(each => each.is_holding and each.start.rule == rule and each.start.trigger == trigger)
      if @has_seen(event) {
        start = Start { rule, trigger, line, restarted }
        @countdowns.push(Countdown { start, is_holding: true, ends: @now + hold })
      }
    }

    trigger = definition.triggers.find_where(when => when is :event(event) and @has_seen(event))
      else continue
    @set_off(Start { rule, trigger, line })
  }
}

fn modeled(tried: Trial) -> PlainHub {
  (rules, entries) = (tried.history.home.rules, tried.history.log.entries)
  var hub = PlainHub { rules, now: entries[0].stamp.at - tried.limits.sends_within }
  loop {
    for entry in entries.filter(each => each.stamp.at == hub.now) {
      if entry.kind is :command {
        hub.tick(rule => rule.actions.any(action => action.device == entry.name))
      }

      hub.read(entry)
    }

    if hub.seen.size == entries.size { return hub }
    hub.tick(_ => true)
    hub.ticked.clear()
    hub.now += 1s
  }
}

// For each firing, the lines that set its rule off, and started or restarted its timers.
pub fn starting_lines(tried: Trial) -> List<List<Int>> {
  modeled(tried).starts.map(start => start.lines())
}

test "several rules fire exactly when a plain hub's would" (seed: Int) {
  tried = homes.trial(seed)
  history = tried.history
  found = history.firings.map(fired => {
    line = fired.run.spark.entry().map(id => Int(id))
    start = Start { rule: Int(fired.run.rule), trigger: fired.run.trigger, line }
    describe(start, fired.stamp.at, fired.lines_read)
  })

  expect found == modeled(tried).firings
}

fn firings_of(history: History, rule: Int) -> List<(Moment, Int)> {
  history.firings
    .filter(fired => Int(fired.run.rule) == rule)
    .map(fired => (fired.stamp.at, Int(fired.lines_read)))
}

test "a rule fires just the same without the commands for devices that it doesn't set" {
  tried = homes.trial(each(0..300))
  home = tried.history.home
  for id, rule in home.rules {
    lines = tried.history.log.entries.map(entry => {
      is_other = entry.kind is :command and rule.actions.all(action => action.device != entry.name)
      event = if is_other { "sensor idle 0" } else { "{entry.kind} {entry.name} {entry.value}" }
      "{entry.stamp.at} {event}"
    })

    without = replay.replay(home, log.parse(lines.join("\n")), tried.limits)
    expect firings_of(tried.history, id) == firings_of(without, id)
  }
}
