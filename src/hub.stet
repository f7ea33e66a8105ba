// Runs the rules against the log, as the home's hub did, and keeps the commands that they call for
// until the log shows them.
part proofs/hub

import time { TimeOfDay }
import ./evidence
import ./firing { Firing, Reading, Readings, Run }
import ./history { Activity, Alibi, FiringId, History }
import ./log { Entry, EntryId, Log }
import ./rules { Delay, Event, Home, Rule, RuleId }
import ./stamp { Stamp }
import ./timers { Stage, Timer, Timers }
import ./value { Value }

// A command that a firing calls for.
data Owed { firing: FiringId, value: Value, deadline: Moment }

// A trigger that waits for a time of day.
data Alarm { rule: RuleId, trigger: Size, clock: TimeOfDay }

// For each device and time of day, the alarms of the rules that set that device.
type AlarmsByDevice = Map<(Text, TimeOfDay), List<Alarm>>

pub type Hub {
  pub readonly sends_within: Duration,
  listeners: Map<Text, List<RuleId>>,         // The rules that each name can set off or cancel.
  setters: Map<Text, List<(RuleId, Value)>>,  // The rules that can set each device.
  activities: SideTable<RuleId, Activity>,
  alarms: List<Alarm>,  // Earliest first.
  device_alarms: AlarmsByDevice,
  last_rung: Map<Alarm, Moment> = Map(),
  look_back: Duration,         // No alarm that's any older can bear on a line.
  clock_from: Moment? = none,  // The alarms before this instant have gone off.
  pub readonly lines_read: Size = 0,
  readings: Readings = Map(),
  timers: Timers = Timers.new(),
  owed: Map<Text, List<Owed>> = Map(),  // By device, oldest first.
}

pub fn Hub.new(home: Home, sends_within: Duration) -> Hub {
  claim every log: Log { result.is_in_step(home, log, []) }
  claim result.lines_read == 0 and result.sends_within == sends_within

  var setters = Map<Text, List<(RuleId, Value)>>(), alarms = List<Alarm>()
  for id: RuleId, rule in home.rules {
    for action in rule.actions {
      setters.get_or_insert(action.device, []).push((id, action.value))
    }

    for index, trigger in rule.triggers {
      if trigger is :daily(clock) { alarms.push(Alarm { rule: id, trigger: index, clock }) }
    }
  }

  longest_wait = home.rules.filter_map(rule => rule.wait).max() else 0s
  Hub {
    sends_within,
    listeners: listeners_in(home),
    setters,
    activities: SideTable<RuleId, Activity>.filled(home.rules, :idle),
    alarms: alarms.sorted_by(alarm => alarm.clock.ms_since_midnight()),
    device_alarms: alarms_by_device(home, alarms),
    look_back: longest_wait + sends_within + 24h,
  }
}

fn alarms_by_device(home: Home, alarms: [Alarm]) -> AlarmsByDevice {
  proved require every alarm in alarms { is_set(home, alarm) }
  claim is_filed(home, result)

  var by_device: AlarmsByDevice = Map()
  for alarm in alarms {
    for action in home.rules[alarm.rule].actions {
      by_device.get_or_insert((action.device, alarm.clock), []).push(alarm)
    }
  }

  by_device
}

fn listeners_in(home: Home) -> Map<Text, List<RuleId>> {
  claim every i in 0..home.rules.size { is_listed(result, home.rules[i], i) }

  var listeners = Map<Text, List<RuleId>>()
  for id: RuleId, rule in home.rules { listen(edit listeners, id, events_of(rule)) }

  listeners
}

fn events_of(rule: Rule) -> List<Event> {
  claim every canceler in rule.cancelers {
    any each in result { each.name == canceler.name }
  }

  claim every trigger in rule.triggers {
    if trigger is :held(event, _) {
      any each in result { each.name == event.name }
    }
  }

  var events = copy rule.cancelers
  for trigger in rule.triggers {
    if trigger is :event(event) | :held(event, _) { events.push(event) }
  }

  events
}

fn listen(edit listeners: Map<Text, List<RuleId>>, rule: RuleId, events: [Event]) {
  claim every event in events { hears(listeners, event.name, Int(rule)) }
  claim every name: Text {
    every id: Int {
      if hears(old listeners, name, id) { hears(listeners, name, id) }
    }
  }

  for done, event in events {
    invariant every i in 0..done { hears(listeners, events[i].name, Int(rule)) }
    invariant every name: Text {
      every id: Int {
        if hears(old listeners, name, id) { hears(listeners, name, id) }
      }
    }

    listeners.get_or_insert(event.name, []).push_unique(rule)
  }
}

// Lets time pass up to the next entry. Where a timer and a reading share an instant, the reading
// may have canceled it or spoiled a condition, so only its rule's own command shows that it has
// ended.
pub fn Hub.advance_to(edit self, edit history: History, next: Entry) {
  proved require @is_in_step(history.home, history.log, history.firings)
  proved require identical(history.log.entries.get(@lines_read), some(next))
  claim @is_in_step(history.home, history.log, history.firings) and @has_reached(next.stamp.at)
  claim @lines_read == old @lines_read and is_extended(old history.firings, history.firings)

  // The log counts in milliseconds, but a delay can be finer.
  until = next.stamp.at - 1us

  // The log may begin with a command for an alarm that has only just gone off.
  var from = Stamp { ..next.stamp, at: @clock_from else (next.stamp.at - @sends_within) }

  // A wrong date can leave centuries between two lines, so only the end of a silence is replayed.
  from.at = max(from.at, next.stamp.at - @look_back)
  while next_alarm(@alarms, from) is some(stamp) and stamp.at <= until {
    invariant @is_in_step(history.home, history.log, history.firings)
    invariant from.offset == next.stamp.offset
      and evidence.comes_after(from.at, history.log, @lines_read)

    @end_timers(edit history, stamp)
    for alarm in @alarms.filter(each => each.clock == stamp.time_of_day()) {
      @ring(edit history, alarm, stamp)
    }

    from.at = stamp.at + 1ms
  }

  @end_timers(edit history, Stamp { ..next.stamp, at: until })
  @clock_from = next.stamp.at
  if next.kind is :command and @setters.has(next.name) { @end_before(edit history, next) }
}

// Ends the timers and rings the alarms in a command's own instant, of the rules that set its
// device.
fn Hub.end_before(edit self, edit history: History, command: Entry) {
  proved require @is_in_step(history.home, history.log, history.firings)
  proved require identical(history.log.entries.get(@lines_read), some(command))
  proved require command.kind is :command and @has_reached(command.stamp.at)
  claim @is_in_step(history.home, history.log, history.firings) and @has_reached(command.stamp.at)
  claim is_extended(old history.firings, history.firings)

  now = command.stamp
  while @timers.pop_due_of(now.at, rule => history.home.rules[rule].sets(command.name))
      is some(timer) {
    @end_timer(edit history, timer, now)
  }

  alarms = copy (@device_alarms.get((command.name, now.time_of_day())) else return)
  for alarm in alarms { @ring(edit history, alarm, now) }
}

// An alarm comes up again at each of its rule's commands in that instant, and after the instant.
fn Hub.ring(edit self, edit history: History, alarm: Alarm, stamp: Stamp) {
  proved require @is_in_step(history.home, history.log, history.firings)
  proved require is_set(history.home, alarm) and alarm.clock == stamp.time_of_day()
  proved require history.home.rules.get(Int(alarm.rule)) is some(rule)
    and evidence.is_between_lines(rule, history.log, @lines_read, stamp)
  claim @is_in_step(history.home, history.log, history.firings)
  claim is_extended(old history.firings, history.firings)
  claim if (old self).has_reached(stamp.at) { @has_reached(stamp.at) }

  if @last_rung.get(alarm) == stamp.at { return }
  @last_rung[alarm] = stamp.at
  run = Run { rule: alarm.rule, trigger: alarm.trigger, spark: :clock(stamp) }
  @wait_or_fire(edit history, run, stamp)
}

fn next_alarm(alarms: [Alarm], from: Stamp) -> Stamp? {
  claim if result is some(stamp) { from.at <= stamp.at and stamp.offset == from.offset }

  now = from.time_of_day().ms_since_midnight()
  later_today = alarms.partition_point(alarm => alarm.clock.ms_since_midnight() < now)
  alarm = try (alarms.get(later_today) else alarms.first())
  Stamp { ..from, at: from.next(alarm.clock) }
}

fn Hub.end_timers(edit self, edit history: History, until: Stamp) {
  proved require @is_in_step(history.home, history.log, history.firings)
  proved require every rule in history.home.rules {
    evidence.comes_before(rule, until.at, history.log, @lines_read)
  }

  proved require history.log.entries.get(@lines_read)?.stamp.offset == until.offset
  claim @is_in_step(history.home, history.log, history.firings)
  claim is_extended(old history.firings, history.firings)
  claim every timer in @timers.running { until.at < timer.due }

  while @timers.pop_due(until.at) is some(timer) {
    @end_timer(edit history, timer, Stamp { ..until, at: timer.due })
  }
}

fn Hub.end_timer(edit self, edit history: History, timer: Timer, stamp: Stamp) {
  proved require @is_in_step(history.home, history.log, history.firings)
  proved require may_run(history.home, history.log, timer, @lines_read) and stamp.at == timer.due
  proved require history.home.rules.get(Int(timer.run.rule)) is some(rule)
    and evidence.is_between_lines(rule, history.log, @lines_read, stamp)
  claim @is_in_step(history.home, history.log, history.firings)
  claim is_extended(old history.firings, history.firings)
  claim if (old self).has_reached(stamp.at) { @has_reached(stamp.at) }

  match timer.stage {
    :holding(_) => @wait_or_fire(edit history, timer.run, stamp)
    :waiting => @fire(edit history, timer.run, stamp)
  }
}

// Takes in the next entry. It stops timers first, so it can't cancel one that it starts.
pub fn Hub.observe(edit self, edit history: History, id: EntryId, entry: Entry) {
  proved require @is_in_step(history.home, history.log, history.firings)
  proved require @has_reached(entry.stamp.at) and Int(id) == @lines_read
  proved require identical(history.log.entries.get(Int(id)), some(entry))
  claim @is_in_step(history.home, history.log, history.firings)
  claim @lines_read == old @lines_read + 1 and is_extended(old history.firings, history.firings)

  @lines_read += 1
  if entry.kind is :command { return }
  before = copy @readings.get(entry.name)?.value
  @readings[entry.name] = Reading { entry: id, value: entry.value }
  listeners = copy (@listeners.get(entry.name) else return)
  for done, rule in listeners {
    invariant every timer in @timers.running {
      any each in (old @timers).running { identical(each, timer) }
    }

    invariant every timer in @timers.running {
      every i in 0..done {
        not is_stopped(timer, listeners[i], history.home, history.log, Int(id))
      }
    }

    if stop_timers(edit @timers, history, rule, id, before) { @activities[rule] = :canceled(id) }
  }

  for rule in listeners {
    invariant @is_in_step(history.home, history.log, history.firings)
    invariant is_extended(old history.firings, history.firings)

    @set_off(edit history, rule, id, before)
  }
}

// Returns whether the entry stopped any of the rule's timers.
fn stop_timers(
  edit timers: Timers,
  history: History,
  rule: RuleId,
  id: EntryId,
  before: Value?,
) -> Bool {
  proved require is_before(history.log, id, before)
  claim every timer in timers.running {
    not is_stopped(timer, rule, history.home, history.log, Int(id))
      and any each in (old timers).running { identical(each, timer) }
  }

  entry = history.entry(id)
  if history.home.rules[rule].cancelers.any(canceler => happens(canceler, before, entry)) {
    return timers.cancel_all(rule)
  }

  var has_stopped = false
  for index, trigger in history.home.rules[rule].triggers {
    invariant every timer in timers.running {
      if timer.stage is :holding(at) and at < index {
        not is_stopped(timer, rule, history.home, history.log, Int(id))
      }
    }

    if trigger is :held(event, _) and is_over(event, entry) {
      if timers.cancel(rule, :holding(index)) { has_stopped = true }
    }
  }

  has_stopped
}

// Starts each `for` that the entry begins, and the rule itself at most once.
fn Hub.set_off(edit self, edit history: History, rule: RuleId, id: EntryId, before: Value?) {
  proved require @is_in_step(history.home, history.log, history.firings)
  proved require is_before(history.log, id, before) and @lines_read == Int(id) + 1
  claim @is_in_step(history.home, history.log, history.firings)
  claim is_extended(old history.firings, history.firings)

  entry = history.entry(id)
  stamp = entry.stamp
  presses: List<EntryId> = if entry.kind is :switch { [id] } else { [] }
  for index, trigger in history.home.rules[rule].triggers {
    if trigger is :held(event, hold) and happens(event, before, entry) {
      run = Run { rule, trigger: index, spark: :logged(id, before), starting_presses: copy presses }
      @start_timer(history, run, :holding(index), stamp, hold)
    }
  }

  index = history.home.rules[rule].triggers.find_where(trigger => {
    trigger is :event(event) and happens(event, before, entry)
  }) else return

  run = Run { rule, trigger: index, spark: :logged(id, before), starting_presses: presses }
  @wait_or_fire(edit history, run, stamp)
}

// Every press of a switch counts, but a reading has to cross over from failing the test.
fn happens(event: Event, before: Value?, entry: Entry) -> Bool {
  if event.name != entry.name or entry.value is :unavailable { return false }
  is_press = entry.kind is :switch
  test = event.test else return is_press or before != entry.value
  test.passes(entry.value) and (is_press or not (before is some(earlier) and test.passes(earlier)))
}

// Whether the entry ends the spell that a trigger's `for` is timing.
fn is_over(event: Event, entry: Entry) -> Bool {
  if event.name != entry.name { return false }
  test = event.test else return entry.value is :unavailable
  not test.passes(entry.value)
}

fn Hub.wait_or_fire(edit self, edit history: History, run: Run, stamp: Stamp) {
  proved require @is_in_step(history.home, history.log, history.firings)
  proved require is_ready(history.home, history.log, run, @lines_read, stamp)
  claim @is_in_step(history.home, history.log, history.firings)
  claim is_extended(old history.firings, history.firings)
  claim if (old self).has_reached(stamp.at) { @has_reached(stamp.at) }

  if history.home.rules[run.rule].wait is some(wait) {
    @start_timer(history, run, :waiting, stamp, wait)
  } else {
    @fire(edit history, run, stamp)
  }
}

fn Hub.start_timer(edit self, history: History, run: Run, stage: Stage, now: Stamp, length: Delay) {
  proved require @is_in_step(history.home, history.log, history.firings)
  proved require may_run(
    history.home,
    history.log,
    Timer { run, stage, due: now.at + length },
    @lines_read,
  )
  claim @is_in_step(history.home, history.log, history.firings)

  due = now.at + length
  @timers.start(Timer { run, stage, due })
  @activities[run.rule] = :timing(Stamp { ..now, at: due })
}

fn Hub.fire(edit self, edit history: History, run: Run, stamp: Stamp) {
  proved require @is_in_step(history.home, history.log, history.firings)
  proved require history.home.rules.get(Int(run.rule)) is some(rule)
    and evidence.is_due(rule, history.log, run, @lines_read, stamp)
  claim @is_in_step(history.home, history.log, history.firings)
  claim is_extended(old history.firings, history.firings)

  match firing.attempt(run, history.home.rules[run.rule], @readings, stamp, @lines_read) {
    :fired(fired) => history.firings.push(fired)
    :blocked(check) => {
      @activities[run.rule] = :blocked(stamp, check)
      return
    }
  }

  @activities[run.rule] = :fired(stamp)
  id = FiringId.at(history.firings, history.firings.size - 1)
  for action in history.home.rules[run.rule].actions {
    invariant @is_in_step(history.home, history.log, history.firings)

    edit owed = @owed.get_or_insert(action.device, [])
    owed.retain(earlier => stamp.at <= earlier.deadline)
    owed.push(Owed { firing: id, value: action.value, deadline: stamp.at + @sends_within })
  }
}

// Returns the firings that call for this command, oldest first. It's taken to be the oldest one's,
// which then can't account for another.
pub fn Hub.account_for(edit self, history: History, command: Entry) -> List<FiringId> {
  proved require @is_in_step(history.home, history.log, history.firings)
  proved require identical(history.log.entries.get(@lines_read), some(command))
  claim @is_in_step(history.home, history.log, history.firings)
  claim every id in result {
    evidence.calls_for(history.home, history.log, @sends_within, history.firings, id, @lines_read)
  }

  // It finds every firing that's still owed this command, and no other.
  spec in_time = owed_to(old @owed, command.name).filter(each => command.stamp.at <= each.deadline)
  claim result == in_time.filter(each => each.value == command.value).map(each => each.firing)

  // The oldest of them is owed it no longer, and every other debt that's in time still stands.
  claim if in_time.find_where(each => each.value == command.value) is some(oldest) {
    identical(owed_to(@owed, command.name), in_time.without(oldest))
  } else {
    identical(owed_to(@owed, command.name), in_time)
  }

  claim every device: Text {
    device == command.name or identical(owed_to(@owed, device), owed_to(old @owed, device))
  }

  edit owed = @owed.get(command.name) else return []
  owed.retain(each => command.stamp.at <= each.deadline)
  firings = owed.filter(each => each.value == command.value).map(each => each.firing)
  if owed.find_where(each => each.value == command.value) is some(oldest) { owed.remove(oldest) }
  firings
}

spec fn owed_to(owed: Map<Text, List<Owed>>, device: Str) -> [Owed] { owed.get(device) else [] }

// Returns what each rule that could have asked for this command or report was doing. Only a report
// can be in the device's own terms.
pub fn Hub.alibis(self, home: Home, entry: Entry) -> List<Alibi> {
  setters = @setters.get(entry.name) else return []
  manner = home.manner_of(entry.name)
  setters
    .filter(((_, value)) => {
      if entry.kind is :state { manner.fulfills(entry.value, value) } else { value == entry.value }
    })
    .map(((rule, _)) => Alibi { rule, activity: @activity(rule, entry.stamp) })
}

// A line that breaks one `for` leaves the rule's other timers running.
fn Hub.activity(self, rule: RuleId, now: Stamp) -> Activity {
  if @activities[rule] is :canceled(_)
      and @timers.running.first_where(timer => timer.run.rule == rule) is some(timer) {
    return :timing(Stamp { ..now, at: timer.due })
  }

  @activities[rule]
}

// What the hub keeps agrees with the lines that it has read, and every firing so far is justified.
pub spec fn Hub.is_in_step(self, home: Home, log: Log, firings: [Firing]) -> Bool {
  (every i in 0..home.rules.size { is_listed(@listeners, home.rules[i], i) })
    and (every alarm in @alarms { is_set(home, alarm) })
    and is_filed(home, @device_alarms)
    and (if @clock_from is some(from) {
      evidence.comes_after(from, log, @lines_read)
    } else {
      @lines_read == 0
    })
    and (every name: Text {
      identical(@readings.get(name)?.value, evidence.value_after(log, @lines_read, name))
    })
    and (every timer in @timers.running { may_run(home, log, timer, @lines_read) })
    and (every device, debts in @owed {
      every each in debts { @is_owed(home, firings, device, each) }
    })
    and (every fired in firings { evidence.is_justified(home, log, fired) })
}

// No timer or alarm is left over from before that instant.
pub spec fn Hub.has_reached(self, at: Moment) -> Bool {
  @clock_from is some(from) and at <= from and every timer in @timers.running { at <= timer.due }
}

pub spec fn is_extended(before: [Firing], after: [Firing]) -> Bool {
  before.size <= after.size and every i in 0..before.size { identical(after[i], before[i]) }
}
