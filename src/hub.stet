// Runs the rules against the log, as the home's hub did, and keeps the commands that they call for
// until the log shows them.
import time { TimeOfDay }
import ./firing { Reading, Readings, Run }
import ./history { Activity, Alibi, FiringId, History }
import ./log { Entry, EntryId }
import ./rules { Event, Home, RuleId }
import ./stamp { Stamp }
import ./timers { Stage, Timer, Timers }
import ./value { Value }

// A command that a firing calls for.
data Owed { firing: FiringId, value: Value, deadline: Moment }

// A trigger that waits for a time of day.
data Alarm { rule: RuleId, trigger: Size, clock: TimeOfDay }

pub type Hub {
  sends_within: Duration,
  listeners: Map<Text, List<RuleId>>,         // The rules that each name can set off or cancel.
  setters: Map<Text, List<(RuleId, Value)>>,  // The rules that can set each device.
  activities: SideTable<RuleId, Activity>,
  alarms: List<Alarm>,         // Earliest first.
  clock_from: Moment? = none,  // The alarms before this instant have gone off.
  readings: Readings = Map(),
  timers: Timers = Timers.new(),
  owed: Map<Text, List<Owed>> = Map(),  // By device, oldest first.
}

pub fn Hub.new(home: Home, sends_within: Duration) -> Hub {
  var listeners = Map<Text, List<RuleId>>(), alarms = List<Alarm>()
  var setters = Map<Text, List<(RuleId, Value)>>()
  for id: RuleId, rule in home.rules {
    for action in rule.actions {
      setters.get_or_insert(action.device, []).push((id, action.value))
    }

    for canceler in rule.cancelers { listeners.get_or_insert(canceler.name, []).push_unique(id) }
    for index, trigger in rule.triggers {
      match trigger {
        :event(event) | :held(event, _) => listeners.get_or_insert(event.name, []).push_unique(id)
        :daily(clock) => alarms.push(Alarm { rule: id, trigger: index, clock })
      }
    }
  }

  Hub {
    sends_within,
    listeners,
    setters,
    activities: SideTable<RuleId, Activity>.filled(home.rules, :idle),
    alarms: alarms.sorted_by(alarm => alarm.clock.ms_since_midnight()),
  }
}

// Lets time pass up to this entry. Where a timer and a reading share an instant, the reading may
// have canceled it or spoiled a condition, so only a command shows that it has ended.
pub fn Hub.advance_to(edit self, edit history: History, next: Entry) {
  // The log counts in milliseconds, but a delay can be finer.
  until = if next.kind is :command { next.stamp.at } else { next.stamp.at - 1us }

  // The log may begin with a command for an alarm that has only just gone off.
  var from = Stamp { ..next.stamp, at: @clock_from else (next.stamp.at - @sends_within) }
  while next_alarm(@alarms, from) is some(stamp) and stamp.at <= until {
    @end_timers(edit history, stamp)
    for alarm in @alarms.filter(each => each.clock == stamp.time_of_day()) {
      run = Run { rule: alarm.rule, trigger: alarm.trigger, spark: :clock(stamp) }
      @wait_or_fire(edit history, run, stamp)
    }

    from.at = stamp.at + 1ms
  }

  @end_timers(edit history, Stamp { ..next.stamp, at: until })
  @clock_from =
    max(from.at, if next.kind is :command { next.stamp.at + 1ms } else { next.stamp.at })
}

fn next_alarm(alarms: [Alarm], from: Stamp) -> Stamp? {
  now = from.time_of_day().ms_since_midnight()
  later_today = alarms.partition_point(alarm => alarm.clock.ms_since_midnight() < now)
  alarm = try (alarms.get(later_today) else alarms.first())
  Stamp { ..from, at: from.next(alarm.clock) }
}

fn Hub.end_timers(edit self, edit history: History, until: Stamp) {
  while @timers.pop_due(until.at) is some(timer) {
    stamp = Stamp { ..until, at: timer.due }
    match timer.stage {
      :holding(_) => @wait_or_fire(edit history, timer.run, stamp)
      :waiting => @fire(edit history, timer.run, stamp)
    }
  }
}

// Takes in a sensor's reading, a switch's press or a device's report.
pub fn Hub.observe(edit self, edit history: History, id: EntryId, entry: Entry) {
  before = copy @readings.get(entry.name)?.value
  @readings[entry.name] = Reading { entry: id, value: entry.value }
  listeners = copy (@listeners.get(entry.name) else return)
  for rule in listeners { @tell_rule(edit history, rule, id, entry, before) }
}

fn Hub.tell_rule(
  edit self,
  edit history: History,
  rule: RuleId,
  id: EntryId,
  entry: Entry,
  before: Value?,
) {
  if history.home.rules[rule].cancelers.any(canceler => happens(canceler, before, entry)) {
    if @timers.cancel_all(rule) { @activities[rule] = :canceled(id) }
  }

  var prompt_run: Run? = none
  for index, trigger in history.home.rules[rule].triggers {
    run = Run { rule, trigger: index, spark: :logged(id, before) }
    match trigger {
      :event(event) if happens(event, before, entry) => prompt_run = prompt_run else run
      :held(event, hold) if happens(event, before, entry) => {
        @start_timer(run, :holding(index), entry.stamp, hold)
      }
      :held(event, _) if is_over(event, entry) => {
        if @timers.cancel(rule, :holding(index)) { @activities[rule] = :canceled(id) }
      }
      else => {}
    }
  }

  if prompt_run is some(run) { @wait_or_fire(edit history, run, entry.stamp) }
}

// Every press of a switch counts, but a reading has to cross over from failing the test.
fn happens(event: Event, before: Value?, entry: Entry) -> Bool {
  if event.name != entry.name or entry.value is :unavailable { return false }
  is_press = entry.kind is :switch
  test = event.test else return is_press or before != entry.value
  test.passes(entry.value) and (is_press or not (before is some(earlier) and test.passes(earlier)))
}

// Whether the entry ends the spell that a trigger's `for` is timing.
fn is_over(event: Event, entry: Entry) -> Bool {
  if event.name != entry.name { return false }
  test = event.test else return entry.value is :unavailable
  not test.passes(entry.value)
}

fn Hub.wait_or_fire(edit self, edit history: History, run: Run, stamp: Stamp) {
  if history.home.rules[run.rule].wait is some(wait) {
    @start_timer(run, :waiting, stamp, wait)
  } else {
    @fire(edit history, run, stamp)
  }
}

fn Hub.start_timer(edit self, run: Run, stage: Stage, now: Stamp, length: Duration) {
  due = now.at + length
  @timers.start(Timer { run, stage, due })
  @activities[run.rule] = :timing(Stamp { ..now, at: due })
}

fn Hub.fire(edit self, edit history: History, run: Run, stamp: Stamp) {
  match firing.attempt(run, history.home.rules[run.rule], @readings, stamp) {
    :fired(fired) => history.firings.push(fired)
    :blocked(check) => {
      @activities[run.rule] = :blocked(stamp, check)
      return
    }
  }

  @activities[run.rule] = :fired(stamp)
  id = FiringId.at(history.firings, history.firings.size - 1)
  for action in history.home.rules[run.rule].actions {
    edit owed = @owed.get_or_insert(action.device, [])
    owed.retain(earlier => stamp.at <= earlier.deadline)
    owed.push(Owed { firing: id, value: action.value, deadline: stamp.at + @sends_within })
  }
}

// Returns the firings that call for this command, oldest first. It's taken to be the oldest one's,
// which then can't account for another.
pub fn Hub.account_for(edit self, command: Entry) -> List<FiringId> {
  // It finds every firing that's still owed this command, and no other.
  spec in_time = owed_to(old @owed, command.name).filter(each => command.stamp.at <= each.deadline)
  claim result == in_time.filter(each => each.value == command.value).map(each => each.firing)

  // The oldest of them is owed it no longer, and every other debt that's in time still stands.
  claim if in_time.find_where(each => each.value == command.value) is some(oldest) {
    identical(owed_to(@owed, command.name), in_time.without(oldest))
  } else {
    identical(owed_to(@owed, command.name), in_time)
  }

  claim every device: Text {
    device == command.name or identical(owed_to(@owed, device), owed_to(old @owed, device))
  }

  edit owed = @owed.get(command.name) else return []
  owed.retain(each => command.stamp.at <= each.deadline)
  firings = owed.filter(each => each.value == command.value).map(each => each.firing)
  if owed.find_where(each => each.value == command.value) is some(oldest) { owed.remove(oldest) }
  firings
}

spec fn owed_to(owed: Map<Text, List<Owed>>, device: Str) -> [Owed] { owed.get(device) else [] }

// Returns what each rule that could have asked for this command or report was doing.
pub fn Hub.alibis(self, entry: Entry) -> List<Alibi> {
  setters = @setters.get(entry.name) else return []
  setters
    .filter(((_, value)) => value == entry.value)
    .map(((rule, _)) => Alibi { rule, activity: @activities[rule] })
}
