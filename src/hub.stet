// Runs the rules against the log, as the home's hub did, and keeps the commands that they call for
// until the log shows them.
import ./firing { Reading, Readings, Run, Spark }
import ./history { FiringId, History }
import ./log { Entry, EntryId }
import ./rules { Home, RuleId, Trigger }
import ./stamp { Stamp }
import ./timers { Timer, Timers }
import ./value { Value }

// A command that a firing calls for.
data Owed { firing: FiringId, value: Value, deadline: Moment }

pub type Hub {
  sends_within: Duration,
  listeners: Map<Text, List<RuleId>>,  // The rules that each name can set off or cancel.
  readings: Readings = Map(),
  timers: Timers = Timers.new(),
  owed: Map<Text, List<Owed>> = Map(),  // By device, oldest first.
}

pub fn Hub.new(home: Home, sends_within: Duration) -> Hub {
  var listeners = Map<Text, List<RuleId>>()
  for id: RuleId, rule in home.rules {
    for trigger in rule.triggers + rule.cancelers {
      listeners.get_or_insert(trigger.name, []).push_unique(id)
    }
  }

  Hub { sends_within, listeners }
}

// Ends the timers that are due before this entry. Where a timer and a reading share an instant, the
// reading may have canceled it or spoiled a condition, so only a command shows that it has ended.
pub fn Hub.advance_to(edit self, edit history: History, next: Entry) {
  until = if next.kind is :command { next.stamp.at } else { next.stamp.at - 1us }
  while @timers.pop_due(until) is some(timer) {
    stamp = Stamp { at: timer.due, offset: next.stamp.offset }
    match timer.stage {
      :holding(_) => @wait_or_fire(edit history, timer.run, stamp)
      :waiting => @fire(edit history, timer.run, stamp)
    }
  }
}

// Takes in a sensor's reading, a switch's press or a device's report.
pub fn Hub.observe(edit self, edit history: History, id: EntryId, entry: Entry) {
  before = copy @readings.get(entry.name)?.value
  @readings[entry.name] = Reading { entry: id, value: entry.value }
  listeners = copy (@listeners.get(entry.name) else return)
  for rule in listeners {
    @tell_rule(edit history, rule, Spark { entry: id, before }, entry)
  }
}

fn Hub.tell_rule(edit self, edit history: History, id: RuleId, spark: Spark, entry: Entry) {
  rule = history.home.rules[id]
  if rule.cancelers.any(canceler => is_set_off(canceler, spark.before, entry)) {
    @timers.cancel_all(id)
  }

  var prompt_run: Run? = none
  for index, trigger in rule.triggers {
    if is_broken(trigger, entry) { @timers.cancel(id, :holding(index)) }
    if not is_set_off(trigger, spark.before, entry) { continue }
    run = Run { rule: id, trigger: index, spark }
    if trigger.hold is some(hold) {
      @timers.start(Timer { run, stage: :holding(index), due: entry.stamp.at + hold })
    } else if prompt_run is none {
      prompt_run = run
    }
  }

  if prompt_run is some(run) { @wait_or_fire(edit history, run, entry.stamp) }
}

// Every press of a switch counts, but a reading has to cross over from failing the test.
fn is_set_off(trigger: Trigger, before: Value?, entry: Entry) -> Bool {
  if trigger.name != entry.name or entry.value is :unavailable { return false }
  is_press = entry.kind is :switch
  test = trigger.test else return is_press or before != entry.value
  test.passes(entry.value) and (is_press or not (before is some(earlier) and test.passes(earlier)))
}

// Whether the entry ends the spell that a trigger's `for` is timing.
fn is_broken(trigger: Trigger, entry: Entry) -> Bool {
  if trigger.hold is none or trigger.name != entry.name { return false }
  test = trigger.test else return entry.value is :unavailable
  not test.passes(entry.value)
}

fn Hub.wait_or_fire(edit self, edit history: History, run: Run, stamp: Stamp) {
  if history.home.rules[run.rule].wait is some(wait) {
    @timers.start(Timer { run, stage: :waiting, due: stamp.at + wait })
  } else {
    @fire(edit history, run, stamp)
  }
}

fn Hub.fire(edit self, edit history: History, run: Run, stamp: Stamp) {
  :fired(fired) = firing.attempt(run, history.home.rules[run.rule], @readings, stamp) else return
  history.firings.push(fired)
  id = FiringId.at(history.firings, history.firings.size - 1)
  for action in history.home.rules[run.rule].actions {
    edit owed = @owed.get_or_insert(action.device, [])
    owed.retain(earlier => stamp.at <= earlier.deadline)
    owed.push(Owed { firing: id, value: action.value, deadline: stamp.at + @sends_within })
  }
}

// Returns the firings that call for this command, oldest first. It's taken to be the oldest one's,
// which then can't account for another.
pub fn Hub.account_for(edit self, command: Entry) -> List<FiringId> {
  edit owed = @owed.get(command.name) else return []
  owed.retain(each => command.stamp.at <= each.deadline)
  firings = owed.filter(each => each.value == command.value).map(each => each.firing)
  if owed.find_where(each => each.value == command.value) is some(oldest) { owed.remove(oldest) }
  firings
}
