// The terms that the hub's proofs use.
part of hub

// The rule hears of every name that can stop its timers.
spec fn is_listed(listeners: Map<Text, List<RuleId>>, rule: Rule, id: Int) -> Bool {
  (every canceler in rule.cancelers { hears(listeners, canceler.name, id) })
    and every trigger in rule.triggers {
      if trigger is :held(event, _) { hears(listeners, event.name, id) }
    }
}

spec fn hears(listeners: Map<Text, List<RuleId>>, name: Str, id: Int) -> Bool {
  listeners.get(name) is some(rules) and any rule in rules { Int(rule) == id }
}

spec fn is_set(home: Home, alarm: Alarm) -> Bool {
  rule = home.rules.get(Int(alarm.rule)) else return false
  rule.triggers.get(alarm.trigger) is some(:daily(clock)) and clock == alarm.clock
}

// Each alarm is listed only under its own time of day, and devices that its rule sets.
spec fn is_filed(home: Home, by_device: AlarmsByDevice) -> Bool {
  every key, alarms in by_device {
    every alarm in alarms {
      is_set(home, alarm)
        and any action in home.rules[Int(alarm.rule)].actions { action.device == key.0 }
        and alarm.clock == key.1
    }
  }
}

// After the log's first `count` lines, nothing has stopped the timer and it ends when it should.
spec fn may_run(home: Home, log: Log, timer: Timer, count: Int) -> Bool {
  rule = home.rules.get(Int(timer.run.rule)) else return false
  ready = evidence.ready_at(rule, log, timer.run)
  evidence.is_live(rule, log, timer.run, count)
    and evidence.comes_after(timer.due, log, count)
    and match timer.stage {
      :holding(trigger) => trigger == timer.run.trigger
        and evidence.is_unbroken(rule, log, timer.run, count)
        and timer.due == ready
      :waiting => evidence.was_held(rule, log, timer.run, count)
        and rule.wait is some(wait)
        and timer.due == ready + wait
    }
}

// The rule's trigger is complete at `stamp`, so its `wait` can start.
spec fn is_ready(home: Home, log: Log, run: Run, count: Int, stamp: Stamp) -> Bool {
  rule = home.rules.get(Int(run.rule)) else return false
  evidence.is_live(rule, log, run, count)
    and evidence.was_held(rule, log, run, count)
    and evidence.is_placed(rule, log, run, count, stamp)
    and stamp.at == evidence.ready_at(rule, log, run)
}

// Whether the timer is that rule's, and has to stop at that line.
spec fn is_stopped(timer: Timer, id: RuleId, home: Home, log: Log, line: Int) -> Bool {
  rule = home.rules.get(Int(id)) else return false
  timer.run.rule == id
    and (evidence.cancels(rule, log, line)
      or (timer.stage is :holding(at)
        and rule.triggers.get(at) is some(:held(event, _))
        and evidence.breaks(event, log, line)))
}

// The entry is a reading, a press or a report, and `before` is the previous one of its name.
spec fn is_before(log: Log, id: EntryId, before: Value?) -> Bool {
  entry = log.entries.get(Int(id)) else return false
  entry.kind is not :command and identical(before, evidence.value_after(log, Int(id), entry.name))
}

// The debt is for one of the `set` lines of a rule that has fired.
spec fn Hub.is_owed(self, home: Home, firings: [Firing], device: Str, owed: Owed) -> Bool {
  fired = firings.get(Int(owed.firing)) else return false
  rule = home.rules.get(Int(fired.run.rule)) else return false
  fired.lines_read <= @lines_read
    and owed.deadline == fired.stamp.at + @sends_within
    and any action in rule.actions {
      action.device == device and identical(action.value, owed.value)
    }
}
