// The timers that are running. Canceling one removes it, so there's nothing left of it to go off.
import ./firing { Run }
import ./log { EntryId }
import ./rules { RuleId }

pub type Stage =
  | holding(trigger: Size)  // For a trigger's `for`, while its test has to keep passing.
  | waiting                 // For the rule's `wait`.

pub data Timer { run: Run, stage: Stage, due: Moment }

pub fn Timer.is_for(self, rule: RuleId, stage: Stage) -> Bool {
  @run.rule == rule and @stage == stage
}

pub type Timers {
  pub readonly running: List<Timer> = [],  // Soonest first, and then in the order they started.
}
  claim every i in 0..@running.size {
    every j in 0..i { @running[j].due <= @running[i].due }
  }

pub fn Timers.new() -> Timers { Timers {} }

// Restarts the timer that's already running for the same rule and stage, if there is one.
pub fn Timers.start(edit self, take timer: Timer) {
  // No press that started or restarted the old timer is forgotten.
  spec given = old timer
  spec earlier = (old self).presses_of(given.run.rule, given.stage)
  spec started = Timer {
    ..given,
    run: Run { ..given.run, starting_presses: earlier + given.run.starting_presses },
  }

  // Every other timer runs on, and the new one goes after all those that end no later than it does.
  spec others =
    (old @running).filter(each => each.run.rule != given.run.rule or each.stage != given.stage)
  claim any at in 0..=others.size {
    identical(@running, others[..at] + [started] + others[at..])
      and every i in 0..others.size { (i < at) == (others[i].due <= given.due) }
  }

  if edit @running.first_where(each => each.is_for(timer.run.rule, timer.stage)) is some(running) {
    // A button may restart a timer for weeks on end, so the list is moved and not copied.
    running.run.starting_presses.extend(timer.run.starting_presses)
    swap(edit running.run.starting_presses, edit timer.run.starting_presses)
  }

  _ = @cancel(timer.run.rule, timer.stage)
  at = @running.find_where(other => other.due > timer.due) else @running.size
  @running.insert(at, timer)
}

spec fn Timers.presses_of(self, rule: RuleId, stage: Stage) -> [EntryId] {
  @running.first_where(each => each.is_for(rule, stage))?.run.starting_presses else []
}

// Returns whether there was a timer to cancel.
pub fn Timers.cancel(edit self, rule: RuleId, stage: Stage) -> Bool {
  claim identical(
    @running,
    (old @running).filter(timer => timer.run.rule != rule or timer.stage != stage),
  )

  claim result == (@running.size < (old @running).size)

  count = @running.size
  @running.retain(timer => not timer.is_for(rule, stage))
  @running.size < count
}

// Returns whether there was a timer to cancel.
pub fn Timers.cancel_all(edit self, rule: RuleId) -> Bool {
  claim identical(@running, (old @running).filter(timer => timer.run.rule != rule))
  claim result == (@running.size < (old @running).size)

  count = @running.size
  @running.retain(timer => timer.run.rule != rule)
  @running.size < count
}

// Removes and returns the next timer, if it's due by `until`.
pub fn Timers.pop_due(edit self, until: Moment) -> Timer? {
  // Only a timer that's still running can end. It ends once, and never early.
  claim if result is some(timer) {
    identical(old @running, [timer] + @running) and timer.due <= until
  } else {
    identical(@running, old @running) and every timer in @running { timer.due > until }
  }

  if (try @running.first()).due <= until { @running.remove(0) } else { none }
}

// The same, among the timers of the chosen rules.
pub fn Timers.pop_due_of(edit self, until: Moment, is_chosen: fn(RuleId) -> Bool) -> Timer? {
  claim if result is some(timer) {
    timer.due <= until and is_chosen(timer.run.rule) and any at in 0..(old @running).size {
      identical((old @running)[at], timer) and identical(@running, (old @running).without(at))
    }
  } else {
    identical(@running, old @running)
      and every timer in @running { timer.due > until or not is_chosen(timer.run.rule) }
  }

  at = try @running.find_where(timer => timer.due > until or is_chosen(timer.run.rule))
  if @running[at].due <= until { @running.remove(at) } else { none }
}
