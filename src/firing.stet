// Decides whether a rule fires. A rule can only be blamed through a Firing, and only `attempt`
// makes one.
import time { TimeOfDay }
import ./log { EntryId }
import ./rules { Condition, Rule, RuleId }
import ./stamp { Stamp }
import ./value { Test, Value }

// The latest that the log has said about a sensor, a switch or a device.
pub data Reading { entry: EntryId, value: Value }
pub type Readings = Map<Text, Reading>

// What set a rule off.
pub type Spark = logged(EntryId, before: Value?) | clock(Stamp)

pub fn Spark.entry(self) -> EntryId? {
  if self is :logged(id, _) { id } else { none }
}

// A rule that has been set off, by the trigger at this position in its list.
pub data Run {
  rule: RuleId,
  trigger: Size,
  spark: Spark,  // If its timer was restarted, this is the latest restart.

  // Every press that set it off, or that started or restarted its timers.
  starting_presses: List<EntryId> = [],
}

// A condition, and the entry that it was judged by, if any.
pub data Check { condition: Condition, entry: EntryId? }

pub type Firing {
  pub readonly run: Run,
  pub readonly stamp: Stamp,
  pub readonly lines_read: Size,  // How many of the log's entries came before it.
  pub readonly checks: List<Check>,
}

pub type Attempt = fired(Firing) | blocked(Check)

pub fn attempt(
  run: Run,
  rule: Rule,
  readings: Readings,
  stamp: Stamp,
  lines_read: Size,
) -> Attempt {
  claim (result is :fired(_))
    == every condition in rule.conditions { is_met(condition, readings, stamp) }
  claim if result is :fired(firing) {
    identical(firing.run, run) and firing.stamp == stamp and firing.lines_read == lines_read
  }

  // No rule is blamed on the strength of a reading that the log doesn't have.
  claim if result is :fired(_) {
    every condition in rule.conditions {
      if condition is :reading(name, _) {
        readings.get(name) is some(reading) and reading.value is not :unavailable
      }
    }
  }

  if rule.conditions.first_where(each => not holds(each, readings, stamp)) is some(failed) {
    return :blocked(check_of(failed, readings))
  }

  :fired(Firing {
    run,
    stamp,
    lines_read,
    checks: rule.conditions.map(each => check_of(each, readings)),
  })
}

// A condition on something that the log hasn't mentioned yet doesn't hold.
fn holds(condition: Condition, readings: Readings, stamp: Stamp) -> Bool {
  claim result == is_met(condition, readings, stamp)

  match condition {
    :reading(name, test) => readings.get(name) is some(reading) and test.passes(reading.value)
    :hours(start, end) => {
      now = stamp.time_of_day().ms_since_midnight()
      (from, to) = (start.ms_since_midnight(), end.ms_since_midnight())
      if from <= to { from <= now < to } else { from <= now or now < to }
    }
    :days(days) => days.has(stamp.weekday())
  }
}

fn check_of(condition: Condition, readings: Readings) -> Check {
  :reading(name, _) = condition else return Check { condition, entry: none }
  Check { condition, entry: readings.get(name)?.entry }
}

// What each condition means, for the claims.
pub spec fn is_met(condition: Condition, readings: Readings, stamp: Stamp) -> Bool {
  match condition {
    :reading(name, test) => passes(test, readings.get(name)?.value)
    :hours(start, end) => is_in_hours(stamp, start, end)
    :days(days) => any day in days { day == stamp.weekday() }
  }
}

pub spec fn passes(test: Test, reading: Value?) -> Bool {
  match (test, reading) {
    (_, none | some(:unavailable)) => false
    (:equals(wanted), some(value)) => value == wanted
    (:differs(unwanted), some(value)) => value != unwanted
    (:above(limit), some(:number(amount))) => limit < amount
    (:below(limit), some(:number(amount))) => amount < limit
    (_, some(:word(_))) => false
  }
}

pub spec fn is_in_hours(stamp: Stamp, start: TimeOfDay, end: TimeOfDay) -> Bool {
  ms_until(start, stamp.time_of_day()) < ms_until(start, end)
}

spec fn ms_until(from: TimeOfDay, to: TimeOfDay) -> Int {
  (to.ms_since_midnight() - from.ms_since_midnight()).floor_mod(86_400_000)
}
