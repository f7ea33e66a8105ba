// Tells how a change came about, from its first cause to the device's report.
import ./firing { Check, Firing, Spark }
import ./history { Alibi, Change, History, Order, OrderId }
import ./log { EntryId }
import ./rules { RuleId }
import ./stamp { Stamp }
import ./wording

data Step { stamp: Stamp, text: Text }

pub fn headline(history: History, change: Change, passed: [Change] = []) -> Text {
  report = history.entry(change.entry)
  first = passed.first() else change
  from = if first.before is some(before) { "{before} " } else { "" }
  blame = if history.is_explained(change) {
    wording.suspects(history, change).join(", or ")
  } else {
    "unexplained"
  }

  "{report.stamp}  {report.name} {from}-> {report.value}: {blame}"
}

// Returns the story's lines. If the change ends a movement, `passed` has that movement's earlier
// changes, oldest first.
pub fn tell(history: History, change: Change, passed: [Change] = []) -> List<Text> {
  report = history.entry(change.entry)
  var story: List<Text> = [headline(history, change, passed)]
  for step in steps_to(history, change, passed) {
    story.push("  {wording.time_beside(step.stamp, report.stamp)}  {step.text}")
  }

  story
}

// Each change in the chain set off the rule behind the next one. Where a change may confirm several
// orders, the chain follows the oldest.
fn steps_to(history: History, last: Change, passed: [Change]) -> List<Step> {
  var change = last, rules_met = List<RuleId>(), steps = change_steps(history, last, passed)
  while history.firing_behind(change) is some(firing) {
    run = history.firings[firing].run
    spark = spark_step(history, run.spark)
    cause = history.change_behind(run.spark) else {
      steps.insert(0, spark)
      break
    }

    // A rule that comes up again is in a loop with all those since, which may reach back for hours.
    change = history.changes[cause]
    if rules_met.find(run.rule) is some(start)
        and is_by_one_of(history, change, rules_met[start..]) {
      steps.insert(0, Step { ..spark, text: "{spark.text}, as a feedback loop went on" })
      break
    }

    rules_met.push(run.rule)
    if run.spark.entry() != change.entry { steps.insert(0, spark) }
    steps = change_steps(history, change) + steps
  }

  steps.sorted_by(step => step.stamp.at)
}

fn is_by_one_of(history: History, change: Change, rules: [RuleId]) -> Bool {
  change.orders.first() is some(order) and history.author(order) is :rule(rule) and rules.has(rule)
}

fn change_steps(history: History, change: Change, passed: [Change] = []) -> List<Step> {
  var steps = List<Step>(), shown = copy change.orders
  if change.fulfilled is some(id) { shown.push_unique(id) }
  for index, id in shown.sorted() {
    order = history.orders[id]
    if order.sender is :rule(firing) {
      if index > 0 {
        steps.push(spark_step(history, history.firings[firing].run.spark))
      }

      steps.append(firing_steps(history, history.firings[firing]))
    }

    steps.push(order_step(history, order))
    steps.append(alibi_steps(history, order.entry))
  }

  for firing in history.also_fired(change) {
    steps.push(spark_step(history, history.firings[firing].run.spark))
    steps.append(firing_steps(history, history.firings[firing]))
  }

  // Sorting by time is stable, so in their instants these stay between the orders and the report.
  for earlier in passed { steps.push(passed_step(history, earlier)) }

  steps.push(report_step(history, change))
  for order in change.lapsed {
    steps.push(lapsed_step(history, change, history.orders[order]))
  }

  steps.append(alibi_steps(history, change.entry))
  steps
}

fn logged(history: History, id: EntryId, text: Str) -> Step {
  entry = history.entry(id)
  Step { stamp: entry.stamp, text: "{text} (line {entry.line})" }
}

fn spark_step(history: History, spark: Spark) -> Step {
  match spark {
    :logged(id, before) => {
      news = wording.news(history.entry(id), before)
      change = history.affected.get(id) else return logged(history, id, news)
      device = history.entry(history.changes[change].entry).name
      logged(history, id, "{news}, probably because of {device}")
    }
    :clock(stamp) => Step { stamp, text: "the clock reached {stamp.time_of_day()}" }
  }
}

fn firing_steps(history: History, fired: Firing) -> List<Step> {
  rule = wording.rule(history, fired.run.rule)
  text = "{rule} fired, as it does {wording.occasion(history, fired.run)}"
  var steps: List<Step> = [Step { stamp: fired.stamp, text }]
  for check in fired.checks {
    steps.push(Step {
      stamp: fired.stamp,
      text: "  if {wording.check(history, check, fired.stamp)}",
    })
  }

  steps
}

fn order_step(history: History, order: Order) -> Step {
  wish = "{order.device} {order.value}"
  logged(history, order.entry, match order.sender {
    :rule(_) => "the hub commanded {wish}"
    :wall_switch => "{wording.news(history.entry(order.entry), none)}, wired to set {wish}"
    :person(name) => "{name} commanded {wish}"
    :unknown => "no rule or person accounts for the command {wish}"
  })
}

fn passed_step(history: History, change: Change) -> Step {
  report = history.entry(change.entry)
  logged(history, change.entry, "{report.name} passed {report.value}")
}

fn report_step(history: History, change: Change) -> Step {
  report = history.entry(change.entry)
  news = "{report.name} reported {report.value}"
  oldest = change.orders.first()
    else return logged(history, change.entry, "{news}, with no order waiting for that")
  order = history.orders[change.fulfilled else oldest]
  if change.fulfilled is none {
    return logged(history, change.entry, "{news}, on its way to {order.value}")
  }

  taken = if order.value == report.value { "" } else { ", taken as {order.value}" }
  delay = report.stamp.at - history.entry(order.entry).stamp.at
  logged(history, change.entry, "{news}{taken}, {wording.duration(delay)} after it was told to")
}

fn lapsed_step(history: History, change: Change, order: Order) -> Step {
  (report, given) = (history.entry(change.entry), history.entry(order.entry))
  wish = if order.value == report.value { "it" } else { "{order.value}" }
  asked = "{wording.senders(history, order).join(" or ")} had asked for {wish}"
  gap = wording.duration(report.stamp.at - given.stamp.at)
  verdict = if change.orders.is_empty() {
    "too long ago to count"
  } else {
    "so this may be a late answer"
  }

  Step { stamp: report.stamp, text: "  {asked} {gap} earlier (line {given.line}), {verdict}" }
}

fn alibi_steps(history: History, entry: EntryId) -> List<Step> {
  alibis = history.alibis.get(entry) else return []
  now = history.entry(entry).stamp
  alibis.map(alibi => Step {
    stamp: now,
    text: "  no link to {wording.rule(history, alibi.rule)}: {excuse(history, alibi, now)}",
  })
}

fn excuse(history: History, alibi: Alibi, now: Stamp) -> Text {
  match alibi.activity {
    :idle => "nothing had set it off"
    :timing(until) => "its timer had until {wording.time_beside(until, now)} to run"
    :canceled(id) => {
      by = history.entry(id)
      when = wording.time_beside(by.stamp, now)
      "its timer was canceled at {when}, by {by.name} {by.value} (line {by.line})"
    }
    :blocked(stamp, check) => {
      when = wording.time_beside(stamp, now)
      "at {when} it could fire only if {wording.check(history, check, stamp)}"
    }
    :fired(stamp) => "it last fired at {wording.time_beside(stamp, now)}"
  }
}
