// Tells how a change came about, from its first cause to the device's report.
import ./firing { Check, Firing, Spark }
import ./history { Alibi, Change, History, Order, OrderId }
import ./log { EntryId }
import ./rules { RuleId }
import ./stamp { Stamp }
import ./wording

data Step { stamp: Stamp, text: Text }

// One change in a chain of causes.
data Link { change: read Change, opening: Opening }

// How a story tells what set a rule off.
type Opening =
  | plain         // It has a line of its own.
  | in_loop       // So it does, and that line says why the story goes no further back.
  | told_already  // It's the report that ends the link before.

pub fn headline(history: History, change: Change, passed: [Change] = []) -> Text {
  report = history.entry(change.entry)
  first = passed.first() else change
  from = if first.before is some(before) { "{before} " } else { "" }
  blame = if history.is_explained(change) {
    wording.suspects(history, change).join(", or ")
  } else {
    "unexplained"
  }

  "{report.stamp}  {report.name} {from}-> {report.value}: {blame}"
}

// Returns the story's lines. If the change ends a movement, `passed` has that movement's earlier
// changes, oldest first.
pub fn tell(history: History, change: Change, passed: [Change] = []) -> List<Text> {
  report = history.entry(change.entry)
  steps = steps_to(history, change, passed)
  var story = List<Text>()
  story.reserve(1 + steps.size)
  story.push(headline(history, change, passed))
  for step in steps {
    story.push("  {wording.time_beside(step.stamp, report.stamp)}  {step.text}")
  }

  story
}

fn steps_to(history: History, last: Change, passed: [Change]) -> List<Step> {
  var steps = List<Step>()
  for link in reverse chain_to(history, last) {
    tell_orders(edit steps, history, link)

    // Sorting by time is stable, so in their instants these stay between the orders and the report.
    if link.change.entry == last.entry {
      for earlier in passed { steps.push(passed_step(history, earlier)) }
    }

    tell_report(edit steps, history, link.change)
  }

  steps.sort_by(step => step.stamp.at)
  steps
}

// Returns the change, then the one that set off the rule behind its lead order, and so on back.
fn chain_to(history: History, last: Change) -> List<Link> {
  var chain = List<Link>(), rules_met = List<RuleId>(), change: read Change = last
  while history.firing_behind(change) is some(firing) {
    run = history.firings[firing].run
    cause = history.changes[history.change_behind(run.spark) else break]

    // A rule that comes up again is in a loop with all those since, which may reach back for hours.
    if rules_met.find(run.rule) is some(start)
        and is_by_one_of(history, cause, rules_met[start..]) {
      chain.push(Link { change, opening: :in_loop })
      return chain
    }

    is_set_off_by_report = run.spark.entry() == cause.entry
    chain.push(Link { change, opening: if is_set_off_by_report { :told_already } else { :plain } })
    rules_met.push(run.rule)
    change = cause
  }

  chain.push(Link { change, opening: :plain })
  chain
}

fn is_by_one_of(history: History, change: Change, rules: [RuleId]) -> Bool {
  change.lead_order() is some(order) and history.author(order) is :rule(rule) and rules.has(rule)
}

// Tells the change's orders and the rules behind them. The chain goes back only from the lead
// order, so every other rule has a plain opening.
fn tell_orders(edit steps: List<Step>, history: History, link: Link) {
  for id in link.change.shown_orders() {
    order = history.orders[id]
    if order.sender is :rule(firing) {
      opening = if link.change.lead_order() == id { link.opening } else { Opening.plain }
      tell_firing(edit steps, history, history.firings[firing], opening)
    }

    steps.push(order_step(history, order))
    steps.append(alibi_steps(history, order.entry))
  }

  for firing in history.also_fired(link.change) {
    tell_firing(edit steps, history, history.firings[firing], :plain)
  }
}

fn tell_report(edit steps: List<Step>, history: History, change: Change) {
  steps.push(report_step(history, change))
  for order in change.lapsed {
    steps.push(lapsed_step(history, change, history.orders[order]))
  }

  steps.append(alibi_steps(history, change.entry))
}

fn logged(history: History, id: EntryId, text: Str) -> Step {
  entry = history.entry(id)
  Step { stamp: entry.stamp, text: "{text} (line {entry.line})" }
}

fn spark_step(history: History, spark: Spark) -> Step {
  match spark {
    :logged(id, before) => {
      news = wording.news(history.entry(id), before)
      change = history.affected.get(id) else return logged(history, id, news)
      device = history.entry(history.changes[change].entry).name
      logged(history, id, "{news}, probably because of {device}")
    }
    :clock(stamp) => Step { stamp, text: "the clock reached {stamp.time_of_day()}" }
  }
}

fn tell_firing(edit steps: List<Step>, history: History, fired: Firing, opening: Opening) {
  if opening is not :told_already {
    var spark = spark_step(history, fired.run.spark)
    if opening is :in_loop { spark.text += ", as a feedback loop went on" }
    steps.push(spark)
  }

  rule = wording.rule(history, fired.run.rule)
  text = "{rule} fired, as it does {wording.occasion(history, fired.run)}"
  steps.push(Step { stamp: fired.stamp, text })
  for check in fired.checks {
    steps.push(Step {
      stamp: fired.stamp,
      text: "  if {wording.check(history, check, fired.stamp)}",
    })
  }
}

fn order_step(history: History, order: Order) -> Step {
  wish = "{order.device} {order.value}"
  logged(history, order.entry, match order.sender {
    :rule(_) => "the hub commanded {wish}"
    :wall_switch => "{wording.news(history.entry(order.entry), none)}, wired to set {wish}"
    :person(name) => "{name} commanded {wish}"
    :unknown => "no rule or person accounts for the command {wish}"
  })
}

fn passed_step(history: History, change: Change) -> Step {
  report = history.entry(change.entry)
  logged(history, change.entry, "{report.name} passed {report.value}")
}

fn report_step(history: History, change: Change) -> Step {
  report = history.entry(change.entry)
  news = "{report.name} reported {report.value}"
  id = change.reported_order()
    else return logged(history, change.entry, "{news}, with no order waiting for that")
  order = history.orders[id]
  if change.fulfilled is none {
    return logged(history, change.entry, "{news}, on its way to {order.value}")
  }

  taken = if order.value == report.value { "" } else { ", taken as {order.value}" }
  delay = report.stamp.at - history.entry(order.entry).stamp.at
  logged(history, change.entry, "{news}{taken}, {wording.duration(delay)} after it was told to")
}

fn lapsed_step(history: History, change: Change, order: Order) -> Step {
  (report, given) = (history.entry(change.entry), history.entry(order.entry))
  wish = if order.value == report.value { "it" } else { "{order.value}" }
  asked = "{wording.senders(history, order).join(" or ")} had asked for {wish}"
  gap = wording.duration(report.stamp.at - given.stamp.at)
  verdict = if change.orders.is_empty() {
    "too long ago to count"
  } else {
    "so this may be a late answer"
  }

  Step { stamp: report.stamp, text: "  {asked} {gap} earlier (line {given.line}), {verdict}" }
}

fn alibi_steps(history: History, entry: EntryId) -> List<Step> {
  alibis = history.alibis.get(entry) else return []
  now = history.entry(entry).stamp
  alibis.map(alibi => Step {
    stamp: now,
    text: "  no link to {wording.rule(history, alibi.rule)}: {excuse(history, alibi, now)}",
  })
}

fn excuse(history: History, alibi: Alibi, now: Stamp) -> Text {
  match alibi.activity {
    :idle => "nothing had set it off"
    :timing(until) => "its timer had until {wording.time_beside(until, now)} to run"
    :canceled(id) => {
      by = history.entry(id)
      when = wording.time_beside(by.stamp, now)
      "its timer was canceled at {when}, by {by.name} {by.value} (line {by.line})"
    }
    :blocked(stamp, check) => {
      when = wording.time_beside(stamp, now)
      "at {when} it could fire only if {wording.check(history, check, stamp)}"
    }
    :fired(stamp) => "it last fired at {wording.time_beside(stamp, now)}"
  }
}
