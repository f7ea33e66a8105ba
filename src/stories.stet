// Tells how a change came about, from its first cause to the device's report.
import ./history { Change, History, OrderId }
import ./log { EntryId }
import ./stamp { Stamp }
import ./wording

data Step { stamp: Stamp, text: Text }

// Returns the story's lines.
pub fn tell(history: History, change: Change) -> List<Text> {
  report = history.entry(change.entry)
  from = if change.before is some(before) { "{before} " } else { "" }
  var story: List<Text> = [
    "{report.stamp}  {report.name} {from}-> {report.value}: {blame(history, change)}",
  ]

  for step in steps_to(history, change) {
    story.push("  {wording.time_beside(step.stamp, report.stamp)}  {step.text}")
  }

  story
}

fn blame(history: History, change: Change) -> Text {
  if not history.is_explained(change) { return "unexplained" }
  change.orders.map(order => wording.sender(history, order)).join(", or ")
}

fn steps_to(history: History, change: Change) -> List<Step> {
  steps = change.orders.map(order => order_step(history, order))
  steps + [report_step(history, change)]
}

fn logged(history: History, id: EntryId, text: Str) -> Step {
  entry = history.entry(id)
  Step { stamp: entry.stamp, text: "{text} (line {entry.line})" }
}

fn order_step(history: History, id: OrderId) -> Step {
  order = history.orders[id]
  wish = "{order.device} {order.value}"
  logged(history, order.entry, match order.sender {
    :person(name) => "{name} commanded {wish}"
    :unknown => "no rule or person accounts for the command {wish}"
  })
}

fn report_step(history: History, change: Change) -> Step {
  report = history.entry(change.entry)
  news = "{report.name} reported {report.value}"
  order = change.orders.first()
    else return logged(history, change.entry, "{news}, with no order waiting for that")
  delay = report.stamp.at - history.entry(history.orders[order].entry).stamp.at
  logged(history, change.entry, "{news}, {wording.duration(delay)} after it was told to")
}
