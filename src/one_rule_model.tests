// Works out when one rule with a `for`, a `wait`, a cancel and a condition fires, by searching the
// whole log for each question. It shares no code with the replay. firings_model.tests has the model
// of several rules at once.
import ./helpers { Seconds, history_of, time_after }

type Sensor = trigger | canceler | condition
type Level = on | off | unavailable

data Sample { pause: Seconds, sensor: Sensor, level: Level }
data Line { at: Int, sensor: Sensor, level: Level }
data Plan { hold: Seconds, wait: Seconds, has_canceler: Bool, has_condition: Bool }

fn Plan.can_cancel(self) -> Bool { @has_canceler and @hold + @wait > 0 }

fn Plan.rule(self) -> Text {
  var text = "rule Tried\nset lamp to on\nwhen trigger is on"
  if @hold > 0 { text += " for {@hold}s" }
  if @wait > 0 { text += "\nwait {@wait}s" }
  if @can_cancel() { text += "\ncancel when canceler is on" }
  if @has_condition { text += "\nif condition is not off" }
  text
}

fn level_in(lines: [Line], sensor: Sensor) -> Level? {
  lines.last_where(line => line.sensor == sensor)?.level
}

fn turns_on(lines: [Line], index: Int, sensor: Sensor) -> Bool {
  lines[index].sensor == sensor
    and lines[index].level is :on
    and level_in(lines[..index], sensor) != :on
}

// A point in the replay: its time, and how many lines have been read by then.
data Point { at: Int, lines_read: Int }

fn after(lines: [Line], start: Point, delay: Int) -> Point {
  if delay == 0 { return start }
  Point { at: start.at + delay, lines_read: lines.count(line => line.at <= start.at + delay) }
}

fn is_canceled(plan: Plan, lines: [Line], start: Point, end: Point) -> Bool {
  for index in start.lines_read..end.lines_read {
    if plan.can_cancel() and turns_on(lines, index, :canceler) { return true }
  }

  false
}

fn expected_firings(plan: Plan, lines: [Line]) -> List<Int> {
  var triggered = List<Point>()
  for index, line in lines {
    if not turns_on(lines, index, :trigger) { continue }
    start = Point { at: line.at, lines_read: index + 1 }
    end = after(lines, start, plan.hold)
    meanwhile = lines[start.lines_read..end.lines_read]
    is_held = meanwhile.all(other => other.sensor is not :trigger or other.level is :on)
    if is_held and not is_canceled(plan, lines, start, end) { triggered.push(end) }
  }

  var times = List<Int>()
  for index, start in triggered {
    end = after(lines, start, plan.wait)

    // In a tie, a line comes before a timer, and an older timer before a newer one.
    is_restarted = plan.wait > 0
      and triggered.get(index + 1) is some(next)
      and (next.at < end.at or (next.at == end.at and plan.hold == 0))
    holds = not plan.has_condition or level_in(lines[..end.lines_read], :condition) == :on
    if holds and not is_restarted and not is_canceled(plan, lines, start, end) {
      times.push(end.at)
    }
  }

  times
}

test "one delayed rule fires exactly when the model says" (plan: Plan, samples: List<Sample>) {
  var lines = List<Line>(), now = 0
  for sample in samples {
    now += sample.pause
    lines.push(Line { at: now, sensor: sample.sensor, level: sample.level })
  }

  log = lines.map(line => "{time_after(line.at)} sensor {line.sensor} {line.level}\n").join("")
  history = history_of(log + "23:00:00 sensor end 0", plan.rule())
  expect history.firings.map(firing => "{firing.stamp.time_of_day()}")
    == expected_firings(plan, lines).map(time_after)
}
