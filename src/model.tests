// Tries the replay on generated homes. The models here work by searching the whole log for each
// question, and share no code with the replay.
import ./helpers { history_of }
import ./limits { Limits }
import ./report
import ./reversals
import ./selection { Selection }

fn clock(second: Int) -> Text {
  "{(second / 3600).zero_pad(2)}:{(second / 60 % 60).zero_pad(2)}:{(second % 60).zero_pad(2)}"
}

// These are small, so that timers often end in the same instant as a reading.
type Seconds = Int where 0 <= it <= 3
type Sensor = trigger | canceler | condition
type Level = on | off | unavailable

data Sample { pause: Seconds, sensor: Sensor, level: Level }
data Line { at: Int, sensor: Sensor, level: Level }
data Plan { hold: Seconds, wait: Seconds, has_canceler: Bool, has_condition: Bool }

fn Plan.can_cancel(self) -> Bool { @has_canceler and @hold + @wait > 0 }

fn Plan.rule(self) -> Text {
  var text = "rule Tried\nset lamp to on\nwhen trigger is on"
  if @hold > 0 { text += " for {@hold}s" }
  if @wait > 0 { text += "\nwait {@wait}s" }
  if @can_cancel() { text += "\ncancel when canceler is on" }
  if @has_condition { text += "\nif condition is not off" }
  text
}

fn level_in(lines: [Line], sensor: Sensor) -> Level? {
  lines.last_where(line => line.sensor == sensor)?.level
}

fn turns_on(lines: [Line], index: Int, sensor: Sensor) -> Bool {
  lines[index].sensor == sensor
    and lines[index].level is :on
    and level_in(lines[..index], sensor) != :on
}

// A point in the replay: its time, and how many lines have been read by then.
data Point { at: Int, lines_read: Int }

fn after(lines: [Line], start: Point, delay: Int) -> Point {
  if delay == 0 { return start }
  Point { at: start.at + delay, lines_read: lines.count(line => line.at <= start.at + delay) }
}

fn is_canceled(plan: Plan, lines: [Line], start: Point, end: Point) -> Bool {
  for index in start.lines_read..end.lines_read {
    if plan.can_cancel() and turns_on(lines, index, :canceler) { return true }
  }

  false
}

fn expected_firings(plan: Plan, lines: [Line]) -> List<Int> {
  var triggered = List<Point>()
  for index, line in lines {
    if not turns_on(lines, index, :trigger) { continue }
    start = Point { at: line.at, lines_read: index + 1 }
    end = after(lines, start, plan.hold)
    meanwhile = lines[start.lines_read..end.lines_read]
    is_held = meanwhile.all(other => other.sensor is not :trigger or other.level is :on)
    if is_held and not is_canceled(plan, lines, start, end) { triggered.push(end) }
  }

  var times = List<Int>()
  for index, start in triggered {
    end = after(lines, start, plan.wait)

    // In a tie, a line comes before a timer, and an older timer before a newer one.
    is_restarted = plan.wait > 0
      and triggered.get(index + 1) is some(next)
      and (next.at < end.at or (next.at == end.at and plan.hold == 0))
    holds = not plan.has_condition or level_in(lines[..end.lines_read], :condition) == :on
    if holds and not is_restarted and not is_canceled(plan, lines, start, end) {
      times.push(end.at)
    }
  }

  times
}

test "a rule fires exactly when the model says" (plan: Plan, samples: List<Sample>) {
  var lines = List<Line>(), now = 0
  for sample in samples {
    now += sample.pause
    lines.push(Line { at: now, sensor: sample.sensor, level: sample.level })
  }

  log = lines.map(line => "{clock(line.at)} sensor {line.sensor} {line.level}\n").join("")
  history = history_of(log + "23:00:00 sensor end 0", plan.rule())
  expect history.firings.map(firing => "{firing.stamp.time_of_day()}")
    == expected_firings(plan, lines).map(clock)
}

const busy_home = """
  device lamp
    reports within 4s
    affects lux within 3s
  switch rocker
    on sets lamp to on
    off sets lamp to off
  rule Dark
    when lux is off
    set lamp to on
  rule Bright
    when lux is on for 1s
    set lamp to off
  rule Thrift
    when lamp is on
    wait 2s
    cancel when rocker changes
    set lamp to off
  """

table Source | words: Str      | ending: Str {
  sensor     | "sensor lux"    | ""
  press      | "switch rocker" | ""
  app        | "command lamp"  | " by Anna"
  hub        | "command lamp"  | ""
  report     | "state lamp"    | ""
}

type OnOff = on | off

data Happening { pause: Seconds, source: Source, value: OnOff }

fn log_of(happenings: [Happening]) -> Text {
  var log = "", now = 0
  for each in happenings {
    now += each.pause
    log += "{clock(now)} {each.source.words} {each.value}{each.source.ending}\n"
  }

  log
}

test "every change is told once, and only blamed on a recent order for it" (all: List<Happening>) {
  history = history_of(log_of(all), busy_home)
  var state: OnOff? = none
  for index, happening in all {
    told = history.changes.filter(change => Int(change.entry) == index)
    if happening.source is not :report or state == happening.value {
      expect told.is_empty()
      continue
    }

    expect told.size == 1 or (state is none and told.is_empty())
    state = happening.value
    for id in told.flat_map(change => change.orders) {
      at = Int(history.orders[id].entry)
      expect at < index and all[at].value == happening.value
      expect all[at + 1..index + 1].sum(each => each.pause) <= 4
      expect (history.author(id) is :resident(_)) == (all[at].source is :press | :app)
    }
  }
}

test "where nobody is home, no resident is blamed for anything" (all: List<Happening>) {
  history = history_of(log_of(all.filter(each => each.source is not :press | :app)), busy_home)
  var text = ""
  report.write(history, Limits {}, Selection {}, line => text.add("{line}\n"))
  expect not text.contains("a resident") and not text.contains("Anna")
}

test "every undo is a resident's order against a rule's" (all: List<Happening>) {
  history = history_of(log_of(all), busy_home)
  for found in reversals.find(history, Limits {}).filter(each => each.kind is :undo) {
    (earlier, later) = (history.orders[found.earlier].entry, history.orders[found.later].entry)
    expect earlier < later and all[Int(earlier)].value != all[Int(later)].value
    expect all[Int(earlier)].source is :hub and all[Int(later)].source is :press | :app
  }

  report.write(history, Limits {}, Selection {}, _ => {})
}
