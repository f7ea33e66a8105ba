// Finds a made-up home's loops by tracing each firing all the way back to its first cause.
import ./history { History }
import ./homes
import ./loops
import ./stories

// A change, and the firing that made it.
data Deed { change: Int, firing: Int, rule: Int }

fn deed_of(history: History, change: Int) -> Deed? {
  :rule(firing) = history.orders[try history.changes[change].orders.first()].sender else return none
  Deed { change, firing: Int(firing), rule: Int(history.firings[firing].run.rule) }
}

// The change on that line, or else the last to begin of those that its sensor could be noticing.
fn change_at(history: History, line: Int) -> Int? {
  reading = history.log.entries[line]
  if reading.kind is not :sensor {
    return history.changes.find_where(each => Int(each.entry) == line)
  }

  var latest: (Int, Int)? = none
  for id, change in history.changes {
    moved = history.entry(change.entry)
    began = Int(change.orders.first().map(order => history.orders[order].entry) else change.entry)
    is_noticed = (history.home.profiles.get(moved.name)?.influences else []).any(influence => {
      influence.sensor == reading.name and reading.stamp.at <= moved.stamp.at + influence.delay
    })

    if is_noticed and began < line { latest = max(latest else (began, id), (began, id)) }
  }

  latest?.1
}

fn cause_of(history: History, deed: Deed) -> Deed? {
  line = try history.firings[deed.firing].run.spark.entry()
  deed_of(history, try change_at(history, Int(line)))
}

// The deeds that led to this one, and then itself.
fn ancestry(history: History, deed: Deed) -> List<Deed> {
  cause = cause_of(history, deed) else return [deed]
  ancestry(history, cause) + [deed]
}

// Walks the chain, and cuts out a lap whenever a rule comes up again. Returns the lap that its last
// deed closes, if any.
fn closed_lap(chain: [Deed]) -> List<Deed>? {
  var path = List<Deed>(), lap: List<Deed>? = none
  for deed in chain {
    lap = none
    if path.find_where(each => each.rule == deed.rule) is some(start) {
      lap = path.split_off(start) + [deed]
    }

    path.push(deed)
  }

  lap
}

// Each loop's rules, starting from the lowest, with the changes of each of its laps.
fn expected_loops(history: History) -> List<(List<Int>, List<List<Int>>)> {
  deeds = List.filled_by(history.changes.size, id => id).filter_map(id => deed_of(history, id))
  var found = Map<List<Int>, List<List<Int>>>()
  for firing in 0..history.firings.size {
    deed = deeds.first_where(each => each.firing == firing) else continue
    lap = closed_lap(ancestry(history, deed)) else continue
    var rules = lap[1..].map(each => each.rule)
    while rules.min() != rules[0] { rules = rules[1..] + [rules[0]] }
    found.get_or_insert(rules, []).push(lap.map(each => each.change))
  }

  found.map((rules, laps) => (rules, laps))
}

test "every loop is found, with each of its laps, and nothing else" (seed: Int) {
  history = homes.trial(seed).history
  found = loops.find(history).map(each => {
    (each.rules.map(id => Int(id)), each.laps.map(lap => lap.changes.map(id => Int(id))))
  })

  expect found == expected_loops(history)
}

test "in every lap, what a rule did led to its acting again" (seed: Int) {
  history = homes.trial(seed).history
  for lap in loops.find(history).flat_map(found => found.laps) {
    [first, .., last] = lap.changes.filter_map(id => deed_of(history, Int(id)))
      else panic("a lap has two changes by rules")
    expect first.rule == last.rule and first.firing < last.firing
    expect ancestry(history, last).has(first)
  }
}

// Whether the first deed is by one of the rules from the second round to that one's acting again.
fn is_by_loop(history: History, chain: [Deed]) -> Bool {
  [deed, next, ..] = chain else return false
  again = chain.find_last_where(each => each.rule == next.rule) else return false
  history.author(history.changes[deed.change].orders[0]) is :rule(_)
    and again > 1
    and chain[1..again].any(each => each.rule == deed.rule)
}

// The numbers of the log's lines that a story cites.
fn lines_in(story: [Text]) -> List<Int> {
  story.filter_map(step => step.cut_text("(line ").1?.cut(')').0.to_int())
}

fn check_story(history: History, last: Deed) {
  chain = ancestry(history, last)
  story = stories.tell(history, history.changes[last.change])
  if lines_in(story.filter(step => step.ends_with("as a feedback loop went on"))) is [line] {
    blamed = change_at(history, line - 1)
    expect chain.find_where(deed => deed.change == blamed) is some(at)
      and is_by_loop(history, chain[at..])
    return
  }

  spark = history.firings[chain[0].firing].run.spark.entry() else return
  causes = if change_at(history, Int(spark)) is some(first) {
    lines_in(stories.tell(history, history.changes[first]))
  } else {
    [history.entry(spark).line]
  }

  expect Set.of(lines_in(story)).has_all(Set.of(causes))
}

test "a story goes back to its first cause, or to a change by one of a loop's own rules" {
  history = homes.trial(each(0..3000)).history
  for change in 0..history.changes.size {
    check_story(history, deed_of(history, change) else continue)
  }
}

test "the made-up homes have plenty of loops, some of several rules" {
  found =
    List.filled_by(1000, seed => homes.trial(seed)).flat_map(tried => expected_loops(tried.history))
  expect found.count(((rules, _)) => rules.size == 1) >= 10
  expect found.count(((rules, _)) => rules.size > 1) >= 10
  expect found.count(((_, laps)) => laps.size > 1) >= 10
}
