// The proofs end at what the replay finds. These check that the printed report says the same.
import ./blinds
import ./helpers { Gap, history_of, printed }
import ./history { Change, FiringId }
import ./homes

fn section(lines: [Text], title: Str) -> List<Text> {
  start = lines.find_where(line => line.starts_with("== {title}")) else panic("it has each section")
  rest = lines[start + 1..]
  copy rest[..rest.find_where(line => line.starts_with("==")) else rest.size]
}

fn rule_name(history: History, firing: FiringId) -> Text {
  "rule \"{history.home.rules[history.firings[firing].run.rule].name}\""
}

// What a headline has to call the sender of an order.
fn sender_name(history: History, id: OrderId) -> Text {
  match history.orders[id].sender {
    :rule(firing) => rule_name(history, firing)
    :wall_switch => "a resident at {history.entry(history.orders[id].entry).name}"
    :person(name) => name
    :unknown => "an unexplained command"
  }
}

fn sender_names(history: History, id: OrderId) -> List<Text> {
  [sender_name(history, id)] + history.orders[id].also_fired.map(each => rule_name(history, each))
}

fn is_resident_named(blame: Str) -> Bool {
  ["a resident", "Anna", "Ben"].any(who => blame.contains(who))
}

fn check_blame(history: History, change: Change, blame: Str) {
  if change.orders.all(id => history.orders[id].sender is :unknown) {
    expect blame == "unexplained"
    return
  }

  var names = change.orders.flat_map(id => sender_names(history, id))
  expect names.all(name => blame.contains(name))
  suspects = blame.split_text(", or ").list()
  if suspects.any(suspect => is_resident_named(suspect) and not suspect.starts_with("a late")) {
    names += change.lapsed.flat_map(id => sender_names(history, id))
    expect names.all(name => blame.contains(name))
  }

  expect suspects.all(suspect => names.any(name => suspect.contains(name)))
  expect Set.of(suspects).size == suspects.size
}

test "each change has one story, which names all its senders and nobody else" (seed: Int) {
  tried = homes.trial(seed)
  history = tried.history
  lines = printed(history, tried.limits)
  headlines = section(lines, "Stories").filter(line => line.starts_with("2027"))
  expect headlines.size == history.changes.size
  for index, change in history.changes {
    entry = history.entry(change.entry)
    (event, some(blame)) = headlines[index].cut_text(": ") else panic("a headline has two parts")
    expect event.starts_with("{entry.stamp}  {entry.name} ") and event.ends_with("-> {entry.value}")
    check_blame(history, change, blame)
  }

  expect lines[0].starts_with("{headlines.size} change")
  expect lines[0].ends_with(
    ", {headlines.count(line => line.ends_with(": unexplained"))} unexplained."
  )
}

test "each reversal and each lap is counted in its own section" (seed: Int) {
  tried = homes.trial(seed)
  lines = printed(tried.history, tried.limits)
  found = reversals.find(tried.history, tried.limits)
  for kind in Kind.all {
    part = section(lines, kind.title)
    unlisted = part.filter_map(line => line.strip_prefix("  and ")?.trim_suffix(" more").to_int())
    expect part.count(line => line.contains(" later, ")) + unlisted.sum()
      == found.count(each => each.kind == kind)
    expect kind is :fight or unlisted.is_empty()
  }

  laps = section(lines, "Feedback loops").filter_map(line => line.strip_prefix("  Went around "))
  expect laps.map(line => line.words().first()?.to_int() else 1)
    == loops.find(tried.history).map(each => each.laps.size)
}

test "a story shows the reading that each condition was judged by" (seed: Int) {
  history = homes.trial(seed).history
  for fired in history.firings {
    expect fired.checks.map(check => check.condition)
      == history.home.rules[fired.run.rule].conditions
    for check in fired.checks {
      :reading(name, _) = check.condition else continue
      expect check.entry.map(id => Int(id))
        == history.log.entries[..fired.lines_read].find_last_where(entry => {
          entry.name == name and entry.kind is not :command
        })
    }
  }
}

fn seesaw() -> History {
  var log = "07:00:00 state fan off\n07:00:00 state lamp off\n"
  for second in 1..=9 {
    value = if second % 2 == 1 { "on" } else { "off" }
    log += "07:00:0{second} command lamp {value}\n07:00:0{second} state lamp {value}\n"
  }

  history_of(log, """
    rule Up
      when lamp is off
      if day is thursday or friday
      set lamp to on
    rule Down
      when lamp is on
      set lamp to off
    """)
}

test "only a pair's first three fights are listed" {
  fights = section(printed(seesaw()), Kind.fight.title)
  expect fights[1] == "lamp: rule \"Down\" reversed rule \"Up\", 4 times"
  expect fights[7..9] == ["    1s later, rule \"Down\" set it to off (line 13)", "  and 1 more"]
}

test "a loop is left out if none of its changes is selected" {
  expect printed(seesaw(), Limits {}, Selection { devices: ["lamp"] }).has("== Feedback loops")
  expect printed(seesaw(), Limits {}, Selection { devices: ["fan"] }).has("== Feedback loops: none")
}

test "a loop between devices rests on no inferred link" {
  expect not printed(seesaw()).any(line => line.contains("inferred"))
}

test "a story says which day a condition on the day was judged by" {
  expect printed(seesaw()).has("  07:00:00    if day is thursday or friday: it was friday")
}

test "a headline names each rule that called for its command, by a press or by itself" {
  for seed in 0..300 {
    history = homes.trial(seed).history
    for change in history.changes.filter(each => history.is_explained(each)) {
      suspects = stories.headline(history, change).cut_text(": ").1?.split_text(", or ").list()
      for firing in change.orders.flat_map(id => history.orders[id].also_fired) {
        name = rule_name(history, firing)
        press = history.press_answered_at_once(firing).map(id => copy history.entry(id).name)
        expected = if press is some(switch) {
          "a resident at {switch} (through {name})"
        } else {
          name
        }

        expect suspects?.has(expected) == true
      }
    }
  }
}

// Returns each story's lines.
fn stories_in(lines: [Text]) -> List<List<Text>> {
  var told = List<List<Text>>()
  for line in section(lines, "Stories").filter(each => not each.is_empty()) {
    if not line.starts_with(" ") { told.push([]) }
    told[told.size - 1].push(line)
  }

  told
}

fn blame_in(story: [Text]) -> Text { story[0].cut_text(": ").1 else panic("it has two parts") }

// The story of a movement mustn't say anything of a change that the change's own story denies.
fn check_joined_blame(own: Str, joined: Str) {
  expect (joined == "unexplained") == (own == "unexplained")
  suspects = own.split_text(", or ").map(suspect => copy suspect.cut_text(" (through").0)
  expect suspects.any(suspect => joined.contains(suspect))
  if is_resident_named(joined) {
    expect suspects.all(suspect => joined.contains(suspect.trim_prefix("a late answer to ")))
  }
}

test "joining tells each selected change once, and changes nothing else" (seed: Int, gap: Gap) {
  tried = if seed % 2 == 0 { homes.trial(seed) } else { blinds.inexact_trial(seed) }
  history = tried.history
  selection = match seed.floor_mod(3) {
    0 => Selection {}
    1 => Selection { devices: ["blind"] }
    else => Selection { days: [history.log.entries[0].stamp.date()] }
  }

  plain = printed(history, tried.limits, selection)
  joined = printed(history, tried.limits, Selection { ..selection, join_within: 1s * gap })
  heading = plain.find_where(line => line.starts_with("== Stories")) else panic("it has one")
  expect joined[..heading + 1] == plain[..heading + 1]

  // Each story takes the changes that it tells off this list, with their own stories.
  changes = history.changes.filter(change => selection.has_change(history, change))
  own_stories = stories_in(plain)
  var untold = List.filled_by(changes.size, i => (changes[i], own_stories[i]))
  for story in stories_in(joined) {
    var told = List<Change>()
    for line in story.filter(each => each.contains(" passed ")) {
      (change, own) = untold.remove(
        untold.find_where(((each, _)) => {
          entry = history.entry(each.entry)
          line.ends_with(
            "{entry.stamp.time_of_day()}  {entry.name} passed {entry.value} (line {entry.line})"
          )
        }) else panic("it's told twice, or isn't a change")
      )
      check_joined_blame(blame_in(own), blame_in(story))
      told.push(change)
    }

    // Devices' reports come in order, so the last change is its device's oldest that's untold.
    device = story[0].words().get(2) else panic("a headline names its device")
    (last, own) = untold.remove(
      untold.find_where(((each, _)) => { history.entry(each.entry).name == device })
        else panic("it has a last change")
    )
    expect story[1..].filter(line => not line.contains(" passed ")) == own[1..]
    before = (told.first() else last).before
    expect story[0] == stories.headline(history, Change { ..last, before })
  }

  expect untold.is_empty()
}
