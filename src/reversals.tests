import ./helpers { history_of }

const rules = """
  device lamp
    reports within 1m
  switch rocker
    up sets lamp to on
    down sets lamp to off
  rule Welcome
    when motion is detected
    set lamp to on
  rule Thrift
    when meter is high
    when remote is off
    set lamp to off
  """

// Sums up each reversal, as in "undo 3 5", with the lines of its two orders.
fn reversals_in(log: Str, more_rules: Str = "") -> List<Text> {
  reversals_under("{rules}\n{more_rules}", log)
}

fn reversals_under(home: Str, log: Str) -> List<Text> {
  history = history_of("06:00:00 state lamp off\n{log}", home)
  find(history, Limits {}).map(found => {
    lines = [found.earlier, found.later].map(id => history.entry(history.orders[id].entry).line)
    "{found.kind} {lines[0]} {lines[1]}"
  })
}

const ordered = "07:00:00 sensor motion detected\n07:00:00 command lamp on\n"
const confirmed = ordered + "07:00:40 state lamp on\n"

test "a resident can undo a rule by a switch, an app or a rule's button" {
  expect reversals_in(confirmed + "07:01:00 switch rocker down") == ["undo 3 5"]
  expect reversals_in(confirmed + "07:01:00 command lamp off by Anna") == ["undo 3 5"]
  expect reversals_in(confirmed + "07:01:00 switch remote off\n07:01:00 command lamp off")
    == ["undo 3 6"]
}

test "the time to undo runs from the device's confirmation" {
  expect reversals_in(confirmed + "07:02:40 switch rocker down") == ["undo 3 5"]
  expect reversals_in(confirmed + "07:02:41 switch rocker down").is_empty()
}

test "a confirmation that's too late gives no undo, until the device is allowed longer" {
  log = ordered + "07:01:01 state lamp on\n07:01:10 switch rocker down"
  expect reversals_in(log).is_empty()
  expect reversals_under(rules.replace("within 1m", "within 2m"), log) == ["undo 3 5"]
}

test "a resident can undo a command that's still under way, but not one that was lost" {
  expect reversals_in(ordered + "07:00:30 switch rocker down") == ["undo 3 4"]
  expect reversals_in(ordered + "07:01:01 switch rocker down").is_empty()
}

test "an order that the device got partway through wasn't lost, and can still be undone" {
  log = ordered + "07:00:05 state lamp warming\n07:01:10 switch rocker "
  home = rules.replace("reports within 1m", "reports within 1m\npasses warming before on")
  expect reversals_under(home, log + "down") == ["undo 3 5"]
  expect reversals_under(home, log + "up").is_empty()
}

test "an order that a dimmer stopped just short of can still be undone" {
  log = "06:00:00 state dimmer 0\n07:00:00 sensor door open\n07:00:00 command dimmer 100\n"
    + "07:00:02 state dimmer 97\n07:00:40 command dimmer"
  glow = "device dimmer\nmoves gradually\nrule Glow\nwhen door is open\nset dimmer to 100"
  expect reversals_in("{log} {each(0, 96)} by Ben", glow) == ["undo 4 6"]
  expect reversals_in("{log} {each(97, 98, 100)} by Ben", glow).is_empty()
}

test "a report, or a command from nobody, is never an undo" {
  expect reversals_in(confirmed + "07:00:50 {each("state", "command")} lamp off").is_empty()
}

test "a late confirmation of the opposite order isn't an undo" {
  log = "06:59:50 command lamp on by Anna\n06:59:51 state lamp on\n06:59:59 switch rocker down\n"
  expect reversals_in(log + ordered + "07:00:10 state lamp off\n07:00:11 state lamp on")
    == ["override 4 6"]
}

test "a rule that changed nothing can't be undone" {
  expect reversals_in("06:30:00 state lamp on\n{ordered}07:00:10 switch rocker down").is_empty()
}

test "a resident who reverses an unexplained change isn't undoing the rule before it" {
  log = confirmed + "07:00:45 state lamp off\n07:00:50 state lamp on\n07:00:55 switch rocker down"
  expect reversals_in(log).is_empty()
}

test "what's undone is the order that the change is put down to, and not a lost one before it" {
  ending = "07:00:50 command lamp on\n07:01:05 state lamp on\n07:01:10 switch rocker down"
  porch = "rule Porch\nwhen gate is open\nset lamp to on"
  expect reversals_in("{ordered}07:00:50 sensor gate open\n{ending}", porch) == ["undo 5 7"]
  expect reversals_in(ordered + ending).is_empty()
}

test "rules fight if one promptly reverses the other" {
  thrift = "sensor meter high\n07:01:40 command lamp off"
  expect reversals_in("{confirmed}07:01:40 {thrift}") == ["fight 3 6"]
  expect reversals_in("{confirmed}07:01:40 {thrift.replace(":40", ":41")}").is_empty()
}

test "a staircase timer doesn't override the press that started it" {
  log = "07:00:00 switch rocker up\n07:00:01 state lamp on\n07:01:00 command lamp off"
  expect reversals_in(log, "rule Stairs\nwhen rocker is up\nwait 1m\nset lamp to off").is_empty()
}

test "a restarted timer doesn't override its first press, but one that starts afresh does" {
  stairs = "rule Stairs\nwhen rocker is up\nwhen gate is open\nwait 1m\ncancel when gate is shut\n"
    + "set lamp to off"
  start = "07:00:00 switch rocker up\n07:00:01 state lamp on\n"
  ending = "07:00:20 sensor gate open\n07:01:20 command lamp off"
  expect reversals_in(start + ending, stairs).is_empty()
  expect reversals_in("{start}07:00:10 sensor gate shut\n{ending}", stairs) == ["override 2 6"]
}

test "two rules can fight over one press" {
  log = "07:00:00 switch remote off\n07:00:00 command lamp on\n07:00:00 command lamp off"
  expect reversals_in(log, "rule Muddle\nwhen remote is off\nset lamp to on") == ["fight 3 4"]
}

fn delayed_rule(value: Str, trigger: Str, seconds: Int) -> Text {
  delay = each("\nwait {seconds}s", " for {seconds}s")
  "rule To {value}\nwhen {trigger} is up{delay}\nset lamp to {value}\n"
}

test "two delayed rules fight just as soon, whatever set them off" {
  (kind, other, gap) = (each("switch", "sensor"), each("bed", "door"), each(1, 59, 60, 61))
  home = "device lamp\nreports within 2m\n"
    + delayed_rule("on", "bed", 10)
    + delayed_rule("off", other, 10 + gap)
  log = "07:00:00 {kind} bed up\n07:00:00 {kind} door up\n07:00:10 command lamp on\n"
    + "07:0{(10 + gap) / 60}:{((10 + gap) % 60).zero_pad(2)} command lamp off"
  expect reversals_under(home, log).join("") == if gap <= 60 { "fight 4 5" } else { "" }
}

test "a dimmer is undone only by turning it back" {
  log = "06:00:00 state dimmer 10\n07:00:00 sensor door open\n07:00:00 command dimmer 50\n"
  glow = "rule Glow\nwhen door is open\nset dimmer to 50"
  expect reversals_in(log + "07:00:10 command dimmer {each(0, 10, 49)} by Ben", glow)
    == ["undo 4 5"]
  expect reversals_in(log + "07:00:10 command dimmer {each(50, 51)} by Ben", glow).is_empty()
}

test "a resident who brightens a dimmer that a rule turned on hasn't undone it" {
  log = "06:00:00 state dimmer off\n07:00:00 sensor door open\n07:00:00 command dimmer 50\n"
  glow = "rule Glow\nwhen door is open\nset dimmer to 50"
  expect reversals_in(log + "07:00:10 command dimmer 80 by Ben", glow).is_empty()
}

fn reversals_of_dimmer(levels: [Int], lowest: Str) -> List<Text> {
  [start, ruled, chosen] = levels.map(level => if level == 0 { copy lowest } else { "{level}" })
    else panic("it has three levels")
  log = "06:00:00 state dimmer {start}\n07:00:00 sensor door open\n"
    + "07:00:00 command dimmer {ruled}\n07:00:10 command dimmer {chosen} by Ben"
  reversals_in(log, "rule Glow\nwhen door is open\nset dimmer to {ruled}")
}

test "a dimmer's reversals are the same whether its lowest level is called off or 0" {
  levels = [each(0..3), each(0..3), each(0..3)]
  expect reversals_of_dimmer(levels, "off") == reversals_of_dimmer(levels, "0")
}

table Position | word: Str | level: Int {
  closed       | "closed"  | 0
  off          | "off"     | 0
  zero         | "0"       | 0
  low          | "30"      | 30
  high         | "70"      | 70
  hundred      | "100"     | 100
  open         | "open"    | 100
}

fn order_for(position: Position, sender: Str, time: Str) -> Text {
  command = "{time} command blind {position.word}"
  if sender == "Anna" { "{command} by Anna\n" } else { "{time} sensor {sender} on\n{command}\n" }
}

test "only an order that turns a blind back reverses another, whatever its levels are called" {
  (start, first, second) = (each(Position.all), each(Position.all), each(Position.all))
  (one, other) = each(("sun", "Anna"), ("Anna", "wind"), ("sun", "wind"))
  home = "rule Sun\nwhen sun is on\nset blind to {first.word}\n"
    + "rule Wind\nwhen wind is on\nset blind to {second.word}"
  log = "06:00:00 state blind {start.word}\n"
    + order_for(first, one, "07:00:00")
    + order_for(second, other, "07:00:10")
  (way, next_way) = ((first.level - start.level).sign(), (second.level - first.level).sign())
  expect reversals_under(home, log).is_empty()
    == (first == start or next_way is 0 or next_way == way)
}

test "a rule that a press started with a delay is automatic, so it undoes nothing" {
  log = confirmed + "07:00:50 switch knob off\n07:01:00 command lamp off"
  delay = each("when knob is off\nwait 10s", "when knob is off for 10s")
  expect reversals_in(log, "rule Later\n{delay}\nset lamp to off") == ["fight 3 6"]
}

test "a resident who works another device undoes nothing" {
  log = "06:00:00 state fan on\n{confirmed}07:01:00 command fan off by Anna"
  expect reversals_in(log).is_empty()
}

const blind_opens_halfway = """
  06:00:00 state blind closed
  07:00:00 command blind 50
  07:00:10 state blind 50
  """

const morning = "rule Morning\nwhen time is 07:00\nset blind to 50"

test "a resident who opens a blind further than a rule did hasn't undone it" {
  log = "{blind_opens_halfway}\n07:00:30 command blind 80 by Anna\n07:00:40 state blind 80"
  expect reversals_under(morning, log).is_empty()
}

test "a rule that closes a blind further overrides nobody, and 0 doesn't undo off" {
  log = """
    06:00:00 state blind open
    06:00:00 state dimmer 50
    07:00:00 command blind 40 by Anna
    07:00:10 state blind 40
    07:00:30 sensor lux 200
    07:00:30 command blind closed
    07:00:30 command dimmer off
    07:00:31 state dimmer off
    07:00:40 state blind closed
    07:00:50 command dimmer 0 by Anna
    """
  sun = "rule Sun\nwhen lux is above 100\nset blind to closed\nset dimmer to off"
  expect reversals_under(sun, log).is_empty()
}

test "turning back is an undo, and so is leaving a level that the rule only renamed" {
  log = """
    06:00:00 state blind closed
    06:00:00 state shutter 100
    07:00:00 command blind 50
    07:00:00 command shutter open
    07:00:01 state shutter open
    07:00:10 state blind 50
    07:00:30 command blind 20 by Anna
    07:00:35 command shutter 60 by Anna
    """
  expect reversals_under("{morning}\nset shutter to open", log) == ["undo 4 8", "undo 5 9"]
}

test "partway through an order, the way that it was going decides what turns it back" {
  // Anna's order is still under way when the rule's comes, and the blind stops at or before hers.
  log = """
    06:00:00 state blind 0
    06:59:59 command blind 30 by Anna
    07:00:00 command blind 50
    07:00:05 state blind {each(20, 30)}
    07:00:40 command blind
    """
  home = "device blind\nmoves gradually\n{morning}"
  expect reversals_under(home, "{log} 40 by Ben").is_empty()
  expect reversals_under(home, "{log} 10 by Ben") == ["undo 4 6"]
}

test "a dimmer's way is judged from where it really started, if a repeat is what moved it" {
  log = """
    17:00:00 state dimmer 0
    18:00:00 sensor motion detected
    18:00:00 command dimmer 50
    18:00:10 sensor motion clear
    18:00:25 sensor motion detected
    18:00:25 command dimmer 50
    18:00:32 state dimmer 50
    18:00:50 command dimmer
    """
  hall = "rule Hall\nwhen motion is detected\nset dimmer to 50"
  expect reversals_under(hall, "{log} 80 by Anna").is_empty()
  expect reversals_under(hall, "{log} 20 by Anna") == ["undo 7 9"]
}

test "an order can be reversed from partway only while the device is still where it got it" {
  home = "device shutter\npasses closing before closed\n"
    + "rule Dusk\nwhen time is 18:00\nset shutter to closed"
  log = "17:00:00 state shutter open\n18:00:00 command shutter closed\n"
    + "18:00:02 state shutter closing\n"
  detour = "18:00:35 state shutter open\n18:01:00 state shutter closing\n"
  reopened = "18:01:10 command shutter open by Anna"
  expect reversals_under(home, log + reopened) == ["undo 3 5"]
  expect reversals_under(home, log + detour + reopened).is_empty()
}

const dimmable =
  "device bulb\nconfirms on as above 0\nrule Glow\nwhen time is 07:00\nset bulb to on"

const glows = "06:00:00 state bulb 0\n07:00:00 command bulb on\n07:00:10 state bulb 80\n"

test "a device that fulfills an order is at its target, and dimming a lamp doesn't undo `on`" {
  log = glows + "07:01:00 command bulb"
  expect reversals_under(dimmable, "{log} {each("off", "0")} by Anna") == ["undo 3 5"]
  expect reversals_under(dimmable, "{log} {each("on", "40", "100")} by Anna").is_empty()
}

test "a rule's `on` doesn't override a resident's level" {
  log = "06:00:00 state bulb 0\n06:59:50 command bulb 40 by Anna\n06:59:51 state bulb 40\n"
  expect reversals_under(dimmable, log + "07:00:00 command bulb on").is_empty()
}

test "the time to undo runs from the last change that's put down to the order and fulfills it" {
  (home, log) =
    (dimmable.replace("bulb\n", "bulb\nmoves gradually\n"), glows + "07:00:20 state bulb 90\n")
  drift = each("", "07:01:00 state bulb 70\n")
  expect reversals_under(home, "{log}{drift}07:02:20 command bulb off by Anna").size == 1
  expect reversals_under(home, "{log}{drift}07:02:21 command bulb off by Anna").is_empty()
}

test "an order can't be undone once something else has brought the device to fulfill it" {
  log = glows + "07:00:40 state bulb 0\n07:00:50 state bulb 60\n07:01:00 command bulb off by Anna"
  expect reversals_under(dimmable, log).is_empty()
}

test "an order that adds nothing doesn't hide the one before it" {
  log = "06:00:00 state bulb 0\n07:00:00 command bulb 40\n07:00:00 command bulb on\n"
    + each("", "07:00:01 state bulb 40\n")
  home = "{dimmable}\nrule Level\nwhen time is 07:00\nset bulb to 40"
  [found] =
    reversals_under(home, log + "07:00:10 command bulb off by Anna") else panic("it has one")
  expect found.starts_with("undo 3 ")
}

test "a word that's confirmed as one number has that level, on that device alone" {
  log = "06:00:00 state blind 10\n07:00:00 command blind 50\n07:00:30 command blind closed by Anna"
  expect reversals_under("{morning}\ndevice blind\nconfirms closed as 100", log).is_empty()
  other = each("blind\nconfirms closed as above 99", "awning\nconfirms closed as 100")
  expect reversals_under("{morning}\ndevice {other}", log) == ["undo 3 4"]
}

table Act  | lines: Str {
  rule_on  | "sensor wish none; sensor wish on; command bulb on"
  rule_off | "sensor wish none; sensor wish off; command bulb off"
  app_on   | "command bulb on by Anna"
  app_off  | "command bulb off by Anna"
  app_rest | "command bulb rest by Anna"
  toggle   | "switch button pressed"
  lit      | "state bulb 80"
  dark     | "state bulb DARK"
}

// The bulb only ever reports 80 or `dark`. Returns its orders and its reversals.
fn acted_out(acts: [Act], dark: Str, on_test: Str) -> List<Text> {
  home = """
    device bulb
      confirms on as {on_test}
      confirms off as {dark}
      confirms rest as {dark}
    switch button
      pressed toggles bulb
    rule On
      when wish is on
      set bulb to on
    rule Off
      when wish is off
      set bulb to off
    """
  var log = ""
  for turn, act in acts.first_items(60) {
    for line in act.lines.replace("DARK", dark).split_text("; ") {
      log += "07:0{turn / 6}:{turn % 6}0 {line}\n"
    }
  }

  history_of(log, home).orders.map(order => "{order.value}") + reversals_under(home, log)
}

test "`not X` does just what another test would, if it takes in the same reports" (
  acts: List<Act>,
) {
  dark = each("0", "5", "standby")
  expect acted_out(acts, dark, "not {dark}") == acted_out(acts, dark, "above 5")
}
