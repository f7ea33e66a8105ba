import ./helpers { causes, history_of }

const wiring = """
  switch rocker
    up sets shutter to open
    down sets shutter to closed
  switch button
    pressed toggles lamp
  rule Shade
    when lux is above 100
    set shutter to closed
  """

const shutter_is_open = "07:00:00 state shutter open\n"
const shade_fires = "07:01:00 sensor lux 200\n07:01:00 command shutter closed\n"
const shutter_closes = "07:01:20 state shutter closed"

test "a wired switch explains only what that press does" {
  expect causes(shutter_is_open + "07:01:00 switch rocker down\n" + shutter_closes, wiring)
    == ["closed: a resident at rocker"]
  other_press = each("rocker up", "button pressed", "stranger down")
  expect causes(shutter_is_open + "07:01:00 switch {other_press}\n" + shutter_closes, wiring)
    == ["closed: nothing"]
}

test "a slow confirmation isn't taken for the resident who pressed a switch meanwhile" {
  log = shutter_is_open + shade_fires + "07:01:19 switch rocker up\n" + shutter_closes
  expect causes(log + "\n07:01:40 state shutter open", wiring)
    == ["closed: rule \"Shade\"", "open: a resident at rocker"]
}

test "a resident is never named alone for a report that could confirm a command" {
  expect causes(
    shutter_is_open + "07:00:59 switch rocker down\n" + shade_fires + shutter_closes,
    wiring,
  ) == ["closed: a resident at rocker or rule \"Shade\""]
}

test "a resident isn't named alone for a command that an automatic rule also called for" {
  rules = "{wiring}\nrule Echo\nwhen rocker is down\nset shutter to closed"
  log = shutter_is_open + "07:00:59 switch rocker down\n" + shade_fires
  expect causes(log + shutter_closes, rules)[0].ends_with("or rule \"Shade\"")
  expect causes(log + "07:02:00 switch rocker down\n07:02:01 state shutter closed", rules)[0]
    .ends_with("or a late answer to rule \"Shade\"")
}

test "a resident isn't named alone if both their press and a sensor set one rule off" {
  log = shutter_is_open + "07:00:59 switch remote down\n" + shade_fires + shutter_closes
  expect causes(log, wiring + "\nwhen remote is down")
    == ["closed: a resident at remote (through rule \"Shade\") or rule \"Shade\""]
}

test "a toggle works from the state that the device is heading for" {
  expect causes(
    """
      07:00:00 state lamp off
      07:01:00 switch button pressed
      07:01:01 switch button pressed
      07:01:02 state lamp on
      07:01:03 state lamp off
      """,
    wiring,
  ) == ["on: a resident at button", "off: a resident at button"]
}

test "a toggle explains nothing if the device's state is unknown" {
  log = "07:00:00 state lamp 40\n07:01:00 switch button pressed\n07:01:02 state lamp off"
  expect causes(log, wiring) == ["off: nothing"]
}

test "a toggle isn't guessed while the device is off the network" {
  log = "07:00:00 state lamp on\n07:01:00 state lamp unavailable\n08:00:00 switch button pressed\n"
  expect causes(log + "08:00:02 state lamp off", wiring) == ["off: nothing"]
}

test "a press works every device that it's wired to, even if a toggle among them is unknown" {
  rules = "switch master\ndown toggles heater\ndown sets lamp to off\ndown sets shutter to closed"
  log = "07:01:00 switch master down\n07:01:01 state lamp off\n" + shutter_closes
  expect causes(log, rules) == ["off: a resident at master", "closed: a resident at master"]
}

table Ask | line: Str {
  toggle  | "switch button pressed"
  on      | "command lamp on by Anna"
  off     | "command lamp off by Ben"
}

type Pause = Int where 0 <= it <= 40
data Asked { pause: Pause, ask: Ask }

// Returns the orders to a lamp that's off the network, and those behind its change once it's back.
fn orders_in_outage(before: Str, asks: [Asked], is_back_on: Bool) -> (List<Value>, List<Int>) {
  var now = Moment.from_seconds(1_800_000_000)
  var log = "{now} state lamp {before}\n{now} state lamp unavailable\n"
  for each in asks {
    now += 1s * each.pause
    log += "{now} {each.ask.line}\n"
  }

  (back, then) = if is_back_on { ("on", "off") } else { ("off", "on") }
  history = history_of(log + "{now} state lamp {back}\n{now} state lamp {then}", wiring)
  last = history.changes.last() else panic("the lamp changed")
  (history.orders.map(order => order.value), last.orders.map(id => Int(id)))
}

test "what a device read before it dropped off the network has no bearing on its orders" (
  asks: List<Asked>,
  is_back_on: Bool,
) {
  expect orders_in_outage(each("on", "off"), asks, is_back_on)
    == orders_in_outage("unknown", asks, is_back_on)
}

// Returns what a toggle asks of the lamp, if anything.
fn toggled_after(line: Str, confirms: Str) -> Text {
  log = "07:00:00 {line}\n07:00:01 switch button pressed"
  history = history_of(log, "{wiring}\ndevice lamp\n{confirms}")
  history.orders
    .filter(order => order.sender is :wall_switch)
    .map(order => "{order.value}")
    .join(" ")
}

test "a toggle takes a state or a target that fulfills just one of on and off as that one" {
  (kind, both) = (each("state", "command"), "confirms on as above 0\nconfirms off as below 5")
  expect toggled_after("{kind} lamp 80", both) == "off"
  expect toggled_after("{kind} lamp 0", both) == "on"
  expect toggled_after("{kind} lamp 3", both) == ""
  expect toggled_after("{kind} lamp 0", "confirms on as above 0") == ""
  expect toggled_after("{kind} lamp off", "confirms on as not 0") == "on"
}
