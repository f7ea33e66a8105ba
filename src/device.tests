import ./helpers { causes, last_story }

test "a late report confirms its command, up to the deadline" {
  start = "07:00:00 state lamp off\n07:01:00 command lamp on by Anna\n"
  expect causes(start + "07:01:30 state lamp on") == ["on: Anna"]
  expect causes(start + "07:01:30.001 state lamp on") == ["on: nothing"]
}

test "a command explains only its own device and value, and only once" {
  expect causes("""
    07:00:00 state lamp off
    07:00:00 state fan off
    07:01:00 command lamp on by Anna
    07:01:00 command lamp on by Anna
    07:01:01 state fan on
    07:01:02 state lamp on
    07:01:03 state lamp off
    07:01:04 state lamp on
    """)
    == ["on: nothing", "on: Anna", "off: nothing", "on: nothing"]
}

test "reports that trail several commands each find their own" {
  expect causes("""
    07:00:00 state lamp off
    07:01:00 command lamp on by Anna
    07:01:01 command lamp off by Ben
    07:01:10 state lamp on
    07:01:11 state lamp off
    """)
    == ["on: Anna", "off: Ben"]
}

test "a command that changed nothing isn't blamed for a later change" {
  expect causes("""
    07:00:00 state lamp on
    07:01:00 command lamp on by Anna
    07:01:05 state lamp off
    07:01:10 state lamp on
    """)
    == ["off: nothing", "on: nothing"]
}

test "repeating an unanswered order for the device's present state explains no later change" {
  start = each(
    "07:01:00 state lamp unavailable\n07:02:00 command lamp on\n07:03:00 state lamp on",
    "07:01:00 command lamp {each("off", "40")}\n07:02:00 command lamp on",
  )

  ending = "09:00:00 command lamp on by Anna\n09:00:05 state lamp off\n09:00:10 state lamp on"
  expect causes("07:00:00 state lamp on\n{start}\n{ending}") == ["off: nothing", "on: nothing"]
}

test "a command that undoes an overdue one explains its own prompt report" {
  expect causes("""
    07:00:00 state lamp off
    07:01:00 command lamp on by Anna
    07:01:35 command lamp off by Ben
    07:01:40 state lamp on
    07:01:41 state lamp off
    """)
    == ["on: nothing", "off: Ben"]
}

test "a command that a later one overtook explains nothing" {
  expect causes("""
    07:00:00 state shutter open
    07:01:00 command shutter closed by Anna
    07:01:05 command shutter open by Ben
    07:01:10 state shutter open
    07:01:20 state shutter closed
    """)
    == ["closed: nothing"]
}

test "a report that could confirm two senders' commands names both" {
  expect causes("""
    07:01:00 command lamp on by Anna
    07:01:01 command lamp on
    07:01:02 state lamp on
    """)
    == ["on: Anna or an unexplained command"]
}

test "a first report, a repeat and a spell off the network aren't changes" {
  expect causes("""
    07:00:00 state lamp on
    07:01:00 state lamp on
    07:02:00 state lamp unavailable
    07:03:00 state lamp on
    07:04:00 state lamp unavailable
    07:05:00 state lamp off
    """)
    == ["off: nothing"]
}

test "a change between two colors isn't lost because they look like numbers" {
  expect causes("07:00:00 state lamp 000000\n07:01:00 state lamp 00E100") == ["00e100: nothing"]
}

test "a command to a device that's off the network may change it, whatever it last reported" {
  expect causes("""
    07:00:00 state lamp on
    07:01:00 state lamp unavailable
    08:00:00 command lamp on by Anna
    08:00:01 state lamp off
    08:00:02 state lamp on
    """)
    == ["off: nothing", "on: Anna"]
}

test "`reports within` gives a slow device longer to confirm" {
  log = "07:01:00 command shutter closed by Anna\n07:01:00 state shutter open\n"
  rules = "device shutter\n  reports within 2m"
  expect causes(log + "07:03:00 state shutter closed", rules) == ["closed: Anna"]
  expect causes(log + "07:03:01 state shutter closed", rules) == ["closed: nothing"]
}

test "a state that a device passes through belongs to the order that it's carrying out" {
  log = """
    07:00:00 state shutter open
    07:01:00 command shutter closed by Anna
    07:01:01 state shutter closing
    07:01:20 state shutter closed
    07:01:25 state shutter closing
    """
  expect causes(log, "device shutter\npasses closing before closed")
    == ["closing: Anna", "closed: Anna", "closing: nothing"]
  expect causes(log) == ["closing: nothing", "closed: Anna", "closing: nothing"]
}

test "a gradual device's steps belong to an order only if they lead toward it" {
  log = """
    07:00:00 state blind 100
    07:01:00 command blind 20 by Anna
    07:01:05 state blind 60
    07:01:10 state blind 70
    07:01:20 state blind 20
    """
  expect causes(log, "device blind\nmoves gradually") == ["60: Anna", "70: nothing", "20: Anna"]
  expect causes(log) == ["60: nothing", "70: nothing", "20: Anna"]
}

test "an order isn't left open because an earlier one passed through its value" {
  log = """
    07:00:00 state blind 100
    07:01:00 command blind 0 by Anna
    07:01:03 command blind 50 by Ben
    07:01:05 state blind 50
    07:01:10 state blind 70
    07:01:15 state blind 50
    """
  expect causes(log, "device blind\nmoves gradually")
    == ["50: Anna or Ben", "70: nothing", "50: nothing"]
}

const own_terms = """
  device lamp
    confirms on as above 0
    confirms off as 0
  device blind
    stops within 2
  """

test "a state that fulfills an order answers it, once" {
  log = """
    07:00:00 state blind 100
    07:01:00 command blind 30 by Anna
    07:01:05 state blind 33
    07:01:10 state blind 32
    07:01:15 state blind 30
    """
  expect causes(log, own_terms) == ["33: nothing", "32: Anna", "30: nothing"]
  expect causes(log) == ["33: nothing", "32: nothing", "30: Anna"]
}

test "a report that fulfills several orders names them all, and answers the oldest and its repeats" {
  log = """
    07:00:00 state blind 100
    07:01:00 command blind 30 by Anna
    07:01:01 command blind 30 by Ben
    07:01:02 command blind 32 by Cleo
    07:01:10 state blind 32
    07:01:11 state blind 31
    07:01:12 state blind 30
    """
  expect causes(log, own_terms) == ["32: Anna or Ben or Cleo", "31: Cleo", "30: nothing"]
}

const nearly_there = "07:00:00 state blind 28\n07:01:00 command blind 30 by Anna\n"

test "an order that's already fulfilled explains only a change that fulfills it exactly" {
  expect causes(nearly_there + "07:01:02 state blind 30", own_terms) == ["30: Anna"]
  log = nearly_there + "07:01:01 state blind 28\n07:01:02 state blind 29\n07:01:03 state blind 31"
  expect causes(log + "\n07:01:04 state blind 30", own_terms)
    == ["29: nothing", "31: nothing", "30: Anna"]

  // A gradual blind's 29 is on the way to 30.
  expect causes(log, own_terms + "\nmoves gradually") == ["29: Anna", "31: nothing"]
}

test "an order that's already fulfilled isn't outstanding, overdue or a doubt on the next one" {
  log = "07:00:00 state lamp 80\n07:01:00 command lamp on\n07:01:05 command lamp on by Ben\n"
    + "07:01:10 state lamp 60\n"
  minute = each("07:01", "09:00")
  expect causes(log + "{minute}:20 command lamp 40 by Anna\n{minute}:21 state lamp 40", own_terms)
    == ["60: nothing", "40: Anna"]
  expect not last_story(log + "09:00:00 state lamp 70", own_terms).contains("had asked")
}

test "an order that's already fulfilled still needs an answer while another is outstanding" {
  minute = each("07:01", "09:00")
  log = "07:00:00 state lamp 80\n07:01:00 command lamp off\n{minute}:05 command lamp on by Anna\n"
  expect causes(log + "{minute}:10 state lamp 60", own_terms) == ["60: Anna"]
}

test "a resident isn't named alone for a late, exact answer to an order that needed none" {
  log = nearly_there + "09:00:00 command blind 30 by Ben\n09:00:02 state blind 30"
  expect causes(log, own_terms) == ["30: Ben or a late answer to Anna"]
}

test "an order that needed no answer is named beside a resident if the device had left that state" {
  log = "07:00:00 state lamp 80\n07:01:00 command lamp on by Anna\n07:01:01 state lamp 70\n"
    + "07:01:02 state lamp {each("0", "warming")}\n09:00:00 command lamp on by Ben\n09:00:02 state lamp 80"
  expect causes(log, "device lamp\nconfirms on as above 0\npasses warming before on").last()
    == "80: Ben or a late answer to Anna"
}

const gradual = "device blind\nmoves gradually\nstops within 2\n"

// Sums up a blind's reports, which come a second apart after Anna's order.
fn causes_after(start: Int, order: Str, reports: [Int], line: Str = "") -> List<Text> {
  var log = "07:00:00 state blind {start}\n07:01:00 command blind {order} by Anna\n"
  for second, state in reports { log += "07:01:0{second} state blind {state}\n" }
  causes(log, gradual + line)
}

test "a number is on the way if it leads toward any number that would fulfill the order" {
  expect causes_after(100, "down", [60, 70, 20], "confirms down as " + each("0", "below 5"))
    == ["60: Anna", "70: nothing", "20: Anna"]
  expect causes_after(20, "up", [10, 40], "confirms up as " + each("100", "above 50"))
    == ["10: nothing", "40: Anna"]
  expect causes_after(100, "half", [40, 45], "confirms half as 50") == ["40: nothing", "45: Anna"]
}

test "a number isn't on the way to an order's test if the last state already fulfilled the order" {
  log =
    "07:00:00 state blind 30\n07:01:00 command blind 0 by Ben\n07:01:00 command blind 30 by Anna\n"
  expect causes(log + "07:01:01 state blind 50", gradual + "confirms 30 as 77") == ["50: nothing"]
}

test "a gradual device settles until an exact report, or one that doesn't fulfill its order" {
  expect causes_after(100, "30", [32, 28, 31, 30, 29])
    == ["32: Anna", "28: Anna", "31: Anna", "30: Anna", "29: nothing"]
  expect causes_after(100, "30", [32, 32, 28, 40, 35, 30])
    == ["32: Anna", "28: Anna", "40: nothing", "35: nothing", "30: nothing"]
}

const settling =
  "07:00:00 state blind 100\n07:01:00 command blind 30 by Anna\n07:01:10 state blind 32\n"

test "a gradual device stops settling at its order's deadline" {
  log = settling + "07:01:30 state blind 31\n07:01:30.001 state blind 30"
  expect causes(log, gradual) == ["32: Anna", "31: Anna", "30: nothing"]
  expect not last_story(log, gradual).contains("had asked")
}

test "an answer to a later order ends settling, and names both senders if it fulfills both" {
  log = "07:00:00 state lamp 0\n07:01:00 command lamp on by Anna\n07:01:01 state lamp 50\n"
    + "07:01:02 command lamp 40 by Ben\n07:01:03 state lamp 80\n07:01:04 state lamp "
  dimmer = "device lamp\nmoves gradually\nconfirms on as above 0"
  expect causes(log + "40\n07:01:05 state lamp 45", dimmer)
    == ["50: Anna", "80: Anna", "40: Anna or Ben", "45: nothing"]
  wider = "{settling}07:01:11 state blind 29\n07:01:12 command blind 33 by Ben\n"
  expect causes(wider + "07:01:13 state blind 32\n07:01:14 state blind 30", gradual)[2..]
    == ["32: Anna or Ben", "30: nothing"]
}

test "a lamp that's still brightening hasn't got to the orders that came since" {
  log = """
    07:00:00 state lamp 0
    07:01:00 command lamp on by Anna
    07:01:01 command lamp 0 by Ben
    07:01:02 command lamp {each("on", "100")} by Cleo
    07:01:03 state lamp 20
    07:01:04 state lamp 50
    07:01:05 state lamp 80
    07:01:06 state lamp 0
    07:01:07 state lamp 100
    """
  expect causes(log, "device lamp\nmoves gradually\nconfirms on as above 0")
    == ["20: Anna or Cleo", "50: Anna or Cleo", "80: Anna or Cleo", "0: Ben", "100: Cleo"]
}

test "settling isn't ended by a step toward a later order, or by a repeat of its own" {
  ending = "07:01:12 state blind 31\n07:01:13 state blind 29"
  expect causes("{settling}07:01:11 command blind 0 by Ben\n{ending}", gradual)[1..]
    == ["31: Anna or Ben", "29: Anna or Ben"]
  expect causes("{settling}07:01:11 command blind 30 by Ben\n{ending}", gradual)[1..]
    == ["31: Anna or Ben", "29: Anna"]
}

test "a resident isn't named alone while a device settles on what may be a late answer" {
  log =
    "06:00:00 command blind 30 by Ben\n{settling}07:01:11 state blind 31\n07:01:12 state blind 30"
  expect causes(log, gradual) == [32, 31, 30].map(n => "{n}: Anna or a late answer to Ben")
}
