import ./helpers { history_of, last_story }
import ./homes

test "a command that nothing accounts for leaves its change unexplained" {
  expect last_story("""
    23:00:00 state lamp off
    23:59:58 command lamp on
    2027-01-09T00:00:03 state lamp on
    """)
    == """
      2027-01-09 00:00:03  lamp off -> on: unexplained
        2027-01-08 23:59:58  no rule or person accounts for the command lamp on (line 2)
        00:00:03  lamp reported on, 5s after it was told to (line 3)
      """
}

test "a change that nobody ordered isn't put down to a person" {
  expect last_story("07:00:00 state lamp off\n07:05:00 state lamp on") == """
    2027-01-08 07:05:00  lamp off -> on: unexplained
      07:05:00  lamp reported on, with no order waiting for that (line 2)
    """
}

test "a story follows the chain through several rules" {
  rules = """
    rule Film
      when tv is on
      if lux is above 100
      set shutter to closed
    rule Cozy
      when shutter is closed
      set lamp to 30
    """
  log = """
    15:00:00 sensor lux 900
    15:00:00 state tv off
    15:10:00 command tv on by Ben
    15:10:01 state tv on
    15:10:01 command shutter closed
    15:10:21 state shutter closed
    15:10:22 command lamp 30
    15:10:22 state lamp 30
    """
  expect last_story(log, rules) == """
    2027-01-08 15:10:22  lamp -> 30: rule "Cozy"
      15:10:00  Ben commanded tv on (line 3)
      15:10:01  tv reported on, 1s after it was told to (line 4)
      15:10:01  rule "Film" fired, as it does when tv is on
      15:10:01    if lux is above 100: it was 900 (line 1)
      15:10:01  the hub commanded shutter closed (line 5)
      15:10:21  shutter reported closed, 20s after it was told to (line 6)
      15:10:21  rule "Cozy" fired, as it does when shutter is closed
      15:10:22  the hub commanded lamp 30 (line 7)
      15:10:22  lamp reported 30, 0s after it was told to (line 8)
    """
}

test "an unexplained command says why each rule that could have sent it isn't blamed" {
  rules = """
    rule Idle
      when door is open
      set lamp to off
    rule Canceled
      when motion is clear for 5m
      set lamp to off
    rule Blocked
      when motion is clear
      if lux is above 100
      set lamp to off
    rule Slow
      when motion is clear
      wait 1h
      set lamp to off
    rule Early
      when motion is detected
      set lamp to off
    rule Unrelated
      when motion is detected
      set lamp to on
    """
  log = """
    07:00:00 sensor lux 20
    07:00:00 sensor motion clear
    07:04:00 sensor motion detected
    07:05:00 command lamp off
    07:05:01 state lamp off
    """
  expect last_story(log, rules) == """
    2027-01-08 07:05:01  lamp -> off: unexplained
      07:05:00  no rule or person accounts for the command lamp off (line 4)
      07:05:00    no link to rule "Idle": nothing had set it off
      07:05:00    no link to rule "Canceled": its timer was canceled at 07:04:00, by motion detected (line 3)
      07:05:00    no link to rule "Blocked": at 07:00:00 it could fire only if lux is above 100: it was 20 (line 1)
      07:05:00    no link to rule "Slow": its timer had until 08:00:00 to run
      07:05:00    no link to rule "Early": it last fired at 07:04:00
      07:05:01  lamp reported off, 1s after it was told to (line 5)
    """
}

test "a rule's timer isn't called canceled while it still has one running" {
  log = """
    07:00:00 sensor motion clear
    07:02:00 sensor motion detected
    07:02:10 sensor motion clear
    07:02:20 sensor motion detected
    07:03:00 command lamp off
    07:03:01 state lamp off
    """
  expect last_story(log, "rule Slow\nwhen motion is clear for 1m\nwait 5m\nset lamp to off")
    .contains("no link to rule \"Slow\": its timer had until 07:06:00 to run")
}

test "a report that comes too late mentions the order, without blaming it" {
  log = "07:00:00 state lamp off\n07:01:00 command lamp on by Anna\n07:02:00 state lamp on"
  expect last_story(log) == """
    2027-01-08 07:02:00  lamp off -> on: unexplained
      07:02:00  lamp reported on, with no order waiting for that (line 3)
      07:02:00    Anna had asked for it 1m earlier (line 2), too long ago to count
    """
  expect not last_story(log + "\n07:03:00 state lamp off\n07:04:00 state lamp on").contains("Anna")
}

test "a rule that's said to be canceled doesn't fire until it's set off again" {
  for seed in 0..500 {
    history = homes.trial(seed).history
    for told, alibis in history.alibis {
      for alibi in alibis.filter(each => each.activity is :canceled(_)) {
        expect not history.firings.any(fired => {
          fired.run.rule == alibi.rule
            and fired.run.spark.entry() is some(spark)
            and Int(spark) < Int(told) < fired.lines_read
        })
      }
    }
  }
}

const shade = "device blind\nstops within 2\nrule Shade\nwhen lux is above 100\nset blind to 30"

test "a story gives both values if the report differs from the order" {
  log = "07:00:00 state blind 100\n07:01:00 command blind 30 by Anna\n"
  expect last_story(log + "07:01:12 state blind 29", shade) == """
    2027-01-08 07:01:12  blind 100 -> 29: Anna
      07:01:00  Anna commanded blind 30 (line 2)
      07:01:12  blind reported 29, taken as 30, 12s after it was told to (line 3)
    """
  expect last_story(
    log + "07:01:01 command blind 28 by Ben\n07:01:02 command blind 0\n07:02:00 state blind 29",
    shade,
  ) == """
    2027-01-08 07:02:00  blind 100 -> 29: unexplained
      07:02:00  blind reported 29, with no order waiting for that (line 5)
      07:02:00    Anna had asked for 30 1m earlier (line 2), too long ago to count
      07:02:00    Ben had asked for 28 59s earlier (line 3), too long ago to count
      07:02:00    no link to rule "Shade": nothing had set it off
    """
}

test "a command has to have a rule's own value, even to be told apart from that rule's" {
  log = "07:01:00 sensor lux 200\n07:01:00 command blind 31\n07:01:10 state blind 31"
  expect last_story(log, shade) == """
    2027-01-08 07:01:10  blind -> 31: unexplained
      07:01:00  no rule or person accounts for the command blind 31 (line 2)
      07:01:10  blind reported 31, 10s after it was told to (line 3)
    """
}

// Tells all of the log's changes as one movement.
fn joined_story(log: Str, rules: Str = "device blind\nmoves gradually") -> Text {
  history = history_of(log, rules)
  last = history.changes.size - 1
  tell(history, history.changes[last], history.changes[..last]).join("\n")
}

test "a state that's passed comes after every order of its instant, and before the last report" {
  log = """
    07:00:00 state blind 100
    07:01:00 command blind 30 by Anna
    07:01:02 state blind 90
    07:01:04 state blind 80
    07:01:04 command blind 30 by Ben
    07:01:06 state blind 50
    07:01:06 state blind 30
    """
  expect joined_story(log) == """
    2027-01-08 07:01:06  blind 100 -> 30: Anna, or Ben
      07:01:00  Anna commanded blind 30 (line 2)
      07:01:02  blind passed 90 (line 3)
      07:01:04  Ben commanded blind 30 (line 5)
      07:01:04  blind passed 80 (line 4)
      07:01:06  blind passed 50 (line 6)
      07:01:06  blind reported 30, 6s after it was told to (line 7)
    """
}

test "a state that's passed doesn't come between a line and the remarks below it" {
  log = """
    07:00:00 command blind 30
    07:00:00 state blind 30
    07:00:00 command blind 0
    07:00:00 state blind 0
    """
  expect joined_story(log, "rule Dusk\nwhen lux is below 50\nset blind to 0") == """
    2027-01-08 07:00:00  blind -> 0: unexplained
      07:00:00  no rule or person accounts for the command blind 0 (line 3)
      07:00:00    no link to rule "Dusk": nothing had set it off
      07:00:00  blind passed 30 (line 2)
      07:00:00  blind reported 0, 0s after it was told to (line 4)
    """
}

test "a story's chain keeps a change that its movement also passed" {
  rules = """
    device blind
      moves gradually
    rule Follow
      when lux is below 50
      when blind is 60
      set blind to 0
    """
  log = """
    07:00:00 state blind 100
    07:01:00 sensor lux 10
    07:01:00 command blind 0
    07:01:29 state blind 60
    07:01:29 command blind 0
    07:01:32 state blind 0
    """
  expect joined_story(log, rules) == """
    2027-01-08 07:01:32  blind 100 -> 0: rule "Follow"
      07:01:00  lux first read 10 (line 2)
      07:01:00  rule "Follow" fired, as it does when lux is below 50
      07:01:00  the hub commanded blind 0 (line 3)
      07:01:29  blind reported 60, on its way to 0 (line 4)
      07:01:29  rule "Follow" fired, as it does when blind is 60
      07:01:29  the hub commanded blind 0 (line 5)
      07:01:29  blind passed 60 (line 4)
      07:01:32  blind reported 0, 3s after it was told to (line 6)
    """
}
