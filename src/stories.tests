import ./helpers { last_story }

test "a command that nothing accounts for leaves its change unexplained" {
  expect last_story("""
    23:00:00 state lamp off
    23:59:58 command lamp on
    2027-01-09T00:00:03 state lamp on
    """)
    == """
      2027-01-09 00:00:03  lamp off -> on: unexplained
        2027-01-08 23:59:58  no rule or person accounts for the command lamp on (line 2)
        00:00:03  lamp reported on, 5s after it was told to (line 3)
      """
}

test "a change that nobody ordered isn't put down to a person" {
  expect last_story("07:00:00 state lamp off\n07:05:00 state lamp on") == """
    2027-01-08 07:05:00  lamp off -> on: unexplained
      07:05:00  lamp reported on, with no order waiting for that (line 2)
    """
}

test "a story follows the chain through several rules" {
  rules = """
    rule Film
      when tv is on
      if lux is above 100
      set shutter to closed
    rule Cozy
      when shutter is closed
      set lamp to 30
    """
  log = """
    15:00:00 sensor lux 900
    15:00:00 state tv off
    15:10:00 command tv on by Ben
    15:10:01 state tv on
    15:10:01 command shutter closed
    15:10:21 state shutter closed
    15:10:22 command lamp 30
    15:10:22 state lamp 30
    """
  expect last_story(log, rules) == """
    2027-01-08 15:10:22  lamp -> 30: rule "Cozy"
      15:10:00  Ben commanded tv on (line 3)
      15:10:01  tv reported on, 1s after it was told to (line 4)
      15:10:01  rule "Film" fired, as it does when tv is on
      15:10:01    if lux is above 100: it was 900 (line 1)
      15:10:01  the hub commanded shutter closed (line 5)
      15:10:21  shutter reported closed, 20s after it was told to (line 6)
      15:10:21  rule "Cozy" fired, as it does when shutter is closed
      15:10:22  the hub commanded lamp 30 (line 7)
      15:10:22  lamp reported 30, 0s after it was told to (line 8)
    """
}
