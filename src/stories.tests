import ./helpers { last_story }

test "a command that nothing accounts for leaves its change unexplained" {
  expect last_story("""
    23:00:00 state lamp off
    23:59:58 command lamp on
    2027-01-09T00:00:03 state lamp on
    """)
    == """
      2027-01-09 00:00:03  lamp off -> on: unexplained
        2027-01-08 23:59:58  no rule or person accounts for the command lamp on (line 2)
        00:00:03  lamp reported on, 5s after it was told to (line 3)
      """
}

test "a change that nobody ordered isn't put down to a person" {
  expect last_story("07:00:00 state lamp off\n07:05:00 state lamp on") == """
    2027-01-08 07:05:00  lamp off -> on: unexplained
      07:05:00  lamp reported on, with no order waiting for that (line 2)
    """
}
