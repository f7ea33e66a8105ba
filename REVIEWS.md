# Reviews

## 2027-01-09, of commit 2fe1a69
Three bugs were found. In the logs below, put `2027-01-08T` before each time.

### 1. A staircase timer "overrides" the resident if the button is pressed twice
    switch button
      pressed sets light to on
    rule Stairs off
      when button is pressed
      wait 1m
      set light to off

    10:00:00 state light off
    10:00:10 switch button pressed
    10:00:11 state light on
    10:00:12 switch button pressed
    10:01:12 command light off
    10:01:13 state light off

**Right:** no override. NOTES.md says that a delayed rule "never overrides the press that started
it". Line 2 started this timer, and line 4 only restarted it. With one press, none is reported.

**Got:** the same false finding whether the button is wired or works through a rule.

    light: rule "Stairs off" overrode a resident, once
      2027-01-08 10:00:10  a resident at button set it to on (line 2)
        1m2s later, rule "Stairs off" set it to off (line 5)

### 2. A blind that's stopped short is said to be on its way, and the order that stopped it is missing
    device blind
      moves gradually

    10:00:00 state blind 100
    10:00:10 command blind 0 by Anna
    10:00:12 state blind 90
    10:00:13 command blind 70 by Anna
    10:00:16 state blind 70

**Right:** the last story shows line 4, and says that the blind reported 70, 3s after it was told
to. By NOTES.md, a report "answers the oldest unanswered order that it fulfills", and 70 fulfills
only line 4. The chain may still follow the older order, but the blind is no longer on its way to 0.
The program agrees: add `10:00:18 state blind 60`, and that has "no order waiting".

**Got,** with `--join-within 5s`:

    2027-01-08 10:00:16  blind 100 -> 70: Anna
      10:00:10  Anna commanded blind 0 (line 2)
      10:00:12  blind passed 90 (line 3)
      10:00:16  blind reported 70, on its way to 0 (line 5)

It reads as a blind that jammed. Line 4 is nowhere in the report, with or without the option. If a
rule sent the 0, Anna's order is shown, but the story still ends "on its way to 0".

### 3. One lost command makes a year's log take minutes
The rules are `device fan` and `confirms on as above 0`. The fan misses one `off`. Then the hub sends
`on` every five minutes, and the fan reports a speed that wavers:

    from datetime import datetime, timedelta
    def line(second, text):
        print((datetime(2026, 1, 1) + timedelta(seconds=second)).isoformat(), text)
    line(0, "state fan 40")
    line(10, "command fan off by Anna")
    for i in range(1, 365 * 288):
        line(i * 300, "command fan on")
        line(i * 300 + 100, f"state fan {41 + i % 2}")

**Right:** under a second for these 210,240 lines, since README.md gives two seconds for a million.
Without the `off` line, it takes 0.1 s.

**Got,** with `--no-stories`: 3 s for 45 days, 14 s for 90 and 64 s for 180. The year was stopped
after 200 s.

### For the owner to decide
Each of these was seen, and could mislead a customer. They follow from README.md or NOTES.md, or
nothing there rules them out.
- **A toggle after a lost command gives a false undo.** A rule sends `on`, and the lamp stays off.
  A resident presses its toggle 15s later, and it comes on a second after that and stays on. The
  report credits the rule alone, and says that the resident undid it and "set it to off". README.md's
  limits don't mention this.
- **A routine report can wipe out two orders.** A lamp is off, a rule sends `on`, and Anna sends
  `off`. If it repeats `off` before it obeys them, both changes are unexplained, though in time.
- **A log that's pasted in twice blames a resident.** The doubled toggle counts as a second press,
  so a rule's `off` 10s later becomes "a resident at b, or rule …", and its override goes unlisted.
  The only warning is that the log was sorted. A last line that's cut from `state b 10` to
  `state b 1` gets no warning.
- **A gradual blind's first step from a word is unexplained.** It reported `open`, is told 0, and
  reports 80. That's so even with `confirms open as 100`.
- **`--join-within` hides the cause of a slow movement.** If a rule's shutter arrives 2s past its
  deadline, the whole of `100 -> 0` is `unexplained`. The cut between two senders also departs from
  the ticket. Both are open questions in NOTES.md.
- **`--join-within` hides an order that was turned back.** Anna sends 0 and then 100, and the story
  is `blind 100 -> 100: Anna`, with no sign of the 0.
- **A resident can be named alone for a slow device's answer to a rule.** A rule closes a gradual
  blind, and Anna asks for the same 25s and 60s later. It arrives after 80s, and only she is named.
- **A device with no starting level gives a false undo.** A rule sets a lamp to 50 before its first
  report, and Anna's 80 "undid" that. So does 80 after `open` and 50, where 100 means closed.
- **A late confirmation hides a real undo.** The lamp obeys a rule after 31s, and Anna turns it off
  4s later. No undo is listed.
- **A daily `wait` is an hour off at a clock change.** `when time is 01:30` with `wait 2h` ends at
  04:30 on the spring night. That command is unexplained, and one at 03:30 is put down to the rule.
- **A wide `confirms` takes any change for the answer.** With `on as above 0`, a report of 5 that
  comes 25s after a rule's `on` is the rule's.

### What else was tried, with no bug found
- 2,500 random homes with 300-line logs, with and without `--join-within`, `--day` and `--device`.
  Nothing panicked, no change was lost or repeated, and only the stories differed.
- 96,000 short runs of simulated devices of six kinds, prompt and slow, whose true senders were
  known. In the shortest run of each kind that missed a sender, the cause was a routine report or an
  order taken as lost, as above.
- Odd numbers and times, huge and unreadable durations, a folder as the log, a full disk, and the
  report piped back in. The example still gives example/report.txt.
