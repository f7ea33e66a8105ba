# Reviews

## 2027-01-09, of commit 2fe1a69
Three bugs were found. In the logs below, put `2027-01-08T` before each time.

### 1. A staircase timer "overrides" the resident if the button is pressed twice
    switch button
      pressed sets light to on
    rule Stairs off
      when button is pressed
      wait 1m
      set light to off

    10:00:00 state light off
    10:00:10 switch button pressed
    10:00:11 state light on
    10:00:12 switch button pressed
    10:01:12 command light off
    10:01:13 state light off

**Right:** no override. NOTES.md says that a delayed rule "never overrides the press that started
it". Line 2 started this timer, and line 4 only restarted it. With one press, none is reported.

**Got:** the same false finding whether the button is wired or works through a rule.

    light: rule "Stairs off" overrode a resident, once
      2027-01-08 10:00:10  a resident at button set it to on (line 2)
        1m2s later, rule "Stairs off" set it to off (line 5)

### 2. A blind that's stopped short is said to be on its way, and the order that stopped it is missing
    device blind
      moves gradually

    10:00:00 state blind 100
    10:00:10 command blind 0 by Anna
    10:00:12 state blind 90
    10:00:13 command blind 70 by Anna
    10:00:16 state blind 70

**Right:** the last story shows line 4, and says that the blind reported 70, 3s after it was told
to. By NOTES.md, a report "answers the oldest unanswered order that it fulfills", and 70 fulfills
only line 4. The chain may still follow the older order, but the blind is no longer on its way to 0.
The program agrees: add `10:00:18 state blind 60`, and that has "no order waiting".

**Got,** with `--join-within 5s`:

    2027-01-08 10:00:16  blind 100 -> 70: Anna
      10:00:10  Anna commanded blind 0 (line 2)
      10:00:12  blind passed 90 (line 3)
      10:00:16  blind reported 70, on its way to 0 (line 5)

It reads as a blind that jammed. Line 4 is nowhere in the report, with or without the option. If a
rule sent the 0, Anna's order is shown, but the story still ends "on its way to 0".

### 3. One lost command makes a year's log take minutes
The rules are `device fan` and `confirms on as above 0`. The fan misses one `off`. Then the hub sends
`on` every five minutes, and the fan reports a speed that wavers:

    from datetime import datetime, timedelta
    def line(second, text):
        print((datetime(2026, 1, 1) + timedelta(seconds=second)).isoformat(), text)
    line(0, "state fan 40")
    line(10, "command fan off by Anna")
    for i in range(1, 365 * 288):
        line(i * 300, "command fan on")
        line(i * 300 + 100, f"state fan {41 + i % 2}")

**Right:** under a second for these 210,240 lines, since README.md gives two seconds for a million.
Without the `off` line, it takes 0.1 s.

**Got,** with `--no-stories`: 3 s for 45 days, 14 s for 90 and 64 s for 180. The year was stopped
after 200 s.

### For the owner to decide
Each of these was seen, and could mislead a customer. They follow from README.md or NOTES.md, or
nothing there rules them out.
- **A toggle after a lost command gives a false undo.** A rule sends `on`, and the lamp stays off.
  A resident presses its toggle 15s later, and it comes on a second after that and stays on. The
  report credits the rule alone, and says that the resident undid it and "set it to off". README.md's
  limits don't mention this.
- **A routine report can wipe out two orders.** A lamp is off, a rule sends `on`, and Anna sends
  `off`. If it repeats `off` before it obeys them, both changes are unexplained, though in time.
- **A log that's pasted in twice blames a resident.** The doubled toggle counts as a second press,
  so a rule's `off` 10s later becomes "a resident at b, or rule …", and its override goes unlisted.
  The only warning is that the log was sorted. A last line that's cut from `state b 10` to
  `state b 1` gets no warning.
- **A gradual blind's first step from a word is unexplained.** It reported `open`, is told 0, and
  reports 80. That's so even with `confirms open as 100`.
- **`--join-within` hides the cause of a slow movement.** If a rule's shutter arrives 2s past its
  deadline, the whole of `100 -> 0` is `unexplained`. The cut between two senders also departs from
  the ticket. Both are open questions in NOTES.md.
- **`--join-within` hides an order that was turned back.** Anna sends 0 and then 100, and the story
  is `blind 100 -> 100: Anna`, with no sign of the 0.
- **A resident can be named alone for a slow device's answer to a rule.** A rule closes a gradual
  blind, and Anna asks for the same 25s and 60s later. It arrives after 80s, and only she is named.
- **A device with no starting level gives a false undo.** A rule sets a lamp to 50 before its first
  report, and Anna's 80 "undid" that. So does 80 after `open` and 50, where 100 means closed.
- **A late confirmation hides a real undo.** The lamp obeys a rule after 31s, and Anna turns it off
  4s later. No undo is listed.
- **A daily `wait` is an hour off at a clock change.** `when time is 01:30` with `wait 2h` ends at
  04:30 on the spring night. That command is unexplained, and one at 03:30 is put down to the rule.
- **A wide `confirms` takes any change for the answer.** With `on as above 0`, a report of 5 that
  comes 25s after a rule's `on` is the rule's.

### What else was tried, with no bug found
- 2,500 random homes with 300-line logs, with and without `--join-within`, `--day` and `--device`.
  Nothing panicked, no change was lost or repeated, and only the stories differed.
- 96,000 short runs of simulated devices of six kinds, prompt and slow, whose true senders were
  known. In the shortest run of each kind that missed a sender, the cause was a routine report or an
  order taken as lost, as above.
- Odd numbers and times, huge and unreadable durations, a folder as the log, a full disk, and the
  report piped back in. The example still gives example/report.txt.

## 2027-01-09, a second review, of commit 6b12042
The code is the same as above, so those three bugs still stand. This review looked at loops,
`affects`, fights, the reasons that a rule isn't blamed, and other slow logs. It found five more bugs,
of which the last two are small. Where a time below has no date, put `2027-01-08T` before it.

### 1. A fight is missed if one press starts both rules' timers
    rule Night light
      when bed is pressed
      wait 10s
      set hall to on
    rule All off
      when bed is pressed
      wait 15s
      set hall to off

    22:00:00 state hall off
    22:00:10 switch bed pressed
    22:00:20 command hall on
    22:00:21 state hall on
    22:00:25 command hall off
    22:00:26 state hall off

**Right:** `hall: rule "All off" reversed rule "Night light", once`. This is a light that won't stay
on. By NOTES.md a rule with a delay is automatic, and its one exception is that it doesn't override
the press. The program does list that fight if `bed` is logged as a sensor, and it lists one between
two rules that answer a press with no delay.

**Got:** `== Rules fighting each other: none`, though the stories name both rules, 5s apart.

### 2. A gradual device that never quite reaches a repeated order takes minutes
The rules are `device charger` and `moves gradually`. It's sent its setting every 10s, and wavers
just below that:

    from datetime import datetime, timedelta
    def line(second, text):
        print((datetime(2026, 1, 1) + timedelta(seconds=second)).isoformat(), text)
    for i in range(14 * 8640):
        line(i * 10, "command charger 16 by Solar")
        line(i * 10 + 5, f"state charger {[15.6, 15.8][i % 2]}")

**Right:** under a second for these 241,920 lines, since README.md gives two seconds for a million.
It takes 0.1 s without `moves gradually`, and 0.2 s with `stops within 1` added.

**Got,** with `--no-stories`: 0.7 s for one day, 7 s for three, 43 s for seven and 220 s for all
fourteen. With one command a minute and `reports within 5m`, thirty days took 15 s. Unlike the first
review's slow log, this one has no `confirms` and no lost command.

### 3. The change that starts a loop is put down to the loop
    rule Off
      when lamp is on
      wait 10s
      set lamp to off
    rule On
      when lamp is off
      wait 10s
      set lamp to on

    10:00:00 state lamp off
    10:01:00 state lamp on
    10:01:10 command lamp off
    10:01:11 state lamp off
    10:01:21 command lamp on
    10:01:22 state lamp on
    10:01:32 command lamp off
    10:01:33 state lamp off

**Right:** line 2 stays unexplained, as SPEC.md requires, and as its own story says. No rule had
sent anything by then, so no loop was going on.

**Got,** in the last story:

    2027-01-08 10:01:33  lamp on -> off: rule "Off"
      10:01:00  lamp went from off to on (line 2), as a feedback loop went on

If Anna commands that first `on`, the story says the same of her change, and leaves her out.

### 4. A timer's end is told an hour off across a clock change
    rule Off
      when motion is clear
      wait 30m
      set lamp to off

    2027-03-28T01:00:00+01:00 state lamp on
    2027-03-28T01:50:00+01:00 sensor motion clear
    2027-03-28T03:05:00+02:00 state lamp off

**Right:** `its timer had until 03:20:00 to run`. The offsets are all known, and this isn't the daily
rule whose `wait` README.md warns of.

**Got:** `03:05:00    no link to rule "Off": its timer had until 02:20:00 to run`. The clocks never
showed that time, and it reads as if the timer had already ended. In autumn, it's an hour late.

### 5. Two long codes with a plus sign are taken as the same
    10:00:00 state a +9007199254740992
    10:00:01 state a +9007199254740993

**Right:** one change, since by NOTES.md a whole number of 2^53 or more is a word. **Got:**
`0 changes, 0 unexplained.`

### For the owner to decide
Each of these was seen, and isn't in the first review's list.
- **A late report can turn a resident's act into a feedback loop.** Rule "Sun" closes a shutter that
  `affects lux`. Anna opens it, lux rises, and the rule closes it again. If her `open` is confirmed
  after 31s, the report has a loop `rule "Sun" -> rule "Sun"`, and that story leaves her out. It
  does say that the link is inferred.
- **A second device that `affects` a sensor can hide a loop.** A shutter's two rules chase each other
  through lux. If Anna works a lamp while it moves, a fall from 30000 to 100 is "probably because of
  lamp", and no loop is listed.
- **A story through `affects` can tell of later things.** A lamp comes on as a gradual blind passes
  80. The lamp's story leaves that step out, and ends with Anna's order to the blind, 23s after the
  lamp came on, and with the blind's arrival.
- **Undoing a slow device sooner can go unlisted.** A rule starts a gradual awning, with
  `reports within 5m`. Turning it back after 2m10s, as it moves, is no undo. If it arrives after
  2m50s, turning it back after 4m40s is one.
- **A long press is automatic.** With `when b is down for 2s`, a resident who reverses a rule is
  listed as two rules fighting, and not as an undo.
- **Some rules that clash aren't listed.** One turns a lamp off at the very press that's wired to
  turn it on. Or one trigger makes two rules send `off` and then `on` to a lamp that's off.
- **Rules that copy a lamp to another "fight"** when a resident turns it on, and off 30s later.
- **A relay that logs its state just before its press is read backward.** Each toggle is taken for
  the opposite order, and is given the next change. So a rule's `on`, 10s after a resident turned the
  lamp off, is "a resident at b, or rule …".
- **A switch that comes back from `unavailable` is a press.** A rocker that restates `off` "undid" a
  rule, though the lamp never changed.
- **Levels can mislead.** Turning an air conditioner `off` after a rule took it from 24 to 20 is no
  undo. With `confirms closed as above 95`, asking for `closed` after a rule's 0 to 50 is one.
- **Two slips in the log get no warning.** One is `65%` under a test of `above 60`, and the other is
  a wired switch that's logged as a `sensor`. Their changes are just unexplained.

### What else was tried, with no bug found
- Over 7,000 random cycles of commands and reports, each repeated to about 24,000 lines, on devices
  of every kind. None panicked, and six were slow. Five of those were gradual devices, as in bug 2 or
  the first review's bug 3. The other was a late device that's told both `off` and `0`, with
  `confirms off as 0`. It took 0.4 s, and wasn't tried at a larger size.
- A million sensor lines under 2,000 rules with timers and times of day took 0.9 s. A year of
  commands every minute, with `reports within 1h`, took 1.5 s.
- The years 0000 and 9999, `Z` mixed with other offsets, long fractions of a second, and numbers
  such as `-0`, `.5` and `007`.
