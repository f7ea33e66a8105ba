# Why the Shutters Moved

A customer complains that the shutters close by themselves, or that the lights won't stay off. The
installer gives `shutters` the home's automation rules and its log. It replays the rules against the
log, and tells how each change of a device came about. It also finds residents who undid a rule,
rules that overrode a resident, rules that fight each other, and feedback loops.

## Running it
Build the program, and run it on the example home:

    stet build -o tmp/shutters
    tmp/shutters example/home.rules example/home.log

[The whole output](example/report.txt) begins with the undos, overrides, fights and loops. Then it
has a *story* for each change, such as these two:

    2027-01-08 13:12:41  living.shutter open -> closed: rule "Keep the sun out"
      13:10:00  living.lux went from 9000 to 31000 (line 7)
      13:12:00  rule "Keep the sun out" fired, as it does when living.lux is above 20000 for 2m
      13:12:00    if living.temperature is above 23: it was 23.5 (line 8)
      13:12:00    if time is between 10:00:00 and 18:00:00: it was 13:12:00
      13:12:00  the hub commanded living.shutter closed (line 9)
      13:12:41  living.shutter reported closed, 41s after it was told to (line 12)

    2027-01-08 22:47:31  hall.light on -> off: unexplained
      22:47:30  no rule or person accounts for the command hall.light off (line 34)
      22:47:30    no link to rule "Hall light off": its timer was canceled at 22:44:54, by hall.motion detected (line 29)
      22:47:31  hall.light reported off, 1s after it was told to (line 35)

To look into one complaint, narrow it down:

    tmp/shutters example/home.rules example/home.log --device hall.light --no-stories

That prints:

    4 changes, 1 unexplained.

    == Residents undoing rules: none

    == Rules overriding residents

    hall.light: rule "Hall light on" overrode a resident, once
      2027-01-08 22:44:50  a resident at hall.button set it to off (line 27)
        4s later, rule "Hall light on" set it to on (line 30)

    == Rules fighting each other: none

    == Feedback loops: none

| Option | Default | What it does |
|-|-|-|
| `--device NAME`, `--day DATE` | all | Picks the devices and days to tell of. Each can be repeated. |
| `--no-stories` | | Prints only the undos, overrides, fights and loops. |
| `--join-within TIME` | | Tells [each movement as one story](#one-story-for-each-movement). |
| `--sends-within` | 5s | Sets how long after a rule fires the hub may send its command. |
| `--reports-within` | 30s | Sets how late a device may confirm, unless the rules file says. |
| `--undo-within` | 2m | Sets how soon a resident and a rule have to reverse each other to be listed. |
| `--fight-within` | 1m | Sets the same for two rules. |

The program exits with 0 if all went well, 1 for a mistake in a file, 2 for a wrong option or a file
that can't be read, and 3 if its output couldn't be written. A million lines of log take about two
seconds and 400 MB. That can reach four seconds and 550 MB if the devices never answer, or 600 MB if
the changes are all joined into one story.

## The words that this page uses
- The *hub* runs the home's rules, and sends *commands* to its devices.
- An *order* tells a device to be in some state. It's a command, or a press of a wall switch that's
  wired to the device. Its *sender* is a rule, a resident, or unknown.
- A *report* is a line of the log in which a device gives its own state. A *change* is a report of a
  new state.
- A report *fulfills* an order if it shows that the device has carried it out. Usually that means
  that it has the order's value.
- An order's *deadline* is the latest that the device may confirm it. An order explains a change
  that fulfills it or is on the way to it, up to that deadline.

A change that comes after its order's deadline is unexplained. If a resident has just asked for the
same thing, the story's first line, its *headline*, names the unanswered order's sender beside them:

    2027-01-08 10:00:36  lamp off -> on: a resident at rocker, or a late answer to rule "Hall"

After that the old order is soon taken as *lost*, and isn't named again.

## The log
The log and the rules are in this program's own formats, so a hub's export has to be converted. Each
line of the log is `TIME KIND NAME VALUE`. To read the log from standard input, name it `-`.

    2027-01-08T22:40:00 sensor hall.motion detected
    2027-01-08T22:40:00.250 command hall.light on     # sent by the hub
    2027-01-08T22:40:01 state hall.light on           # the device's own report
    2027-01-08T22:44:50 switch hall.button pressed    # a hand on a wall switch
    2027-01-08T22:50:00 command hall.light on by Anna # from an app, say

Times are the home's local time. If the clocks change during the log, give every line its UTC
offset, as in `2027-03-28T03:00:00+02:00`. A value is a number or a word, and `unavailable` and
`unknown` mean that there's none. A command's value is the state that it asks for.

## The rules
`rule NAME`, `device NAME` and `switch NAME` each open a block, as in
[example/home.rules](example/home.rules). A TEST is a value, `not VALUE`, `above NUMBER` or
`below NUMBER`.

| In a rule | |
|-|-|
| `when NAME is TEST`, `when NAME changes` | Sets it off when the test starts to pass, or at each press of a switch. Any one `when` will do. |
| `when NAME is TEST for 5m` | The same, once the test has kept passing for that long. |
| `when time is 22:00` | Sets it off each day. |
| `wait 5m` | Delays it. Another trigger restarts the delay. |
| `cancel when NAME is TEST`, `cancel when NAME changes` | Stops its timers. |
| `if NAME is TEST` | Every `if` has to hold when it fires, after any delay. |
| `if time is between 22:00 and 06:00` | |
| `if day is saturday or sunday` | |
| `set DEVICE to VALUE` | What it commands. It can set several devices. |

| In a device | |
|-|-|
| `reports within 90s` | How late it may confirm an order. |
| `passes closing before closed` | A state that it reports on its way to another. |
| `moves gradually` | It reports numbers between its state and its target. |
| `confirms VALUE as TEST` | What it reports when it's told that value, as in `confirms on as above 0`. |
| `stops within NUMBER` | How far from a number it may stop. |
| `affects SENSOR within 1m` | The sensor notices its changes, so a loop can run through that. |

| In a switch that's wired straight to a device | |
|-|-|
| `up sets DEVICE to VALUE` | What the press `up` does. |
| `pressed toggles DEVICE` | The press `pressed` turns it on or off. |

## Devices that don't echo their orders
A shutter that's told 30 may stop at 29, and a lamp that's told `on` may report 80:

    device shutter
      stops within 2
      confirms closed as 0
    device lamp
      confirms on as above 0
      confirms off as 0

A state *fulfills* an order if it's the order's value, or passes that value's test. It does so
*exactly* if it's the order's value, or the test is just that state. With `stops within`, a number
also fulfills it if it's at most that far from an exact one, going by the decimals as written. So
20.1 is within 0.1 of 20. A device can have one `confirms` for each value, and one `stops within`,
whose distance is above 0.

- A state that fulfills an order counts as the one that it asked for. The headline shows what was
  reported, and the story gives both: `reported 29, taken as 30, 12s after it was told to`.
- A report that fulfills several orders names all their senders, and answers the oldest. Its story
  speaks of that one, even if the device was also on its way to an older order's target.
- If the device already fulfills an order inexactly, and has no other outstanding, the order needs
  no answer. It explains only a change that fulfills it exactly, or is on the way to its own value.
- For a device that `moves gradually`, a number is on the way if it leads toward any that would
  fulfill the order. Such a device may fulfill an order several times as it settles. For any other,
  the first report ends the order.
- A toggle takes a state that fulfills just one of `on` and `off` as that one.
- What counts as a change, and the tests in rules, go by the reported values. A command is a rule's
  only if it has that rule's own value.

## One story for each movement
A shutter that reports its position as it goes gets a story for each report. `--join-within TIME`
joins them. A *movement* is a run of one device's changes, each at most that long after the one
before. Lines about other things don't break it, and a repeated report doesn't prolong it. `0s`
joins the changes of one instant.

    tmp/shutters example/home.rules example/home.log --join-within 20s

A movement gets its last change's story. The headline starts from the state before the first change,
and each earlier change adds a line:

    2027-01-08 13:15:39  living.shutter closing -> open: a resident at living.rocker
      13:15:24  a resident used living.rocker (up), wired to set living.shutter open (line 17)
      13:15:26  living.shutter passed opening (line 18)
      13:15:39  living.shutter reported open, 15s after it was told to (line 19)

- A run is cut where that headline would blame someone for a change that's unexplained or somebody
  else's, or name a resident without the others whom a change could be answering. So the shutter's
  `closing` at 13:15:13, which was a rule's doing, keeps its own story.
- It's also cut where an unexplained change follows an explained one, so an unexplained story has
  only unexplained changes. If the device was only slow, give it a longer `reports within`.
- `--device` and `--day` pick the changes first, and only those are joined.
- The output's first line still counts changes, and undos, overrides, fights and loops are printed
  as ever.

## Undos, overrides, fights and loops
Three kinds of finding are about an order that promptly reverses the one before it. In an *undo*, a
resident reverses a rule. In an *override*, a rule reverses a resident. In a *fight*, a rule
reverses a rule. A rule that answers a wall switch with no delay counts as the resident, and with a
delay it's automatic. In a *feedback loop*, what a rule did leads to its acting again.

An order reverses nothing if it goes further the same way as the earlier order, or asks for the same
level. A number is a level, and for this purpose alone `off` and `closed` are 0 and `open` is 100.
So after a rule takes a blind from `closed` to 50, setting it to 20 is an undo, and 80 isn't. A word
that's confirmed as one plain number has that level on that device, as with
`confirms closed as 100`.

A device that fulfills an order is at its target, and an order doesn't reverse another if the value
of either would fulfill the other. So if a lamp confirms `on` as `above 0`, dimming it after a rule
turned it `on` isn't an undo. But an order that's confirmed as X never counts as fulfilling one
that's confirmed as `not X`, so with `confirms on as not 0` and `confirms off as 0`, turning the
lamp off is one.

A delayed rule never overrides a press that started or restarted its timer, as on a staircase. Two
delayed rules can fight, even if one press started both.

## Limits
**These can wrongly blame a resident, or invent a loop.**
- A resident can be named alone for a change that wasn't theirs. That happens if a slow device
  answers an order that had been taken as lost, or if a device changes by itself while orders are
  under way.
- A toggle is misread after a lost command, which can give a false undo. It's also misread if a
  relay logs its state just before its press, or if the log is pasted in twice. A resident can then
  be named for a rule's change.
- A switch that restates its position after being `unavailable` counts as a press, and can undo a
  rule.
- Levels can give a false undo. If a device starts with no level, because its state is unknown or is
  a word such as `on`, any other target reverses the order. `confirms closed as above 95` doesn't
  move `closed` from level 0. A device whose 100 means closed needs `confirms closed as 100` and
  `confirms open as 0`, or has to be logged in numbers alone.
- If a device that `affects` a sensor confirms a resident's order too late, their act can be told as
  a feedback loop. A longer `reports within` mends that.

**These can hide or mislabel an undo, an override, a fight or a loop.**
- If a device confirms a rule's order too late, the change is unexplained, and reversing it isn't an
  undo. Nor is turning back a slow device that's still moving after `--undo-within`, or turning off
  a device that a rule has only turned down.
- `confirms on as not 0` can hide an undo unless `off` is confirmed as plain 0. Write `above 0`.
- A press that both cancels a rule and sets it off starts a new timer, which can override an earlier
  press. Leave that `cancel when` out, since a trigger restarts the wait anyway.
- A long press, as in `when b is down for 2s`, counts as automatic, so its undo is listed as a
  fight. Rules that only copy one lamp to another can be listed as fighting too.
- A clash isn't listed if a rule turns a lamp off at the very press that's wired to turn it on, or
  if one trigger makes two rules send `off` and then `on` to a lamp that's off.
- A second device that `affects` the same sensor can take the blame for a reading, and hide a loop.

**These can leave a change unexplained, or make its story mislead.**
- A routine report of an unchanged state can pass for the answer to a later order. The changes that
  both orders then make are unexplained.
- A gradual device's first step from a word, as from `open` to 80, is unexplained.
- The wider a `confirms` test or a `stops within`, the likelier that a change made by an unlogged
  hand passes for an order's answer.
- A story through `affects` can go on to things that happened after its change.
- `--join-within` hides an order that its own sender turned back.
- Some slips in the log get no warning: a value with a unit, such as `65%`, a wired switch that's
  logged as a `sensor`, and a last line that's cut short.
- If a daily rule's `wait` runs across a clock change, it can be an hour off, or be missed.

**Two small bugs remain.**
- Across a clock change, a story tells a timer's end an hour off, in "its timer had until".
- Long codes with a plus sign, from `+9007199254740992` up, are taken as numbers. So two that are
  nearly the same can count as one, and the change between them is missed.

**Two kinds of log are slow.** Otherwise, twice the lines should take about twice the time.
- One has many orders to a device within its `reports within`. With an order every 10s and a
  deadline of an hour, a million lines take 10 to 15 seconds.
- In the other, a device has missed an order, and drifts inside another's `confirms` or
  `stops within`, while thousands of *different* values that it was told stay unanswered.

## What's proved, and what's tested
`stet prove` checks the proofs, which hold for every home and log. They start from the two files as
they've been read, and end at what the replay finds. In short, they say that what's found has
grounds in the log. It's mostly left to the tests to show that no cause or finding is missed.

**These things are proved.**
- A rule is linked to a change only if one of its triggers happened, nothing has canceled it since,
  its delays ran out, and all its conditions held when it fired. A missing reading satisfies no
  condition. It's only tested that a second trigger restarts a delay, and that a cancel stops a
  `wait` which a time of day started in the same instant.
- A command is put down to a rule only if it names no person, and that rule had fired within
  `--sends-within` and sets that device to that value. Any other order that's put down to someone is
  a press of a wired switch, or a command that names them. A device's report is never an order.
- A change is explained only by earlier orders for that device, which it fulfills or is on the way
  to, and whose deadlines hadn't passed.
- Each report that takes a device from one state to another is found as a change, exactly once.
- Each undo, override and fight is two orders for one device, from the right kinds of sender.
  Neither order's value would fulfill the other, and the later one doesn't ask for the same level.
  If the device started from a known level, it doesn't go further the same way either.
- `--join-within` puts each change that it's given in exactly one movement, of the same device. An
  explained movement has only changes that share a sender with its last, and an unexplained one has
  only unexplained changes.

A few finer rules, and parts such as the timers, have proofs too. `stet prove --list-claims` lists
them all.

**The rest is only tested.** That includes the following.
- Reading the files, printing the output, the options, and speed.
- What the proofs take as given: the local time and day, what's on the way to a state or near enough
  to a number, which senders stand behind an order, and whether a change counts as explained.
- That each cause is found, and which orders are still unanswered or lost. So it isn't proved that a
  device's confirmation is never put down to a resident, and [the limits](#limits) say when it can
  be.
- That no undo, override or fight is missed, that each was prompt, where its device started, and
  that a timer never overrides a press that started it.
- Loops, links through sensors, toggles, settling, which changes are joined, and how a story is
  told.

`stet test --scripts` runs the tests. Besides fixed cases, they make up thousands of homes and
compare what's found with slow, plain models. They also simulate a slow lamp and a year in a hundred
rooms, whose true causes are known, and time made-up logs at two lengths.

## Finding your way in the code
Start with [src/replay.stet](src/replay.stet), which goes through the log and builds the history
that everything else reads.

| To see how | Read, in src/ |
|-|-|
| the files are read | log.stet, rules_file.stet |
| rules fire | hub.stet, timers.stet, firing.stet |
| reports are matched with orders | request.stet first, then device.stet and backlog.stet |
| undos, overrides, fights and loops are found | reversals.stet, loops.stet |
| the output is written | report.stet, stories.stet, movements.stet |
| the proofs define their terms | evidence.stet, proofs/ |
| it's tested | the .tests files, of which cases/ has whole outputs and *_model.tests the slow models |

[NOTES.md](NOTES.md) has the rules that must always hold, and the finer ones that this page leaves
out.
