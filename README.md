# Why the Shutters Moved

`shutters` replays a home's automation rules against its log, and tells how each device's change
came about. It also finds residents undoing rules, rules overriding residents, rules that fight
each other, and feedback loops.

    stet build && cp tmp/main tmp/shutters
    tmp/shutters example/home.rules example/home.log
    tmp/shutters example/home.rules example/home.log --device hall.light --day 2027-01-08

The first report is in [example/report.txt](example/report.txt). Here are two of its stories:

    2027-01-08 13:12:41  living.shutter open -> closed: rule "Keep the sun out"
      13:10:00  living.lux went from 9000 to 31000 (line 7)
      13:12:00  rule "Keep the sun out" fired, as it does when living.lux is above 20000 for 2m
      13:12:00    if living.temperature is above 23: it was 23.5 (line 8)
      13:12:00    if time is between 10:00:00 and 18:00:00: it was 13:12:00
      13:12:00  the hub commanded living.shutter closed (line 9)
      13:12:41  living.shutter reported closed, 41s after it was told to (line 12)

    2027-01-08 22:47:31  hall.light on -> off: unexplained
      22:47:30  no rule or person accounts for the command hall.light off (line 34)
      22:47:30    no link to rule "Hall light off": its timer was canceled at 22:44:54, by hall.motion detected (line 29)
      22:47:31  hall.light reported off, 1s after it was told to (line 35)

A report that comes after its deadline is unexplained. If a resident has just asked for the same
thing, the unanswered command is named beside them:

    2027-01-08 10:00:36  lamp off -> on: a resident at rocker, or a late answer to rule "Hall"

| Option | Default | |
|-|-|-|
| `--device NAME`, `--day DATE` | all | What to report on. Each can be repeated. |
| `--no-stories` | | Prints only the undos, overrides, fights and loops. |
| `--join-within TIME` | | Tells [each movement as one story](#one-story-for-each-movement). |
| `--sends-within` | 5s | How long after a rule fires the hub may send its command. |
| `--reports-within` | 30s | How late a device may confirm an order, unless the rules file says. |
| `--undo-within` | 2m | How soon a resident and a rule have to reverse each other to be reported. |
| `--fight-within` | 1m | The same, for two rules. |

It exits with 0 after a report, 1 for a mistake in a file, 2 for a wrong option or a file that
can't be read, and 3 if the report couldn't be written. A million lines of log take about two
seconds and 400 MB. That can reach four seconds and 550 MB if the orders are never answered, or
600 MB if the changes are all joined into one story.

## One story for each movement
A shutter that reports its position as it goes gets a story for each report. `--join-within TIME`
joins them. A *movement* is a run of one device's changes, each at most that long after the one
before. Lines about other things don't break it, and a repeated report doesn't prolong it. `0s`
joins the changes of one instant.

    tmp/shutters example/home.rules example/home.log --join-within 20s

A movement gets its last change's story. The headline starts from the state before the first change,
and each earlier change adds a line:

    2027-01-08 13:15:39  living.shutter closing -> open: a resident at living.rocker
      13:15:24  a resident used living.rocker (up), wired to set living.shutter open (line 17)
      13:15:26  living.shutter passed opening (line 18)
      13:15:39  living.shutter reported open, 15s after it was told to (line 19)

- A run is cut where that headline would blame someone for a change that's unexplained or somebody
  else's, or name a resident without the others whom a change could be answering. So the shutter's
  `closing` at 13:15:13, which was a rule's doing, keeps its own story.
- It's also cut where an unexplained change follows an explained one, so an unexplained story has
  only unexplained changes. If the device was only slow, give it a longer `reports within`.
- `--device` and `--day` pick the changes first, and only those are joined.
- The first line still counts changes, and undos, overrides, fights and loops are printed as ever.

## The log
Each line is `TIME KIND NAME VALUE`. To read the log from standard input, name it `-`.

    2027-01-08T22:40:00 sensor hall.motion detected
    2027-01-08T22:40:00.250 command hall.light on     # sent by the hub
    2027-01-08T22:40:01 state hall.light on           # the device's own report
    2027-01-08T22:44:50 switch hall.button pressed    # a hand on a wall switch
    2027-01-08T22:50:00 command hall.light on by Anna # from an app, say

Times are the home's local time. If the clocks change during the log, give every line its UTC
offset, as in `2027-03-28T03:00:00+02:00`. A value is a number or a word, and `unavailable` and
`unknown` mean that there's none. A command's value is the state that it asks for.

## The rules
`rule NAME`, `device NAME` and `switch NAME` each open a block, as in
[example/home.rules](example/home.rules). A TEST is a value, `not VALUE`, `above NUMBER` or
`below NUMBER`.

| In a rule | |
|-|-|
| `when NAME is TEST`, `when NAME changes` | Sets it off when the test starts to pass, or at each press of a switch. Any one `when` will do. |
| `when NAME is TEST for 5m` | The same, once the test has kept passing for that long. |
| `when time is 22:00` | Sets it off each day. |
| `wait 5m` | Delays it. Another trigger restarts the delay. |
| `cancel when NAME is TEST`, `cancel when NAME changes` | Stops its timers. |
| `if NAME is TEST` | Every `if` has to hold when it fires, after any delay. |
| `if time is between 22:00 and 06:00` | |
| `if day is saturday or sunday` | |
| `set DEVICE to VALUE` | What it commands. It can set several devices. |

| In a device | |
|-|-|
| `reports within 90s` | How late it may confirm an order. |
| `passes closing before closed` | A state that it reports on its way to another. |
| `moves gradually` | It reports numbers between its state and its target. |
| `confirms VALUE as TEST` | What it reports when it's told that value, as in `confirms on as above 0`. |
| `stops within NUMBER` | How far from a number it may stop. |
| `affects SENSOR within 1m` | The sensor notices its changes, so a loop can run through that. |

| In a switch that's wired straight to a device | |
|-|-|
| `up sets DEVICE to VALUE` | What the press `up` does. |
| `pressed toggles DEVICE` | The press `pressed` turns it on or off. |

## Devices that don't echo their orders
A shutter that's told 30 may stop at 29, and a lamp that's told `on` may report 80:

    device shutter
      stops within 2
      confirms closed as 0
    device lamp
      confirms on as above 0
      confirms off as 0

A state *fulfills* an order if it's the order's value, or passes that value's test. It does so
*exactly* if it's the order's value, or the test is just that state. With `stops within`, a number
also fulfills it if it's at most that far from an exact one, going by the decimals as written. So
20.1 is within 0.1 of 20. A device can have one `confirms` for each value, and one `stops within`,
whose distance is above 0.

- A state that fulfills an order counts as the one that it asked for. The headline shows what was
  reported, and the story gives both: `reported 29, taken as 30, 12s after it was told to`.
- A report that fulfills several orders names all their senders, and answers the oldest. Its story
  speaks of that one, even if the device was also on its way to an older order's target.
- If the device already fulfills an order inexactly, and has no other outstanding, the order needs
  no answer. It explains only a change that fulfills it exactly, or is on the way to its own value.
- For a device that `moves gradually`, a number is on the way if it leads toward any that would
  fulfill the order. Such a device may fulfill an order several times as it settles. For any other,
  the first report ends the order.
- A toggle takes a state that fulfills just one of `on` and `off` as that one.
- What counts as a change, and the tests in rules, go by the reported values. A command is a rule's
  only if it has that rule's own value.

## Undos, overrides and fights
An order reverses nothing if it goes further the same way as the earlier order, or asks for the same
level. A number is a level, and for this purpose alone `off` and `closed` are 0 and `open` is 100.
So after a rule takes a blind from `closed` to 50, setting it to 20 is an undo, and 80 isn't. A word
that's confirmed as one plain number has that level on that device, as with
`confirms closed as 100`.

A device that fulfills an order is at its target, and an order doesn't reverse another if the value
of either would fulfill the other. So dimming that lamp after a rule turned it `on` isn't an undo.
But an order that's confirmed as X never counts as fulfilling one that's confirmed as `not X`, so
with `confirms on as not 0` and `confirms off as 0`, turning the lamp off is one.

A delayed rule never overrides a press that started or restarted its timer, as on a staircase. Two
delayed rules can fight, even if one press started both.

## Limits
**These can wrongly blame a resident, or invent a loop.**
- A resident can be named alone for a change that wasn't theirs. That happens if a slow device
  answers an order that had been taken as lost, or if a device changes by itself while orders are
  under way.
- A toggle is misread after a lost command, which can give a false undo. It's also misread if a relay
  logs its state just before its press, or if the log is pasted in twice. A resident can then be named
  for a rule's change.
- A switch that restates its position after being `unavailable` counts as a press, and can undo a rule.
- Levels can give a false undo. If a device starts with no level, because its state is unknown or is a
  word such as `on`, any other target reverses the order. `confirms closed as above 95` doesn't move
  `closed` from level 0. A device whose 100 means closed needs `confirms closed as 100` and
  `confirms open as 0`, or has to be logged in numbers alone.
- If a device that `affects` a sensor confirms a resident's order too late, their act can be told as a
  feedback loop. A longer `reports within` mends that.

**These can hide or mislabel an undo, an override, a fight or a loop.**
- If a device confirms a rule's order too late, the change is unexplained, and reversing it isn't an
  undo. Nor is turning back a slow device that's still moving after `--undo-within`, or turning off
  a device that a rule has only turned down.
- `confirms on as not 0` can hide an undo unless `off` is confirmed as plain 0. Write `above 0`.
- A press that both cancels a rule and sets it off starts a new timer, which can override an earlier
  press. Leave that `cancel when` out, since a trigger restarts the wait anyway.
- A long press, as in `when b is down for 2s`, counts as automatic, so its undo is listed as a fight.
  Rules that only copy one lamp to another can be listed as fighting too.
- A clash isn't listed if a rule turns a lamp off at the very press that's wired to turn it on, or if
  one trigger makes two rules send `off` and then `on` to a lamp that's off.
- A second device that `affects` the same sensor can take the blame for a reading, and hide a loop.

**These can leave a change unexplained, or make its story mislead.**
- A routine report of an unchanged state can pass for the answer to a later order. The changes that
  both orders then make are unexplained.
- A gradual device's first step from a word, as from `open` to 80, is unexplained.
- The wider a `confirms` test or a `stops within`, the likelier that a change made by an unlogged
  hand passes for an order's answer.
- A story through `affects` can go on to things that happened after its change.
- `--join-within` hides an order that its own sender turned back.
- Some slips in the log get no warning: a value with a unit, such as `65%`, a wired switch that's
  logged as a `sensor`, and a last line that's cut short.
- If a daily rule's `wait` runs across a clock change, it can be an hour off, or be missed.

**Two small bugs remain.**
- Across a clock change, "its timer had until" gives a time that's an hour off.
- Long codes with a plus sign, from `+9007199254740992` up, are taken as numbers. So two that are
  nearly the same can count as one, and the change between them is missed.

**Two kinds of log are slow.** In any other, twice the lines take about twice the time.
- One has many orders to a device within its `reports within`. With an order every 10s and a deadline
  of an hour, a million lines take 10 to 15 seconds.
- In the other, a device has missed an order, and drifts inside another's `confirms` or
  `stops within`, while thousands of *different* values that it was told stay unanswered.

## What's proved, and what's tested
The proofs start from the rules and the log as they've been read, and end at what the replay finds.
An *order* is a command, or a press of a switch that's wired to a device. These jobs lie under
several of the rules below, and are only tested:
- reading the files and printing the report
- working out the local time and day
- what counts as on the way to a state, as exact, or as near enough to a number
- which senders stand behind an order, which of them are the same, and whether a story calls them a
  resident or calls its change unexplained

**Proved of the whole replay,** for every home and log, in the terms of
[src/evidence.stet](src/evidence.stet):
- A rule is linked to a change only if one of its triggers happened, none of its `cancel when` lines
  has happened since, nothing broke its `for`, and its delays ran out. It's only tested that a
  second trigger restarts a delay, and that a cancel stops a `wait` which a time of day started in
  the same instant.
- Every one of that rule's conditions held when it fired, by the log's latest readings. A missing or
  unavailable reading satisfies none.
- If a timer or a time of day shares its instant with a line, it goes first only if that line is a
  command for a device that the rule sets. That it goes ahead of the first such command is only
  tested.
- A command is put down to a rule only if it names no person, and that rule sets that device to that
  value and had fired within `--sends-within`.
- Any other order that's put down to someone is a press of a switch that's wired to the device, or a
  command that names them. A device's report is never an order.
- A change is linked only to earlier orders for that device, which that state fulfills or is on the
  way to. Those that explain it were within the device's deadline. On a device with neither
  `confirms` nor `stops within`, only an order's own value fulfills it.
- Each report that takes a device from one state to another is found as a change, exactly once.

A replay that blamed nobody would meet all of those. That it does find each cause is proved only of
its parts, and how they fit together is tested.

**Proved of its parts:**
- A rule's conditions never stop it from firing if they all hold.
- Canceling a timer removes it and no other. Starting one replaces the old one, keeps that one's
  presses, and keeps every other timer. A timer ends once and never early, and none that's due is
  left behind.
- A command that names nobody is matched with every firing that's still waiting for it, and uses up
  only the oldest. Which firings are waiting, and that the others are then named too, are only
  tested.
- A report is matched with every open order that it fulfills. If an order needs no answer, the
  report has to fulfill it exactly. A change that has such a match is also matched with every
  sender of an unanswered order that it fulfills, however old, unless that was taken as lost. The
  change keeps each of those senders.
- Which orders are open, unanswered or in need of an answer is only tested. So it isn't proved that
  a confirmation is never put down to a resident, and
  [the limits above](#limits) say when one still can be.

**Proved of each undo, override and fight that's reported:**
- It's two orders for one device, and neither's value would fulfill the other.
- An undo is a resident's order after an automatic rule's, an override is the reverse, and a fight
  is between two rules' commands. Here a rule counts as a resident only if it fired in the instant
  of the press that set it off.
- An override isn't of a press that the rule's timer has on record. It's only tested that the record
  has each press that started or restarted the timer.
- When the later order came, the device was at the earlier one's target or heading there. Or it had
  moved since, on an order for the same value, and hadn't left the state that it got to.
- The later order doesn't ask for the earlier one's level. If the device started from a known level,
  it doesn't go further the same way either.
- The later order came no later than `--undo-within` or `--fight-within` allows, counting from the
  earlier order or from some change that fulfills it. That leaves out a fight between two rules that
  both count as a resident.

It isn't proved that the reversal was prompt, since counting from the right change is only tested.
So are where the device started, and where it was or was heading at each order. It's also only
tested that no pair is missed, and that the earlier order is the one that the story names.

**Proved of `--join-within`:**
- Each change that it's given is in exactly one movement, with only changes of the same device.
- If a movement's last change is explained, each earlier one shares a known sender with it. If it's
  unexplained, so are they all.
- If a resident is behind the last change, that change also has every sender that an earlier one
  could be answering, even late.

Joining nothing would meet all that. Which changes are joined, and their order, are only tested.

**Only tested:** everything else, including loops, the links through sensors, which way a toggle
goes, how long a device settles, why a rule isn't blamed, which order a story speaks of, where it
stops in a loop, `--device` and `--day`, and speed. The tests make up homes with rules of every
kind, and compare their firings, orders, changes, undos, overrides, fights, loops and movements with
slow models, the printed report with what was found, and a joined report with the plain one. They
time made-up logs of lost and repeated orders at two lengths. They check that each rule fires just
the same without the commands for other devices. They also try a wayward blind, and one that
confirms in its own terms, against the models, and a slow lamp and a simulated year in a hundred
rooms, whose true causes are known. The lamp may echo, report a level, or fade up.
