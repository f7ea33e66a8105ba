# Why the Shutters Moved

`shutters` replays a home's automation rules against its log, and tells how each device's change
came about. It also finds residents undoing rules, rules overriding residents, rules that fight
each other, and feedback loops.

    stet build && cp tmp/main tmp/shutters
    tmp/shutters example/home.rules example/home.log
    tmp/shutters example/home.rules example/home.log --device hall.light --day 2027-01-08

The first report is in [example/report.txt](example/report.txt). Here are two of its stories:

    2027-01-08 13:12:41  living.shutter open -> closed: rule "Keep the sun out"
      13:10:00  living.lux went from 9000 to 31000 (line 7)
      13:12:00  rule "Keep the sun out" fired, as it does when living.lux is above 20000 for 2m
      13:12:00    if living.temperature is above 23: it was 23.5 (line 8)
      13:12:00    if time is between 10:00:00 and 18:00:00: it was 13:12:00
      13:12:00  the hub commanded living.shutter closed (line 9)
      13:12:41  living.shutter reported closed, 41s after it was told to (line 12)

    2027-01-08 22:47:31  hall.light on -> off: unexplained
      22:47:30  no rule or person accounts for the command hall.light off (line 34)
      22:47:30    no link to rule "Hall light off": its timer was canceled at 22:44:54, by hall.motion detected (line 29)
      22:47:31  hall.light reported off, 1s after it was told to (line 35)

| Option | Default | |
|-|-|-|
| `--device NAME`, `--day DATE` | all | What to report on. Each can be repeated. |
| `--no-stories` | | Prints only the undos, overrides, fights and loops. |
| `--sends-within` | 5s | How long after a rule fires the hub may send its command. |
| `--reports-within` | 30s | How late a device may confirm an order, unless the rules file says. |
| `--undo-within` | 2m | How soon a resident and a rule have to reverse each other to be reported. |
| `--fight-within` | 1m | The same, for two rules. |

It exits with 0 after a report, 1 for a mistake in a file, 2 for a wrong option or a file that
can't be read, and 3 if the report couldn't be written. A million lines of log take about two
seconds and 350 MB.

## The log
Each line is `TIME KIND NAME VALUE`. To read the log from standard input, name it `-`.

    2027-01-08T22:40:00 sensor hall.motion detected
    2027-01-08T22:40:00.250 command hall.light on     # sent by the hub
    2027-01-08T22:40:01 state hall.light on           # the device's own report
    2027-01-08T22:44:50 switch hall.button pressed    # a hand on a wall switch
    2027-01-08T22:50:00 command hall.light on by Anna # from an app, say

Times are the home's local time. If the clocks change during the log, give every line its UTC
offset, as in `2027-03-28T03:00:00+02:00`. A value is a number or a word, and `unavailable` and
`unknown` mean that there's none. A command's value is the state that it asks for.

## The rules
`rule NAME`, `device NAME` and `switch NAME` each open a block, as in
[example/home.rules](example/home.rules). A TEST is a value, `not VALUE`, `above NUMBER` or
`below NUMBER`.

| In a rule | |
|-|-|
| `when NAME is TEST`, `when NAME changes` | Sets it off when the test starts to pass, or at each press of a switch. Any one `when` will do. |
| `when NAME is TEST for 5m` | The same, once the test has kept passing for that long. |
| `when time is 22:00` | Sets it off each day. |
| `wait 5m` | Delays it. Another trigger restarts the delay. |
| `cancel when NAME is TEST`, `cancel when NAME changes` | Stops its timers. |
| `if NAME is TEST` | Every `if` has to hold when it fires, after any delay. |
| `if time is between 22:00 and 06:00` | |
| `if day is saturday or sunday` | |
| `set DEVICE to VALUE` | What it commands. It can set several devices. |

| In a device | |
|-|-|
| `reports within 90s` | How late it may confirm an order. |
| `passes closing before closed` | A state that it reports on its way to another. |
| `moves gradually` | It reports numbers between its state and its target. |
| `affects SENSOR within 1m` | The sensor notices its changes, so a loop can run through that. |

| In a switch that's wired straight to a device | |
|-|-|
| `up sets DEVICE to VALUE` | What the press `up` does. |
| `pressed toggles DEVICE` | The press `pressed` turns it on or off. |

## What's proved, and what's tested
Proved, for every input:
- A rule that's due fires if and only if all its conditions hold on the readings that it's given,
  and a missing or unavailable reading never satisfies one. That it's given the readings and the
  local time of the right moment is only tested.
- Canceling a timer removes it and no other, and restarting one removes the old one. Only a timer
  that's still running can end, once and never early. Which log lines cancel a timer is only tested.
- A command is matched only with firings that are waiting for that device and value, before their
  deadline. A device's report is matched only with open orders that are in time and that it
  fulfills or is on the way to, and with all of those that it fulfills. No sender of those orders
  is dropped, so a resident isn't picked over the hub. Which firings and orders are still open,
  their deadlines, and what counts as on the way are only tested.
- What's found as an undo is always a rule's command and an order from a wall switch, a named
  person, or a rule that a press set off. That it was prompt and opposite is only tested.

Everything else is only tested, including reading the files, loops, fights, overrides and the
report's wording. The tests compare firings with a slow model on generated logs, check that every
change is told once and that nobody is blamed in an empty home, and run a simulated year in a
hundred rooms whose true causes are known.
