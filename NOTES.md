# Notes

## Open questions
- **Which hub's files?** SPEC.md names no format, so the program has two small text formats of its
  own. A hub's export has to be converted to them.
- **Does every hub log its commands?** We assume so. A change that follows a rule's firing with no
  command in between stays unexplained.
- **What's a person?** Only a wall switch's press, or a command that names who sent it. A relay
  that echoes its own state has to be logged as a state, and not as a switch.
- **What does a second trigger do to a running delay?** Hubs differ. Here it restarts the delay.
- **Is a name's first reading a trigger?** We say yes, since many logs hold only changes. The rule
  is still blamed only if its command follows.
- **When is an unanswered order lost, and not just late?** No log can say, and if none were ever
  given up, one lost `on` and one lost `off` would cast doubt on every later press. So age alone
  never ends the doubt, but two things do. One is a change that only a later order accounts for.
  The other is that its sender has been mentioned beside a timely order, and it's past its deadline.
  If the device still answers it after either, rule 3 can fail. It can also fail if the device
  changes by itself, and either that passes for the answer to an order, or it's reported too late to
  show that a command was needed. The alternative is to name a rule beside many true presses.
- **Should a confirmation that's too late still count toward an undo?** Now it doesn't: the change
  is unexplained, so a resident who reverses it isn't listed. Giving the device a longer
  `reports within` mends both. Counting it would blame a rule that the story doesn't.
- **When did the clocks change?** The log shows only the lines on either side. If a rule's time of
  day falls between those two, it's placed by the later offset, so a `wait` that it starts can end
  an hour off. Mending that needs the home's time zone.

## Rules that must always hold
1. A rule is blamed only if its conditions held at the moment when it would have fired.
2. A canceled timer causes nothing.
3. A device confirming a command is never mistaken for a person, however late it reports.
4. A change that nothing in the log accounts for stays unexplained.
5. Every change of a device is in the report, once.
6. A loop is reported only if a rule's own action led to its acting again, and a resident is said
   to have undone something only if the log shows a resident acting.
7. Nobody is said to reverse an order by going further the same way, or by asking for the same
   level.
8. Within an instant, a command for a device that a rule doesn't set has no bearing on whether that
   rule fires.

## Other rules
- A line that can't be read stops the run. So does a name that's logged as two kinds of thing.
- Lines are sorted by time, and those of one instant keep the file's order. Times count to the
  millisecond. The home's clocks follow the UTC offset of the next line.
- When a rule's timer or time of day falls in the same instant as some lines, it ends just before
  the first command among them for a device that the rule sets, or else after them all. So a cancel
  in a timer's last instant wins, unless such a command came first, whatever it asks for and whoever
  sent it.
- A line that both cancels a rule and sets it off stops the old timers and starts a new one.
- Timers that were running before the log began are unknown, and so are their commands.
- A condition on a device goes by its last report, and not by the orders that it has been given.
- A span of hours includes its start but not its end.
- Values are compared without regard to ASCII case, and names exactly. In the rules, `time` and
  `day` can't name a sensor. In both files, a word that begins with `#` starts a comment.
- A code that only looks like a number is a word. That's one with an `e` but no point or signed
  exponent, such as `00e100`, or a whole number too long to hold exactly (2^53 or more).
- A firing accounts for one command for each device that it sets. A command that names a person is
  never a rule's.
- A repeated report isn't a change, and nor is a first report that nobody asked for in time, or
  dropping off the network and coming back in the same state. A return can still set a rule off.
- A command that no change follows has no story.
- An order explains nothing if the device was already in that state, unless another order is in
  time or the latest unanswered one asked for something else. Nor does it once the device has
  answered a later order.
- A toggle explains nothing unless the device is known to be on or off. One that's unavailable isn't
  known to be in any state.
- If several senders asked for a change in time, all are named. Its chain follows the oldest order.
- An order that seemed to change nothing counts as unanswered after all, if the device's next change
  is one that nobody asked for, and comes within that order's deadline.
- An order that's past its deadline explains nothing, but the story mentions the latest unanswered
  one of each other sender. If a resident is named, the headline adds "or a late answer to" each.
  A repeated report answers no such order, and nor does an unexplained state on the way to it.
- A rule that answers a wall switch with no delay counts as the resident. With a delay it's
  automatic, but never overrides the press that started it.
- Undos, overrides and fights compare orders, whether or not the device obeyed the second. Time
  runs from the first order's confirmation, or from the order if there's none yet.
- For undos, overrides and fights alone, a number is a level, `off` and `closed` have the level 0,
  and `open` has 100. No other word has one.
- An order's way runs from where the device started to its target, even once the device is partway.
  If the device started with no level, or at the target's, any other target reverses the order.
- A device starts from the target of an order that's still under way, or else from its state. If an
  order seemed to be a repeat but moved the device, it started from the state before that change.
- If several asked for a state, the order that's reversed is the first that the change is put down
  to. An overdue order can still be reversed from the state that it got the device to. None can be
  once its state has been reached unexplained, even by a confirmation that came too late.
- Only the first three fights of each pair of rules over a device are listed. All are counted.
- A loop is reported only if it ran in the log and each of its rules changed something. A story
  goes around it once.
