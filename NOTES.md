# Notes

## Rules that must always hold
1. A rule is blamed only if its conditions held at the moment when it would have fired.
2. A canceled timer causes nothing.
3. A device confirming a command is never mistaken for a person, however late it reports, unless
   it's answering an order that was taken as lost, or it changed by itself while orders were in
   flight. Such a change can pass for the answer to an order, or be reported too late to show that a
   command was needed. A report that fulfills a command is no more mistaken for a person than an
   echo would be.
4. A change that nothing in the log accounts for stays unexplained.
5. Every change of a device is in the report, once: as a story, or with `--join-within` as a line
   that its device `passed`.
6. A loop is reported only if a rule's own action led to its acting again, and a resident is said
   to have undone something only if the log shows a resident acting.
7. Nobody is said to reverse an order by going further the same way, or by asking for the same
   level.
8. Within an instant, a command for a device that a rule doesn't set has no bearing on whether that
   rule fires.
9. A change is put down to an order only if it fulfills that order or is on the way to it.
10. Only `confirms` and `stops within` let a state other than an order's own value fulfill it, so
    they have no bearing on a home that uses neither.
11. Without `--join-within`, each change has its own story. With it, only the stories differ.
12. A timer never overrides a press that started or restarted it, whatever has restarted it since.
13. A loop is blamed only for its own rules' changes.
14. Joining never makes an explained change unexplained.
15. Twice the log takes about twice the time, whatever orders are lost, repeated or never quite
    carried out. The exceptions are the two slow corners that README.md gives.

## Other rules
- The rules and the log are in the program's own two formats. A hub's export has to be converted.
- The hub is taken to log all its commands. A change that follows a rule's firing with no command in
  between stays unexplained.
- A person is only a wall switch's press, or a command that names who sent it. A relay that echoes
  its own state has to be logged as a state, and not as a switch.
- A line that can't be read stops the run. So does a name that's logged as two kinds of thing.
- Lines are sorted by time, and those of one instant keep the file's order. Times count to the
  millisecond. The home's clocks follow the UTC offset of the next line.
- So a rule's time of day that falls between the lines on either side of a clock change is placed by
  the later offset, and a `wait` that it starts can end an hour off. If that offset puts the time of
  day before the earlier line, the rule isn't set off that day.
- A name's first reading is a trigger. The rule is still blamed only if its command follows.
- A second trigger restarts a running delay.
- When a rule's timer or time of day falls in the same instant as some lines, it ends just before
  the first command among them for a device that the rule sets, or else after them all. So a cancel
  in a timer's last instant wins, unless such a command came first, whatever it asks for and whoever
  sent it.
- A line that both cancels a rule and sets it off stops the old timers and starts a new one.
- Timers that were running before the log began are unknown, and so are their commands.
- A condition on a device goes by its last report, and not by the orders that it has been given.
- A span of hours includes its start but not its end.
- Values are compared without regard to ASCII case, and names exactly. In the rules, `time` and
  `day` can't name a sensor. In both files, a word that begins with `#` starts a comment.
- A code that only looks like a number is a word. That's one with an `e` but no point or signed
  exponent, such as `00e100`, or a whole number too long to hold exactly (2^53 or more).
- `stops within` goes by a number's decimals as the report prints them, which is as they were
  written up to 15 digits.
- A firing accounts for one command for each device that it sets, which has to have the rule's own
  value. A command that names a person is never a rule's.
- A repeated report isn't a change, and nor is a first report that nobody asked for in time, or
  dropping off the network and coming back in the same state. A return can still set a rule off.
- A command that no change follows has no story.
- An order explains nothing if the device was already in that state, unless another order is in
  time or the latest unanswered one asked for something else. Nor does it once the device has
  answered a later order.
- An order that the device already fulfills, though not exactly, needs no answer, unless an order
  that does is in time, or the latest unanswered one asked for something else. It explains only a
  change that fulfills it exactly, or is on the way to its own value. If such a change comes after
  its deadline, when a resident has asked for the same, the headline adds "or a late answer to" it.
- A toggle explains nothing unless the device is known to be on or off, or its state or target
  fulfills just one of those. One that's unavailable isn't known to be in any state.
- If several senders asked for a change in time, all are named. Its chain follows the oldest order.
  A report answers the oldest unanswered order that it fulfills, and those straight after that have
  the same value.
- If a report fulfills any of the orders that explain it, its story shows the oldest such order, and
  the report's line speaks of that one. It's only "on its way" if it fulfills none.
- A device that `moves gradually` settles on an order from the first report that fulfills it. That
  ends at the deadline, an exact report, a state that doesn't fulfill it, or an answer to a later
  order. Until then, each change mentions the overdue orders that the first did, if it fulfills
  them.
- While a device settles, a report that also fulfills a later order names both senders. It answers
  the later order only if the last state didn't fulfill that one, or if it's exact for that one
  alone. A step on the way to it doesn't.
- An order that seemed to change nothing counts as unanswered after all, if the device's next change
  to a state that doesn't fulfill it is one that nobody asked for, and comes within its deadline.
- Age alone never makes an unanswered order lost. It's taken as lost after a change that only a
  later order accounts for, or once its sender has been mentioned beside a timely order and it's
  past its deadline.
- An order that's past its deadline explains nothing, but the story mentions the latest unanswered
  one of each other sender. If a resident is named, the headline adds "or a late answer to" each.
  A repeated report answers no such order, and nor does an unexplained state on the way to it.
  Nor does an inexact report if the last state fulfilled it too, and an older order is unanswered.
- A rule that answers a wall switch with no delay counts as the resident. With a delay it's
  automatic. A press that starts a `for` also counts as starting the `wait` that follows.
- Two delayed rules fight within `--fight-within` even if one press started both. A press never
  undoes a rule that it started.
- A timer that was canceled or has ended takes its presses with it, so the rule's next timer can
  override them. That goes for a line that both cancels a rule and sets it off, too.
- Undos, overrides and fights compare orders, whether or not the device obeyed the second. Time
  runs from the latest change that's put down to the first order and fulfills it, or from the order
  if there's none yet.
- A device that fulfills an order is at its target. So an order gives no new target, and reverses
  nothing, if it's fulfilled by the state that the device is in or heading for.
- An order that's confirmed as X never counts as fulfilling one that's confirmed as `not X`, also
  as the target that a toggle or a later order starts from. A report of that order's own value still
  goes by the test alone, so a reported `off` passes `not 0`.
- An order's way runs from where the device started to its target, even once the device is partway.
  If the device started with no level, or at the target's, any other target reverses the order.
- A device starts from the target of an order that's still under way, or else from its state. If an
  order seemed to be a repeat but moved the device, it started from the state before that change.
- If several asked for a state, the order that's reversed is the first that the change is put down
  to. An overdue order can still be reversed from the state that it got the device to, until the
  device leaves that. None can be once the device has come to fulfill it unexplained, unless a later
  change is put down to it.
- An order can still be reversed after its device has gone, unexplained, from one state that
  fulfills it to another, since the device never left its target.
- A confirmation that comes too late leaves its change unexplained, so reversing that isn't an undo.
- Only the first three fights of each pair of rules over a device are listed. All are counted.
- A loop is reported only if it ran in the log and each of its rules changed something. A story
  goes around it once. It then stops with "as a feedback loop went on" if the change before is by
  one of the rules since the repeated one first came up, and otherwise goes on back. That goes by
  the change's oldest order, and a rule that counts as the resident isn't one of them.
- With `--join-within`, a story that names anyone takes in an earlier change only if it names a
  sender who asked for that change in time. If it names a resident, it also has to name everyone
  else whom that change could be answering, even late. An unexplained story takes in only
  unexplained changes. Working back from the last change, the first that fails this ends a movement
  of its own.
- That goes by senders and not by orders, so one sender's orders in quick succession make one
  movement, even if it turns back. Its story shows only the orders behind its last change.
- A movement carries on across a spell of being unavailable, since that isn't a change.
- If an earlier change of a movement is also in the chain behind its last, the chain keeps its
  `reported` line, and it has a `passed` line too.
