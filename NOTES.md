# Notes
README.md defines the words that are used here.

## Rules that must always hold
1. A rule is blamed only if its conditions held at the moment when it would have fired.
2. A canceled timer causes nothing.
3. Within an instant, a command for a device that a rule doesn't set has no bearing on whether that
   rule fires.
4. A device confirming a command is never mistaken for a person, however late it reports and in
   whatever terms. The exceptions are an answer to an order that was taken as lost, and a device
   that changed by itself while orders were under way. Such a change can pass for the answer to an
   order, or be reported too late to show that a command was needed.
5. A change is put down to an order only if it fulfills that order or is on the way to it. Only
   `confirms` and `stops within` let a state other than the order's own value fulfill it.
6. A change that nothing in the log accounts for stays unexplained, and joining never makes an
   explained change unexplained.
7. Every change of a device is told once: in its own story, or with `--join-within` as a line that
   its device `passed`. Joining alters only the stories.
8. A resident is said to have undone something only if the log shows a resident acting.
9. Nobody is said to reverse an order by going further the same way, or by asking for the same
   level.
10. A timer never overrides a press that started or restarted it, whatever has restarted it since.
11. A loop is listed only if a rule's own action led to its acting again, and it's blamed only for
    its own rules' changes.
12. Twice the log takes about twice the time, whatever orders are lost, repeated or never quite
    carried out. The exceptions are the two slow kinds of log among README.md's limits.

## Other rules
### The two files
- A line that can't be read stops the run. So does a name that's logged as two kinds of thing.
- In both files, a word that begins with `#` starts a comment. In the rules, `time` and `day` can't
  name a sensor.
- Values are compared without regard to ASCII case, and names exactly.
- A code that only looks like a number is a word. That's one with an `e` but no point or signed
  exponent, such as `00e100`, or a whole number too long to hold exactly (2^53 or more).
- `stops within` goes by a number's decimals as they're printed, which is as they were written up to
  15 digits.
- A person is only a wall switch's press, or a command that names who sent it. A relay that echoes
  its own state has to be logged as a state, and not as a switch.

### Time
- Lines are sorted by time, and those of one instant keep the file's order. Times count to the
  millisecond.
- The home's clocks follow the UTC offset of the next line. So a rule's time of day that falls
  between the lines on either side of a clock change is placed by the later offset. If that puts it
  before the earlier line, the rule isn't set off that day.
- A span of hours includes its start but not its end.
- When a rule's timer or time of day falls in the same instant as some lines, it ends just before
  the first command among them for a device that the rule sets, or else after them all. So a cancel
  in a timer's last instant wins, unless such a command came first, whatever it asks for and whoever
  sent it.

### Rules and their commands
- A name's first reading can set a rule off, and so can its return from being unavailable. A second
  trigger restarts a running `for`, as it does a `wait`.
- A line that both cancels a rule and sets it off stops the old timers and starts a new one.
- Timers that were running before the log began are unknown, and so are their commands.
- A condition on a device goes by its last report, and not by the orders that it has been given.
- The hub is taken to log all its commands, so a rule is blamed only if its command follows. A
  change that follows a firing with no command in between stays unexplained.
- A firing accounts for one command for each device that it sets. A command that names a person is
  never a rule's.

### Which orders explain a change
- A repeated report isn't a change, and nor is a first report that nobody asked for in time, or
  dropping off the network and coming back in the same state.
- If several senders asked for a change in time, all are named. The report answers the oldest
  unanswered order that it fulfills, and those straight after that have the same value.
- An order explains nothing once the device has answered a later one.
- An order explains nothing if the device was already in that state, unless another order is in
  time. One that it fulfilled only inexactly needs no answer, unless an order that needs one is in
  time. In both cases, the order counts in full if the latest unanswered one asked for something
  else.
- A toggle explains nothing unless the device is known to be on or off, or its state or target
  fulfills just one of those. One that's unavailable isn't known to be in any state.
- README.md's exception for `not X` also holds for the target that a toggle or a later order starts
  from. It doesn't hold for a report, which goes by the test alone, so a reported `off` passes
  `not 0`.
- A device that `moves gradually` settles on an order from the first report that fulfills it. That
  ends at the deadline, an exact report, a state that doesn't fulfill it, or an answer to a later
  order.
- While a device settles, a report that also fulfills a later order names both senders. It answers
  the later order only if the last state didn't fulfill that one, or if it's exact for that one
  alone. A step on the way to it doesn't.

### Late answers and lost orders
- An order that's past its deadline explains nothing, but the story mentions the latest unanswered
  one of each other sender. If a resident is named, the headline adds "or a late answer to" each.
  That includes an order that needed no answer, if the change is one that it would have explained in
  time.
- A repeated report answers no overdue order, and nor does an unexplained state on the way to it.
  Nor does an inexact report if the last state fulfilled it too, and an older order is unanswered.
- While a device settles, each change mentions the overdue orders that the first did, if it fulfills
  them.
- An order that seemed to change nothing counts as unanswered after all, if the device's next change
  to a state that doesn't fulfill it is one that nobody asked for, and comes within its deadline.
- Age alone never makes an unanswered order lost. It's taken as lost after a change that only a
  later order accounts for, or once its sender has been mentioned beside a timely order and it's
  past its deadline.

### Undos, overrides and fights
- These compare orders, whether or not the device obeyed the second. Time runs from the latest
  change that's put down to the first order and fulfills it, or from the order if there's none yet.
- An order gives no new target, and reverses nothing, if it's fulfilled by the state that the device
  is in or heading for.
- An order's way runs from where the device started to its target, even once the device is partway.
  If it started at the target's level, any other target reverses the order.
- A device starts from the target of an order that's still under way, or else from its state. If an
  order seemed to be a repeat but moved the device, it started from the state before that change.
- If several asked for a state, the order that's reversed is the first that the change is put down
  to.
- An overdue order can still be reversed from the state that it got the device to, until the device
  leaves that.
- An order can't be reversed once the device has come to fulfill it unexplained, unless a later
  change is put down to it. It still can after an unexplained step between two states that both
  fulfill it, since the device never left its target.
- A press never undoes a rule that it started. Two rules that answer one press with no delay fight
  if one reverses the other, even after `--fight-within`.
- A press that starts a `for` also counts as starting the `wait` that follows. A timer that was
  canceled or has ended takes its presses with it, so the rule's next timer can override them.
- Only the first three fights of each pair of rules over a device are listed. All are counted.

### Stories and loops
- A command that no change follows has no story.
- A story's chain of causes follows each change's oldest order. A report is only "on its way" if it
  fulfills none of the orders that explain it.
- A loop is listed only if it ran in the log and each of its rules changed something.
- A story goes around a loop once. It then stops with "as a feedback loop went on" if the change
  before is by one of the rules since the repeated one first came up, and otherwise goes on back. A
  rule that counts as the resident isn't one of them.

### Movements
- An explained story takes in an earlier change only if it names a sender who asked for that change
  in time. Runs are cut working back from the last change, and the first change that can't be taken
  in ends a movement of its own.
- Cuts go by senders and not by orders, so one sender's orders in quick succession make one
  movement. Its story shows only the orders behind its last change.
- A movement carries on across a spell of being unavailable, since that isn't a change.
- If an earlier change of a movement is also in the chain behind its last, the chain keeps its
  `reported` line, and it has a `passed` line too.
