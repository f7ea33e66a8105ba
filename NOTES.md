# Notes

## Open questions
- **Which hub's files?** SPEC.md names no format, so the program has two small text formats of its
  own. A hub's export has to be converted to them.
- **Does every hub log its commands?** We assume so. A change that follows a rule's firing with no
  command in between stays unexplained.
- **What's a person?** Only a wall switch's press, or a command that names who sent it. A relay
  that echoes its own state has to be logged as a state, and not as a switch.
- **What does a second trigger do to a running delay?** Hubs differ. Here it restarts the delay.

## Rules that must always hold
1. A rule is blamed only if its conditions held at the moment when it would have fired.
2. A canceled timer causes nothing.
3. A device confirming a command is never mistaken for a person, however late it reports.
4. A change that nothing in the log accounts for stays unexplained.
5. Every change of a device is in the report, once.
6. A loop is reported only if a rule's own action led to its acting again, and a resident is said
   to have undone something only if the log shows a resident acting.

## Other rules
