// How far apart two events may be, and still be taken as linked.

pub data Limits {
  sends_within: Duration = 5s,     // From a rule's firing to its command.
  reports_within: Duration = 30s,  // From an order to its report, unless the device has its own.
  undo_within: Duration = 2m,      // Between opposite orders of a resident and a rule.
  fight_within: Duration = 1m,     // Between opposite orders of two rules.
}
