// How far apart two events may be, and still be taken as linked.

pub data Limits {
  reports_within: Duration = 30s,  // From an order to its report, unless the device has its own.
}
