// An order, as its device keeps it.
//
// A device keeps track of each order in two ways at once, because there are two questions to ask
// when it reports a change.
//
// Which orders explain the change? Those that are *open* (device.stet). An order opens when it's
// given, unless it plainly has nothing to change. It closes at its deadline, or sooner if the
// device carries it out or answers a later one. It opens as *awaited* or *optional*, and on a
// gradual device it may go on to be *settling*. Stage, below, says what those mean.
//
// Which other orders could the change be a late answer to? Those that are *waiting* in the backlog
// (backlog.stet). Every order goes in there too, and stays past its deadline, until the device has
// answered it or a later one. It can also leave, or stop counting, in these ways:
// - It's *needless* while it seems to have nothing to change, as when it repeats an order that has
//   been answered. If the device turns out to have left that state, the order is waiting again.
// - It's *named* when a report that answers an open order could be answering this one as well. Then
//   it's soon taken as *lost*, and dropped (losses.stet).
//
// A report mentions the waiting orders that it could be answering. The device keeps those of its
// latest arrival as its *doubts*, to mention them again while it settles. In the history, a change
// lists the mentioned orders whose senders don't already explain it as *lapsed*.
//
// An order is *timely* up to and including its deadline, and *overdue* after that.
import ./history { OrderId }
import ./value { Value }

pub data Request {
  order: OrderId,
  sender: Int,  // Orders have the same number if they have the same authors.
  value: Value,
  deadline: Moment,
  stage: Stage = :awaited,  // In the backlog, this stays as it was when the order was given.
}

// A story mentions only the latest unanswered order of each sender.
pub spec fn Request.stands_for(self, other: Request) -> Bool {
  @sender == other.sender and other.order <= @order
}

pub type Stage =
  | awaited   // The device has yet to carry it out.
  | optional  // The device already fulfilled it, though not exactly, so it needs no answer.
  | settling  // A gradual device has fulfilled it, though not exactly, and may do so again.

pub fn Request.is_under_way(self, now: Moment) -> Bool { @stage is :awaited and now <= @deadline }
