// An order, as the device that was given it keeps it.
import ./history { OrderId }
import ./value { Value }

// An order that the device may still confirm, up to and including its deadline.
pub data Request {
  order: OrderId,
  sender: Int,  // Orders have the same number if they have the same authors.
  value: Value,
  deadline: Moment,
  stage: Stage = :awaited,
}

// A story mentions only the latest unanswered order of each sender.
pub spec fn Request.stands_for(self, other: Request) -> Bool {
  @sender == other.sender and other.order <= @order
}

pub type Stage =
  | awaited
  | optional  // The device already fulfilled it, though not exactly, so it needs no answer.
  | settling  // A gradual device has fulfilled it, though not exactly, and may do so again.

pub fn Request.is_under_way(self, now: Moment) -> Bool { @stage is :awaited and now <= @deadline }
