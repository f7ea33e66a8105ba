// Stands for the overdue orders that a report named on its way to a timely order's state.
import ./group { Group }
import ./move { Move }
import ./request { Request }

// `until` is when the timely order closes.
pub data Approach { move: Move, at: Moment, until: Moment }

fn Approach.names(self, request: Request) -> Bool {
  request.deadline < @at and @move.could_answer(request)
}

// Whether the latest of the approaches that named the order has run out.
pub fn is_given_up(approaches: [Approach], request: Request, now: Moment) -> Bool {
  approaches.last_where(each => each.names(request)) is some(latest) and latest.until < now
}

// Returns false only if none of the group's orders is given up. It has to err toward true. So an
// approach that has run out counts if it may have named any of them, while a later one that's still
// running clears the group only if it's sure to have named them all again.
pub fn may_have_given_up(approaches: [Approach], group: Group, now: Moment) -> Bool {
  deciding = approaches.last_where(each => {
    if each.until < now { each.may_name_any(group) } else { each.names_all(group) }
  })

  deciding is some(latest) and latest.until < now
}

fn Approach.may_name_any(self, group: Group) -> Bool {
  if group.has_one_value { return @move.could_answer(group.sample) }
  @move.manner.may_answer_any(@move.from, @move.to, group.span)
}

// This leaves deadlines aside, since an order that was overdue for an earlier approach still is.
fn Approach.names_all(self, group: Group) -> Bool {
  if group.has_one_value { return @move.could_answer(group.sample) }
  @move.manner.answers_all(@move.from, @move.to, group.span)
}
