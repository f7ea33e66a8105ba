// Stands for the overdue orders that a report named on its way to a timely order's state.
import ./move { Move }
import ./request { Request }

// `until` is when the timely order closes.
pub data Approach { move: Move, at: Moment, until: Moment }

fn Approach.names(self, request: Request) -> Bool {
  request.deadline < @at and @move.could_answer(request)
}

// Whether the latest of the approaches that named the order has run out.
pub fn is_given_up(approaches: [Approach], request: Request, now: Moment) -> Bool {
  approaches.last_where(each => each.names(request)) is some(latest) and latest.until < now
}
