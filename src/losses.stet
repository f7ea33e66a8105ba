// Decides when a waiting order is taken as lost. If none ever were, then after one lost `on` and
// one lost `off`, a device would seem to be two orders behind for good.
//
// Age alone never makes an order lost. First a report has to *name* it, by answering a timely order
// when it could be answering this one too. Then it's lost as soon as it's overdue, unless the
// device is still on its way to the timely order's state.
import ./approach { Approach }
import ./history { OrderId }
import ./move { Move }
import ./pile { Pile }
import ./request { Request }
import ./search { Search }

// How the named orders are stored is a matter of speed, and stays in this module. Those that an
// arrival names don't outlast their deadlines, so they can be listed. But one approach after
// another can name the same weeks of orders, so only the approach is kept.
pub type Losses {
  named_on_arrival: Map<OrderId, Request> = Map(),
  approaches: List<Approach> = [],  // Oldest first.
  first_until: Moment? = none,      // When the first of those runs out.
}

pub fn Losses.new() -> Losses { Losses {} }

pub spec fn Losses.has(self, request: Request, now: Moment) -> Bool {
  (@named_on_arrival.get(request.order) is some(named) and named.deadline < now)
    or approach.is_given_up(@approaches, request, now)
}

// Each of these orders is lost after its own deadline.
pub fn Losses.note_arrival(edit self, named: [Request]) {
  claim every request: Request {
    every now: Moment {
      if @has(request, now) and not (old self).has(request, now) {
        any each in named { each.order == request.order and each.deadline < now }
      }
    }
  }

  for request in named { @named_on_arrival[request.order] = request }
}

// The overdue orders that the move could be answering are kept until the timely ones close, so that
// they're named for the arrival too. Keeping them longer would pile them up on a dimmer that always
// stops just short.
pub fn Losses.note_approach(edit self, move: Move, now: Moment, until: Moment) {
  @approaches.push(Approach { move, at: now, until })
  @first_until = min(@first_until else until, until)
}

// The orders before that id count as never having been named on an arrival.
pub fn Losses.forget_before(edit self, id: Int) {
  @named_on_arrival.retain((order, _) => id <= Int(order))
}

// Removes the lost orders from among those that are waiting.
pub fn Losses.drop_from(edit self, edit orders: Pile, first_waiting: Int, now: Moment) {
  claim every each: Request {
    (if orders.holds(each) { (old orders).holds(each) })
      and if (old orders).holds(each) { (old self).has(each, now) or orders.holds(each) }
  }

  for order, request in @named_on_arrival {
    if request.deadline < now and first_waiting <= Int(order) {
      orders.remove(Search {
        filter: :same_as(request.value),
        from: Int(order),
        before: Int(order) + 1,
      })
    }
  }

  @named_on_arrival.retain((_, request) => now <= request.deadline)
  if @first_until is some(end) and end < now {
    orders.remove(Search { filter: :given_up(@approaches, now), from: first_waiting })
    @approaches.retain(each => now <= each.until)
    @first_until = @approaches.map(each => each.until).min()
  }
}
