// Matches one device's reports with the orders that it was given. Read request.stet first, which
// tells an order's life and defines the terms.
import ./backlog { Backlog, Progress }
import ./evidence
import ./history { OrderId }
import ./manner { Manner, Position }
import ./move { Move }
import ./request { Request }
import ./search { Search }
import ./value { Value }

pub type Device {
  pub readonly manner: Manner,
  pub readonly state: Value? = none,      // The latest that it has reported.
  is_unavailable: Bool = false,           // If so, it may have left that state.
  pub readonly open: List<Request> = [],  // Oldest first.
  pub readonly backlog: Backlog = Backlog.new(),

  // The waiting orders that its latest arrival could have been answering. If it's settling, that
  // could be on any of them.
  pub readonly doubts: List<Request> = [],
}

// The orders that a report could be answering, oldest first.
pub data Answer {
  orders: List<OrderId>,      // The open ones, which explain it.
  fulfilled: OrderId?,        // The oldest of those that it isn't just on the way to.
  unanswered: List<OrderId>,  // Those in the backlog, with at least each sender's latest.
}

pub fn Device.new(manner: Manner) -> Device { Device { manner } }

// Returns the state that the device will be in once it has carried out its orders. One that it will
// fulfill already takes it no further.
pub fn Device.heading_for(self, now: Moment) -> Position? {
  var target = @state.map(value => Position { value, is_reported: true })
  for request in @open {
    if request.is_under_way(now) and not @manner.is_at(target, request.value) {
      target = Position { value: request.value, is_reported: false }
    }
  }

  target
}

// Returns none unless the device is known to be on or off, or heading there.
pub fn Device.toggled(self, now: Moment) -> Value? {
  target = @latest_target(now)
  here = Position { value: try (target else @known_state()), is_reported: target is none }
  (on, off) = (Value.word("on"), Value.word("off"))
  if here.value == on { return off }
  if here.value == off { return on }
  match (@manner.is_at(here, on), @manner.is_at(here, off)) {
    (true, false) => off
    (false, true) => on
    else => none
  }
}

fn Device.latest_target(self, now: Moment) -> Value? {
  @open.last_where(request => request.is_under_way(now))?.value
}

fn Device.known_state(self) -> Value? {
  if @is_unavailable { none } else { @state }
}

pub fn Device.drop_off(edit self) { @is_unavailable = true }

pub fn Device.receive(edit self, take request: Request, now: Moment) {
  // The order is remembered, and no unanswered one is forgotten.
  claim any each: Request {
    is_same(each, old request)
      and @backlog.holds(each)
      and (@backlog.is_waiting(each)
        or (@state is some(state) and @manner.fulfills(state, each.value)))
  }

  claim every earlier: Request {
    if (old @backlog).is_waiting(earlier) {
      (old @backlog).is_lost(earlier, now) or @backlog.is_waiting(earlier)
    }
  }

  claim every each in @open { is_same(each, old request) or (old self).remembers(each) }
  claim every each: Request {
    if @backlog.holds(each) { is_same(each, old request) or (old @backlog).holds(each) }
  }

  @backlog.drop_lost(now)
  @open.retain(earlier => now <= earlier.deadline)
  may_leave = @backlog.latest_waiting() is some(latest) and latest.value != request.value
  is_busy = may_leave or @open.any(earlier => earlier.stage is :awaited)
  known = @known_state()
  is_met = known is some(state) and @manner.fulfills(state, request.value)
  is_exact = known is some(state) and @manner.fulfills_exactly(state, request.value)
  if is_met and not is_exact and not is_busy { request.stage = :optional }

  // An order isn't opened if the device is already in that state, and its other orders are overdue
  // and would leave it there. It changes nothing, so it mustn't be blamed for a later change.
  if not is_exact or may_leave or not @open.is_empty() { @open.push(request) }
  @backlog.add(request, is_met)
}

pub fn Device.report(edit self, value: Value, now: Moment) -> Answer {
  // A report is only linked to an order that's in time, and that it fulfills or is on the way to.
  claim every order in result.orders {
    any request in old @open {
      request.order == order
        and now <= request.deadline
        and (old self).move_to(value).could_answer(request)
    }
  }

  claim if result.fulfilled is some(order) { result.orders.has(order) }

  // No order that it could be confirming is left out, whoever else has given one since.
  claim every request in old @open {
    if (old self).is_confirmed_by(request, value) and now <= request.deadline {
      result.orders.has(request.order)
    }
  }

  // If that explains a change, nor is the sender of any unanswered order left out, however old it
  // is, unless it's both overdue and named already.
  claim if old @state != value and not result.orders.is_empty() {
    every request: Request {
      if (old @backlog).is_waiting(request) and (old self).move_to(value).could_answer(request) {
        (old @backlog).is_lost(request, now) or any each: Request {
          (old @backlog).holds(each)
            and each.stands_for(request)
            and result.unanswered.has(each.order)
        }
      }
    }
  }

  claim every order in result.unanswered {
    any request: Request {
      (old self).remembers(request)
        and request.order == order
        and (old self).move_to(value).could_answer(request)
    }
  }

  claim identical(@state, some(value))
  claim every each in @open { (old self).remembers(each) }
  claim @backlog.is_subset_of(old @backlog)
  claim every each in @doubts { (old self).remembers(each) }

  move = @move_to(value)
  @open.retain(request => {
    now <= request.deadline and (request.stage is not :settling or move.fulfills(request))
  })

  answered = @open.filter(request => move.answers(request))
  prove every each in answered {
    now <= each.deadline
      and move.could_answer(each)
      and any request in old @open { identical(request, each) }
  }

  prove every request in old @open {
    if (old self).is_confirmed_by(request, value) and now <= request.deadline {
      any each in answered { identical(each, request) }
    }
  }

  has_arrived = @advance(move)
  found = @backlog.take_report(move, progress_of(move, answered, has_arrived), now)
  unanswered = if answered.any(each => each.stage is :settling) {
    with_doubts(found, @doubts, move)
  } else {
    found.map(each => each.order).sorted()
  }

  if has_arrived { @doubts = found }
  @state = value
  @is_unavailable = false
  fulfilled = answered.first_where(each => move.fulfills(each))?.order
  Answer { orders: answered.map(each => each.order), fulfilled, unanswered }
}

// Returns the orders that were found and the doubts that the move fulfills, oldest first.
fn with_doubts(found: [Request], doubts: [Request], move: Move) -> List<OrderId> {
  claim every each in found { result.has(each.order) }
  claim every order in result {
    (any each in found { each.order == order })
      or any each in doubts { each.order == order and move.could_answer(each) }
  }

  (found + doubts.filter(each => move.fulfills(each))).map(each => each.order).sorted()
}

fn Device.move_to(self, value: Value) -> Move { Move { manner: @manner, from: @state, to: value } }

// `answered` has the open orders that the move is put down to, oldest first.
fn progress_of(move: Move, answered: [Request], has_arrived: Bool) -> Progress {
  claim (result is :unasked) == answered.is_empty()

  newest = answered.last() else return :unasked
  if not has_arrived and answered.any(each => each.stage is :settling) { return :settling }
  timely = answered.first_where(each => each.stage is not :settling) else panic("it answers one")
  if answered.any(each => each.stage is not :settling and move.fulfills(each)) {
    return :arrival(timely.order)
  }

  :approach(timely.order, until: newest.deadline)
}

// A device works through its orders in turn, so it's past those that came before the one that the
// move answers. Returns whether the move is its arrival at that one.
fn Device.advance(edit self, move: Move) -> Bool {
  claim every each in @open {
    any earlier in old @open { is_same(earlier, each) }
  }

  arrival =
    @open.find_where(request => move.completes(request) and @is_past_settling(move, request))
  current = (arrival else @open.find_where(request => move.answers(request))) else return false
  @open.remove_range(0, current)
  has_arrived = arrival is not none
  if move.may_settle_on(@open[0]) {
    if has_arrived { @settle_on_oldest() }
  } else if has_arrived or @open[0].stage is :settling {
    @close_oldest()
  }

  has_arrived
}

fn Device.settle_on_oldest(edit self) {
  for i in 0..@end_of_repeats() { @open[i].stage = :settling }
}

fn Device.close_oldest(edit self) { @open.remove_range(0, @end_of_repeats()) }

// The oldest open order's repeats settle and close along with it.
fn Device.end_of_repeats(self) -> Int {
  others = Search.past_repeats_of(@open[0])
  @open.find_where(each => others.finds(each)) else @open.size
}

// A device that's settling has moved on to a later order only if the move sets that one apart.
// Otherwise a lamp told on, off and on would seem to finish all three as it first brightened.
fn Device.is_past_settling(self, move: Move, later: Request) -> Bool {
  oldest = @open[0]
  oldest.stage is not :settling
    or not move.was_fulfilled(later)
    or (move.is_exact_for(later) and not move.is_exact_for(oldest))
}

// The state fulfills the order, and does so exactly if the order needs no answer.
spec fn Device.is_confirmed_by(self, request: Request, state: Value) -> Bool {
  evidence.fulfills(@manner, state, request.value)
    and (request.stage is not :optional or @manner.fulfills_exactly(state, request.value))
}

// Whether they're the same but for their stage.
spec fn is_same(a: Request, b: Request) -> Bool {
  a.order == b.order
    and a.sender == b.sender
    and identical(a.value, b.value)
    and a.deadline == b.deadline
}

pub spec fn Device.remembers(self, request: Request) -> Bool {
  (any each in @open { is_same(each, request) })
    or (any each in @doubts { identical(each, request) })
    or @backlog.holds(request)
}
