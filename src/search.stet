// Says which of a device's remembered orders are wanted, and when a whole group can be passed over.
import ./approach { Approach }
import ./group { Group }
import ./move { Move }
import ./request { Request }
import ./value { Value }

pub data Search {
  filter: Filter = :any,
  from: Int = 0,  // The range of the orders' ids.
  before: Int? = none,
  overdue_at: Moment? = none,
}

pub type Filter =
  | any
  | same_as(read Value)
  | other_than(read Value)
  | answered_by(read Move)
  | fulfilled_by(read Move)
  | unfulfilled_by(read Move)
  | given_up([Approach], now: Moment)

// An order's *repeats* are those straight after it with the same value. They end at the oldest
// order that this search finds.
pub fn Search.past_repeats_of(request: Request) -> Search {
  Search { filter: :other_than(request.value), from: Int(request.order) + 1 }
}

pub fn Search.finds(self, request: Request) -> Bool {
  @from <= Int(request.order)
    and (@before is not some(end) or Int(request.order) < end)
    and (@overdue_at is not some(now) or request.deadline < now)
    and @filter.passes(request)
}

pub type End = oldest | newest

// Narrows the search to the orders that are nearer that end than the best so far.
pub fn Search.nearer_than(self, best: Request?, end: End) -> Search {
  id = Int((best else return self).order)
  if end is :oldest { Search { ..self, before: id } } else { Search { ..self, from: id + 1 } }
}

fn Filter.passes(self, request: Request) -> Bool {
  match self {
    :any => true
    :same_as(value) => request.value == value
    :other_than(value) => request.value != value
    :answered_by(move) => move.could_answer(request)
    :fulfilled_by(move) => move.fulfills(request)
    :unfulfilled_by(move) => not move.fulfills(request)
    :given_up(approaches, now) => approach.is_given_up(approaches, request, now)
  }
}

// Returns false only if the search finds none of the group's orders.
pub fn Search.may_find(self, group: Group) -> Bool {
  claim result or not @is_proved() or every request: Request {
    if group.admits(request) { not @finds(request) }
  }

  if group.newest < @from or (@before is some(end) and end <= group.oldest) { return false }
  match @filter {
    :given_up(approaches, now) => approach.may_have_given_up(approaches, group, now)
    _ if group.has_one_value => @filter.passes(group.sample)
    :any | :other_than(_) => true
    :same_as(value) => group.span.has(value)
    :answered_by(move) => move.manner.may_answer_any(move.from, move.to, group.span)
    :fulfilled_by(move) => move.manner.may_fulfill_any(move.to, group.span)
    :unfulfilled_by(move) => not move.manner.fulfills_all(move.to, group.span)
  }
}

// Whether it's proved that `may_find` never passes over an order that this search wants. For the
// filters `unfulfilled_by` and `given_up` that's only tested, since it rests on `fulfills_all` and
// `answers_all` in manner.stet, and so on how the distance between numbers is measured.
pub spec fn Search.is_proved(self) -> Bool { @filter is not :unfulfilled_by(_) | :given_up(_, _) }
