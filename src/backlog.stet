// The orders that a device hasn't answered, however old they are. A deadline decides whether an
// order explains a change, but a slow device can still answer it afterward, and that mustn't pass
// for the work of a resident who has asked for the same thing meanwhile. request.stet says how this
// fits into an order's life.
part proofs/backlog

import ./history { OrderId }
import ./losses { Losses }
import ./move { Move }
import ./pile { Pile }
import ./request { Request }
import ./search { Search }

// Orders can go unanswered for weeks. So a report mustn't list or mark them one by one, unless
// they're in time or about to be dropped.
pub type Backlog {
  orders: Pile = :empty,

  // The orders from this id on are waiting. The older ones are needless: they seemed to have
  // nothing to change.
  pub readonly first_waiting: Int = 0,

  losses: Losses = Losses.new(),
}

// What a move shows of the device's way through its open orders. `timely` is the oldest of them
// that it answers, apart from any that the device is settling on.
pub type Progress =
  | unasked                                   // It answers none of them.
  | settling                                  // The device is settling, and has got no further.
  | approach(timely: OrderId, until: Moment)  // It's on the way to orders that are open until then.
  | arrival(timely: OrderId)                  // It fulfills one of them.

pub fn Backlog.new() -> Backlog { Backlog {} }

pub fn Backlog.latest_waiting(self) -> read Request? {
  claim if result is some(latest) { @is_waiting(latest) } else { @has_none_waiting() }

  @orders.newest(Search { from: @first_waiting })
}

// `is_met` says whether the device already fulfills the order.
pub fn Backlog.add(edit self, take request: Request, is_met: Bool) {
  require @first_waiting <= Int(request.order)

  // An order is needless only if the device fulfills it and has answered everything.
  spec given = old request
  claim @holds(given) and @is_waiting(given) == not (is_met and (old self).has_none_waiting())
  claim every each: Request {
    identical(each, given)
      or (@holds(each) == (old self).holds(each)
        and @is_waiting(each) == (old self).is_waiting(each))
  }

  if is_met and @latest_waiting() is none { @first_waiting = Int(request.order) + 1 }
  @orders.add(request)
}

// Brings the backlog up to date with a report. Returns the waiting orders that its story should
// mention.
pub fn Backlog.take_report(
  edit self,
  move: Move,
  progress: Progress,
  now: Moment,
) -> List<Request> {
  claim every each in result { (old self).holds(each) and move.could_answer(each) }
  claim if move.from != move.to and progress is not :unasked {
    every request: Request {
      if (old self).is_waiting(request) and move.could_answer(request) {
        (old self).is_lost(request, now) or any each in result { each.stands_for(request) }
      }
    }
  }

  claim @is_subset_of(old self)

  // A repeated report may be routine, so it doesn't show how far a slow device has got.
  if move.from == move.to { return [] }
  @drop_lost(now)
  match progress {
    :unasked => {
      late = @answer_late(move, now)
      if late.is_empty() { @reconsider(move, now) }
      late.filter(each => each.deadline < now)
    }
    :settling => {
      @reconsider(move, now)
      @answerable_by(move)
    }
    :approach(timely, until) => {
      @catch_up(move, timely)
      @approach(move, now, until)
      @answerable_by(move)
    }
    :arrival(timely) => {
      @catch_up(move, timely)
      @arrive(move)
    }
  }
}

// For a move that answers no order in time. It's taken to answer the oldest order that it fulfills,
// which makes any repeats of that needless. Returns that order, each sender's latest overdue one
// among those straight after it that it fulfills, and the device's latest order if it fulfills that
// too.
fn Backlog.answer_late(edit self, move: Move, now: Moment) -> List<Request> {
  claim @is_subset_of(old self) and @is_suffix_of(old self)
  claim every request in result { move.fulfills(request) and (old self).is_waiting(request) }

  // An order that it doesn't fulfill is dropped only if it came before every one that it does.
  claim @waits_as(old self) or any first in result {
    (old self).is_first(first, Search { filter: :fulfilled_by(move) })
      and @is_only_past(old self, first)
  }

  first = copy (@orders.oldest(Search { filter: :fulfilled_by(move), from: @first_waiting })
    else return [])
  start = Int(first.order)

  // A device that only drifts or settles within an order's test hasn't skipped any others for it.
  is_drift = move.was_fulfilled(first)
    and not move.is_exact_for(first)
    and @orders.oldest(Search { from: @first_waiting, before: start }) is not none
  if not is_drift { @orders.remove(Search { before: start }) }
  end = @orders.oldest(Search { filter: :unfulfilled_by(move), from: start })
    .map(each => Int(each.order))
  var fulfilled = @orders.newest_of_each(Search {
    filter: :fulfilled_by(move),
    from: start,
    before: end,
    overdue_at: now,
  })

  if @latest_waiting() is some(latest) and move.fulfills(latest) { fulfilled.push(latest) }
  if not is_drift { @answer(first) }
  fulfilled + [first]
}

// For a move that's no new answer to any order. Its report may be late, so the device may have left
// its old state before the needless orders came, and can still answer them. That doesn't follow if
// it still fulfills them all.
fn Backlog.reconsider(edit self, move: Move, now: Moment) {
  spec has_left = any each: Request {
    (old self).is_needless(each) and now <= each.deadline and not move.fulfills(each)
  }

  claim every each: Request {
    @holds(each)
        == ((old self).is_waiting(each) or ((old self).holds(each) and now <= each.deadline))
      and @is_waiting(each) == ((old self).is_waiting(each) or (has_left and @holds(each)))
  }

  @orders.remove(Search { before: @first_waiting, overdue_at: now })
  needless = @orders.all(Search { before: @first_waiting })
  if not needless.all(each => move.fulfills(each)) { @revive_needless() }
}

// Counts the needless orders as waiting.
fn Backlog.revive_needless(edit self) {
  claim identical(@orders, old @orders) and @has_none_needless()

  @losses.forget_before(@first_waiting)
  @first_waiting = 0
}

// Drops the orders that the device must be past, now that it has answered `timely`. All that are
// left are waiting.
fn Backlog.catch_up(edit self, move: Move, timely: OrderId) {
  @recall(move, timely)
  @skip_to(move, timely)
}

// The device is past the needless orders before `timely`, unless it could be answering one of them
// after all: an order that needs no answer can still get one, however late.
fn Backlog.recall(edit self, move: Move, timely: OrderId) {
  claim every each: Request {
    (if @holds(each) { @is_waiting(each) and (old self).holds(each) })
      and if (old self).is_waiting(each) { @is_waiting(each) }
  }

  var end = min(Int(timely), @first_waiting), next = 0
  while @orders.oldest(Search { filter: :answered_by(move), from: next, before: end })
      is some(each) {
    if each.stage is :optional and move.answers(each) { end = Int(each.order) }
    next = Int(each.order) + 1
  }

  @orders.remove(Search { before: end })
  @revive_needless()
}

// The device is past the orders that came before all those that it could be answering.
fn Backlog.skip_to(edit self, move: Move, timely: OrderId) {
  proved require @has_none_needless()
  claim @is_subset_of(old self) and @first_waiting == old @first_waiting

  // The oldest of them is kept, and so is every order since.
  claim every each: Request {
    if (old self).holds(each) and not @holds(each) {
      not move.could_answer(each) and @has_only_later_than(each)
    }
  }

  oldest = @orders.oldest(Search { filter: :answered_by(move), before: Int(timely) })?.order
  @orders.remove(Search { before: Int(oldest else timely) })
}

// Returns waiting orders that the move could be answering, with the latest of each sender.
fn Backlog.answerable_by(self, move: Move) -> List<Request> {
  claim @accounts_for(move, result)

  @orders.newest_of_each(Search { filter: :answered_by(move), from: @first_waiting })
}

// For a move that has carried out an order in time. It's taken to answer the oldest order, which
// makes any repeats of that needless. The others have now been named. Returns the orders that it
// could be answering, with each sender's latest for each value.
fn Backlog.arrive(edit self, move: Move) -> List<Request> {
  proved require @has_none_needless()
  claim (old self).accounts_for(move, result)
  claim @is_subset_of(old self) and @is_suffix_of(old self)
  claim @waits_as(old self) or any first: Request {
    (old self).is_first(first, Search {})
      and move.fulfills(first)
      and @is_only_past(old self, first)
  }

  claim every request: Request {
    every later: Moment {
      if @is_lost(request, later) and not (old self).is_lost(request, later) {
        any each: Request {
          each.order == request.order
            and @is_waiting(each)
            and move.could_answer(each)
            and each.deadline < later
        }
      }
    }
  }

  var answerable = List<Request>()
  if @orders.oldest(Search { from: @first_waiting }) is some(oldest) and move.fulfills(oldest) {
    first = copy oldest
    answerable = @orders.newest_of_each(Search {
      filter: :answered_by(move),
      from: @first_waiting,
      before: @end_of_repeats(first),
    })

    @answer(first)
  }

  others = @orders.all(Search { filter: :answered_by(move), from: @first_waiting })
  @losses.note_arrival(others)
  answerable + others
}

// Takes the device to be past that order. Its repeats are all that's then needless.
fn Backlog.answer(edit self, request: Request) {
  proved require @is_waiting(request)
  claim @is_subset_of(old self) and @is_suffix_of(old self) and @is_only_past(old self, request)

  @first_waiting = @end_of_repeats(request)
  @orders.remove(Search { before: Int(request.order) + 1 })
}

// Returns the next id after the order and its repeats.
fn Backlog.end_of_repeats(self, request: Request) -> Int {
  claim Int(request.order) < result or not @holds(request)
  claim every each: Request {
    if @holds(each) and Int(request.order) < Int(each.order) < result {
      each.value == request.value
    }
  }

  if @orders.oldest(Search.past_repeats_of(request)) is some(next) { return Int(next.order) }
  Int(@orders.newest(Search {})?.order else request.order) + 1
}

// For a move that's only on its way to a timely order's state, which has until `deadline`.
fn Backlog.approach(edit self, move: Move, now: Moment, deadline: Moment) {
  proved require @has_none_needless()
  claim identical(@orders, old @orders) and @first_waiting == old @first_waiting
  claim every each: Request {
    (move.could_answer(each) and each.deadline < now)
      or every later: Moment { @is_lost(each, later) == (old self).is_lost(each, later) }
  }

  oldest = @orders.oldest(Search { filter: :answered_by(move), from: @first_waiting }) else return
  if oldest.deadline < now { @losses.note_approach(move, now, deadline) }
}

pub fn Backlog.drop_lost(edit self, now: Moment) {
  claim @is_subset_of(old self) and @first_waiting == old @first_waiting
  claim every each: Request {
    if (old self).holds(each) { (old self).is_lost(each, now) or @holds(each) }
  }

  @losses.drop_from(edit @orders, @first_waiting, now)
}
