// The orders that a device hasn't answered, however old they are. A deadline decides whether an
// order explains a change, but a slow device can still answer it afterward, and that mustn't pass
// for the work of a resident who has asked for the same thing meanwhile.
import ./device { Request }
import ./history { OrderId }
import ./manner { Manner }
import ./value { Value }
import ./wanted { Wanted }

// A device's report of a new state.
pub data Move { manner: Manner, from: Value?, to: Value }

pub fn Move.fulfills(self, request: Request) -> Bool { @manner.fulfills(@to, request.value) }

pub fn Move.could_answer(self, request: Request) -> Bool {
  @fulfills(request) or @manner.is_on_the_way(@from, @to, request.value)
}

pub fn Move.is_exact_for(self, request: Request) -> Bool {
  @manner.fulfills_exactly(@to, request.value)
}

pub fn Move.was_fulfilled(self, request: Request) -> Bool {
  @from is some(before) and @manner.fulfills(before, request.value)
}

// Whether it's put down to that open order.
pub fn Move.answers(self, request: Request) -> Bool {
  claim if result { @could_answer(request) }

  match request.stage {
    :awaited => @could_answer(request)
    :optional => @is_exact_for(request) or @manner.leads_to_value(@from, @to, request.value)
    :settling => @fulfills(request)
  }
}

// Whether it's the arrival that an open order is waiting for.
pub fn Move.completes(self, request: Request) -> Bool {
  match request.stage {
    :awaited => @fulfills(request)
    :optional => @is_exact_for(request)
    :settling => false
  }
}

pub type Backlog {
  pub readonly waiting: Deque<Request> = Deque(),  // Oldest first.

  // The orders that seemed to have nothing to change, oldest first. All are older than those above.
  pub readonly needless: List<Request> = [],

  // The orders that were named beside a timely one, and when each will be taken as lost.
  pub readonly named: Map<OrderId, Moment> = Map(),

  // Has each value that's waited for. Without it, a device that never reports what it's told would
  // have all its orders searched at each report.
  wanted: Wanted = Wanted.new(),
}

pub fn Backlog.new() -> Backlog { Backlog {} }

// `is_met` says whether the device already fulfills the order.
pub fn Backlog.add(edit self, take request: Request, is_met: Bool) {
  // An order is needless only if the device fulfills it and has answered everything.
  claim if (old @waiting).is_empty() and is_met {
    @waiting.is_empty() and identical(@needless.last(), some(request))
  } else {
    identical(@waiting.into_list(), (old @waiting).into_list() + [request])
  }

  if @waiting.is_empty() and is_met {
    @needless.push(request)
    return
  }

  @wanted.add(request.value)
  @waiting.push_back(request)
}

// For a move that's no new answer to any order. Its report may be late, so the device may have left
// its old state before the needless orders came, and can still answer them. That doesn't follow if
// it still fulfills them all.
pub fn Backlog.reconsider(edit self, move: Move, now: Moment) {
  spec in_time = (old @needless).filter(each => now <= each.deadline)
  claim if every each in in_time { move.fulfills(each) } {
    identical(@needless, in_time) and identical(@waiting, old @waiting)
  } else {
    @needless.is_empty() and identical(@waiting.into_list(), in_time + (old @waiting).into_list())
  }

  @needless.retain(each => now <= each.deadline)
  if not @needless.all(each => move.fulfills(each)) { @reopen(0) }
}

// For a move that answers orders in time, of which `timely` is the oldest. The device is past the
// needless orders before that one, unless it could be answering one of them after all: an order
// that needs no answer can still get one, however late.
pub fn Backlog.recall(edit self, move: Move, timely: OrderId) {
  claim @needless.is_empty() and is_suffix(old @waiting, @waiting)
  claim every request in @waiting { (old self).holds(request) }

  first = @needless.find_where(each => {
    timely <= each.order or (each.stage is :optional and move.answers(each))
  })

  @reopen(first else @needless.size)
  @needless.clear()
}

// Counts the needless orders from that position on as unanswered.
fn Backlog.reopen(edit self, start: Int) {
  require 0 <= start <= @needless.size
  claim identical(@needless, (old @needless)[..start])
  claim identical(@waiting.into_list(), (old @needless)[start..] + (old @waiting).into_list())

  reopened = @needless.split_off(start)
  for at, request in reverse reopened {
    invariant identical(@waiting.into_list(), reopened[at..] + (old @waiting).into_list())

    @wanted.add(request.value)
    @named.swap_remove(request.order)
    @waiting.push_front(request)
  }
}

// For the same move, after `recall`. Returns every order that it could be answering, oldest first.
// The device is past those that came before them all.
pub fn Backlog.answer_in_time(edit self, move: Move, timely: OrderId) -> List<Request> {
  claim identical(result, (old @waiting).into_list().filter(each => move.could_answer(each)))

  // The oldest of them is kept, and so is every order since.
  claim is_suffix(@waiting, old @waiting)
  claim every i in 0..(old @waiting).size - @waiting.size {
    not move.could_answer((old @waiting)[i])
  }

  while @waiting.first() is some(oldest)
      and oldest.order < timely
      and not move.could_answer(oldest) {
    @waiting.pop_front()
  }

  @answerable_by(move)
}

pub fn Backlog.answerable_by(self, move: Move) -> List<Request> {
  claim identical(result, @waiting.into_list().filter(each => move.could_answer(each)))

  @waiting.into_list().filter(each => move.could_answer(each))
}

// For a move that has carried out an order in time, after `answer_in_time`. It's taken to answer
// the oldest order, which makes any repeats of that needless. The others have now been named.
pub fn Backlog.arrive(edit self, move: Move) {
  claim every request in @needless { (old self).holds(request) }
  claim is_suffix(@waiting, old @waiting)
  claim every i in 0..(old @waiting).size - @waiting.size {
    move.fulfills((old @waiting)[0])
      and (i == 0 or (old @waiting)[i].value == (old @waiting)[0].value)
  }

  claim every order, _ in @named {
    (old @named).has(order)
      or any each in @waiting { each.order == order and move.could_answer(each) }
  }

  if @waiting.first() is some(first) and move.fulfills(first) {
    oldest = @waiting.remove(0)
    while @waiting.first() is some(repeat) and repeat.value == oldest.value {
      @needless.push(repeat)
      @waiting.pop_front()
    }
  }

  for request in @waiting {
    if move.could_answer(request) { @named[request.order] = request.deadline }
  }
}

// For a move that's only on its way to a timely order's state, which has until `deadline`. The
// overdue orders that it named are kept for as long, so that they're named for the arrival too.
// Keeping them longer would pile them up on a dimmer that always stops just short.
pub fn Backlog.approach(edit self, move: Move, now: Moment, deadline: Moment) {
  claim every order, _ in @named {
    (old @named).has(order) or any each in @waiting {
      each.order == order and move.could_answer(each) and each.deadline < now
    }
  }

  for request in @waiting {
    if request.deadline < now and move.could_answer(request) { @named[request.order] = deadline }
  }
}

// If no order were ever taken as lost, then after one lost `on` and one lost `off`, the device
// would seem to be two orders behind for good.
pub fn Backlog.is_lost(self, request: Request, now: Moment) -> Bool {
  @named.get(request.order) is some(deadline) and deadline < now
}

pub fn Backlog.drop_lost(edit self, now: Moment) {
  claim every request in old @waiting {
    (old self).is_lost(request, now) or any each in @waiting { identical(each, request) }
  }

  claim every request in @waiting {
    any each in old @waiting { identical(each, request) }
  }

  if not @named.any((_, deadline) => deadline < now) { return }
  @waiting.retain(request => not (@named.get(request.order) is some(deadline) and deadline < now))
  @named.retain((_, deadline) => now <= deadline)
}

// For a move that answers no order in time. It's taken to answer the oldest order that it fulfills,
// which makes any repeats of that needless. Returns that order and those straight after it that it
// fulfills, and the device's latest order if it fulfills that too.
pub fn Backlog.answer_late(edit self, move: Move) -> List<Request> {
  claim every request in @needless { (old self).holds(request) }
  claim every request in result {
    move.fulfills(request) and any each in old @waiting { identical(each, request) }
  }

  // An order that it doesn't fulfill is dropped only if it came before every one that it does.
  claim is_suffix(@waiting, old @waiting)
  claim every i in 0..(old @waiting).size - @waiting.size {
    not result.is_empty()
      and (move.fulfills((old @waiting)[i])
        or every j in 0..i { not move.fulfills((old @waiting)[j]) })
  }

  if not @is_waiting_for(move) { return [] }
  var passed = 0
  while not move.fulfills(@waiting[passed]) {
    invariant 0 <= passed <= @waiting.size
      and every i in 0..passed { not move.fulfills(@waiting[i]) }

    passed += 1
  }

  var fulfilled = List<Request>()
  while @waiting.get(passed + fulfilled.size) is some(next) and move.fulfills(next) {
    invariant every i in 0..fulfilled.size { identical(fulfilled[i], @waiting[passed + i]) }

    fulfilled.push(next)
  }

  // A device that only drifts or settles within an order's test hasn't skipped any others for it.
  is_drift = move.was_fulfilled(fulfilled[0]) and not move.is_exact_for(fulfilled[0])
  if passed == 0 or not is_drift {
    answered = count_alike(fulfilled)
    for count in 0..passed + answered {
      invariant identical(@waiting.into_list(), (old @waiting).into_list()[count..])

      @waiting.pop_front()
    }

    @needless = fulfilled[1..answered]
  }

  if @waiting.last() is some(latest) and move.fulfills(latest) { fulfilled.push(latest) }
  fulfilled
}

fn Backlog.is_waiting_for(edit self, move: Move) -> Bool {
  values = @wanted.fulfilled_by(move.manner, move.to)
  if values.is_empty() { return false }
  if @waiting.any(each => move.fulfills(each)) { return true }
  for value in values { @wanted.remove(value) }
  false
}

// Counts the first order and its repeats, which are those straight after it with the same value.
pub fn count_alike(requests: [Request]) -> Int {
  requests.find_where(each => each.value != requests[0].value) else requests.size
}

pub spec fn Backlog.holds(self, request: Request) -> Bool {
  (any each in @waiting { identical(each, request) })
    or any each in @needless { identical(each, request) }
}

// Whether orders have only been taken from the front.
spec fn is_suffix(after: Deque<Request>, before: Deque<Request>) -> Bool {
  after.size <= before.size
    and identical(after.into_list(), before.into_list().last_items(after.size))
}
