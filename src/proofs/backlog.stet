// The terms that the backlog's proofs use.
part of backlog

pub spec fn Backlog.holds(self, request: Request) -> Bool { @orders.holds(request) }

pub spec fn Backlog.is_waiting(self, request: Request) -> Bool {
  @holds(request) and @first_waiting <= Int(request.order)
}

pub spec fn Backlog.is_lost(self, request: Request, now: Moment) -> Bool {
  @losses.has(request, now)
}

spec fn Backlog.is_needless(self, request: Request) -> Bool {
  @holds(request) and not @is_waiting(request)
}

spec fn Backlog.has_none_needless(self) -> Bool {
  every each: Request { not @is_needless(each) }
}

spec fn Backlog.has_none_waiting(self) -> Bool {
  every each: Request { not @is_waiting(each) }
}

spec fn Backlog.has_only_later_than(self, request: Request) -> Bool {
  every each: Request {
    if @holds(each) { request.order < each.order }
  }
}

pub spec fn Backlog.is_subset_of(self, other: Backlog) -> Bool {
  every each: Request {
    if @holds(each) { other.holds(each) }
  }
}

spec fn Backlog.waits_as(self, before: Backlog) -> Bool {
  every each: Request { @is_waiting(each) == before.is_waiting(each) }
}

// Whether waiting orders have only been taken from the front.
spec fn Backlog.is_suffix_of(self, before: Backlog) -> Bool {
  every kept: Request {
    if @is_waiting(kept) {
      before.is_waiting(kept) and every later: Request {
        if before.is_waiting(later) and kept.order <= later.order { @is_waiting(later) }
      }
    }
  }
}

// Whether it's the oldest waiting order that the search finds.
spec fn Backlog.is_first(self, request: Request, among: Search) -> Bool {
  @is_waiting(request) and among.finds(request) and every each: Request {
    if @is_waiting(each) and among.finds(each) { request.order <= each.order }
  }
}

// Whether every order after that one is still waiting, unless it has the same value.
spec fn Backlog.is_only_past(self, before: Backlog, answered: Request) -> Bool {
  every each: Request {
    if before.is_waiting(each) and answered.order < each.order {
      @is_waiting(each) or each.value == answered.value
    }
  }
}

// Whether those are waiting orders that the move could be answering, and have the latest such order
// of every sender.
spec fn Backlog.accounts_for(self, move: Move, found: [Request]) -> Bool {
  (every each in found { @is_waiting(each) and move.could_answer(each) })
    and every request: Request {
      if @is_waiting(request) and move.could_answer(request) {
        any each in found { each.stands_for(request) }
      }
    }
}
