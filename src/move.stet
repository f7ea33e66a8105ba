// Says how one report of a device bears on each of its orders.
import ./manner { Manner }
import ./request { Request }
import ./value { Value }

// A device's report, with the state that it last reported. The two may be the same.
pub data Move { manner: Manner, from: Value?, to: Value }

pub fn Move.fulfills(self, request: Request) -> Bool { @manner.fulfills(@to, request.value) }

pub fn Move.could_answer(self, request: Request) -> Bool {
  @fulfills(request) or @manner.is_on_the_way(@from, @to, request.value)
}

pub fn Move.is_exact_for(self, request: Request) -> Bool {
  @manner.fulfills_exactly(@to, request.value)
}

pub fn Move.was_fulfilled(self, request: Request) -> Bool {
  @from is some(before) and @manner.fulfills(before, request.value)
}

// Whether the device could go on to fulfill the order again, even if this move fulfills it.
pub fn Move.may_settle_on(self, request: Request) -> Bool {
  @manner.is_gradual and not @is_exact_for(request)
}

// Whether it's put down to that open order.
pub fn Move.answers(self, request: Request) -> Bool {
  claim if result { @could_answer(request) }

  match request.stage {
    :awaited => @could_answer(request)
    :optional => @is_exact_for(request) or @manner.leads_to_value(@from, @to, request.value)
    :settling => @fulfills(request)
  }
}

// Whether it's the arrival that an open order is waiting for.
pub fn Move.completes(self, request: Request) -> Bool {
  match request.stage {
    :awaited => @fulfills(request)
    :optional => @is_exact_for(request)
    :settling => false
  }
}
