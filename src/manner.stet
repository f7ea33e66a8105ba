// What a device reports as it carries out an order.
import ./distance
import ./evidence
import ./span { Span }
import ./value { Test, Value }

pub data Manner {
  waypoints: List<(Value, Value)> = [],  // Each passing state, with the target that it leads to.
  is_gradual: Bool = false,  // Whether it reports the numbers between its state and its target.
  confirmations: List<(Value, Test)> = [],  // Orders' values, each with a test that confirms it.
  tolerance: F64? = none,  // How far from a number it may stop.
}

// A state that a device has reported, or the value of an order that it's carrying out.
pub data Position { value: Value, is_reported: Bool }

pub fn Manner.test_for(self, target: Value) -> Test? {
  @confirmations.first_where(((value, _)) => value == target)?.1
}

// Whether that state shows that the device has carried out an order for the target.
pub fn Manner.fulfills(self, state: Value, target: Value) -> Bool {
  claim result == evidence.fulfills(self, state, target)

  // A device with neither line has to echo its orders.
  claim if @confirmations.is_empty() and @tolerance is none { result == (state == target) }

  if state == target or @is_near(state, target) { return true }
  test = @test_for(target) else return false
  test.passes(state) or (test is :equals(exact) and @is_near(state, exact))
}

// Whether an order for that value counts as fulfilling one for the target. The word `off` isn't 0,
// but a device that confirms it as 0 won't pass `not 0` once it has obeyed.
pub fn Manner.order_fulfills(self, order: Value, target: Value) -> Bool {
  claim result == evidence.order_fulfills(self, order, target)

  is_ruled_out = (@test_for(order), @test_for(target))
      is (some(:equals(state)), some(:differs(other)))
    and state == other
  not is_ruled_out and @fulfills(order, target)
}

pub fn Manner.is_at(self, position: Position?, target: Value) -> Bool {
  claim result == evidence.is_at(self, position, target)

  Position { value, is_reported } = position else return false
  if is_reported { @fulfills(value, target) } else { @order_fulfills(value, target) }
}

pub fn Manner.fulfills_exactly(self, state: Value, target: Value) -> Bool {
  state == target or (@test_for(target) is some(test) and test is :equals(_) and test.passes(state))
}

fn Manner.is_near(self, state: Value, exact: Value) -> Bool {
  (some(limit), :number(here), :number(there)) = (@tolerance, state, exact) else return false
  distance.is_within(here, there, limit)
}

// Whether the device would pass through that state on its way to one that fulfills the order.
pub fn Manner.is_on_the_way(self, from: Value?, value: Value, target: Value) -> Bool {
  if @leads_to_value(from, value, target) { return true }
  (some(:number(start)), :number(here)) = (from, value) else return false
  @is_gradual and not @fulfills(:number(start), target) and match @test_for(target) {
    some(:equals(:number(end))) => is_between(start, here, end)
    some(:above(_)) => start < here
    some(:below(_)) => here < start
    else => false
  }
}

// Whether it would on its way to the order's own value.
pub fn Manner.leads_to_value(self, from: Value?, value: Value, target: Value) -> Bool {
  @waypoints.has((value, target)) or @is_before(from, value, target)
}

fn Manner.is_before(self, from: Value?, value: Value, target: Value) -> Bool {
  (some(:number(start)), :number(here), :number(end)) = (from, value, target) else return false
  @is_gradual and is_between(start, here, end)
}

// Returns false only if that state fulfills no value in the span.
pub inline fn Manner.may_fulfill_any(self, state: Value, targets: Span) -> Bool {
  claim result or every target: Value {
    if targets.has(target) { not @fulfills(state, target) }
  }

  if targets.has(state) or @confirmations.any(((target, _)) => targets.has(target)) { return true }
  :number(here) = state else return false
  (low, high) = distance.surroundings(here, @tolerance else 0.0)
  low <= targets.high and targets.low <= high
}

// Returns false only if that state neither fulfills nor is on the way to any value in the span.
pub fn Manner.may_answer_any(self, from: Value?, state: Value, targets: Span) -> Bool {
  claim result or every target: Value {
    if targets.has(target) {
      not @fulfills(state, target) and not @is_on_the_way(from, state, target)
    }
  }

  if @may_fulfill_any(state, targets)
      or @waypoints.any(((passed, target)) => passed == state and targets.has(target)) {
    return true
  }

  (some(:number(start)), :number(here)) = (from, state) else return false
  @is_gradual and (start < here < targets.high or targets.low < here < start)
}

// Returns true only if every value in the span is a number that the state is near. Such numbers
// form one range, so it's enough to try the span's ends.
pub fn Manner.fulfills_all(self, state: Value, targets: Span) -> Bool {
  targets.has_only_numbers()
    and [targets.low, targets.high].all(end => @is_near(state, :number(end)))
}

// The same, but the state can also be on the way to them. Together they still form one range.
pub fn Manner.answers_all(self, from: Value?, state: Value, targets: Span) -> Bool {
  targets.has_only_numbers() and [targets.low, targets.high].all(end => {
    @is_near(state, :number(end)) or @is_before(from, state, :number(end))
  })
}

fn is_between(start: F64, here: F64, end: F64) -> Bool { start < here < end or end < here < start }
