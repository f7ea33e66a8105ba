// When a state fulfills an order, as README.md puts it. The other models use this in place of the
// program's own manner.stet.
import ./manner { Position }
import ./rules { Home }
import ./value { Value }

// It's enough to subtract, since the made-up numbers are all whole.
pub fn fulfills(home: Home, device: Str, state: Value?, order: Value) -> Bool {
  value = state else return false
  manner = home.manner_of(device)
  value == order
    or manner.confirmations.any(((key, test)) => key == order and test.passes(value))
    or exact_states(home, device, order).any(exact => {
      (value, exact, manner.tolerance) is (:number(a), :number(b), some(most))
        and (a - b).abs() <= most
    })
}

// An order that's confirmed as X never counts as fulfilling one that's confirmed as `not X`.
pub fn is_at(home: Home, device: Str, position: Position?, order: Value) -> Bool {
  here = position else return false
  lines = home.manner_of(device).confirmations
  is_opposite = lines.any(((key, test)) => {
    key == here.value and test is :equals(state) and lines.has((order, :differs(state)))
  })

  fulfills(home, device, here.value, order) and (here.is_reported or not is_opposite)
}

pub fn reported(state: Value?) -> Position? {
  state.map(value => Position { value, is_reported: true })
}

pub fn ordered(value: Value) -> Position { Position { value, is_reported: false } }

pub fn exact_states(home: Home, device: Str, order: Value) -> List<Value> {
  var states: List<Value> = [order]
  for (key, test) in home.manner_of(device).confirmations {
    if key == order and test is :equals(state) { states.push(state) }
  }

  states
}
