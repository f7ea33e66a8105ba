// What a device reports as it carries out an order.
import ./value { Value }

pub data Manner {
  waypoints: List<(Value, Value)> = [],  // Each passing state, with the target that it leads to.
  is_gradual: Bool = false,  // Whether it reports the numbers between its state and its target.
}

pub fn Manner.is_on_the_way(self, from: Value?, value: Value, target: Value) -> Bool {
  if @waypoints.has((value, target)) { return true }
  (some(:number(start)), :number(here), :number(end)) = (from, value, target) else return false
  @is_gradual and (start < here < end or end < here < start)
}
