// A set of orders' values, which can be searched by a state that fulfills them.
import sorted { SortedSet }
import ./manner { Manner }
import ./value { Value }

pub type Wanted { words: Set<Text> = Set(), amounts: SortedSet<u64> = SortedSet.new() }

pub fn Wanted.new() -> Wanted { Wanted {} }

pub fn Wanted.add(edit self, value: Value) {
  if value is :word(word) { @words.add(word) }
  if value is :number(amount) { _ = @amounts.add(key_of(amount)) }
}

pub fn Wanted.remove(edit self, value: Value) {
  if value is :word(word) { @words.swap_remove(word) }
  if value is :number(amount) { _ = @amounts.remove(key_of(amount)) }
}

// Returns at least one of the values that the state fulfills, if there are any.
pub fn Wanted.fulfilled_by(self, manner: Manner, state: Value) -> List<Value> {
  var values = manner.confirmations.map(((value, _)) => value) + [state]
  if state is :number(amount) {
    key = key_of(amount)
    below = @amounts.iter().less_than(key).descending().first()
    above = @amounts.iter().greater_than(key).first()
    if below is some(bits) { values.push(:number(F64.from_ordered_bits(bits))) }
    if above is some(bits) { values.push(:number(F64.from_ordered_bits(bits))) }
  }

  values.filter(value => @has(value) and manner.fulfills(state, value))
}

fn Wanted.has(self, value: Value) -> Bool {
  match value {
    :word(word) => @words.has(word)
    :number(amount) => @amounts.has(key_of(amount))
    :unavailable => false
  }
}

// Adding 0 turns -0 into 0.
fn key_of(amount: F64) -> u64 { (amount + 0.0).ordered_bits() }

test "it finds a value whenever a plain search would" (
  orders: List<i8>,
  state: i8,
  is_loose: Bool,
) {
  manner = Manner {
    confirmations: [(:word("on"), :above(100.0)), (:number(0.0), :equals(:number(50.0)))],
    tolerance: if is_loose { 2.0 } else { none },
  }

  values = orders.map(n => if n == 1 { Value.word("on") } else { Value.number(-F64(n)) })
  var wanted = Wanted.new()
  for value in values { wanted.add(value) }
  report = Value.number(F64(state))
  expect wanted.fulfilled_by(manner, report).is_empty()
    == not values.any(value => manner.fulfills(report, value))
}
