// Bounds on a set of values, which let a search pass over all of them at once.
import fnv
import ./value { Value }

pub data Span {
  low: F64 = F64.infinity(),  // The range of the numbers, which is empty if there are none.
  high: F64 = -F64.infinity(),
  low_hash: u64 = u64.max_value(),  // The same for the other values, going by their hashes.
  high_hash: u64 = 0,
} where not low.is_nan() and not high.is_nan()

pub fn Span.of(value: Value) -> Span {
  claim result.has(value)

  if value is :number(amount) { return Span { low: amount, high: amount } }
  hash = hash_of(value)
  Span { low_hash: hash, high_hash: hash }
}

pub fn Span.has(self, value: Value) -> Bool {
  if value is :number(amount) { return @low <= amount <= @high }
  @low_hash <= hash_of(value) <= @high_hash
}

pub fn Span.has_only_numbers(self) -> Bool { @high_hash < @low_hash }

pub fn Span.joined(self, other: Span) -> Span {
  claim every value: Value {
    if @has(value) or other.has(value) { result.has(value) }
  }

  Span {
    low: min(@low, other.low),
    high: max(@high, other.high),
    low_hash: min(@low_hash, other.low_hash),
    high_hash: max(@high_hash, other.high_hash),
  }
}

// Values that are close in this order have a narrow span.
pub fn sort_key(value: Value) -> (u64, u64) {
  if value is :number(amount) { (0, amount.ordered_bits()) } else { (hash_of(value), 0) }
}

fn hash_of(value: Value) -> u64 {
  fnv.hash_64(if value is :word(word) { word[..] } else { "" })
}
