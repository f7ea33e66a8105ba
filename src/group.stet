// What's known of some orders without going through them, so that a search can pass over them all.
import ./request { Request }
import ./span { Span }

pub data Group {
  sample: Request,  // One of the orders.
  oldest: Int,      // The range of their ids.
  newest: Int,
  span: Span,                   // The range of their values.
  has_one_value: Bool = true,   // Whether they all have the sample's value.
  has_one_sender: Bool = true,  // Whether they all have the sample's sender.
}

pub fn Group.of(take request: Request) -> Group {
  (id, span) = (Int(request.order), Span.of(request.value))
  Group { sample: request, oldest: id, newest: id, span }
}

// Widens the group to cover the other one's orders too. It keeps its sample.
pub fn Group.cover(edit self, other: Group) {
  @oldest = min(@oldest, other.oldest)
  @newest = max(@newest, other.newest)
  @span = @span.joined(other.span)
  @has_one_value =
    @has_one_value and other.has_one_value and @sample.value.is_identical(other.sample.value)
  @has_one_sender =
    @has_one_sender and other.has_one_sender and @sample.sender == other.sample.sender
}

// Whether the order could be in the group.
pub spec fn Group.admits(self, request: Request) -> Bool {
  @oldest <= Int(request.order) <= @newest
    and @span.has(request.value)
    and (not @has_one_value or identical(request.value, @sample.value))
    and (not @has_one_sender or request.sender == @sample.sender)
}
