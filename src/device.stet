// Matches one device's reports with the orders that it was given.
import ./history { OrderId }
import ./value { Value }

// An order that the device may still confirm, up to and including its deadline.
pub data Request { order: OrderId, value: Value, deadline: Moment }

pub fn Request.is_confirmed_by(self, value: Value, now: Moment) -> Bool {
  @value == value and now <= @deadline
}

pub type Device {
  pub readonly state: Value? = none,
  pub readonly requests: List<Request> = [],  // Oldest first.
}

pub fn Device.new() -> Device { Device {} }

// Returns the state that the device will be in once it has carried out its orders.
pub fn Device.heading_for(self, now: Moment) -> Value? {
  if @requests.last_where(request => now <= request.deadline) is some(latest) {
    return latest.value
  }

  @state
}

// Returns false if the device is already in that state and has no other order to carry out. Such
// an order changes nothing, so it mustn't be blamed for a later change.
pub fn Device.receive(edit self, take request: Request, now: Moment) -> Bool {
  @requests.retain(earlier => now <= earlier.deadline)
  if @requests.is_empty() and @state == request.value { return false }
  @requests.push(request)
  true
}

// Returns every order that this report could be confirming, oldest first.
pub fn Device.report(edit self, value: Value, now: Moment) -> List<OrderId> {
  confirmed = @requests.filter(request => request.is_confirmed_by(value, now))
  @state = value
  @requests.retain(request => now <= request.deadline)

  // A device works through its orders in turn, so it's now past those that came before the
  // confirmed one, and any that repeat it have nothing left to change.
  if @requests.find_where(request => request.value == value) is some(first) {
    var end = first + 1
    while end < @requests.size and @requests[end].value == value { end += 1 }
    @requests.remove_range(0, end)
  }

  confirmed.map(request => request.order)
}
