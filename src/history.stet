// What a replay found: the links from each change back to its cause.
import ./log { Entry, EntryId, Log }
import ./rules { Home }
import ./value { Value }

pub type OrderId = index of History.orders
pub type ChangeId = index of History.changes

// There's no case for a device's own report, so a confirmation can't pass for a person's order.
pub type Sender =
  | person(Text)  // A command that names who sent it.
  | unknown       // A command that nothing accounts for.

// Something that told a device to be in a state.
pub data Order { entry: EntryId, device: Text, value: Value, sender: Sender }

// A device's report of a new state.
pub data Change {
  entry: EntryId,
  before: Value?,
  // The orders that it could be confirming, oldest first, with one for each different sender.
  orders: List<OrderId>,
}

pub data History { home: Home, log: Log, orders: List<Order> = [], changes: List<Change> = [] }

pub fn History.entry(self, id: EntryId) -> read Entry { @log.entries[id] }

// Who stands behind an order.
pub type Author = resident | unknown

pub fn History.author(self, order: OrderId) -> Author {
  match @orders[order].sender {
    :person(_) => :resident
    :unknown => :unknown
  }
}

pub fn History.is_explained(self, change: Change) -> Bool {
  change.orders.any(order => @author(order) is not :unknown)
}
