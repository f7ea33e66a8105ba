// What a replay found: the links from each change back to its cause.
import ./firing { Check, Firing, Spark }
import ./log { Entry, EntryId, Log }
import ./manner { Position }
import ./rules { Home, RuleId }
import ./stamp { Stamp }
import ./value { Value }

pub type FiringId = index of History.firings
pub type OrderId = index of History.orders
pub type ChangeId = index of History.changes

// There's no case for a device's own report, so a confirmation can't pass for a person's order.
pub type Sender =
  | rule(FiringId)
  | wall_switch   // A press of a switch that's wired to the device.
  | person(Text)  // A command that names who sent it.
  | unknown       // A command that nothing accounts for.

// Something that told a device to be in a state.
pub data Order {
  entry: EntryId,
  device: Text,
  value: Value,
  sender: Sender,
  from: Position? = none,           // Where the device was, or was heading.
  also_fired: List<FiringId> = [],  // Later firings that called for the same command.
}

// A device's report of a new state.
pub data Change {
  entry: EntryId,
  before: Value?,
  // The orders that it could be confirming, oldest first, with one for each list of authors.
  orders: List<OrderId>,
  // The oldest of those orders that it fulfills, even if the list has an older one by its authors.
  fulfilled: OrderId?,
  // The latest order of each other sender that it could be answering late. These explain nothing.
  lapsed: List<OrderId>,
}

// Where a change may confirm several orders, a chain of causes follows the oldest.
pub fn Change.lead_order(self) -> OrderId? { @orders.first() }

// The order that a story speaks of in the report's own line.
pub fn Change.reported_order(self) -> OrderId? { @fulfilled else @lead_order() }

// The orders that a story shows, oldest first: one for each list of authors, and the one that it
// speaks of.
pub fn Change.shown_orders(self) -> List<OrderId> {
  var shown = copy @orders
  if @reported_order() is some(reported) and not shown.has(reported) {
    shown.insert(shown.partition_point(id => id < reported), reported)
  }

  shown
}

// The latest thing that a rule has done.
pub type Activity =
  | idle
  | timing(until: Stamp)
  | canceled(by: EntryId)
  | blocked(Stamp, Check)
  | fired(Stamp)

// Why a rule that can give a device some state isn't blamed for it.
pub data Alibi { rule: RuleId, activity: Activity }

pub data History {
  home: Home,
  log: Log,
  firings: List<Firing> = [],
  orders: List<Order> = [],
  changes: List<Change> = [],
  // The sensors' readings that probably follow from a change.
  affected: Map<EntryId, ChangeId> = Map(),
  alibis: Map<EntryId, List<Alibi>> = Map(),  // For each unexplained command and report.
}

pub fn History.entry(self, id: EntryId) -> read Entry { @log.entries[id] }

// Who stands behind an order. A resident is known by their name, or by the switch that they
// pressed.
pub type Author = rule(RuleId) | resident(Text) | unknown

pub fn History.author(self, order: OrderId) -> Author {
  match @orders[order].sender {
    :rule(firing) => @firing_author(firing)
    :wall_switch => :resident(@entry(@orders[order].entry).name)
    :person(name) => :resident(name)
    :unknown => :unknown
  }
}

fn History.firing_author(self, firing: FiringId) -> Author {
  press = @press_answered_at_once(firing) else return :rule(@firings[firing].run.rule)
  :resident(@entry(press).name)
}

// Returns the order's author, and those of the later firings that called for the same command.
pub fn History.authors(self, order: OrderId) -> List<Author> {
  var authors: List<Author> = [@author(order)]
  for firing in @orders[order].also_fired { authors.push_unique(@firing_author(firing)) }
  authors
}

// Returns the press that set the rule off, but only if the rule fired in that same instant. It's
// then only doing what the resident asked for.
pub fn History.press_answered_at_once(self, firing: FiringId) -> EntryId? {
  fired = @firings[firing]
  id = try fired.run.spark.entry()
  if @entry(id).kind is :switch and @entry(id).stamp.at == fired.stamp.at { id } else { none }
}

pub fn History.is_explained(self, change: Change) -> Bool {
  change.orders.any(order => @author(order) is not :unknown)
}

// Returns the change that set a rule off, by itself or through a sensor that it affects.
pub fn History.change_behind(self, spark: Spark) -> ChangeId? {
  entry = try spark.entry()
  if @affected.get(entry) is some(change) { return change }
  index = @changes.partition_point(change => change.entry < entry)
  if @changes.get(index)?.entry == entry { ChangeId.at(@changes, index) } else { none }
}

// Returns the firing behind the change's lead order.
pub fn History.firing_behind(self, change: Change) -> FiringId? {
  :rule(firing) = @orders[try change.lead_order()].sender else return none
  firing
}

// Returns a firing of each other rule that called for the change, and has no command of its own. A
// rule that answers a resident isn't the same suspect as that rule acting by itself.
pub fn History.also_fired(self, change: Change) -> List<FiringId> {
  var named = Set<(RuleId, Author)>(), others = List<FiringId>()
  for order in change.orders {
    if @orders[order].sender is :rule(firing) { named.add(@suspect(firing)) }
  }

  for order in change.orders {
    for firing in @orders[order].also_fired {
      if named.add(@suspect(firing)) { others.push(firing) }
    }
  }

  others
}

fn History.suspect(self, firing: FiringId) -> (RuleId, Author) {
  (@firings[firing].run.rule, @firing_author(firing))
}
