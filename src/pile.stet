// A set of orders that can be searched without going through them all, since a device may leave
// weeks of them unanswered. It's a treap, sorted by sender, value and age. Each node describes the
// orders under it, and searches rely on nothing else, so the sorting and balance are only for
// speed.
import splitmix
import ./group { Group }
import ./request { Request }
import ./search { End, Search }
import ./span

pub type Pile = empty | node(Node)

// A node's own order is its group's sample. The group also covers the orders on both sides.
pub type Node { group: Group, left: Pile, right: Pile }
  claim every each: Request {
    if identical(each, @group.sample) or @left.holds(each) or @right.holds(each) {
      @group.admits(each)
    }
  }

pub spec fn Pile.holds(self, request: Request) -> Bool {
  self is :node(node)
    and (identical(node.group.sample, request)
      or node.left.holds(request)
      or node.right.holds(request))
}

pub fn Pile.add(edit self, take request: Request) {
  claim every each: Request {
    @holds(each) == ((old self).holds(each) or identical(each, old request))
  }

  @add_sample(Group.of(request))
}

// Takes the order as a group of one, since each node on its way down has to cover that.
fn Pile.add_sample(edit self, take single: Group) {
  proved require single.admits(single.sample)
  claim every each: Request {
    @holds(each) == ((old self).holds(each) or identical(each, (old single).sample))
  }

  :node(node) = edit self else {
    self = :node(Node { group: single, left: :empty, right: :empty })
    return
  }

  node.group.cover(single)
  if key_of(single.sample) < key_of(node.group.sample) {
    node.left.add_sample(single)
  } else {
    node.right.add_sample(single)
  }

  if max(node.left.rank(), node.right.rank()) > rank_of(node.group.sample) {
    :node(top) = replace(edit self, :empty) else panic("it has a node")
    alone = node_of(:empty, take top.group.sample, :empty)
    self = merged(merged(take top.left, alone), take top.right)
  }
}

// Removes the orders that the search finds.
pub fn Pile.remove(edit self, search: Search) {
  claim every each: Request {
    if @holds(each) {
      (old self).holds(each) and not (search.is_proved() and search.finds(each))
    } else {
      search.finds(each) or not (old self).holds(each)
    }
  }

  if @top_for(search) is none { return }
  :node(node) = replace(edit self, :empty) else return
  var left = take node.left, right = take node.right
  left.remove(search)
  right.remove(search)
  self = if search.finds(node.group.sample) {
    merged(left, right)
  } else {
    node_of(left, take node.group.sample, right)
  }
}

pub fn Pile.oldest(self, search: Search) -> read Request? {
  from self

  @nearest(:oldest, search)
}

pub fn Pile.newest(self, search: Search) -> read Request? {
  from self

  @nearest(:newest, search)
}

// Returns the order that's nearest that end, of those that the search finds.
fn Pile.nearest(self, end: End, search: Search) -> read Request? {
  from self
  claim if result is some(found) { @holds(found) and search.finds(found) }
  claim if search.is_proved() {
    every each: Request {
      if @holds(each) and search.finds(each) {
        result is some(found) and match end {
          :oldest => found.order <= each.order
          :newest => each.order <= found.order
        }
      }
    }
  }

  node = try @top_for(search)
  var best: read Request? = if search.finds(node.group.sample) { node.group.sample } else { none }

  // What's found on the likelier side narrows the search of the other.
  is_left_first = node.left.gap_to(end) < node.right.gap_to(end)
  first = if is_left_first { node.left } else { node.right }
  second = if is_left_first { node.right } else { node.left }
  if first is :node(_) {
    best = first.nearest(end, search.nearer_than(best, end)) else best
  }

  if second is :node(_) {
    best = second.nearest(end, search.nearer_than(best, end)) else best
  }

  best
}

// The lower this is, the nearer the pile's orders come to that end.
fn Pile.gap_to(self, end: End) -> Int {
  :node(node) = self else return 0
  if end is :oldest { node.group.oldest } else { -node.group.newest }
}

// Returns the orders that the search finds, in no particular order.
pub fn Pile.all(self, search: Search) -> List<Request> {
  claim every each in result { @holds(each) and search.finds(each) }
  claim if search.is_proved() {
    every each: Request {
      if @holds(each) and search.finds(each) {
        any found in result { identical(found, each) }
      }
    }
  }

  node = @top_for(search) else return []
  var found = node.left.all(search)
  if search.finds(node.group.sample) { found.push(node.group.sample) }
  found + node.right.all(search)
}

// Returns a few of them, which include each sender's newest.
pub fn Pile.newest_of_each(self, search: Search) -> List<Request> {
  claim every each in result { @holds(each) and search.finds(each) }
  claim if search.is_proved() {
    every each: Request {
      if @holds(each) and search.finds(each) {
        any found in result { found.stands_for(each) }
      }
    }
  }

  node = @top_for(search) else return []
  if node.group.has_one_sender { return [copy (@newest(search) else return [])] }
  var found = node.left.newest_of_each(search)
  if search.finds(node.group.sample) { found.push(node.group.sample) }
  found + node.right.newest_of_each(search)
}

// Returns the top node, or none if the search can pass over the whole pile.
fn Pile.top_for(self, search: Search) -> read Node? {
  from self

  :node(node) = self else return none
  if search.may_find(node.group) { node } else { none }
}

fn key_of(request: Request) -> (Int, (u64, u64), Int) {
  (request.sender, span.sort_key(request.value), Int(request.order))
}

// No order is below one of a lower rank. Ranks are as good as random, which keeps the tree shallow.
fn rank_of(request: Request) -> u64 { splitmix.mix(u64(Int(request.order) + 1)) }

fn Pile.rank(self) -> u64 {
  if self is :node(node) { rank_of(node.group.sample) } else { 0 }
}

// All of the left pile sorts before the right one.
fn merged(take left: Pile, take right: Pile) -> Pile {
  claim every each: Request {
    result.holds(each) == ((old left).holds(each) or (old right).holds(each))
  }

  if left.rank() >= right.rank() {
    :node(top) = take left else return right
    return node_of(take top.left, take top.group.sample, merged(take top.right, right))
  }

  :node(top) = take right else return left
  node_of(merged(left, take top.left), take top.group.sample, take top.right)
}

fn node_of(take left: Pile, take request: Request, take right: Pile) -> Pile {
  claim every each: Request {
    result.holds(each)
      == ((old left).holds(each) or identical(each, old request) or (old right).holds(each))
  }

  var group = Group.of(request)
  if left is :node(node) { group.cover(node.group) }
  if right is :node(node) { group.cover(node.group) }
  :node(Node { group, left, right })
}
