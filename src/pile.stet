// A set of orders that can be searched without going through them all, since a device may leave
// weeks of them unanswered. It's a treap, sorted by sender, value and age. Each node describes the
// orders under it, and searches rely on nothing else, so the sorting and balance are only for
// speed.
import splitmix
import ./request { Request }
import ./search { End, Group, Search }
import ./span

pub type Pile = empty | node(Node)

pub type Node { request: Request, left: Pile, right: Pile, group: Group }
  claim every each: Request {
    if identical(each, @request) or @left.holds(each) or @right.holds(each) {
      @group.admits(@request, each)
    }
  }

pub spec fn Pile.holds(self, request: Request) -> Bool {
  self is :node(node)
    and (identical(node.request, request) or node.left.holds(request) or node.right.holds(request))
}

pub fn Pile.add(edit self, take request: Request) {
  claim every each: Request {
    @holds(each) == ((old self).holds(each) or identical(each, old request))
  }

  :node(node) = edit self else {
    self = node_of(:empty, request, :empty)
    return
  }

  node.group = node.group.with_others(node.request, Group.of(request), request)
  if key_of(request) < key_of(node.request) {
    node.left.add(request)
  } else {
    node.right.add(request)
  }

  if max(node.left.rank(), node.right.rank()) > rank_of(node.request) {
    :node(top) = replace(edit self, :empty) else panic("it has a node")
    self = merged(merged(take top.left, node_of(:empty, take top.request, :empty)), take top.right)
  }
}

// Removes the orders that the search finds.
pub fn Pile.remove(edit self, search: Search) {
  claim every each: Request {
    if @holds(each) {
      (old self).holds(each) and not (search.is_proved() and search.finds(each))
    } else {
      search.finds(each) or not (old self).holds(each)
    }
  }

  if @top_for(search) is none { return }
  :node(node) = replace(edit self, :empty) else return
  var left = take node.left, right = take node.right
  left.remove(search)
  right.remove(search)
  self = if search.finds(node.request) {
    merged(left, right)
  } else {
    node_of(left, take node.request, right)
  }
}

pub fn Pile.oldest(self, search: Search) -> read Request? {
  from self

  @nearest(:oldest, search)
}

pub fn Pile.newest(self, search: Search) -> read Request? {
  from self

  @nearest(:newest, search)
}

// Returns the order that's nearest that end, of those that the search finds.
fn Pile.nearest(self, end: End, search: Search) -> read Request? {
  from self
  claim if result is some(found) { @holds(found) and search.finds(found) }
  claim if search.is_proved() {
    every each: Request {
      if @holds(each) and search.finds(each) {
        result is some(found) and match end {
          :oldest => found.order <= each.order
          :newest => each.order <= found.order
        }
      }
    }
  }

  node = try @top_for(search)
  var best: read Request? = if search.finds(node.request) { node.request } else { none }

  // What's found on the likelier side narrows the search of the other.
  is_left_first = node.left.gap_to(end) < node.right.gap_to(end)
  first = if is_left_first { node.left } else { node.right }
  second = if is_left_first { node.right } else { node.left }
  best = first.nearest(end, search.nearer_than(best, end)) else best
  second.nearest(end, search.nearer_than(best, end)) else best
}

// The lower this is, the nearer the pile's orders come to that end.
fn Pile.gap_to(self, end: End) -> Int {
  :node(node) = self else return 0
  if end is :oldest { node.group.oldest } else { -node.group.newest }
}

// Returns the orders that the search finds, in no particular order.
pub fn Pile.all(self, search: Search) -> List<Request> {
  claim every each in result { @holds(each) and search.finds(each) }
  claim if search.is_proved() {
    every each: Request {
      if @holds(each) and search.finds(each) {
        any found in result { identical(found, each) }
      }
    }
  }

  node = @top_for(search) else return []
  var found = node.left.all(search)
  if search.finds(node.request) { found.push(node.request) }
  found + node.right.all(search)
}

// Returns a few of them, which include each sender's newest.
pub fn Pile.newest_of_each(self, search: Search) -> List<Request> {
  claim every each in result { @holds(each) and search.finds(each) }
  claim if search.is_proved() {
    every each: Request {
      if @holds(each) and search.finds(each) {
        any found in result { found.stands_for(each) }
      }
    }
  }

  node = @top_for(search) else return []
  if node.group.has_one_sender { return [copy (@newest(search) else return [])] }
  var found = node.left.newest_of_each(search)
  if search.finds(node.request) { found.push(node.request) }
  found + node.right.newest_of_each(search)
}

// Returns the top node, or none if the search can pass over the whole pile.
fn Pile.top_for(self, search: Search) -> read Node? {
  from self

  :node(node) = self else return none
  if search.may_find(node.group, node.request) { node } else { none }
}

fn key_of(request: Request) -> (Int, (u64, u64), Int) {
  (request.sender, span.sort_key(request.value), Int(request.order))
}

// No order is below one of a lower rank. Ranks are as good as random, which keeps the tree shallow.
fn rank_of(request: Request) -> u64 { splitmix.mix(u64(Int(request.order) + 1)) }

fn Pile.rank(self) -> u64 {
  if self is :node(node) { rank_of(node.request) } else { 0 }
}

// All of the left pile sorts before the right one.
fn merged(take left: Pile, take right: Pile) -> Pile {
  claim every each: Request {
    result.holds(each) == ((old left).holds(each) or (old right).holds(each))
  }

  if left.rank() >= right.rank() {
    :node(top) = take left else return right
    return node_of(take top.left, take top.request, merged(take top.right, right))
  }

  :node(top) = take right else return left
  node_of(merged(left, take top.left), take top.request, take top.right)
}

fn node_of(take left: Pile, take request: Request, take right: Pile) -> Pile {
  claim every each: Request {
    result.holds(each)
      == ((old left).holds(each) or identical(each, old request) or (old right).holds(each))
  }

  var group = Group.of(request)
  if left is :node(node) { group = group.with_others(request, node.group, node.request) }
  if right is :node(node) { group = group.with_others(request, node.group, node.request) }
  :node(Node { request, left, right, group })
}
