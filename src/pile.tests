import random
import ./approach { Approach }
import ./helpers { history_of }
import ./history { OrderId }
import ./manner { Manner }
import ./move { Move }
import ./search { Filter }
import ./value { Value }

const values = "on off closed unavailable 0 -0 19.9 20 20.1 20.100000000000005 21 30 50 77 100"

const blind = Manner {
  waypoints: [(:word("off"), :word("closed"))],
  is_gradual: true,
  confirmations: [(:word("on"), :above(25.0)), (:number(30.0), :equals(:number(77.0)))],
  tolerance: 0.1,
}

fn second(count: Int) -> Moment { Moment.from_seconds(count) }

fn some_value(edit rng: random.Rng) -> Value {
  words = values.words().list()
  Value.parse(words[rng.below(words.size)])
}

fn some_move(edit rng: random.Rng) -> Move {
  Move { manner: blind, from: some_value(edit rng), to: some_value(edit rng) }
}

fn ids(requests: [Request]) -> List<Int> { requests.map(each => Int(each.order)).sorted() }

fn check_search(pile: Pile, plain: [Request], search: Search) {
  found = plain.filter(each => search.finds(each))
  expect ids(pile.all(search)) == ids(found)
  expect pile.oldest(search)?.order == found.first()?.order
  expect pile.newest(search)?.order == found.last()?.order
  few = ids(pile.newest_of_each(search))
  for sender, orders in found.group_by(each => each.sender) {
    expect few.has(Int(orders[orders.size - 1].order))
  }
}

test "each search and removal in a pile does just what it would in a plain list" {
  var rng = random.new(each(0..150)), pile = Pile.empty, plain = List<Request>()
  history = history_of("07:00:00 command lamp on\n".repeat(150))
  for order: OrderId, _ in history.orders {
    now = Int(order)
    request = Request {
      order,
      sender: rng.below(3),
      value: some_value(edit rng),
      deadline: second(now),
    }

    pile.add(request)
    plain.push(request)
    (value, move) = (some_value(edit rng), some_move(edit rng))
    approaches = [20, 10, 0].map(age => {
      Approach {
        move: some_move(edit rng),
        at: second(now - age),
        until: second(now - rng.below(2)),
      }
    })

    filters: List<Filter> = [
      :any,
      :same_as(value),
      :other_than(value),
      :answered_by(move),
      :fulfilled_by(move),
      :unfulfilled_by(move),
      :given_up(approaches, now: second(now)),
    ]

    var search = Search { filter: filters[rng.below(filters.size)] }
    if rng.chance(0.5) { search.from = rng.below(now + 1) }
    if rng.chance(0.5) { search.before = rng.below(now + 1) }
    if rng.chance(0.2) { search.overdue_at = second(rng.below(now + 1)) }
    check_search(pile, plain, search)
    if rng.chance(0.05) {
      pile.remove(search)
      plain.retain(each => not search.finds(each))
    }
  }
}
