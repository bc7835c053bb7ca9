// Plans the sequence of keys that a round is built around. It's short, but not always the shortest.
import random { Rng }
import ./game { Game }
import ./keyboard { Key, Keyboard, count_presses, max_presses }
import ./routes { follow, routes_to }
import ./rules { with_fetched }
import ./stockroom { Stockroom }

const tries_per_department = 6

// Fills every order, a department at a time, on a keyboard that's as good as they come. Returns
// none if it finds no way, as when an order's name is part of another on its own shelf.
pub fn plan_solution(edit rng: Rng, room: Stockroom) -> List<Key>? {
  proved require room.has_every_shelf()

  var game = Game.new(room, Keyboard.new(max_presses)), departments = room.departments
  rng.shuffle(edit departments)
  for department in departments {
    var orders = game.room.open_orders().filter(at => game.room.items[at].department == department)
    var tries = List<Game>()
    for number in 0..tries_per_department {
      rng.shuffle(edit orders)
      opens_first = number % 2 == 0
      if fill(edit rng, game, orders, opens_first) is some(done) { tries.push(done) }
    }

    game = try tries.min_by(done => effort(done.history))
  }

  game.history
}

// Fills these orders in turn, each by its easiest route. One that can't be reached yet waits, since
// another may be hiding it. Opening a department may only pay off over several orders, so
// `opens_first` insists on it.
fn fill(edit rng: Rng, start: Game, orders: [Size], opens_first: Bool) -> Game? {
  proved require every at in orders { start.room.is_on_order(at) }

  var game = start, waiting = copy orders
  while not waiting.is_empty() {
    invariant every at in waiting { game.room.is_on_order(at) }

    order = try waiting.first_where(at => not routes_to(game, at).is_empty())
    var choices = routes_to(game, order)
    if opens_first and waiting.size == orders.size { choices.retain(route => route.has(:open)) }
    rng.shuffle(edit choices)
    route = try choices.min_by(route => effort(copy game.history + route))
    spec before = game
    prove before.state().is_route(route, order)
    follow(edit game, route)
    prove game.room == with_fetched(before.room, order)
    waiting.retain(at => at != order)
  }

  game
}

// The fewest presses come first, and then the fewest on letters that are used again. Every letter
// gets one press anyway, so a solution that's spread out leaves the player less to spare.
fn effort(keys: [Key]) -> (Size, Size) {
  repeats = keys.count(key => key is :letter(_) and keys.count(other => other == key) > 1)
  (count_presses(keys), repeats)
}
