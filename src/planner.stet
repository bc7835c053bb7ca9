// Plans the sequence of keys that a round is built around. It's short, but not always the shortest.
import random { Rng }
import ./game { Game }
import ./keyboard { Key, Keyboard, count_presses, max_presses }
import ./routes { routes_to }
import ./rules { State, with_fetched }
import ./stockroom { Item, Stockroom }

const tries_per_department = 6

// Fills every order, a department at a time, on a keyboard that's as good as they come. Returns
// none if it finds no plan, as when an order's name is part of another on its own shelf.
pub fn plan_solution(edit rng: Rng, room: Stockroom) -> List<Key>? {
  proved require room.has_every_shelf()
  claim never panics
  claim terminates
  claim if result is some(keys) {
    State { room }.is_won_by(keys) and Keyboard.new(max_presses).lasts_for(keys)
  }

  var game = Game.new(room, Keyboard.new(max_presses)), departments = room.departments
  spec first = game
  rng.shuffle(edit departments)
  for turn, department in departments {
    invariant game.follows_from(first)
    invariant every item in game.room.items {
      if item.status is :ordered { departments[turn..].has(item.department) }
    }

    var orders = game.room.open_orders().filter(at => game.room.items[at].department == department)
    spec on_shelf = orders
    var tries = List<Game>()
    for number in 0..tries_per_department {
      invariant is_permutation(orders, on_shelf)
      invariant every done in tries {
        done.follows_from(first) and has_filled(game.room, done.room, on_shelf)
      }

      rng.shuffle(edit orders)
      opens_first = number % 2 == 0
      if fill(edit rng, game, orders, opens_first) is some(done) { tries.push(done) }
    }

    game = try tries.min_by(done => effort(done.history))
  }

  game.history
}

spec fn has_filled(before: Stockroom, after: Stockroom, orders: [Size]) -> Bool {
  after.items.size == before.items.size and every at, item in before.items {
    after.items[at] == if orders.has(at) { Item { ..item, status: :fetched } } else { item }
  }
}

// Fills these orders in turn, each by its easiest route. One that can't be reached yet waits, since
// another may be hiding it. Opening a department may only pay off over several orders, so
// `opens_first` insists on it.
fn fill(edit rng: Rng, start: Game, orders: [Size], opens_first: Bool) -> Game? {
  proved require every at in orders { start.room.is_on_order(at) }
  claim never panics
  claim terminates
  claim if result is some(done) { has_filled(start.room, done.room, orders) }
  claim if result is some(done) {
    every first: Game {
      if start.follows_from(first) { done.follows_from(first) }
    }
  }

  var game = start, waiting = copy orders
  while not waiting.is_empty() {
    invariant every at in waiting { game.room.is_on_order(at) and orders.has(at) }
    invariant every first: Game {
      if start.follows_from(first) { game.follows_from(first) }
    }

    invariant game.room.items.size == start.room.items.size
    invariant every at, item in start.room.items {
      game.room.items[at]
        == if orders.has(at) and not waiting.has(at) {
          Item { ..item, status: :fetched }
        } else {
          item
        }
    }

    decreases waiting.size

    order = try waiting.first_where(at => not routes_to(game, at).is_empty())
    var choices = routes_to(game, order)
    if opens_first and waiting.size == orders.size { choices.retain(route => route.has(:open)) }
    rng.shuffle(edit choices)
    route = try choices.min_by(route => effort(copy game.history + route))
    spec before = game
    prove before.state().is_route(route, order)
    game.follow(route)
    prove game.room == with_fetched(before.room, order)
    waiting.retain(at => at != order)
  }

  game
}

// The fewest presses come first, and then the fewest on letters that are used again. Every letter
// gets one press anyway, so a solution that's spread out leaves the player less to spare.
fn effort(keys: [Key]) -> (Size, Size) {
  repeats = keys.count(key => key is :letter(_) and keys.count(other => other == key) > 1)
  (count_presses(keys), repeats)
}
