// Finds routes. A route is the keys that fill one order, from where a game stands now.
import ./game { Game }
import ./keyboard { Key, is_word, spell, spelling }
import ./rules { State, in_two_parts }
import ./stockroom { Listing, Name, Stockroom }

part proofs/routes

// From each place in the name, the shortest fragment that isolates it. Any other fragment that does
// begins with one of these, and so needs all of its letters and more.
fn shortest_fragments(name: [u8], isolates: fn([u8]) -> Bool) -> List<List<u8>> {
  claim every fragment in result { isolates(fragment) and name.contains(fragment) }

  var fragments = List<List<u8>>()
  for start in 0..name.size {
    for end in start..=name.size {
      if isolates(name[start..end]) {
        fragments.push_unique(name[start..end])
        break
      }
    }
  }

  fragments
}

// The keys that turn one search into another, keeping the letters that are already right.
fn retype(search: [u8], wanted: [u8]) -> List<Key> {
  proved require is_word(wanted)
  claim result == retyping(search, wanted)

  var kept = 0
  while kept < min(search.size, wanted.size) and search[kept] == wanted[kept] { kept += 1 }
  List.filled(search.size - kept, Key.erase) + spell(wanted[kept..])
}

fn ways_to_fetch(room: Stockroom, listing: Listing, search: [u8], order: Size) -> List<List<Key>> {
  proved require room.is_on_order(order)
  spec state = State { room, listing, search }
  claim every keys in result { state.is_route(keys, order) }

  fragments = shortest_fragments(
    room.items[order].name,
    part => room.find_item(listing, part) == :sole(order),
  )
  prove every fragment in fragments { is_word(fragment) } by {
    part_is_word(room.items[order].name, fragment)
  }

  prove every fragment in fragments {
    State { room, listing, search: fragment }.is_sole_match(order)
  }

  prove every fragment in fragments {
    state.is_route(retyping(search, fragment) + [Key.fetch], order)
  } by {
    retyping_works(state, fragment, :fetch)
  }

  fragments.map(fragment => retype(search, fragment) + [Key.fetch])
}

fn ways_to_open(game: Game, department: Name) -> List<List<Key>> {
  proved require game.room.departments.has(department)
  spec opened = State { room: game.room, listing: :department(department) }
  claim every keys in result { game.state().after_all(keys) == opened }

  fragments = shortest_fragments(department, part => game.room.find_department(part) is :sole(_))
  prove every fragment in fragments { is_word(fragment) } by { part_is_word(department, fragment) }
  prove every fragment in fragments {
    State { ..game.state(), search: fragment }.after(:open) == opened
  }

  prove every fragment in fragments {
    game.state().after_all(retyping(game.search, fragment) + [Key.open]) == opened
  } by {
    retyping_works(game.state(), fragment, :open)
  }

  fragments.map(fragment => retype(game.search, fragment) + [Key.open])
}

fn ways_by_going_back(game: Game, order: Size) -> List<List<Key>> {
  proved require game.room.is_on_order(order)
  claim every keys in result { game.state().is_route(keys, order) }

  fetches = ways_to_fetch(game.room, :everything, "", order)
  prove every fetch in fetches { game.state().is_route([Key.back] + fetch, order) } by {
    in_two_parts(game.state(), [Key.back], fetch)
  }

  fetches.map(fetch => [Key.back] + fetch)
}

fn ways_by_department(game: Game, order: Size) -> List<List<Key>> {
  proved require game.room.is_on_order(order)
  claim every keys in result { game.state().is_route(keys, order) }

  department = game.room.items[order].department
  openings = ways_to_open(game, department)
  fetches = ways_to_fetch(game.room, :department(department), "", order)
  prove every opening in openings {
    every fetch in fetches { game.state().is_route(opening + fetch, order) }
  } by {
    in_two_parts(game.state(), opening, fetch)
  }

  openings.flat_map(opening => fetches.map(fetch => opening + fetch))
}

// The routes to the item at this position that the keyboard can still type. They search the list
// that's open, or go back to the whole stockroom, or open the item's department.
pub fn routes_to(game: Game, order: Size) -> List<List<Key>> {
  proved require game.room.is_on_order(order)
  claim never panics

  // Each route fills that order, with the presses that are left.
  claim every route in result {
    game.state().is_route(route, order) and game.keyboard.lasts_for(route)
  }

  var routes = ways_to_fetch(game.room, game.listing, game.search, order)
  if game.listing is not :everything { routes += ways_by_going_back(game, order) }
  if game.listing != :department(game.room.items[order].department) {
    routes += ways_by_department(game, order)
  }

  routes.retain(route => game.keyboard.can_type(route))
  routes
}

// Presses the keys of a route that `routes_to` has just found for this game.
pub fn follow(edit game: Game, route: [Key]) {
  proved require game.state().after_all(route) is not none and game.keyboard.lasts_for(route)
  claim never panics
  claim (old game).state().after_all(route) == game.state()
  claim every first: Game {
    if (old game).follows_from(first) { game.follows_from(first) }
  } by {
    in_two_parts(first.state(), old game.history, route)
  }

  game.press_all(route) catch _ { panic("a route was refused") }
}

// Whether there are orders left, and none of them can be filled.
pub fn is_stuck(game: Game) -> Bool {
  not game.is_won() and game.room.open_orders().all(order => routes_to(game, order).is_empty())
}
