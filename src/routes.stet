// Finds routes. A route is the keys that fill one order, from where a game stands now. It has one
// or two legs, each of which retypes the search and then opens a department or fetches the order.
//
// Each function that gives legs or routes claims that they work, and that whatever search a player
// could use in their place, one of them needs no more of any letter.
import ./game { Game }
import ./keyboard { AnyKeys, Key, Letter, is_word, presses_of, spell, spelling, uses_of }
import ./rules { State, in_two_parts, with_fetched }
import ./stockroom { Listing, Name, Stockroom }

part proofs/routes, proofs/stuck

// From each place in the name, the shortest fragment that isolates it. Any other fragment that does
// begins with one of these, and so needs all of its letters and more.
fn shortest_fragments(name: [u8], isolates: fn([u8]) -> Bool) -> List<List<u8>> {
  claim every fragment in result { isolates(fragment) and name.contains(fragment) }
  claim every start in 0..name.size {
    every end in start..=name.size {
      if isolates(name[start..end]) { has_prefix(result, name[start..end]) }
    }
  }

  var fragments = List<List<u8>>()
  for start in 0..name.size {
    invariant every from in 0..start {
      every to in from..=name.size {
        if isolates(name[from..to]) { has_prefix(fragments, name[from..to]) }
      }
    }

    spec before = fragments
    for end in start..=name.size {
      invariant fragments == before and every to in start..end { not isolates(name[start..to]) }

      if isolates(name[start..end]) {
        fragments.push_unique(name[start..end])
        break
      }
    }
  }

  fragments
}

// The search may already be longer than it has to be, and then there's no need to erase so much.
fn fragments_to_try(name: Name, search: [u8], isolates: fn([u8]) -> Bool) -> List<List<u8>> {
  claim every fragment in result {
    isolates(fragment) and name.bytes.contains(fragment) and is_word(fragment)
  }

  claim every wanted: List<u8> {
    if name.bytes.contains(wanted) and isolates(wanted) { has_prefix(result, wanted) }
  }

  shortest = shortest_fragments(name, isolates)
  prove every wanted: List<u8> {
    if name.bytes.contains(wanted) and isolates(wanted) { has_prefix(shortest, wanted) }
  }

  starts = List.filled_by(search.size, last => copy search[..=last])
  shortest + starts.filter(part => name.bytes.contains(part) and isolates(part))
}

// The keys that turn one search into another, keeping the letters that are already right.
fn retype(search: [u8], wanted: [u8]) -> List<Key> {
  proved require is_word(wanted)
  claim result == retyping(search, wanted)

  var kept = 0
  while kept < min(search.size, wanted.size) and search[kept] == wanted[kept] { kept += 1 }
  List.filled(search.size - kept, Key.erase) + spell(wanted[kept..])
}

// Each leg turns the search into one that isolates the name, and ends with `last`.
fn legs_to_isolate(
  name: Name,
  search: [u8],
  last: Key,
  isolates: fn([u8]) -> Bool,
) -> List<List<Key>> {
  proved require last is not :letter(_)
  claim every leg in result {
    any fragment: List<u8> {
      name.bytes.contains(fragment)
        and isolates(fragment)
        and is_word(fragment)
        and leg == retyping(search, fragment) + [last]
    }
  }

  claim every wanted: List<u8> {
    if name.bytes.contains(wanted) and isolates(wanted) {
      has_one_within(result, new_letters(search, wanted))
    }
  }

  fragments = fragments_to_try(name, search, isolates)
  legs = fragments.map(fragment => retype(search, fragment) + [last])
  prove every wanted: List<u8> {
    if name.bytes.contains(wanted) and isolates(wanted) {
      has_one_within(legs, new_letters(search, wanted))
    }
  } by {
    prefix_gives_leg(fragments, legs, search, wanted, last)
  }

  legs
}

fn legs_to_fetch(room: Stockroom, listing: Listing, search: [u8], order: Size) -> List<List<Key>> {
  proved require room.is_on_order(order)
  spec state = State { room, listing, search }
  claim every keys in result { state.after_all(keys) == filled(room, listing, order) }
  claim every wanted: List<u8> {
    if State { room, listing, search: wanted }.is_sole_match(order) {
      has_one_within(result, new_letters(search, wanted))
    }
  }

  prove every fragment: List<u8> {
    if is_word(fragment) and State { room, listing, search: fragment }.is_sole_match(order) {
      state.after_all(retyping(search, fragment) + [Key.fetch]) == filled(room, listing, order)
    }
  } by {
    retyping_works(state, fragment, :fetch)
  }

  name = room.items[order].name
  legs_to_isolate(name, search, :fetch, part => room.find_item(listing, part) == :sole(order))
}

fn legs_to_open(game: Game, department: Name) -> List<List<Key>> {
  proved require game.room.departments.has(department)
  spec opened = State { room: game.room, listing: :department(department) }
  claim every keys in result { game.state().after_all(keys) == opened }
  claim every wanted: List<u8> {
    if opens(game.room, wanted, department) {
      has_one_within(result, new_letters(game.search, wanted))
    }
  }

  prove every fragment: List<u8> {
    if is_word(fragment) and opens(game.room, fragment, department) {
      game.state().after_all(retyping(game.search, fragment) + [Key.open]) == opened
    }
  } by {
    retyping_works(game.state(), fragment, :open)
  }

  legs_to_isolate(
    department,
    game.search,
    :open,
    part => game.room.find_department(part) is :sole(_),
  )
}

fn routes_by_going_back(game: Game, order: Size) -> List<List<Key>> {
  proved require game.room.is_on_order(order)
  spec end = filled(game.room, :everything, order)
  claim every keys in result { game.state().after_all(keys) == end }
  claim every wanted: List<u8> {
    if State { room: game.room, search: wanted }.is_sole_match(order) {
      has_one_within(result, wanted)
    }
  }

  fetches = legs_to_fetch(game.room, :everything, "", order)
  prove every fetch in fetches { game.state().after_all([Key.back] + fetch) == end } by {
    in_two_parts(game.state(), [Key.back], fetch)
  }

  fetches.map(fetch => [Key.back] + fetch)
}

fn routes_by_department(game: Game, order: Size) -> List<List<Key>> {
  proved require game.room.is_on_order(order)
  spec end = filled(game.room, :department(game.room.items[order].department), order)
  claim every keys in result { game.state().after_all(keys) == end }
  claim every opener: List<u8> {
    every wanted: List<u8> {
      shelf = game.room.items[order].department
      searched = State { room: game.room, listing: :department(shelf), search: wanted }
      if opens(game.room, opener, shelf) and searched.is_sole_match(order) {
        has_one_within(result, new_letters(game.search, opener) + wanted)
      }
    }
  }

  department = game.room.items[order].department
  openings = legs_to_open(game, department)
  fetches = legs_to_fetch(game.room, :department(department), "", order)
  prove every opening in openings {
    every fetch in fetches { game.state().after_all(opening + fetch) == end }
  } by {
    in_two_parts(game.state(), opening, fetch)
  }

  routes = openings.flat_map(opening => fetches.map(fetch => opening + fetch))
  proof joined_legs_add_up(openings, fetches, routes)
  routes
}

// They search the list that's open, or go back to the whole stockroom, or open the item's
// department. The keyboard may be too worn for them.
fn all_routes_to(game: Game, order: Size) -> List<List<Key>> {
  proved require game.room.is_on_order(order)
  claim every keys in result { game.state().is_route(keys, order) }
  claim every typed: AnyKeys {
    if leads_to(game.state(), typed.keys, order) {
      has_route_like(game.state(), result, typed.keys)
    }
  }

  shelf = Listing.department(game.room.items[order].department)
  here = legs_to_fetch(game.room, game.listing, game.search, order)
  back: List<List<Key>> = if game.listing is :everything {
    []
  } else {
    routes_by_going_back(game, order)
  }

  opened: List<List<Key>> = if game.listing == shelf {
    []
  } else {
    routes_by_department(game, order)
  }

  prove every typed: AnyKeys {
    if leads_to(game.state(), typed.keys, order) {
      has_route_like(game.state(), here, typed.keys)
        or has_route_like(game.state(), back, typed.keys)
        or has_route_like(game.state(), opened, typed.keys)
    }
  } by {
    where_keys_lead(game.state(), typed.keys)
    if game.state().after_all(typed.keys) is some(end) {
      prove game.state().after_all(typed.keys + [Key.fetch])
        == filled(game.room, end.listing, order)
      if end.listing == game.listing {
        prove has_one_within(here, letters_needed(game.state(), typed.keys))
        prove has_route_like(game.state(), here, typed.keys)
      } else if end.listing is :everything {
        prove has_one_within(back, letters_needed(game.state(), typed.keys))
        prove has_route_like(game.state(), back, typed.keys)
      } else {
        prove end.listing == shelf
        prove has_one_within(opened, letters_needed(game.state(), typed.keys))
        prove has_route_like(game.state(), opened, typed.keys)
      }
    }
  }

  here + back + opened
}

// Whether a route does just what these keys do, with no more of any letter.
pub spec fn can_replace(start: State, route: [Key], keys: [Key]) -> Bool {
  start.after_all(route) == start.after_all(keys)
    and every letter: Letter { presses_of(letter, route) <= presses_of(letter, keys) }
}

// The routes to the item at this position that the keyboard can still type.
pub fn routes_to(game: Game, order: Size) -> List<List<Key>> {
  proved require game.room.is_on_order(order)
  claim never panics

  // Each route fills that order, with the presses that are left.
  claim every route in result {
    game.state().is_route(route, order) and game.keyboard.lasts_for(route)
  }

  // There's one whenever any keys at all would make that order the sole match. It leaves the same
  // list open as they do, and needs no more of any letter.
  claim every typed: AnyKeys {
    if leads_to(game.state(), typed.keys, order) and game.keyboard.lasts_for(typed.keys) {
      any route in result { can_replace(game.state(), route, typed.keys + [Key.fetch]) }
    }
  }

  var routes = all_routes_to(game, order)
  prove every typed: AnyKeys {
    if leads_to(game.state(), typed.keys, order) and game.keyboard.lasts_for(typed.keys) {
      any route in routes {
        game.keyboard.lasts_for(route)
          and can_replace(game.state(), route, typed.keys + [Key.fetch])
      }
    }
  } by {
    keys_have_letters_needed(game.state(), typed.keys)
  }

  routes.retain(route => game.keyboard.can_type(route))
  routes
}

// Whether the game would take all of these keys, and something would leave its shelf.
pub spec fn fills_an_order(game: Game, keys: [Key]) -> Bool {
  game.keyboard.lasts_for(keys)
    and game.state().after_all(keys) is some(end)
    and end.room != game.room
}

// Whether there are orders left, and none of them can be filled.
pub fn is_stuck(game: Game) -> Bool {
  claim never panics
  claim terminates

  // No keys at all fill an order in a game that's stuck, however many are pressed.
  claim every typed: AnyKeys {
    if fills_an_order(game, typed.keys) { not result }
  } by {
    first_fetch(game, typed.keys)
  }

  // A game that no keys can fill an order in is always stuck, unless it's won.
  claim if game.state().is_won() { not result }
  claim result or game.state().is_won() or any keys: List<Key> { fills_an_order(game, keys) }

  // Any route is an example of keys that fill an order.
  prove every order in game.room.open_orders() {
    if routes_to(game, order).first() is some(route) { fills_an_order(game, route) }
  }

  not game.is_won() and game.room.open_orders().all(order => routes_to(game, order).is_empty())
}
