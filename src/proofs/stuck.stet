// Why no route is missed. Whatever keys a player presses, they have to include the letters of the
// last search, and of the one that opened its list. Some route needs no others.
part of routes

// The letters that have to be typed to turn one search into another.
spec fn new_letters(search: [u8], wanted: [u8]) -> [u8] {
  claim if search.is_empty() { result == wanted }

  wanted[shared_size(search, wanted)..]
}

spec fn is_within(keys: [Key], letters: [u8]) -> Bool {
  every letter: Letter { presses_of(letter, keys) <= uses_of(letter, letters) }
}

spec fn has_one_within(choices: [List<Key>], letters: [u8]) -> Bool {
  any keys in choices { is_within(keys, letters) }
}

spec fn has_prefix(fragments: [List<u8>], wanted: [u8]) -> Bool {
  any fragment in fragments { fragment.is_prefix_of(wanted) }
}

spec fn opens(room: Stockroom, search: [u8], department: Text) -> Bool {
  any at, name in room.departments {
    name == department and State { room, search }.is_sole_department(at)
  }
}

// Whether these keys make an order the sole match, without fetching anything on the way.
pub spec fn leads_to(start: State, keys: [Key], order: Int) -> Bool {
  not keys.has(:fetch) and start.after_all(keys) is some(end) and end.is_sole_match(order)
}

// The search at the last open key.
spec fn last_opener(start: State, keys: [Key]) -> [u8] {
  key = keys.last() else return []
  earlier = keys[..keys.size - 1]
  if key is :open and start.after_all(earlier) is some(before) {
    before.search
  } else {
    last_opener(start, earlier)
  }
}

spec fn letters_needed(start: State, keys: [Key]) -> [u8] {
  end = start.after_all(keys) else return []
  if end.listing == start.listing { return new_letters(start.search, end.search) }
  if end.listing is :everything { return end.search }
  new_letters(start.search, last_opener(start, keys)) + end.search
}

// Whether a route ends as these keys and Enter would, with just the letters that they need.
spec fn has_route_like(start: State, routes: [List<Key>], keys: [Key]) -> Bool {
  any route in routes {
    is_within(route, letters_needed(start, keys))
      and start.after_all(route) == start.after_all(keys + [Key.fetch])
  }
}

proof fn spelling_costs(word: [u8], letter: Letter) {
  require is_word(word)
  claim presses_of(letter, spelling(word)) == uses_of(letter, word)
}

proof fn prefix_costs_no_more(search: [u8], short: [u8], long: [u8], letter: Letter) {
  require short.is_prefix_of(long)
  claim uses_of(letter, new_letters(search, short)) <= uses_of(letter, new_letters(search, long))
  claim uses_of(letter, new_letters(search, long))
    <= uses_of(letter, new_letters(search, short)) + uses_of(letter, long[short.size..])

  // A prefix keeps as much of the search as the whole does, up to its own length.
  prove shared_size(search, short) == min(shared_size(search, long), short.size)
}

proof fn prefix_gives_leg(
  fragments: [List<u8>],
  legs: [List<Key>],
  search: [u8],
  wanted: [u8],
  key: Key,
) {
  require key is not :letter(_), has_prefix(fragments, wanted), legs.size == fragments.size
  require every at, fragment in fragments {
    is_word(fragment) and legs[at] == retyping(search, fragment) + [key]
  }

  claim has_one_within(legs, new_letters(search, wanted))

  if fragments.find_where(fragment => fragment.is_prefix_of(wanted)) is some(at) {
    prove every letter: Letter {
      presses_of(letter, legs[at]) <= uses_of(letter, new_letters(search, wanted))
    } by {
      spelling_costs(new_letters(search, fragments[at]), letter)
      prefix_costs_no_more(search, fragments[at], wanted, letter)
    }
  }
}

proof fn joined_legs_add_up(openings: [List<Key>], fetches: [List<Key>], routes: [List<Key>]) {
  require every opening in openings {
    every fetch in fetches { routes.has(opening + fetch) }
  }

  claim every first: List<u8> {
    every second: List<u8> {
      if has_one_within(openings, first) and has_one_within(fetches, second) {
        has_one_within(routes, first + second)
      }
    }
  } by {
    if openings.first_where(leg => is_within(leg, first)) is some(opening)
        and fetches.first_where(leg => is_within(leg, second)) is some(fetch) {
      prove is_within(opening + fetch, first + second)
    }
  }
}

proof fn where_keys_lead(start: State, keys: [Key]) {
  require not keys.has(:fetch)
  claim if start.after_all(keys) is some(end) {
    end.room == start.room
      and if end.listing != start.listing and end.listing is :department(name) {
        opens(start.room, last_opener(start, keys), name)
      }
  }

  if not keys.is_empty() { where_keys_lead(start, keys[..keys.size - 1]) }
}

proof fn what_keys_cost(start: State, keys: [Key], letter: Letter) {
  spec pressed = presses_of(letter, keys)
  spec to_open = uses_of(letter, new_letters(start.search, last_opener(start, keys)))
  claim if start.after_all(keys) is some(end) {
    uses_of(letter, new_letters(start.search, end.search)) <= pressed
      and to_open <= pressed
      and if end.listing != start.listing { to_open + uses_of(letter, end.search) <= pressed }
  }

  if keys.last() is some(key) {
    earlier = keys[..keys.size - 1]
    what_keys_cost(start, earlier, letter)
    if start.after_all(earlier) is some(before) and before.after(key) is some(end) {
      if key is :letter(_) {
        prefix_costs_no_more(start.search, before.search, end.search, letter)
      }

      if key is :erase {
        prefix_costs_no_more(start.search, end.search, before.search, letter)
      }
    }
  }
}

proof fn keys_have_letters_needed(start: State, keys: [Key]) {
  claim every letter: Letter {
    uses_of(letter, letters_needed(start, keys)) <= presses_of(letter, keys)
  } by {
    what_keys_cost(start, keys, letter)
  }
}

// Keys that fill an order lead to one before their first fetch.
pub proof fn first_fetch(game: Game, keys: [Key]) {
  require fills_an_order(game, keys)

  spec size = keys.find_where(key => key is :fetch) else keys.size
  claim game.keyboard.lasts_for(keys[..size])
  claim any order in 0..game.room.items.size {
    game.room.is_on_order(order) and leads_to(game.state(), keys[..size], order)
  }

  where_keys_lead(game.state(), keys[..size])
  in_two_parts(game.state(), keys[..=size], keys[size + 1..])
}
