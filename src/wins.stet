// Finds a win from where a game stands, if one is left. A win has a fetch for each order, in turn.
import ./game { Game, wins_by }
import ./keyboard { AnyKeys, Key, Letter, presses_of }
import ./needs { has_enough_presses }
import ./routes { can_replace, first_fetch, leads_to, routes_to }
import ./rules { State, in_two_parts }

part proofs/wins

// The position of an item that's on order, and the keys that fetch it, with their Enter.
pub data Fetch { order: Size, keys: List<Key> }

// Whether these fetches, in turn, each fill their own order, and leave nothing on order.
pub spec fn fill_every_order(start: State, win: [Fetch]) -> Bool {
  first = win.first() else return start.is_won()
  start.room.is_on_order(first.order)
    and start.is_route(first.keys, first.order)
    and start.after_all(first.keys) is some(next)
    and fill_every_order(next, win[1..])
}

pub spec fn all_keys(win: [Fetch]) -> [Key] {
  first = win.first() else return []
  first.keys + all_keys(win[1..])
}

pub spec fn is_win(game: Game, win: [Fetch]) -> Bool {
  fill_every_order(game.state(), win) and game.wins_with(all_keys(win))
}

// Each fetch is the first of `next_fetches` that would still leave a win. So the rest of an answer
// is also the answer for the game that its first fetch leads to.
pub fn find_win(game: Game) -> List<Fetch>? {
  claim if result is some(win) { is_win(game, win) }
  claim if result is none { not game.is_win_left() }

  if game.is_won() { return List<Fetch>() }

  // If the presses aren't enough by themselves, only the letters in the search can help.
  needs_search = not has_enough_presses(game)
  if needs_search and game.search.is_empty() { return none }

  fetches = next_fetches(game)
  for tried, fetch in fetches {
    invariant every earlier in fetches[..tried] { not game.can_win_after(earlier.keys) }

    if needs_search and ignores_search(fetch.keys, game.search) {
      proof search_is_no_help(game, fetch.keys)
      continue
    }

    var next = copy game
    next.follow(fetch.keys)
    proof wins_carry_over(game, fetch.keys, next)
    if find_win(next) is some(rest) { return [fetch] + rest }
  }

  none
}

// The fetches that could come next, in the sequence in which to try them.
//
// They're ranked by their routes' keys, before an Esc takes the place of any Backspaces. So the
// first that leaves a win needn't have the fewest keys: twenty Backspaces, "a" and Enter come
// before Esc, "ta" and Enter, whose route has twenty-one Backspaces.
fn next_fetches(game: Game) -> List<Fetch> {
  claim every fetch in result { is_possible(game, fetch) }

  // A game that can be won can still be won after one of these.
  claim if game.is_win_left() and not game.state().is_won() {
    any fetch in result { game.can_win_after(fetch.keys) }
  }

  // Esc would close a department, and saves nothing if the search has just one letter.
  fetches = shortest_routes_first(game)
  if game.listing is not :everything or game.search.size < 2 { return fetches }
  fetches.map(fetch => with_one_esc(game, fetch))
}

fn shortest_routes_first(game: Game) -> List<Fetch> {
  claim every fetch in result { is_possible(game, fetch) }
  claim if game.is_win_left() and not game.state().is_won() {
    any fetch in result { game.can_win_after(fetch.keys) }
  }

  orders = game.room.open_orders()
  fetches = orders.flat_map(order => routes_to(game, order).map(keys => Fetch { order, keys }))
  prove every order in orders {
    every route in routes_to(game, order) { fetches.has(Fetch { order, keys: route }) }
  }

  prove every typed: AnyKeys {
    if game.wins_with(typed.keys) and not game.state().is_won() {
      any fetch in fetches { game.can_win_after(fetch.keys) }
    }
  } by {
    first_fetch(game, typed.keys)
    size = typed.keys.find_where(key => key is :fetch) else typed.keys.size
    if orders.first_where(order => leads_to(game.state(), typed.keys[..size], order))
        is some(order) {
      if routes_to(game, order).first_where(
        route => can_replace(game.state(), route, typed.keys[..size] + [Key.fetch])
      ) is some(route) {
        route_keeps_win(game, typed.keys, size, route)
        prove fetches.has(Fetch { order, keys: route })
      }
    }
  }

  fetches.sorted_by(fetch => fetch.keys.size)
}

// Has one Esc in place of Backspaces that empty the search.
fn with_one_esc(game: Game, fetch: Fetch) -> Fetch {
  proved require game.listing is :everything
  claim result.order == fetch.order
  claim game.state().after_all(result.keys) == game.state().after_all(fetch.keys)
  claim every letter: Letter {
    presses_of(letter, result.keys) == presses_of(letter, fetch.keys)
  }

  claim game.can_win_after(result.keys) == game.can_win_after(fetch.keys)

  size = game.search.size
  if leading_backspaces(fetch.keys) < size { return fetch }

  (backspaces, rest) = (fetch.keys[..size], fetch.keys[size..])
  proof erasing_all(game.state(), backspaces)
  proof in_two_parts(game.state(), backspaces, rest)
  proof in_two_parts(game.state(), [Key.back], rest)
  proof same_move_keeps_win(game, fetch.keys, [Key.back] + rest)
  Fetch { order: fetch.order, keys: [Key.back] + rest }
}

// Whether these keys begin by clearing the search, and so make no use of its letters.
fn ignores_search(keys: [Key], search: [u8]) -> Bool {
  claim if result { begins_by_clearing(keys, search) }

  keys.first() == :back or leading_backspaces(keys) >= search.size
}

fn leading_backspaces(keys: [Key]) -> Size {
  keys.find_where(key => key is not :erase) else keys.size
}
