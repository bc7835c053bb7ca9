// Why the search for a win may try just the routes, and skip the ones that it does.
part of wins

spec fn is_possible(game: Game, fetch: Fetch) -> Bool {
  game.room.is_on_order(fetch.order)
    and game.state().is_route(fetch.keys, fetch.order)
    and game.keyboard.lasts_for(fetch.keys)
}

spec fn begins_by_clearing(keys: [Key], search: [u8]) -> Bool {
  keys.first() == :back
    or keys.size >= search.size and every key in keys[..search.size] { key is :erase }
}

// Whether `next` is where these keys lead, with the presses that they leave.
pub spec fn is_after(game: Game, keys: [Key], next: Game) -> Bool {
  game.state().after_all(keys) == next.state() and every letter: Letter {
    next.keyboard.left(letter) == game.keyboard.left(letter) - presses_of(letter, keys)
  }
}

pub proof fn wins_carry_over(game: Game, keys: [Key], next: Game) {
  require is_after(game, keys, next)
  claim every rest: AnyKeys {
    game.wins_with(keys + rest.keys) == next.wins_with(rest.keys)
  } by {
    in_two_parts(game.state(), keys, rest.keys)
  }

  claim game.can_win_after(keys) == next.is_win_left()
}

// A route can take the place of a win's first fetch, which has `size` keys before its Enter.
proof fn route_keeps_win(game: Game, keys: [Key], size: Int, route: [Key]) {
  require game.wins_with(keys), 0 <= size < keys.size, keys[size] is :fetch
  require can_replace(game.state(), route, keys[..size] + [Key.fetch])
  claim game.can_win_after(route)

  rest = keys[size + 1..]
  prove keys == keys[..size] + [Key.fetch] + rest
  in_two_parts(game.state(), keys[..size] + [Key.fetch], rest)
  in_two_parts(game.state(), route, rest)
  wins_by(game, route, AnyKeys { keys: rest })
}

// Keys that lead to the same place with the same presses leave the same wins.
proof fn same_move_keeps_win(game: Game, keys: [Key], others: [Key]) {
  require game.state().after_all(others) == game.state().after_all(keys)
  require every letter: Letter { presses_of(letter, others) == presses_of(letter, keys) }
  claim game.can_win_after(others) == game.can_win_after(keys)

  prove every rest: AnyKeys {
    game.wins_with(others + rest.keys) == game.wins_with(keys + rest.keys)
  } by {
    in_two_parts(game.state(), keys, rest.keys)
    in_two_parts(game.state(), others, rest.keys)
  }
}

proof fn erasing_all(start: State, keys: [Key]) {
  require every key in keys { key is :erase }
  claim start.after_all(keys)
    == State { ..start, search: start.search[..max(start.search.size - keys.size, 0)] }

  if not keys.is_empty() { erasing_all(start, keys[..keys.size - 1]) }
}

// Keys that begin by clearing the search do the same whether it's there or not.
proof fn search_is_no_help(game: Game, keys: [Key]) {
  require begins_by_clearing(keys, game.search)

  spec cleared = State { room: game.room, listing: game.listing }

  require every typed: AnyKeys {
    not (cleared.is_won_by(typed.keys) and game.keyboard.lasts_for(typed.keys))
  }

  claim not game.can_win_after(keys)

  size = if keys.first() == :back { 1 } else { game.search.size }
  if keys.first() != :back {
    // The erasing leaves both with an empty search.
    erasing_all(game.state(), keys[..size])
    erasing_all(cleared, keys[..size])
  }

  prove every rest: AnyKeys { not game.wins_with(keys + rest.keys) } by {
    in_two_parts(game.state(), keys[..size], keys[size..] + rest.keys)
    in_two_parts(cleared, keys[..size], keys[size..] + rest.keys)
    prove not (cleared.is_won_by(keys + rest.keys) and game.keyboard.lasts_for(keys + rest.keys))
  }
}
