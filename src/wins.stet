// Finds keys that win from where a game stands, if there are any.
import ./game { Game }
import ./keyboard { Key }
import ./needs { has_enough_presses }
import ./routes { follow, routes_to }

// The position of an item that's on order, and the keys that fetch it, with their Enter.
pub data Fetch { order: Size, keys: List<Key> }

// Each fetch has the fewest keys of any that would still leave a win. So the rest of an answer is
// also the answer for the game that its first fetch leads to.
pub fn way_to_win(game: Game) -> List<Fetch>? {
  if game.is_won() { return List<Fetch>() }

  // If the presses aren't enough by themselves, only the letters in the search can help.
  needs_search = not has_enough_presses(game)
  if needs_search and game.search.is_empty() { return none }

  for fetch in next_fetches(game) {
    if needs_search and drops_search(fetch.keys, game.search) { continue }

    var next = copy game
    follow(edit next, fetch.keys)
    if way_to_win(next) is some(rest) { return [fetch] + rest }
  }

  none
}

// Those with the fewest keys come first.
fn next_fetches(game: Game) -> List<Fetch> {
  orders = game.room.open_orders()
  fetches = orders.flat_map(order => routes_to(game, order).map(keys => Fetch { order, keys }))
  fetches.sorted_by(fetch => fetch.keys.size)
}

fn drops_search(keys: [Key], search: [u8]) -> Bool {
  keys.first() == :back
    or keys.size >= search.size and keys[..search.size].all(key => key is :erase)
}
