// Finds routes. A route is the keys that fill one order, from where a game stands now.
import ./game { Game }
import ./keyboard { Key, spell }
import ./stockroom { Listing, Stockroom }

// From each place in the name, the shortest fragment that isolates it. Any other fragment that does
// begins with one of these, and so needs all of its letters and more.
fn shortest_fragments(name: [u8], isolates: fn([u8]) -> Bool) -> List<List<u8>> {
  var fragments = List<List<u8>>()
  for start in 0..name.size {
    for end in start..=name.size {
      if isolates(name[start..end]) {
        fragments.push_unique(name[start..end])
        break
      }
    }
  }

  fragments
}

// The keys that turn one search into another, keeping the letters that are already right.
fn retype(search: [u8], wanted: [u8]) -> List<Key> {
  var kept = 0
  while kept < min(search.size, wanted.size) and search[kept] == wanted[kept] { kept += 1 }
  List.filled(search.size - kept, Key.erase) + spell(wanted[kept..])
}

fn ways_to_fetch(room: Stockroom, listing: Listing, search: [u8], order: Size) -> List<List<Key>> {
  shortest_fragments(room.items[order].name, part => room.find_item(listing, part) == :sole(order))
    .map(fragment => retype(search, fragment) + [Key.fetch])
}

fn ways_to_open(room: Stockroom, search: [u8], department: Str) -> List<List<Key>> {
  shortest_fragments(department, part => room.find_department(part) is :sole(_))
    .map(fragment => retype(search, fragment) + [Key.open])
}

// The routes to the item at this position that the keyboard can still type. They search the list
// that's open, or go back to the whole stockroom, or open the item's department.
pub fn routes_to(game: Game, order: Size) -> List<List<Key>> {
  department = game.room.items[order].department
  var routes = ways_to_fetch(game.room, game.listing, game.search, order)
  if game.listing is not :everything {
    for fetch in ways_to_fetch(game.room, :everything, "", order) {
      routes.push([Key.back] + fetch)
    }
  }

  if game.listing != :department(department) {
    fetches = ways_to_fetch(game.room, :department(department), "", order)
    for opening in ways_to_open(game.room, game.search, department) {
      for fetch in fetches { routes.push(opening + fetch) }
    }
  }

  routes.retain(route => game.keyboard.can_type(route))
  routes
}

// Presses the keys of a route that `routes_to` has just found for this game.
pub fn follow(edit game: Game, route: [Key]) {
  game.press_all(route) catch _ { panic("a route was refused") }
}

// Whether there are orders left, and none of them can be filled.
pub fn is_stuck(game: Game) -> Bool {
  not game.is_won() and game.room.open_orders().all(order => routes_to(game, order).is_empty())
}
