// What it would take to win, as jobs: one to fetch each order, and one to open each department.
//
// A department need only be opened once. Nothing on other shelves affects its list, and fetching an
// item sooner never gets in another's way, so its orders can all be filled in one visit.
import ./game { Game }
import ./jobs { Job, Way, can_do_all }
import ./keyboard { Keyboard }
import ./stockroom { Listing, Name, Stockroom }

// Whether the keyboard would last for every order, if the search were erased.
pub fn has_enough_presses(game: Game) -> Bool {
  fetches = game.room.open_orders().map(order => job_to_fetch(game, order))
  openings = List.filled_by(game.room.departments.size, at => job_to_open(game, at))
  can_do_all(fetches + openings, game.keyboard)
}

// An order's job has its item's position as its id. The departments' come after those.
fn opening_id(room: Stockroom, department: Size) -> Size { room.items.size + department }

fn fragments_of(name: Name) -> List<List<u8>> {
  var fragments: List<List<u8>> = [[]]
  for start in 0..name.size {
    for last in start..name.size { fragments.push(name.bytes[start..=last]) }
  }

  fragments
}

fn job_to_fetch(game: Game, order: Size) -> Job {
  item = game.room.items[order]
  fragments = fragments_of(item.name)
  anywhere = fragments.filter_map(part => way_to_fetch(game, order, :everything, part))
  shelf = Listing.department(item.department)
  on_shelf = fragments.filter_map(part => way_to_fetch(game, order, shelf, part))
  Job.new(order, anywhere + on_shelf)
}

// This search has to wait for its list to be opened, and for its other matches to be fetched. It's
// of no use if one of those isn't on order.
fn way_to_fetch(game: Game, order: Size, listing: Listing, fragment: [u8]) -> Way? {
  cost = try Keyboard.just_for(fragment)
  if not game.keyboard.covers(cost) { return none }

  var after = List<Size>()
  for at, item in game.room.items {
    if at == order or not item.matches(listing, fragment) { continue }
    if item.status is :stocked { return none }
    after.push(at)
  }

  if listing != game.listing and listing is :department(name) {
    after.push(opening_id(game.room, try game.room.departments.find(name)))
  }

  Way { cost, after }
}

// Leaving a department shut is free, and counts as opening it after all of its orders are filled.
fn job_to_open(game: Game, department: Size) -> Job {
  name = game.room.departments[department]
  orders = game.room.open_orders().filter(at => game.room.items[at].department == name)
  var ways: List<Way> = [Way { cost: Keyboard.new(0), after: orders }]
  for fragment in fragments_of(name) {
    if game.room.find_department(fragment) is :sole(_)
        and Keyboard.just_for(fragment) is some(cost) {
      ways.push(Way { cost })
    }
  }

  Job.new(opening_id(game.room, department), ways)
}
