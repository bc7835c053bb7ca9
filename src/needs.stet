// What it would take to win, as jobs: one to fetch each order, and one to open each department.
//
// A department need only be opened once. Nothing on other shelves affects its list, and fetching an
// item sooner never gets in another's way, so its orders can all be filled in one visit.
import ./game { Game }
import ./jobs { Job, Schedule, Slot, Way, can_do_all, gets_all_done, spent_on }
import ./keyboard { AnyKeys, Key, Keyboard, Letter, is_word, presses_of, uses_of }
import ./rules { State }
import ./stockroom { Item, Listing, Name, Stockroom }

part proofs/needs

// Whether the keyboard would last for every order, if the search were erased.
pub fn has_enough_presses(game: Game) -> Bool {
  spec start = State { room: game.room, listing: game.listing }
  claim every typed: AnyKeys {
    if start.is_won_by(typed.keys) and game.keyboard.lasts_for(typed.keys) { result }
  }

  jobs = jobs_of(game)
  prove every typed: AnyKeys {
    if start.is_won_by(typed.keys) and game.keyboard.lasts_for(typed.keys) {
      gets_all_done(schedule_of(start, typed.keys, typed.keys.size), jobs, game.keyboard)
    }
  } by {
    a_win_has_a_schedule(start, typed.keys, game.keyboard)
  }

  can_do_all(jobs, game.keyboard)
}

fn jobs_of(game: Game) -> List<Job> {
  spec start = State { room: game.room, listing: game.listing }
  claim every schedule: Schedule {
    if is_complete(start, schedule, game.keyboard) {
      gets_all_done(schedule, result, game.keyboard)
    }
  }

  items = game.room.items
  var jobs = List<Job>()
  for id in 0..items.size + game.room.departments.size {
    invariant every schedule: Schedule {
      if is_complete(start, schedule, game.keyboard) {
        (every job in jobs { job.suits(schedule) }) and every letter: Letter {
          spent_on(jobs, schedule, letter) <= spent_in(schedule.slots[..id], letter)
        }
      }
    }

    if id >= items.size {
      jobs.push(job_to_open(game, id - items.size))
    } else if items[id].status is :ordered {
      jobs.push(job_to_fetch(game, id))
    }
  }

  jobs
}

// An order's job has its item's position as its id. The departments' come after those.
fn opening_id(room: Stockroom, department: Size) -> Size { room.items.size + department }

fn fragments_of(name: Name) -> List<List<u8>> {
  claim every fragment in result { is_word(fragment) }
  claim every fragment: List<u8> {
    if name.bytes.contains(fragment) { result.has(fragment) }
  }

  var fragments: List<List<u8>> = [[]]
  for start in 0..name.size {
    invariant every from in 0..start {
      every to in from..name.size { fragments.has(name.bytes[from..=to]) }
    }

    for last in start..name.size { fragments.push(name.bytes[start..=last]) }
  }

  fragments
}

fn job_to_fetch(game: Game, order: Size) -> Job {
  proved require game.room.is_on_order(order)
  spec start = State { room: game.room, listing: game.listing }
  claim result.id == order
  claim every schedule: Schedule {
    if is_complete(start, schedule, game.keyboard) { result.suits(schedule) }
  }

  shelf = Listing.department(game.room.items[order].department)
  Job.new(order, ways_to_fetch(game, order, :everything) + ways_to_fetch(game, order, shelf))
}

fn ways_to_fetch(game: Game, order: Size, listing: Listing) -> List<Way> {
  proved require order < game.room.items.size
  spec start = State { room: game.room, listing: game.listing }
  claim every schedule: Schedule {
    if was_fetched(start, schedule, order, listing)
        and can_spell(game.keyboard, schedule.slot(order).letters) {
      any way in result { way.suits(schedule, order) }
    }
  }

  fragments = fragments_of(game.room.items[order].name)
  var ways = List<Way>()
  for at, fragment in fragments {
    invariant every schedule: Schedule {
      letters = schedule.slot(order).letters
      if was_fetched(start, schedule, order, listing)
          and can_spell(game.keyboard, letters)
          and fragments[..at].has(letters) {
        any way in ways { way.suits(schedule, order) }
      }
    }

    if way_to_fetch(game, order, listing, fragment) is some(way) { ways.push(way) }
  }

  ways
}

// This search has to wait for its list to be opened, and for its other matches to be fetched. It's
// of no use if one of those isn't on order.
fn way_to_fetch(game: Game, order: Size, listing: Listing, fragment: [u8]) -> Way? {
  proved require is_word(fragment)
  spec start = State { room: game.room, listing: game.listing }
  claim every schedule: Schedule {
    if was_fetched(start, schedule, order, listing)
        and schedule.slot(order).letters == fragment
        and can_spell(game.keyboard, fragment) {
      result is some(way) and way.suits(schedule, order)
    }
  }

  cost = try Keyboard.just_for(fragment)
  if not game.keyboard.covers(cost) { return none }

  var after = List<Size>()
  for at, item in game.room.items {
    if at == order or not item.matches(listing, fragment) { continue }
    if item.status is :stocked { return none }
    after.push(at)
  }

  if listing != game.listing and listing is :department(name) {
    after.push(opening_id(game.room, try game.room.departments.find_where(other => other == name)))
  }

  Way { cost, after }
}

// Leaving a department shut is free, and counts as opening it after all of its orders are filled.
fn job_to_open(game: Game, department: Size) -> Job {
  proved require department < game.room.departments.size
  spec start = State { room: game.room, listing: game.listing }
  claim result.id == game.room.items.size + department
  claim every schedule: Schedule {
    if is_complete(start, schedule, game.keyboard) { result.suits(schedule) }
  }

  name = game.room.departments[department]
  orders = game.room.open_orders().filter(at => game.room.items[at].department == name)
  shut = Way { cost: Keyboard.new(0), after: orders }
  openers = fragments_of(name).filter(part => game.room.find_department(part) is :sole(_))
  ways = openers.filter_map(part => Way { cost: try Keyboard.just_for(part) })
  id = opening_id(game.room, department)
  prove every schedule: Schedule {
    if is_complete(start, schedule, game.keyboard) {
      any way in [shut] + ways { way.suits(schedule, id) }
    }
  } by {
    letters = schedule.slot(id).letters
    if is_opened(start, schedule, department) {
      prove can_spell(game.keyboard, letters) and name.bytes.contains(letters)
      prove game.room.find_department(letters) is :sole(_)
      prove openers.has(letters)
      prove Keyboard.just_for(letters) is some(cost)
        and ways.has(Way { cost })
        and Way { cost }.suits(schedule, id)
    } else {
      prove shut.suits(schedule, id)
    }
  }

  Job.new(id, [shut] + ways)
}
