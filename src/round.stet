// Generates rounds. The solution is planned first, and the keyboard is then worn down to fit it.
import random { Rng }
import ./catalog { deal_stockroom }
import ./game { Game }
import ./keyboard { Key, Keyboard, Letter, Presses, count_presses, max_presses, presses_of }
import ./planner { plan_solution }
import ./routes { routes_to }
import ./stockroom { Stockroom }

pub const top_level = 5

pub type Level = Int where 1 <= it <= top_level

data Difficulty { departments: Size, shelf_size: Size, orders: Size, spare_presses: Size }

table difficulty_of(level: Level) -> Difficulty {
  1 => Difficulty { departments: 3, shelf_size: 8, orders: 5, spare_presses: 6 }
  2 => Difficulty { departments: 4, shelf_size: 8, orders: 7, spare_presses: 5 }
  3 => Difficulty { departments: 4, shelf_size: 10, orders: 8, spare_presses: 3 }
  4 => Difficulty { departments: 5, shelf_size: 10, orders: 10, spare_presses: 3 }
  5 => Difficulty { departments: 5, shelf_size: 12, orders: 12, spare_presses: 2 }
}

pub type Round {
  pub readonly number: u32,
  pub readonly level: Level,
  pub readonly start: Game,
  pub readonly solution: List<Key>,
}
  // A round starts with nothing typed, in the list of everything.
  claim @start.history.is_empty() and @start.keyboard == @start.first_keyboard
  claim @start.search.is_empty() and @start.listing is :everything

  // There's something to fetch, and every letter works at first.
  claim not @start.state().is_won()
  claim every letter: Letter { @start.keyboard.left(letter) >= 1 }

  // Every round can be won. The claims on `Game.press_all` say that the game itself then takes
  // these keys.
  claim @start.state().is_won_by(@solution) and @start.keyboard.lasts_for(@solution)

  // These limits come from README.md and not from `difficulty_of`, so that a slip there is caught.
  claim spare_presses(@start.keyboard, @solution) <= [6, 5, 3, 3, 2][@level - 1]

spec fn needed_presses(letter: Letter, solution: [Key]) -> Int {
  max(presses_of(letter, solution), 1)
}

spec fn spare_presses(worn: Keyboard, solution: [Key]) -> Int {
  worn.presses.sum() - range_list(0, 26).sum(at => needed_presses(Letter('a' + at), solution))
}

// Deals until a deal has a solution and needs some thought. The same number and level always give
// the same round.
pub fn Round.new(number: u32, level: Level) -> Round {
  claim never panics
  claim result.number == number and result.level == level

  difficulty = difficulty_of(level)
  var rng = random.stream(number, level)
  loop {
    room = deal_orders(edit rng, difficulty)
    solution = plan_solution(edit rng, room) else continue
    var worn = keyboard_for(solution)
    add_spare_presses(edit rng, edit worn, room, difficulty.spare_presses)

    start = Game.new(room, worn)
    if not punishes_haste(start) { continue }
    return Round { number, level, start, solution }
  }
}

fn deal_orders(edit rng: Rng, difficulty: Difficulty) -> Stockroom {
  claim never panics
  claim result.has_every_shelf()

  var room = deal_stockroom(edit rng, difficulty.departments, difficulty.shelf_size)
  positions = List.filled_by(room.items.size, at => at)
  for at in rng.sample(positions, difficulty.orders) { room.items[at].status = :ordered }
  room
}

// Each letter has the presses that the solution needs. One that it doesn't use still has one, so
// that the keyboard doesn't give the solution away.
fn keyboard_for(solution: [Key]) -> Keyboard {
  proved require Keyboard.new(max_presses).lasts_for(solution)
  claim never panics
  claim result.lasts_for(solution)
  claim every letter: Letter { result.left(letter) == needed_presses(letter, solution) }
  claim spare_presses(result, solution) == 0

  var worn = Keyboard.new(1)
  for at, key in solution {
    // A letter that has been met has the presses for the whole solution.
    invariant every letter: Letter {
      worn.left(letter)
        == if solution[..at].has(:letter(letter)) { presses_of(letter, solution) } else { 1 }
    }

    if key is :letter(letter) {
      worn.set(letter, Presses(solution.count(other => other == key)))
    }
  }

  worn
}

// Spare presses go to letters in the orders' names, where they're of some use.
fn add_spare_presses(edit rng: Rng, edit worn: Keyboard, room: Stockroom, most: Size) {
  claim never panics
  claim every letter: Letter { worn.left(letter) >= (old worn).left(letter) }
  claim worn.presses.sum() <= (old worn).presses.sum() + most

  letters = room.open_orders().flat_map(at => room.items[at].name.bytes.map(byte => Letter(byte)))
  for letter in rng.sample(letters, most) {
    if worn.left(letter) < max_presses { worn.set(letter, worn.left(letter) + 1) }
  }
}

// Whether a player gets stuck by always taking the cheapest order that's left, by its shortest
// route.
fn punishes_haste(start: Game) -> Bool {
  claim never panics
  claim if result { not start.state().is_won() }

  var game = start
  while not game.is_won() {
    choices = game.room.open_orders().flat_map(order => routes_to(game, order))
    cheapest = choices.min_by(route => count_presses(route)) else return true
    game.follow(cheapest)
  }

  false
}
