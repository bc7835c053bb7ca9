import codec
import sha256
import ./helpers/samples { keys, small_game }
import ./helpers/typing { terminal_bytes }

// Plays a round's solution by the spec's words, with none of the game's own rules.
fn check_solution(round: Round) {
  var presses = round.start.keyboard.presses, search = "", department = ""
  var shelves = round.start.room.items
  for key in round.solution {
    match key {
      :letter(letter) => {
        expect presses[letter - 'a'] > 0
        presses[letter - 'a'] -= 1
        search.push(letter)
        continue
      }
      :erase => panic("the solution wastes a letter")
      :back => department = ""
      :open => {
        names = round.start.room.departments.filter(name => name.contains(search))
        expect names.size == 1
        department = names[0]
      }
      :fetch => {
        found = shelves.filter(
          item => (department == "" or item.department == department) and item.name.contains(search)
        )
        expect found.size == 1 and found[0].status is :ordered
        shelves.retain(item => item != found[0])
      }
    }

    search = ""
  }

  expect shelves.all(item => item.status is :stocked)
}

test "a round has its orders, a few presses in every letter, and a solution" {
  level = Level(each(1..=top_level))
  for number in 0..40 {
    round = Round.new(u32(number), level)
    expect round.start.room.open_orders().size == [5, 7, 8, 10, 12][level - 1]
    expect round.start.keyboard.presses.all(left => 1 <= left <= 3)
    expect round.start.history.is_empty() and punishes_haste(round.start)
    check_solution(round)
  }
}

test "any number gives a round that can be won" (number: u32, level: Level) {
  check_solution(Round.new(number, level))
}

test "a round's number and level bring it back" {
  expect Round.new(7, 3) == Round.new(7, 3)
  expect Round.new(7, 3).start != Round.new(8, 3).start
}

fn describe(round: Round) -> Text {
  room = round.start.room
  items = room.items.map(item => "{item.department}/{item.name}/{item.status is :ordered}")
  presses = round.start.keyboard.presses.map(left => "{left}")
  room.departments.join(" ") + (items + presses).join(" ") + terminal_bytes(round.solution)
}

// Players pass on a round's number, so an edit to the catalog or the dealing mustn't change it.
test "rounds are the same from one version to the next" {
  (level, digest) = each(
    (1, "05997c355900b6b6"),
    (2, "48e7e6f5ed46fe9f"),
    (3, "79bb300a54ea230a"),
    (4, "aab972e873ce289d"),
    (5, "9ddfba960f739439"),
  )
  numbers = List.filled_by(40, number => u32(number)) + [99_999, u32.max_value()]
  rounds = numbers.map(number => describe(Round.new(number, Level(level)))).join("\n")
  expect codec.hex(sha256.sha256(rounds)[..8]) == digest
}

// Each letter, once for each of its presses beyond the solution's, or beyond one if that has none.
fn spare_letters(round: Round) -> Text {
  var spare = ""
  for at, presses in round.start.keyboard.presses {
    letter = Letter('a' + at)
    used = round.solution.count(key => key == :letter(letter))
    for _ in max(used, 1)..presses { spare.push(letter) }
  }

  spare
}

test "the levels have up to 6, 5, 3, 3 and 2 spare presses" {
  level = Level(each(1..=top_level))
  counts = List.filled_by(40, number => spare_letters(Round.new(u32(number), level)).size)
  expect counts.max() == [6, 5, 3, 3, 2][level - 1]
}

test "round 4 of level 5 has a spare I and a spare O" {
  round = Round.new(4, 5)
  expect count_presses(round.solution) == 25 and round.start.keyboard.presses.sum() == 39
  expect spare_letters(round) == "io"
}

fn is_solution(start: Game, solution: [Key]) -> Bool {
  var game = start
  game.press_all(solution) catch _ { return false }
  game.is_won()
}

test "keys aren't a solution if they leave an order, or overuse a letter" {
  expect is_solution(small_game("gpcsa"), keys("g>p!^c!sa!"))
  expect not is_solution(small_game("gpcsa"), keys("g>p!^c!"))
  expect not is_solution(small_game("gpcsa"), keys("g>p!^ac!sa!"))
}

test "haste is punished only where the letters run out" {
  expect not punishes_haste(small_game("gpcsa"))

  // The hacksaw is cheapest as "ac" or "ck". Taking "ac" leaves the saw without its a.
  var room = small_game("").room
  room.items[4].name = "cloche"
  start = Game.new(room, small_game("gpacks").keyboard)
  expect is_solution(start, keys("ck!sa!g>p!")) and punishes_haste(start)
}
