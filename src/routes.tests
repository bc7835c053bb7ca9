import random
import ./helpers/samples { keys, small_game }
import ./keyboard { Keyboard, alphabet }
import ./round { Level, Round, top_level }

const hacksaw = 0
const saw = 2
const pot = 3

test "a route opens a department when nothing else will do" {
  expect routes_to(small_game("gpot"), pot) == [keys("g>p!"), keys("g>o!"), keys("g>t!")]
}

test "a route leaves the wrong department" {
  expect routes_to(small_game("gcl", "g>"), hacksaw) == [keys("^c!"), keys("l>c!")]
}

test "an item can't be reached until the one that hides it is gone" {
  expect routes_to(small_game("csawl"), saw).is_empty()
  expect routes_to(small_game("csa", "c!"), saw) == [keys("sa!")]
}

test "letters that are already in the search still count, though their keys are worn out" {
  expect not is_stuck(small_game("cz", each("c", "cz")))
  expect not is_stuck(small_game("gp", "g"))
  expect is_stuck(small_game("cz", each("c<", "zc")))
}

test "a game that's won isn't stuck" { expect not is_stuck(small_game("gpcsa", "g>p!^c!sa!")) }

// Tries every sequence of keys, and uses nothing of routes.stet.
fn can_fill_an_order(start: Game) -> Bool {
  all_keys = keys("{alphabet}<!>^")
  var waiting: List<Game> = [start], seen = Set<Text>()
  while waiting.pop() is some(game) {
    for key in all_keys {
      var next = game
      next.press(key) catch _ { continue }
      if key is :fetch { return true }

      state = "{next.listing} {next.search.utf8_lossy()} {next.keyboard}"
      if not seen.has(state) {
        seen.add(state)
        waiting.push(next)
      }
    }
  }

  false
}

test "stuck means that no keys at all fill an order" (working: [u8; 4], choices: [u8; 4]) {
  useful = "acghlnopstw"
  var letters = ""
  for choice in working {
    letter = useful[choice % useful.size]
    if letters.bytes.count(other => other == letter) < keyboard.max_presses { letters.push(letter) }
  }

  options = keys("{letters}<!>^")
  var game = small_game(letters)
  for choice in choices {
    game.press(options[choice % options.size]) catch _ {}
    expect is_stuck(game) == not (game.is_won() or can_fill_an_order(game))
  }
}

// The same search, made quick enough for a dealt round. It doesn't type on once no name has the
// search, or come back to a list and a search that it has reached before with as much in every key.
fn can_fill_a_dealt_order(start: Game) -> Bool {
  all_keys = keys("!>^<{alphabet}")
  names = (start.room.departments + start.room.items.map(item => item.name)).join(" ")
  var waiting = Deque<Game>(), seen = Map<Text, List<Keyboard>>()
  waiting.push_back(start)
  while waiting.pop_front() is some(game) {
    for key in all_keys {
      if key is :letter(letter) and not names.bytes.contains(copy game.search + [letter]) {
        continue
      }

      var next = game
      next.press(key) catch _ { continue }
      if key is :fetch { return true }

      edit earlier = seen.get_or_insert("{next.listing} {next.search.utf8_lossy()}", [])
      if not earlier.any(worn => every at, left in worn.presses {
        left >= next.keyboard.presses[at]
      }) {
        earlier.push(next.keyboard)
        waiting.push_back(next)
      }
    }
  }

  false
}

// Plays some of the known solution, and then random keys until the game is stuck or won. The notice
// is compared with the search after each of those.
fn play_until_stuck(number: u32, level: Level) -> Game {
  dealt = Round.new(number, level)
  var rng = random.new(number), game = dealt.start
  game.press_all(dealt.solution[..rng.below(dealt.solution.size)])
  options = keys("{alphabet}<<<<<<!!!!>>>>^")
  while can_fill_a_dealt_order(game) {
    expect not is_stuck(game)
    played = game.history.size
    while game.history.size == played {
      game.press(options[rng.below(options.size)]) catch _ {}
    }
  }

  expect is_stuck(game) == not game.is_won()
  game
}

test "a dealt round is stuck at the very key that puts its last order out of reach" {
  level = Level(each(1..=top_level))
  ends = List.filled_by(6, number => play_until_stuck(u32(number), level))

  // These aren't just games whose every key is worn out.
  expect ends.any(game => is_stuck(game) and game.keyboard.presses.sum(left => Int(left)) > 4)
}

test "the stuck notice agrees with a full search on any round" (number: u32, level: Level) {
  _ = play_until_stuck(number, level)
}
