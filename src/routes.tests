import ./samples { keys, small_game }

const hacksaw = 0
const saw = 2
const pot = 3

test "a route opens a department when nothing else will do" {
  expect routes_to(small_game("gpot"), pot) == [keys("g>p!"), keys("g>o!"), keys("g>t!")]
}

test "a route leaves the wrong department" {
  expect routes_to(small_game("gcl", "g>"), hacksaw) == [keys("^c!"), keys("l>c!")]
}

test "an item can't be reached until the one that hides it is gone" {
  expect routes_to(small_game("csawl"), saw).is_empty()
  expect routes_to(small_game("csa", "c!"), saw) == [keys("sa!")]
}

test "letters that are already in the search still count, though their keys are worn out" {
  expect not is_stuck(small_game("cz", each("c", "cz")))
  expect not is_stuck(small_game("gp", "g"))
  expect is_stuck(small_game("cz", each("c<", "zc")))
}

test "a game that's won isn't stuck" { expect not is_stuck(small_game("gpcsa", "g>p!^c!sa!")) }

// Tries every sequence of keys, and uses nothing of routes.stet.
fn can_fill_an_order(start: Game) -> Bool {
  all_keys = keys("abcdefghijklmnopqrstuvwxyz<!>^")
  var waiting: List<Game> = [start], seen = Set<Text>()
  while waiting.pop() is some(game) {
    for key in all_keys {
      var next = game
      next.press(key) catch _ { continue }
      if key is :fetch { return true }

      state = "{next.listing} {next.search.utf8_lossy()} {next.keyboard}"
      if not seen.has(state) {
        seen.add(state)
        waiting.push(next)
      }
    }
  }

  false
}

test "stuck means that no keys at all fill an order" (working: [u8; 4], choices: [u8; 4]) {
  useful = "acghlnopstw"
  var letters = ""
  for choice in working {
    letter = useful[choice % useful.size]
    if letters.bytes.count(other => other == letter) < keyboard.max_presses { letters.push(letter) }
  }

  options = keys("{letters}<!>^")
  var game = small_game(letters)
  for choice in choices {
    game.press(options[choice % options.size]) catch _ {}
    expect is_stuck(game) == not (game.is_won() or can_fill_an_order(game))
  }
}
