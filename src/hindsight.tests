import random
import ./helpers/samples { keys }
import ./keyboard { alphabet }
import ./round { Level }

test "the losing key is the first after which there's no win left" (number: u32, level: Level) {
  set_time_limit(120s)
  round = Round.new(number, level)
  var rng = random.new(number), game = copy round.start
  game.press_all(round.solution[..rng.below(round.solution.size)])
  options = keys("{alphabet}<<<<<<!!!!>>>>^^^^")
  var expected = Hindsight { losing_key: none, win: find_win(game) else panic("it's lost") }
  for _ in 0..rng.below(30) {
    key = options[rng.below(options.size)]
    game.press(key) catch _ { continue }
    if expected.losing_key is not none { continue }

    if find_win(game) is some(win) {
      expected.win = win
    } else {
      expected.losing_key = LosingKey { key, at: game.history.size - 1, presses: game.presses() }
    }
  }

  expect look_back(round, game) == expected
}
