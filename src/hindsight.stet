// Looks back over an attempt, for the key that lost it and for what would have won.
import ./game { Game }
import ./keyboard { Key, count_presses }
import ./round { Round }
import ./wins { Fetch, way_to_win }

// `at` is its position in the history, and `presses` counts up to and including it.
pub data LosingKey { key: Key, at: Size, presses: Size }

// The way wins from just before the losing key, or from where the game stands if there's none.
pub data Hindsight { losing_key: LosingKey?, way: List<Fetch> }

pub fn look_back(round: Round, game: Game) -> Hindsight {
  if way_to_win(game) is some(way) { return Hindsight { losing_key: none, way } }

  // A win is left after the first `safe` keys, and not after the first `lost`. It never comes back.
  history = game.history
  var safe = 0, lost = history.size
  while lost - safe > 1 {
    middle = safe + (lost - safe) / 2
    if way_after(round, history[..middle]) is none { lost = middle } else { safe = middle }
  }

  way = way_after(round, history[..safe]) else panic("the round couldn't be won")
  presses = count_presses(history[..lost])
  Hindsight { losing_key: LosingKey { key: history[safe], at: safe, presses }, way }
}

fn way_after(round: Round, keys: [Key]) -> List<Fetch>? {
  var game = copy round.start
  game.press_all(keys) catch _ { panic("a key was refused in its replay") }
  way_to_win(game)
}
