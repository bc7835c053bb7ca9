// Looks back over an attempt, for the key that lost it and for what would have won.
import ./game { Game, wins_by }
import ./keyboard { AnyKeys, Key, count_presses }
import ./round { Round }
import ./rules { in_two_parts }
import ./wins {
  Fetch, all_keys, fill_every_order, is_after, is_way_to_win, way_to_win, wins_carry_over,
}

part proofs/hindsight

// `at` is its position in the history, and `presses` counts up to and including it.
pub data LosingKey { key: Key, at: Size, presses: Size }

// The way wins from just before the losing key, or from where the game stands if there's none.
pub data Hindsight { losing_key: LosingKey?, way: List<Fetch> }

// Whether a win was left before each key up to this one, and after none from this one on.
pub spec fn LosingKey.is_true_of(self, start: Game, history: [Key]) -> Bool {
  @at < history.size
    and @key == history[@at]
    and @presses == history[..=@at].count(key => key is :letter(_))
    and every size in 0..=history.size { start.can_win_after(history[..size]) == (size <= @at) }
}

// Whether these fetches, typed after the keys in `before`, fill their orders and win.
spec fn wins_after(start: Game, before: [Key], way: [Fetch]) -> Bool {
  start.state().after_all(before) is some(there)
    and fill_every_order(there, way)
    and start.wins_with(before + all_keys(way))
}

pub spec fn Hindsight.is_true_of(self, start: Game, game: Game) -> Bool {
  match @losing_key {
    none => is_way_to_win(game, @way)
    some(losing) => not game.is_win_left()
      and losing.is_true_of(start, game.history)
      and wins_after(start, game.history[..losing.at], @way)
  }
}

pub fn look_back(round: Round, game: Game) -> Hindsight {
  proved require game.follows_from(round.start)
  claim never panics except ["deep recursion"]
  claim result.is_true_of(round.start, game)

  if way_to_win(game) is some(way) { return Hindsight { losing_key: none, way } }

  // A win is left after the first `safe` keys, and not after the first `lost`. It never comes back.
  history = game.history
  var safe = 0, lost = history.size
  proof wins_carry_over(round.start, history, game)
  proof wins_by(round.start, history[..0], AnyKeys { keys: round.solution })
  prove every size in 0..=history.size { takes(round.start, history[..size]) } by {
    in_two_parts(round.start.state(), history[..size], history[size..])
  }

  while lost - safe > 1 {
    invariant round.start.can_win_after(history[..safe])
    invariant not round.start.can_win_after(history[..lost])

    middle = safe + (lost - safe) / 2
    if way_after(round, history[..middle]) is none { lost = middle } else { safe = middle }
  }

  way = way_after(round, history[..safe]) else panic("the round couldn't be won")
  proof loss_is_final(round.start, history, safe)
  presses = count_presses(history[..lost])
  Hindsight { losing_key: LosingKey { key: history[safe], at: safe, presses }, way }
}

spec fn takes(start: Game, keys: [Key]) -> Bool {
  start.state().after_all(keys) is not none and start.keyboard.lasts_for(keys)
}

fn way_after(round: Round, keys: [Key]) -> List<Fetch>? {
  proved require takes(round.start, keys)
  claim (result is not none) == round.start.can_win_after(keys)
  claim if result is some(way) { wins_after(round.start, keys, way) }

  var game = copy round.start
  game.press_all(keys) catch _ { panic("a key was refused in its replay") }
  proof wins_carry_over(round.start, keys, game)
  way_to_win(game)
}
