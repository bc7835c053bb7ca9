// Looks back over an attempt, for the key that lost it and for what would have won.
import ./game { Game, wins_by }
import ./keyboard { AnyKeys, Key, count_presses }
import ./round { Round }
import ./rules { in_two_parts }
import ./wins { Fetch, all_keys, fill_every_order, is_after, is_win, find_win, wins_carry_over }

part proofs/hindsight

// `at` is its position in the history, and `presses` counts up to and including it.
pub data LosingKey { key: Key, at: Size, presses: Size }

// The win starts from just before the losing key, or from where the game stands if there's none.
pub data Hindsight { losing_key: LosingKey?, win: List<Fetch> }

// Whether a win was left before each key up to this one, and after none from this one on.
pub spec fn LosingKey.is_true_of(self, start: Game, history: [Key]) -> Bool {
  @at < history.size
    and @key == history[@at]
    and @presses == history[..=@at].count(key => key is :letter(_))
    and every size in 0..=history.size { start.can_win_after(history[..size]) == (size <= @at) }
}

// Whether these fetches, typed after the keys in `before`, fill their orders and win.
spec fn is_win_after(start: Game, before: [Key], win: [Fetch]) -> Bool {
  start.state().after_all(before) is some(there)
    and fill_every_order(there, win)
    and start.wins_with(before + all_keys(win))
}

pub spec fn Hindsight.is_true_of(self, start: Game, game: Game) -> Bool {
  match @losing_key {
    none => is_win(game, @win)
    some(losing) => not game.is_win_left()
      and losing.is_true_of(start, game.history)
      and is_win_after(start, game.history[..losing.at], @win)
  }
}

pub fn look_back(round: Round, game: Game) -> Hindsight {
  proved require game.follows_from(round.start)
  claim never panics except ["deep recursion"]
  claim result.is_true_of(round.start, game)

  if find_win(game) is some(win) { return Hindsight { losing_key: none, win } }

  // A win is left after the first `safe` keys, and not after the first `lost`. It never comes back.
  history = game.history
  var safe = 0, lost = history.size
  proof wins_carry_over(round.start, history, game)
  proof wins_by(round.start, history[..0], AnyKeys { keys: round.solution })
  prove every size in 0..=history.size { round.start.accepts_all(history[..size]) } by {
    in_two_parts(round.start.state(), history[..size], history[size..])
  }

  while lost - safe > 1 {
    invariant round.start.can_win_after(history[..safe])
    invariant not round.start.can_win_after(history[..lost])

    middle = safe + (lost - safe) / 2
    if find_win_after(round, history[..middle]) is none { lost = middle } else { safe = middle }
  }

  win = find_win_after(round, history[..safe]) else panic("the round couldn't be won")
  proof loss_is_final(round.start, history, safe)
  presses = count_presses(history[..lost])
  Hindsight { losing_key: LosingKey { key: history[safe], at: safe, presses }, win }
}

fn find_win_after(round: Round, keys: [Key]) -> List<Fetch>? {
  proved require round.start.accepts_all(keys)
  claim (result is not none) == round.start.can_win_after(keys)
  claim if result is some(win) { is_win_after(round.start, keys, win) }

  var game = copy round.start
  game.follow(keys)
  proof wins_carry_over(round.start, keys, game)
  find_win(game)
}
