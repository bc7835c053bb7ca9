// What a hint says, and how it changes as the player asks again or types.
import ./game { Game, wins_by }
import ./hindsight { LosingKey, look_back }
import ./keyboard { AnyKeys, Key }
import ./round { Round }
import ./rules { in_two_parts }
import ./wins { Fetch, all_keys, is_after, is_win }

pub type Hint =
  | order(Fetch)  // Names the order, and keeps its keys back.
  | keys(Fetch)   // Shows the keys that are still to be typed.
  | lost(LosingKey)

// Whether these keys fetch this order and no other, and leave a win.
spec fn is_good_next(game: Game, fetch: Fetch) -> Bool {
  game.room.is_on_order(fetch.order)
    and game.state().is_route(fetch.keys, fetch.order)
    and game.can_win_after(fetch.keys)
}

pub spec fn Hint.is_true_of(self, start: Game, game: Game) -> Bool {
  match self {
    :order(fetch) | :keys(fetch) => is_good_next(game, fetch)
    :lost(losing) => not game.is_win_left() and losing.is_true_of(start, game.history)
  }
}

pub fn Hint.new(round: Round, game: Game) -> Hint {
  proved require game.follows_from(round.start), not game.state().is_won()
  claim never panics except ["deep recursion"]
  claim result.is_true_of(round.start, game) and result is not :keys(_)

  seen = look_back(round, game)
  if seen.losing_key is some(losing) { return :lost(losing) }

  proof wins_by(game, seen.win[0].keys, AnyKeys { keys: all_keys(seen.win[1..]) })
  :order(seen.win[0])
}

pub fn Hint.in_full(self) -> Hint {
  if self is :order(fetch) { :keys(fetch) } else { self }
}

// What's left once the game has accepted a key. Keys that weren't shown can't be followed, or the
// hint's staying would give them away.
pub fn Hint.after(self, key: Key) -> Hint? {
  :keys(fetch) = self else return none
  if key is :fetch or fetch.keys.first() != key { return none }
  :keys(Fetch { order: fetch.order, keys: fetch.keys[1..] })
}

pub proof fn hint_stays_true(hint: Hint, start: Game, game: Game, key: Key, next: Game) {
  require hint.is_true_of(start, game), is_after(game, [key], next)
  claim if hint.after(key) is some(rest) { rest.is_true_of(start, next) }

  if hint is :keys(fetch) and key is not :fetch and fetch.keys.first() == key {
    prove fetch.keys == [key] + fetch.keys[1..]
    in_two_parts(game.state(), [key], fetch.keys[1..])
    prove next.room == game.room
    prove every rest: AnyKeys {
      if game.wins_with(fetch.keys + rest.keys) { next.wins_with(fetch.keys[1..] + rest.keys) }
    } by {
      prove fetch.keys + rest.keys == [key] + (fetch.keys[1..] + rest.keys)
      in_two_parts(game.state(), [key], fetch.keys[1..] + rest.keys)
    }
  }
}
