// What a hint says, and how it changes as the player asks again or types.
import ./game { Game }
import ./hindsight { LosingKey, look_back }
import ./keyboard { Key }
import ./round { Round }
import ./wins { Fetch }

pub type Hint =
  | order(Fetch)  // Names the order, and keeps its keys back.
  | keys(Fetch)   // Shows the keys that are still to be typed.
  | lost(LosingKey)

pub fn Hint.new(round: Round, game: Game) -> Hint {
  seen = look_back(round, game)
  if seen.losing_key is some(losing) { :lost(losing) } else { :order(seen.way[0]) }
}

pub fn Hint.in_full(self) -> Hint {
  if self is :order(fetch) { :keys(fetch) } else { self }
}

// What's left once the game has accepted a key. Keys that weren't shown can't be followed, or the
// hint's staying would give them away.
pub fn Hint.after(self, key: Key) -> Hint? {
  :keys(fetch) = self else return none
  if key is :fetch or fetch.keys.first() != key { return none }
  :keys(Fetch { order: fetch.order, keys: fetch.keys[1..] })
}
