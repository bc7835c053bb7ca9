// Replays an attempt or a solution, to see which order each of its keys was spent on.
import ./game { Game }
import ./keyboard { Key, count_presses }
import ./rules { in_two_parts }

// The keys since the last fetch, up to and including the Enter that fetches `order`. That's none
// for the keys after the last fetch. `from` is the position of the first of them in the attempt.
pub data Trip { order: Text?, from: Size, keys: List<Key> }

// Whether the key at this position in the attempt is one of this trip's.
pub fn Trip.has(self, position: Size?) -> Bool {
  position is some(at) and 0 <= at - @from < @keys.size
}

spec fn Trip.ends_at_its_fetch(self) -> Bool {
  @keys.find(:fetch) == if @order is none { none } else { @keys.size - 1 }
}

// The keys after the last fetch are left out if they have neither a press nor the losing key, whose
// position in the attempt is `losing_at`.
pub fn split_into_trips(start: Game, keys: [Key], losing_at: Size? = none) -> List<Trip> {
  proved require start.accepts_all(keys)
  claim never panics

  // The trips' counts add up to the total.
  claim result.sum(trip => count_presses(trip.keys)) == count_presses(keys)

  // They have the very keys that were pressed, in order, and are split at each fetch.
  claim result.flat_map(trip => trip.keys).is_prefix_of(keys)
  claim every trip in result { trip.ends_at_its_fetch() }

  var game = start, done = List<Trip>(), from = 0
  for at, key in keys {
    // The game is where the keys so far have led.
    invariant start.state().after_all(keys[..at]) == game.state()

    // These say how worn the keyboard is.
    invariant game.history == start.history + keys[..at]
      and game.first_keyboard == start.first_keyboard
    invariant from <= at
      and done.sum(trip => count_presses(trip.keys)) == count_presses(keys[..from])
    invariant done.flat_map(trip => trip.keys) == keys[..from]
    invariant not keys[from..at].has(:fetch) and every trip in done { trip.ends_at_its_fetch() }

    proof next_key_is_accepted(start, game, keys, at)
    if key is :fetch {
      done.push(Trip { order: game.order_in_reach(), from, keys: keys[from..=at] })
      from = at + 1
    }

    game.follow([key])
  }

  rest = Trip { order: none, from, keys: keys[from..] }
  if count_presses(rest.keys) > 0 or rest.has(losing_at) { done.push(rest) }
  done
}

// A game that has replayed some of these keys takes the next one too.
proof fn next_key_is_accepted(start: Game, game: Game, keys: [Key], at: Int) {
  require 0 <= at < keys.size
  require start.accepts_all(keys)
  require start.state().after_all(keys[..at]) == game.state()
  require game.history == start.history + keys[..at] and game.first_keyboard == start.first_keyboard
  claim game.accepts_all([keys[at]])

  // If all of the keys are accepted, so are those up to this one.
  in_two_parts(start.state(), keys[..=at], keys[at + 1..])
}
