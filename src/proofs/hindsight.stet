// Why halving the history finds the first key after which no win is left.
part of hindsight

// A win that's left after some keys was left before each of them.
proof fn win_was_left(start: Game, keys: [Key], earlier: Int, later: Int) {
  require 0 <= earlier <= later <= keys.size
  claim if start.can_win_after(keys[..later]) { start.can_win_after(keys[..earlier]) }

  prove every rest: AnyKeys {
    if start.wins_with(keys[..later] + rest.keys) { start.can_win_after(keys[..earlier]) }
  } by {
    longer = AnyKeys { keys: keys[earlier..later] + rest.keys }
    prove keys[..later] + rest.keys == keys[..earlier] + longer.keys
  }
}

proof fn loss_is_final(start: Game, keys: [Key], at: Int) {
  require 0 <= at < keys.size
  require start.can_win_after(keys[..at]), not start.can_win_after(keys[..at + 1])
  claim every size in 0..=keys.size { start.can_win_after(keys[..size]) == (size <= at) } by {
    // A win was left before any earlier key, and one after a later key would have been left here.
    if size <= at {
      win_was_left(start, keys, size, at)
    } else {
      win_was_left(start, keys, at + 1, size)
    }
  }
}
