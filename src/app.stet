// The state of the interface, and what the player can do to it. It knows nothing about the screen.
import ./game { Game, Refusal }
import ./keyboard { Key }
import ./round { Round }

// Something to tell the player about the last key.
pub type Notice = fetched(Text) | refused(Refusal) | dead_arrow

pub type App {
  pub readonly round: Round,
  pub readonly game: Game,
  pub readonly notice: Notice? = none,
}

pub fn App.new(take round: Round) -> App { App { game: round.start, round } }

pub fn App.press(edit self, key: Key) {
  fetched = if key is :fetch {
    @game.order_to_fetch() catch _ { none }
  } else {
    none
  }

  @game.press(key) catch refusal {
    @notice = :refused(refusal)
    return
  }

  @notice = fetched.map(at => Notice.fetched(@game.room.items[at].name))
}

pub fn App.press_arrow(edit self) { @notice = :dead_arrow }

// The orders go back on the shelves along with the presses, so starting again refunds nothing.
pub fn App.restart(edit self) {
  @game = @round.start
  @notice = none
}
