// The state of the interface, and what the player can do to it. It knows nothing about the screen.
import ./game { Game, Refusal }
import ./keyboard { Key }
import ./round { Round, top_level }

// Something to tell the player about the last key.
pub type Notice = fetched(Text) | refused(Refusal) | dead_arrow

pub type Screen = help | board | report

pub type App {
  pub readonly round: Round,
  pub readonly game: Game,
  pub readonly notice: Notice? = none,
  pub readonly screen: Screen = :board,
}

pub fn App.new(take round: Round) -> App { App { game: round.start, round } }

pub fn App.press(edit self, key: Key) {
  order = @game.order_in_reach()
  @game.press(key) catch refusal {
    @notice = :refused(refusal)
    return
  }

  @notice = if key is :fetch and order is some(name) { :fetched(name) } else { none }
  if @game.is_won() { @end_round() }
}

pub fn App.press_arrow(edit self) { @notice = :dead_arrow }

pub fn App.open_help(edit self) { @screen = :help }

pub fn App.close_help(edit self) { @screen = :board }

pub fn App.end_round(edit self) { @screen = :report }

// The orders go back on the shelves along with the presses, so starting again refunds nothing.
pub fn App.restart(edit self) { self = App.new(@round) }

// A win goes up a level, and a loss gets another round at the same one.
pub fn App.next_round(edit self) {
  level = if @game.is_won() { min(@round.level + 1, top_level) } else { @round.level }
  self = App.new(Round.new(@round.number +% 1, level))
}
