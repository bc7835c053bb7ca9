// The state of the interface, and what the player can do to it. It knows nothing about the screen.
import ./game { Game, Refusal }
import ./hindsight { Hindsight, look_back }
import ./hints { Hint, hint_stays_true }
import ./keyboard { Key }
import ./round { Level, Round, top_level }

// Something to tell the player about the last key.
pub type Notice = fetched(Text) | refused(Refusal) | dead_arrow

pub type Screen = help | board | comparison

// All of a round that outlasts an attempt at it. The round is frozen, since the whole App is copied
// for each key.
type Standing { round: Frozen<Round>, has_shown_solution: Bool, is_hinted: Bool, next_level: Level }
  // A round that's undecided has won no level.
  claim @has_shown_solution or @next_level == @round.level

pub type App {
  pub readonly round: Round,
  pub readonly game: Game,
  pub readonly notice: Notice? = none,
  pub readonly screen: Screen = :board,
  // Whether this attempt began after the round's solution was shown.
  pub readonly is_practice: Bool = false,
  pub readonly next_level: Level,
  pub readonly hint: Hint? = none,
  // Whether any attempt at this round has had a hint.
  pub readonly is_hinted: Bool = false,
  // This is worked out once, when the player gives up, since the view runs many times.
  pub readonly hindsight: Hindsight? = none,
  // Whether the comparison has "From there" in place of the known solution.
  pub readonly shows_from_there: Bool = false,
  // This run's other rounds, in order. There are later ones only after going back.
  earlier: List<Standing> = [],
  later: List<Standing> = [],
}
  // The game is always this round's start, after the keys that are in its history and no others.
  claim @game.follows_from(@round.start)

  // Only going on or back changes the round. The help, the arrows and giving up leave the game
  // alone.
  claim every method except [next_round, go_back] { identical(@round, old @round) }
  claim every method except [press, restart, next_round, go_back] { identical(@game, old @game) }

  // An attempt that has ended can't be taken up again, now that the solution has been shown.
  claim every method except [restart, next_round, go_back] {
    if old @screen == :comparison { @screen is :comparison }
  }

  // An attempt that's won has ended, and only a new attempt can start or stop being practice.
  claim if @game.state().is_won() { @screen is :comparison }
  claim every method except [restart, next_round, go_back] { @is_practice == old @is_practice }

  // The first attempt to end decides the round. Only a win without a hint goes up a level.
  claim if not @is_practice {
    @next_level
      == @round.level + Int(@game.state().is_won() and not @is_hinted and @round.level < 5)
  }

  // Nothing that's done after the solution has been shown changes the next round's level.
  claim every method except [next_round, go_back] {
    if (old self).has_shown_solution() { @has_shown_solution() and @next_level == old @next_level }
  }

  // Asking for a hint marks the round, and nothing else does. The mark stays with its round.
  claim if @hint is not none { @is_hinted }
  claim every method except [ask_for_hint, next_round, go_back] { @is_hinted == old @is_hinted }

  // What a hint or the comparison says is true of the game as it stands.
  claim if @hint is some(shown) { shown.is_true_of(@round.start, @game) }
  claim match @hindsight {
    some(seen) =>
      @screen is :comparison and not @game.state().is_won() and seen.is_true_of(@round.start, @game)
    none => @screen is not :comparison or @game.state().is_won()
  }

  // The help and the arrows leave a hint as it is.
  claim every method except [press, ask_for_hint, restart, next_round, go_back] {
    @hint == old @hint
  }

  // Each round of the run is the one that the comparison before it promised.
  claim every at in 1..@run().size { @run()[at - 1].leads_to(@run()[at].round) }

  // A round joins the run only as the one in play, and only going on or back moves along the run.
  claim every method {
    @run().size == (old self).run().size or @run().size == @place() + 1 == (old self).run().size + 1
  }
  claim every method except [next_round, go_back] {
    identical(@earlier, old @earlier) and identical(@later, old @later)
  }

  // Wherever the player goes, no round is replaced, loses its hint's mark or is decided again.
  claim every method {
    every at, was in (old self).run() { at < @run().size and @run()[at].carries_on_from(was) }
  }

// The rounds that have been played in this run, of which the one in play is at `place`.
spec fn App.run(self) -> [Standing] {
  in_play = Standing {
    round: Frozen.of(@round),
    has_shown_solution: @has_shown_solution(),
    is_hinted: @is_hinted,
    next_level: @next_level,
  }

  @earlier + [in_play] + @later
}

spec fn App.place(self) -> Int { @earlier.size }

spec fn Standing.leads_to(self, next: Round) -> Bool {
  @has_shown_solution
    and next.level == @next_level
    and next.number == (@round.number + 1) % (1 << 32)
}

spec fn Standing.carries_on_from(self, was: Standing) -> Bool {
  identical(@round, was.round)
    and (@is_hinted or not was.is_hinted)
    and if was.has_shown_solution { @has_shown_solution and @next_level == was.next_level }
}

spec fn App.has_shown_solution(self) -> Bool { @is_practice or @screen is :comparison }

spec fn App.is_at_start(self) -> Bool {
  identical(@game, @round.start)
    and @screen is :board
    and @notice is none
    and @hint is none
    and not @shows_from_there
}

pub fn App.new(take round: Round) -> App {
  claim identical(result.round, round) and result.is_at_start() and not result.is_practice
  claim not result.is_hinted and result.run().size == 1

  App { game: round.start, next_level: round.level, round }
}

pub fn App.press(edit self, key: Key) {
  // No caller can spend a press behind the help, or add to an attempt that has ended.
  proved require @screen is :board
  claim never panics

  // A key reaches the game once, and one that's refused changes only the notice.
  spec before = old @game
  claim if before.accepts(key) {
    before.state().after(key) == @game.state() and @game.history == before.history + [key]
  } else {
    identical(@game, before)
  }

  // There's a notice of each refusal and each item that's fetched, and of nothing else.
  claim match @notice {
    some(:refused(_)) => not before.accepts(key)
    some(:fetched(name)) => key is :fetch
      and before.accepts(key)
      and any at, item in before.room.items {
        before.state().is_sole_match(at) and item.name == name
      }
    some(:dead_arrow) => false
    none => key is not :fetch and before.accepts(key)
  }

  // A refused key leaves the hint. One that's accepted clears it, unless it's the next that's
  // shown.
  claim if not before.accepts(key) {
    @hint == old @hint
  } else if old @hint is some(:keys(shown)) and shown.keys.first() == key and key is not :fetch {
    @hint is some(:keys(rest)) and rest.order == shown.order and rest.keys == shown.keys[1..]
  } else {
    @hint is none
  }

  // The round ends when the last order is filled, and not before.
  claim @screen
    == if before.accepts(key) and @game.state().is_won() { :comparison } else { old @screen }

  order = @game.order_in_reach()
  @game.press(key) catch refusal {
    @notice = :refused(refusal)
    return
  }

  @notice = if key is :fetch and order is some(name) { :fetched(name) } else { none }
  if @hint is some(shown) {
    proof hint_stays_true(shown, @round.start, before, key, @game)
    @hint = shown.after(key)
  }

  if @game.is_won() {
    if not @is_practice and not @is_hinted { @next_level = min(@round.level + 1, top_level) }
    @screen = :comparison
  }
}

pub fn App.ask_for_hint(edit self) {
  proved require @screen is :board
  claim @is_hinted and @screen is :board and @notice == old @notice

  // Keys are shown only at the second asking, and are for the order that the first one named.
  claim match old @hint {
    none => @hint is some(:order(_) | :lost(_))
    some(:order(fetch)) => @hint == :keys(fetch)
    some(_) => @hint == old @hint
  }

  @hint = if @hint is some(shown) { shown.in_full() } else { Hint.new(@round, @game) }
  @is_hinted = true
}

// The word that says why this attempt can't win a level.
pub fn App.handicap(self) -> Str? {
  if @is_practice { "Practice" } else if @is_hinted { "Hinted" } else { none }
}

pub fn App.press_arrow(edit self) {
  claim @screen == old @screen and @notice == :dead_arrow

  @notice = :dead_arrow
}

pub fn App.open_help(edit self) {
  claim (@screen is :help) == (old @screen != :comparison)

  if @screen is :board { @screen = :help }
}

pub fn App.close_help(edit self) {
  claim (@screen is :board) == (old @screen != :comparison)

  if @screen is :help { @screen = :board }
}

pub fn App.give_up(edit self) {
  claim @screen is :comparison

  if not @game.is_won() { @hindsight = look_back(@round, @game) }
  @screen = :comparison
}

pub fn App.swap_panel(edit self) {
  if @hindsight is not none { @shows_from_there = not @shows_from_there }
}

fn App.standing(self) -> Standing {
  Standing {
    round: Frozen.of(@round),
    has_shown_solution: @is_practice or @screen is :comparison,
    is_hinted: @is_hinted,
    next_level: @next_level,
  }
}

// A new attempt at a round that has been played.
fn App.resume(standing: Standing, earlier: [Standing], later: [Standing]) -> App {
  spec run = earlier + [standing] + later
  proved require every at in 1..run.size { run[at - 1].leads_to(run[at].round) }

  App {
    ..App.new(standing.round.value),
    is_practice: standing.has_shown_solution,
    is_hinted: standing.is_hinted,
    next_level: standing.next_level,
    earlier,
    later,
  }
}

// The orders go back on the shelves along with the presses, so starting again refunds nothing.
pub fn App.restart(edit self) {
  claim @is_at_start() and @is_practice == (old self).has_shown_solution()

  self = App.resume(@standing(), @earlier, @later)
}

pub fn App.next_round(edit self) {
  // No caller can go on without ending the attempt, which brings up the comparison.
  proved require @screen is :comparison
  claim never panics
  claim @is_at_start() and @round.number == (old @round.number + 1) % (1 << 32)
  claim @round.level == old @next_level

  // A round that was left by going back is as it was left. Any other is new.
  claim @place() == (old self).place() + 1
  claim if (old @later).is_empty() {
    not @is_practice and not @is_hinted
  } else {
    identical(@run(), (old self).run())
  }

  earlier = @earlier + [@standing()]
  self = if @later.first() is some(next) {
    App.resume(next, earlier, @later[1..])
  } else {
    App { ..App.new(Round.new(@round.number +% 1, @next_level)), earlier }
  }
}

// Drops the attempt without ending it, so a round that's undecided stays so.
pub fn App.go_back(edit self) {
  claim never panics
  claim identical(@run(), (old self).run())
  claim if (old self).place() == 0 {
    identical(self, old self)
  } else {
    @place() == (old self).place() - 1 and @is_at_start() and @is_practice
  }

  // It's the very round that was played.
  claim identical(@round, (old self).run()[@place()].round.value)

  previous = @earlier.last() else return
  self = App.resume(previous, @earlier[..@earlier.size - 1], [@standing()] + @later)
}
