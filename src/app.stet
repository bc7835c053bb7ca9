// The state of the interface, and what the player can do to it. It knows nothing about the screen.
//
// A run has rounds, and a round has attempts. `App` lasts for the run, a `Standing` for its round,
// an `Attempt` until the next one begins, and a `Comparison` for as long as it's showing.
import ./game { Game, Refusal }
import ./hindsight { Hindsight, look_back }
import ./hints { Hint, hint_stays_true }
import ./keyboard { Key }
import ./round { Level, Round, top_level }

// Something to tell the player about the last key.
pub type Notice = fetched(Text) | refused(Refusal) | dead_arrow

pub type Screen = help | board | comparison(Comparison)

pub data Comparison {
  // This is worked out once, when the player gives up, since the view runs many times. It's none
  // after a win.
  hindsight: Hindsight? = none,
  // Whether "From there" is in place of the known solution.
  shows_from_there: Bool = false,
}

pub data Attempt {
  game: Game,
  // Whether it began after the round's solution was shown.
  is_practice: Bool,
  screen: Screen = :board,
  notice: Notice? = none,
  hint: Hint? = none,
}

// All of a round that outlasts an attempt at it.
pub type Standing {
  // It's frozen, since the whole App is copied for each key.
  pub readonly round: Frozen<Round>,
  has_shown_solution: Bool = false,
  // Whether any attempt at the round has had a hint.
  is_hinted: Bool = false,
  pub readonly next_level: Level,
}
  // A round that's undecided has won no level.
  claim @has_shown_solution or @next_level == @round.level

pub type App {
  // The round in play, and the attempt at it.
  pub readonly standing: Standing,
  pub readonly attempt: Attempt,
  // This run's other rounds, in order. There are later ones only after going back.
  earlier: List<Standing> = [],
  later: List<Standing> = [],
}
  // The game is always this round's start, after the keys that are in its history and no others.
  claim @attempt.game.follows_from(@standing.round.start)

  // Only going on or back changes the round. The help, the arrows and giving up leave the game
  // alone.
  claim every method except [next_round, go_back] {
    identical(@standing.round, old @standing.round)
  }
  claim every method except [press, restart, next_round, go_back] {
    identical(@attempt.game, old @attempt.game)
  }

  // An attempt that has ended can't be taken up again, now that the solution has been shown.
  claim every method except [restart, next_round, go_back] {
    if (old @attempt).has_ended() { @attempt.has_ended() }
  }

  // An attempt that's won has ended, and only a new attempt can start or stop being practice.
  claim if @attempt.is_won() { @attempt.has_ended() }
  claim every method except [restart, next_round, go_back] {
    @attempt.is_practice == old @attempt.is_practice
  }

  // The solution has been shown exactly when this attempt, or one before it, has ended.
  claim @standing.has_shown_solution == (@attempt.is_practice or @attempt.has_ended())

  // The first attempt to end decides the round. Only a win without a hint goes up a level.
  claim if not @attempt.is_practice {
    level = @standing.round.level
    @standing.next_level == level + Int(@attempt.is_won() and not @standing.is_hinted and level < 5)
  }

  // Nothing that's done after the solution has been shown changes the next round's level.
  claim every method except [next_round, go_back] {
    if old @standing.has_shown_solution {
      @standing.has_shown_solution and @standing.next_level == old @standing.next_level
    }
  }

  // Asking for a hint marks the round, and nothing else does. The mark stays with its round.
  claim if @attempt.hint is not none { @standing.is_hinted }
  claim every method except [ask_for_hint, next_round, go_back] {
    @standing.is_hinted == old @standing.is_hinted
  }

  // What a hint or the comparison says is true of the game as it stands.
  claim if @attempt.hint is some(shown) { shown.is_true_of(@standing.round.start, @attempt.game) }
  claim if @attempt.screen is :comparison(shown) {
    match shown.hindsight {
      some(seen) => not @attempt.is_won() and seen.is_true_of(@standing.round.start, @attempt.game)
      none => @attempt.is_won()
    }
  }

  // The help and the arrows leave a hint as it is.
  claim every method except [press, ask_for_hint, restart, next_round, go_back] {
    @attempt.hint == old @attempt.hint
  }

  // Each round of the run is the one that the comparison before it promised.
  claim every at in 1..@run().size { @run()[at - 1].leads_to(@run()[at].round) }

  // A round joins the run only as the one in play, and only going on or back moves along the run.
  claim every method {
    @run().size == (old self).run().size or @run().size == @place() + 1 == (old self).run().size + 1
  }
  claim every method except [next_round, go_back] {
    identical(@earlier, old @earlier) and identical(@later, old @later)
  }

  // Wherever the player goes, no round is replaced, loses its hint's mark or is decided again.
  claim every method {
    every at, was in (old self).run() { at < @run().size and @run()[at].carries_on_from(was) }
  }

// The rounds that have been played in this run, of which the one in play is at `place`.
spec fn App.run(self) -> [Standing] { @earlier + [@standing] + @later }

spec fn App.place(self) -> Int { @earlier.size }

spec fn Standing.leads_to(self, next: Round) -> Bool {
  @has_shown_solution
    and next.level == @next_level
    and next.number == (@round.number + 1) % (1 << 32)
}

spec fn Standing.carries_on_from(self, was: Standing) -> Bool {
  identical(@round, was.round)
    and (@is_hinted or not was.is_hinted)
    and if was.has_shown_solution { @has_shown_solution and @next_level == was.next_level }
}

spec fn Attempt.is_won(self) -> Bool { @game.state().is_won() }

spec fn Attempt.has_ended(self) -> Bool { @screen is :comparison(_) }

spec fn App.is_at_start(self) -> Bool {
  identical(@attempt.game, @standing.round.start)
    and @attempt.screen is :board
    and @attempt.notice is none
    and @attempt.hint is none
}

fn Standing.new(take round: Round) -> Standing {
  Standing { next_level: round.level, round: Frozen.of(round) }
}

fn Attempt.new(standing: Standing) -> Attempt {
  Attempt { game: standing.round.start, is_practice: standing.has_shown_solution }
}

pub fn App.new(take round: Round) -> App {
  claim identical(result.standing.round.value, round) and result.is_at_start()
  claim not result.attempt.is_practice and not result.standing.is_hinted and result.run().size == 1

  standing = Standing.new(round)
  App { attempt: Attempt.new(standing), standing }
}

pub fn App.press(edit self, key: Key) {
  // No caller can spend a press behind the help, or add to an attempt that has ended.
  proved require @attempt.screen is :board
  claim never panics

  // A key reaches the game once, and one that's refused changes only the notice.
  spec before = old @attempt.game
  claim if before.accepts(key) {
    before.state().after(key) == @attempt.game.state()
      and @attempt.game.history == before.history + [key]
  } else {
    identical(@attempt.game, before)
  }

  // There's a notice of each refusal and each item that's fetched, and of nothing else.
  claim match @attempt.notice {
    some(:refused(_)) => not before.accepts(key)
    some(:fetched(name)) => key is :fetch
      and before.accepts(key)
      and any at, item in before.room.items {
        before.state().is_sole_match(at) and item.name == name
      }
    some(:dead_arrow) => false
    none => key is not :fetch and before.accepts(key)
  }

  // A refused key leaves the hint. One that's accepted clears it, unless it's the next that's
  // shown.
  spec old_hint = old @attempt.hint
  claim if not before.accepts(key) {
    @attempt.hint == old_hint
  } else if old_hint is some(:keys(shown)) and shown.keys.first() == key and key is not :fetch {
    @attempt.hint is some(:keys(rest))
      and rest.order == shown.order
      and rest.keys == shown.keys[1..]
  } else {
    @attempt.hint is none
  }

  // The attempt ends when the last order is filled, and not before.
  claim if before.accepts(key) and @attempt.is_won() {
    @attempt.screen is :comparison(shown) and not shown.shows_from_there
  } else {
    @attempt.screen is :board
  }

  order = @attempt.game.order_in_reach()
  @attempt.game.press(key) catch refusal {
    @attempt.notice = :refused(refusal)
    return
  }

  @attempt.notice = if key is :fetch and order is some(name) { :fetched(name) } else { none }
  if @attempt.hint is some(shown) {
    proof hint_stays_true(shown, @standing.round.start, before, key, @attempt.game)
    @attempt.hint = shown.after(key)
  }

  if @attempt.game.is_won() {
    @attempt.screen = :comparison(Comparison {})
    @standing.has_shown_solution = true
    if not @attempt.is_practice and not @standing.is_hinted {
      @standing.next_level = min(@standing.round.level + 1, top_level)
    }
  }
}

pub fn App.ask_for_hint(edit self) {
  proved require @attempt.screen is :board
  claim @standing.is_hinted and @attempt.screen is :board and @attempt.notice == old @attempt.notice

  // Keys are shown only at the second asking, and are for the order that the first one named.
  claim match old @attempt.hint {
    none => @attempt.hint is some(:order(_) | :lost(_))
    some(:order(fetch)) => @attempt.hint == :keys(fetch)
    some(_) => @attempt.hint == old @attempt.hint
  }

  @attempt.hint = match @attempt.hint {
    some(shown) => shown.in_full()
    none => Hint.new(@standing.round.value, @attempt.game)
  }

  @standing.is_hinted = true
}

// The word that says why this attempt can't win a level.
pub fn App.handicap(self) -> Str? {
  if @attempt.is_practice { "Practice" } else if @standing.is_hinted { "Hinted" } else { none }
}

pub fn App.press_arrow(edit self) {
  claim @attempt.screen == old @attempt.screen and @attempt.notice == :dead_arrow

  @attempt.notice = :dead_arrow
}

pub fn App.open_help(edit self) {
  claim (@attempt.screen is :help) == not (old @attempt).has_ended()

  if @attempt.screen is :board { @attempt.screen = :help }
}

pub fn App.close_help(edit self) {
  claim (@attempt.screen is :board) == not (old @attempt).has_ended()

  if @attempt.screen is :help { @attempt.screen = :board }
}

pub fn App.give_up(edit self) {
  claim @attempt.has_ended()

  if @attempt.screen is :comparison(_) { return }
  hindsight = look_back(@standing.round.value, @attempt.game)
  @attempt.screen = :comparison(Comparison { hindsight })
  @standing.has_shown_solution = true
}

pub fn App.swap_panel(edit self) {
  if edit @attempt.screen is :comparison(shown) and shown.hindsight is not none {
    shown.shows_from_there = not shown.shows_from_there
  }
}

// The orders go back on the shelves along with the presses, so starting again refunds nothing.
pub fn App.restart(edit self) {
  claim @is_at_start() and @attempt.is_practice == old @standing.has_shown_solution

  @attempt = Attempt.new(@standing)
}

pub fn App.next_round(edit self) {
  // No caller can go on without ending the attempt, which brings up the comparison.
  proved require @attempt.has_ended()
  claim never panics
  claim @is_at_start() and @standing.round.number == (old @standing.round.number + 1) % (1 << 32)
  claim @standing.round.level == old @standing.next_level

  // A round that was left by going back is as it was left. Any other is new.
  claim @place() == (old self).place() + 1
  claim if (old @later).is_empty() {
    not @attempt.is_practice and not @standing.is_hinted
  } else {
    identical(@run(), (old self).run())
  }

  next = if @later.is_empty() {
    Standing.new(Round.new(@standing.round.number +% 1, @standing.next_level))
  } else {
    @later.remove(0)
  }

  @earlier.push(replace(edit @standing, next))
  @attempt = Attempt.new(@standing)
}

// Drops the attempt without ending it, so a round that's undecided stays so.
pub fn App.go_back(edit self) {
  claim never panics
  claim identical(@run(), (old self).run())
  claim if (old self).place() == 0 {
    identical(self, old self)
  } else {
    @place() == (old self).place() - 1 and @is_at_start() and @attempt.is_practice
  }

  // It's the very round that was played.
  claim identical(@standing.round, (old self).run()[@place()].round)

  previous = @earlier.pop() else return
  @later.insert(0, replace(edit @standing, previous))
  @attempt = Attempt.new(@standing)
}
