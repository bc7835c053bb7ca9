// Draws the end of a round: the player's presses beside those of the known solution.
import extra/term_ui as ui
import extra/tui { Run }
import ./app { App, Comparison }
import ./game { Game }
import ./hindsight { LosingKey }
import ./keyboard { Key, Letter, alphabet, count_presses }
import ./rules { in_two_parts }
import ./styles { run }
import ./wording { in_presses, key_names, lost_at }

// A panel's border and padding, and the order and the count that begin each of its rows.
const frame_columns = 4
const label_columns = 16

// The keys between one fetch and the next. `order` is none for keys after the last fetch.
// `losing_at` is the losing key's position in them, or their size if it's the fetch that ends them.
data Trip { order: Text?, keys: List<Key>, losing_at: Size? = none }

spec fn Trip.with_fetch(self) -> [Key] {
  if @order is none { @keys } else { @keys + [Key.fetch] }
}

// A game that has replayed some of these keys takes the next one too.
proof fn next_key_is_accepted(start: Game, game: Game, keys: [Key], at: Int) {
  require 0 <= at < keys.size
  require start.accepts_all(keys)
  require start.state().after_all(keys[..at]) == game.state()
  require game.history == start.history + keys[..at] and game.first_keyboard == start.first_keyboard
  claim game.accepts_all([keys[at]])

  // If all of the keys are accepted, so are those up to this one.
  in_two_parts(start.state(), keys[..=at], keys[at + 1..])
}

// Replays keys that this game has accepted before, to see which order each was spent on.
// `losing_at` is the position of the losing key.
fn trips(start: Game, keys: [Key], losing_at: Size? = none) -> List<Trip> {
  proved require start.accepts_all(keys)
  claim never panics

  // The rows' counts add up to the total.
  claim result.sum(trip => count_presses(trip.keys)) == count_presses(keys)

  // They have the very keys that were pressed, in order, and are split at each fetch.
  claim result.flat_map(trip => trip.with_fetch()).is_prefix_of(keys)
  claim every trip in result { not trip.keys.has(:fetch) }

  var game = start, done = List<Trip>(), from = 0
  for at, key in keys {
    invariant start.state().after_all(keys[..at]) == game.state()

    // These say how worn the keyboard is.
    invariant game.history == start.history + keys[..at]
      and game.first_keyboard == start.first_keyboard
    invariant from <= at
      and done.sum(trip => count_presses(trip.keys)) == count_presses(keys[..from])
    invariant done.flat_map(trip => trip.with_fetch()) == keys[..from]
    invariant not keys[from..at].has(:fetch) and every trip in done { not trip.keys.has(:fetch) }

    proof next_key_is_accepted(start, game, keys, at)
    order = game.order_in_reach()
    game.follow([key])
    if key is :fetch {
      done.push(Trip { order, keys: keys[from..at], losing_at: within(losing_at, from, at + 1) })
      from = at + 1
    }
  }

  rest = Trip { order: none, keys: keys[from..], losing_at: within(losing_at, from, keys.size) }
  if rest.losing_at is not none or count_presses(rest.keys) > 0 { done.push(rest) }
  done
}

// How far a position is into `from..to`, if it's there.
fn within(position: Size?, from: Size, to: Size) -> Size? {
  if position is some(at) and from <= at < to { at - from } else { none }
}

// On 80 by 24, 12 orders and the keys after them leave three lines for long rows to go on to. That
// holds any 73 presses and a losing key, and a dealt keyboard has far fewer.
pub fn show(app: App, shown: Comparison, columns: Size) {
  proved require app.attempt.game.follows_from(app.standing.round.start)

  round = app.standing.round
  game = app.attempt.game
  losing_key = shown.hindsight?.losing_key
  played = trips(round.start, game.history, losing_key?.at)
  planned = trips(round.start, round.solution)
  key_columns = columns / 2 - frame_columns - label_columns

  handicap = run(if app.handicap() is some(word) { "{word}: " } else { "" }, styles.caution)
  ui.styled_text(
    [handicap, verdict(game, count_presses(round.solution), losing_key)],
    align: :center,
  )
  ui.row(() => {
    note = if played.all(trip => trip.fits(key_columns)) { "" } else { " (* shortened)" }
    ui.panel("You: {in_presses(game.presses())}{note}", width: :fill, padding: (1, 0), () => {
      for trip in played { trip_rows(trip, key_columns) }
      for at in game.room.open_orders() {
        ui.label("✗ {game.room.items[at].name}", style: styles.bad)
      }
    })

    if shown.shows_from_there and shown.hindsight is some(seen) {
      ui.panel("From there", width: :fill, padding: (1, 0), () => {
        for fetch in seen.win { fetch_rows(game.room.items[fetch.order].name, fetch.keys) }
      })
    } else {
      known = in_presses(count_presses(round.solution))
      ui.panel("Known solution: {known}", width: :fill, padding: (1, 0), () => {
        for trip in planned { trip_rows(trip, key_columns) }
      })
    }
  })

  ui.column(padding: (10, 0), () => {
    letter_row("", letter => run("{keyboard.keycap(letter)}", styles.heading))
    letter_row("You", letter => tally(game.history, letter))
    letter_row("Known", letter => tally(round.solution, letter))
  })
}

fn verdict(game: Game, known: Size, losing_key: LosingKey? = none) -> Run {
  unfilled = game.room.open_orders().size
  extra = game.presses() - known
  if unfilled > 0 {
    why = if losing_key is some(losing) { lost_at(losing) } else { "A win was still left." }
    run("{unfilled.with_noun("order", "orders")} went unfilled. {why}", styles.bad)
  } else if extra > 0 {
    run("All orders filled, in {in_presses(extra)} more than the known solution.", styles.good)
  } else if extra == 0 {
    run("All orders filled, in as few presses as the known solution!", styles.good)
  } else {
    run("All orders filled, and you beat the known solution by {in_presses(-extra)}!", styles.good)
  }
}

// The fetch that ends a trip is left out, unless it lost the round.
fn Trip.in_full(self) -> List<Key> {
  if @losing_at == @keys.size { @keys + [Key.fetch] } else { @keys }
}

fn Trip.shortened(self) -> List<Key> {
  var kept = List<Key>()
  for at, key in @in_full() {
    if key is :letter(_) or @losing_at == at { kept.push(key) }
  }

  kept
}

fn Trip.fits(self, key_columns: Int) -> Bool { width_of(@in_full()) <= key_columns }

fn width_of(keys: [Key]) -> Int { key_names(keys).sum(name => name.text.char_count()) }

// Each line takes as many whole keys as it has room for.
fn into_lines(keys: [Key], key_columns: Int) -> List<List<Key>> {
  var lines = List<List<Key>>(), from = 0
  for at in 1..keys.size {
    if width_of(keys[from..=at]) > key_columns {
      lines.push(keys[from..at])
      from = at
    }
  }

  lines.push(keys[from..])
  lines
}

// There's no limit to the free keys, so a trip that doesn't fit on one line leaves out all but the
// losing one. The rest of its keys go on as many lines as they need.
fn trip_rows(trip: Trip, key_columns: Int) {
  sign = if trip.losing_at is not none { "!" } else if trip.order is none { " " } else { "✓" }
  name = "{sign} {trip.order else "(nothing)"}"
  is_whole = trip.fits(key_columns)
  mark = if is_whole { "" } else { "*" }
  shown = if is_whole { trip.in_full() } else { trip.shortened() }
  ui.row(() => {
    row_label(name, trip.keys, mark)
    ui.column(() => {
      for keys in into_lines(shown, key_columns) { ui.styled_text(key_names(keys), wraps: false) }
    })
  })
}

// These keys are there to be typed, so a long row goes on to more lines with all of them.
fn fetch_rows(order: Str, keys: [Key]) {
  ui.row(() => {
    row_label("✓ {order}", keys)
    ui.column(width: :fill, () => ui.styled_text(key_names(keys.filter(key => key is not :fetch))))
  })
}

fn row_label(name: Str, keys: [Key], mark: Str = "") {
  cost = "{count_presses(keys)}"
  ui.label("{name.pad_end(11)} {cost.pad_start(2)}{mark}", width: :fixed(label_columns))
}

fn letter_row(title: Str, cell: fn(Letter) -> Run) {
  var runs: List<Run> = [run(title.pad_end(6))]
  for letter in alphabet.bytes { runs.extend([run(" "), cell(Letter(letter))]) }
  ui.styled_text(runs, wraps: false)
}

fn tally(keys: [Key], letter: Letter) -> Run {
  count = keys.count(key => key == :letter(letter))
  if count == 0 { run("·", styles.faded) } else { run("{count}") }
}
