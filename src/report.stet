// Draws the end of a round: the player's presses beside those of the known solution.
import extra/term_ui as ui
import extra/tui { Run }
import ./game { Game }
import ./keyboard { Key, Letter, count_presses }
import ./round { Round }
import ./rules { in_two_parts }
import ./styles { run }

const alphabet = "abcdefghijklmnopqrstuvwxyz"

// A panel's border and padding, and the order and the count that begin each of its rows.
const frame_columns = 4
const label_columns = 16

// The keys between one fetch and the next. `order` is none for presses after the last fetch.
data Trip { order: Text?, keys: List<Key> }

spec fn Trip.with_fetch(self) -> [Key] {
  if @order is none { @keys } else { @keys + [Key.fetch] }
}

// A game that has replayed some of these keys takes the next one too.
proof fn next_key_is_accepted(start: Game, game: Game, keys: [Key], at: Int) {
  require 0 <= at < keys.size
  require start.state().after_all(keys) is not none and start.keyboard.lasts_for(keys)
  require start.state().after_all(keys[..at]) == game.state()
  require game.history == start.history + keys[..at] and game.first_keyboard == start.first_keyboard
  claim game.accepts(keys[at])

  // If all of the keys are accepted, so are those up to this one.
  in_two_parts(start.state(), keys[..=at], keys[at + 1..])
}

// Replays keys that this game has accepted before, to see which order each was spent on.
fn trips(start: Game, keys: [Key]) -> List<Trip> {
  proved require start.state().after_all(keys) is not none and start.keyboard.lasts_for(keys)
  claim never panics

  // The rows' counts add up to the total.
  claim result.sum(trip => count_presses(trip.keys)) == count_presses(keys)

  // They have the very keys that were pressed, in order, and are split at each fetch.
  claim result.flat_map(trip => trip.with_fetch()).is_prefix_of(keys)
  claim every trip in result { not trip.keys.has(:fetch) }

  var game = start, done = List<Trip>(), from = 0
  for at, key in keys {
    invariant start.state().after_all(keys[..at]) == game.state()

    // These say how worn the keyboard is.
    invariant game.history == start.history + keys[..at]
      and game.first_keyboard == start.first_keyboard
    invariant from <= at
      and done.sum(trip => count_presses(trip.keys)) == count_presses(keys[..from])
    invariant done.flat_map(trip => trip.with_fetch()) == keys[..from]
    invariant not keys[from..at].has(:fetch) and every trip in done { not trip.keys.has(:fetch) }

    proof next_key_is_accepted(start, game, keys, at)
    order = game.order_in_reach()
    game.press(key) catch _ { panic("a key was refused in its replay") }
    if key is :fetch {
      done.push(Trip { order, keys: keys[from..at] })
      from = at + 1
    }
  }

  if count_presses(keys[from..]) > 0 { done.push(Trip { order: none, keys: keys[from..] }) }
  done
}

// With 12 orders and three presses of every letter, this leaves no row to spare on 80 by 24.
pub fn show(round: Round, game: Game, is_practice: Bool, columns: Size) {
  proved require game.follows_from(round.start)

  played = trips(round.start, game.history)
  planned = trips(round.start, round.solution)
  key_columns = columns / 2 - frame_columns - label_columns

  practice = run(if is_practice { "Practice: " } else { "" }, styles.caution)
  ui.styled_text([practice, verdict(game, count_presses(round.solution))], align: :center)
  ui.row(() => {
    note = if played.all(trip => trip.fits(key_columns)) { "" } else { " (* letters only)" }
    ui.panel("You: {in_presses(game.presses())}{note}", width: :fill, padding: (1, 0), () => {
      for trip in played { trip_rows(trip, key_columns) }
      for at in game.room.open_orders() {
        ui.label("✗ {game.room.items[at].name}", style: styles.bad)
      }
    })

    known = in_presses(count_presses(round.solution))
    ui.panel("Known solution: {known}", width: :fill, padding: (1, 0), () => {
      for trip in planned { trip_rows(trip, key_columns) }
    })
  })

  ui.column(padding: (10, 0), () => {
    letter_row("", letter => run("{keyboard.keycap(letter)}", styles.heading))
    letter_row("You", letter => tally(game.history, letter))
    letter_row("Known", letter => tally(round.solution, letter))
  })
}

fn verdict(game: Game, known: Size) -> Run {
  unfilled = game.room.open_orders().size
  extra = game.presses() - known
  if unfilled > 0 {
    run("{unfilled.with_noun("order", "orders")} went unfilled. There was a way.", styles.bad)
  } else if extra > 0 {
    run("All orders filled, in {in_presses(extra)} more than the known solution.", styles.good)
  } else if extra == 0 {
    run("All orders filled, in as few presses as the known solution!", styles.good)
  } else {
    run("All orders filled, and you beat the known solution by {in_presses(-extra)}!", styles.good)
  }
}

fn in_presses(count: Int) -> Text { count.with_noun("press", "presses") }

fn Trip.fits(self, key_columns: Int) -> Bool {
  key_names(@keys).sum(name => name.text.char_count()) <= key_columns
}

// There's no limit to the free keys, so a trip that doesn't fit on one row leaves them out. Its
// presses go on as many rows as they need.
fn trip_rows(trip: Trip, key_columns: Int) {
  name = if trip.order is some(order) { "✓ {order}" } else { "  (nothing)" }
  cost = "{count_presses(trip.keys)}"
  is_whole = trip.fits(key_columns)
  mark = if is_whole { "" } else { "*" }
  shown = trip.keys.filter(key => is_whole or key is :letter(_))
  ui.row(() => {
    ui.label("{name.pad_end(11)} {cost.pad_start(2)}{mark}", width: :fixed(label_columns))
    ui.column(() => {
      for keys in shown.chunks(key_columns) { ui.styled_text(key_names(keys), wraps: false) }
    })
  })
}

fn key_names(keys: [Key]) -> List<Run> {
  var runs = List<Run>()
  for at, key in keys {
    if at > 0 and (key is :open | :back or keys[at - 1] is :open | :back) { runs.push(run(" ")) }
    runs.push(key_name(key))
  }

  runs
}

fn key_name(key: Key) -> Run {
  match key {
    :letter(letter) => run("{Char(letter)}", styles.wanted)
    :erase => run("←", styles.bad)
    :fetch => run("Enter", styles.faded)
    :open => run("Tab", styles.faded)
    :back => run("Esc", styles.faded)
  }
}

fn letter_row(title: Str, cell: fn(Letter) -> Run) {
  var runs: List<Run> = [run(title.pad_end(6))]
  for letter in alphabet.bytes { runs.extend([run(" "), cell(Letter(letter))]) }
  ui.styled_text(runs, wraps: false)
}

fn tally(keys: [Key], letter: Letter) -> Run {
  count = keys.count(key => key == :letter(letter))
  if count == 0 { run("·", styles.faded) } else { run("{count}") }
}
