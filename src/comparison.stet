// Draws the end of a round: the player's presses beside those of the known solution.
import extra/term_ui as ui
import extra/tui { Run }
import ./app { App, Comparison }
import ./game { Game }
import ./hindsight { LosingKey }
import ./keyboard { Key, Letter, alphabet, count_presses }
import ./rows { Row }
import ./styles { run }
import ./trips { split_into_trips }
import ./wording { in_presses, key_names, lost_at }

// A panel's border and padding, and the order and the count that begin each of its rows.
const frame_columns = 4
const label_columns = 16

// On 80 by 24, this holds any 73 presses and a losing key, and a dealt keyboard has far fewer.
// - Of the 24 lines, the title bar, the verdict and the bottom row take 3, the borders 2 and the
//   counts by letter 3. Of the other 16, 12 orders and the keys after them take 13.
// - So the longest row can go on to 3 more lines, which gives it 4 lines of 20 columns.
// - A losing Esc or Tab costs it at most 7 of those 80: 3 at the end of a line that it won't fit
//   on, and 4 with its space on the next. Enter costs 6, and Backspace 1.
pub fn show(app: App, shown: Comparison, columns: Size) {
  proved require app.attempt.game.follows_from(app.standing.round.start)

  round = app.standing.round
  game = app.attempt.game
  losing_key = shown.hindsight?.losing_key
  known = count_presses(round.solution)
  key_columns = columns / 2 - frame_columns - label_columns
  played = rows_of(round.start, game.history, key_columns, losing_key?.at)
  planned = rows_of(round.start, round.solution, key_columns)

  handicap = run(if app.handicap() is some(word) { "{word}: " } else { "" }, styles.caution)
  ui.styled_text([handicap, verdict(game, known, losing_key)], align: :center)
  ui.row(() => {
    player_panel(game, played)
    if shown.shows_from_there and shown.hindsight is some(seen) {
      rows = seen.win.map(fetch => Row.to_type(game.room.items[fetch.order].name, fetch.keys))
      solution_panel("From there", rows)
    } else {
      solution_panel("Known solution: {in_presses(known)}", planned)
    }
  })

  ui.column(padding: (10, 0), () => {
    letter_row("", letter => run("{keyboard.keycap(letter)}", styles.heading))
    letter_row("You", letter => tally(game.history, letter))
    letter_row("Known", letter => tally(round.solution, letter))
  })
}

fn rows_of(start: Game, keys: [Key], key_columns: Int, losing_at: Size? = none) -> List<Row> {
  proved require start.accepts_all(keys)

  split_into_trips(start, keys, losing_at).map(trip => Row.for_trip(trip, key_columns, losing_at))
}

fn verdict(game: Game, known: Size, losing_key: LosingKey? = none) -> Run {
  unfilled = game.room.open_orders().size
  extra = game.presses() - known
  if unfilled > 0 {
    why = if losing_key is some(losing) { lost_at(losing) } else { "A win was still left." }
    run("{unfilled.with_noun("order", "orders")} went unfilled. {why}", styles.bad)
  } else if extra > 0 {
    run("All orders filled, in {in_presses(extra)} more than the known solution.", styles.good)
  } else if extra == 0 {
    run("All orders filled, in as few presses as the known solution!", styles.good)
  } else {
    run("All orders filled, and you beat the known solution by {in_presses(-extra)}!", styles.good)
  }
}

fn player_panel(game: Game, rows: [Row]) {
  note = if rows.any(row => row.is_shortened) { " (* shortened)" } else { "" }
  ui.panel("You: {in_presses(game.presses())}{note}", width: :fill, padding: (1, 0), () => {
    for row in rows { draw_row(row) }
    for at in game.room.open_orders() {
      ui.label("✗ {game.room.items[at].name}", style: styles.bad)
    }
  })
}

fn solution_panel(title: Str, rows: [Row]) {
  ui.panel(title, width: :fill, padding: (1, 0), () => {
    for row in rows { draw_row(row) }
  })
}

fn draw_row(row: Row) {
  sign = if row.has_losing_key { "!" } else if row.order is none { " " } else { "✓" }
  name = "{sign} {row.order else "(nothing)"}"
  cost = "{row.presses}"
  star = if row.is_shortened { "*" } else { "" }
  ui.row(() => {
    ui.label("{name.pad_end(11)} {cost.pad_start(2)}{star}", width: :fixed(label_columns))
    ui.column(width: :fill, () => {
      for keys in row.lines { ui.styled_text(key_names(keys)) }
    })
  })
}

fn letter_row(title: Str, cell: fn(Letter) -> Run) {
  var runs: List<Run> = [run(title.pad_end(6))]
  for letter in alphabet.bytes { runs.extend([run(" "), cell(Letter(letter))]) }
  ui.styled_text(runs, wraps: false)
}

fn tally(keys: [Key], letter: Letter) -> Run {
  count = keys.count(key => key == :letter(letter))
  if count == 0 { run("·", styles.faded) } else { run("{count}") }
}
