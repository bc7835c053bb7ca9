// What the screen shows, and what each key does.
import extra/term_ui as ui
import extra/tui
import ./app { App }
import ./board
import ./keyboard { Key, Letter, count_presses }
import ./report
import ./round { top_level }
import ./styles

// What the largest stockroom needs.
const min_columns = 80
const min_rows = 24

// This runs again after every key, so it changes the state only inside a handler.
pub fn show(edit app: App) {
  ui.with_size((columns, rows) => {
    // Presses mustn't be spent on shelves that are partly out of sight.
    if columns < min_columns or rows < min_rows {
      ui.text("Make the window at least {min_columns} by {min_rows} to see the stockroom.")
    } else {
      title_bar(app)
      match app.screen {
        :board => play(edit app)
        :report => review(edit app)
      }
    }

    if ui.is_pressed(:char('q'), mods: :ctrl) { ui.quit() }
  })
}

fn title_bar(app: App) {
  ui.row(gap: 3, padding: (1, 0), style: tui.Style { color: :green, reverse: true }, () => {
    ui.label("THE LAST GOOD KEYS", style: styles.heading)
    ui.label("Level {app.round.level}/{top_level}")
    ui.label("Round {app.round.number}")
    ui.spacer()
    ui.label("Presses {app.game.presses()} (known: {count_presses(app.round.solution)})")
  })
}

fn play(edit app: App) {
  ui.intercept_keys(event => {
    if event is :key(:up | :down | :left | :right, _) {
      app.press_arrow()
    } else {
      app.press(game_key(event) else return false)
    }

    true
  })

  if ui.is_pressed(:char('r'), mods: :ctrl) { app.restart() }
  if ui.is_pressed(:char('g'), mods: :ctrl) { app.end_round() }

  board.show(app)
  key_help([
    ("Enter", "fetch"),
    ("Tab", "open"),
    ("Esc", "back"),
    ("^R", "restart"),
    ("^G", "give up"),
    ("^Q", "quit"),
  ])
}

// No letter does anything here, and nor does Enter, so one key too many can't skip the comparison.
fn review(edit app: App) {
  report.show(app.round, app.game)
  key_help([("Space", "next round"), ("^R", "play this one again"), ("^Q", "quit")])
  if ui.is_pressed(:char(' ')) { app.next_round() }
  if ui.is_pressed(:char('r'), mods: :ctrl) { app.restart() }
}

fn game_key(event: tui.Event) -> Key? {
  match event {
    :key(:char(char), :plain) => :letter(try Letter.of(Int(char.lower_ascii())))
    :key(:backspace, _) | :key(:char('h'), :ctrl) => :erase  // Some terminals send Ctrl-H.
    :key(:enter, _) => :fetch
    :key(:tab, _) => :open
    :key(:escape, _) => :back
    else => none
  }
}

// The bottom row. `ui.key_help` wouldn't list the keys that are intercepted.
fn key_help(keys: [(Str, Str)]) {
  ui.spacer()
  runs = keys.flat_map(((key, action)) => [
    styles.run(" {key} ", styles.heading),
    styles.run("{action} ", styles.faded),
  ])
  ui.styled_text(runs, wraps: false)
}
