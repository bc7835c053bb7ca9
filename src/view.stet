// What the screen shows, and what each key does.
import extra/term_ui as ui
import extra/tui
import ./app { App, Comparison }
import ./board
import ./comparison
import ./keyboard { Key, Letter, count_presses }
import ./round { top_level }
import ./styles

// What the largest stockroom needs.
const min_columns = 80
const min_rows = 24

const story = """
  The stockroom's terminal has only a few presses left in each letter, and
  its arrow keys are dead. Fill every order before the letters run out.
  The ones that you spend on an easy order may be needed for a hard one.
  """

const tips = """
  Take the orders in any sequence. Every round can be won.
  Only a win before you've seen the solution goes up a level.
  """

const controls: List<(Text, Text)> = [
  ("A to Z", "Search for any part of a name: \"mb\" finds the thimble."),
  ("Enter", "Fetch an order, if it's the only match in the open list."),
  ("", "It leaves its shelf, and is out of the way of the others."),
  ("Tab", "Open the only department that matches: \"rd\" for GARDEN."),
  ("", "Its list is short, so one letter may be enough there."),
  ("Esc", "Clear the search, and go back to the list of everything."),
  ("Backspace", "Erase a letter. You don't get its press back."),
  ("Ctrl-T", "Ask for a hint, and again for its keys. It spends no press,"),
  ("", "but winning the round then doesn't go up a level."),
  ("Ctrl-R", "Start the round again."),
  ("Ctrl-P", "Go back to the round before, for practice."),
  ("Ctrl-G", "Give up, and see the known solution."),
]

// This runs again after every key, so it changes the state only inside a handler.
pub fn show(edit app: App) {
  // Presses are spent only while the stockroom is showing, and the comparison is never skipped.
  claim before App.press(shown, _) { shown.attempt.screen is :board }
  claim before App.next_round(shown) { shown.attempt.screen is :comparison(_) }
  claim before App.go_back(shown) { shown.attempt.screen is not :help }

  ui.with_size((columns, rows) => {
    // Presses mustn't be spent on shelves that are partly out of sight.
    if columns < min_columns or rows < min_rows {
      ui.text("Make the window at least {min_columns} by {min_rows} to see the stockroom.")
    } else {
      title_bar(app)
      match app.attempt.screen {
        :help => help_screen(edit app)
        :board => board_screen(edit app)
        :comparison(shown) => comparison_screen(edit app, shown, columns)
      }
    }

    if ui.is_pressed(:char('q'), mods: :ctrl) { ui.quit() }
  })
}

fn title_bar(app: App) {
  round = app.standing.round
  ui.row(gap: 3, padding: (1, 0), style: tui.Style { color: :green, reverse: true }, () => {
    ui.label("THE LAST GOOD KEYS", style: styles.heading)
    ui.label("Level {round.level}/{top_level}")
    ui.label("Round {round.number}")
    ui.spacer()
    ui.label("Presses {app.attempt.game.presses()} (known: {count_presses(round.solution)})")
  })
}

fn help_screen(edit app: App) {
  ui.panel("How to play", gap: 1, padding: (2, 0), () => {
    ui.text(story)
    ui.column(() => {
      for (key, action) in controls {
        ui.styled_text([styles.run(key.pad_end(12), styles.wanted), styles.run(action)])
      }
    })

    ui.text(tips)
  })

  key_help([("Space", "to the stockroom"), ("^Q", "quit")])
  for key in [tui.Key.char(' '), :char('?'), :enter, :escape] {
    if ui.is_pressed(key) { app.close_help() }
  }
}

fn board_screen(edit app: App) {
  proved require app.attempt.screen is :board

  ui.intercept_keys(event => {
    if event is :key(:up | :down | :left | :right, _) {
      app.press_arrow()
    } else if event is :key(:char('t'), :ctrl) {
      app.ask_for_hint()
    } else {
      app.press(game_key(event) else return false)
    }

    true
  })

  if ui.is_pressed(:char('r'), mods: :ctrl) { app.restart() }
  if ui.is_pressed(:char('p'), mods: :ctrl) { app.go_back() }
  if ui.is_pressed(:char('g'), mods: :ctrl) { app.give_up() }
  if ui.is_pressed(:char('?')) { app.open_help() }

  board.show(app)
  key_help(
    [
      ("Enter", "fetch"),
      ("Tab", "open"),
      ("Esc", "back"),
      ("^T", "hint"),
      ("^R", "restart"),
      ("^G", "give up"),
      ("^Q", "quit"),
      ("?", "help"),
    ],
    is_tight: true,
  )
}

// No letter does anything here, and nor does Enter, so one key too many can't skip the comparison.
fn comparison_screen(edit app: App, shown: Comparison, columns: Size) {
  proved require app.attempt.screen is :comparison(_)

  comparison.show(app, shown, columns)
  next_round = "next round (level {app.standing.next_level})"
  var keys: List<(Str, Str)> = [
    ("Space", next_round),
    ("^R", "play this one again"),
    ("^Q", "quit"),
  ]
  if shown.hindsight is not none {
    keys.insert(1, ("Tab", if shown.shows_from_there { "solution" } else { "from there" }))
  }

  key_help(keys)
  if ui.is_pressed(:tab) { app.swap_panel() }
  if ui.is_pressed(:char(' ')) { app.next_round() }
  if ui.is_pressed(:char('r'), mods: :ctrl) { app.restart() }
  if ui.is_pressed(:char('p'), mods: :ctrl) { app.go_back() }
}

fn game_key(event: tui.Event) -> Key? {
  match event {
    :key(:char(char), :plain) => :letter(try Letter.of(Int(char.lower_ascii())))
    :key(:backspace, _) | :key(:char('h'), :ctrl) => :erase  // Some terminals send Ctrl-H.
    :key(:enter, _) => :fetch
    :key(:tab, _) => :open
    :key(:escape, _) => :back
    else => none
  }
}

// The bottom row. `ui.key_help` wouldn't list the keys that are intercepted. A tight row
// has one space between its entries, and not two.
fn key_help(keys: [(Str, Str)], is_tight: Bool = false) {
  ui.spacer()
  runs = keys.flat_map(((key, action)) => [
    styles.run(" {key} ", styles.heading),
    styles.run(if is_tight { action } else { "{action} " }, styles.faded),
  ])
  ui.styled_text(runs, wraps: false)
}
