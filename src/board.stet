// Draws a game in progress: the orders, the shelves, the search and the keyboard.
import extra/term_ui as ui
import extra/tui { Run, Style }
import ./app { App, Attempt, Notice }
import ./game { Game, Refusal }
import ./hints { Hint }
import ./keyboard { Letter, keycap, max_presses }
import ./routes { is_stuck }
import ./stockroom { Item }
import ./styles { run }
import ./wording { key_names, lost_at }

const key_rows = ["qwertyuiop", "asdfghjkl", "zxcvbnm"]

pub fn show(app: App) {
  game = app.attempt.game
  title = if app.handicap() is some(word) { "Stockroom ({word})" } else { "Stockroom" }
  ui.row(() => {
    ui.panel("Orders", width: :fixed(15), padding: (1, 0), () => orders(app))
    ui.panel(title, width: :fill, padding: (1, 0), () => ui.row(() => {
      for department in game.room.departments {
        ui.column(width: :fill, () => shelf(game, department))
      }
    }))
  })

  ui.column(padding: (2, 0), () => {
    prompt(game)
    ui.styled_text([status(app.attempt)], wraps: false)
    if app.attempt.hint is some(hint) { ui.styled_text(hint_row(game, hint)) } else { ui.label("") }
    for indent, letters in key_rows { key_row(game, letters, indent) }
  })
}

fn orders(app: App) {
  game = app.attempt.game
  ui.label("{game.room.open_orders().size} to fill", style: styles.heading)
  for at in app.standing.round.start.room.open_orders() {
    item = game.room.items[at]
    if item.status is :fetched {
      ui.styled_text([run("✓ ", styles.good), run(item.name, styles.faded)])
    } else {
      letters = item.name.bytes.map(byte => {
        works = game.keyboard.left(Letter(byte)) > 0
        run("{Char(byte)}", if works { styles.wanted } else { styles.worn_out })
      })

      ui.styled_text([run("▸ ", styles.wanted)] + letters)
    }
  }
}

// Every shelf stays in view, and in its place, so that the player can plan. What the search doesn't
// match is only faded.
fn shelf(game: Game, department: Str) {
  style = if game.listing.covers(department) { styles.heading } else { styles.faded }
  title = highlighted(department.upper_ascii(), game.search, Style { ..style, underline: true })
  ui.styled_text([run("  ")] + title)
  for item in game.room.items {
    if item.department == department { ui.styled_text(shelf_entry(game, item)) }
  }
}

fn shelf_entry(game: Game, item: Item) -> List<Run> {
  (mark, style) = match item.status {
    :fetched => return [run("  ·", styles.faded)]
    :ordered => ("▸ ", styles.wanted)
    :stocked => ("  ", styles.plain)
  }

  if not item.matches(game.listing, game.search) { return [run("{mark}{item.name}", styles.faded)] }
  [run(mark, style)] + highlighted(item.name, game.search, style)
}

fn highlighted(name: Str, search: [u8], style: Style) -> List<Run> {
  start = name.lower_ascii().bytes.find_bytes(search) else return [run(name, style)]
  end = start + search.size
  [
    run(name[..start], style),
    run(name[start..end], Style { ..style, reverse: true }),
    run(name[end..], style),
  ]
}

fn prompt(game: Game) {
  place = match game.listing {
    :everything => "everything"
    :department(name) => name.upper_ascii()
  }

  ui.styled_text(
    [run("Search {place}: "), run(game.search.utf8_lossy(), styles.heading), run("█", styles.good)],
    wraps: false,
  )
}

fn status(attempt: Attempt) -> Run {
  if is_stuck(attempt.game) {
    return run("No order can be reached now. ^R starts again, and ^G shows a solution.", styles.bad)
  }

  if attempt.notice is some(notice) { describe(notice) } else { outlook(attempt.game) }
}

fn describe(notice: Notice) -> Run {
  match notice {
    :fetched(name) => run("Fetched the {name}.", styles.good)
    :refused(refusal) => run(explain(refusal), styles.caution)
    :dead_arrow => run("The arrow keys died years ago.", styles.caution)
  }
}

fn explain(refusal: Refusal) -> Text {
  match refusal {
    :worn_out(letter) => "The {keycap(letter)} key is worn out."
    :no_item => "Nothing in this list matches, so there's nothing to fetch."
    :several_items => "More than one item matches. Only a sole match can be fetched."
    :not_ordered(name) => "Nobody ordered the {name}."
    :no_department => "No department has that in its name."
    :several_departments => "Type a part of just one department's name, and then press Tab."
  }
}

// What the search matches, and what Enter and Tab would do with it.
fn outlook(game: Game) -> Run {
  count = game.room.items.count(item => item.matches(game.listing, game.search))
  if game.search.is_empty() {
    return run("{count.with_noun("item", "items")}. Type any part of a name.", styles.faded)
  }

  order = game.order_in_reach()
  department = game.department_to_open() catch _ { none }
  var text = "{count.with_noun("match", "matches")}."
  if order is some(name) { text.add(" Enter fetches the {name}.") }
  if department is some(name) { text.add(" Tab opens {name.upper_ascii()}.") }
  run(text, if order is none { styles.plain } else { styles.good })
}

fn hint_row(game: Game, hint: Hint) -> List<Run> {
  match hint {
    :order(fetch) => [run("Hint: fetch the {game.room.items[fetch.order].name} next.")]
    :keys(fetch) => [run("Hint: {game.room.items[fetch.order].name}: ")] + key_names(fetch.keys)
    :lost(losing) => [run("Hint: no win is left. {lost_at(losing)}", styles.bad)]
  }
}

// Each letter has a full dot for a press that's left, and an empty one for a press that's spent.
fn key_row(game: Game, letters: Str, indent: Size) {
  var runs: List<Run> = [run("  ".repeat(indent + 1))]
  for byte in letters.bytes {
    letter = Letter(byte)
    left = game.keyboard.left(letter)
    at_first = game.first_keyboard.left(letter)
    dots = "●".repeat(left) + "○".repeat(at_first - left) + " ".repeat(max_presses - at_first)
    runs.push(run("{keycap(letter)} {dots}  ", wear_style(left)))
  }

  ui.styled_text(runs, wraps: false)
}

table wear_style(presses_left: Int) -> Style {
  0    => styles.worn_out
  1    => styles.caution
  else => styles.good
}
