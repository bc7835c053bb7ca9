// What the stockroom shows, as a player sees it.
import random
import /test/codes { down_arrow, esc, up_arrow }
import ./helpers/attempts { nearly_lost }
import ./helpers/reading { Panel, panel_lines }
import ./helpers/samples { keys }
import ./helpers/typing { new_run, round_1_after, screen_after, terminal_bytes, type_into }
import ./keyboard { alphabet }
import ./round { Level, Round, top_level }

test "the screen has the orders, the shelves and the presses in each key" {
  expect round_1_after("")
    .contains(each("5 to fill", "▸ seeds", "LAUNDRY", "barrow", "E ●●●  R ● "))
}

test "a search marks its matches, and says what Enter and Tab would do" {
  var app = new_run(1)
  expect ui.highlighted_text(type_into(edit app, "ee")).count("ee") == 2
  expect round_1_after("ed").contains("1 match. Enter fetches the seeds.")
  expect round_1_after("s").contains("10 matches. Tab opens SEWING.")
}

// The words of a panel, with a dash in place of each letter that's in another style.
fn words_in_style(frame: tui.Frame, panel: Panel, is_kept: fn(Style) -> Bool) -> List<Text> {
  var screen = ""
  for line in frame.runs() {
    for piece in line {
      for char in piece.text.chars {
        is_letter = char.lower_ascii() is 'a'..='z'
        screen.push_char(if is_letter and not is_kept(piece.style) { '-' } else { char })
      }
    }

    screen.add("\n")
  }

  panel_lines(screen, panel).join(" ").words().map(word => "{word}").filter(word => word != "▸")
}

test "what a search doesn't match is dim, and so is a worn-out letter in the orders" {
  var app = new_run(1)
  frame = type_into(edit app, "s\th")
  bright = words_in_style(frame, :right, style => not style.dim)
  expect bright.filter(word => word.trim_chars("-") != "") == ["SEWING", "hook", "thimble"]
  expect words_in_style(frame, :right, style => style.bold)[..3] == ["------", "-------", "SEWING"]

  reversed = words_in_style(frame, :right, style => style.reverse)
  expect reversed.filter(word => word.trim_chars("-") != "") == ["h---", "-h-----"]

  worn_out = "5 -- ---- ----- -h---- -----h ---- -h-----"
  expect words_in_style(frame, :left, style => style.dim).join(" ") == worn_out
  expect words_in_style(frame, :left, style => style.color is :red).join(" ") == worn_out
}

test "a key that does nothing says why" {
  (keys, message) = each(
    ("aa", "The A key is worn out."),
    ("q\r", "Nothing in this list matches"),
    ("e\r", "More than one item matches"),
    ("z\r", "Nobody ordered the zipper."),
    ("z\t", "No department has that"),
    ("n\t", "just one department's name"),
    (down_arrow, "The arrow keys died"),
  )
  expect round_1_after(keys).contains(message)
}

test "the player is told when no order can be reached" {
  expect not round_1_after("qaeeeiprttcmbdd").contains("No order can be reached")
  expect round_1_after("qaeeeiprttcmbddsshln").contains("No order can be reached")
}

test "the stuck notice takes the place of an arrow's or a worn-out letter's message" {
  var app = new_run(3)
  stuck = type_into(edit app, "{nearly_lost}c\r")
  expect stuck.text()
    .contains("No order can be reached now. ^R starts again, and ^G shows a solution.")
  for typed in [up_arrow, "r"] { expect type_into(edit app, typed).runs() == stuck.runs() }
}

test "the stuck notice is on the screen just when the game is stuck" {
  var app = new_run(2, each(1..=top_level))
  for letter in alphabet.chars {
    screen = screen_after(edit app, "{letter}{letter}{letter}{esc}")
    expect screen.contains("No order can be reached") == is_stuck(app.attempt.game)
  }

  expect is_stuck(app.attempt.game)
}

test "the largest rounds fit on 80 by 24" {
  for number in 0..10 {
    var app = new_run(u32(number), top_level)
    screen = screen_after(edit app, "")
    expect app.attempt.game.room.items.all(item => screen.contains(" {item.name} "))
    expect screen.contains("M ●") and screen.contains("quit") and not screen.contains("…")
  }
}

fn check_keyboard(screen: Str, app: App) {
  for letter in alphabet.bytes {
    spent = app.attempt.game.history.count(key => key == :letter(Letter(letter)))
    left = app.standing.round.start.keyboard.presses[letter - 'a'] - spent
    key = "{Char(letter)} {"●".repeat(left)}{"○".repeat(spent)} ".upper_ascii()
    expect screen.replace("\n", " ").contains(key)
  }
}

fn check_orders(screen: Str, game: Game) {
  wanted = game.room.items.filter(item => item.status is not :stocked)
  rows = panel_lines(screen, :left)
  expect rows[0] == "{wanted.count(item => item.status is :ordered)} to fill"
  expect rows[1..]
    == wanted.map(item => "{if item.status is :fetched { "✓" } else { "▸" }} {item.name}")
}

fn check_shelves(screen: Str, game: Game) {
  rows = panel_lines(screen, :right).map(row => row.replace("▸ ", "▸"))
  for column, department in game.room.departments {
    shown = rows.map(row => "{row.words().list()[column]}")
    items = game.room.items.filter(item => item.department == department)
    expect shown[0] == department.upper_ascii()
    expect shown[1..] == items.map(item => match item.status {
      :stocked => "{item.name}"
      :ordered => "▸{item.name}"
      :fetched => "·"
    })
  }
}

// What Enter and Tab are said to do is compared with pressing them.
fn check_outlook(frame: tui.Frame, game: Game) {
  count = game.room.items.count(item => {
    is_listed = game.listing is :everything or game.listing == :department(item.department)
    is_listed and item.status is not :fetched and item.name.bytes.contains(game.search)
  })

  var expected = "  {count} {if count == 1 { "match" } else { "matches" }}."
  for key in keys("!>") {
    var next = game
    next.press(key) catch _ { continue }
    for at, item in next.room.items {
      if item != game.room.items[at] { expected += " Enter fetches the {item.name}." }
    }

    if key is :open and next.listing is :department(name) {
      expected += " Tab opens {name.upper_ascii()}."
    }
  }

  expect frame.text().lines().has(expected)

  // The first row that's highlighted is the title bar.
  marked = ui.highlighted_text(frame).lines()[1..].join(" ")
  expect marked.count(game.search.utf8_lossy()) == count
}

fn check_board(frame: tui.Frame, app: App) {
  screen = frame.text()
  game = app.attempt.game
  check_keyboard(screen, app)
  check_orders(screen, game)
  check_shelves(screen, game)

  place = if game.listing is :department(name) { name.upper_ascii() } else { "everything" }
  expect screen.contains("Search {place}: {game.search.utf8_lossy()}█")
  if app.attempt.notice is none and not game.search.is_empty() and not is_stuck(game) {
    check_outlook(frame, game)
  }
}

// Plays all but the end of the known solution, and then some keys at random.
fn check_after_each_key(number: u32, level: Level) {
  var rng = random.new(number), app = new_run(number, level)
  var pressed = copy app.standing.round.solution[..app.standing.round.solution.size - 1]
  options = keys("{alphabet}<<<<<<>>^^^^")
  for _ in 0..10 { pressed.push(options[rng.below(options.size)]) }

  for key in pressed {
    frame = type_into(edit app, terminal_bytes([key]))
    check_board(frame, app)
  }
}

test "the board shows the game as it stands" { check_after_each_key(1, Level(each(1..=top_level))) }

test "the board is right for any round" (number: u32, level: Level) {
  set_time_limit(120s)
  check_after_each_key(number, level)
}
