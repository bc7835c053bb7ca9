// "From there", which the comparison offers after giving up, as a player sees it.
import /test/codes { esc, give_up, hint, restart }
import ./app { App }
import ./helpers/attempts {
  clumsy_keys, frantic_keys, in_camping, level_5_loss, long_search, long_search_for_starch,
  losing_key_at, stray_searches,
}
import ./helpers/reading { ShownRow, letters_in, panel_lines, read_hint, read_side, write_keys }
import ./helpers/typing { new_run, screen_after, terminal_bytes, type_into }
import ./round { Level, Round }

test "Tab swaps just the right-hand panel, and each comparison opens on the known solution" {
  var app = new_run(4)
  first = screen_after(edit app, "y\rbi\rbu\r{give_up}")
  second = screen_after(edit app, "\t")
  expect first.contains("Tab from there") and second.contains("Tab solution")
  expect second.lines()[..2] == first.lines()[..2]
  expect read_side(second, :left) == read_side(first, :left)
  expect read_side(second, :right).by_letter == read_side(first, :right).by_letter
  expect screen_after(edit app, "\t") == first
  expect screen_after(edit app, "\t{each(restart, " ")}{give_up}").contains("Known solution")
}

test "after a win, Tab does nothing" {
  var app = new_run(1)
  won = screen_after(edit app, terminal_bytes(app.standing.round.solution))
  expect screen_after(edit app, "\t") == won and not won.contains("Tab from there")
}

// Gives up after these keys, and reads the rows of "From there".
fn from_there(edit app: App, typed: Str) -> List<ShownRow> {
  screen = screen_after(edit app, "{typed}{give_up}\t")
  expect screen.contains("╭ From there ─") and not screen.contains("Known solution")
  expect screen.contains("Known  ") and screen.contains("quit") and not screen.contains("…")
  read_side(screen, :right).rows
}

// Starts again, and types the keys in `before`, and then each row and its Enter.
fn check_rows_win(edit app: App, before: Str, rows: [ShownRow]) {
  _ = type_into(edit app, "{restart}{before}")
  for row in rows {
    expect app.attempt.screen is :board and row.presses == letters_in(row.typed).size
    _ = type_into(edit app, "{row.typed}\r")
    expect app.attempt.notice == :fetched(row.name)
  }

  expect app.attempt.game.is_won()
}

test "\"From there\" wins from just before the losing key, or from where the player gave up" {
  (number, level, before, after, count) = each(
    (4, 1, "y\rbi\rbu", "\r", 3),
    (7, 1, in_camping, esc, 3),
    (5, 1, "", "es\rta\rbl\rnd\r", 5),
    (1, 1, "th\r", "", 4),
    (1, 5, "oc", level_5_loss[2..], 12),
  )
  var app = new_run(u32(number), Level(level))
  rows = from_there(edit app, "{before}{after}")
  expect rows.size == count
  check_rows_win(edit app, before, rows)
}

test "\"From there\" starts from the search and the list as they were" {
  (number, typed, row) = each(
    (4, "y\rbi\rbu\r", "││ ✓ label      2  ←el  "),
    (7, "{in_camping}{esc}", "││ ✓ map        2  ap  "),
  )
  var app = new_run(u32(number))
  expect screen_after(edit app, "{typed}{give_up}\t").lines()[3].contains(row)
}

test "\"From there\" wins after any attempt" (number: u32, level: Level, is_frantic: Bool) {
  set_time_limit(120s)
  round = Round.new(number, level)
  var app = App.new(round)
  pressed = if is_frantic { frantic_keys(round) } else { clumsy_keys(round) }
  _ = type_into(edit app, terminal_bytes(pressed))
  if app.attempt.game.is_won() { return }

  rows = from_there(edit app, "")
  history = copy app.attempt.game.history
  safe = losing_key_at(app) else history.size
  check_rows_win(edit app, terminal_bytes(history[..safe]), rows)
}

test "a long row of \"From there\" keeps every key" {
  var app = new_run(1)
  rows = from_there(edit app, "{long_search_for_starch}{each("", "{hint}{hint}")}")
  expect rows.size == 1 and rows[0].typed.size > 20
  expect panel_lines(screen_after(edit app, ""), :right)
    == ["✓ starch     1  ←←←←←←←←←←←←←←←←←←←←", "                a"]
  check_rows_win(edit app, long_search_for_starch, rows)
}

test "\"From there\" clears a whole search with one Esc" {
  var app = new_run(10)
  lines = screen_after(edit app, "{long_search}{hint}{hint}{give_up}\t").lines()
  expect lines[3].contains("││ ✓ stake      2  Esc ta  ") and lines[4].contains("││ ✓ ")
}

test "the first row of \"From there\" is the hint that was given" (number: u32, level: Level) {
  set_time_limit(120s)
  var runs = stray_searches(number, level)
  for edit app in runs {
    shown = read_hint(screen_after(edit app, "{hint}{hint}"))
    if shown.contains("no win is left") { continue }

    first = from_there(edit app, "")[0]
    expect shown == "Hint: {first.name}: {write_keys("{first.typed}\r")}"
  }
}
