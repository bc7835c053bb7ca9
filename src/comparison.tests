// What the comparison shows, as a player sees it. "From there" has from_there.tests.
import random
import /test/codes { backspace, esc, give_up, restart }
import ./app { App }
import ./helpers/attempts {
  clumsy_keys, frantic_keys, in_camping, level_5_loss, losing_key_at, nearly_lost,
}
import ./helpers/reading { ShownRow, Side, letters_in, panel_lines, read_side, write_keys }
import ./helpers/samples { keys, small_game }
import ./helpers/typing { new_run, round_1_after, screen_after, terminal_bytes }
import ./round { Level, Round, top_level }
import ./routes { routes_to }
import ./wins { find_win }

test "the last fetch brings up the comparison, which counts erased letters and outlasts stray keys" {
  screen = round_1_after("q{backspace}{terminal_bytes(Round.new(1, 1).solution)}\rx")
  expect screen.contains(each("You: 11 presses", "Known solution: 10 presses", "1 press more"))
  expect screen.contains("thimble    3  q←s Tab m") and screen.contains("thimble    2  s Tab m")
}

test "giving up brings up the comparison too" {
  screen = round_1_after("ed\rq{give_up}")
  expect screen.contains(each("4 orders went unfilled", "✗ pins", "(nothing)  1  q", "s Tab m"))
  expect screen.contains("You    · · · 1 1 · ") and screen.contains("Known  1 · · 1 2 · ")
}

test "a win in fewer presses beats the known solution" {
  var app = new_run(6)
  screen = screen_after(edit app, "m\ry\rck\rpt\rap\r")
  expect screen.lines()[1].trim()
    == "All orders filled, and you beat the known solution by 1 press!"
  expect screen.contains(
    each("You: 8 presses", "Known solution: 9 presses", "Space next round (level 2)")
  )
}

test "the verdict says how the presses compare" {
  won = small_game("gpcsa", "g>p!^c!sa!")
  expect verdict(won, 4).text.contains("1 press more than")
  expect verdict(won, 5).text.contains("as few presses as")
  expect verdict(won, 7).text.contains("beat the known solution by 2 presses")
}

test "giving up early doesn't beat the known solution" {
  expect verdict(small_game("gpcsa", "c!"), 5).text
    == "2 orders went unfilled. A win was still left."
}

test "a practice attempt's comparison differs by just that word" {
  round = Round.new(3697, top_level)
  pressed = each(round.solution, keys(alphabet.repeat(3)).flat_map(key => [key, Key.back]))
  typed = "{terminal_bytes(pressed)}{give_up}"
  var app = App.new(round)
  first = screen_after(edit app, typed)
  second = screen_after(edit app, "{restart}{typed}")
  expect second.lines()[1].trim() == "Practice: {first.lines()[1].trim()}"
  expect second.lines()[0] == first.lines()[0] and second.lines()[2..] == first.lines()[2..]
}

fn made_to_fit(row: ShownRow, shortened: Str, room: Int?) -> ShownRow {
  is_too_long = room is some(columns) and write_keys(row.typed).char_count() > columns
  if is_too_long { ShownRow { ..row, typed: shortened, is_starred: true } } else { row }
}

// What that side should say of these keys. It leaves out the ones that are refused, and watches the
// shelves to see what's fetched. `losing_at` counts the accepted keys before the losing one. A row
// that needs more columns than `room` keeps just its letters and the losing key.
fn expected_side(start: Game, pressed: [Key], losing_at: Size? = none, room: Int? = none) -> Side {
  var side = Side { total: 0, rows: [], unfilled: [], by_letter: List.filled(26, 0) }
  blank = ShownRow { name: "(nothing)", presses: 0, typed: "" }
  var game = start, row = copy blank, shortened = ""
  for key in pressed {
    orders = game.room.open_orders()
    if orders.is_empty() { break }

    game.press(key) catch _ { continue }
    is_losing = losing_at == game.history.size - 1
    if is_losing { row.is_losing = true }
    if is_losing or key is not :fetch { row.typed += terminal_bytes([key]) }
    if is_losing or key is :letter(_) { shortened += terminal_bytes([key]) }
    if orders.first_where(at => game.room.items[at].status is :fetched) is some(at) {
      side.rows.push(
        made_to_fit(ShownRow { ..row, name: game.room.items[at].name }, shortened, room)
      )
      row = copy blank
      shortened = ""
    }

    if key is :letter(letter) {
      row.presses += 1
      side.total += 1
      side.by_letter[letter - 'a'] += 1
    }
  }

  if row.presses > 0 or row.is_losing { side.rows.push(made_to_fit(row, shortened, room)) }
  for item in game.room.items {
    if item.status is :ordered { side.unfilled.push(item.name) }
  }

  side
}

// Presses these keys, gives up if that's needed, and checks both sides against the model.
fn check_comparison(round: Round, pressed: [Key], columns: Int = 80) {
  var app = App.new(round)
  screen = screen_after(edit app, "{terminal_bytes(pressed)}{give_up}", (columns, 24))
  losing_at = losing_key_at(app)
  player = expected_side(round.start, pressed, losing_at, room: columns / 2 - 20)
  known = expected_side(round.start, round.solution)
  expect read_side(screen, :left) == player
  expect read_side(screen, :right) == known
  expect screen.contains("Presses {player.total} (known: {known.total})")
  expect screen.contains("(* shortened)") == player.rows.any(row => row.is_starred)
  expect screen.contains("quit") and not screen.contains("…")
}

// Gives up, copies the solution off the screen with Enter after each row, and plays it.
fn check_shown_solution(number: u32, level: Level) {
  var app = new_run(number, level)
  known = read_side(screen_after(edit app, give_up), :right)
  expect known == expected_side(app.standing.round.start, app.standing.round.solution)

  copied = known.rows.map(row => "{row.typed}\r").join("")
  screen = screen_after(edit app, "{restart}{copied}")
  expect screen.contains("All orders filled, in as few presses as the known solution!")
  expect screen.contains("A B C D E F G H I J K L M N O P Q R S T U V W X Y Z")
  expect read_side(screen, :left) == known and read_side(screen, :right) == known
}

test "the solution as it's shown, typed back in, wins the round" {
  check_shown_solution(u32(each(0..10)), Level(each(1..=top_level)))
}

test "the solution as it's shown wins any round" (number: u32, level: Level) {
  check_shown_solution(number, level)
}

test "the comparison has a clumsy player's keys and counts, by order and by letter" {
  round = Round.new(u32(each(0..10)), Level(each(1..=top_level)))
  check_comparison(round, clumsy_keys(round))
}

test "the comparison is right for any round" (number: u32, level: Level) {
  round = Round.new(number, level)
  check_comparison(round, clumsy_keys(round))
}

test "a long row still has every press" {
  (typed, presses) = each(
    ("q{backspace.repeat(25)}ed", "qed"),
    ("{esc}{esc}{esc}{esc}{esc}he", "he"),
    ("z{esc}x{esc}j{esc}s\tm", "zxjsm"),
    ("abcfgijklmnopqruvwxyz{esc}ed", "abcfgijklmnopqruvwxyzed"),
  )
  var app = new_run(1)
  shown = read_side(screen_after(edit app, "{typed}\r{give_up}"), :left)
  expect shown.rows.map(row => letters_in(row.typed)) == [presses]
}

test "a row keeps its free keys for as long as the window has room for them" {
  (columns, room) = each((80, 20), (81, 20), (120, 40))
  extra = each(0, 1)
  typed = "q{backspace.repeat(room + extra - 3)}ed"
  var app = new_run(1)
  screen = screen_after(edit app, "{typed}\r{give_up}", (columns, 24))
  is_starred = extra > 0
  expect read_side(screen, :left).rows == [
    ShownRow {
      name: "seeds",
      presses: 3,
      typed: if is_starred { "qed" } else { typed },
      is_starred,
    },
  ]
  expect screen.contains("You: 3 presses (* shortened)") == is_starred
}

test "whatever is pressed, each press is shown beside its order" (
  number: u32,
  level: Level,
  more_columns: u8,
) {
  set_time_limit(120s)
  round = Round.new(number, level)
  check_comparison(round, frantic_keys(round), 80 + more_columns % 16)
}

test "the longest comparison fits on 80 by 24" {
  var app = new_run(1, top_level)
  screen = screen_after(edit app, "q{give_up}")
  expect screen.contains("Known  ") and screen.contains("quit") and not screen.contains("…")
}

test "there's room for a whole keyboard's presses, above the longest list of orders" {
  // The last has 42 presses, which is more than two rows hold.
  round = Round.new(u32(each(0, 1, 3697)), top_level)
  check_comparison(round, keys(alphabet.repeat(3)).flat_map(key => [key, Key.back]))
}

// The names in the player's rows that begin with "!".
fn losing_rows(screen: Str) -> List<Text> {
  read_side(screen, :left).rows.filter(row => row.is_losing).map(row => row.name)
}

test "the comparison tells the losing key, and marks its row" {
  (number, level, typed, told, name) = each(
    (4, 1, "y\rbi\rbu\r", "2 orders went unfilled. Lost at Enter, with 5 presses spent.", "bucket"),
    (
      7,
      1,
      "{in_camping}{esc}",
      "3 orders went unfilled. Lost at Esc, with 4 presses spent.",
      "(nothing)",
    ),
    (5, 1, "es\rta\rbl\rnd\r", "1 order went unfilled. Lost at E, with 1 press spent.", "matches"),
    (1, 5, level_5_loss, "3 orders went unfilled. Lost at Enter, with 2 presses spent.", "socket"),
  )
  var app = new_run(u32(number), Level(level))
  screen = screen_after(edit app, "{typed}{give_up}")
  expect screen.lines()[1].trim() == told and losing_rows(screen) == [name]
}

test "a losing key after the last fetch has a row, even with no presses" {
  var app = new_run(7)
  expect screen_after(edit app, "{in_camping}{esc}{give_up}").contains("│ ! (nothing)  0  Esc ")
}

test "Backspace and Tab can be losing keys too" {
  (typed, told) = each(
    (backspace, "Lost at Backspace, with 7 presses spent."),
    ("\t", "Lost at Tab, with 7 presses spent."),
  )
  var app = new_run(3)
  expect screen_after(edit app, "{nearly_lost}{typed}{give_up}").contains(told)
}

test "a starred row keeps the losing key in its place, and no other free key" {
  (typed, told, row) = each(
    ("{esc}q{esc}z{esc}x{esc}", "Esc, with 4", "! (nothing)  3* Esc qzx"),
    ("{esc}q{esc}z{esc}x{esc}el\r", "Esc, with 4", "! label      5* Esc qzxel"),
    ("f\tq{esc}z{esc}x{esc}", "Tab, with 5", "! (nothing)  4* f Tab qzx"),
    ("a{backspace}q{esc}z{esc}x{esc}j{esc}", "Backspace, with 5", "! (nothing)  5* a←qzxj"),
    ("p{esc}q{esc}z{esc}x{esc}", "P, with 5", "! (nothing)  4* pqzx"),
  )
  var app = new_run(7)
  screen = screen_after(edit app, "{in_camping}{typed}{give_up}")
  expect screen.contains("Lost at {told} presses spent.")
  expect panel_lines(screen, :left)[..3] == ["✓ backpack   2  a Tab b", "✓ compass    2  mp", row]
  expect screen.contains("(* shortened)")
}

test "a wider window has room for the free keys around the losing one" {
  var app = new_run(7)
  screen = screen_after(edit app, "{in_camping}{esc}q{esc}z{esc}x{esc}{give_up}", (100, 24))
  expect panel_lines(screen, :left)[2] == "! (nothing)  3  Esc q Esc z Esc x Esc"
  expect screen.contains("╭ You: 7 presses ─") and not screen.contains("*")
}

test "the Enter that ends a row is shown if it's the losing key" {
  var app = new_run(14)
  screen = screen_after(edit app, "tc\r{give_up}")
  expect screen.contains("Lost at Enter, with 2 presses spent.") and not screen.contains("*")
  expect panel_lines(screen, :left)[0] == "! pitchfork  2  tc Enter"
  expect screen_after(edit app, "\t").lines()[3].contains("││ ✓ stake      1  ←a  ")
}

test "a losing Enter counts toward a row's length, and its name is never split" {
  (wasted, row, next) = each(
    (backspace.repeat(12), "! pitchfork  2  ←←←←←←←←←←←←tc Enter", "✗ stove"),
    (backspace.repeat(13), "! pitchfork  2* tc Enter", "✗ stove"),
    ("bgijlmnquvwx{esc}", "! pitchfork 14* bgijlmnquvwxtc Enter", "✗ stove"),
    ("bgijlmnquvwxy{esc}", "! pitchfork 15* bgijlmnquvwxytc", "                Enter"),
  )
  var app = new_run(14)
  expect panel_lines(screen_after(edit app, "{wasted}tc\r{give_up}"), :left)[..2] == [row, next]
}

// Keys that leave a win until `last` is pressed, if any turn up. They follow the known solution,
// waste some letters that it doesn't need, and set out for any order.
fn keys_that_lose(edit rng: random.Rng, round: Round, last: Key) -> List<Key>? {
  unneeded = keys(alphabet).filter(key => not round.solution.has(key))
  for _ in 0..100 {
    var game = copy round.start
    game.press_all(round.solution[..rng.below(round.solution.size)])
    for key in rng.sample(unneeded, rng.below(26)) { game.press_all([key, Key.erase]) }

    routes = game.room.open_orders().flat_map(order => routes_to(game, order))
    route = rng.choice(routes) else panic("the known solution is stuck")
    game.press_all(route[..rng.below(route.size)])

    var next = copy game
    next.press(last) catch _ { continue }
    if find_win(next) is none and find_win(game) is not none { return next.history }
  }

  none
}

// Whether the round could be lost at this key. If so, the player types on for a while.
fn check_loss_at(round: Round, last: Key, columns: Int) -> Bool {
  var rng = random.new(round.number)
  lost = keys_that_lose(edit rng, round, last) else return false
  strays = keys("{alphabet}<<<<<<!!>>^^^^")
  check_comparison(round, lost + rng.sample(strays, rng.below(strays.size)), columns)
  true
}

test "each kind of losing key is shown in its place, however long its row is" {
  last = keys("e<!>^")[each(0..5)]
  level = Level(each(1, top_level))
  were_lost = List.filled_by(8, number => check_loss_at(Round.new(u32(number), level), last, 80))
  expect were_lost.has(true)
}

test "the losing key is shown in its place in any round" (
  number: u32,
  level: Level,
  more_columns: u8,
) {
  set_time_limit(120s)
  round = Round.new(number, level)
  for last in keys("<!>^") { _ = check_loss_at(round, last, 80 + more_columns % 16) }
}

test "no row is marked if a win was still left" {
  var app = new_run(1)
  screen = screen_after(edit app, "th\r{give_up}")
  expect screen.lines()[1].trim() == "4 orders went unfilled. A win was still left."
  expect not screen.contains("!")
}
