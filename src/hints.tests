// Hints, as a player sees them.
import random
import /test/codes { backspace, esc, give_up, hint, restart, up_arrow }
import ./app { App }
import ./helpers/attempts {
  first_win, in_camping, long_search, long_search_for_starch, nearly_lost, stray_searches,
}
import ./helpers/reading { read_hint, read_keys, write_keys }
import ./helpers/samples { keys }
import ./helpers/typing { new_run, screen_after, terminal_bytes, type_into }
import ./keyboard { alphabet }
import ./round { Level, top_level }
import ./routes { routes_to }
import ./wins { find_win }

fn hint_after(edit app: App, typed: Str) -> Text { read_hint(screen_after(edit app, typed)) }

test "a hint names an order and then its keys, and costs the level but no press" {
  var app = new_run(3)
  expect not screen_after(edit app, nearly_lost).contains("Hint")
  before = copy app.attempt.game
  expect hint_after(edit app, hint) == "Hint: fetch the lantern next."
    and app.attempt.game == before
  expect screen_after(edit app, "").contains(each("Stockroom (Hinted)", "Presses 7 ", ": r█"))
  expect hint_after(edit app, hint) == "Hint: lantern: n Enter"
  expect hint_after(edit app, hint) == "Hint: lantern: n Enter" and app.attempt.game == before
  expect hint_after(edit app, "n") == "Hint: lantern: Enter"
  expect hint_after(edit app, "\r") == ""

  comparison = screen_after(edit app, "d\tch\r")
  expect comparison.contains("Hinted: All orders") and comparison.contains("next round (level 1)")
  next = screen_after(edit app, " ")
  expect next.contains("Level 1/5   Round 4 ") and not next.contains("Hinted")
}

test "a hint that no win is left shows beside the stuck notice, and outlasts starting again" {
  var app = new_run(3)
  expect hint_after(edit app, "{nearly_lost}c\r{hint}{each("", hint)}")
    == "Hint: no win is left. Lost at C, with 8 presses spent."
  expect screen_after(edit app, "").contains("No order can be reached now.")
  expect hint_after(edit app, restart) == "" and screen_after(edit app, "").contains("Hinted")

  comparison = screen_after(edit app, "rn\rs\tp\ro\ru\tch\rl\r")
  expect comparison.contains("Hinted: All orders") and comparison.contains("next round (level 1)")
}

test "a hint can tell that a round is lost long before it's stuck" {
  var app = new_run(5)
  expect hint_after(edit app, "e{hint}") == "Hint: no win is left. Lost at E, with 1 press spent."
  expect not screen_after(edit app, "").contains("No order can be reached")
  expect hint_after(edit app, "s") == ""
  expect screen_after(edit app, "\rta\rbl\rnd\r{give_up}")
    .contains("Hinted: 1 order went unfilled. Lost at E, with 1 press spent.")
}

test "refused keys, arrows and the help leave a hint, and its row hides no message" {
  (typed, message) = each(
    ("r", "The R key is worn out."),
    ("\r", "More than one item matches."),
    (up_arrow, "The arrow keys died"),
    ("?n{hint} ", "Tab opens LAUNDRY."),
  )
  var app = new_run(3)
  shown = hint_after(edit app, "{nearly_lost}{hint}{each("", hint)}")
  expect hint_after(edit app, typed) == shown and screen_after(edit app, "").contains(message)
}

test "any other key that the game accepts clears a hint" {
  var app = new_run(3)
  _ = type_into(edit app, "{nearly_lost}{hint}{each("", hint)}")
  expect hint_after(edit app, each("z", backspace, "\t", esc, restart)) == ""
}

test "a hint that shows no keys doesn't tell when the right one is typed" {
  var app = new_run(3)
  expect hint_after(edit app, "{nearly_lost}{hint}n") == ""
}

test "a hint clears a whole search with one Esc" {
  var app = new_run(10)
  expect hint_after(edit app, "{long_search}{hint}{hint}") == "Hint: stake: Esc ta Enter"
  expect hint_after(edit app, esc) == "Hint: stake: ta Enter"
}

test "Backspaces stay for one letter, for part of a search and in a department" {
  (number, typed, shown) = each(
    (10, "qz", "Hint: mower: Esc mo Enter"),
    (10, "q", "Hint: mower: ←mo Enter"),
    (10, "tqz", "Hint: stake: ←←a Enter"),
    (7, "{in_camping}qz", "Hint: map: ←←ap Enter"),
  )
  var app = new_run(u32(number))
  expect hint_after(edit app, "{typed}{hint}{hint}") == shown
}

test "a hint keeps a search's first letter, even where Esc would win in fewer keys" {
  var app = new_run(1)
  expect hint_after(edit app, "{long_search_for_starch}{hint}{hint}")
    == "Hint: starch: {"←".repeat(20)}a Enter"
  expect screen_after(edit app, "{esc}ta\r").contains("All orders filled")
}

// Asks twice for each order, and types the keys that are shown, one at a time.
fn follow_hints(edit app: App) {
  for _ in copy app.attempt.game.room.open_orders() {
    name = hint_after(edit app, hint).trim_prefix("Hint: fetch the ").trim_suffix(" next.")
    prefix = "Hint: {name}: "
    var shown = hint_after(edit app, hint)
    while shown != "" {
      rest = shown.strip_prefix(prefix) else panic("{shown} isn't about the {name}")
      to_type = read_keys(rest)
      shown = hint_after(edit app, to_type[..1])
      expect read_keys(shown.trim_prefix(prefix)) == to_type[1..]
    }

    expect app.attempt.notice == :fetched(name)
  }

  expect app.attempt.game.is_won()
}

fn leaves_a_win(start: Game, route: [Key]) -> Bool {
  var game = copy start
  game.press_all(route)
  find_win(game) is not none
}

// The first of the routes with the fewest keys that leaves a win. If its Backspaces would empty a
// search of two or more letters in the list of everything, one Esc takes their place.
fn expected_hint(game: Game) -> Fetch? {
  orders = game.room.open_orders()
  routes = orders.flat_map(order => routes_to(game, order).map(route => (order, route)))
  shortest_first = routes.sorted_by(((_, route)) => route.size)
  (order, route) = try shortest_first.first_where(((_, route)) => leaves_a_win(game, route))
  erased = route.count(key => key is :erase)
  if game.listing is :everything and erased >= 2 and erased == game.search.size {
    Fetch { order, keys: [Key.back] + route.filter(key => key is not :erase) }
  } else {
    Fetch { order, keys: route }
  }
}

test "one Esc stands for the Backspaces just where it should" (number: u32, level: Level) {
  set_time_limit(120s)
  var runs = stray_searches(number, level)
  for edit app in runs {
    expected = expected_hint(app.attempt.game) else continue
    name = app.attempt.game.room.items[expected.order].name
    expect hint_after(edit app, "{hint}{hint}")
      == "Hint: {name}: {write_keys(terminal_bytes(expected.keys))}"
  }
}

test "hints in practice don't take back a level, and Ctrl-T does nothing in the comparison" {
  var app = new_run(1)
  won = screen_after(edit app, first_win)
  expect screen_after(edit app, "\t{hint}") == won
  expect not screen_after(edit app, restart).contains("Hint")
  follow_hints(edit app)

  comparison = screen_after(edit app, "")
  expect comparison.contains("Practice: All orders") and not comparison.contains("Hinted")
  expect comparison.contains("next round (level 2)")
}

test "Ctrl-T does nothing in the help, or in a window that's too small" {
  var app = new_run(1)
  _ = type_into(edit app, hint, (79, 24))
  expect not screen_after(edit app, "?{hint} ").contains("Hint")
}

test "following the hints wins from wherever a win is left" (number: u32, level: Level) {
  set_time_limit(120s)
  var app = new_run(number, level), rng = random.new(number)
  solution = copy app.standing.round.solution
  strays = keys("{alphabet}<>^")
  pressed = solution[..rng.below(solution.size)] + rng.sample(strays, rng.below(4))
  _ = type_into(edit app, terminal_bytes(pressed))

  var asker = copy app
  if hint_after(edit asker, hint).contains("no win is left") {
    history = copy app.attempt.game.history
    :lost(losing) = asker.attempt.hint else panic("it has no losing key")
    _ = type_into(edit app, "{restart}{terminal_bytes(history[..losing.at])}")
  }

  follow_hints(edit app)
}
