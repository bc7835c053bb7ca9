// What each of the terminal's keys does on each screen, windows that are too small, and the help.
import random
import /test/codes {
  backspace, ctrl_a, ctrl_h, esc, give_up, go_back, hint, left_arrow, paste_end, paste_start,
  restart, right_arrow, up_arrow,
}
import ./catalog { deal_stockroom }
import ./game { Game }
import ./helpers/reading { read_hint }
import ./helpers/typing { new_run, round_1_after, screen_after, terminal_bytes, type_into }
import ./keyboard { Keyboard, alphabet, spell }
import ./round { Round }

test "Enter fetches, Tab opens and Esc goes back" {
  fetched = round_1_after(each("s\tm\r", "S\tM\r"))
  expect fetched.contains(
    each("✓ thimble", "4 to fill", "Fetched the thimble.", "Search SEWING: █")
  )
  expect round_1_after("s\tm{esc}e").contains("Search everything: e█")
}

test "Backspace takes the letter off the search, and leaves its key worn" {
  erased = round_1_after(each("ed{backspace}", "ed{ctrl_h}"))
  expect erased.contains(each(": e█", "E ●●○", "D ●○", "Presses 2 "))
}

test "each letter, small or capital, wears its own key" {
  at = each(0..26)
  letters = each(alphabet, alphabet.upper_ascii())
  var app = new_run(1)
  _ = type_into(edit app, letters[at..=at])
  expect app.attempt.game.history == [Key.letter(Letter('a' + at))]
}

test "arrows, digits, other alphabets and pastes don't reach the search" {
  var app = new_run(1)
  _ = type_into(edit app, "{up_arrow}{left_arrow}7 -éš{ctrl_a}{paste_start}seeds\r{paste_end}")
  expect app.attempt.game == app.standing.round.start
}

test "Ctrl-R puts back the orders along with the presses" {
  expect round_1_after("ed\rs\t{restart}") == round_1_after("")
}

test "a window that's too small spends no presses" {
  var app = new_run(1)
  expect screen_after(edit app, "e", each((79, 24), (80, 23))).contains("at least 80 by 24")
  expect app.attempt.game.presses() == 0
}

test "a screen of any size can be drawn" (columns: u8, rows: u8) {
  var app = new_run(1)
  _ = type_into(edit app, "e", (Int(columns), Int(rows)))
}

type Action = game(Key) | solve | arrow | question_mark | space | hint | restart | give_up | go_back
type Actions = List<Action> where it.size <= 30

// What README.md says that a key does on each screen. Returns what a terminal sends for it.
fn act(edit app: App, action: Action) -> Text {
  screen = app.attempt.screen
  match action {
    :game(key) => {
      if screen is :board { app.press(key) }
      if screen is :comparison(_) and key is :open { app.swap_panel() }
      if screen is :help and key is :fetch | :back { app.close_help() }
      terminal_bytes([key])
    }
    :solve => {
      var typed = ""
      for key in copy app.standing.round.solution { typed += act(edit app, :game(key)) }
      typed
    }
    :arrow => {
      if screen is :board { app.press_arrow() }
      right_arrow
    }
    :question_mark => {
      if screen is :help { app.close_help() } else { app.open_help() }
      "?"
    }
    :space => {
      if screen is :comparison(_) { app.next_round() } else { app.close_help() }
      " "
    }
    :hint => {
      if screen is :board { app.ask_for_hint() }
      hint
    }
    :restart => {
      if screen is not :help { app.restart() }
      restart
    }
    :give_up => {
      if screen is :board { app.give_up() }
      give_up
    }
    :go_back => {
      if screen is not :help { app.go_back() }
      go_back
    }
  }
}

test "in a burst of keys, each acts once, on the screen that the one before it left" (
  actions: Actions,
) {
  var app = new_run(1), expected = copy app, typed = ""
  for action in actions { typed += act(edit expected, action) }

  _ = type_into(edit app, typed)
  expect app == expected
}

test "reading the help costs nothing, and leaves the round as it was" {
  help = round_1_after("?")
  expect help.contains("Every round can be won.") and not help.contains("…")
  expect round_1_after("s\tp?abc{each(" ", "?", "\r", esc)}") == round_1_after("s\tp")
}

test "the help says which win goes up a level" {
  expect round_1_after("?").contains("Only a win before you've seen the solution goes up a level.")
}

test "the help and the bottom row list Ctrl-T, and the help says what it costs" {
  var app = new_run(u32.max_value(), top_level)
  expect screen_after(edit app, "{hint}{hint}").lines()[23].trim()
    == "Enter fetch Tab open Esc back ^T hint ^R restart ^G give up ^Q quit ? help"
  expect read_hint(screen_after(edit app, "")).ends_with(" Enter")
  expect screen_after(edit app, "?").contains(each("Ctrl-T ", "doesn't go up a level."))
}

test "the whole help fits and lists Ctrl-P, which does nothing there" {
  help = round_1_after("{give_up} ?")
  expect (story.lines() + tips.lines()).all(line => help.contains(line))
  expect controls.all(((key, action)) => help.contains(key.pad_end(12) + action))
  expect help.contains(each("Ctrl-P ", "╰──", "Space to the stockroom")) and not help.contains("…")
  expect round_1_after("{give_up} ?{go_back}") == help
  expect round_1_after("{give_up} ?{go_back} ").contains(each("Round 2 ", "5 to fill"))
}

// The search that the help quotes for a key, and the name that it says that search finds.
fn help_example(key: Str) -> (Text, Text) {
  help = round_1_after("?")
  line = help.lines().first_where(line => line.contains("  {key}  ")) else panic("there's no {key}")
  [_, search, rest] = line.split('"').list() else panic("{key} has no example")
  name = rest.cut('.').0.words().last() else panic("{key}'s example finds nothing")
  (search, name.lower_ascii())
}

test "the help's example of a search finds its item" {
  (search, name) = help_example("A to Z")
  var app = new_run(4, top_level)
  expect screen_after(edit app, "").contains(" {name} ")
  expect screen_after(edit app, search).contains("1 match.")
}

// No round has fewer presses than this game, or more names to get in the way.
fn hardest_game_after(search: Str) -> Game {
  var rng = random.new(0), room = deal_stockroom(edit rng, 100, 100)
  for edit item in room.items { item.status = :ordered }

  var game = Game.new(room, Keyboard.new(1))
  game.press_all(spell(search))
  game
}

test "the help's examples work at the start of any round that has their names" {
  (search, item) = help_example("A to Z")
  expect hardest_game_after(search).order_in_reach() == item

  (opener, department) = help_example("Tab")
  expect hardest_game_after(opener).department_to_open() == department
}
