// The next level and practice, and then going back, as a player sees them.
import /test/codes { give_up, go_back, hint, restart, right_arrow }
import ./helpers/attempts { first_win, nearly_lost, second_win }
import ./helpers/typing { new_run, screen_after, terminal_bytes, type_into }
import ./keyboard { alphabet }
import ./round { Level }

fn check_promise(edit app: App, level: Int) {
  bottom_row = screen_after(edit app, "").lines()[23]
  tab = if app.attempt.game.is_won() { "" } else { "Tab from there  " }
  expect bottom_row.trim()
    == "Space next round (level {level})  {tab}^R play this one again  ^Q quit"
}

fn check_space_gives(edit app: App, number: Int, level: Int) {
  check_promise(edit app, level)
  screen = screen_after(edit app, " ")
  expect screen.contains("Level {level}/5   Round {number} ")
  expect not screen.contains("Practice") and not screen.contains("Hint")
}

test "a win goes up a level" {
  var app = new_run(1)
  expect not screen_after(edit app, first_win).contains("Practice")
  check_space_gives(edit app, number: 2, level: 2)
}

test "each win goes up a level until the top, and a loss doesn't" {
  var app = new_run(u32.max_value())
  _ = type_into(edit app, "{give_up} ")
  expect app.standing.round.level == 1
    and app.standing.round.number == 0
    and app.attempt.screen is :board
  for level in [2, 3, 4, 5, 5] {
    _ = type_into(edit app, "{terminal_bytes(app.standing.round.solution)} ")
    expect app.standing.round.level == level and app.attempt.game == app.standing.round.start
  }
}

test "a level that was won is kept after a replay is given up" {
  var app = new_run(1)
  expect screen_after(edit app, first_win + restart).contains("Practice")
  expect screen_after(edit app, give_up).contains(each("You: 0 presses", "Practice"))
  check_space_gives(edit app, number: 2, level: 2)
}

test "copying the solution wins no level" {
  var app = new_run(1)
  expect screen_after(edit app, give_up + restart + first_win)
    .contains(each("You: 10 presses", "Practice"))
  check_space_gives(edit app, number: 2, level: 1)
}

test "starting again from the stockroom doesn't end an attempt" {
  var app = new_run(1)
  expect not screen_after(edit app, "th\r{restart}").contains("Practice")
  _ = type_into(edit app, first_win)
  check_space_gives(edit app, number: 2, level: 2)
}

test "practice outlasts the help and starting again, but not the round" {
  var app = new_run(1)
  expect screen_after(edit app, "{give_up}{restart}? {restart}").contains("Practice")
  _ = type_into(edit app, first_win)
  check_space_gives(edit app, number: 2, level: 1)
  _ = type_into(edit app, second_win)
  check_space_gives(edit app, number: 3, level: 2)
}

test "a win counts for its own round alone" {
  var app = new_run(1)
  _ = type_into(edit app, "{first_win} {give_up}")
  check_space_gives(edit app, number: 3, level: 2)
}

test "practice fits on 80 by 24 in the round with the longest number" {
  var app = new_run(4294967295, 5)
  expect screen_after(edit app, give_up + restart)
    .contains(each("Practice", "Round 4294967295 ", "Presses 0 (known: 25)"))

  // With two digits in both counts, the title bar is as full as it gets.
  for typed in [alphabet, give_up] {
    screen = screen_after(edit app, typed)
    expect screen.contains("Round 4294967295 ") and screen.contains("Presses 26 (known: 25)")
    expect screen.contains("Practice") and screen.contains("quit") and not screen.contains("…")
  }

  check_space_gives(edit app, number: 0, level: 5)
}

// What a player may do before starting again, without ending an attempt.
type Dither = nearly_win | read_help | press_arrow | take_hint
type Dithers = List<Dither> where it.size <= 2

data PlannedAttempt { dithers: Dithers, is_win: Bool }
type PlannedAttempts = List<PlannedAttempt> where 1 <= it.size <= 4
type Rounds = List<PlannedAttempts> where 1 <= it.size <= 3

// Plays from the stockroom to the comparison.
fn play(edit app: App, attempt: PlannedAttempt, is_practice: Bool) {
  solution = terminal_bytes(app.standing.round.solution)
  for dither in attempt.dithers {
    typed = match dither {
      :nearly_win => solution.trim_suffix("\r")
      :read_help => "? "
      :press_arrow => right_arrow
      :take_hint => hint
    }

    expect screen_after(edit app, typed).contains("Practice") == is_practice
    expect screen_after(edit app, restart).contains("Practice") == is_practice
  }

  comparison = screen_after(edit app, if attempt.is_win { solution } else { give_up })
  expect comparison.contains(if attempt.is_win { "All orders filled" } else { "went unfilled" })
  expect comparison.contains("Hinted") == (not is_practice and attempt.dithers.has(:take_hint))
  expect comparison.contains("Practice") == is_practice and not comparison.contains("…")
}

test "the first attempt to end decides the next level, whatever follows it" (
  first_number: u32,
  first_level: Level,
  rounds: Rounds,
) {
  set_time_limit(120s)
  var app = new_run(first_number, first_level)
  var number = first_number, level: Int = first_level
  for attempts in rounds {
    if attempts[0].is_win and not attempts[0].dithers.has(:take_hint) and level < 5 { level += 1 }
    for at, attempt in attempts {
      if at > 0 { expect screen_after(edit app, restart).contains("Practice") }
      play(edit app, attempt, is_practice: at > 0)
      check_promise(edit app, level)
    }

    number +%= 1
    check_space_gives(edit app, number, level)
  }
}

test "Ctrl-P opens the round before, at the level at which it was played" {
  var app = new_run(1)
  expect screen_after(edit app, "{first_win} ").contains("Level 2/5   Round 2 ")
  screen = screen_after(edit app, go_back)
  expect screen.contains("Level 1/5   Round 1 ") and screen.contains("Presses 0 (known: 10)")
  expect ["seeds", "sheets", "starch", "pins", "thimble"].all(
    name => screen.contains("│ ▸ {name} ")
  )
  expect screen.contains("5 to fill") and screen.contains("E ●●● ")
  expect screen_after(edit app, "th\r").contains("Fetched the thimble.")
}

test "Ctrl-P goes back as far as the round that the run began with" {
  var app = new_run(3, 4)
  expect screen_after(edit app, "{give_up} {give_up} ").contains("Level 4/5   Round 5 ")
  expect screen_after(edit app, go_back).contains("Level 4/5   Round 4 ")
  screen = screen_after(edit app, go_back)
  expect screen.contains("Level 4/5   Round 3 ") and screen_after(edit app, go_back) == screen
}

test "Ctrl-P drops the attempt, and leaves no search, hint or message" {
  var app = new_run(6)
  left = screen_after(edit app, "{give_up} a\tb\rm")
  expect left.contains("Round 7 ")
    and left.contains("Search CAMPING")
    and left.contains("Presses 3 ")
  screen = screen_after(edit app, each("", hint, right_arrow) + go_back)
  expect screen.contains("Round 6 ") and screen.contains("Presses 0 (known: 9)")
  expect screen.contains("5 to fill") and screen.contains("Search everything: █")
  expect not screen.contains("Hint") and screen.contains("Type any part of a name.")
}

test "Ctrl-P does nothing at all in the run's first round" {
  var app = new_run(3)
  screen = screen_after(edit app, nearly_lost)
  expect screen.contains("Presses 7 ") and screen.contains("Search everything: r█")
  _ = type_into(edit app, each("", hint, right_arrow, give_up, "{give_up}\t"))
  before = copy app
  _ = type_into(edit app, go_back)
  expect app == before
}

test "Ctrl-P works on the comparison, and goes from round 0 to the last number" {
  var app = new_run(4294967295)
  expect screen_after(edit app, "{give_up} ").contains("Round 0 ")
  expect screen_after(edit app, give_up).contains("went unfilled")
  expect screen_after(edit app, go_back)
    .contains(each("Level 1/5   Round 4294967295 ", "5 to fill"))
}

test "Ctrl-P does nothing in a window that's too small" {
  var app = new_run(1)
  _ = type_into(edit app, "{give_up} ")
  _ = type_into(edit app, go_back, (79, 24))
  expect app.standing.round.number == 2
}

test "a round that's gone back to is practice, which neither wins a level nor loses one" {
  (first, second, level) = each((give_up, first_win, 1), (first_win, give_up, 2))
  var app = new_run(1)
  expect screen_after(edit app, "{first} {go_back}").contains("Stockroom (Practice)")
  expect screen_after(edit app, second).contains("Practice: ")
  check_space_gives(edit app, number: 2, level)
}

test "a round that was left by Ctrl-P opens at its start, and can still win a level" {
  var app = new_run(1)
  start = screen_after(edit app, "{give_up} ")
  expect screen_after(edit app, "ten\rh{go_back}{give_up} ") == start
  _ = type_into(edit app, second_win)
  check_space_gives(edit app, number: 3, level: 2)
}

test "going back and on again forgets neither a hint nor a solution that was shown" {
  (typed, mark, level) =
    each((hint, "Hinted", 1), (give_up, "Practice", 1), (second_win, "Practice", 2))
  var app = new_run(1)
  screen = screen_after(edit app, "{give_up} {typed}{go_back}{give_up} ")
  expect screen.contains("Round 2 ") and screen.contains("Stockroom ({mark})")
  expect screen_after(edit app, second_win).contains("All orders filled")
  check_space_gives(edit app, number: 3, level)
}

// Moves that drop an attempt, end one, or lead to another round.
type Move = solve | resign | type_letter | take_hint | start_again | space | back | resign_and_space
type Moves = List<Move> where it.size <= 30

// What a player could note down about a round. `verdict` is the next level, once that's decided.
data Memory { round: Round, had_hint: Bool = false, verdict: Int? = none }

// A plain model of a run, from the words of README.md.
data Diary {
  rounds: List<Memory>,
  at: Size = 0,
  has_ended: Bool = false,
  is_practice: Bool = false,
}

fn Diary.open(edit self, at: Size) {
  @at = at
  @has_ended = false
  @is_practice = @rounds[at].verdict is not none
}

fn Diary.end_attempt(edit self, is_win: Bool) {
  @has_ended = true
  edit memory = @rounds[@at]
  goes_up = is_win and not memory.had_hint and memory.round.level < 5
  if memory.verdict is none { memory.verdict = memory.round.level + Int(goes_up) }
}

// Returns what a terminal sends for the move.
fn Diary.make(edit self, move: Move) -> Text {
  memory = @rounds[@at]
  match move {
    :solve => {
      @open(@at)
      @end_attempt(is_win: true)
      restart + terminal_bytes(memory.round.solution)
    }
    :resign => {
      @end_attempt(is_win: false)
      give_up
    }
    :type_letter => "e"
    :take_hint => {
      if not @has_ended { @rounds[@at].had_hint = true }
      hint
    }
    :start_again => {
      @open(@at)
      restart
    }
    :space => {
      if @has_ended and memory.verdict is some(level) {
        if @at == @rounds.size - 1 {
          @rounds.push(Memory { round: Round.new(memory.round.number +% 1, Level(level)) })
        }

        @open(@at + 1)
      }

      " "
    }
    :back => {
      if @at > 0 { @open(@at - 1) }
      go_back
    }
    :resign_and_space => @make(:resign) + @make(:space)
  }
}

fn check_run(first: Round, moves: [Move]) {
  var app = App.new(first), diary = Diary { rounds: [Memory { round: first }] }
  for move in moves {
    was_at = diary.at
    screen = screen_after(edit app, diary.make(move))
    memory = diary.rounds[diary.at]
    expect app.standing.round.value == memory.round
    expect screen.contains("Level {memory.round.level}/5   Round {memory.round.number} ")
    expect screen.contains("Known solution") == diary.has_ended
    expect screen.contains("Practice") == diary.is_practice
    expect screen.contains("Hinted") == (memory.had_hint and not diary.is_practice)
    if diary.at != was_at {
      expect app.attempt.game == memory.round.start and not screen.contains("Hint:")
    }

    if diary.has_ended and memory.verdict is some(level) { check_promise(edit app, level) }
  }
}

test "a run that goes back and on matches a plain model" (number: u32, level: Level, moves: Moves) {
  set_time_limit(120s)
  check_run(Round.new(number, level), moves)
}

test "several rounds keep their own levels and marks, there and back again" {
  there: List<Move> = [:solve, :space, :resign_and_space, :solve, :space, :take_hint]
  back = List.filled(4, Move.back)
  again = List.filled(4, [Move.solve, Move.space]).flat_map(pair => copy pair[..])
  check_run(Round.new(4294967294, 1), there + back + again + back + again)
}
