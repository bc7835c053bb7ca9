import random
import ./helpers/samples { keys, small_game }
import ./keyboard { Keyboard, Letter, alphabet }
import ./round { Level, Round, top_level }

fn keys_to_win(game: Game) -> List<Key>? { (try find_win(game)).flat_map(fetch => copy fetch.keys) }

test "a win may have to take its orders in one sequence" {
  expect keys_to_win(small_game("gpcsa")) == keys("c!sa!g>p!")
  expect keys_to_win(small_game("gpcs")) is none
}

test "letters that are in the search can still be used, but only by the first fetch" {
  expect keys_to_win(small_game("gpcsa", "g")) == keys(">p!^c!sa!")
  expect keys_to_win(small_game("gpcsaz", "cz")) == keys("<!sa!g>p!")
  expect keys_to_win(small_game("gpcsa", each("g<", "sa", "c^"))) is none
}

test "a game that's won needs no more keys" {
  expect find_win(small_game("gpcsa", "g>p!^c!sa!")) == List<Fetch>()
}

// Tries every key, and uses nothing of the solver or of routes.stet. It doesn't type on once no
// order or department has the search, or go where it has been with as much in every key.
fn can_win(start: Game) -> Bool {
  all_keys = keys("!>^<{alphabet}")
  orders = start.room.open_orders().map(at => start.room.items[at].name)
  names = (start.room.departments + orders).join(" ")
  var waiting = Deque<Game>(), seen = Map<Text, List<Keyboard>>()
  waiting.push_back(start)
  while waiting.pop_front() is some(game) {
    if game.is_won() { return true }

    for key in all_keys {
      if key is :letter(letter) {
        is_in_a_name = names.bytes.contains(copy game.search + [letter])
        if game.keyboard.left(letter) == 0 or not is_in_a_name { continue }
      }

      var next = game
      next.press(key) catch _ { continue }
      place = "{next.room.open_orders()} {next.listing} {next.search.utf8_lossy()}"
      edit earlier = seen.get_or_insert(place, [])
      if not earlier.any(worn => every at, left in worn.presses {
        left >= next.keyboard.presses[at]
      }) {
        earlier.push(next.keyboard)
        waiting.push_back(next)
      }
    }
  }

  false
}

expect can_win(small_game("gpcsa", "g")) and not can_win(small_game("gpcsa", "g<"))

// Whether a win was found. If so, each of its fetches has to fill its order, and none may be left.
fn check_win(start: Game) -> Bool {
  win = find_win(start) else return false
  var game = start
  for at, fetch in win {
    expect find_win(game) == win[at..] and game.room.items[fetch.order].status is :ordered
    game.press_all(fetch.keys)
    expect game.room.items[fetch.order].status is :fetched
  }

  expect game.is_won()
  true
}

// Leaves out each choice of the first fetch's keys, short of its Enter.
fn check_no_key_is_spare(game: Game) {
  first = find_win(game)?.first() else return
  for kept in 0..(1 << (first.keys.size - 1)) - 1 {
    var next = copy game, fewer = List<Key>()
    for at, key in first.keys {
      if key is :fetch or (kept >> at) & 1 == 1 { fewer.push(key) }
    }

    next.press_all(fewer) catch _ {}
    expect next.room.items[first.order].status is :ordered or find_win(next) is none
  }
}

// Names of just four letters hide each other far more than the catalog's do.
fn tangled_game(edit rng: random.Rng) -> Game {
  var room = small_game("").room, worn = Keyboard.new(0)
  room.departments = ["ab", "bc", "cad"]
  for edit item in room.items {
    item.name = List.filled_by(1 + rng.below(4), _ => u8('a' + rng.below(4))).utf8_lossy()
    item.department = room.departments[rng.below(3)]
    item.status = if rng.below(3) == 0 { :stocked } else { :ordered }
  }

  for letter in "abcd".bytes { worn.set(Letter(letter), 2 + rng.below(2)) }
  Game.new(room, worn)
}

// Presses random keys until the game is won or lost, and checks the answer after each. A win is
// checked by playing it, which is much quicker than trying every key.
fn check_until_decided(edit rng: random.Rng, take start: Game, options: [Key]) {
  var game = start
  loop {
    is_win_left = check_win(game)
    if not is_win_left { expect not can_win(game) }
    check_no_key_is_spare(game)

    // The answer would be right without this, but could take a very long time.
    if game.search.is_empty() { expect has_enough_presses(game) == is_win_left }
    if game.is_won() or not is_win_left { return }

    played = game.history.size
    while game.history.size == played {
      game.press(options[rng.below(options.size)]) catch _ {}
    }
  }
}

test "a win is found just when some keys would win, however the names overlap" (seed: u32) {
  set_time_limit(120s)
  var rng = random.new(seed)
  for _ in 0..10 {
    check_until_decided(edit rng, tangled_game(edit rng), keys("abcd<!!!>>^"))
  }
}

fn near_the_end(round: Round) -> Game {
  var game = round.start
  for key in round.solution {
    if game.room.open_orders().size > 3 { game.press(key) }
  }

  game
}

test "a win is found just when some keys would win, late in a dealt round" (
  number: u32,
  level: Level,
) {
  set_time_limit(120s)
  var rng = random.new(number)
  game = near_the_end(Round.new(number, level))
  check_until_decided(edit rng, game, keys("{alphabet}<<<<<<!!!!>>>>^"))
}

test "there's a win after each key of the known solution" {
  round = Round.new(u32(each(0..4)), Level(each(1..=top_level)))
  var game = round.start
  for key in round.solution {
    expect check_win(game)
    game.press(key)
  }
}

test "a fetch doesn't erase letters that do no harm" {
  expect keys_to_win(small_game("gphacksa", "hack")) == keys("!sa!g>p!")
  expect keys_to_win(small_game("gphacksaz", "hackz")) == keys("<!sa!g>p!")
  expect keys_to_win(small_game("gardpcsa", "gard")) == keys(">p!^c!sa!")
}

// Late in a round there are presses to spare, so a long search needn't lose it.
test "no keys could be left out of a fetch, whatever is in the search" (number: u32, level: Level) {
  set_time_limit(120s)
  late = near_the_end(Round.new(number, level))
  names = late.room.departments + late.room.open_orders().map(at => late.room.items[at].name)
  for name in names {
    var game = copy late
    for key in keys("{name.first_bytes(5)}q") {
      game.press(key) catch _ { break }
      check_no_key_is_spare(game)
    }
  }
}
