// Attempts that the tests of several subjects play. A round is of level 1 unless it says otherwise.
import random
import /test/codes { esc }
import ../app { App }
import ../keyboard { Key, Letter, alphabet }
import ../round { Level, Round }
import ./samples { keys }
import ./typing { new_run, terminal_bytes, type_into }

// These win rounds 1 and 2.
pub const first_win = "s\tm\rpi\r{esc}ed\rhe\rta\r"
pub const second_win = "ten\rhe\rcl\rs\tm\rpl\r"

// In round 1, this leaves just the starch, and a long search whose first letter is of use.
pub const long_search_for_starch = "s\tm\rpi\r{esc}ed\rhe\rtbcfgjklnoqruvwxyzeds"

// In round 3, this leaves just one way to go on.
pub const nearly_lost = "ol\rma\rut\rr"

// In round 7, this leaves CAMPING open, and closing it loses the round.
pub const in_camping = "a\tb\rmp\r"

// In round 10, none of this search is of any use.
pub const long_search = "qzxjvyfgwkbuhmdpcnlrsion"

// In round 1 of level 5, the first Enter loses the round.
pub const level_5_loss = "oc\rhf\rrp\rgl\rv\rwr\rsw\ru\tta\ren\tt\r"

// Some or all of the known solution, with slips that are erased and a few stray keys.
pub fn clumsy_keys(round: Round) -> List<Key> {
  var rng = random.new(round.number), pressed = List<Key>()
  strays = keys("aeqz<!>^")
  for key in round.solution.first_items(rng.below(2 * round.solution.size)) {
    if rng.below(8) == 0 {
      pressed.extend([Key.letter(Letter('a' + rng.below(26))), :erase])
    }

    if rng.below(16) == 0 { pressed.push(strays[rng.below(strays.size)]) }
    pressed.push(key)
  }

  pressed
}

// The known solution, with bursts of other keys between its orders. Any of those may be held down.
pub fn frantic_keys(round: Round) -> List<Key> {
  var rng = random.new(round.number), pressed = List<Key>()
  letters = keys(alphabet).filter(key => rng.below(8) == 0 or not round.solution.has(key))
  strays = letters + keys("<<<!>^")
  for key in round.solution {
    pressed.push(key)
    if key is not :fetch or rng.below(3) > 0 { continue }

    for _ in 0..rng.below(1 << rng.below(8)) {
      pressed.grow_by(1 + rng.below(5), strays[rng.below(strays.size)])
    }

    pressed.grow_by(rng.below(40), :erase)
  }

  pressed
}

// Follows some of the known solution, and then types three letters that it can do without. Gives
// the run after each of those.
pub fn stray_searches(number: u32, level: Level) -> List<App> {
  var app = new_run(number, level), rng = random.new(number), runs = List<App>()
  solution = copy app.standing.round.solution
  _ = type_into(edit app, terminal_bytes(solution[..rng.below(solution.size)]))
  if rng.below(2) == 0 { _ = type_into(edit app, esc) }

  strays = keys(alphabet).filter(key => not solution.has(key))
  for key in rng.sample(strays, 3) {
    _ = type_into(edit app, terminal_bytes([key]))
    runs.push(app)
  }

  runs
}

// Where the losing key is in the attempt, if the comparison has one.
pub fn losing_key_at(app: App) -> Size? {
  :comparison(shown) = app.attempt.screen else panic("the comparison isn't showing")
  shown.hindsight?.losing_key?.at
}
