import ./helpers/samples { small_stockroom }

fn check_small_plan(seed: u32) {
  var rng = random.new(seed), game = Game.new(small_stockroom(), Keyboard.new(max_presses))
  game.press_all(plan_solution(edit rng, small_stockroom()) else panic("there's no plan"))

  // One press for the hacksaw, two for the saw and two for the pot.
  expect game.is_won() and game.presses() == 5
}

test "the plan clears the way to a hidden item, and opens a department where it must" (seed: u32) {
  check_small_plan(seed)
}

test "a hidden item waits its turn, even if every shuffle puts it first" {
  check_small_plan(1204330235)
}

test "there's no plan for an item that stays hidden" {
  var rng = random.new(1), room = small_stockroom()
  room.items[0].status = :stocked
  expect plan_solution(edit rng, room) is none
}
