import ./helpers/samples { keys, small_game }

test "the sole match is fetched, and the search starts again" {
  game = small_game("ck", "ck!")
  expect game.room.open_orders() == [2, 3] and game.search.is_empty() and game.presses() == 2
}

test "nothing is fetched unless it's the sole match and on order" {
  expect small_game("saw", "saw!") fails :several_items
  expect small_game("", "!") fails :several_items
  expect small_game("z", "z!") fails :no_item
  expect small_game("m", "m!") fails :not_ordered("hammer")
}

test "a department makes a shorter fragment do, and stays open" {
  expect small_game("p", "p!") fails :several_items
  game = small_game("gp", "g>p!")
  expect game.room.open_orders() == [0, 2] and game.listing == :department("garden")
}

test "an open department hides the other shelves until it's left" {
  expect small_game("gc", "g>c!") fails :no_item
  expect small_game("gcl", each("g>^c!", "g>l>c!")).room.open_orders() == [2, 3]
}

test "a department opens only if its name is the sole match" {
  expect small_game("en", each(">", "en>")) fails :several_departments
  expect small_game("z", "z>") fails :no_department
}

test "erasing takes off one letter, and leaves the department open" {
  game = small_game("grak", "g>rak<")
  expect game.search == "ra".bytes and game.listing == :department("garden")
}

test "erasing a letter doesn't refund its press" {
  var game = small_game("c", each("c<", "c^", "c<<"))
  expect game.search.is_empty() and game.presses() == 1
  expect game.press(:letter('c')) fails :worn_out('c')
  expect game.search.is_empty() and game.presses() == 1
}

test "the game is won when the last order is filled" {
  var game = small_game("gpcsa", "g>p!^c!sa")
  expect not game.is_won()
  game.press(:fetch)
  expect game.is_won()
}

test "the score is the wear on the keyboard" (choices: List<u8>) {
  options = keys("acgpsw<!>^")
  var game = small_game("aaacggpssw")
  for choice in choices {
    game.press(options[choice % options.size]) catch _ {}
    expect game.presses() == 10 - game.keyboard.presses.sum(left => Int(left))
  }
}
