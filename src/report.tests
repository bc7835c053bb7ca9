import ./samples { keys, small_game }

test "each press is put down to the order that it came before, or else to nothing" {
  expect trips(small_game("zcgps"), keys("z<c!g>p!^s")) == [
    Trip { order: "hacksaw", keys: keys("z<c") },
    Trip { order: "pot", keys: keys("g>p") },
    Trip { order: none, keys: keys("^s") },
  ]
}

test "the verdict says how the presses compare" {
  won = small_game("gpcsa", "g>p!^c!sa!")
  expect verdict(won, 4).text.contains("1 press more than")
  expect verdict(won, 5).text.contains("as few presses as")
  expect verdict(won, 7).text.contains("beat the known solution by 2 presses")
}

test "giving up early doesn't beat the known solution" {
  expect verdict(small_game("c", "c!"), 5).text == "2 orders went unfilled. There was a way."
}
