import ./helpers/samples { keys, small_game }

test "each press is put down to the order that it came before, or else to nothing" {
  expect split_into_trips(small_game("zcgps"), keys("z<c!g>p!^s")) == [
    Trip { order: "hacksaw", from: 0, keys: keys("z<c!") },
    Trip { order: "pot", from: 4, keys: keys("g>p!") },
    Trip { order: none, from: 8, keys: keys("^s") },
  ]
}

test "free keys after the last fetch are a trip only if one of them is the losing key" {
  (start, pressed) = (small_game("c"), keys("c!^<"))
  expect split_into_trips(start, pressed).size == 1
  expect split_into_trips(start, pressed, losing_at: 1).size == 1
  expect split_into_trips(start, pressed, losing_at: each(2, 3)).size == 2
}
