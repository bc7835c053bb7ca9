import ./helpers/samples { keys }
import ./round { Round, top_level }

// The room that the longest row has on 80 by 24. The working is above comparison.stet's `show`.
const most_lines = 4
const key_columns = 20
const widest_losing_key = 7
const most_presses = most_lines * key_columns - widest_losing_key

// The lines that a row of this many presses can need, whatever and wherever its losing key is.
fn lines_needed(presses: Size) -> Size {
  var most = 0
  for at in 0..=presses {
    for losing in keys(if at == presses { "<>^!" } else { "<>^" }) {
      var pressed = keys("a".repeat(presses))
      pressed.insert(at, losing)
      row = Row.for_trip(Trip { order: none, from: 0, keys: pressed }, key_columns, losing_at: at)
      most = max(most, row.lines.size)
    }
  }

  most
}

test "the longest row has room for just so many presses, with any losing key" {
  expect lines_needed(most_presses) == most_lines and lines_needed(most_presses + 1) > most_lines
}

test "a dealt keyboard has no more presses than the comparison has room for" (number: u32) {
  expect Round.new(number, top_level).start.keyboard.presses.sum() <= most_presses
}
