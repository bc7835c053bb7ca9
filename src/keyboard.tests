test "only letters count as presses" {
  expect count_presses([:letter('a'), :erase, :letter('a'), :open, :back, :fetch]) == 2
}

test "a word can be typed only if each letter lasts for all of its uses" {
  var keyboard = Keyboard.new(1)
  expect keyboard.can_type(spell("saw")) and not keyboard.can_type(spell("tool"))
  keyboard.set('o', 2)
  expect keyboard.can_type(spell("tool"))
}

test "the other keys work when every letter is worn out" {
  expect Keyboard.new(0).can_type([:erase, :fetch, :open, :back])
}

test "a word needs a press for each of its letters, and no key has more than three" {
  needed = Keyboard.just_for("banana") else panic("it should fit")
  expect needed.left('a') == 3 and needed.left('n') == 2 and needed.presses.sum() == 6
  expect Keyboard.just_for("bananaa") is none
  expect Keyboard.new(3).covers(needed) and not Keyboard.new(2).covers(needed)
  expect Keyboard.new(3).less(needed).left('n') == 1
}
