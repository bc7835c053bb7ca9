test "only letters count as presses" {
  expect count_presses([:letter('a'), :erase, :letter('a'), :open, :back, :fetch]) == 2
}

test "a word can be typed only if each letter lasts for all of its uses" {
  var keyboard = Keyboard.new(1)
  expect keyboard.can_type(spell("saw")) and not keyboard.can_type(spell("tool"))
  keyboard.set('o', 2)
  expect keyboard.can_type(spell("tool"))
}

test "the other keys work when every letter is worn out" {
  expect Keyboard.new(0).can_type([:erase, :fetch, :open, :back])
}
