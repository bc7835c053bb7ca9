fn whole_catalog() -> Stockroom {
  var rng = random.new(0)
  deal_stockroom(edit rng, 100, 100)
}

test "every name is different, and is typed with letters alone" {
  room = whole_catalog()
  names = room.departments + room.items.map(item => item.name)
  expect Set.of(names).size == names.size
  expect names.all(name => name.bytes.all(byte => byte is 'a'..='z'))
}

test "every department can be opened" {
  room = whole_catalog()
  for at, name in room.departments { expect room.find_department(name) == :sole(at) }
}

test "a stockroom has full shelves, in alphabetical order" (seed: u32) {
  var rng = random.new(seed)
  room = deal_stockroom(edit rng, 5, 10)
  expect room.departments.size == 5 and room.departments.is_sorted()
  for department in room.departments {
    shelf = room.items.filter(item => item.department == department).map(item => item.name)
    expect shelf.size == 10 and shelf.is_sorted()
  }
}
