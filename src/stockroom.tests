import ./helpers/samples { small_stockroom }

test "a fragment is a run of letters from anywhere in a name" {
  room = small_stockroom()
  expect room.find_item(:everything, each("ham", "mm", "er", "hammer")) == :sole(1)
  expect room.find_item(:everything, each("hmr", "hammers")) == :nothing
  expect room.find_item(:everything, each("", "ha")) == :several
}

test "a whole name isn't enough if another name contains it" {
  expect small_stockroom().find_item(:everything, "pot") == :several
}

test "a department lists only its own items" {
  room = small_stockroom()
  expect room.find_item(:department("garden"), "p") == :sole(3)
  expect room.find_item(:department("garden"), "hammer") == :nothing
}

test "an item that was fetched leaves the lists and the orders" {
  var room = small_stockroom()
  expect room.find_item(:everything, "saw") == :several and room.open_orders() == [0, 2, 3]
  room.items[0].status = :fetched
  expect room.find_item(:everything, "saw") == :sole(2) and room.open_orders() == [2, 3]
}

test "departments are searched by their own names" {
  room = small_stockroom()
  expect room.find_department("g") == :sole(1)
  expect room.find_department("en") == :several
  expect room.find_department("saw") == :nothing
}
