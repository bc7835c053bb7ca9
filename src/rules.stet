// The rules in the spec's words, for claims to use. They share no code with the game or its search.
import ./keyboard { Key }
import ./stockroom { Item, Listing, Stockroom }

// Where a game stands, apart from the wear on its keyboard.
pub spec data State { room: Stockroom, listing: Listing = :everything, search: List<u8> = [] }

pub spec fn State.is_match(self, item: Item) -> Bool {
  item.status != :fetched
    and (@listing is :everything or @listing == :department(item.department))
    and item.name.bytes.contains(@search)
}

pub spec fn State.is_sole_match(self, position: Int) -> Bool {
  every at, item in @room.items { @is_match(item) == (at == position) }
}

// Departments' names are searched whichever list is open.
pub spec fn State.is_sole_department(self, position: Int) -> Bool {
  every at, name in @room.departments { name.bytes.contains(@search) == (at == position) }
}

pub spec fn State.is_won(self) -> Bool {
  every item in @room.items { item.status is not :ordered }
}

pub spec fn with_fetched(room: Stockroom, at: Int) -> Stockroom {
  require 0 <= at < room.items.size

  Stockroom {
    ..room,
    items: room.items.with_item_at(at, Item { ..room.items[at], status: :fetched }),
  }
}

// What a key does, if it isn't worn out. This is none if the key is refused.
pub spec fn State.after(self, key: Key) -> State? {
  match key {
    :letter(letter) => State { ..self, search: @search + [letter] }
    :erase => State { ..self, search: @search[..max(@search.size - 1, 0)] }
    :fetch => {
      at = @room.items.find_where(item => @is_match(item)) else return none
      if not @is_sole_match(at) or @room.items[at].status is not :ordered { return none }
      State { room: with_fetched(@room, at), listing: @listing }
    }
    :open => {
      at = @room.departments.find_where(name => name.bytes.contains(@search)) else return none
      if not @is_sole_department(at) { return none }
      State { room: @room, listing: :department(@room.departments[at]) }
    }
    :back => State { room: @room }
  }
}

// This is none if any of the keys is refused.
pub spec fn State.after_all(self, keys: [Key]) -> State? {
  key = keys.last() else return self
  before = @after_all(keys[..keys.size - 1]) else return none
  before.after(key)
}

// Whether all of these keys are accepted, and fetch this item and no other.
pub spec fn State.is_route(self, keys: [Key], order: Int) -> Bool {
  0 <= order < @room.items.size
    and @after_all(keys) is some(end)
    and end.room == with_fetched(@room, order)
}

// Whether all of these keys are accepted, and leave nothing on order.
pub spec fn State.is_won_by(self, keys: [Key]) -> Bool {
  @after_all(keys) is some(end) and end.is_won()
}

// Keys can be pressed in two parts.
pub proof fn in_two_parts(start: State, first: [Key], rest: [Key]) {
  claim start.after_all(first + rest)
    == if start.after_all(first) is some(middle) { middle.after_all(rest) } else { none }

  if not rest.is_empty() { in_two_parts(start, first, rest[..rest.size - 1]) }
}
