// One attempt at a round: what each key does to the search, the shelves and the keyboard.
import ./keyboard { AnyKeys, Key, Keyboard, Letter, count_presses, presses_of }
import ./rules { State }
import ./stockroom { Item, Listing, Stockroom }

pub type Game {
  pub readonly room: Stockroom,
  pub readonly keyboard: Keyboard,
  pub readonly first_keyboard: Keyboard,
  pub readonly listing: Listing = :everything,
  pub readonly search: List<u8> = [],
  // Each key that wasn't refused, oldest first.
  pub readonly history: List<Key> = [],
}
  // Each letter has lost exactly the presses that were typed with it, whatever has been erased.
  claim every letter: Letter {
    @keyboard.left(letter) + @history.count(key => key == :letter(letter))
      == @first_keyboard.left(letter)
  }

  // The score is all that the keyboard has lost.
  claim @keyboard.presses.sum() + count_presses(@history) == @first_keyboard.presses.sum()

  claim @room.has_every_shelf()

// Why a key did nothing.
pub type Refusal =
  | worn_out(Letter)
  | no_item
  | several_items
  | not_ordered(Text)
  | no_department
  | several_departments

spec fn is_reason(state: State, key: Key, refusal: Refusal) -> Bool {
  items = state.room.items
  departments = state.room.departments
  match refusal {
    :worn_out(letter) => key == :letter(letter)
    :no_item => key is :fetch and every item in items { not state.is_match(item) }
    :several_items => key is :fetch
      and any at, item in items { state.is_match(item) and not state.is_sole_match(at) }
    :not_ordered(name) => key is :fetch and any at, item in items {
      state.is_sole_match(at) and item.name == name and item.status is :stocked
    }
    :no_department => key is :open
      and every name in departments { not name.bytes.contains(state.search) }
    :several_departments => key is :open and any at, name in departments {
      name.bytes.contains(state.search) and not state.is_sole_department(at)
    }
  }
}

pub fn Game.new(take room: Stockroom, worn: Keyboard) -> Game {
  proved require room.has_every_shelf()

  Game { room, keyboard: worn, first_keyboard: worn }
}

pub fn Game.is_won(self) -> Bool {
  claim result == @state().is_won()

  not @room.items.any(item => item.status is :ordered)
}

pub fn Game.presses(self) -> Size {
  claim result == @first_keyboard.presses.sum() - @keyboard.presses.sum()

  count_presses(@history)
}

pub spec fn Game.state(self) -> State { State { room: @room, listing: @listing, search: @search } }

pub spec fn Game.accepts(self, key: Key) -> Bool {
  if key is :letter(letter) { @keyboard.left(letter) > 0 } else { @state().after(key) is not none }
}

// Whether the game would take all of these keys, one after another.
pub spec fn Game.accepts_all(self, keys: [Key]) -> Bool {
  @state().after_all(keys) is not none and @keyboard.lasts_for(keys)
}

// Whether this is the game that `start` becomes when the keys in the history are pressed.
pub spec fn Game.follows_from(self, start: Game) -> Bool {
  @first_keyboard == start.keyboard and start.state().after_all(@history) == @state()
}

// Whether the game would take all of these keys, and then have nothing on order.
pub spec fn Game.wins_with(self, keys: [Key]) -> Bool {
  @state().is_won_by(keys) and @keyboard.lasts_for(keys)
}

// Whether the game would take these keys, and some others would then win it.
pub spec fn Game.can_win_after(self, keys: [Key]) -> Bool {
  any rest: AnyKeys { @wins_with(keys + rest.keys) }
}

// Names the keys that would win.
pub proof fn wins_by(game: Game, keys: [Key], rest: AnyKeys) {
  require game.wins_with(keys + rest.keys)
  claim game.can_win_after(keys)
}

pub spec fn Game.is_win_left(self) -> Bool {
  any typed: AnyKeys { @wins_with(typed.keys) }
}

pub fn Game.press(edit self, key: Key) {
  spec before = (old self).state()

  // A refused key changes nothing.
  claim if fails { identical(self, old self) }

  // An item is fetched exactly when it's on order and is the sole match at the fetch key. Nothing
  // else ever happens to one.
  claim @room.items.size == old @room.items.size
  claim every at in 0..@room.items.size {
    item = (old @room.items)[at]
    is_due = key is :fetch and item.status is :ordered and before.is_sole_match(at)
    @room.items[at] == if is_due { Item { ..item, status: :fetched } } else { item }
  }

  // A letter works exactly when it has a press left, and the fetch and open keys exactly when they
  // have a sole match. The other two always work.
  claim succeeds == match key {
    :letter(letter) => (old @keyboard).left(letter) > 0
    :fetch => any at, item in old @room.items {
      item.status is :ordered and before.is_sole_match(at)
    }
    :open => any at in 0..(old @room.departments.size) { before.is_sole_department(at) }
    :erase | :back => true
  }

  // The reason that's given for a refusal is true.
  claim if fails Refusal(refusal) { is_reason(before, key, refusal) }

  // A letter goes on the end of the search, and erasing takes off just one. The others clear it.
  claim if succeeds {
    match key {
      :letter(letter) => @search == old @search + [letter]
      :erase => @search == (old @search)[..max(old @search.size - 1, 0)]
      :fetch | :open | :back => @search.is_empty()
    }
  }

  // The open key opens the department that matched, and the back key the list of everything. No
  // other key changes the list.
  claim @room.departments == old @room.departments
  claim match key {
    :open => every at, name in old @room.departments {
      if before.is_sole_department(at) { @listing == :department(name) }
    }
    :back => @listing is :everything
    :letter(_) | :erase | :fetch => @listing == old @listing
  }

  // No key gives a press back, and none goes unrecorded.
  claim every letter: Letter { @keyboard.left(letter) <= (old @keyboard).left(letter) }
  claim @first_keyboard == old @first_keyboard
  claim if succeeds { @history == old @history + [key] }

  // Claims about sequences of keys go by `State.after`, which is just what happens here.
  claim if succeeds { before.after(key) == @state() }
  claim succeeds == (old self).accepts(key)

  match key {
    :letter(letter) => {
      left = @keyboard.left(letter)
      if left == 0 { fail Refusal.worn_out(letter) }
      @keyboard.set(letter, left - 1)
      @search.push(letter)
    }
    :erase => _ = @search.pop()
    :fetch => {
      at = @order_to_fetch()
      @room.items[at].status = :fetched
      @search.clear()
    }
    :open => {
      @listing = :department(@department_to_open())
      @search.clear()
    }
    :back => {
      @listing = :everything
      @search.clear()
    }
  }

  @history.push(key)
}

// Stops at the first key that's refused.
pub fn Game.press_all(edit self, keys: [Key]) {
  spec before = (old self).state()
  claim succeeds == (old self).accepts_all(keys)
  claim if succeeds {
    before.after_all(keys) == @state() and @history == old @history + keys
  }

  claim @first_keyboard == old @first_keyboard

  for at, key in keys {
    invariant before.after_all(keys[..at]) == @state()
    invariant @history == old @history + keys[..at] and @first_keyboard == old @first_keyboard

    proof rules.in_two_parts(before, keys[..=at], keys[at + 1..])
    @press(key)
  }
}

// Presses keys that are known to be accepted, such as a route or an attempt's history.
pub fn Game.follow(edit self, keys: [Key]) {
  proved require @accepts_all(keys)
  claim never panics
  claim (old self).state().after_all(keys) == @state()
  claim every letter: Letter {
    @keyboard.left(letter) == (old @keyboard).left(letter) - presses_of(letter, keys)
  }

  claim every first: Game {
    if (old self).follows_from(first) { @follows_from(first) }
  } by {
    rules.in_two_parts(first.state(), old @history, keys)
  }

  @press_all(keys) catch _ { panic("a key was refused") }
}

// The position of the item that the fetch key would fetch now.
fn Game.order_to_fetch(self) -> Size {
  match @room.find_item(@listing, @search) {
    :nothing => fail Refusal.no_item
    :several => fail Refusal.several_items
    :sole(at) if @room.items[at].status is :ordered => at
    :sole(at) => fail Refusal.not_ordered(@room.items[at].name)
  }
}

// The name of that item, if there is one.
pub fn Game.order_in_reach(self) -> Text? {
  at = @order_to_fetch() catch _ { return none }
  @room.items[at].name
}

// The department that the open key would open now.
pub fn Game.department_to_open(self) -> Text {
  match @room.find_department(@search) {
    :nothing => fail Refusal.no_department
    :several => fail Refusal.several_departments
    :sole(at) => @room.departments[at]
  }
}
