// Why each route works: its keys turn the search into the fragment that it was made for.
part of routes

// How many letters two searches have in common at their start.
spec fn shared_size(search: [u8], wanted: [u8]) -> Int {
  opaque

  claim 0 <= result <= min(search.size, wanted.size)
  claim every at in 0..result { search[at] == wanted[at] }
  claim result == min(search.size, wanted.size) or search[result] != wanted[result]

  size = min(search.size, wanted.size)
  range_list(0, size).find_where(at => search[at] != wanted[at]) else size
}

// Where a game stands once this order has been fetched from this list.
spec fn filled(room: Stockroom, listing: Listing, order: Int) -> State {
  require 0 <= order < room.items.size

  State { room: with_fetched(room, order), listing }
}

spec fn erasing(letters: [u8]) -> [Key] { letters.map(_ => Key.erase) }

spec fn retyping(search: [u8], wanted: [u8]) -> [Key] {
  require is_word(wanted)

  kept = shared_size(search, wanted)
  erasing(search[kept..]) + spelling(wanted[kept..])
}

proof fn erasing_shortens(state: State, kept: Int) {
  require 0 <= kept <= state.search.size
  decreases state.search.size - kept
  claim state.after_all(erasing(state.search[kept..]))
    == State { ..state, search: state.search[..kept] }

  if kept < state.search.size {
    erasing_shortens(state, kept + 1)
    prove erasing(state.search[kept..]) == erasing(state.search[kept + 1..]) + [Key.erase]
  }
}

proof fn spelling_appends(state: State, word: [u8]) {
  require is_word(word)
  claim state.after_all(spelling(word)) == State { ..state, search: state.search + word }

  if not word.is_empty() {
    spelling_appends(state, word[..word.size - 1])
    prove spelling(word)[..word.size - 1] == spelling(word[..word.size - 1])
  }
}

// The key that follows a retyping acts on the search that was wanted.
proof fn retyping_works(state: State, wanted: [u8], key: Key) {
  require is_word(wanted)
  claim state.after_all(retyping(state.search, wanted) + [key])
    == State { ..state, search: wanted }.after(key)

  kept = shared_size(state.search, wanted)
  erasing_shortens(state, kept)
  spelling_appends(State { ..state, search: state.search[..kept] }, wanted[kept..])

  // The letters that were kept and those that were typed make up the search.
  prove state.search[..kept] + wanted[kept..] == wanted
}
