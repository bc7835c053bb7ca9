// The terminal's keys, and the presses that are left in its letters.

pub type Letter = u8 where 'a' <= it <= 'z'

pub const alphabet = "abcdefghijklmnopqrstuvwxyz"

pub fn keycap(letter: Letter) -> Char { Char(letter - 'a' + 'A') }

// The keys that still work. Only the letters wear out.
pub type Key =
  | letter(Letter)
  | erase  // Takes the last letter off the search.
  | fetch  // Fetches the one item that matches the search.
  | open   // Opens the one department that matches the search.
  | back   // Returns to the whole stockroom, with an empty search.

// For claims about every sequence of keys. A List would have a limit on its size.
pub spec data AnyKeys { keys: [Key] }

// What a sequence of keys costs, whether it's the player's or the known solution's.
pub fn count_presses(keys: [Key]) -> Size { keys.count(key => key is :letter(_)) }

pub spec fn is_word(bytes: [u8]) -> Bool {
  every byte in bytes { byte is 'a'..='z' }
}

pub spec fn spelling(word: [u8]) -> [Key] {
  require is_word(word)

  word.map(byte => Key.letter(Letter(byte)))
}

// The keys that type a word of lower-case letters.
pub fn spell(word: [u8]) -> List<Key> {
  require word.all(byte => byte is 'a'..='z')
  claim result == spelling(word)

  word.map(byte => Key.letter(Letter(byte)))
}

// "A few presses": no letter has more than this.
pub const max_presses = 3

pub type Presses = Int where 0 <= it <= max_presses

pub data Keyboard { presses: [Presses; 26] }

pub fn Keyboard.new(in_each_letter: Presses) -> Keyboard {
  Keyboard { presses: [in_each_letter; 26] }
}

pub fn Keyboard.left(self, letter: Letter) -> Presses { @presses[letter - 'a'] }

pub fn Keyboard.set(edit self, letter: Letter, presses: Presses) {
  claim every other: Letter {
    @left(other) == if other == letter { presses } else { (old self).left(other) }
  }

  @presses[letter - 'a'] = presses
}

pub spec fn presses_of(letter: Letter, keys: [Key]) -> Int {
  keys.count(key => key == :letter(letter))
}

// Whether every letter would last to the end of these keys.
pub spec fn Keyboard.lasts_for(self, keys: [Key]) -> Bool {
  every letter: Letter { presses_of(letter, keys) <= @left(letter) }
}

pub fn Keyboard.can_type(self, keys: [Key]) -> Bool {
  claim result == @lasts_for(keys)

  keys.all(key => match key {
    :letter(letter) => keys.count(other => other == key) <= @left(letter)
    else => true
  })
}

pub spec fn uses_of(letter: Letter, letters: [u8]) -> Int { letters.count(byte => byte == letter) }

// The most worn keyboard that can type a word of lower-case letters, if any can.
pub fn Keyboard.just_for(word: [u8]) -> Keyboard? {
  require word.all(byte => byte is 'a'..='z')
  claim match result {
    some(needed) => every letter: Letter { needed.left(letter) == uses_of(letter, word) }
    none => any letter: Letter { uses_of(letter, word) > max_presses }
  }

  var needed = Keyboard.new(0)
  for at, byte in word {
    invariant every letter: Letter { needed.left(letter) == uses_of(letter, word[..at]) }

    letter = Letter(byte)
    needed.set(letter, try Presses.of(needed.left(letter) + 1))
  }

  needed
}

pub fn Keyboard.covers(self, needed: Keyboard) -> Bool {
  claim result == every letter: Letter { needed.left(letter) <= @left(letter) }

  every at, presses in needed.presses { presses <= @presses[at] }
}

pub fn Keyboard.less(self, spent: Keyboard) -> Keyboard {
  proved require @covers(spent)
  claim every letter: Letter { result.left(letter) == @left(letter) - spent.left(letter) }

  var rest = self
  for at, presses in spent.presses { rest.presses[at] -= presses }
  rest
}
