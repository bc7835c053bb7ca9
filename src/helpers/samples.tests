// A small stockroom and a shorthand for keys, which the other tests share.
import ../game { Game }
import ../keyboard { Key, Keyboard, Letter }
import ../stockroom { Item, Stockroom }

// "saw" is inside "hacksaw" on the same shelf, and "pot" is inside "teapot" on another.
pub fn small_stockroom() -> Stockroom {
  Stockroom {
    departments: ["tools", "garden", "kitchen"],
    items: [
      Item { name: "hacksaw", department: "tools", status: :ordered },
      Item { name: "hammer", department: "tools" },
      Item { name: "saw", department: "tools", status: :ordered },
      Item { name: "pot", department: "garden", status: :ordered },
      Item { name: "rake", department: "garden" },
      Item { name: "teapot", department: "kitchen" },
      Item { name: "whisk", department: "kitchen" },
    ],
  }
}

// "<" erases, "!" fetches, ">" opens a department and "^" goes back.
pub fn keys(script: Str) -> List<Key> {
  script.bytes.map(byte => match byte {
    '<' => Key.erase
    '!' => Key.fetch
    '>' => Key.open
    '^' => Key.back
    else => Key.letter(Letter(byte))
  })
}

// A game in the small stockroom, with one press for each of `letters`, after the keys in `script`.
pub fn small_game(letters: Str, script: Str = "") -> Game {
  var worn = Keyboard.new(0)
  for letter in letters.bytes { worn.set(Letter(letter), worn.left(Letter(letter)) + 1) }

  var game = Game.new(small_stockroom(), worn)
  game.press_all(keys(script))
  game
}
