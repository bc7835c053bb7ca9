// A small stockroom, a shorthand for keys and a way to type them, which the other tests share.
import extra/term_ui as ui
import extra/tui
import ./app { App }
import ./game { Game }
import ./keyboard { Key, Keyboard, Letter }
import ./stockroom { Item, Stockroom }
import ./view

// "saw" is inside "hacksaw" on the same shelf, and "pot" is inside "teapot" on another.
pub fn small_stockroom() -> Stockroom {
  Stockroom {
    departments: ["tools", "garden", "kitchen"],
    items: [
      Item { name: "hacksaw", department: "tools", status: :ordered },
      Item { name: "hammer", department: "tools" },
      Item { name: "saw", department: "tools", status: :ordered },
      Item { name: "pot", department: "garden", status: :ordered },
      Item { name: "rake", department: "garden" },
      Item { name: "teapot", department: "kitchen" },
      Item { name: "whisk", department: "kitchen" },
    ],
  }
}

// "<" erases, "!" fetches, ">" opens a department and "^" goes back.
pub fn keys(script: Str) -> List<Key> {
  script.bytes.map(byte => match byte {
    '<' => Key.erase
    '!' => Key.fetch
    '>' => Key.open
    '^' => Key.back
    else => Key.letter(Letter(byte))
  })
}

// A game in the small stockroom, with one press for each of `letters`, after the keys in `script`.
pub fn small_game(letters: Str, script: Str = "") -> Game {
  var worn = Keyboard.new(0)
  for letter in letters.bytes { worn.set(Letter(letter), worn.left(Letter(letter)) + 1) }

  var game = Game.new(small_stockroom(), worn)
  game.press_all(keys(script))
  game
}

// What a terminal sends for these keys.
pub fn terminal_bytes(pressed: [Key]) -> Text {
  var typed = ""
  for key in pressed {
    typed.push(match key {
      :letter(letter) => letter
      :erase => 0x7f
      :fetch => '\r'
      :open => '\t'
      :back => 0x1b
    })
  }

  typed
}

// A Session runs the view with no terminal.
pub fn type_into(edit app: App, typed: Str, size: (Int, Int) = (80, 24)) -> tui.Frame {
  var session = ui.Session.new(size)
  session.send_keys(typed, uses_alt: false)
  session.render((edit provider) => with ui.View = edit provider { view.show(edit app) })
}
