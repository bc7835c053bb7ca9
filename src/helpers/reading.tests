// Helpers that read a screen's text, as a person would. They use none of the code that draws it.
import /test/codes { backspace, esc }

// The stockroom and the comparison each have two panels, side by side.
pub type Panel = left | right

// The lines inside a panel, as they're spaced on the screen, down to the last that isn't blank.
pub fn panel_lines(screen: Str, panel: Panel) -> List<Text> {
  var lines = List<Text>()
  for line in screen.lines() {
    if not line.starts_with("│") { continue }
    inside = line.split_text("│").list()[1 + 2 * Int(panel)]
    lines.push(inside.trim_prefix(" ").trim_end())
  }

  while lines.last() == "" { _ = lines.pop() }
  lines
}

// How the keys that a terminal sent should be shown. A key's name has a space between it and any
// other key.
pub fn write_keys(typed: Str) -> Text {
  named = typed.replace("\t", " Tab ").replace(esc, " Esc ").replace("\r", " Enter ")
  named.replace(backspace, "←").words().list().join(" ")
}

// What a terminal sends for the keys on one line. A name that's split over two isn't read as its
// key.
pub fn read_keys(shown: Str) -> Text {
  named = shown.replace("Tab", "\t").replace("Esc", esc).replace("Enter", "\r")
  typed = named.replace("←", backspace).replace(" ", "")
  expect write_keys(typed) == shown
  typed
}

pub fn letters_in(typed: Str) -> Text { typed.bytes.filter(byte => byte is 'a'..='z').utf8_lossy() }

// The hint's row, or "" if there's none.
pub fn read_hint(screen: Str) -> Text {
  expect screen.contains("quit") and not screen.contains("…")
  (screen.lines().first_where(line => line.contains("Hint: ")) else "").trim()
}

// One row of the comparison. `typed` is what a terminal sends for the keys that it shows.
pub data ShownRow {
  name: Text,
  presses: Int,
  typed: Text,
  is_starred: Bool = false,
  is_losing: Bool = false,
}

// What the comparison says about the player, on the left, or about the solution, on the right.
pub data Side { total: Int, rows: List<ShownRow>, unfilled: List<Text>, by_letter: List<Int> }

pub fn read_side(screen: Str, panel: Panel) -> Side {
  var side = Side { total: -1, rows: [], unfilled: [], by_letter: [] }
  for line in panel_lines(screen, panel) {
    words = line.words().list()
    match words {
      [] => {}
      ["✗", name] => side.unfilled.push(name)
      ["✓", ..] => side.rows.push(read_row(words[1..]))
      ["!", ..] => side.rows.push(ShownRow { ..read_row(words[1..]), is_losing: true })
      ["(nothing)", ..] => side.rows.push(read_row(words))
      else => side.rows[side.rows.size - 1].typed += read_keys(words.join(" "))
    }
  }

  who = if panel is :left { "You" } else { "Known" }
  for line in screen.lines() {
    // The total is in the panel's title, and "From there" has none.
    if line.starts_with("╭") and line.split_text(": ").get(Int(panel) + 1) is some(title) {
      side.total = read_number(title.cut(' ').0)
    } else if line.trim().strip_prefix(who) is some(cells) {
      side.by_letter = cells.words().map(cell => if cell == "·" { 0 } else { read_number(cell) })
    }
  }

  side
}

fn read_row(words: [Str]) -> ShownRow {
  ShownRow {
    name: words[0],
    presses: read_number(words[1].trim_suffix("*")),
    typed: read_keys(words[2..].join(" ")),
    is_starred: words[1].ends_with("*"),
  }
}

fn read_number(word: Str) -> Int { word.to_int() else panic("{word} isn't a number") }
