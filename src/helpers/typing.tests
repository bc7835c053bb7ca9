// Helpers that type into the real view, with no terminal. test/codes.stet names the keys' codes.
import extra/term_ui as ui
import extra/tui
import /test/codes { backspace, esc }
import ../app { App }
import ../keyboard { Key }
import ../round { Level, Round }
import ../view

// A run that begins in this round, with the stockroom showing.
pub fn new_run(number: u32, level: Level = 1) -> App { App.new(Round.new(number, level)) }

// What a terminal sends for these keys.
pub fn terminal_bytes(pressed: [Key]) -> Text {
  var typed = ""
  for key in pressed {
    match key {
      :letter(letter) => typed.push(letter)
      :erase => typed.add(backspace)
      :fetch => typed.add("\r")
      :open => typed.add("\t")
      :back => typed.add(esc)
    }
  }

  typed
}

// Gives the screen that these keys leave, with its styles.
pub fn type_into(edit app: App, typed: Str, size: (Int, Int) = (80, 24)) -> tui.Frame {
  var session = ui.Session.new(size)
  session.send_keys(typed, uses_alt: false)
  session.render((edit provider) => with ui.View = edit provider { view.show(edit app) })
}

// Gives just the screen's text.
pub fn screen_after(edit app: App, typed: Str, size: (Int, Int) = (80, 24)) -> Text {
  type_into(edit app, typed, size).text()
}

// The same, in a new run of round 1.
pub fn round_1_after(typed: Str) -> Text {
  var app = new_run(1)
  screen_after(edit app, typed)
}
