// Types into the built program, PROGRAM, on a terminal of its own, and checks what it draws.
// It wins the round that README.md shows, gives up a replay, goes up a level and goes back. Then it
// times hints and the comparison at the top level.
import exec
import net
import settings
import tasks
import extra/tui
import ./codes { backspace, esc, give_up, go_back, hint, quit, restart }

// What to type, and what the screen should then show.
const steps: List<(Text, Text)> = [
  (" ", "5 to fill"),
  ("qq", "The Q key is worn out."),
  ("{backspace}s\t", "Search SEWING"),
  ("m\rpi\r", "Fetched the pins."),
  (esc, "Search everything"),
  ("ed\rhe\rta\r", "1 press more than the known solution"),
  (restart, "Stockroom (Practice)"),
  (give_up, "next round (level 2)"),
  (" ", "7 to fill"),
  (go_back, "Level 1/5   Round 1 "),
  ("{give_up} ", "Level 2/5   Round 2 "),
]

// Four wins lead from round 4294967293 to round 1 of level 5, which its first Enter loses.
const timed_steps: List<(Text, Text)> = [
  (" ", "5 to fill"),
  ("d\tpa\ro\ti\r{esc}nc\rm\tf\rl\r ", "7 to fill"),
  ("k\th\rla\ri\rs\tpo\rh\r{esc}ns\rd\tra\r ", "8 to fill"),
  ("ed\rrn\rut\rz\ro\tla\rm\ry\td\rk\tas\r ", "10 to fill"),
  ("m\tla\rr\rent\rb\ro\tu\rc\r{esc}ap\ry\td\rs\tu\r{esc}hf\r ", "12 to fill"),
  (hint, "Hint: fetch the "),
  ("oc\rhf\rrp\rgl\rv\rwr\rsw\ru\tta\ren\tt\r", "3 to fill"),
  (hint, "Hint: no win is left. Lost at Enter, with 2 presses spent."),
  (give_up, "3 orders went unfilled. Lost at Enter, with 2 presses spent."),
  ("\t", "From there"),
]

// Plays the program's output on `screen`, which is a terminal emulator, until that shows `text`.
fn wait_for(terminal: net.Conn, edit screen: tui.Pane, text: Str) {
  while not screen.frame(0).text().contains(text) {
    output = tasks.limit_waits(10s, () => terminal.next()) catch _ { none }
    _ = screen.push(output else panic("it didn't show {text}, but {screen.frame(0).text()}"))
  }
}

// Each step has to be shown within `limit`.
fn play(number: Int, script: [(Text, Text)], limit: Duration) {
  program = settings.program("PROGRAM") else panic("PROGRAM isn't set")
  options = exec.Start {
    input: :terminal,
    output: :terminal,
    rows: 24,
    columns: 80,
    input_permit: exec.any_input(),
  }

  :started(child) = exec.start("{program} {number}", options) else panic("it didn't start")
  terminal = Exec.stream(child, :input) else panic("it has no terminal")
  var screen = tui.Pane.new(80, 24, 0)
  wait_for(terminal, edit screen, "How to play")
  for (keys, expected) in script {
    started = Clock.monotonic()
    terminal.add(keys.bytes)
    wait_for(terminal, edit screen, expected)
    if Clock.monotonic() - started > limit { panic("it was slow to show {expected}") }
  }

  terminal.add(quit.bytes)

  // Read to the end, since it can't end while the terminal's buffer is full.
  while tasks.limit_waits(10s, () => terminal.next()) is not none {}
  if not exec.wait_for_end(child) is :exited(0) { panic("it didn't end cleanly") }
}

fn main() {
  play(number: 1, steps, limit: 10s)
  play(number: 4294967293, timed_steps, limit: 1s)
}
