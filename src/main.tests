// These tests run the real main on a fake terminal. Time is simulated, so waiting takes no time.
import sockets { FakeSignals }
import system { FakeEnv, FakeLog, FakeStdin, FakeStdout }
import unix { FakeTerminal }
import extra/tui
import /test/codes { ctrl_c, esc, left_arrow, quit, restart }
import ./helpers/attempts { in_camping }
import ./helpers/reading { read_keys }
import ./helpers/typing { terminal_bytes }

with Env = FakeEnv.new(),
  Log = FakeLog.new(),
  Signals = FakeSignals.new(),
  Stdin = FakeStdin { input: [], stays_open: true },
  Stdout, Console = FakeStdout.new(),
  Terminal = FakeTerminal.new()

test "Ctrl-Q quits, and the terminal is put back" {
  // If the key were lost, the program would rightly keep running.
  run_as_written()
  Stdin.after(1s, " ")
  Stdin.after(2s, quit)
  expect main() == 0 and Terminal.mode is :normal
  expect Stdout.out.contains("Orders")
}

test "Ctrl-C isn't a success" {
  run_as_written()
  Stdin.after(1s, ctrl_c)
  expect main() == 130
}

test "the terminal is put back after SIGTERM" {
  run_as_written()  // If the signal were lost, the program would rightly keep running.
  Signals.after(1s, :term)
  _ = main()
  expect Terminal.mode is :normal and Signals.exit_signal == :term
}

test "it says so if there's no terminal" {
  Terminal.attached = false
  expect main() == 1 and Log.lines.any(line => line.contains("can't use the terminal"))
}

test "the command line chooses the round and the level" {
  run_as_written()
  Env.arguments = ["4294967295", "--level", "5"]
  Stdin.after(1s, quit)
  expect main() == 0
  expect Stdout.out.contains("Round 4294967295") and Stdout.out.contains("Level 5/5")
}

test "a round or a level that's out of range is refused" {
  run_as_written()
  Env.arguments = [each("-1", "4294967296", "--level=0", "--level=6")]
  expect main() == 2 and Stdout.out.is_empty()
}

test "Esc and a quick letter are two keys" {
  run_as_written()
  Env.arguments = ["1"]
  Stdin.after(1s, " s\t{esc}ed\r")
  Stdin.after(2s, quit)
  expect main() == 0 and Stdout.out.contains("Fetched the seeds.")
}

// Runs the program for five seconds, and gives the last screen that it drew.
fn last_screen() -> Text {
  Stdin.after(5s, quit)
  expect main() == 0
  var screen = tui.Pane.new(Terminal.columns, Terminal.rows, 0)
  (drawn, _) = Stdout.out.cut_bytes("\x1b[?1049l")  // This puts the shell's screen back.
  _ = screen.push(drawn)
  screen.frame(0).text()
}

test "a window that's too small says just that, and Ctrl-Q still quits" {
  run_as_written()
  Env.arguments = ["7"]
  Terminal.rows = 23
  expect last_screen().trim() == "Make the window at least 80 by 24 to see the stockroom."
}

test "Alt and a capital O is neither key, and Alt and an arrow is Esc and that arrow" {
  run_as_written()
  (typed, search, message) = each(
    ("O", "CAMPING: █", "Fetched the compass."),
    (left_arrow, "everything: █", "The arrow keys died years ago."),
  )
  Env.arguments = ["7"]
  Stdin.after(1s, " {in_camping}")
  Stdin.after(2s, esc + typed)
  screen = last_screen()
  expect screen.contains("Search {search}") and screen.contains(message)
  expect screen.contains("Presses 4 ")
}

test "the parts of a key's code count as separate keys if they arrive well apart" {
  run_as_written()
  (first, gap, second, search, presses) = each(
    (esc, 30ms, "[D", "CAMPING: █", 4),
    (esc, 80ms, "[D", "everything: d█", 5),
    ("{esc}[", 80ms, "D", "CAMPING: d█", 5),
  )
  Env.arguments = ["7"]
  Stdin.after(1s, " {in_camping}{first}")
  Stdin.after(1s + gap, second)
  screen = last_screen()
  expect screen.contains("Search {search}") and screen.contains("Presses {presses} ")
}

test "after an arrow that arrived in parts, Ctrl-R gets the round back at no cost in level" {
  run_as_written()
  Env.arguments = ["7"]
  Stdin.after(1s, " {in_camping}{esc}")
  Stdin.after(1s + 80ms, "[D")
  Stdin.after(2s, "{restart}{terminal_bytes(Round.new(7, 1).solution)}")
  expect last_screen().contains("next round (level 2)")
}

const readme: Str = embed "../README.md"

// The keys in the first column of the table in README.md's example.
fn example_keys() -> Text {
  (_, some(rest)) =
    readme.cut_text("| Keys | What happens |\n|-|-|\n") else panic("there's no table")
  rows = rest.cut_text("\n\n").0.lines()
  shown = rows.map(row => row.trim_prefix("| ").cut_text(" |").0.replace("`", ""))
  shown.map(cell => read_keys(cell.replace(" Backspace", "←"))).join("")
}

test "README.md's example runs as it's shown" {
  run_as_written()
  expect readme.contains("\ntmp/main 1\n")
  Env.arguments = ["1"]
  (typed, title) = each((" ", "╭ Orders "), (" {example_keys()}", "╭ You: "))
  Stdin.after(1s, typed)
  screen = last_screen()
  expect screen.contains(title) and readme.contains("```\n{screen.trim_end()}\n```")
}
