// These tests run the real main on a fake terminal. Time is simulated, so waiting takes no time.
import sockets { FakeSignals }
import system { FakeEnv, FakeLog, FakeStdin, FakeStdout }
import unix { FakeTerminal }

with Env = FakeEnv.new(),
  Log = FakeLog.new(),
  Signals = FakeSignals.new(),
  Stdin = FakeStdin { input: [], stays_open: true },
  Stdout, Console = FakeStdout.new(),
  Terminal = FakeTerminal.new()

test "Ctrl-Q quits, and the terminal is put back" {
  // If the key were lost, the program would rightly keep running.
  run_as_written()
  Stdin.after(1s, " ")
  Stdin.after(2s, "\x11")
  expect main() == 0 and Terminal.mode is :normal
  expect Stdout.out.contains("Orders")
}

test "Ctrl-C isn't a success" {
  run_as_written()
  Stdin.after(1s, "\x03")
  expect main() == 130
}

test "the terminal is put back after SIGTERM" {
  run_as_written()  // If the signal were lost, the program would rightly keep running.
  Signals.after(1s, :term)
  _ = main()
  expect Terminal.mode is :normal and Signals.exit_signal == :term
}

test "it says so if there's no terminal" {
  Terminal.attached = false
  expect main() == 1 and Log.lines.any(line => line.contains("can't use the terminal"))
}

test "the command line chooses the round and the level" {
  run_as_written()
  Env.arguments = ["4294967295", "--level", "5"]
  Stdin.after(1s, "\x11")
  expect main() == 0
  expect Stdout.out.contains("Round 4294967295") and Stdout.out.contains("Level 5/5")
}

test "a round or a level that's out of range is refused" {
  run_as_written()
  Env.arguments = [each("-1", "4294967296", "--level=0", "--level=6")]
  expect main() == 2 and Stdout.out.is_empty()
}

test "Esc and a quick letter are two keys" {
  run_as_written()
  Env.arguments = ["1"]
  Stdin.after(1s, " s\t\x1bed\r")
  Stdin.after(2s, "\x11")
  expect main() == 0 and Stdout.out.contains("Fetched the seeds.")
}
