// These tests run the real main on a fake terminal. Time is simulated, so waiting takes no time.
import sockets { FakeSignals }
import system { FakeEnv, FakeLog, FakeStdin, FakeStdout }
import unix { FakeTerminal }

with Env = FakeEnv.new(),
  Log = FakeLog.new(),
  Signals = FakeSignals.new(),
  Stdin = FakeStdin { input: [], stays_open: true },
  Stdout, Console = FakeStdout.new(),
  Terminal = FakeTerminal.new()

test "q quits, and the terminal is put back" {
  // If the q were lost, the program would rightly keep running.
  run_as_written()
  Stdin.after(1s, "\r2")
  Stdin.after(2s, "q")
  expect main() == 0 and Terminal.mode is :normal
  expect Stdout.out.contains("You've inherited") and Stdout.out.contains("[2]")
}

test "Ctrl-C isn't a success" {
  run_as_written()
  Stdin.after(1s, "\x03")
  expect main() == 130
}

test "Ctrl-C doesn't ask first, even with seedlings to lose" {
  run_as_written()
  Env.arguments = ["--puzzle", "1"]
  Stdin.after(1s, "\rs")
  Stdin.after(2s, "\x03")
  expect main() == 130 and Terminal.mode is :normal
  expect Stdout.out.contains("18 seedlings") and not Stdout.out.contains("Quit?")
}

test "the terminal is put back after SIGTERM" {
  run_as_written()  // If the signal were lost, the program would rightly keep running.
  Signals.after(1s, :term)
  _ = main()
  expect Terminal.mode is :normal and Signals.exit_signal == :term
}

test "it says so if there's no terminal" {
  Terminal.attached = false
  expect main() == 1 and Log.lines.any(line => line.contains("can't use the terminal"))
}

test "--puzzle chooses the puzzle" {
  run_as_written()
  Env.arguments = ["--puzzle", "4821"]
  Stdin.after(1s, "\x03")
  expect main() == 130 and Stdout.out.contains("puzzle 4821")
}

test "a bad puzzle number is refused" {
  Env.arguments = ["--puzzle", each("-1", "dahlia", "99999999999999999999")]
  expect main() == 2
}
