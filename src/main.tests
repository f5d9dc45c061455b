// These tests run the real main on a fake terminal. Time is simulated, so waiting takes no time.
import sockets { FakeSignals }
import system { FakeEnv, FakeLog, FakeStdin, FakeStdout }
import unix { FakeTerminal }
import extra/tui { Color, Frame }
import ./flowers { Form, Trait }
import ./screens { strip }

with Env = FakeEnv.new(),
  Log = FakeLog.new(),
  Signals = FakeSignals.new(),
  Stdin = FakeStdin { input: [], stays_open: true },
  Stdout, Console = FakeStdout.new(),
  Terminal = FakeTerminal.new()

test "q quits, and the terminal is put back" {
  // If the q were lost, the program would rightly keep running.
  run_as_written()
  Stdin.after(1s, "\r2")
  Stdin.after(2s, "q")
  expect main() == 0 and Terminal.mode is :normal
  expect Stdout.out.contains("You've inherited") and Stdout.out.contains("[2]")
}

test "Ctrl-C isn't a success" {
  run_as_written()
  Stdin.after(1s, "\x03")
  expect main() == 130
}

test "Ctrl-C doesn't ask first, even with seedlings to lose" {
  run_as_written()
  Env.arguments = ["--puzzle", "1"]
  Stdin.after(1s, "\rs")
  Stdin.after(2s, "\x03")
  expect main() == 130 and Terminal.mode is :normal
  expect Stdout.out.contains("18 seedlings") and not Stdout.out.contains("Quit?")
}

test "the terminal is put back after SIGTERM" {
  run_as_written()  // If the signal were lost, the program would rightly keep running.
  Signals.after(1s, :term)
  _ = main()
  expect Terminal.mode is :normal and Signals.exit_signal == :term
}

test "it says so if there's no terminal" {
  Terminal.attached = false
  expect main() == 1 and Log.lines.any(line => line.contains("can't use the terminal"))
}

test "--puzzle chooses the puzzle" {
  run_as_written()
  Env.arguments = ["--puzzle", "4821"]
  Stdin.after(1s, "\x03")
  expect main() == 130 and Stdout.out.contains("puzzle 4821")
}

test "a bad puzzle number is refused" {
  Env.arguments = ["--puzzle", each("-1", "dahlia", "99999999999999999999")]
  expect main() == 2
}

// What a terminal with these variables shows of this puzzle, once the help is closed and these keys
// are typed. Unlike a Session's frame, it has the colors that were really sent.
fn screen_on(variables: [(Str, Str)], puzzle: Size, keys: Str) -> Frame {
  run_as_written()
  Env.vars = Map.of(variables, ((name, value)) => (copy name, copy value))
  Env.arguments = ["--puzzle", "{puzzle}"]
  Stdout.out.clear()
  Stdin.after(1s, "\r{keys}")
  Stdin.after(2s, "\x03")
  expect main() == 130

  var pane = tui.Pane.new(80, 24, 0)
  _ = pane.push(Stdout.out.cut_bytes("\x1b[?1049l").0)  // That leaves the game's screen.
  pane.frame(0)
}

// The color of this word in the field guide.
fn guide_color(screen: Frame, color: Form) -> Color {
  for row in 3..6 {
    guide = strip(screen, row, 46, 79)
    (before, after) = guide.text.cut_text("■ {color.name}")
    if after is not none { return guide.styles[before.char_count()].color }
  }

  panic("the guide has no {color.name}")
}

test "with 16 colors, yellow and orange seedlings are told apart" {
  screen = screen_on([("TERM", each("xterm", "screen", "linux"))], 1, "bcs")
  (yellow, orange) = (guide_color(screen, :yellow), guide_color(screen, :orange))
  row = strip(screen, 11, 5, 23).styles.map(style => style.color)
  expect (row[0], row[1]) == (yellow, orange)
  expect (row.count(color => color == yellow), row.count(color => color == orange)) == (5, 13)
  expect Set.of(Trait.color.forms().map(color => guide_color(screen, color))).size == 5
}
