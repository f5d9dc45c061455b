// Types into the built program, PROGRAM, on a terminal of its own, and checks what it draws.
import exec
import net
import tasks
import extra/tui

// Plays the program's output on `screen`, which is a terminal emulator, until that shows `text`.
fn wait_for(terminal: net.Conn, edit screen: tui.Pane, text: Str) {
  while not screen.frame(0).text().contains(text) {
    output = tasks.limit_waits(10s, () => terminal.next()) catch _ { none }
    _ = screen.push(output else panic("it didn't show {text}, but {screen.frame(0).text()}"))
  }
}

// Types each step's keys and waits for its text, and then quits.
fn play(program: exec.Command, steps: [(Str, Str)]) {
  options = exec.Start {
    input: :terminal,
    output: :terminal,
    rows: 24,
    columns: 80,
    input_permit: exec.any_input(),
  }

  :started(child) = exec.start(program, options) else panic("it didn't start")
  terminal = Exec.stream(child, :input) else panic("it has no terminal")
  var screen = tui.Pane.new(80, 24, 0)
  wait_for(terminal, edit screen, "You've inherited")

  for (keys, text) in steps {
    terminal.add(keys.bytes)
    wait_for(terminal, edit screen, text)
  }

  terminal.add("q".bytes)

  // Read to the end, since it can't end while the terminal's buffer is full.
  while tasks.limit_waits(10s, () => terminal.next()) is not none {}
  if not exec.wait_for_end(child) is :exited(0) { panic("it didn't end cleanly") }
}

fn main() {
  program = Env.get("PROGRAM") else panic("PROGRAM isn't set")

  // One whole game, with the most seedlings that a cross can have.
  play("{program}", [
    ("\r", "[·]"),
    ("ssssssss", "A×B: 144 seedlings"),
    ("2", "[2]"),
    ("wy", "Notebook"),
    ("\rry", "A note from next door"),
    ("\r\ry", "Score:"),
  ])

  // No puzzle has more tables than this one, and with nothing sown, every one of them has weight.
  // The pages then turn 100 times, and each turn weighs them all.
  keys = "j".repeat(100) + "\rn"
  play("{program} --puzzle 3", [
    ("\r2l2l2l4lj1l1l0l3lj1l2l2l1lj1l2l4l3lj3l1l0l3lj3l1l3l3", "Shapes best"),
    ("ry\r\ry", "Score:"),
    ("w", "The true count."),
    (keys, "Garden: 8 rows left"),
  ])

  // Undo has no limit, so the first of 1,001 changes is still there to come back to.
  (changes, undos) = ("01".repeat(500), "u".repeat(1000))
  play("{program} --puzzle 1", [
    ("\r4l", "4    [·]"),
    (changes + "j", "4     1 "),
    (undos, "4    [·]"),
    ("uu", "Nothing to undo."),
  ])
}
