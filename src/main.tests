// These tests run the real main on a fake terminal. Time is simulated, so waiting takes no time.
import sockets { FakeSignals }
import system { FakeEnv, FakeLog, FakeStdin, FakeStdout }
import unix { FakeTerminal }
import extra/tui { Color, Frame }
import ./flowers { Form, Trait }
import ./screens { legend, open_request, strip }

with Env = FakeEnv.new(),
  Log = FakeLog.new(),
  Signals = FakeSignals.new(),
  Stdin = FakeStdin { input: [], stays_open: true },
  Stdout, Console = FakeStdout.new(),
  Terminal = FakeTerminal.new()

test "q quits, and the terminal is put back" {
  // If the q were lost, the program would rightly keep running.
  run_as_written()
  Stdin.after(1s, "\r2")
  Stdin.after(2s, "q")
  expect main() == 0 and Terminal.mode is :normal
  expect Stdout.out.contains("You've inherited") and Stdout.out.contains("[2]")
}

test "q doesn't ask after a guess and a page, if nothing is sown" {
  run_as_written()
  Env.arguments = ["--puzzle", "1"]
  Stdin.after(1s, "\r4wy")
  Stdin.after(2s, "\rq")
  expect main() == 0
  expect Stdout.out.contains("Your guess.") and not Stdout.out.contains("Quit?")
}

test "Ctrl-C isn't a success" {
  run_as_written()
  Stdin.after(1s, "\x03")
  expect main() == 130
}

test "Ctrl-C doesn't ask first, even with seedlings to lose" {
  run_as_written()
  Env.arguments = ["--puzzle", "1"]
  Stdin.after(1s, "\rs")
  Stdin.after(2s, "\x03")
  expect main() == 130 and Terminal.mode is :normal
  expect Stdout.out.contains("18 seedlings") and not Stdout.out.contains("Quit?")
}

test "the terminal is put back after SIGTERM" {
  run_as_written()  // If the signal were lost, the program would rightly keep running.
  Signals.after(1s, :term)
  _ = main()
  expect Terminal.mode is :normal and Signals.exit_signal == :term
}

test "it says so if there's no terminal" {
  Terminal.attached = false
  expect main() == 1 and Log.lines.any(line => line.contains("can't use the terminal"))
}

test "--puzzle chooses the puzzle" {
  run_as_written()
  Env.arguments = ["--puzzle", "4821"]
  Stdin.after(1s, "\x03")
  expect main() == 130 and Stdout.out.contains("puzzle 4821")
}

test "a bad puzzle number is refused" {
  Env.arguments = ["--puzzle", each("-1", "dahlia", "99999999999999999999")]
  expect main() == 2
}

// What a terminal with these variables shows of this puzzle, once the help is closed and these keys
// are typed. Unlike a Session's frame, it has the colors that were really sent.
fn screen_on(variables: [(Str, Str)], puzzle: Size, keys: Str) -> Frame {
  run_as_written()
  Env.vars = Map.of(variables, ((name, value)) => (copy name, copy value))
  Env.arguments = ["--puzzle", "{puzzle}"]
  Stdout.out.clear()
  Stdin.after(1s, "\r{keys}")
  Stdin.after(2s, "\x03")
  expect main() == 130

  var pane = tui.Pane.new(80, 24, 0)
  _ = pane.push(Stdout.out.cut_bytes("\x1b[?1049l").0)  // That leaves the game's screen.
  pane.frame(0)
}

// The color of this word in the field guide.
fn guide_color(screen: Frame, color: Form) -> Color {
  for row in 3..6 {
    guide = strip(screen, row, 46, 79)
    (before, after) = guide.text.cut_text("■ {color.name}")
    if after is not none { return guide.styles[before.char_count()].color }
  }

  panic("the guide has no {color.name}")
}

test "with 16 colors, yellow and orange seedlings are told apart" {
  screen = screen_on([("TERM", each("xterm", "screen", "linux"))], 1, "bcs")
  (yellow, orange) = (guide_color(screen, :yellow), guide_color(screen, :orange))
  row = strip(screen, 11, 5, 23).styles.map(style => style.color)
  expect (row[0], row[1]) == (yellow, orange)
  expect (row.count(color => color == yellow), row.count(color => color == orange)) == (5, 13)
  expect Set.of(Trait.color.forms().map(color => guide_color(screen, color))).size == 5
}

// The first puzzle whose request has this color.
fn puzzle_wanting(color: Form) -> Size {
  var number = 0
  while screens.answers(Game.new(number)).puzzle.request.color != color { number += 1 }
  number
}

fn is_pixel(char: Char) -> Bool { char is '█' | '▀' | '▄' }

// The color of each pixel in the picture of a flower.
fn pixels(screen: Frame) -> List<Color> {
  var found = List<Color>()
  for run in screen.runs().flat_map(row => row) {
    for char in run.text.chars {
      if is_pixel(char) { found.push(run.style.color) }
      if is_pixel(char) and run.style.background != :usual { found.push(run.style.background) }
    }
  }

  found
}

// The other tests check the screen in 256 colors, so that says which cells show which flower color.
// The keys stop at the garden, a page, the request's note, the list of pairs and the result.
test "with 16 colors, each flower color is its own, and the same wherever it's shown" {
  set_time_limit(120s)
  (sixteen, colors) = ([("TERM", "xterm")], Trait.color.forms())
  wanted = each(colors)
  (keys, has_picture) = each(
    ("", false),
    ("wy", false),
    ("ry", true),
    (open_request, false),
    ("{open_request}\ry", true),
  )
  (puzzle, sowing) = (puzzle_wanting(wanted), "abscdsefs")

  guide = screen_on(sixteen, puzzle, "")
  shown = colors.map(color => guide_color(guide, color))
  expect Set.of(shown).size == 5

  screen = screen_on(sixteen, puzzle, sowing + keys)
  full = screen_on([("TERM", "xterm-256color")], puzzle, sowing + keys)
  for row in 0..24 {
    (cells, full_cells) = (strip(screen, row, 0, 80), strip(full, row, 0, 80))
    for column, char in full_cells.text.char_list() {
      if char == ' ' or is_pixel(char) { continue }
      at = colors.find_where(color => legend(color).1 == full_cells.styles[column].color)
        else continue
      expect cells.styles[column].color == shown[at]
    }
  }

  // A picture is of the wanted color, apart from a small eye that's of no flower's.
  picture = pixels(screen)
  eye = picture.filter(color => color != guide_color(guide, wanted))
  expect picture.is_empty() != has_picture
  expect 4 * eye.size <= picture.size and not eye.any(color => shown.has(color))
}

test "with 16 colors, a new puzzle has the same ones" {
  (first, next) =
    (screen_on([("TERM", "xterm")], 1, ""), screen_on([("TERM", "xterm")], 1, "{open_request}\ryn"))
  expect next.text().contains("Garden: 8 rows left")
  for color in Trait.color.forms() { expect guide_color(next, color) == guide_color(first, color) }
}

test "with more colors, or with none, the flowers are drawn as the other tests see them" {
  (variables, has_color) = each(
    ([("TERM", "xterm-256color"), ("COLORTERM", "")], true),
    ([("TERM", "xterm"), ("COLORTERM", "truecolor")], true),
    ([("TERM", "xterm"), ("NO_COLOR", "1")], false),
  )
  keys = each("bcs", "ry")
  var state = App.new(1)
  (screen, asked_for) = (screen_on(variables, 1, keys), screens.type_keys(edit state, keys))
  for row in 0..24 {
    (cells, asked) = (strip(screen, row, 0, 80), strip(asked_for, row, 0, 80))
    expect cells.text == asked.text
    for column, char in asked.text.char_list() {
      if char == ' ' { continue }
      expect cells.styles[column].color
        == if has_color { asked.styles[column].color } else { :usual }
    }
  }
}
