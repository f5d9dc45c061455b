// A Session runs the view with no terminal.

const up = "\x1b[A"
const down = "\x1b[B"
const right = "\x1b[C"
const left = "\x1b[D"

// Types these keys, and returns the text on the screen.
fn type_keys(edit state: App, keys: Str, size: (Int, Int) = (80, 24)) -> Text {
  var session = ui.Session.new(size)
  session.send_keys(keys, uses_alt: false)
  session.render((edit provider) => with ui.View = edit provider { show(edit state) }).text()
}

fn screen_after(keys: Str) -> Text {
  var state = App.new(1)
  type_keys(edit state, keys)
}

// The words of the first row that has `marker`, from there to the edge of its panel.
fn words_from(screen: Str, marker: Str) -> Text {
  (_, some(rest)) = screen.cut_text(marker) else panic("{marker} isn't in\n{screen}")
  rest.cut_text("│").0.words().list().join(" ")
}

test "the table starts blank, beside each plant's own flower" {
  screen = screen_after("")
  expect words_from(screen, "│A") == "✿ crimson flat [·] · · ·"
  expect words_from(screen, "│F") == "● crimson pompon · · · ·"
}

test "digits fill the cell under the cursor, and Backspace clears it" {
  expect words_from(screen_after("3{right}2{right}15"), "│A") == "✿ crimson flat 3 2 [1] ·"
  expect words_from(screen_after("3l2h\x7f"), "│A") == "✿ crimson flat [·] 2 · ·"
  expect words_from(screen_after("{down}j1"), "│C").contains("[1]")
}

test "the cursor wraps around" {
  expect words_from(screen_after("{up}{left}4"), "│F") == "● crimson pompon · · · [4]"
}

test "a guess that contradicts the plant's own flower is marked" {
  expect words_from(screen_after("0"), "│A") == "✿ crimson flat [0] · · · ≠"
}

test "a small terminal is asked to grow, and takes no guesses meanwhile" {
  var state = App.new(1)
  expect type_keys(edit state, "3", each((79, 24), (80, 23))).contains("Please enlarge")
  expect state.game.guess(:a).cell(:red) is none
}

test "a large terminal has the board in its middle" {
  var state = App.new(1)
  expect type_keys(edit state, "", (120, 40)).lines()[8].starts_with(" ".repeat(21) + "What the")
}
