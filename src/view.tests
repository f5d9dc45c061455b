// The layout on each size of terminal, the status line and the key line.
import ./screens { open_request, screen_after, state_after }

test "a small terminal is asked to grow, and takes no guesses meanwhile" {
  var state = App.new(1)
  screen = screens.type_keys(edit state, "3", each((79, 24), (80, 23))).text()
  expect screen.contains("Please enlarge")
  expect state.game.guess(:a).cell(:red) is none
}

test "a large terminal has the board in its middle" {
  var state = App.new(1)
  screen = screens.type_keys(edit state, "", (120, 40)).text()
  expect screen.lines()[8].starts_with(" ".repeat(21) + "What the")
}

test "on a small terminal, no key changes the game, whatever box was open" {
  var state =
    state_after("4s" + each("", "w", "r", open_request, "{open_request}\r", "{open_request}\ry"))
  before = copy state.game
  for keys in ["3", "u", "cd", "s", "\t", "y", "w", "y", "r", "\r", "y", "n", " ", "?", "\x1b"] {
    expect screens.type_keys(edit state, keys, (79, 24)).text().contains("Please enlarge")
    expect (state.game.number, state.game.stage) == (before.number, before.stage)
    expect state.game.garden == before.garden and state.game.guesses == before.guesses
    expect state.game.pages_read == before.pages_read
  }
}

test "q works on a small terminal, whatever box was open" {
  var state = state_after("sr")
  expect screens.type_keys(edit state, "y", (60, 20)).text().contains("Please enlarge")
  expect state.game.stage == :sowing
  expect screens.type_keys(edit state, "q", (60, 20)).text().contains("Quit?")
}

test "the key line lists each stage's keys" {
  (keys, listed) = each(
    ("", " ←↑↓→ move 0-4 guess a-f pair Tab next s sow r request w notebook ? help q quit"),
    (open_request, " ←↑↓→ move 0-4 guess a-f pair Tab next Enter choose w notebook ? help q quit"),
    ("{open_request}\ry", " n new puzzle w notebook ? help q quit"),
  )
  expect screen_after(keys).lines()[23].trim_end() == listed
}

test "a notice lasts until the next key" {
  expect screen_after("cc").contains("can't pollinate itself")
  expect not screen_after("ccj").contains("can't pollinate itself")
}
