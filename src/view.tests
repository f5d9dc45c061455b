// The layout on each size of terminal, the status line and the key line.
import ./screens { open_request, screen_after, state_after, status_after, words_from }

test "a small terminal is asked to grow, and takes no guesses meanwhile" {
  var state = App.new(1)
  screen = screens.type_keys(edit state, "3", each((79, 24), (80, 23))).text()
  expect screen.contains("Please enlarge")
  expect state.game.guess(:a).cell(:red) is none
}

test "a large terminal has the board in its middle" {
  var state = App.new(1)
  screen = screens.type_keys(edit state, "", (120, 40)).text()
  expect screen.lines()[8].starts_with(" ".repeat(21) + "What the")
}

test "on a small terminal, no key changes the game, whatever box was open" {
  var state =
    state_after("4s" + each("", "w", "r", open_request, "{open_request}\r", "{open_request}\ry"))
  before = copy state.game
  for keys in ["3", "u", "cd", "s", "\t", "y", "w", "y", "r", "\r", "y", "n", " ", "?", "\x1b"] {
    expect screens.type_keys(edit state, keys, (79, 24)).text().contains("Please enlarge")
    expect (state.game.number, state.game.stage) == (before.number, before.stage)
    expect state.game.garden == before.garden and state.game.guesses == before.guesses
    expect state.game.pages_read == before.pages_read
  }
}

test "q works on a small terminal, whatever box was open" {
  var state = state_after("sr")
  expect screens.type_keys(edit state, "y", (60, 20)).text().contains("Please enlarge")
  expect state.game.stage == :sowing
  expect screens.type_keys(edit state, "q", (60, 20)).text().contains("Quit?")
}

test "the key line lists each stage's keys" {
  (keys, listed) = each(
    ("", " ←↑↓→ move 0-4 guess a-f pair Tab next s sow r request w notebook ? help q quit"),
    (open_request, " ←↑↓→ move 0-4 guess a-f pair Tab next Enter choose w notebook ? help q quit"),
    ("{open_request}\ry", " n new puzzle w notebook ? help q quit"),
  )
  expect screen_after(keys).lines()[23].trim_end() == listed
}

test "the status line and the garden ask for the second parent" {
  expect status_after("c") == "Cross C with which plant? Press its letter, or Esc."
  expect screen_after("c").contains("Name the second parent.")
}

test "while a pair is half named, s and Enter only say what's missing" {
  (sowing, choosing) = ("cs", "{open_request}c\r")
  expect status_after(each(sowing, choosing)) == "Press the second parent's letter first, or Esc."
  expect screen_after(sowing).contains("Garden: 8 rows left")
  expect state_after(choosing).dialog is none
}

test "for a pair that isn't sown, the status line says how to sow it, until the garden is full" {
  expect status_after("") == "Press two plants' letters to pair them, and s to sow their seeds."
  keys = "s".repeat(8) + "cd"
  expect status_after(keys) == "C×D wasn't sown, so these numbers rest on your table alone."
  expect screen_after(keys).contains("r opens the request.")
}

test "a warning about the cursor's own plant comes before the explanation of a verdict" {
  expect words_from(screen_after("abs0"), "│A×B").ends_with("✗ impossible")
  expect status_after("abs0") == "≠ With these counts, A itself wouldn't bloom crimson flat."
  expect status_after("abs0j")
    == "Impossible: these counts give no crimson seedlings, and A×B has 14."
}

test "a notice lasts until the next key" {
  expect screen_after("cc").contains("can't pollinate itself")
  expect not screen_after("ccj").contains("can't pollinate itself")
}
