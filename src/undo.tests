// Undo, as it's seen and used on the screen. What it does to a held pair is in held_pairs.tests.
import random
import ./app { App }
import ./crosses { Pot }
import ./guesses { Guess }
import ./screens {
  down, eight_rows, open_request, right, screen_after, state_after, status_after, true_table,
}

// Each plant's four cells, with the cursor's in brackets.
fn table_after(keys: Str) -> Text {
  var state = App.new(1)
  screen = screens.type_keys(edit state, keys)
  Pot.all.map(pot => screens.strip(screen, 3 + Int(pot), 20, 42).text.replace(" ", "")).join(" ")
}

test "with no change left, u only says so, until the next key" {
  start = each("", "4u", "abscdjl", "sc", open_request)
  (before, after) = (screen_after(start), screen_after(start + "u"))
  expect status_after(start + "u") == "Nothing to undo."
  expect after.lines()[..22] == before.lines()[..22] and after.lines()[23] == before.lines()[23]
  expect screen_after(start + "uj") == screen_after(start + "j")
}

test "u brings back the old count, and then the blank" {
  expect table_after("43u") == "[4]··· ···· ···· ···· ···· ····"
  expect screen_after("43uu") == screen_after("")
  expect status_after("43uuu") == "Nothing to undo."
}

test "typing the count that's there, or clearing a blank, isn't a change" {
  expect table_after("44{right} u") == "[·]··· ···· ···· ···· ···· ····"
  expect status_after("44{right} uu") == "Nothing to undo."
}

test "u moves the cursor to each change, and goes on with the earlier ones after a new one" {
  keys = "4{right}3{down}2 {down}{down}"
  expect table_after(keys + "u") == "43·· ·[2]·· ···· ···· ···· ····"
  expect table_after(keys + "uu") == "43·· ·[·]·· ···· ···· ···· ····"
  expect table_after(keys + "uuu") == "4[·]·· ···· ···· ···· ···· ····"
  expect table_after(keys + "uuu1u") == "4[·]·· ···· ···· ···· ···· ····"
  expect table_after(keys + "uuu1uu") == "[·]··· ···· ···· ···· ···· ····"
}

test "u brings back the pair that was on show before the guess turned from it" {
  expect screen_after("abscds4").contains("╭ A×B: 18 seedlings")
  expect screen_after("abscds4u").contains("╭ C×D: 18 seedlings")
  expect screen_after("abscds4u") == screen_after("abscds")
}

test "the standings and verdicts follow u, all the way back to the blank table" {
  keys = "{eight_rows}{true_table}30"
  expect screen_after(keys).contains("Colors impossible")
  expect screen_after(keys + "u").contains("Colors 10^5× worse")
  expect screen_after(keys + "uu").contains("Colors 38× worse")
  expect screen_after(keys + "uu").count("✓ fits") == 8
  expect screen_after(keys + "uu" + "u".repeat(24)) == screen_after(eight_rows)
}

test "u works after the request is opened, and the odds follow" {
  keys = eight_rows + open_request + true_table
  expect screen_after(keys).contains("A×D    25.0%")
  expect screen_after(keys + "l2").contains("A×D    41.7%")
  expect screen_after(keys + "l2u").contains("A×D    25.0%")
}

test "u does nothing while a box is open" {
  box = each("?", "q", "r", "ry", "w", "wy", "{open_request}\r")
  expect state_after("s4{box}").dialog is not none
  expect screen_after("s4{box}u") == screen_after("s4{box}")
  expect table_after("s4{box}u\x1b") == "[4]··· ···· ···· ···· ···· ····"
}

test "a first letter goes on waiting" {
  expect table_after("4?u\r") == "[4]··· ···· ···· ···· ···· ····"
  expect table_after("4?u\rcud") == "[·]··· ···· ···· ···· ···· ····"
  expect screen_after("4?u\rcud").contains("╭ C×D: not sown")
  expect screen_after("cud").contains("╭ C×D: not sown")
}

test "u does nothing after the final choice, and a new puzzle has nothing to undo" {
  keys = "{open_request}4df\ry"
  expect screen_after(keys).contains("Table: 1 of 24")
  expect screen_after(keys + "u") == screen_after(keys)
  expect status_after(keys + "nu") == "Nothing to undo."
}

test "with no pair held, u brings back the earlier pair though I've sown since, and the garden says so" {
  expect table_after("4cdsu") == "[·]··· ···· ···· ···· ···· ····"
  expect screen_after("4cdsu").contains("╭ A×B:")
  expect screen_after("4cdsu").contains("s sows 18 seeds of A×B.")
}

test "u gives back no row or page, and doesn't seal the request again" {
  moves = "abscdswy\r{open_request}"
  game = state_after("4{moves}u").game
  expect game.guess(:a).cell(:red) is none and game.garden == state_after(moves).game.garden
  expect game.pages_read == [Pot.a] and game.stage == :choosing
}

// The model keeps the whole interface as it was before each key that changed the table.
test "whatever else is pressed, u goes back through the earlier tables, and no other key does" {
  set_time_limit(120s)
  var state = App.new(1), rng = random.new(each(0..4)), earlier = List<App>(), undone = 0
  for _ in 0..200 {
    keys = screens.active_keys(edit state)
    before = copy state
    key = keys[rng.below(keys.size)]
    is_undo = rng.chance(0.1) or key is :key(:char('u'), _)
    _ = if is_undo { screens.type_keys(edit state, "u") } else { screens.press(edit state, key) }

    if state.game.stage is :finished(_) {
      state = App { ..before, dialog: none }
    } else if not is_undo {
      if state.game.guesses != before.game.guesses { earlier.push(before) }
    } else if before.dialog is none and earlier.pop() is some(wanted) {
      expect state.game.guesses == wanted.game.guesses
      expect (state.pot, state.gene) == (wanted.pot, wanted.gene)
      expect state.cross == if before.is_held { before.cross } else { wanted.cross }
      undone += 1
    } else {
      expect state.game.guesses == before.game.guesses
    }
  }

  expect undone >= 5
  for wanted in reverse earlier {
    state.undo()
    expect state.game.guesses == wanted.game.guesses
  }

  expect state.game.guesses == [Guess {}; 6] and state.game.undo() is none
}
