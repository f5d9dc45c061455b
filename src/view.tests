// A Session runs the view with no terminal.

const up = "\x1b[A"
const down = "\x1b[B"
const right = "\x1b[C"
const left = "\x1b[D"

// Types these keys, and returns the text on the screen.
fn type_keys(edit state: App, keys: Str, size: (Int, Int) = (80, 24)) -> Text {
  var session = ui.Session.new(size)
  session.send_keys(keys, uses_alt: false)
  session.render((edit provider) => with ui.View = edit provider { show(edit state) }).text()
}

fn screen_after(keys: Str) -> Text {
  var state = App.new(1)
  type_keys(edit state, keys)
}

// The words of the first row that has `marker`, from there to the edge of its panel.
fn words_from(screen: Str, marker: Str) -> Text {
  (_, some(rest)) = screen.cut_text(marker) else panic("{marker} isn't in\n{screen}")
  rest.cut_text("│").0.words().list().join(" ")
}

test "the table starts blank, beside each plant's own flower" {
  screen = screen_after("")
  expect words_from(screen, "│A") == "✿ crimson flat [·] · · ·"
  expect words_from(screen, "│F") == "● crimson pompon · · · ·"
}

test "digits fill the cell under the cursor, and Backspace clears it" {
  expect words_from(screen_after("3{right}2{right}15"), "│A") == "✿ crimson flat 3 2 [1] ·"
  expect words_from(screen_after("3l2h\x7f"), "│A") == "✿ crimson flat [·] 2 · ·"
  expect words_from(screen_after("{down}j1"), "│C").contains("[1]")
}

test "the cursor wraps around" {
  expect words_from(screen_after("{up}{left}4"), "│F") == "● crimson pompon · · · [4]"
}

test "a guess that contradicts the plant's own flower is marked" {
  expect words_from(screen_after("0"), "│A") == "✿ crimson flat [0] · · · ≠"
}

test "a small terminal is asked to grow, and takes no guesses meanwhile" {
  var state = App.new(1)
  expect type_keys(edit state, "3", each((79, 24), (80, 23))).contains("Please enlarge")
  expect state.game.guess(:a).cell(:red) is none
}

test "a large terminal has the board in its middle" {
  var state = App.new(1)
  expect type_keys(edit state, "", (120, 40)).lines()[8].starts_with(" ".repeat(21) + "What the")
}

fn sown(keys: Str) -> List<Text> {
  var state = App.new(1)
  _ = type_keys(edit state, keys)
  state.game.garden.map(row => row.cross.title())
}

test "two letters in either order and either case name a pair, and s sows it" {
  expect sown("sfcssDE\rs") == ["A×B", "C×F", "C×F", "D×E"]
  expect screen_after("fcs").contains("Garden: 7 rows left")
}

test "a pair that's half named, or a plant with itself, isn't sown" {
  expect sown("cs").is_empty() and sown("ccs").is_empty()
  expect sown("ccds") == ["C×D"] and sown("c\x1bs") == ["A×B"]
}

test "a notice lasts until the next key" {
  expect screen_after("cc").contains("can't pollinate itself")
  expect not screen_after("ccj").contains("can't pollinate itself")
}

test "a full garden says so" {
  expect sown("s".repeat(9)).size == 8
    and screen_after("s".repeat(9)).contains("The garden is full")
}

test "Tab and Shift-Tab go around the sown crosses" {
  expect sown("sscdsefs\t\ts").last() == "C×D"
  expect sown("sscdsefs\t\x1b[Zs").last() == "E×F"
  expect sown("\ts") == ["A×B"]
}

test "a row shows the verdict on its parents' guesses" {
  expect words_from(screen_after("s"), "│A×B").ends_with("… open")
  expect words_from(screen_after("s0j0"), "│A×B").ends_with("✗ impossible")
}
