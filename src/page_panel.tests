// The notebook, as it's seen and used on the screen. Its question is in questions.tests.
import random
import ./app { App }
import ./screens { eight_rows, open_request, screen_after, state_after }

fn page_rows(screen: Str) -> List<Text> { screens.box_rows(screen, "Notebook") }

fn heading_after(keys: Str) -> Text? { page_rows(screen_after(keys)).first() }

// The four genes' lines.
fn page_after(keys: Str) -> List<Text> { copy page_rows(screen_after(keys))[3..7] }

test "before anything is sown, a page goes by the plant's own flower" {
  expect page_rows(screen_after("wnwy"))[..7] == [
    "A ✿ crimson flat",
    "",
    "copies 0 1 2 3 4",
    "Red ≠ ≠ ≠ 50% 50%",
    "Yellow 20% 20% 20% 20% 20%",
    "Ball 33% 33% 33% ≠ ≠",
    "Curl 50% 50% ≠ ≠ ≠",
  ]
}

test "a page reopens without asking, up to date, even from a cross that the plant isn't in" {
  expect page_after("wnwy\rabsw") == [
    "Red ≠ ≠ ≠ 6% 94%",
    "Yellow 10% 14% 20% 27% 29%",
    "Ball ✗A×B 15% 85% ≠ ≠",
    "Curl ✗A×B 100% ≠ ≠ ≠",
  ]
  expect page_after("wnwy\rabsw\rbdsw")[1..3]
    == ["Yellow 20% 20% 20% 20% 20%", "Ball ✗A×B 13% 87% ≠ ≠"]
}

test "a count that's all but certain isn't 100%, and its rival isn't 0%" {
  page = page_after("abs".repeat(8) + "wy")
  expect page[0] == "Red ≠ ≠ ≠ <1% >99%" and page[2] == "Ball ✗A×B 50% 50% ≠ ≠"
}

test "a full garden's page is the same after any guess, and after the request is opened" {
  guess = each("", "4l0l1l2l", screens.true_table)
  page = page_after("{eight_rows}jj{guess}{each("", open_request)}wy")
  expect page.map(row => row.replace("[", "").replace("]", "")) == [
    "Red 100% ≠ ≠ ≠ ≠",
    "Yellow ≠ ≠ 4% 96% ✗C×D",
    "Ball ≠ ≠ ≠ >99% <1%",
    "Curl ✗C×D ✗A×C <1% 33% 67%",
  ]
}

test "my guess is marked, even if it's ruled out, and a blank marks nothing" {
  expect page_after("{eight_rows}3jj0l4ll3wy") == [
    "Red [100%] ≠ ≠ ≠ ≠",
    "Yellow ≠ ≠ 4% 96% [✗C×D]",
    "Ball ≠ ≠ ≠ >99% <1%",
    "Curl ✗C×D ✗A×C <1% [33%] 67%",
  ]
}

// These read the pages of A, B and C, and leave the cursor on D.
const three_pages = "wy\rjwy\rjwy\rj"

test "after three pages, another plant's doesn't open, and I'm told which I've read" {
  start = three_pages + each("", open_request)
  expect screen_after(start + "w").contains("You've read your 3 pages: A, B and C.")
  expect heading_after(start + each("w", "wy")) is none
  expect heading_after(start + "wkkw") == "B ✶ orange spiky"
  expect screen_after("kwy\rkkwy\rkkwy\rkw").contains("You've read your 3 pages: B, D and F.")
}

test "the legend explains each mark, and has no true count before the final choice" {
  screen = screen_after("4wy")
  expect page_rows(screen)[8..11] == [
    "[ ] Your guess.",
    "≠ Ruled out by the plant's own flower.",
    "✗ Ruled out by that cross's seedlings.",
  ]
  expect not screen.contains("The true count.")
}

test "a page closes as the help does, and no other key does anything on it" {
  var page = state_after(each("", "s") + "wy")
  help = App { ..page, dialog: :help }
  var listening = copy help

  // A box also listens for the wheel, at its own place on the screen.
  expect screens.active_keys(edit page).filter(event => event is :key(_, _))
    == screens.active_keys(edit listening).filter(event => event is :key(_, _))
  for key in screens.active_keys(edit page) {
    var after_page = copy page, after_help = copy help
    _ = screens.press(edit after_page, key)
    _ = screens.press(edit after_help, key)
    expect after_page.dialog
      == if after_help.dialog == :help { page.dialog } else { after_help.dialog }
  }
}

test "reading a page leaves the table, the cursor and a held or half-named pair as they were" {
  start = each("", "abs3jl", "abscd", "abscde", "abs{open_request}df", "abs{open_request}d")
  reading = each("wy\r", "wy\x1b", "wy ", "wn", "w\x1b", "wyj3fs\t\rw\r")
  expect screen_after(start + reading) == screen_after(start)

  // A guess for A would turn to A×B if the pair had been released.
  expect screen_after(start + reading + "4") == screen_after(start + "4")
}

test "reading a page doesn't change the seedlings still to come, or the score" {
  (reader, plain) = (state_after("abscdwy\r4s"), state_after("abscds"))
  expect reader.game.guess(:a).cell(:red) == 4 and reader.game.garden == plain.game.garden
  expect reader.game.garden.map(row => row.cross.title()) == ["A×B", "C×D"]
  expect screen_after("{three_pages}{open_request}ad\ry").contains("Score: 50 of 100")
}

// Three pages are read, the cursor is on D, and the final choice is made.
const to_the_end = "{three_pages}{open_request}df\ry"

test "after the final choice, w opens A's page without asking, with the true counts marked" {
  expect screen_after(to_the_end).contains("Score: 100 of 100")
  expect heading_after(to_the_end + "w") == "A ✿ crimson flat"
  expect page_after("4l0l{to_the_end}w") == [
    "Red ≠ ≠ ≠ 50% [50%]✓",
    "Yellow [20%] 20% 20% 20%✓ 20%",
    "Ball 33% 33% 33%✓ ≠ ≠",
    "Curl 50% 50%✓ ≠ ≠ ≠",
  ]
  expect heading_after("j{open_request}\ryw") == "A ✿ crimson flat"
}

test "up and down then turn through all six pages, wrapping around" {
  (up, down) = each((screens.up, screens.down), ("k", "j"))
  truth = ["4321", "2414", "0234", "0004", "2221", "3131"]
  var forward = state_after("{eight_rows}{to_the_end}w")
  var backward = copy forward
  for turn in 1..=6 {
    for (screen, at) in [
      (screens.type_keys(edit forward, down), turn % 6),
      (screens.type_keys(edit backward, up), 6 - turn),
    ] {
      rows = page_rows(screen.text())
      marked =
        rows[3..7].map(row => row.words().list()[1..].find_where(word => word.ends_with("✓")))
      expect rows[0].starts_with("{Pot.all[at].letter} ") and rows[3..7].join("").count("✓") == 4
      expect marked.map(copies => "{copies else -1}").join("") == truth[at]
    }
  }
}

test "a page closes back to the result, and a new puzzle gives me three pages again" {
  expect screen_after("{to_the_end}wk\r") == screen_after(to_the_end)
  expect screen_after("{to_the_end}wk\rnw").contains("You have 3 pages left")
}

test "whatever is pressed, at most three plants' pages are seen before the final choice" {
  set_time_limit(120s)
  seed = each(0..4)
  var state = App.new(seed), rng = random.new(seed), shown = Set<Text>()
  for _ in 0..150 {
    // Most of the keys are ones that lead to a page, or there'd seldom be a fourth to refuse.
    keys = screens.active_keys(edit state)
    var next = copy state
    screen = if rng.chance(0.7) {
      screens.type_keys(edit next, ["w", "y", "\r", "j"][rng.below(4)])
    } else {
      screens.press(edit next, keys[rng.below(keys.size)])
    }

    if next.game.stage is :finished(_) {
      state.dialog = none
      continue
    }

    state = next
    if page_rows(screen.text()).first() is some(heading) { shown.add(heading) }
  }

  expect shown.size == 3
}
