import ./screens { open_request, screen_after, sown_after, state_after, words_from }
import ./verdicts { Verdict }

test "a small terminal is asked to grow, and takes no guesses meanwhile" {
  var state = App.new(1)
  screen = screens.type_keys(edit state, "3", each((79, 24), (80, 23))).text()
  expect screen.contains("Please enlarge")
  expect state.game.guess(:a).cell(:red) is none
}

test "a large terminal has the board in its middle" {
  var state = App.new(1)
  screen = screens.type_keys(edit state, "", (120, 40)).text()
  expect screen.lines()[8].starts_with(" ".repeat(21) + "What the")
}

test "the key line lists each stage's keys" {
  (keys, listed) = each(
    ("", " ←↑↓→ move 0-4 guess a-f pair Tab next s sow r request w notebook ? help q quit"),
    (open_request, " ←↑↓→ move 0-4 guess a-f pair Tab next Enter choose w notebook ? help q quit"),
    ("{open_request}\ry", " n new puzzle w notebook ? help q quit"),
  )
  expect screen_after(keys).lines()[23].trim_end() == listed
}

test "a notice lasts until the next key" {
  expect screen_after("cc").contains("can't pollinate itself")
  expect not screen_after("ccj").contains("can't pollinate itself")
}

test "on a small terminal, no key changes the game, whatever box was open" {
  var state =
    state_after("4s" + each("", "w", "r", open_request, "{open_request}\r", "{open_request}\ry"))
  before = copy state.game
  for keys in ["3", "u", "cd", "s", "\t", "y", "w", "y", "r", "\r", "y", "n", " ", "?", "\x1b"] {
    expect screens.type_keys(edit state, keys, (79, 24)).text().contains("Please enlarge")
    expect (state.game.number, state.game.stage) == (before.number, before.stage)
    expect state.game.garden == before.garden and state.game.guesses == before.guesses
    expect state.game.pages_read == before.pages_read
  }
}

// What a player may take from each mark, and where that stops. Only `impossible` is a certainty.
table promise(verdict: Verdict) -> (Str, Str) {
  :fits       => ("These counts explain the seedlings.", "Others may too.")
  :open       => ("The blanks can still be filled in so that it fits.", "Each cross is judged alone")
  :unlikely   => ("It could have happened, but only by rare luck.", "A right guess now and then")
  :impossible => ("These counts couldn't give a seedling that you grew.", "")
}

// All that's in the help's box on 80 by 24, as one line.
fn help_words() -> Text {
  var state = App.new(1)
  screen = screens.type_keys(edit state, "?")
  List
    .filled_by(22, row => screens.strip(screen, 1 + row, 3, 77).text)
    .join(" ")
    .words()
    .list()
    .join(" ")
}

test "the help gives each mark its own meaning, and then says where that stops" {
  verdict = each(Verdict.all)
  (meaning, limit) = promise(verdict)
  expect help_words().contains("{screens.mark(verdict).0} {verdict.name} {meaning} {limit}")
}

test "the help explains the genes, each step, the notebook and ≠" {
  expect help_words().contains(
    each(
      "You've inherited six unlabeled dahlias, A to F. Each has 0 to 4 copies of four genes.",
      "A plant has four slots for a gene, and a seedling gets two of each parent's, at random.",
      "So a parent with 1 copy passes on 0 or 1, one with 2 passes 0, 1 or 2,",
      "and one with 3 passes 1 or 2.",
      "1. Sow Press two letters, then s. There's room for 8 rows.",
      "3. Compare Tab goes through your crosses. Look for a mirror image.",
      "4. Choose Press r to stop sowing and see which flower is wanted, then pick its parents.",
      "You're scored on their true odds.",
      "Notebook Press w for a plant's chances. You may read 3 plants.",
      "≠ The plant itself would bloom differently.",
    )
  )
}

test "where the help explains unlikely, it says that a right guess can be called that" {
  screen = screen_after("?")
  rows = screen.lines()
  at = rows.find_where(row => row.contains("? unlikely")) else panic("the help has that mark")
  expect words_from(rows[at + 1], "A right guess") == "now and then gets this label too."
}

test "two crosses can be open though no filling suits both, so the help says each is judged alone" {
  var state = App.new(1)
  screen = screens.type_keys(edit state, "absacsjll1l3j1h3").text()
  expect words_from(screen, "│A×B").ends_with("… open")
  expect words_from(screen, "│A×C").ends_with("… open")
  for ball in 0..=4 {
    for curl in 0..=4 {
      var game = copy state.game
      game.set_guess(:a, :ball, ball, state.cross)
      game.set_guess(:a, :curl, curl, state.cross)
      expect game.garden.any(row => game.verdict(row.cross) is :unlikely | :impossible)
    }
  }

  (_, some(from_open)) =
    screens.type_keys(edit state, "?").text().cut_text("… open ") else panic("it has that mark")
  expect from_open.cut_text("? unlikely").0.contains("Each cross is judged alone")
}

test "the help explains the standing, and says that the truth needn't be best" {
  screen = screen_after("?")
  expect words_from(screen, "Standing").starts_with("Colors and Shapes are each best, or like 38×")
  expect screen.contains("best counts are 38 times as likely to give your garden.")
  expect screen.contains("The true counts aren't always the best ones.")
}

test "the help names u, with the table's other keys, and w" {
  expect words_from(screen_after("?"), "2. Guess")
    == "Move with the arrows. Type 0 to 4. Space clears, u undoes."
  expect screen_after("?").contains("Press w for a plant's chances. You may read 3 plants.")
}

// A box that's too tall scrolls, so its first row and its last wouldn't both be seen.
test "all of the help fits on 80 by 24" {
  screen = screen_after("?")
  expect screen.contains("│ You've inherited") and screen.contains("│ enter go on")
}

test "? opens the help, which takes the keys until it's closed" {
  expect screen_after("?").contains("✗ impossible") and screen_after("?").contains("go on")
  expect sown_after("?s").is_empty() and sown_after("?\rs").size == 1
}

test "q works on a small terminal, whatever box was open" {
  var state = state_after("sr")
  expect screens.type_keys(edit state, "y", (60, 20)).text().contains("Please enlarge")
  expect state.game.stage == :sowing
  expect screens.type_keys(edit state, "q", (60, 20)).text().contains("Quit?")
}
