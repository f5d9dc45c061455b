import ./crosses { Cross }
import ./screens { open_request, screen_after, sow_and_guess, sown_after, state_after, words_from }
import ./verdicts { Verdict }

test "a small terminal is asked to grow, and takes no guesses meanwhile" {
  var state = App.new(1)
  screen = screens.type_keys(edit state, "3", each((79, 24), (80, 23))).text()
  expect screen.contains("Please enlarge")
  expect state.game.guess(:a).cell(:red) is none
}

test "a large terminal has the board in its middle" {
  var state = App.new(1)
  screen = screens.type_keys(edit state, "", (120, 40)).text()
  expect screen.lines()[8].starts_with(" ".repeat(21) + "What the")
}

test "a notice lasts until the next key" {
  expect screen_after("cc").contains("can't pollinate itself")
  expect not screen_after("ccj").contains("can't pollinate itself")
}

test "the request is opened only after y, and then nothing more is sown" {
  expect not screen_after(each("", "r", "rn", "r\x1b")).contains("Wanted")
  expect screen_after(open_request).contains("Wanted: ❉ pink ruffled")
  expect screen_after("ry").contains("A note from next door")
  expect sown_after("srns{open_request}s").size == 2
}

test "each pair's odds of the request come from the table" {
  // Pink is 1 in 8 and ruffled 11 in 24. The true odds are 0.
  screen = screen_after(sow_and_guess + open_request)
  expect words_from(screen, "│ A×B") == "5.7% ✓ B×F 0-35%"
  expect words_from(screen_after(open_request), "│ A×B") == "0-100% B×F 0-100%"
}

test "the end shows the score, the true odds and the answers" {
  screen = screen_after("4l1{open_request}ad\ry")
  expect screen.contains("Score: 50 of 100") and screen.contains("Your odds: 25.0%")
  expect screen.contains("Best odds: 50.0%") and screen.contains("Table: 1 of 24")
  expect words_from(screen, "│A") == "✿ crimson flat 4 1→3 ·→2 ·→1"
  expect words_from(screen, "│ B×C") == "0% D×F 50.0% ★"
  expect screen_after("{open_request}fd\ry").contains("Score: 100 of 100")
}

test "a long shot scores at least 1, and a pair that can't give the flower scores 0" {
  (pair, score, praise, odds) = each(
    ("ae", 1, "A long shot.", "0.3%"),
    ("ab", 0, "Maybe next year.", "0%"),
    ("ac", 4, "A long shot.", "2.1%"),
  )
  screen = screen_after("{open_request}{pair}\ry")
  expect words_from(screen, "Score:") == "{score} of 100" and screen.contains(praise)
  expect words_from(screen, "Your odds:") == odds
}

test "a second-best pair gets no star, even if its odds round to the best's" {
  screen = screen_after("{open_request}bf\ry", puzzle: 382241)
  expect screen.contains("Score: 99 of 100") and screen.count("★") == 2  // One is in the heading.
  expect words_from(screen, " B×D").starts_with("18.8% ★")
  expect words_from(screen, " B×F") == "18.8%"
}

test "nothing is chosen without a y, or while a pair is half named" {
  expect not screen_after(
    each("\ry", "{open_request}\r", "{open_request}\rn", "{open_request}d\ry")
  ).contains("Score")
}

test "n starts a new puzzle, but only at the end" {
  expect sown_after("sn").size == 1 and sown_after("s{open_request}n").size == 1
  expect screen_after("s4{open_request}\ryn").contains("Garden: 8 rows left")
}

test "n doesn't deal the puzzle that I've just finished, even if its number keeps coming up" {
  for _ in 0..each(1, 3) { Random.below.answer_next(1) }
  expect words_from(screen_after("{open_request}\ryn").lines()[0], "puzzle") != "1"
}

test "n follows a puzzle with many different ones, each of which is the one that its heading names" {
  finished = state_after("{open_request}\ry")
  var numbers = Set<Size>()
  for _ in 0..20 {
    var state = copy finished
    heading = screens.type_keys(edit state, "n").text().lines()[0]
    (number, puzzle) = (state.game.number, screens.answers(state.game).puzzle)
    expect words_from(heading, "puzzle") == "{number}" and number != 1
    expect puzzle == screens.answers(Game.new(number)).puzzle
    expect puzzle != screens.answers(finished.game).puzzle
    numbers.add(number)
  }

  // Among a million, 20 fair draws hardly ever have even one repeat.
  expect numbers.size >= 18
}

test "quitting asks first if there are seedlings to lose" {
  (keys, quits) =
    each(("q", true), ("sq", false), ("sqn", false), ("sqy", true), ("s{open_request}\ryq", true))
  var state = App.new(1), session = ui.Session.new((80, 24))
  session.send_keys(keys)
  _ = screens.render(edit state, edit session)
  expect session.has_quit() == quits
}

test "whatever is pressed, the request and the answers wait for their stage" (
  number: u8,
  choices: List<u8>,
) {
  var state = App.new(number), session = ui.Session.new((80, 24))
  _ = screens.render(edit state, edit session)
  for choice in choices.first_items(40) {
    events = session.active_events()
    session.send_event(events[choice % events.size])
    screen = screens.render(edit state, edit session).text()
    if session.has_quit() { return }
    if state.game.stage is :sowing { expect not screen.contains("Wanted") }
    if state.game.stage is not :finished(_) {
      expect not screen.contains("★") and not screen.contains("truth")
    }
  }
}

// `Game`'s claims can't stop the interface from replacing the whole game, or from skipping a
// question.
test "no key loses what was grown, and each step that can't be undone is asked about first" {
  set_time_limit(120s)
  start = "3" + each("", "scds", "ssssssss", "s{open_request}")
  var before = state_after(start + each("", "e", "?", "q", "r", "ry", "\r", "w", "wy"))
  puzzle = screens.answers(before.game).puzzle
  for key in screens.active_keys(edit before) {
    var state = copy before
    _ = screens.press(edit state, key)
    expect screens.answers(state.game).puzzle == puzzle

    garden = state.game.garden
    if garden != before.game.garden {
      expect key is :key(:char('s'), _) and before.dialog is none
      expect garden[..garden.size - 1] == before.game.garden
      expect garden.last()?.cross == before.cross
    }

    expect state.game.stage == match (before.dialog, key) {
      (some(:open_request), :key(:char('y'), _)) => Stage.choosing
      (some(:choose), :key(:char('y'), _)) => :finished(before.cross)
      else => before.game.stage
    }

    spent: List<Pot> = match (before.dialog, key) {
      (some(:open_page(pot)), :key(:char('y'), _)) => [pot]
      else => []
    }

    expect state.game.pages_read == before.game.pages_read + spent
  }
}

test "on a small terminal, no key changes the game, whatever box was open" {
  var state =
    state_after("4s" + each("", "w", "r", open_request, "{open_request}\r", "{open_request}\ry"))
  before = copy state.game
  for keys in ["3", "u", "cd", "s", "\t", "y", "w", "y", "r", "\r", "y", "n", " ", "?", "\x1b"] {
    expect screens.type_keys(edit state, keys, (79, 24)).text().contains("Please enlarge")
    expect (state.game.number, state.game.stage) == (before.number, before.stage)
    expect state.game.garden == before.garden and state.game.guesses == before.guesses
    expect state.game.pages_read == before.pages_read
  }
}

// What a player may take from each mark, and where that stops. Only `impossible` is a certainty.
table promise(verdict: Verdict) -> (Str, Str) {
  :fits       => ("These counts explain the seedlings.", "Others may too.")
  :open       => ("The blanks can still be filled in so that it fits.", "Each cross is judged alone")
  :unlikely   => ("It could have happened, but only by rare luck.", "A right guess now and then")
  :impossible => ("These counts couldn't give a seedling that you grew.", "")
}

// All that's in the help's box on 80 by 24, as one line.
fn help_words() -> Text {
  var state = App.new(1)
  screen = screens.type_keys(edit state, "?")
  List
    .filled_by(22, row => screens.strip(screen, 1 + row, 3, 77).text)
    .join(" ")
    .words()
    .list()
    .join(" ")
}

test "the help gives each mark its own meaning, and then says where that stops" {
  verdict = each(Verdict.all)
  (meaning, limit) = promise(verdict)
  expect help_words().contains("{screens.mark(verdict).0} {verdict.name} {meaning} {limit}")
}

test "the help explains the genes, each step, the notebook and ≠" {
  expect help_words().contains(
    each(
      "You've inherited six unlabeled dahlias, A to F. Each has 0 to 4 copies of four genes.",
      "A plant has four slots for a gene, and a seedling gets two of each parent's, at random.",
      "So a parent with 1 copy passes on 0 or 1, one with 2 passes 0, 1 or 2,",
      "and one with 3 passes 1 or 2.",
      "1. Sow Press two letters, then s. There's room for 8 rows.",
      "3. Compare Tab goes through your crosses. Look for a mirror image.",
      "4. Choose Press r to stop sowing and see which flower is wanted, then pick its parents.",
      "You're scored on their true odds.",
      "Notebook Press w for a plant's chances. You may read 3 plants.",
      "≠ The plant itself would bloom differently.",
    )
  )
}

test "where the help explains unlikely, it says that a right guess can be called that" {
  screen = screen_after("?")
  rows = screen.lines()
  at = rows.find_where(row => row.contains("? unlikely")) else panic("the help has that mark")
  expect words_from(rows[at + 1], "A right guess") == "now and then gets this label too."
}

test "two crosses can be open though no filling suits both, so the help says each is judged alone" {
  var state = App.new(1)
  screen = screens.type_keys(edit state, "absacsjll1l3j1h3").text()
  expect words_from(screen, "│A×B").ends_with("… open")
  expect words_from(screen, "│A×C").ends_with("… open")
  for ball in 0..=4 {
    for curl in 0..=4 {
      var game = copy state.game
      game.set_guess(:a, :ball, ball, state.cross)
      game.set_guess(:a, :curl, curl, state.cross)
      expect game.garden.any(row => game.verdict(row.cross) is :unlikely | :impossible)
    }
  }

  (_, some(from_open)) =
    screens.type_keys(edit state, "?").text().cut_text("… open ") else panic("it has that mark")
  expect from_open.cut_text("? unlikely").0.contains("Each cross is judged alone")
}

test "the help explains the standing, and says that the truth needn't be best" {
  screen = screen_after("?")
  expect words_from(screen, "Standing").starts_with("Colors and Shapes are each best, or like 38×")
  expect screen.contains("best counts are 38 times as likely to give your garden.")
  expect screen.contains("The true counts aren't always the best ones.")
}

test "the help names u, with the table's other keys" {
  expect words_from(screen_after("?"), "2. Guess")
    == "Move with the arrows. Type 0 to 4. Space clears, u undoes."
}

// A box that's too tall scrolls, so its first row and its last wouldn't both be seen.
test "all of the help fits on 80 by 24" {
  screen = screen_after("?")
  expect screen.contains("│ You've inherited") and screen.contains("│ enter go on")
}

test "? opens the help, which takes the keys until it's closed" {
  expect screen_after("?").contains("✗ impossible") and screen_after("?").contains("go on")
  expect sown_after("?s").is_empty() and sown_after("?\rs").size == 1
}

test "q works on a small terminal, whatever box was open" {
  var state = state_after("sr")
  expect screens.type_keys(edit state, "y", (60, 20)).text().contains("Please enlarge")
  expect state.game.stage == :sowing
  expect screens.type_keys(edit state, "q", (60, 20)).text().contains("Quit?")
}
