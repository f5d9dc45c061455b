// Each pair's odds of the request, and then the score.
import extra/tui { Frame }
import ./crosses { Pot }
import ./model
import ./screens {
  legend, mark, open_request, screen_after, sow_and_guess, strip, Strip, words_from,
}

test "each pair's odds of the request come from the table" {
  // Pink is 1 in 8 and ruffled 11 in 24. The true odds are 0.
  screen = screen_after(sow_and_guess + open_request)
  expect words_from(screen, "│ A×B") == "5.7% ✓ B×F 0-35%"
  expect words_from(screen_after(open_request), "│ A×B") == "0-100% B×F 0-100%"
}

test "the end shows the score, the true odds and the answers" {
  screen = screen_after("4l1{open_request}ad\ry")
  expect screen.contains("Score: 50 of 100") and screen.contains("Your odds: 25.0%")
  expect screen.contains("Best odds: 50.0%") and screen.contains("Table: 1 of 24")
  expect words_from(screen, "│A") == "✿ crimson flat 4 1→3 ·→2 ·→1"
  expect words_from(screen, "│ B×C") == "0% D×F 50.0% ★"
  expect screen_after("{open_request}fd\ry").contains("Score: 100 of 100")
}

test "a long shot scores at least 1, and a pair that can't give the flower scores 0" {
  (pair, score, praise, odds) = each(
    ("ae", 1, "A long shot.", "0.3%"),
    ("ab", 0, "Maybe next year.", "0%"),
    ("ac", 4, "A long shot.", "2.1%"),
  )
  screen = screen_after("{open_request}{pair}\ry")
  expect words_from(screen, "Score:") == "{score} of 100" and screen.contains(praise)
  expect words_from(screen, "Your odds:") == odds
}

test "the praise changes at 75 and at 40" {
  (puzzle, pair, score, words) = each(
    (9, "ef", 75, "A blue ribbon."),
    (107, "bc", 74, "A fair try."),
    (3, "bd", 40, "A fair try."),
    (97, "ae", 39, "A long shot."),
  )
  screen = screen_after("{open_request}{pair}\ry", puzzle)
  expect words_from(screen, "Score:") == "{score} of 100" and screen.contains(words)
}

test "a second-best pair gets no star, even if its odds round to the best's" {
  screen = screen_after("{open_request}bf\ry", puzzle: 382241)
  expect screen.contains("Score: 99 of 100") and screen.count("★") == 2  // One is in the heading.
  expect words_from(screen, " B×D").starts_with("18.8% ★")
  expect words_from(screen, " B×F") == "18.8%"
}

// The list's entry for the pair at this place in `crosses.all`: its name and odds, and its mark.
fn listed(screen: Frame, at: Int) -> (Strip, Strip) {
  (row, column) = (13 + at % 8, 2 + 17 * (at / 8))
  (strip(screen, row, column, column + 12), strip(screen, row, column + 12, column + 15))
}

fn expect_request(screen: Frame, request: Flower) {
  expect strip(screen, 11, 1, 36).words()
    == "Wanted: {legend(request.shape).0} {request.color.name} {request.shape.name}"
  expect strip(screen, 11, 10, 36).style() == Style { color: legend(request.color).1 }
}

test "while choosing, each pair shows the table's odds of the request, and its verdict if sown" {
  var state = screens.sample_game(each(0..24))
  screen = screens.type_keys(edit state, open_request)
  game = state.game
  request = screens.answers(game).puzzle.request
  expect_request(screen, request)
  for at, cross in crosses.all {
    (odds, flag) = listed(screen, at)
    forecast = guesses.forecast_flower(game.guess(cross.mother), game.guess(cross.father), request)
    expect odds.words() == "{cross.title()} {rounding.share_of(100, forecast)}%"
    expect odds.style() == Style { reverse: cross == state.cross }
    if game.garden.any(row => row.cross == cross) {
      (symbol, style) = mark(game.verdict(cross))
      expect flag.words() == symbol and flag.style() == style
    } else {
      expect flag.words() == ""
    }
  }
}

fn model_odds(outcome: Outcome, cross: Cross) -> Int {
  puzzle = outcome.puzzle
  (mother, father) = (puzzle.plant(cross.mother), puzzle.plant(cross.father))
  model.seedlings_with(mother.color, father.color, puzzle.request.color)
    * model.seedlings_with(mother.shape, father.shape, puzzle.request.shape)
}

fn as_percent(odds: Int) -> Text { "{rounding.tenths(100 * odds, 1296 * 1296)}%" }

test "the pair on show is the one chosen, and the end shows the model's odds and score for it" {
  var state = screens.sample_game(each(0..4))
  choice = each(crosses.all)
  screen =
    screens.type_keys(edit state, "{open_request}{choice.mother.letter}{choice.father.letter}\ry")
  outcome = state.game.outcome() else panic("the game is over")
  best = crosses.all.map(cross => model_odds(outcome, cross)).max() else panic("there are pairs")

  expect_request(screen, outcome.puzzle.request)
  for at, cross in crosses.all {
    (odds, flag) = listed(screen, at)
    expect odds.words() == "{cross.title()} {as_percent(model_odds(outcome, cross))}"
    expect odds.style() == Style { reverse: cross == choice }
    expect flag.words() == if model_odds(outcome, cross) == best { "★" } else { "" }
  }

  chosen = model_odds(outcome, choice)
  score = if 0 < 100 * chosen < best { 1 } else { 100 * chosen / best }
  expect screen.text().contains("Score: {score} of 100")
  expect screen.text().contains("Your odds: {as_percent(chosen)}")
  expect screen.text().contains("Best odds: {as_percent(best)}")
  expect screen.text().contains("Best in show!") == (chosen == best)
  expect screen.text().contains("Maybe next year.") == (chosen == 0)

  right = Pot.all.sum(pot => {
    Gene.all.count(gene => state.game.guess(pot).cell(gene) == outcome.copies(pot, gene))
  })

  expect screen.text().contains("Table: {right} of 24")
}

test "whatever is pressed, the request and the answers wait for their stage" (
  number: u8,
  choices: List<u8>,
) {
  var state = App.new(number), session = ui.Session.new((80, 24))
  _ = screens.render(edit state, edit session)
  for choice in choices.first_items(40) {
    events = session.active_events()
    session.send_event(events[choice % events.size])
    screen = screens.render(edit state, edit session).text()
    if session.has_quit() { return }
    if state.game.stage is :sowing { expect not screen.contains("Wanted") }
    if state.game.stage is not :finished(_) {
      expect not screen.contains("★") and not screen.contains("truth")
    }
  }
}
