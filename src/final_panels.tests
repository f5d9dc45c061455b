import extra/tui { Frame }
import ./crosses { Pot }
import ./model
import ./screens { legend, mark, open_request, strip, Strip }

// The list's entry for the pair at this place in `crosses.all`: its name and odds, and its mark.
fn listed(screen: Frame, at: Int) -> (Strip, Strip) {
  (row, column) = (13 + at % 8, 2 + 17 * (at / 8))
  (strip(screen, row, column, column + 12), strip(screen, row, column + 12, column + 15))
}

fn expect_request(screen: Frame, request: Flower) {
  expect strip(screen, 11, 1, 36).words()
    == "Wanted: {legend(request.shape).0} {request.color.name} {request.shape.name}"
  expect strip(screen, 11, 10, 36).style() == Style { color: legend(request.color).1 }
}

test "while choosing, each pair shows the table's odds of the request, and its verdict if sown" {
  var state = screens.sample_game(each(0..24))
  screen = screens.type_keys(edit state, open_request)
  game = state.game
  request = screens.answers(game).puzzle.request
  expect_request(screen, request)
  for at, cross in crosses.all {
    (odds, flag) = listed(screen, at)
    forecast = guesses.forecast_flower(game.guess(cross.mother), game.guess(cross.father), request)
    expect odds.words() == "{cross.title()} {ink.share_of(100, forecast)}%"
    expect odds.style() == Style { reverse: cross == state.cross }
    if game.garden.any(row => row.cross == cross) {
      (symbol, style) = mark(game.verdict(cross))
      expect flag.words() == symbol and flag.style() == style
    } else {
      expect flag.words() == ""
    }
  }
}

fn model_odds(outcome: Outcome, cross: Cross) -> Int {
  puzzle = outcome.puzzle
  (mother, father) = (puzzle.plant(cross.mother), puzzle.plant(cross.father))
  model.seedlings_with(mother.color, father.color, puzzle.request.color)
    * model.seedlings_with(mother.shape, father.shape, puzzle.request.shape)
}

fn as_percent(odds: Int) -> Text { "{ink.tenths(100 * odds, 1296 * 1296)}%" }

test "the pair on show is the one chosen, and the end shows the model's odds and score for it" {
  var state = screens.sample_game(each(0..4))
  choice = each(crosses.all)
  screen =
    screens.type_keys(edit state, "{open_request}{choice.mother.letter}{choice.father.letter}\ry")
  outcome = state.game.outcome() else panic("the game is over")
  best = crosses.all.map(cross => model_odds(outcome, cross)).max() else panic("there are pairs")

  expect_request(screen, outcome.puzzle.request)
  for at, cross in crosses.all {
    (odds, flag) = listed(screen, at)
    expect odds.words() == "{cross.title()} {as_percent(model_odds(outcome, cross))}"
    expect odds.style() == Style { reverse: cross == choice }
    expect flag.words() == if model_odds(outcome, cross) == best { "★" } else { "" }
  }

  chosen = model_odds(outcome, choice)
  score = if 0 < 100 * chosen < best { 1 } else { 100 * chosen / best }
  expect screen.text().contains("Score: {score} of 100")
  expect screen.text().contains("Your odds: {as_percent(chosen)}")
  expect screen.text().contains("Best odds: {as_percent(best)}")
  expect screen.text().contains("Best in show!") == (chosen == best)
  expect screen.text().contains("Maybe next year.") == (chosen == 0)

  right = Pot.all.sum(pot => {
    guesses.Gene.all.count(gene => state.game.guess(pot).cell(gene) == outcome.copies(pot, gene))
  })

  expect screen.text().contains("Table: {right} of 24")
}
