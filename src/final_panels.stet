// The final challenge: the odds of the requested flower from each pair, and then the score.
import extra/term_ui as ui
import extra/tui { Run, Style }
import ./app { App }
import ./crosses { Cross }
import ./flowers { Flower, Gene }
import ./games { Game, Outcome }
import ./garden_panel
import ./guesses { Forecast }
import ./ink { line, muted, run, strong }
import ./portraits
import ./rounding

// The 15 pairs are listed in two columns of this height.
const list_rows = 8
const odds_width = 9

// These odds come from the table alone. The mark is the verdict on a pair that was sown.
pub fn guessed_odds(state: App, request: Flower) {
  game = state.game
  pair_list("Odds, going by your table", request, cross => {
    forecast = guesses.forecast_flower(game.guess(cross.mother), game.guess(cross.father), request)
    entry(cross, state.cross, forecast_percent(forecast), verdict_mark(game, cross))
  })
}

pub fn true_odds(outcome: Outcome) {
  puzzle = outcome.puzzle
  pair_list("True odds (★ best)", puzzle.request, cross => {
    odds = outcome.odds(cross)
    entry(
      cross,
      outcome.choice,
      percent(odds),
      run(if odds == puzzle.best_odds { "★" } else { " " }, ink.warning),
    )
  })
}

fn pair_list(heading: Str, request: Flower, describe: fn(Cross) -> List<Run>) {
  ui.panel(heading, width: :fixed(garden_panel.width), () => {
    line([run(" Wanted: ", strong), ink.flower_label(request)])
    ui.spacer()
    for row in 0..list_rows {
      var runs = describe(crosses.all[row])
      if crosses.all.get(row + list_rows) is some(cross) { runs += describe(cross) }
      line(runs)
    }
  })
}

fn entry(cross: Cross, selected: Cross, odds: Str, take mark: Run) -> List<Run> {
  style = Style { reverse: cross == selected }
  [run(" "), run(cross.title() + odds.pad_start(odds_width), style), run(" "), mark, run("  ")]
}

fn verdict_mark(game: Game, cross: Cross) -> Run {
  if game.seedlings(cross).is_empty() { return run(" ") }
  verdict = game.verdict(cross)
  run(ink.verdict_symbol(verdict), ink.verdict_style(verdict))
}

fn percent(odds: Int) -> Text { "{rounding.tenths(100 * odds, flowers.flower_outcomes)}%" }

fn forecast_percent(forecast: Forecast) -> Text { "{rounding.share_of(100, forecast)}%" }

table praise(score: Int) -> Str {
  100     => "Best in show!"
  75..=99 => "A blue ribbon."
  40..=74 => "A fair try."
  1..=39  => "A long shot."
  else    => "Maybe next year."
}

pub fn result(game: Game, outcome: Outcome) {
  puzzle = outcome.puzzle
  odds = outcome.odds(outcome.choice)
  right = crosses.Pot.all.sum(pot => {
    Gene.all.count(gene => game.guess(pot).cell(gene) == outcome.copies(pot, gene))
  })

  cells = crosses.Pot.all.size * Gene.all.size

  ui.panel("Result", width: :fill, () => ui.row(gap: 1, padding: (1, 0), () => {
    portraits.show(puzzle.request)
    ui.column(padding: (0, 1), () => {
      line([run("Score: {outcome.score} of {games.full_marks}", strong)])
      line([run(praise(outcome.score))])
      line([])
      line([run("Your odds: ", muted), run(percent(odds))])
      line([run("Best odds: ", muted), run(percent(puzzle.best_odds))])
      line([])
      line([run("Table: ", muted), run("{right} of {cells}")])
    })
  }))
}
