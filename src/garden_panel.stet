// The garden: each row's seedlings, and the verdict on the guesses for its parents.
import extra/term_ui as ui
import extra/tui { Style }
import ./app { App }
import ./games { Row }
import ./ink { line, muted, run }

pub const width = 37

pub fn show(state: App) {
  rows_left = state.game.rows_left()
  ui.panel("Garden: {rows_left.with_noun("row", "rows")} left", width: :fixed(width), () => {
    for row in state.game.garden { sown_row(state, row) }
    for _ in 0..rows_left { line([run("    " + "·".repeat(games.row_size), muted)]) }
    ui.spacer()
    line([run(next_step(state))])
  })
}

fn sown_row(state: App, row: Row) {
  verdict = state.game.verdict(row.cross)
  line(
    [run(row.cross.title(), Style { reverse: row.cross == state.cross }), run(" ")]
      + row.seedlings.map(flower => ink.flower_symbol(flower))
      + [run(" {ink.verdict_symbol(verdict)} {verdict.name}", ink.verdict_style(verdict))]
  )
}

fn next_step(state: App) -> Text {
  if not state.game.can_sow() { return "r opens the request." }
  if state.first_parent is not none { return "Name the second parent." }
  "s sows {games.row_size} seeds of {state.cross.title()}."
}
