// The top of the screen: the player's table, and the guide to what each count does.
import extra/term_ui as ui
import extra/tui { Run, Style }
import ./app { App }
import ./crosses { Pot }
import ./flowers { Gene }
import ./genes { Copies }
import ./ink { line, muted, run, strong }
import ./standings { Standing }

const bloom_width = 17

// Half of the table's bottom border. The longest standing is like " Colors 10^100× worse".
const standing_width = 21

fn cell_width(gene: Gene) -> Size { max(gene.title.size + 1, 5) }

pub fn guess_table(state: App) {
  title = if state.game.outcome() is none {
    "Your table: copies of each gene"
  } else {
    "The answers (your guess→the truth)"
  }

  ui.panel(title, width: :fixed(45), () => {
    titles = Gene.all.map(gene => run(ink.centered(gene.title, cell_width(gene)), strong))
    line([run("  blooms".pad_end(2 + bloom_width), muted)] + titles)
    for pot in Pot.all { line(plant_row(state, pot)) }

    // The screen has no row to spare, so these are written over the panel's bottom border.
    ui.overlay(
      :below,
      () => line(standing_row(state.game.standing(:color), state.game.standing(:shape))),
    )
  })
}

fn standing_row(color: Standing, shape: Standing) -> List<Run> {
  colors = standing_label("Colors", color)
  spare = standing_width - colors.sum(part => part.text.char_count())
  border = if spare > 0 { " " + "─".repeat(spare - 1) } else { "" }
  colors + [run(border)] + standing_label("Shapes", shape) + [run(" ")]
}

fn standing_label(title: Str, standing: Standing) -> List<Run> {
  [
    run(" {title} ", strong),
    match standing {
      :unfinished => run("unfinished", muted)
      :impossible => run("impossible", ink.verdict_style(:impossible))
      :blooms_differently => run("≠", ink.warning)
      :best => run("best", ink.verdict_style(:fits))
      :worse(times) => run("{times}× worse")
      :far_worse(power) => run("10^{power}× worse")
    },
  ]
}

fn plant_row(state: App, pot: Pot) -> List<Run> {
  bloom = state.game.bloom(pot)
  var runs: List<Run> = [run("{pot.letter} ", strong), ink.flower_label(bloom, bloom_width)]
  if state.game.outcome() is some(outcome) {
    guess = state.game.guess(pot)
    return runs
      + Gene.all.map(gene => answer_cell(gene, guess.cell(gene), outcome.copies(pot, gene)))
  }

  for gene in Gene.all { runs.push(guess_cell(state, pot, gene)) }
  if not state.game.guess(pot).could_bloom_as(bloom) { runs.push(run("≠", ink.warning)) }
  runs
}

fn cell_text(guess: Copies?) -> Text {
  if guess is some(copies) { "{copies}" } else { "·" }
}

fn answer_cell(gene: Gene, guess: Copies?, truth: Copies) -> Run {
  if guess == truth {
    return run(ink.centered("{truth}", cell_width(gene)), Style { color: :green })
  }

  run(ink.centered("{cell_text(guess)}→{truth}", cell_width(gene)), Style { color: :red })
}

fn guess_cell(state: App, pot: Pot, gene: Gene) -> Run {
  text = cell_text(state.game.guess(pot).cell(gene))
  has_cursor = state.pot == pot and state.gene == gene
  run(ink.centered(if has_cursor { "[{text}]" } else { text }, cell_width(gene)), Style {
    reverse: has_cursor,
  })
}

pub fn field_guide() {
  ui.panel("Field guide", width: :fill, () => {
    line([run("         Yellow 0-1  Yellow 2-4", strong)])
    line([run("Red 0    ", strong), ink.form_label(:white, 12), ink.form_label(:yellow, 0)])
    line([run("Red 1-2  ", strong), ink.form_label(:pink, 12), ink.form_label(:orange, 0)])
    line([run("Red 3-4  ", strong), ink.form_label(:crimson, 0), run(", masks Yellow", muted)])
    line([run("    Curl   0-1     2        3-4", strong)])
    line([
      run("Ball 0-2 ", strong),
      ink.form_label(:flat, 7),
      ink.form_label(:ruffled, 10),
      ink.form_label(:spiky, 0),
    ])
    line([run("Ball 3-4 ", strong), ink.form_label(:pompon, 0), run(", masks Curl", muted)])
  })
}
