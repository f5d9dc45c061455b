// What's written on a page of the notebook.
import extra/term_ui as ui
import extra/tui { Run, Style }
import ./crosses { Pot }
import ./flowers { Gene }
import ./games { Game }
import ./genes { Copies }
import ./ink { line, muted, run, strong }
import ./notebook { Chance }

const title_width = 7
const cell_width = 8

pub fn show(game: Game, pot: Pot) {
  page = game.page(pot) else panic("a page only opens once it may be seen")
  line([run("{pot.letter} ", strong), ink.flower_label(game.bloom(pot))])
  ui.column(() => {
    counts = List.filled_by(5, copies => run(ink.centered("{copies}", cell_width), strong))
    line([run("copies".pad_end(title_width), muted)] + counts)
    for gene in Gene.all {
      cells = List.filled_by(5, copies => cell(game, pot, gene, copies, page.chance(gene, copies)))
      line([run(gene.title.pad_end(title_width), strong)] + cells)
    }
  })

  ui.column(() => {
    legend("[ ]", "Your guess.")
    if game.outcome() is not none { legend("✓", "The true count.") }
    legend("≠", "Ruled out by the plant's own flower.")
    legend("✗", "Ruled out by that cross's seedlings.")
  })
}

fn cell(game: Game, pot: Pot, gene: Gene, copies: Copies, chance: Chance) -> Run {
  is_guessed = game.guess(pot).cell(gene) == copies
  text = if is_guessed { "[{chance_text(chance)}]" } else { chance_text(chance) }
  if game.outcome()?.copies(pot, gene) == copies {
    return run(ink.centered("{text}✓", cell_width), Style { color: :green, reverse: is_guessed })
  }

  run(ink.centered(text, cell_width), Style { dim: chance is :ruled_out(_), reverse: is_guessed })
}

fn chance_text(chance: Chance) -> Text {
  match chance {
    :ruled_out(:own_flower) => "≠"
    :ruled_out(:seedlings(cross)) => "✗{cross.title()}"
    :certain => "100%"
    :percent(100) => ">99%"
    :percent(0) => "<1%"
    :percent(percent) => "{percent}%"
  }
}

fn legend(mark: Str, meaning: Str) { line([run(mark.pad_end(title_width)), run(meaning, muted)]) }
