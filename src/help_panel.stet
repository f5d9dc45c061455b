// What's written in the help. In its box, it fills 80 by 24 exactly.
import extra/term_ui as ui
import extra/tui { Style }
import ./games
import ./ink { line, run, strong }
import ./verdicts { Verdict }

const label_width = 14

pub fn show() {
  ui.column(gap: 1, () => {
    ui.column(() => how_to_play())
    ui.column(() => marks())
  })
}

fn how_to_play() {
  ui.text(
    "You've inherited six unlabeled dahlias, A to F. Each has 0 to 4 copies of four genes. "
      + "A plant has four slots for a gene, and a seedling gets two of each parent's, at random. "
      + "So a parent with 1 copy passes on 0 or 1, one with 2 passes 0, 1 or 2, and one with 3 passes 1 or 2."
  )
  entry("1. Sow", ["Press two letters, then s. There's room for {games.garden_rows} rows."])
  entry("2. Guess", ["Move with the arrows. Type 0 to 4. Space clears, u undoes."])
  entry("3. Compare", ["Tab goes through your crosses. Look for a mirror image."])
  entry("4. Choose", [
    "Press r to stop sowing and see which flower is wanted,",
    "then pick its parents. You're scored on their true odds.",
  ])
  entry("Notebook", ["Press w for a plant's chances. You may read {games.page_limit} plants."])
}

fn marks() {
  for verdict in Verdict.all {
    label = "{ink.verdict_symbol(verdict)} {verdict.name}"
    entry(label, meaning(verdict), ink.verdict_style(verdict))
  }

  entry("≠", ["The plant itself would bloom differently."], ink.warning)
  entry("Standing", [
    "Colors and Shapes are each best, or like 38× worse if the",
    "best counts are 38 times as likely to give your garden.",
    "The true counts aren't always the best ones.",
  ])
}

table meaning(verdict: Verdict) -> List<Str> {
  :fits       => ["These counts explain the seedlings. Others may too."]
  :open       => [
    "The blanks can still be filled in so that it fits.",
    "Each cross is judged alone: two may need different counts.",
  ]
  :unlikely   => [
    "It could have happened, but only by rare luck.",
    "A right guess now and then gets this label too.",
  ]
  :impossible => ["These counts couldn't give a seedling that you grew."]
}

// Draws some rows of text, with a label beside the first.
fn entry(label: Str, rows: [Str], label_style: Style = strong) {
  line([run(label.pad_end(label_width), label_style), run(rows[0])])
  for row in rows[1..] { entry("", [row]) }
}
