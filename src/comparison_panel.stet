// One cross's observed seedlings, beside the ones that the table's guesses expect.
import extra/term_ui as ui
import extra/tui { Run, Style }
import ./crosses { Cross }
import ./flowers { Flower, Form }
import ./games { Game }
import ./guesses { Forecast }
import ./ink { line, muted, run }
import ./palette
import ./rounding
import ./verdicts { Verdict }

// A bar this long stands for all of the cross's seedlings.
const bar_width = 8

pub fn show(game: Game, cross: Cross) {
  seen = game.seedlings(cross)
  size = if seen.is_empty() { "not sown, but a row would give" } else { "{seen.size} seedlings" }
  ui.panel("{cross.title()}: {size}", width: :fill, () => {
    line([run("observed  expected".pad_start(31), ink.strong)])
    for form in Form.all { line(form_row(game, cross, form, seen)) }
  })
}

// The two bars grow outward from the two numbers, so a good guess makes a mirror image.
fn form_row(game: Game, cross: Cross, form: Form, seen: [Flower]) -> List<Run> {
  total = if seen.is_empty() { games.row_size } else { seen.size }
  count = count_of(form, seen)
  forecast = guesses.forecast_form(game.guess(cross.mother), game.guess(cross.father), form)
  verdict = form_verdict(game, cross, form, seen)
  is_flagged = verdict is :unlikely | :impossible

  bar_style = Style { color: palette.tint(form) }
  number_style = if is_flagged { ink.verdict_style(verdict) } else { Style {} }
  observed = if seen.is_empty() { "-" } else { "{count}" }
  [
    ink.form_label(form, 9),
    run(observed_bar(count, total).pad_start(bar_width), bar_style),
    run(observed.pad_start(4) + "  ", number_style),
    run(
      rounding.share_of(total, forecast).pad_end(8),
      if forecast.is_exact() { number_style } else { muted },
    ),
    run(expected_bar(forecast).pad_end(bar_width), bar_style),
    run(if is_flagged { " {ink.verdict_symbol(verdict)}" } else { "" }, number_style),
  ]
}

fn count_of(form: Form, seen: [Flower]) -> Int { seen.count(flower => flower.shows(form)) }

fn form_verdict(game: Game, cross: Cross, form: Form, seen: [Flower]) -> Verdict {
  (mother, father) = (game.guess(cross.mother), game.guess(cross.father))
  verdicts.judge_forms(mother.dose(form.of), father.dose(form.of), [form], seen)
}

// A bar's length in half cells. It's rounded up, so that a single seedling shows.
fn half_cells(part: Int, whole: Int) -> Int { (part * 2 * bar_width).ceil_div(whole) }

fn observed_bar(count: Int, total: Int) -> Text {
  halves = half_cells(count, total)
  "╺".repeat(halves % 2) + "━".repeat(halves / 2)
}

// The dotted part is what depends on the blanks.
fn expected_bar(forecast: Forecast) -> Text {
  low = half_cells(forecast.low, forecast.outcomes)
  high = half_cells(forecast.high, forecast.outcomes)
  "━".repeat(low / 2) + "╸".repeat(low % 2) + "·".repeat(high.ceil_div(2) - low.ceil_div(2))
}

// Says what the verdict on a sown cross means, and which seedlings led to it.
pub fn explanation(game: Game, cross: Cross) -> Run {
  seen = game.seedlings(cross)
  verdict = game.verdict(cross)
  culprit = Form.all.first_where(form => form_verdict(game, cross, form, seen) == verdict)
  text = match verdict {
    :fits => "These counts fit {cross.title()}. Others may fit too."
    :open => "Fill in {cross.mother.letter} and {cross.father.letter} until the expected seedlings are like the observed ones."
    :unlikely if culprit is some(form) => "Unlikely, but possible: {count_of(form, seen)} {form.name} in {seen.size} takes luck rarer than 1 in {verdicts.rarity}."
    :unlikely => "Unlikely, but possible: however the blanks are filled, it takes rare luck."
    :impossible if culprit is some(form) => "Impossible: these counts give no {form.name} seedlings, and {cross.title()} has {count_of(form, seen)}."
    :impossible => panic("one form is always to blame, as verdicts.stet proves")
  }

  run(text, ink.verdict_style(verdict))
}
