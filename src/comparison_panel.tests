import ./screens { legend, mark, strip }

fn observed(game: Game, cross: Cross, form: Form) -> Int {
  game.seedlings(cross).count(flower => flower.color == form or flower.shape == form)
}

fn verdict_on(game: Game, cross: Cross, form: Form) -> Verdict {
  (mother, father) = (game.guess(cross.mother), game.guess(cross.father))
  verdicts.judge_forms(mother.dose(form.of), father.dose(form.of), [form], game.seedlings(cross))
}

// How much of a bar's eight cells is solid.
fn solid_share(bar: Str) -> F64 {
  (F64(bar.count("━")) + F64(bar.count("╺") + bar.count("╸")) / 2.0) / 8.0
}

// Whether the bar is `share` of its full length, rounded up to half a cell.
fn has_length(bar: Str, share: F64) -> Bool { share <= solid_share(bar) < share + 1.0 / 16.0 }

test "each form shows its observed count, its expected count and its own mark" {
  var marks_seen = Set<Verdict>()
  for seed in 0..48 {
    var state = screens.sample_game(seed)
    screen = screens.type_keys(edit state, "")
    (game, cross) = (state.game, state.cross)
    rows = game.garden.count(row => row.cross == cross)
    total = 18 * max(rows, 1)
    for at, form in Form.all {
      label = strip(screen, 12 + at, 38, 47)
      expect label.words() == "{legend(form).0} {form.name}"
      expect label.style() == Style { color: legend(form).1 }

      count = observed(game, cross, form)
      expect strip(screen, 12 + at, 55, 61).words() == if rows > 0 { "{count}" } else { "-" }
      expect has_length(strip(screen, 12 + at, 47, 55).text, F64(count) / F64(total))

      forecast = guesses.forecast_form(game.guess(cross.mother), game.guess(cross.father), form)
      expect strip(screen, 12 + at, 61, 69).words() == ink.share_of(total, forecast)
      bar = strip(screen, 12 + at, 69, 77)
      expect has_length(bar.text, F64(forecast.low) / 1296.0)
      expect bar.words().char_count() == (8 * forecast.high).ceil_div(1296)

      verdict = verdict_on(game, cross, form)
      flag = strip(screen, 12 + at, 77, 79)
      if verdict is :unlikely | :impossible {
        expect flag.words() == mark(verdict).0 and flag.style() == mark(verdict).1
        marks_seen.add(verdict)
      } else {
        expect flag.words() == ""
      }

      // One form never looks worse than its whole cross, so a right guess never gets a ✗.
      expect Int(verdict) <= Int(game.verdict(cross))
    }
  }

  expect marks_seen.size == 2
}

// Each sentence that would be true of this cross.
fn true_explanations(game: Game, cross: Cross) -> List<Text> {
  verdict = game.verdict(cross)
  (title, total) = (cross.title(), game.seedlings(cross).size)
  culprits = Form.all.filter(form => verdict_on(game, cross, form) == verdict)
  match verdict {
    :fits => ["These counts fit {title}. Others may fit too."]
    :open => [
      "Fill in {cross.mother.letter} and {cross.father.letter} until the expected seedlings are like the observed ones.",
    ]
    :unlikely if culprits.is_empty() => [
      "Unlikely, but possible: however the blanks are filled, it takes rare luck.",
    ]
    :unlikely => culprits.map(
      form => "Unlikely, but possible: {observed(game, cross, form)} {form.name} in {total} takes luck rarer than 1 in 200."
    )
    :impossible => culprits.map(
      form => "Impossible: these counts give no {form.name} seedlings, and {title} has {observed(game, cross, form)}."
    )
  }
}

test "the status line explains the verdict, and only says impossible when it is" {
  var verdicts_seen = Set<Verdict>(), blamed_on_blanks = 0

  // The last two games have a rare case: each form alone has a filling that fits, but not all do
  // together.
  for seed in List.filled_by(48, seed => seed) + [157, 185] {
    var state = screens.sample_game(seed)

    // A warning about the plant under the cursor would take the explanation's place.
    game = copy state.game
    state.pot = crosses.Pot.all.first_where(pot => game.guess(pot).could_bloom_as(game.bloom(pot)))
      else continue
    for row in game.garden {
      state.cross = row.cross
      status = strip(screens.type_keys(edit state, ""), 22, 0, 80)
      verdict = game.verdict(row.cross)
      expect true_explanations(game, row.cross).has(status.words())
      expect status.style() == mark(verdict).1
      verdicts_seen.add(verdict)
      if status.text.contains("however the blanks") { blamed_on_blanks += 1 }
    }
  }

  expect verdicts_seen.size == 4 and blamed_on_blanks > 0
}
