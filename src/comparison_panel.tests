// The observed and expected seedlings, and the status line's explanation of their verdict.
import ./screens { legend, mark, open_request, screen_after, sow_and_guess, strip, words_from }

// A form's row of the comparison, without its bars.
fn comparison(screen: Str, form: Str) -> Text {
  below_guide = screen.lines()[10..].join("\n")
  words_from(below_guide, " {form} ")
    .words()
    .filter(word => not word.char_list().any(char => char is '━' | '╺' | '╸' | '·'))
    .join(" ")
}

test "a guess shows the expected seedlings beside the observed ones" {
  expect comparison(screen_after("s"), "crimson") == "14 0-18"

  // Of 18, a half are crimson, 3 in 8 orange and 1 in 8 pink. A twelfth are pompons.
  screen = screen_after(sow_and_guess)
  expect ["white", "pink", "orange", "crimson", "pompon"].map(form => comparison(screen, form))
    == ["0 0", "0 2.3", "4 6.8", "14 9.0", "4 1.5"]
}

test "a pair that isn't sown shows what one row would give" {
  expect comparison(screen_after("4j4"), "crimson") == "- 18.0"
}

test "sowing a cross again adds to both columns" {
  expect comparison(screen_after(sow_and_guess + "s"), "pink").ends_with(" 4.5")
}

test "a range doesn't start at 0 if every filling can give the flower" {
  // A is 2 2 2 1, and B has 2 Yellows and 1 Curl. However B is filled in, at least 1 seedling in 24
  // is pink, and as many are ruffled.
  keys = "s2l2l2l1j1hh2"
  expect comparison(screen_after(keys), "pink") == "0 0.7-4"
  expect words_from(screen_after(keys + open_request), "│ A×B").starts_with("0.1-6%")
}

test "an impossible guess and an unlikely one are told apart, with the reason" {
  impossible = screen_after(sow_and_guess + "h0")
  expect comparison(impossible, "pompon") == "4 0 ✗"
  expect impossible.contains("Impossible: these counts give no pompon seedlings, and A×B has 4.")

  // With one Red in B, only a quarter should be crimson.
  unlikely = screen_after(sow_and_guess + "l1")
  expect comparison(unlikely, "crimson") == "14 4.5 ?"
  expect unlikely.contains("Unlikely, but possible: 4 orange in 18")
  expect unlikely.contains("? unlikely") and not unlikely.lower_ascii().contains("impossible")
}

test "contradicting a parent's own flower doesn't make a guess impossible" {
  screen = screen_after("s2")
  expect screen.contains("A itself wouldn't bloom crimson flat")
    and not screen.contains("impossible")
}

fn observed(game: Game, cross: Cross, form: Form) -> Int {
  game.seedlings(cross).count(flower => flower.color == form or flower.shape == form)
}

fn verdict_on(game: Game, cross: Cross, form: Form) -> Verdict {
  (mother, father) = (game.guess(cross.mother), game.guess(cross.father))
  verdicts.judge_forms(mother.dose(form.of), father.dose(form.of), [form], game.seedlings(cross))
}

// How much of a bar's eight cells is solid.
fn solid_share(bar: Str) -> F64 {
  (F64(bar.count("━")) + F64(bar.count("╺") + bar.count("╸")) / 2.0) / 8.0
}

// Whether the bar is `share` of its full length, rounded up to half a cell.
fn has_length(bar: Str, share: F64) -> Bool { share <= solid_share(bar) < share + 1.0 / 16.0 }

test "each form shows its observed count, its expected count and its own mark" {
  var marks_seen = Set<Verdict>()
  for seed in 0..48 {
    var state = screens.sample_game(seed)
    screen = screens.type_keys(edit state, "")
    (game, cross) = (state.game, state.cross)
    rows = game.garden.count(row => row.cross == cross)
    total = 18 * max(rows, 1)
    for at, form in Form.all {
      label = strip(screen, 12 + at, 38, 47)
      expect label.words() == "{legend(form).0} {form.name}"
      expect label.style() == Style { color: legend(form).1 }

      count = observed(game, cross, form)
      expect strip(screen, 12 + at, 55, 61).words() == if rows > 0 { "{count}" } else { "-" }
      expect has_length(strip(screen, 12 + at, 47, 55).text, F64(count) / F64(total))

      forecast = guesses.forecast_form(game.guess(cross.mother), game.guess(cross.father), form)
      expect strip(screen, 12 + at, 61, 69).words() == rounding.share_of(total, forecast)
      bar = strip(screen, 12 + at, 69, 77)
      expect has_length(bar.text, F64(forecast.low) / 1296.0)
      expect bar.words().char_count() == (8 * forecast.high).ceil_div(1296)

      verdict = verdict_on(game, cross, form)
      flag = strip(screen, 12 + at, 77, 79)
      if verdict is :unlikely | :impossible {
        expect flag.words() == mark(verdict).0 and flag.style() == mark(verdict).1
        marks_seen.add(verdict)
      } else {
        expect flag.words() == ""
      }

      // One form never looks worse than its whole cross, so a right guess never gets a ✗.
      expect Int(verdict) <= Int(game.verdict(cross))
    }
  }

  expect marks_seen.size == 2
}

// Each sentence that would be true of this cross.
fn true_explanations(game: Game, cross: Cross) -> List<Text> {
  verdict = game.verdict(cross)
  (title, total) = (cross.title(), game.seedlings(cross).size)
  culprits = Form.all.filter(form => verdict_on(game, cross, form) == verdict)
  match verdict {
    :fits => ["These counts fit {title}. Others may fit too."]
    :open => [
      "Fill in {cross.mother.letter} and {cross.father.letter} until the expected seedlings are like the observed ones.",
    ]
    :unlikely if culprits.is_empty() => [
      "Unlikely, but possible: however the blanks are filled, it takes rare luck.",
    ]
    :unlikely => culprits.map(
      form => "Unlikely, but possible: {observed(game, cross, form)} {form.name} in {total} takes luck rarer than 1 in 200."
    )
    :impossible => culprits.map(
      form => "Impossible: these counts give no {form.name} seedlings, and {title} has {observed(game, cross, form)}."
    )
  }
}

test "the status line explains the verdict, and only says impossible when it is" {
  var verdicts_seen = Set<Verdict>(), blamed_on_blanks = 0

  // The last two games have a rare case: each form alone has a filling that fits, but not all do
  // together.
  for seed in List.filled_by(48, seed => seed) + [157, 185] {
    var state = screens.sample_game(seed)

    // A warning about the plant under the cursor would take the explanation's place.
    game = copy state.game
    state.pot = crosses.Pot.all.first_where(pot => game.guess(pot).could_bloom_as(game.bloom(pot)))
      else continue
    for row in game.garden {
      state.cross = row.cross
      status = strip(screens.type_keys(edit state, ""), 22, 0, 80)
      verdict = game.verdict(row.cross)
      expect true_explanations(game, row.cross).has(status.words())
      expect status.style() == mark(verdict).1
      verdicts_seen.add(verdict)
      if status.text.contains("however the blanks") { blamed_on_blanks += 1 }
    }
  }

  expect verdicts_seen.size == 4 and blamed_on_blanks > 0
}
