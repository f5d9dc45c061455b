import ./flowers
import ./screens { legend, mark, strip }
import ./verdicts { Verdict }

test "each row shows its seedlings in their own shapes and colors, and its cross's verdict" {
  var verdicts_seen = Set<Verdict>(), forms_seen = Set<flowers.Form>()
  for seed in 0..24 {
    var state = screens.sample_game(seed)
    screen = screens.type_keys(edit state, "")
    for at, row in state.game.garden {
      title = strip(screen, 11 + at, 1, 4)
      expect title.text == row.cross.title()
      expect title.style() == Style { reverse: row.cross == state.cross }

      seedlings = strip(screen, 11 + at, 5, 23)
      expect seedlings.text == row.seedlings.map(flower => legend(flower.shape).0).join("")
      expect seedlings.styles
        == row.seedlings.map(flower => Style { color: legend(flower.color).1 })
      forms_seen.extend(row.seedlings.flat_map(flower => [flower.color, flower.shape]))

      verdict = state.game.verdict(row.cross)
      label = strip(screen, 11 + at, 23, width - 1)
      expect label.words() == "{mark(verdict).0} {verdict.name}"
        and label.style() == mark(verdict).1
      verdicts_seen.add(verdict)
    }

    for at in state.game.garden.size..8 {
      expect strip(screen, 11 + at, 1, width - 1).words() == "·".repeat(18)
    }
  }

  expect verdicts_seen.size == 4 and forms_seen.size == 9
}
