import extra/tui { Frame }
import ./screens { legend, strip, Strip }

fn cell(screen: Frame, pot: Pot, gene: Gene) -> Strip {
  edges = [20, 25, 32, 37, 42]
  strip(screen, 3 + Int(pot), edges[Int(gene)], edges[Int(gene) + 1])
}

fn typed(guess: Copies?) -> Text { guess.map(copies => "{copies}") else "·" }

test "the table shows each plant's own flower, the guesses, and ≠ where the two disagree" {
  var state = screens.sample_game(each(0..12))
  screen = screens.type_keys(edit state, "jl")
  for pot in Pot.all {
    flower = screens.answers(state.game).puzzle.plant(pot).flower()
    label = strip(screen, 3 + Int(pot), 3, 20)
    expect label.words() == "{legend(flower.shape).0} {flower.color.name} {flower.shape.name}"
    expect label.style() == Style { color: legend(flower.color).1 }

    guess = state.game.guess(pot)
    for gene in Gene.all {
      has_cursor = pot == :b and gene == :yellow
      text = typed(guess.cell(gene))
      expect cell(screen, pot, gene).words() == if has_cursor { "[{text}]" } else { text }
      expect cell(screen, pot, gene).style() == Style { reverse: has_cursor }
    }

    expect strip(screen, 3 + Int(pot), 42, 44).words()
      == if guess.could_bloom_as(flower) { "" } else { "≠" }
  }
}

test "the answers show right guesses in green, and the others in red beside the truth" {
  var state = screens.sample_game(each(0..12))
  screen = screens.type_keys(edit state, "ry\r\ry")
  outcome = screens.answers(state.game)
  for pot in Pot.all {
    for gene in Gene.all {
      (guess, truth) = (state.game.guess(pot).cell(gene), outcome.copies(pot, gene))
      shown = cell(screen, pot, gene)
      if guess == truth {
        expect shown.words() == "{truth}" and shown.style() == Style { color: :green }
      } else {
        expect shown.words() == "{typed(guess)}→{truth}" and shown.style() == Style { color: :red }
      }
    }
  }
}
