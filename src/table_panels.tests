import extra/tui { Frame }
import ./screens { legend, open_request, screen_after, strip, Strip }

fn cell(screen: Frame, pot: Pot, gene: Gene) -> Strip {
  edges = [20, 25, 32, 37, 42]
  strip(screen, 3 + Int(pot), edges[Int(gene)], edges[Int(gene) + 1])
}

fn typed(guess: Copies?) -> Text { guess.map(copies => "{copies}") else "·" }

test "the table shows each plant's own flower, the guesses, and ≠ where the two disagree" {
  var state = screens.sample_game(each(0..12))
  screen = screens.type_keys(edit state, "jl")
  for pot in Pot.all {
    flower = screens.answers(state.game).puzzle.plant(pot).flower()
    label = strip(screen, 3 + Int(pot), 3, 20)
    expect label.words() == "{legend(flower.shape).0} {flower.color.name} {flower.shape.name}"
    expect label.style() == Style { color: legend(flower.color).1 }

    guess = state.game.guess(pot)
    for gene in Gene.all {
      has_cursor = pot == :b and gene == :yellow
      text = typed(guess.cell(gene))
      expect cell(screen, pot, gene).words() == if has_cursor { "[{text}]" } else { text }
      expect cell(screen, pot, gene).style() == Style { reverse: has_cursor }
    }

    expect strip(screen, 3 + Int(pot), 42, 44).words()
      == if guess.could_bloom_as(flower) { "" } else { "≠" }
  }
}

test "the answers show right guesses in green, and the others in red beside the truth" {
  var state = screens.sample_game(each(0..12))
  screen = screens.type_keys(edit state, "{open_request}\ry")
  outcome = screens.answers(state.game)
  for pot in Pot.all {
    for gene in Gene.all {
      (guess, truth) = (state.game.guess(pot).cell(gene), outcome.copies(pot, gene))
      shown = cell(screen, pot, gene)
      if guess == truth {
        expect shown.words() == "{truth}" and shown.style() == Style { color: :green }
      } else {
        expect shown.words() == "{typed(guess)}→{truth}" and shown.style() == Style { color: :red }
      }
    }
  }
}

// The table's bottom border, without the lines.
fn standings_after(keys: Str, size: (Int, Int) = (80, 24)) -> Text {
  var state = App.new(1)
  (left, top) = ((size.0 - 80) / 2, (size.1 - 24) / 2)
  border = strip(screens.type_keys(edit state, keys, size), top + 9, left, left + 45)
  expect border.text.starts_with("╰") and border.text.ends_with("╯")
  border.text.replace("╰", "").replace("╯", "").replace("─", "").words().list().join(" ")
}

test "both standings start unfinished, on a terminal of any size" {
  expect standings_after("", each((80, 24), (81, 25), (200, 100)))
    == "Colors unfinished Shapes unfinished"
}

test "the standings follow each change to the table" {
  (change, colors) = each(
    ("", "38× worse"),
    ("l4", "8× worse"),
    ("3", "10^5× worse"),
    ("2", "≠"),
    ("0", "impossible"),
    (" ", "unfinished"),
    ("jl3j3", "best"),
  )
  expect standings_after(screens.eight_rows + screens.true_table + change)
    == "Colors {colors} Shapes best"
}

test "a table can be far worse than the best, though every row fits" {
  screen = screen_after(screens.eight_rows + screens.true_table + "3")
  expect screen.count("✓ fits") == 8 and screen.contains("10^5× worse")
}

test "the standings follow the garden, and stay after the request and the final choice" {
  expect standings_after(screens.true_table) == "Colors best Shapes best"
  expect standings_after(
    screens.true_table + screens.eight_rows + each("", open_request, "{open_request}\ry")
  ) == "Colors 38× worse Shapes best"
}

test "the longest standings fit between the table's corners" {
  // No seedling's odds are below 1 in 1,296, and 1,296 to the power of 144 is below 10^449.
  expect standing_row(:far_worse(448), :far_worse(448)).map(part => part.text).join("")
    == " Colors 10^448× worse Shapes 10^448× worse "
  expect standing_row(:far_worse(448), :far_worse(448)).sum(part => part.text.char_count()) == 43
}
