// The table and its keys, the standings and the field guide.
import extra/tui { Frame }
import ./screens {
  down, left, legend, open_request, right, screen_after, state_after, strip, Strip, up, words_from,
}

fn cell(screen: Frame, pot: Pot, gene: Gene) -> Strip {
  edges = [20, 25, 32, 37, 42]
  strip(screen, 3 + Int(pot), edges[Int(gene)], edges[Int(gene) + 1])
}

fn typed(guess: Copies?) -> Text { guess.map(copies => "{copies}") else "·" }

test "the table starts blank, beside each plant's own flower" {
  screen = screen_after("")
  expect words_from(screen, "│A") == "✿ crimson flat [·] · · ·"
  expect words_from(screen, "│F") == "● crimson pompon · · · ·"
}

test "digits fill the cell under the cursor, and Backspace clears it" {
  expect words_from(screen_after("3{right}2{right}15"), "│A") == "✿ crimson flat 3 2 [1] ·"
  expect words_from(screen_after("3l2h\x7f"), "│A") == "✿ crimson flat [·] 2 · ·"
  expect words_from(screen_after("{down}j1"), "│C").contains("[1]")
}

test "Backspace clears a cell on a terminal that sends it as Ctrl-H" {
  expect words_from(screen_after("3\x08"), "│A") == "✿ crimson flat [·] · · ·"
}

test "each of the table's keys works, in each way that it can be typed or sent" {
  (spellings, pot, gene, copies) = each(
    ("{up} \x1bOA k", Pot.f, Gene.red, some(3)),
    ("{down} \x1bOB j", :b, :red, 3),
    ("{right} \x1bOC l", :a, :yellow, 3),
    ("{left} \x1bOD h", :a, :curl, 3),
    ("\x7f \x08 \x1b[3~", :a, :red, none),
  )
  for key in spellings.split(' ') {
    state = state_after("3{key}")
    expect (state.pot, state.gene) == (pot, gene) and state.game.guess(:a).cell(:red) == copies
  }
}

test "the cursor wraps around" {
  expect words_from(screen_after("{up}{left}4"), "│F") == "● crimson pompon · · · [4]"
}

test "a guess that contradicts the plant's own flower is marked" {
  expect words_from(screen_after("0"), "│A") == "✿ crimson flat [0] · · · ≠"
}

test "the table shows each plant's own flower, the guesses, and ≠ where the two disagree" {
  var state = screens.sample_game(each(0..12))
  screen = screens.type_keys(edit state, "jl")
  for pot in Pot.all {
    flower = screens.answers(state.game).puzzle.plant(pot).flower()
    label = strip(screen, 3 + Int(pot), 3, 20)
    expect label.words() == "{legend(flower.shape).0} {flower.color.name} {flower.shape.name}"
    expect label.style() == Style { color: legend(flower.color).1 }

    guess = state.game.guess(pot)
    for gene in Gene.all {
      has_cursor = pot == :b and gene == :yellow
      text = typed(guess.cell(gene))
      expect cell(screen, pot, gene).words() == if has_cursor { "[{text}]" } else { text }
      expect cell(screen, pot, gene).style() == Style { reverse: has_cursor }
    }

    expect strip(screen, 3 + Int(pot), 42, 44).words()
      == if guess.could_bloom_as(flower) { "" } else { "≠" }
  }
}

test "the answers show right guesses in green, and the others in red beside the truth" {
  var state = screens.sample_game(each(0..12))
  screen = screens.type_keys(edit state, "{open_request}\ry")
  outcome = screens.answers(state.game)
  for pot in Pot.all {
    for gene in Gene.all {
      (guess, truth) = (state.game.guess(pot).cell(gene), outcome.copies(pot, gene))
      shown = cell(screen, pot, gene)
      if guess == truth {
        expect shown.words() == "{truth}" and shown.style() == Style { color: :green }
      } else {
        expect shown.words() == "{typed(guess)}→{truth}" and shown.style() == Style { color: :red }
      }
    }
  }
}

// The table's bottom border, without the lines.
fn standings_after(keys: Str, size: (Int, Int) = (80, 24)) -> Text {
  var state = App.new(1)
  (margin, top) = ((size.0 - 80) / 2, (size.1 - 24) / 2)
  border = strip(screens.type_keys(edit state, keys, size), top + 9, margin, margin + 45)
  expect border.text.starts_with("╰") and border.text.ends_with("╯")
  border.text.replace("╰", "").replace("╯", "").replace("─", "").words().list().join(" ")
}

test "both standings start unfinished, on a terminal of any size" {
  expect standings_after("", each((80, 24), (81, 25), (200, 100)))
    == "Colors unfinished Shapes unfinished"
}

test "the standings follow each change to the table" {
  (change, colors) = each(
    ("", "38× worse"),
    ("l4", "8× worse"),
    ("3", "10^5× worse"),
    ("2", "≠"),
    ("0", "impossible"),
    (" ", "unfinished"),
    ("jl3j3", "best"),
  )
  expect standings_after(screens.eight_rows + screens.true_table + change)
    == "Colors {colors} Shapes best"
}

test "a table can be far worse than the best, though every row fits" {
  screen = screen_after(screens.eight_rows + screens.true_table + "3")
  expect screen.count("✓ fits") == 8 and screen.contains("10^5× worse")
}

test "the standings follow the garden, and stay after the request and the final choice" {
  expect standings_after(screens.true_table) == "Colors best Shapes best"
  expect standings_after(
    screens.true_table + screens.eight_rows + each("", open_request, "{open_request}\ry")
  ) == "Colors 38× worse Shapes best"
}

test "the longest standings fit between the table's corners" {
  // No seedling's odds are below 1 in 1,296, and 1,296 to the power of 144 is below 10^449.
  expect standing_row(:far_worse(448), :far_worse(448)).map(part => part.text).join("")
    == " Colors 10^448× worse Shapes 10^448× worse "
  expect standing_row(:far_worse(448), :far_worse(448)).sum(part => part.text.char_count()) == 43
}

test "the field guide gives the rules that the seedlings follow" {
  screen = screen_after("")
  expect words_from(screen, "│         Yellow") == "0-1 Yellow 2-4"
  expect words_from(screen, "│    Curl") == "0-1 2 3-4"

  // Each row's first and last count of the upper gene, with the columns' counts of the lower one.
  (heading, of, uppers) = each(
    ("Red 0 ", flowers.Trait.color, [0, 0]),
    ("Red 1-2", :color, [1, 2]),
    ("Red 3-4", :color, [3, 4]),
    ("Ball 0-2", :shape, [0, 2]),
    ("Ball 3-4", :shape, [3, 4]),
  )
  for upper in uppers {
    var forms = List.filled_by(5, lower => flowers.form_of(of, upper, lower))
    forms.dedup()
    listed = forms.map(form => ink.form_label(form, 0).text).join(" ")
    expect words_from(screen, heading).cut(',').0 == listed
  }
}
