// What the help says, and how it opens and closes.
import ./app { App }
import ./screens { screen_after, sown_after, words_from }

// The words on each row of the help's box, on 80 by 24.
fn help_rows() -> List<Text> {
  var state = App.new(1)
  screen = screens.type_keys(edit state, "?")
  List.filled_by(22, row => screens.strip(screen, 1 + row, 3, 77).words())
}

// All of those rows as one line.
fn help_words() -> Text { help_rows().filter(row => not row.is_empty()).join(" ") }

test "? opens the help, which takes the keys until it's closed" {
  expect screen_after("?").contains("✗ impossible") and screen_after("?").contains("go on")
  expect sown_after("?s").is_empty() and sown_after("?\rs").size == 1
}

// A box that's too tall scrolls, so its first row and its last wouldn't both be seen.
test "all of the help fits on 80 by 24" {
  screen = screen_after("?")
  expect screen.contains("│ You've inherited") and screen.contains("│ enter go on")
}

test "the help explains the genes, each step, the notebook and ≠" {
  expect help_words().contains(
    each(
      "You've inherited six unlabeled dahlias, A to F. Each has 0 to 4 copies of four genes.",
      "A plant has four slots for a gene, and a seedling gets two of each parent's, at random.",
      "So a parent with 1 copy passes on 0 or 1, one with 2 passes 0, 1 or 2,",
      "and one with 3 passes 1 or 2.",
      "1. Sow Press two letters, then s. There's room for 8 rows.",
      "3. Compare Tab goes through your crosses. Look for a mirror image.",
      "4. Choose Press r to stop sowing and see which flower is wanted, then pick its parents.",
      "You're scored on their true odds.",
      "Notebook Press w for a plant's chances. You may read 3 plants.",
      "≠ The plant itself would bloom differently.",
    )
  )
}

test "the help names u, with the table's other keys, and w" {
  expect words_from(screen_after("?"), "2. Guess")
    == "Move with the arrows. Type 0 to 4. Space clears, u undoes."
  expect screen_after("?").contains("Press w for a plant's chances. You may read 3 plants.")
}

// What a player may take from each mark, and where that stops. Only `impossible` is a certainty.
fn promise(verdict: Verdict) -> List<Text> {
  match verdict {
    :fits => ["These counts explain the seedlings. Others may too."]
    :open => [
      "The blanks can still be filled in so that it fits.",
      "Each cross is judged alone: two may need different counts.",
    ]
    :unlikely => [
      "It could have happened, but only by rare luck.",
      "A right guess now and then gets this label too.",
    ]
    :impossible => ["These counts couldn't give a seedling that you grew."]
  }
}

test "the help gives each mark its own meaning, and then says where that stops" {
  verdict = each(Verdict.all)
  var wanted = promise(verdict)
  wanted[0] = "{screens.mark(verdict).0} {verdict.name} {wanted[0]}"
  rows = help_rows()
  at = rows.find(wanted[0]) else panic("the help doesn't say {wanted[0]}")
  expect rows[at..at + wanted.size] == wanted
}

test "the help explains the standing, and says that the truth needn't be best" {
  screen = screen_after("?")
  expect words_from(screen, "Standing").starts_with("Colors and Shapes are each best, or like 38×")
  expect screen.contains("best counts are 38 times as likely to give your garden.")
  expect screen.contains("The true counts aren't always the best ones.")
}
