// Naming a pair, sowing it, and the rows that grow.
import ./crosses
import ./flowers
import ./screens {
  legend, mark, open_request, screen_after, shift_tab, sown_after, state_after, strip, words_from,
}
import ./verdicts { Verdict }

test "two letters in either order and either case name a pair, and s sows it" {
  expect sown_after("sfcssDE\rs") == ["A×B", "C×F", "C×F", "D×E"]
  expect screen_after("fcs").contains("Garden: 7 rows left")
}

test "a pair that's half named, or a plant with itself, isn't sown" {
  expect sown_after("cs").is_empty() and sown_after("ccs").is_empty()
  expect sown_after("ccds") == ["C×D"] and sown_after("c\x1bs") == ["A×B"]
}

test "the garden doesn't offer to sow the old pair while a new one is half named" {
  expect screen_after("").contains("s sows 18 seeds of A×B.")
  expect not screen_after("c").contains("s sows")
}

// Sowing doesn't ask first, so this line is all that says what a row will be spent on.
test "s sows just when the garden says that it will, and the pair that it names" {
  var state = App.new(1)
  start = each("", "scds", "ssssssss", "s{open_request}")
  screen =
    screens.type_keys(edit state, start + each("", "e", "ee", "ef", "ef3", "e\x1b", "e\t")).text()
  rows = state.game.garden.size
  _ = screens.type_keys(edit state, "s")
  expect state.game.garden[rows..].map(row => row.cross)
    == crosses.all.filter(cross => screen.contains("s sows 18 seeds of {cross.title()}."))
}

test "a full garden says so" {
  expect sown_after("s".repeat(9)).size == 8
    and screen_after("s".repeat(9)).contains("The garden is full")
}

test "the same sowings give the same seedlings, whatever is typed between them" {
  plain = state_after("scdsabs")
  busy = state_after("3j2s?\r\tefcdrnsl0 qnbas")
  expect plain.game.garden.size == 3 and plain.game.garden == busy.game.garden
}

test "Tab and Shift-Tab go around the sown crosses" {
  expect sown_after("sscdsefs\t\ts").last() == "C×D"
  expect sown_after("sscdsefs\t{shift_tab}s").last() == "E×F"
  expect sown_after("\ts") == ["A×B"]
}

test "a row shows the verdict on its parents' guesses" {
  expect words_from(screen_after("s"), "│A×B").ends_with("… open")
  expect words_from(screen_after("s0j0"), "│A×B").ends_with("✗ impossible")
}

test "two crosses can be open though no filling suits both, since each is judged alone" {
  var state = App.new(1)
  screen = screens.type_keys(edit state, "absacsjll1l3j1h3").text()
  expect words_from(screen, "│A×B").ends_with("… open")
  expect words_from(screen, "│A×C").ends_with("… open")
  for ball in 0..=4 {
    for curl in 0..=4 {
      var game = copy state.game
      game.set_guess(:a, :ball, ball, state.cross)
      game.set_guess(:a, :curl, curl, state.cross)
      expect game.garden.any(row => game.verdict(row.cross) is :unlikely | :impossible)
    }
  }
}

test "each row shows its seedlings in their own shapes and colors, and its cross's verdict" {
  var verdicts_seen = Set<Verdict>(), forms_seen = Set<flowers.Form>()
  for seed in 0..24 {
    var state = screens.sample_game(seed)
    screen = screens.type_keys(edit state, "")
    for at, row in state.game.garden {
      title = strip(screen, 11 + at, 1, 4)
      expect title.text == row.cross.title()
      expect title.style() == Style { reverse: row.cross == state.cross }

      seedlings = strip(screen, 11 + at, 5, 23)
      expect seedlings.text == row.seedlings.map(flower => legend(flower.shape).0).join("")
      expect seedlings.styles
        == row.seedlings.map(flower => Style { color: legend(flower.color).1 })
      forms_seen.extend(row.seedlings.flat_map(flower => [flower.color, flower.shape]))

      verdict = state.game.verdict(row.cross)
      label = strip(screen, 11 + at, 23, width - 1)
      expect label.words() == "{mark(verdict).0} {verdict.name}"
        and label.style() == mark(verdict).1
      verdicts_seen.add(verdict)
    }

    for at in state.game.garden.size..8 {
      expect strip(screen, 11 + at, 1, width - 1).words() == "·".repeat(18)
    }
  }

  expect verdicts_seen.size == 4 and forms_seen.size == 9
}
