// Which pair is on show after a guess or an undo, and how a pair is held there and released.
import random
import ./app { App }
import ./crosses { Cross, Pot }
import ./flowers { Gene }
import ./screens { open_request, screen_after, shift_tab, sown_after, state_after, words_from }

test "typing a guess turns to a cross that it bears on" {
  expect screen_after("cdsefsjj0").contains("C×D: 18 seedlings")

  // It stays put if the pair on show has the plant, or if no sown cross does.
  expect screen_after("cdscejj0").contains("C×E: not sown")
  expect screen_after("cdscesjj0").contains("C×E: 18 seedlings")
  expect screen_after("cdsefs0").contains("E×F: 18 seedlings")
}

test "each way of typing or clearing a guess turns to a sown cross unless one is held" {
  is_held = each(false, true)
  before = state_after("abscdsefs" + each("", open_request) + if is_held { "ef" } else { "" })
  (pot, sown_cross) = each((Pot.a, "A×B"), (:d, "C×D"), (:f, "E×F"))
  for at, key in ["0", "1", "2", "3", "4", " ", "\x7f", "\x08", "\x1b[3~"] {
    var state = App { ..before, pot, gene: Gene.all[at % 4] }
    screen = screens.type_keys(edit state, key).text()
    expect screen.contains("╭ {if is_held { "E×F" } else { sown_cross }}: 18")
  }
}

test "a guess doesn't change a held pair, so s sows that one" {
  expect sown_after("abscd4s") == ["A×B", "C×D"]
  expect words_from(screen_after("abscd4s"), "│A") == "✿ crimson flat [4] · · ·"
  expect sown_after("abscdscd4s") == ["A×B", "C×D", "C×D"]
}

test "a guess doesn't change a pair that's held for the request by its letters" {
  expect screen_after("abs{open_request}df4\r").contains("Choose D×F?")
  expect screen_after("abs{open_request}df4\ry").contains("Score: 100 of 100")
}

test "a guess doesn't change a pair that's held for the request by Tab" {
  keys = "abs{open_request}{shift_tab}4"
  expect words_from(screen_after(keys), "│A") == "✿ crimson flat [4] · · ·"
  expect screen_after(keys).contains("╭ E×F:")
  expect screen_after(keys + "\r").contains("Choose E×F?")
  expect screen_after(keys + "\ry").contains("Score: 6 of 100")
}

test "u doesn't change a held pair, so that's the one that I sow or choose" {
  expect screen_after("4cdu") == screen_after("cd")
  expect state_after("abs43cduu4s").game.sown_crosses().map(cross => cross.title())
    == ["A×B", "C×D"]
  expect screen_after("{open_request}4dfu\r").contains("Choose D×F?")
}

test "u doesn't change a pair that's held by Tab, and the next one is held too" {
  keys = "abs{open_request}4{shift_tab}u"
  expect words_from(screen_after(keys), "│A") == "✿ crimson flat [·] · · ·"
  expect screen_after(keys).contains("╭ E×F:")
  expect screen_after(keys + shift_tab + each("", "3", "3 ")).contains("╭ D×F:")
}

test "a letter that's taken back doesn't release a held pair" {
  screen = screen_after("abscde\x1b ")
  expect screen.contains("C×D: not sown") and screen.contains("s sows 18 seeds of C×D.")
}

test "sowing a held pair releases it, and so does Tab while the request is sealed" {
  expect screen_after("abscds4").contains("A×B: 18 seedlings")
  expect screen_after("abscdsab\t").contains("C×D: 18 seedlings")
  expect screen_after("abscdsab\t4").contains("A×B: 18 seedlings")
}

test "once the request is open, Tab and two letters each replace the pair that the other held" {
  keys = "abs{open_request}cd\t4"
  expect screen_after(keys).contains("╭ C×E:")
  expect screen_after(keys + "bf3").contains("╭ B×F:")
}

test "Tab holds nothing before the request is opened, and opening it neither holds nor releases" {
  then = each("", open_request)
  expect screen_after("abscds\t\t{then}").contains("╭ C×D:")
  expect screen_after("abscds\t\t{then}4").contains("╭ A×B:")
  expect screen_after("abscd{then}4").contains("╭ C×D:")
}

test "a held pair that I've since sown or left comes back on show, and isn't held again" {
  keys = "abscd4" + each("s\t", "\t")
  expect screen_after(keys).contains("╭ A×B:")
  expect screen_after(keys + "u").contains("╭ C×D:")
  expect screen_after(keys + "u4").contains("╭ A×B:")
}

// The garden has room, is full or is closed. The held pair was sown before or wasn't, and a box or
// a first letter may be waiting. After each key, a guess for A turns to A×B unless a pair is held.
// There's also a change to undo, which was made with A×B on show.
test "a held pair stays until a key sows it, names another or leaves it by Tab, and no longer" {
  set_time_limit(120s)
  garden = "3abscdscesefs" + each("", "ssss", open_request)
  held = each(Cross { mother: :c, father: :e }, Cross { mother: :d, father: :f })
  waiting = each("", "c", "?", "q", "r", "\r", "w", "wy")
  var before = state_after("{garden}{held.mother.letter}{held.father.letter}{waiting}")
  for key in screens.active_keys(edit before) {
    var state = copy before, wanted = held
    _ = screens.press(edit state, key)
    if state.game.garden != before.game.garden { wanted = Cross { mother: :a, father: :b } }
    if before.dialog is none and key is :key(:tab, mods) {
      at = crosses.all.find(held) else panic("every pair is listed")
      neighbor = crosses.all[if mods == :shift { at - 1 } else { at + 1 }]
      wanted = if before.game.stage is :sowing {
        Cross { mother: :a, father: :b }
      } else {
        neighbor
      }
    }

    if waiting == "c" and key is :key(:char(letter), _) {
      if Pot.from_name("{letter.lower_ascii()}") is some(pot) {
        wanted = Cross.between(:c, pot) else held
      }
    }

    state.pot = :a
    state.type_guess(4)
    expect state.cross == wanted
  }
}

// The model works out the held pair from the keys, and never looks at `is_held`. After each key, a
// guess is tried for every plant, and so is u.
test "however a pair was held, typing and u leave it on show, and they turn from any other" {
  set_time_limit(120s)
  var rng = random.new(each(0..2)), held: Cross? = none
  var state = state_after("abs3cdsefs" + each("", open_request))
  for _ in 0..100 {
    keys = screens.active_keys(edit state)
    key = keys[rng.below(keys.size)]
    before = copy state
    _ = screens.press(edit state, key)
    if state.game.stage is :finished(_) { state = App { ..before, dialog: none } }

    if state.game.garden != before.game.garden { held = none }
    if before.dialog is none and key is :key(:tab, _) {
      held = if state.game.request() is none { none } else { state.cross }
    }

    if before.dialog is none
        and before.first_parent is some(first)
        and key is :key(:char(letter), _) {
      if Pot.from_name("{letter.lower_ascii()}") is some(second) and second != first {
        held = Cross.between(first, second)
      }
    }

    for pot in Pot.all {
      var typed = App { ..state, pot }
      typed.type_guess(4)
      expect if held is some(pair) { typed.cross == pair } else { typed.cross.involves(pot) }
    }

    var undone = copy state
    undone.undo()
    expect undone.cross == (held else state.game.changes.last()?.cross_before else state.cross)
  }
}
