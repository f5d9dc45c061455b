import ./games { Stage }
import ./screens { open_request, screen_after, sown_after, state_after }

test "the request is opened only after y, and then nothing more is sown" {
  expect not screen_after(each("", "r", "rn", "r\x1b")).contains("Wanted")
  expect screen_after(open_request).contains("Wanted: ❉ pink ruffled")
  expect screen_after("ry").contains("A note from next door")
  expect sown_after("srns{open_request}s").size == 2
}

test "the question before the request says how many rows are left, if any are" {
  (sowings, unused) =
    each((0, " You still have 8 rows of garden."), (7, " You still have 1 row of garden."), (8, ""))
  rows = screens.box_rows(screen_after("s".repeat(sowings) + "r"), "Open the request?")
  expect rows.split_where(row => row.is_empty())[0].join(" ")
    == "You won't be able to sow any more.{unused} You can still change your table."
}

test "nothing is chosen without a y, or while a pair is half named" {
  expect not screen_after(
    each("\ry", "{open_request}\r", "{open_request}\rn", "{open_request}d\ry")
  ).contains("Score")
}

test "a new page asks first, and saying no costs nothing" {
  expect screen_after("w").contains("Read A's page?")
  expect not screen_after("w").contains("╭ Notebook")
  refused = each("wn", "w\x1b")
  expect screen_after(refused) == screen_after("")
  expect screen_after(refused + "w").contains("You have 3 pages left")
  expect screen_after("wy\rjw").contains("Read B's page?")
  expect screen_after("wy\rjw").contains("You have 2 pages left")
  expect screen_after("wy\rjwy\rjw").contains("You have 1 page left")
}

test "quitting asks first if there are seedlings to lose" {
  (keys, quits) = each(
    ("q", true),
    ("4wy\rq", true),
    ("sq", false),
    ("sqn", false),
    ("sqy", true),
    ("s{open_request}\ryq", true),
  )
  var state = App.new(1), session = ui.Session.new((80, 24))
  session.send_keys(keys)
  _ = screens.render(edit state, edit session)
  expect session.has_quit() == quits
}

// `Game`'s claims can't stop the interface from replacing the whole game, or from skipping a
// question.
test "no key loses what was grown, and each step that can't be undone is asked about first" {
  set_time_limit(120s)
  start = "3" + each("", "scds", "ssssssss", "s{open_request}")
  var before = state_after(start + each("", "e", "?", "q", "r", "ry", "\r", "w", "wy"))
  puzzle = screens.answers(before.game).puzzle
  for key in screens.active_keys(edit before) {
    var state = copy before
    _ = screens.press(edit state, key)
    expect screens.answers(state.game).puzzle == puzzle

    garden = state.game.garden
    if garden != before.game.garden {
      expect key is :key(:char('s'), _) and before.dialog is none
      expect garden[..garden.size - 1] == before.game.garden
      expect garden.last()?.cross == before.cross
    }

    expect state.game.stage == match (before.dialog, key) {
      (some(:open_request), :key(:char('y'), _)) => Stage.choosing
      (some(:choose), :key(:char('y'), _)) => :finished(before.cross)
      else => before.game.stage
    }

    spent: List<Pot> = match (before.dialog, key) {
      (some(:open_page(pot)), :key(:char('y'), _)) => [pot]
      else => []
    }

    expect state.game.pages_read == before.game.pages_read + spent
  }
}
