// What n deals, and when.
import ./games { Game }
import ./screens { open_request, screen_after, sown_after, state_after, words_from }

test "n starts a new puzzle, but only at the end" {
  expect sown_after("sn").size == 1 and sown_after("s{open_request}n").size == 1
  expect screen_after("s4{open_request}\ryn").contains("Garden: 8 rows left")
}

test "n doesn't deal the puzzle that I've just finished, even if its number keeps coming up" {
  for _ in 0..each(1, 3) { Random.below.answer_next(1) }
  expect words_from(screen_after("{open_request}\ryn").lines()[0], "puzzle") != "1"
}

test "n follows a puzzle with many different ones, each of which is the one that its heading names" {
  finished = state_after("{open_request}\ry")
  var numbers = Set<Size>()
  for _ in 0..20 {
    var state = copy finished
    heading = screens.type_keys(edit state, "n").text().lines()[0]
    (number, puzzle) = (state.game.number, screens.answers(state.game).puzzle)
    expect words_from(heading, "puzzle") == "{number}" and number != 1
    expect puzzle == screens.answers(Game.new(number)).puzzle
    expect puzzle != screens.answers(finished.game).puzzle
    numbers.add(number)
  }

  // Among a million, 20 fair draws hardly ever have even one repeat.
  expect numbers.size >= 18
}
