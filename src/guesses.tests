import ./samples { right_guess }

fn color_guess(red: Copies?, yellow: Copies?) -> Guess {
  Guess { color: DoseGuess { upper: red, lower: yellow } }
}

test "setting a cell changes that cell alone" (before: Guess, gene: Gene, copies: Copies?) {
  var after = copy before
  after.set(gene, copies)
  for other in Gene.all {
    expect after.cell(other) == if other == gene { copies } else { before.cell(other) }
  }
}

test "a forecast narrows as the blanks are filled in" {
  expect forecast_form(Guess {}, Guess {}, :white)
    == Forecast { low: 0, high: 1296, outcomes: 1296 }
  expect forecast_form(color_guess(1, none), color_guess(0, 0), :white)
    == Forecast { low: 0, high: 648, outcomes: 1296 }
  expect forecast_form(color_guess(1, 2), color_guess(0, 0), :white)
    == Forecast { low: 540, high: 540, outcomes: 1296 }
}

test "a masked gene can stay blank" {
  expect forecast_form(color_guess(3, none), color_guess(3, none), :crimson)
    == Forecast { low: 972, high: 972, outcomes: 1296 }
}

test "a flower's range runs from the worst filling of both traits to the best" {
  // 5 seedlings in 12 are pink. With no Curl, from a half to all of them are flat, since two Balls
  // from the mother and one from the father make a pompon.
  mother = Guess { color: DoseGuess { upper: 1, lower: 0 }, shape: DoseGuess { lower: 0 } }
  father = Guess {
    color: DoseGuess { upper: 0, lower: 2 },
    shape: DoseGuess { upper: 1, lower: 0 },
  }

  flower = Flower { color: :pink, shape: :flat }
  expect forecast_flower(mother, father, flower)
    == Forecast { low: 540 * 648, high: 540 * 1296, outcomes: 1296 * 1296 }
}

test "a right guess forecasts the true odds" (mother: Plant, father: Plant, child: Plant) {
  odds = flowers.flower_odds(mother, father, child.flower())
  expect forecast_flower(right_guess(mother), right_guess(father), child.flower())
    == Forecast { low: odds, high: odds, outcomes: 1_679_616 }
}

test "a guess can contradict its plant's own flower" {
  flower = Flower { color: :pink, shape: :flat }
  expect Guess {}.could_bloom_as(flower) and color_guess(2, 1).could_bloom_as(flower)
  expect not color_guess(0, none).could_bloom_as(flower)
  expect not color_guess(none, 2).could_bloom_as(flower)
  expect not Guess { shape: DoseGuess { upper: 3 } }.could_bloom_as(flower)
}
