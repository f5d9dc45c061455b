import random
import ./flowers { Plant }
import ./genes { Copies }
import ./model
import ./samples { right_guess }

// A guess whose shape is right for the flat flowers of `seedlings`.
fn guess(red: Copies?, yellow: Copies?) -> Guess {
  Guess { color: DoseGuess { upper: red, lower: yellow }, shape: DoseGuess { upper: 0, lower: 0 } }
}

fn seedlings(color: Form, count: Size) -> List<Flower> {
  List.filled(count, Flower { color, shape: :flat })
}

test "a single seedling can make a guess impossible" {
  expect judge(guess(0, 0), guess(0, 0), seedlings(:white, 143)) == :fits
  expect judge(guess(0, 0), guess(0, 0), seedlings(:white, 143) + seedlings(:pink, 1))
    == :impossible
}

test "the wildest luck is only unlikely" {
  // The chance of this is far too small for a float to hold.
  expect judge(guess(2, 2), guess(2, 2), seedlings(:white, 144)) == :unlikely
}

test "missing a form that was expected is only unlikely" {
  // Half should be pink. None in 7 comes up once in 128 tries, and none in 8 once in 256.
  expect judge(guess(1, 0), guess(0, 0), seedlings(:white, 7)) == :fits
  expect judge(guess(1, 0), guess(0, 0), seedlings(:white, 8)) == :unlikely
}

test "too many and too few are both unlikely" {
  // At even odds, 3 or fewer of 18 has a chance of 0.38%, and 4 or fewer of 1.5%.
  expect List.filled_by(19, count => is_rare(count, 18, 648))
    == List.filled(4, true) + List.filled(11, false) + List.filled(4, true)
  expect not is_rare(0, 18, 0) and not is_rare(18, 18, 1296) and not is_rare(0, 0, 648)
}

test "every count that a garden can show is rare just if exact arithmetic says so" {
  set_time_limit(120s)
  total = 18 * each(0..=8)
  var all_odds = Set<Int>()
  for mother in flowers.all_doses {
    for father in flowers.all_doses {
      all_odds.extend(Form.all.map(form => flowers.form_odds(mother, father, form)))
    }
  }

  for odds in all_odds {
    expect List.filled_by(total + 1, count => is_rare(count, total, odds))
      == model.rare_counts(total, odds)
  }
}

test "a later row can make a guess unlikely, or make up for an unlucky one" {
  // Half should be pink.
  (mother, father) = (guess(1, 0), guess(0, 0))
  even_row = seedlings(:white, 9) + seedlings(:pink, 9)
  expect judge(mother, father, even_row) == :fits
  expect judge(mother, father, even_row + seedlings(:white, 18)) == :unlikely
  expect judge(mother, father, seedlings(:pink, 18)) == :unlikely
  expect judge(mother, father, seedlings(:pink, 18) + seedlings(:white, 18)) == :fits
}

test "one blank in either parent leaves a cross open" {
  var parents = [guess(0, 0), guess(0, 0)]
  parents[each(0, 1)].set(each(flowers.Gene.all), none)
  expect judge(parents[0], parents[1], seedlings(:white, 18)) == :open
}

test "blanks get the benefit of the doubt" {
  expect judge(Guess {}, Guess {}, seedlings(:crimson, 18)) == :open
  expect judge(guess(1, none), Guess {}, seedlings(:crimson, 18)) == :unlikely
  expect judge(guess(0, none), Guess {}, seedlings(:crimson, 18)) == :impossible
}

test "a blank is open if just one count explains all of the seedlings" {
  // A father with one Red has white seedlings if the mother can pass no Red, and crimson ones if
  // she can pass two. Only two copies let her do both.
  seen = seedlings(:white, 1) + seedlings(:crimson, 1)
  expect judge(guess(none, 0), guess(1, 0), seen) == :open
  expect judge(guess(each(0, 1, 3, 4), 0), guess(1, 0), seen) == :impossible
}

test "a wrong shape is impossible even if the color fits" {
  expect judge(guess(0, 0), guess(0, 0), [Flower { color: :white, shape: :spiky }]) == :impossible
}

test "a complete guess is impossible just if the model can't grow one of the seedlings" (
  mother: Plant,
  father: Plant,
  children: [Plant],
) {
  seen = children.first_items(3).map(child => child.flower())
  is_beyond_reach = seen.any(flower => {
    model.seedlings_with(mother.color, father.color, flower.color) == 0
      or model.seedlings_with(mother.shape, father.shape, flower.shape) == 0
  })

  expect (judge(right_guess(mother), right_guess(father), seen) == :impossible) == is_beyond_reach
}

test "the truth seldom looks unlikely" {
  var rng = random.new(1), unlikely = 0
  for index in 0..625 {
    mother = Plant { color: flowers.all_doses[index / 25], shape: flowers.all_doses[index % 25] }
    father = Plant { color: mother.shape, shape: mother.color }
    seen = List.filled_by(18, _ => flowers.breed(mother, father, edit rng))
    if judge(right_guess(mother), right_guess(father), seen) != :fits { unlikely += 1 }
  }

  expect unlikely < 625 * 3 / 100
}
