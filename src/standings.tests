import random
import ./evidence { Brood }
import ./crosses { Cross }
import ./flowers { Flower, Gene, Plant }
import ./model
import ./samples { Luck, right_guess }

fn guessing(doses: [Dose]) -> [Guess; 6] {
  crosses.by_pot(pot => right_guess(Plant { color: doses[Int(pot)], shape: doses[Int(pot)] }))
}

test "N is rounded to the nearest whole number first, and only then down to a power of ten" {
  (hundredths, standing) = each(
    (100, Standing.best),
    (149, :best),
    (151, :worse(2)),
    (3749, :worse(37)),
    (3751, :worse(38)),
    (99_949, :worse(999)),
    (99_951, :far_worse(3)),
    (999_949, :far_worse(3)),
    (999_951, :far_worse(4)),
  )
  expect compare(Nat.from_u64(u64(hundredths)), Nat.from_u64(100)) == standing
}

test "a ratio of exactly a power of ten isn't rounded down to the one before" {
  mine = Nat.from_u64(7).pow(200)
  power = each(3, 18, 19, 20, 144, 400)
  best = mine.mul(Nat.from_u64(10).pow(power))
  expect compare(best, mine) == :far_worse(power)
}

test "the first standing that applies is given" {
  white = Flower { color: :white, shape: :flat }
  brood = Brood { cross: Cross { mother: :a, father: :b }, seedlings: List.filled(18, white) }
  seen = Evidence { blooms: [white; 6], broods: [brood] }
  var guesses = guessing(List.filled(6, Dose { upper: 0, lower: 0 }))
  expect judge(seen, guesses, :color) == :best

  // F isn't in any cross, and A is.
  guesses[5].set(:red, 4)
  expect judge(seen, guesses, :color) == :blooms_differently
  guesses[0].set(:red, 4)
  expect judge(seen, guesses, :color) == :impossible
  guesses[each(0..6)].set(each(Gene.red, :yellow), none)
  expect judge(seen, guesses, :color) == :unfinished
  expect judge(seen, guesses, :shape) == :best
}

test "a table that's near a possible one stands as the model says" {
  seed = each(0..9)
  seen = samples.garden(seed, each(Luck.all)).seen
  of = each(Trait.all)
  tables = model.tables(seen, of)
  greatest = model.greatest_weight(tables)
  weighty = tables.filter(one => not one.weight.is_zero())
  var rng = random.new(seed)
  for _ in 0..12 {
    var doses = copy weighty[rng.below(weighty.size)].doses
    if rng.chance(0.5) {
      doses[rng.below(6)] = Dose { upper: rng.below(5), lower: rng.below(5) }
    }

    expect judge(seen, guessing(doses), of) == model.standing(seen, doses, of, greatest)
  }
}

test "however unlucky the seedlings were, the true counts have a ratio" {
  sample = samples.garden(each(20..45), each(Luck.even, :worst))
  truth = crosses.by_pot(pot => right_guess(sample.plants[Int(pot)]))
  expect judge(sample.seen, truth, each(Trait.all)) is :best | :worse(_) | :far_worse(_)
}
