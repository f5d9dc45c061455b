import ./model

test "the odds of every form in every cross agree with trying each draw" {
  for mother in all_doses {
    for father in all_doses {
      for form in Form.all {
        expect form_odds(mother, father, form) == model.seedlings_with(mother, father, form)
      }
    }
  }
}

test "three copies of Red mask Yellow, and three of Ball mask Curl" {
  dose = Dose { upper: each(3, 4), lower: each(0..=4) }
  expect Plant { color: dose, shape: dose }.flower() == Flower { color: :crimson, shape: :pompon }
}

test "whole flowers turn up as often as their odds say" {
  mother = Plant { color: Dose { upper: 2, lower: 1 }, shape: Dose { upper: 3, lower: 2 } }
  father = Plant { color: Dose { upper: 1, lower: 2 }, shape: Dose { upper: 1, lower: 3 } }
  var rng = random.new(1), counts = Map<Flower, Int>()
  for _ in 0..100_000 { counts.increment(breed(mother, father, edit rng)) }

  expect counts.size == 20
  for flower, count in counts {
    expected = 100_000 * flower_odds(mother, father, flower) / flower_outcomes
    expect (count - expected).abs() < 4 * expected.isqrt()
  }
}
