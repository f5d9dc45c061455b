import ./model

fn dealt(seed: Int) -> Puzzle {
  var rng = random.new(seed)
  deal(edit rng)
}

test "the request is new, and the best pair gives it at least 15 times in 100" {
  puzzle = dealt(each(0..30))
  expect puzzle.plants.all(plant => plant.flower() != puzzle.request)

  all_odds = crosses.all.map(cross => {
    (mother, father) = (puzzle.plant(cross.mother), puzzle.plant(cross.father))
    model.seedlings_with(mother.color, father.color, puzzle.request.color)
      * model.seedlings_with(mother.shape, father.shape, puzzle.request.shape)
  })

  expect all_odds.max() == puzzle.best_odds and puzzle.best_odds * 100 >= 15 * 1296 * 1296
}

test "puzzles reach each limit of the rules for dealing, and go no further" {
  of = each(Trait.all)
  var masked = Set<Int>(), variety = Set<Int>(), good_pairs = Set<Int>()
  for seed in 0..60 {
    puzzle = dealt(seed)
    forms = puzzle.plants.map(plant => plant.flower().form(of))
    masked.add(forms.count(form => form is :crimson | :pompon))
    variety.add(Set.of(forms).size)
    good_pairs.add(
      crosses.all.count(cross => 2 * odds(puzzle.plants, cross, puzzle.request) > puzzle.best_odds)
    )
  }

  expect masked == Set.of([1, 2]) and good_pairs == Set.of([1, 2, 3])
  expect variety.keys().min() == 3 and variety.keys().max() == of.forms().size
}

test "changing any one plant's counts changes its flower or the odds of one of its crosses" {
  puzzle = dealt(each(0..10))
  of = each(Trait.all)
  for pot in Pot.all {
    truth = puzzle.plant(pot).dose(of)
    for wrong in flowers.all_doses.filter(
      dose => dose != truth and dose.form(of) == truth.form(of)
    ) {
      mates = Pot.all.filter(other => other != pot).map(other => puzzle.plant(other).dose(of))
      expect mates.any(mate => {
        of.forms().any(
          form => model.seedlings_with(truth, mate, form) != model.seedlings_with(wrong, mate, form)
        )
      })
    }
  }
}

test "a gene that's masked in every seedling can't be settled" {
  // Every seedling is crimson if the Reds are 4 and 4, 4 and 3, or 3 and 4, whatever the Yellows.
  dose = Dose { upper: 4, lower: 0 }
  expect count_lookalikes([dose, dose], [], :color) == 3 * 5 * 5
}

test "a flower that no pair can give isn't a puzzle" {
  plain = Plant { color: Dose { upper: 0, lower: 0 }, shape: Dose { upper: 0, lower: 0 } }
  expect Puzzle.of([plain; 6], Flower { color: :pink, shape: :flat }) is none
}

test "every color and shape gets requested" {
  requests = List.filled_by(100, seed => dealt(seed).request)
  for form in flowers.Form.all { expect requests.any(request => request.shows(form)) }
}
