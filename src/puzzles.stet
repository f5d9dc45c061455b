// Deals six plants that can be told apart, and a request that's worth thinking about.
import random { Rng }
import ./crosses { Cross, Pot }
import ./flowers { Dose, Flower, Plant, Trait }

pub type Puzzle {
  // Other modules only reach these through `plant` and `odds`, whose callers main.stet lists.
  plants: [Plant; 6],
  pub readonly request: Flower,
  pub readonly best_odds: Int,
}
  // Some pair can give the requested flower, and no pair is likelier to than `best_odds`.
  claim @best_odds > 0
  claim any cross: Cross { odds(@plants, cross, @request) == @best_odds }
  claim every cross: Cross { odds(@plants, cross, @request) <= @best_odds }

// How many of `flowers.flower_outcomes` give a seedling of this cross this flower.
fn odds(plants: [Plant; 6], cross: Cross, flower: Flower) -> Int {
  claim result >= 0
  claim (result > 0)
    == flowers.is_child(plants[Int(cross.mother)], plants[Int(cross.father)], flower)

  flowers.flower_odds(plants[Int(cross.mother)], plants[Int(cross.father)], flower)
}

fn best_odds(plants: [Plant; 6], flower: Flower) -> Int {
  claim any cross: Cross { odds(plants, cross, flower) == result }
  claim every cross: Cross { odds(plants, cross, flower) <= result }

  crosses.all.map(cross => odds(plants, cross, flower)).max() else panic("there are 15 crosses")
}

// Returns none if no pair of these plants can give the flower.
pub fn Puzzle.of(plants: [Plant; 6], request: Flower) -> Puzzle? {
  best = best_odds(plants, request)
  if best > 0 { Puzzle { plants, request, best_odds: best } } else { none }
}

pub fn Puzzle.plant(self, pot: Pot) -> Plant { @plants[Int(pot)] }

// The true odds that a seedling of this cross has the requested flower.
pub fn Puzzle.odds(self, cross: Cross) -> Int {
  claim result == flowers.flower_odds(@plant(cross.mother), @plant(cross.father), @request)

  odds(@plants, cross, @request)
}

// One or two of the plants are crimson, or pompons, and they show at least three forms in all.
spec fn is_varied(doses: [Dose], of: Trait) -> Bool {
  1 <= doses.count(dose => dose.form(of) is :crimson | :pompon) <= 2
    and of.forms().count(form => doses.any(dose => dose.form(of) == form)) >= 3
}

// The two columns give the same flower on every plant, and the same odds in every cross.
spec fn looks_alike(truth: [Dose], other: [Dose], of: Trait) -> Bool {
  other.size == truth.size and every father in 0..truth.size {
    other[father].form(of) == truth[father].form(of) and every mother in 0..father {
      every form in of.forms() {
        flowers.form_odds(other[mother], other[father], form)
          == flowers.form_odds(truth[mother], truth[father], form)
      }
    }
  }
}

// No other column looks like this one.
spec fn is_settled(truth: [Dose], of: Trait) -> Bool {
  every other: List<Dose> {
    if looks_alike(truth, other, of) { other == truth }
  }
}

// Whether this column is `start`, followed by one of the first `tried` doses, and then any others.
spec fn is_reached(column: [Dose], start: [Dose], tried: Int) -> Bool {
  start.is_prefix_of(column)
    and start.size < column.size
    and flowers.all_doses[..tried].has(column[start.size])
}

// Counts the columns of six doses that begin with `start`, and that would give the same flowers as
// `truth` on every plant, and the same odds in every cross.
fn count_lookalikes(truth: [Dose], start: [Dose], of: Trait) -> Int {
  claim result >= 0

  // The truth is counted, and so is any other column that looks like it.
  claim if start.is_prefix_of(truth) { result >= 1 }
  claim every other: List<Dose> {
    if looks_alike(truth, other, of) and start.is_prefix_of(other) {
      result >= if other != truth and start.is_prefix_of(truth) { 2 } else { 1 }
    }
  }

  next = start.size
  if next == truth.size { return 1 }

  forms = of.forms()
  var count = 0
  for at, dose in flowers.all_doses {
    invariant count >= 0 and (count >= 1 or not is_reached(truth, start, at))
    invariant every other: List<Dose> {
      if looks_alike(truth, other, of) and is_reached(other, start, at) {
        count >= if other != truth and is_reached(truth, start, at) { 2 } else { 1 }
      }
    }

    if dose.form(of) != truth[next].form(of) { continue }
    breeds_alike = every mate in 0..next {
      forms.all(form => {
        flowers.form_odds(start[mate], dose, form)
          == flowers.form_odds(truth[mate], truth[next], form)
      })
    }

    if breeds_alike { count += count_lookalikes(truth, copy start + [dose], of) }
  }

  count
}

// Masking has to matter without hiding everything, the parents have to vary, and enough seedlings
// have to be able to settle every count.
fn is_fair(doses: [Dose], of: Trait) -> Bool {
  claim if result { is_varied(doses, of) and is_settled(doses, of) }

  1 <= doses.count(dose => dose.upper >= 3) <= 2
    and of.forms().count(form => doses.any(dose => dose.form(of) == form)) >= 3
    and count_lookalikes(doses, [], of) == 1
}

fn deal_doses(of: Trait, edit rng: Rng) -> List<Dose> {
  claim result.size == 6 and is_varied(result, of) and is_settled(result, of)

  loop {
    doses = Pot.all.map(_ => Dose { upper: rng.below(5), lower: rng.below(5) })
    if is_fair(doses, of) { return doses }
  }
}

spec fn Puzzle.has_good_request(self) -> Bool {
  every plant in @plants { plant.flower() != @request }
    and 100 * @best_odds >= 15 * 1296 * 1296
    and crosses.all.count(cross => 2 * odds(@plants, cross, @request) > @best_odds) <= 3
}

// No parent has the flower already. The best pair gives it often enough to be worth the search, and
// most pairs do far worse.
fn Puzzle.is_worth_asking(self) -> Bool {
  claim result == @has_good_request()

  percent = 100 * @best_odds / flowers.flower_outcomes
  good_pairs = crosses.all.count(cross => 2 * odds(@plants, cross, @request) > @best_odds)
  not @plants.any(plant => plant.flower() == @request) and percent >= 15 and good_pairs <= 3
}

// One trait's doses, pot by pot.
spec fn Puzzle.column(self, of: Trait) -> [Dose] { @plants.map(plant => plant.dose(of)) }

// All of the rules for dealing. Their numbers are spelled out, apart from the code's.
pub spec fn Puzzle.is_well_dealt(self) -> Bool {
  (colors, shapes) = (@column(:color), @column(:shape))
  is_varied(colors, :color)
    and is_varied(shapes, :shape)
    and is_settled(colors, :color)
    and is_settled(shapes, :shape)
    and @has_good_request()
}

pub fn deal(edit rng: Rng) -> Puzzle {
  claim result.is_well_dealt()

  loop {
    colors = deal_doses(:color, edit rng)
    shapes = deal_doses(:shape, edit rng)
    var plants = [Plant { color: colors[0], shape: shapes[0] }; 6]
    for pot in 1..plants.size {
      plants[pot] = Plant { color: colors[pot], shape: shapes[pot] }
    }

    prove plants.map(plant => plant.dose(:color)) == colors
    prove plants.map(plant => plant.dose(:shape)) == shapes

    requests = Trait.color.forms()
      .flat_map(color => Trait.shape.forms().map(shape => Flower { color, shape }))
    puzzles = requests.filter_map(request => Puzzle.of(plants, request))
    if rng.choice(puzzles.filter(puzzle => puzzle.is_worth_asking())) is some(puzzle) {
      return puzzle
    }
  }
}
