// Deals six plants that can be told apart, and a request that's worth thinking about.
import random { Rng }
import ./crosses { Cross, Pot }
import ./flowers { Dose, Flower, Plant, Trait }

pub type Puzzle {
  pub readonly plants: [Plant; 6],
  pub readonly request: Flower,
  pub readonly best_odds: Int,
}
  // Some pair can give the requested flower, and no pair is likelier to than `best_odds`.
  claim @best_odds > 0
  claim any cross: Cross { odds(@plants, cross, @request) == @best_odds }
  claim every cross: Cross { odds(@plants, cross, @request) <= @best_odds }

// How many of `flowers.flower_outcomes` give a seedling of this cross this flower.
pub fn odds(plants: [Plant; 6], cross: Cross, flower: Flower) -> Int {
  claim result >= 0
  claim (result > 0)
    == flowers.is_child(plants[Int(cross.mother)], plants[Int(cross.father)], flower)

  flowers.flower_odds(plants[Int(cross.mother)], plants[Int(cross.father)], flower)
}

fn best_odds(plants: [Plant; 6], flower: Flower) -> Int {
  claim any cross: Cross { odds(plants, cross, flower) == result }
  claim every cross: Cross { odds(plants, cross, flower) <= result }

  crosses.all.map(cross => odds(plants, cross, flower)).max() else panic("there are 15 crosses")
}

// Returns none if no pair of these plants can give the flower.
pub fn Puzzle.of(plants: [Plant; 6], request: Flower) -> Puzzle? {
  best = best_odds(plants, request)
  if best > 0 { Puzzle { plants, request, best_odds: best } } else { none }
}

pub fn Puzzle.plant(self, pot: Pot) -> Plant { @plants[Int(pot)] }

// Counts the columns of six doses that begin with `start`, and that would give the same flowers as
// `truth` on every plant, and the same odds in every cross.
fn count_lookalikes(truth: [Dose], start: [Dose], of: Trait) -> Int {
  next = start.size
  if next == truth.size { return 1 }

  forms = of.forms()
  var count = 0
  for dose in flowers.all_doses {
    if dose.form(of) != truth[next].form(of) { continue }
    breeds_alike = every mate in 0..next {
      forms.all(form => {
        flowers.form_odds(start[mate], dose, form)
          == flowers.form_odds(truth[mate], truth[next], form)
      })
    }

    if breeds_alike { count += count_lookalikes(truth, copy start + [dose], of) }
  }

  count
}

// Masking has to matter without hiding everything, the parents have to vary, and enough seedlings
// have to be able to settle every count.
fn is_fair(doses: [Dose], of: Trait) -> Bool {
  1 <= doses.count(dose => dose.upper >= 3) <= 2
    and Set.of(doses.map(dose => dose.form(of))).size >= 3
    and count_lookalikes(doses, [], of) == 1
}

fn deal_doses(of: Trait, edit rng: Rng) -> List<Dose> {
  loop {
    doses = Pot.all.map(_ => Dose { upper: rng.below(5), lower: rng.below(5) })
    if is_fair(doses, of) { return doses }
  }
}

// No parent has the flower already. The best pair gives it often enough to be worth the search, and
// most pairs do far worse.
fn Puzzle.is_worth_asking(self) -> Bool {
  percent = 100 * @best_odds / flowers.flower_outcomes
  good_pairs = crosses.all.count(cross => 2 * odds(@plants, cross, @request) > @best_odds)
  not @plants.any(plant => plant.flower() == @request) and percent >= 15 and good_pairs <= 3
}

pub fn deal(edit rng: Rng) -> Puzzle {
  loop {
    colors = deal_doses(:color, edit rng)
    shapes = deal_doses(:shape, edit rng)
    var plants = [Plant { color: colors[0], shape: shapes[0] }; 6]
    for pot in 1..plants.size {
      plants[pot] = Plant { color: colors[pot], shape: shapes[pot] }
    }

    requests = Trait.color.forms()
      .flat_map(color => Trait.shape.forms().map(shape => Flower { color, shape }))
    puzzles = requests.filter_map(request => Puzzle.of(plants, request))
    if rng.choice(puzzles.filter(puzzle => puzzle.is_worth_asking())) is some(puzzle) {
      return puzzle
    }
  }
}
