// Right guesses for the tests, and gardens to weigh, including ones whose luck is far worse than a
// game will ever see.
import random { Rng }
import ./crosses
import ./evidence { Brood, Evidence }
import ./flowers { Dose, Flower, Plant, Trait }
import ./guesses { DoseGuess, Guess }
import ./model

// The guess that has every one of this plant's counts.
pub fn right_guess(plant: Plant) -> Guess {
  Guess {
    color: DoseGuess { upper: plant.color.upper, lower: plant.color.lower },
    shape: DoseGuess { upper: plant.shape.upper, lower: plant.shape.lower },
  }
}

// Seedlings come up at their true odds, or each possible flower is as likely as any other, or they
// all have the rarest one.
pub type Luck = fair | even | worst

pub data Sample { plants: [Plant; 6], seen: Evidence }

// The slow model can weigh this many tables in a moment.
const max_tables = 2500

fn few_tables(of: Trait, edit rng: Rng) -> List<Dose> {
  loop {
    doses = List.filled_by(6, _ => Dose { upper: rng.below(5), lower: rng.below(5) })
    var tables = 1
    for dose in doses {
      tables *= model.doses_for(Plant { color: dose, shape: dose }.flower(), of).size
    }

    if tables <= max_tables { return doses }
  }
}

fn row(mother: Plant, father: Plant, luck: Luck, edit rng: Rng) -> List<Flower> {
  possible = model.all_flowers
    .filter(flower => flowers.flower_odds(mother, father, flower) > 0)
    .sorted_by(flower => flowers.flower_odds(mother, father, flower))
  List.filled_by(18, _ => match luck {
    :fair => flowers.breed(mother, father, edit rng)
    :even => possible[rng.below(possible.size)]
    :worst => possible[0]
  })
}

// It has from none to eight rows, and some of them may be of the same cross.
pub fn garden(seed: Size, luck: Luck) -> Sample {
  var rng = random.new(seed)
  var plants = [Plant { color: flowers.all_doses[0], shape: flowers.all_doses[0] }; 6]
  (colors, shapes) = (few_tables(:color, edit rng), few_tables(:shape, edit rng))
  for pot in 0..6 {
    plants[pot] = Plant { color: colors[pot], shape: shapes[pot] }
  }

  var grown = Map<crosses.Cross, List<Flower>>()
  for _ in 0..seed % 9 {
    cross = crosses.all[rng.below(15)]
    seedlings = row(plants[Int(cross.mother)], plants[Int(cross.father)], luck, edit rng)
    grown.get_or_insert(cross, []).append(seedlings)
  }

  blooms = crosses.by_pot(pot => plants[Int(pot)].flower())
  Sample {
    plants,
    seen: Evidence { blooms, broods: grown.map((cross, seedlings) => Brood { cross, seedlings }) },
  }
}
