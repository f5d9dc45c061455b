// A row of the player's table, in which any cell may still be blank.
import ./flowers { Dose, Flower, Form, Plant, Trait }
import ./genes { Copies }

// The table's columns.
pub table Gene | title: Str {
  red          | "Red"
  yellow       | "Yellow"
  ball         | "Ball"
  curl         | "Curl"
}

pub data DoseGuess { upper: Copies? = none, lower: Copies? = none }

pub data Guess { color: DoseGuess = DoseGuess {}, shape: DoseGuess = DoseGuess {} }

// Whether this dose is one way to fill in the blanks.
pub fn DoseGuess.allows(self, dose: Dose) -> Bool {
  (@upper is none or @upper == dose.upper) and (@lower is none or @lower == dose.lower)
}

// Every way to fill in the blanks.
pub fn DoseGuess.fillings(self) -> List<Dose> {
  claim every dose: Dose { result.has(dose) == @allows(dose) }

  flowers.all_doses.filter(dose => @allows(dose))
}

pub fn DoseGuess.is_complete(self) -> Bool { @upper is not none and @lower is not none }

pub spec fn DoseGuess.has_blank(self) -> Bool { @upper is none or @lower is none }

// The guess that has every one of this plant's counts.
pub fn Guess.exactly(plant: Plant) -> Guess {
  Guess {
    color: DoseGuess { upper: plant.color.upper, lower: plant.color.lower },
    shape: DoseGuess { upper: plant.shape.upper, lower: plant.shape.lower },
  }
}

pub fn Guess.dose(self, of: Trait) -> DoseGuess {
  match of {
    :color => @color
    :shape => @shape
  }
}

pub fn Guess.cell(self, gene: Gene) -> Copies? {
  match gene {
    :red => @color.upper
    :yellow => @color.lower
    :ball => @shape.upper
    :curl => @shape.lower
  }
}

pub fn Guess.set(edit self, gene: Gene, copies: Copies?) {
  match gene {
    :red => @color.upper = copies
    :yellow => @color.lower = copies
    :ball => @shape.upper = copies
    :curl => @shape.lower = copies
  }
}

// Whether the guessed plant could itself have this flower.
pub fn Guess.could_bloom_as(self, flower: Flower) -> Bool {
  Trait.all.all(of => @dose(of).fillings().any(dose => dose.form(of) == flower.form(of)))
}

// The lowest and highest odds that any way of filling in the blanks gives, each in `outcomes`.
pub data Forecast { low: Int, high: Int, outcomes: Int }

pub fn Forecast.is_exact(self) -> Bool { @low == @high }

pub fn forecast_form(mother: Guess, father: Guess, form: Form) -> Forecast {
  var low = flowers.trait_outcomes, high = 0
  for hers in mother.dose(form.of).fillings() {
    for his in father.dose(form.of).fillings() {
      odds = flowers.form_odds(hers, his, form)
      (low, high) = (min(low, odds), max(high, odds))
    }
  }

  Forecast { low, high, outcomes: flowers.trait_outcomes }
}

pub fn forecast_flower(mother: Guess, father: Guess, flower: Flower) -> Forecast {
  color = forecast_form(mother, father, flower.color)
  shape = forecast_form(mother, father, flower.shape)
  Forecast {
    low: color.low * shape.low,
    high: color.high * shape.high,
    outcomes: flowers.flower_outcomes,
  }
}
