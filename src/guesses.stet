// A row of the player's table, in which any cell may still be blank.
import ./flowers { Dose, Flower, Form, Gene, Plant, Trait }
import ./genes { Copies }

pub data DoseGuess { upper: Copies? = none, lower: Copies? = none }

pub data Guess { color: DoseGuess = DoseGuess {}, shape: DoseGuess = DoseGuess {} }

pub spec fn is_blank_or(cell: Copies?, copies: Copies) -> Bool {
  if cell is some(guessed) { guessed == copies } else { true }
}

// Whether this dose is one way to fill in the blanks.
pub fn DoseGuess.allows(self, dose: Dose) -> Bool {
  claim result == (is_blank_or(@upper, dose.upper) and is_blank_or(@lower, dose.lower))

  (@upper is none or @upper == dose.upper) and (@lower is none or @lower == dose.lower)
}

// Every way to fill in the blanks.
pub fn DoseGuess.fillings(self) -> List<Dose> {
  claim every dose: Dose { result.has(dose) == @allows(dose) }

  flowers.all_doses.filter(dose => @allows(dose))
}

pub fn DoseGuess.is_complete(self) -> Bool { @upper is not none and @lower is not none }

pub spec fn DoseGuess.has_blank(self) -> Bool { @upper is none or @lower is none }

// Whether this plant is one way to fill in the blanks.
pub spec fn Guess.allows(self, plant: Plant) -> Bool {
  @color.allows(plant.color) and @shape.allows(plant.shape)
}

pub fn Guess.dose(self, of: Trait) -> DoseGuess {
  match of {
    :color => @color
    :shape => @shape
  }
}

pub fn Guess.cell(self, gene: Gene) -> Copies? {
  match gene {
    :red => @color.upper
    :yellow => @color.lower
    :ball => @shape.upper
    :curl => @shape.lower
  }
}

pub fn Guess.set(edit self, gene: Gene, copies: Copies?) {
  match gene {
    :red => @color.upper = copies
    :yellow => @color.lower = copies
    :ball => @shape.upper = copies
    :curl => @shape.lower = copies
  }
}

// Whether the guessed plant could itself have this flower.
pub fn Guess.could_bloom_as(self, flower: Flower) -> Bool {
  claim result
    == (any color: Dose { @color.allows(color) and color.form(:color) == flower.color }
      and any shape: Dose { @shape.allows(shape) and shape.form(:shape) == flower.shape })

  Trait.all.all(of => @dose(of).fillings().any(dose => dose.form(of) == flower.form(of)))
}

// The lowest and highest odds that any way of filling in the blanks gives, each in `outcomes`.
pub data Forecast { low: Int, high: Int, outcomes: Int }

pub fn Forecast.is_exact(self) -> Bool { @low == @high }

// Whether some way of filling in the blanks gives this form these odds.
spec fn can_have_form_odds(mother: DoseGuess, father: DoseGuess, form: Form, odds: Int) -> Bool {
  any hers: Dose {
    any his: Dose {
      mother.allows(hers) and father.allows(his) and flowers.form_odds(hers, his, form) == odds
    }
  }
}

// The form's odds under each way of filling in the blanks.
fn possible_odds(mother: DoseGuess, father: DoseGuess, form: Form) -> List<Int> {
  claim every odds in result { can_have_form_odds(mother, father, form, odds) }
  claim every hers: Dose {
    every his: Dose {
      if mother.allows(hers) and father.allows(his) {
        result.has(flowers.form_odds(hers, his, form))
      }
    }
  }

  fathers = father.fillings()
  mother.fillings().flat_map(hers => fathers.map(his => flowers.form_odds(hers, his, form)))
}

pub fn forecast_form(mother: Guess, father: Guess, form: Form) -> Forecast {
  claim result.outcomes == flowers.trait_outcomes

  // The range has the odds of every filling, and each of its ends is the odds of some filling.
  claim every hers: Dose {
    every his: Dose {
      if mother.dose(form.of).allows(hers) and father.dose(form.of).allows(his) {
        result.low <= flowers.form_odds(hers, his, form) <= result.high
      }
    }
  }

  claim can_have_form_odds(mother.dose(form.of), father.dose(form.of), form, result.low)
  claim can_have_form_odds(mother.dose(form.of), father.dose(form.of), form, result.high)

  odds = possible_odds(mother.dose(form.of), father.dose(form.of), form)
  (some(low), some(high)) = (odds.min(), odds.max()) else panic("every guess has a filling")
  Forecast { low, high, outcomes: flowers.trait_outcomes }
}

// Whether some way of filling in the blanks gives this flower these odds.
spec fn can_have_flower_odds(mother: Guess, father: Guess, flower: Flower, odds: Int) -> Bool {
  any hers: Plant {
    any his: Plant {
      mother.allows(hers) and father.allows(his) and flowers.flower_odds(hers, his, flower) == odds
    }
  }
}

pub fn forecast_flower(mother: Guess, father: Guess, flower: Flower) -> Forecast {
  claim result.outcomes == flowers.flower_outcomes

  // As for a form, the range leaves out no filling, and is no wider than it has to be.
  claim every hers: Plant {
    every his: Plant {
      if mother.allows(hers) and father.allows(his) {
        result.low <= flowers.flower_odds(hers, his, flower) <= result.high
      }
    }
  }

  claim can_have_flower_odds(mother, father, flower, result.low)
  claim can_have_flower_odds(mother, father, flower, result.high)

  color = forecast_form(mother, father, flower.color)
  shape = forecast_form(mother, father, flower.shape)

  // The worst fillings of the two traits make the worst one of the flower.
  proof traits_combine(mother, father, flower, color.low, shape.low)

  // And the best ones make the best.
  proof traits_combine(mother, father, flower, color.high, shape.high)

  Forecast {
    low: color.low * shape.low,
    high: color.high * shape.high,
    outcomes: flowers.flower_outcomes,
  }
}

// The two traits have separate cells, so any filling of one goes with any filling of the other.
proof fn traits_combine(mother: Guess, father: Guess, flower: Flower, color: Int, shape: Int) {
  require can_have_form_odds(mother.color, father.color, flower.color, color)
  require can_have_form_odds(mother.shape, father.shape, flower.shape, shape)

  claim can_have_flower_odds(mother, father, flower, color * shape)

  (her_color, his_color) = filling_with(mother.color, father.color, flower.color, color)
  (her_shape, his_shape) = filling_with(mother.shape, father.shape, flower.shape, shape)
  hers = Plant { color: her_color, shape: her_shape }
  his = Plant { color: his_color, shape: his_shape }
  prove flowers.flower_odds(hers, his, flower) == color * shape
}

// A filling that gives this form these odds, if there is one.
spec fn filling_with(mother: DoseGuess, father: DoseGuess, form: Form, odds: Int) -> (Dose, Dose) {
  claim if can_have_form_odds(mother, father, form, odds) {
    mother.allows(result.0)
      and father.allows(result.1)
      and flowers.form_odds(result.0, result.1, form) == odds
  }

  (mothers, fathers) = (mother.fillings(), father.fillings())
  hers = mothers.first_where(
    dose => fathers.any(mate => flowers.form_odds(dose, mate, form) == odds)
  ) else flowers.all_doses[0]
  his = fathers.first_where(mate => flowers.form_odds(hers, mate, form) == odds)
    else flowers.all_doses[0]
  (hers, his)
}
