// How well the guesses for two parents explain the seedlings of their cross.
//
// Nothing here is given the hidden counts, so a verdict can't give them away. Whether a guess is
// impossible is decided in whole numbers. Floats only ever choose among the other verdicts.
// That right guesses are never impossible is claimed by `Game.verdict`, which has the true counts.
import ./flowers { Dose, Flower, Form, Trait }
import ./guesses { DoseGuess, Guess }

// From best to worst. `open` means that the blanks can still be filled in so that the guess fits.
pub type Verdict = fits | open | unlikely | impossible

// A count is unlikely if one so high, or one so low, comes up less than once in this many tries.
pub const rarity = 200

// Whether the guesses have a filling that could have produced each seedling that has one of
// `forms`.
pub spec fn is_possible(
  mother: DoseGuess,
  father: DoseGuess,
  forms: [Form],
  seen: [Flower],
) -> Bool {
  any hers: Dose {
    any his: Dose {
      mother.allows(hers) and father.allows(his) and explains(hers, his, forms, seen)
    }
  }
}

spec fn explains(mother: Dose, father: Dose, forms: [Form], seen: [Flower]) -> Bool {
  every form in forms {
    every flower in seen {
      if flower.shows(form) { flowers.can_produce(mother, father, form) }
    }
  }
}

// Whether the guesses have a filling that could have produced those seedlings without rare luck.
pub spec fn is_plausible(
  mother: DoseGuess,
  father: DoseGuess,
  forms: [Form],
  seen: [Flower],
) -> Bool {
  any hers: Dose {
    any his: Dose {
      mother.allows(hers) and father.allows(his) and explains_without_luck(hers, his, forms, seen)
    }
  }
}

spec fn explains_without_luck(mother: Dose, father: Dose, forms: [Form], seen: [Flower]) -> Bool {
  explains(mother, father, forms, seen) and every form in forms {
    spec count = seen.count(flower => flower.shows(form))
    not is_rare(count, seen.size, flowers.form_odds(mother, father, form))
  }
}

// The chance that exactly `count` of `total` seedlings have a form whose chance is `chance`.
fn binomial(count: Size, total: Size, chance: F64) -> F64 {
  var choices = 1.0
  for taken in 0..count { choices *= F64(total - taken) / F64(taken + 1) }
  choices * chance.powi(count) * (1.0 - chance).powi(total - count)
}

fn is_rare(count: Size, total: Size, odds: Int) -> Bool {
  claim never panics

  chance = F64(odds) / F64(flowers.trait_outcomes)
  var fewer = 0.0
  for lower in 0..count { fewer += binomial(lower, total, chance) }

  at_most = fewer + binomial(count, total, chance)
  at_least = 1.0 - fewer
  min(at_most, at_least) < 1.0 / F64(rarity)
}

pub fn could_produce(mother: Dose, father: Dose, forms: [Form], seen: [Flower]) -> Bool {
  claim result == explains(mother, father, forms, seen)

  forms.all(
    form => flowers.form_odds(mother, father, form) > 0
      or not seen.any(flower => flower.shows(form))
  )
}

fn needs_luck(mother: Dose, father: Dose, forms: [Form], seen: [Flower]) -> Bool {
  forms.any(form => {
    is_rare(
      seen.count(flower => flower.shows(form)),
      seen.size,
      flowers.form_odds(mother, father, form),
    )
  })
}

fn could_fit(mother: Dose, father: Dose, forms: [Form], seen: [Flower]) -> Bool {
  claim result == explains_without_luck(mother, father, forms, seen)

  could_produce(mother, father, forms, seen) and not needs_luck(mother, father, forms, seen)
}

fn any_filling(mother: DoseGuess, father: DoseGuess, holds: fn(Dose, Dose) -> Bool) -> Bool {
  fathers = father.fillings()
  mother.fillings().any(hers => fathers.any(his => holds(hers, his)))
}

// Judges some of one trait's forms together, by the best way to fill in the blanks.
pub fn judge_forms(mother: DoseGuess, father: DoseGuess, forms: [Form], seen: [Flower]) -> Verdict {
  claim (result != :impossible) == is_possible(mother, father, forms, seen)
  claim (result is :fits | :open) == is_plausible(mother, father, forms, seen)

  // A guess only fits once neither parent has a blank.
  claim if result is :fits | :open {
    (result == :open) == (mother.has_blank() or father.has_blank())
  }

  if not any_filling(mother, father, (hers, his) => could_produce(hers, his, forms, seen)) {
    return :impossible
  }

  if not any_filling(mother, father, (hers, his) => could_fit(hers, his, forms, seen)) {
    return :unlikely
  }

  if mother.is_complete() and father.is_complete() { :fits } else { :open }
}

// Whether this is the one verdict that the rules give to a whole cross.
pub spec fn is_deserved(verdict: Verdict, mother: Guess, father: Guess, seen: [Flower]) -> Bool {
  (colors, shapes) = (Trait.color.forms(), Trait.shape.forms())
  possible = is_possible(mother.color, father.color, colors, seen)
    and is_possible(mother.shape, father.shape, shapes, seen)
  plausible = is_plausible(mother.color, father.color, colors, seen)
    and is_plausible(mother.shape, father.shape, shapes, seen)
  has_blank = mother.color.has_blank()
    or mother.shape.has_blank()
    or father.color.has_blank()
    or father.shape.has_blank()
  match verdict {
    :fits => plausible and not has_blank
    :open => plausible and has_blank
    :unlikely => possible and not plausible
    :impossible => not possible
  }
}

// Judges a whole cross, by the worse of its two traits.
pub fn judge(mother: Guess, father: Guess, seen: [Flower]) -> Verdict {
  claim is_deserved(result, mother, father, seen)

  color = judge_forms(mother.color, father.color, Trait.color.forms(), seen)
  shape = judge_forms(mother.shape, father.shape, Trait.shape.forms(), seen)
  if Int(color) > Int(shape) { color } else { shape }
}

// The player can always be told which seedlings rule a guess out.
pub proof fn one_form_is_to_blame(mother: Guess, father: Guess, seen: [Flower]) {
  require judge(mother, father, seen) == :impossible

  claim any form: Form {
    not is_possible(mother.dose(form.of), father.dose(form.of), [form], seen)
  }

  possible_together(mother.color, father.color, :color, seen)
  possible_together(mother.shape, father.shape, :shape, seen)
}

// Forms that are each possible alone are possible together, since one filling gives them all.
proof fn possible_together(mother: DoseGuess, father: DoseGuess, of: Trait, seen: [Flower]) {
  claim if every form in of.forms() { is_possible(mother, father, [form], seen) } {
    is_possible(mother, father, of.forms(), seen)
  }

  (hers, his) = (widest(mother), widest(father))
  prove every form: Form {
    if is_possible(mother, father, [form], seen) { explains(hers, his, [form], seen) }
  }
}

// Two copies can pass on none, one or two, which is all that any count can.
spec fn widest(guess: DoseGuess) -> Dose {
  Dose { upper: guess.upper else 2, lower: guess.lower else 2 }
}
