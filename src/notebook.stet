// A plant's page: the chance of each of its counts, with all of the evidence weighed together.
import ./crosses { Cross, Pot }
import ./evidence { Brood, Column, Evidence }
import ./flowers { Dose, Gene, Trait }
import ./genes { Copies }

const counts: [Copies; 5] = [0, 1, 2, 3, 4]

// What rules a count out: the plant's own flower, or a cross's seedlings.
pub type Objection = own_flower | seedlings(Cross)

// A count is `certain` if all of the others are ruled out. A `percent` is rounded, so even 0 and
// 100 leave some doubt.
pub type Chance = ruled_out(Objection) | certain | percent(Int)

// For each gene, the chances of 0 to 4 copies.
pub data Page { lines: List<List<Chance>> }
  where lines.size == 4 and lines.all(line => line.size == 5)

pub fn Page.chance(self, gene: Gene, copies: Copies) -> Chance { @lines[Int(gene)][copies] }

// Some table that has this count has some weight.
pub spec fn is_possible(seen: Evidence, pot: Pot, gene: Gene, copies: Copies) -> Bool {
  any column: Column {
    seen.has_weight(column, gene.of) and gene.copies_in(column.dose(pot)) == copies
  }
}

// A plant in `pot` that has this dose blooms as it does, and has the count if it's the `subject`.
spec fn suits(
  seen: Evidence,
  pot: Pot,
  dose: Dose,
  subject: Pot,
  gene: Gene,
  copies: Copies,
) -> Bool {
  dose.form(gene.of) == seen.bloom(pot).form(gene.of)
    and (pot != subject or gene.copies_in(dose) == copies)
}

spec fn flower_allows(seen: Evidence, pot: Pot, gene: Gene, copies: Copies) -> Bool {
  any dose: Dose { suits(seen, pot, dose, pot, gene, copies) }
}

// This brood's seedlings, with its two parents' flowers, leave room for the count.
spec fn brood_allows(seen: Evidence, brood: Brood, pot: Pot, gene: Gene, copies: Copies) -> Bool {
  any hers: Dose {
    any his: Dose {
      suits(seen, brood.cross.mother, hers, pot, gene, copies)
        and suits(seen, brood.cross.father, his, pot, gene, copies)
        and brood.fits(hers, his, gene.of)
    }
  }
}

// The reason is the plant's own flower if that's enough, and otherwise the first brood that is.
pub spec fn is_first_reason(
  reason: Objection,
  seen: Evidence,
  pot: Pot,
  gene: Gene,
  copies: Copies,
) -> Bool {
  match reason {
    :own_flower => not flower_allows(seen, pot, gene, copies)
    :seedlings(cross) => flower_allows(seen, pot, gene, copies) and any at, brood in seen.broods {
      brood.cross == cross
        and not brood_allows(seen, brood, pot, gene, copies)
        and every earlier in seen.broods[..at] { brood_allows(seen, earlier, pot, gene, copies) }
    }
  }
}

// The doses that the plant in `pot` could have, going by its flower and the `subject`'s one count.
fn suited(seen: Evidence, pot: Pot, subject: Pot, gene: Gene, copies: Copies) -> List<Dose> {
  claim every dose: Dose {
    result.has(dose) == suits(seen, pot, dose, subject, gene, copies)
  }

  seen.candidates(pot, gene.of).filter(dose => pot != subject or gene.copies_in(dose) == copies)
}

fn could_grow(seen: Evidence, brood: Brood, pot: Pot, gene: Gene, copies: Copies) -> Bool {
  claim result == brood_allows(seen, brood, pot, gene, copies)

  mothers = suited(seen, brood.cross.mother, pot, gene, copies)
  fathers = suited(seen, brood.cross.father, pot, gene, copies)
  mothers.any(hers => fathers.any(his => brood.could_come_from(hers, his, gene.of)))
}

// Why this count has no weight, or none if it has some.
fn objection(seen: Evidence, pot: Pot, gene: Gene, copies: Copies) -> Objection? {
  claim (result is none) == is_possible(seen, pot, gene, copies)
  claim if result is some(reason) { is_first_reason(reason, seen, pot, gene, copies) }

  if suited(seen, pot, pot, gene, copies).is_empty() { return :own_flower }
  brood = seen.broods.first_where(brood => not could_grow(seen, brood, pot, gene, copies)) else {
    proof one_cross_is_to_blame(seen, pot, gene, copies)
    return none
  }

  :seedlings(brood.cross)
}

// Crosses never rule a count out together unless one does so alone, since one column suits them
// all.
proof fn one_cross_is_to_blame(seen: Evidence, pot: Pot, gene: Gene, copies: Copies) {
  require flower_allows(seen, pot, gene, copies)
  require every brood in seen.broods { brood_allows(seen, brood, pot, gene, copies) }

  claim is_possible(seen, pot, gene, copies)

  column = Column { doses: crosses.by_pot(each_pot => widest(seen, each_pot, pot, gene, copies)) }

  prove every brood in seen.broods {
    brood.fits(column.dose(brood.cross.mother), column.dose(brood.cross.father), gene.of)
  } by {
    widest_fits(seen, brood, pot, gene, copies)
  }

  // So this column has the count, and could give all that was seen.
  prove seen.has_weight(column, gene.of)
}

proof fn widest_fits(seen: Evidence, brood: Brood, pot: Pot, gene: Gene, copies: Copies) {
  require brood_allows(seen, brood, pot, gene, copies)

  claim brood.fits(
    widest(seen, brood.cross.mother, pot, gene, copies),
    widest(seen, brood.cross.father, pot, gene, copies),
    gene.of,
  )
}

// Of the doses that suit a plant, this one can pass on all that any can: its counts are nearest 2.
spec fn widest(seen: Evidence, pot: Pot, subject: Pot, gene: Gene, copies: Copies) -> Dose {
  dose = match seen.bloom(pot).form(gene.of) {
    :white => Dose { upper: 0, lower: 1 }
    :yellow => Dose { upper: 0, lower: 2 }
    :pink | :flat => Dose { upper: 2, lower: 1 }
    :orange | :ruffled => Dose { upper: 2, lower: 2 }
    :spiky => Dose { upper: 2, lower: 3 }
    :crimson | :pompon => Dose { upper: 3, lower: 2 }
  }

  if pot != subject { return dose }
  if gene is :red | :ball { Dose { ..dose, upper: copies } } else { Dose { ..dose, lower: copies } }
}

// The weight of each of this plant's doses, by its upper and then its lower count. The heaviest
// column counts as 1, so whatever is too light for a float is also too light to change a percent.
fn dose_weights(seen: Evidence, pot: Pot, of: Trait) -> [[F64; 5]; 5] {
  (_, greatest) = seen.heaviest(of)
  var weights = [[0.0; 5]; 5]
  seen.each_column(of, (column, log) => {
    dose = column.dose(pot)
    weights[dose.upper][dose.lower] += (log - greatest).exp()
  })

  weights
}

fn percent(weights: [[F64; 5]; 5], gene: Gene, copies: Copies) -> Int {
  var part = 0.0, whole = 0.0
  for dose in flowers.all_doses {
    whole += weights[dose.upper][dose.lower]
    if gene.copies_in(dose) == copies { part += weights[dose.upper][dose.lower] }
  }

  (100.0 * part / whole).round().to_int(0, 100) else panic("the whole weighs at least 1")
}

// Whether the rules give this chance to this count, leaving aside how large a percent is.
pub spec fn is_deserved(
  chance: Chance,
  seen: Evidence,
  pot: Pot,
  gene: Gene,
  copies: Copies,
) -> Bool {
  has_rival = any other: Copies { other != copies and is_possible(seen, pot, gene, other) }
  match chance {
    :ruled_out(reason) =>
      not is_possible(seen, pot, gene, copies) and is_first_reason(reason, seen, pot, gene, copies)
    :certain => is_possible(seen, pot, gene, copies) and not has_rival
    :percent(_) => is_possible(seen, pot, gene, copies) and has_rival
  }
}

fn chance(seen: Evidence, pot: Pot, gene: Gene, copies: Copies, weights: [[F64; 5]; 5]) -> Chance {
  claim is_deserved(result, seen, pot, gene, copies)

  if objection(seen, pot, gene, copies) is some(reason) { return :ruled_out(reason) }
  has_rival = counts.any(other => other != copies and objection(seen, pot, gene, other) is none)
  if has_rival { :percent(percent(weights, gene, copies)) } else { :certain }
}

pub fn page(seen: Evidence, pot: Pot) -> Page {
  claim every gene: Gene {
    every copies: Copies {
      is_deserved(result.chance(gene, copies), seen, pot, gene, copies)
    }
  }

  weights = Trait.all.map(of => dose_weights(seen, pot, of))
  Page {
    lines: Gene.all.map(gene => {
      counts.map(copies => chance(seen, pot, gene, copies, weights[Int(gene.of)]))
    }),
  }
}
