// A plant's page: the chance of each of its counts, with all of the evidence weighed together.
import arrays
import ./crosses { Cross, Pot }
import ./evidence { Brood, Evidence }
import ./flowers { Dose, Trait }
import ./genes { Copies }
import ./guesses { Gene }

const counts: [Copies; 5] = [0, 1, 2, 3, 4]

// What rules a count out: the plant's own flower, or a cross's seedlings.
pub type Objection = own_flower | seedlings(Cross)

// A count is `certain` if all of the others are ruled out. A `percent` is rounded, so even 0 and
// 100 leave some doubt.
pub type Chance = ruled_out(Objection) | certain | percent(Int)

// For each gene, the chances of 0 to 4 copies.
pub data Page { lines: [[Chance; 5]; 4] }

pub fn Page.chance(self, gene: Gene, copies: Copies) -> Chance { @lines[Int(gene)][copies] }

// The doses that this plant could have, going by its flower and this one count.
fn doses_with(seen: Evidence, pot: Pot, gene: Gene, copies: Copies) -> List<Dose> {
  seen.candidates(pot, gene.of).filter(dose => gene.copies_in(dose) == copies)
}

// Whether the brood could have grown if the plant in `pot` had one of `doses`.
fn could_grow(seen: Evidence, brood: Brood, pot: Pot, doses: [Dose], of: Trait) -> Bool {
  cross = brood.cross
  mothers = if cross.mother == pot { copy doses } else { seen.candidates(cross.mother, of) }
  fathers = if cross.father == pot { copy doses } else { seen.candidates(cross.father, of) }
  mothers.any(hers => fathers.any(his => brood.could_come_from(hers, his, of)))
}

// Why this count has no weight, or none if it has some.
fn objection(seen: Evidence, pot: Pot, gene: Gene, copies: Copies) -> Objection? {
  doses = doses_with(seen, pot, gene, copies)
  if doses.is_empty() { return :own_flower }
  brood = try seen.broods.first_where(brood => not could_grow(seen, brood, pot, doses, gene.of))
  :seedlings(brood.cross)
}

// The weight of each of this plant's doses, by its upper and then its lower count. The heaviest
// column counts as 1, so whatever is too light for a float is also too light to change a percent.
fn dose_weights(seen: Evidence, pot: Pot, of: Trait) -> [[F64; 5]; 5] {
  (_, greatest) = seen.heaviest(of)
  var weights = [[0.0; 5]; 5]
  seen.each_column(of, (column, log) => {
    dose = column.dose(pot)
    weights[dose.upper][dose.lower] += (log - greatest).exp()
  })

  weights
}

fn percent(weights: [[F64; 5]; 5], gene: Gene, copies: Copies) -> Int {
  var part = 0.0, whole = 0.0
  for dose in flowers.all_doses {
    whole += weights[dose.upper][dose.lower]
    if gene.copies_in(dose) == copies { part += weights[dose.upper][dose.lower] }
  }

  (100.0 * part / whole).round().to_int(0, 100) else panic("the whole weighs at least 1")
}

fn line(seen: Evidence, pot: Pot, gene: Gene, weights: [[F64; 5]; 5]) -> [Chance; 5] {
  objections = arrays.map(counts, copies => objection(seen, pot, gene, copies))
  is_settled = objections.count(reason => reason is none) == 1
  arrays.map(counts, copies => match objections[copies] {
    some(reason) => Chance.ruled_out(reason)
    none if is_settled => :certain
    none => :percent(percent(weights, gene, copies))
  })
}

pub fn page(seen: Evidence, pot: Pot) -> Page {
  weights = arrays.map(Trait.all, of => dose_weights(seen, pot, of))
  Page { lines: arrays.map(Gene.all, gene => line(seen, pot, gene, weights[Int(gene.of)])) }
}
