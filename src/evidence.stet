// All that the player has seen, and how much weight it gives to each way of filling in the table.
//
// Nothing here is given the hidden counts. Whether a column has any weight is decided in whole
// numbers, and floats only ever compare those that have some.
import big { Nat }
import ./crosses { Cross, Pot }
import ./flowers { Dose, Flower, Trait }
import ./verdicts

// The seedlings in all of one cross's rows.
pub data Brood { cross: Cross, seedlings: List<Flower> }

// `blooms` has each plant's own flower. The broods are in the order that they were first sown.
pub data Evidence { blooms: [Flower; 6], broods: List<Brood> }

// One trait's half of a full table, pot by pot.
pub data Column { doses: [Dose; 6] }

pub fn Column.dose(self, pot: Pot) -> Dose { @doses[Int(pot)] }

pub fn Evidence.bloom(self, pot: Pot) -> Flower { @blooms[Int(pot)] }

// With these counts, every plant would have the flower that it has.
pub spec fn Evidence.fits_blooms(self, column: Column, of: Trait) -> Bool {
  every pot: Pot { column.dose(pot).form(of) == @bloom(pot).form(of) }
}

// With these counts, the brood's parents could have had each of its seedlings.
pub spec fn Brood.fits(self, mother: Dose, father: Dose, of: Trait) -> Bool {
  every flower in @seedlings { flowers.can_produce(mother, father, flower.form(of)) }
}

pub spec fn Evidence.fits_garden(self, column: Column, of: Trait) -> Bool {
  every brood in @broods {
    brood.fits(column.dose(brood.cross.mother), column.dose(brood.cross.father), of)
  }
}

// The chance that these counts would give all that was seen is above zero.
pub spec fn Evidence.has_weight(self, column: Column, of: Trait) -> Bool {
  @fits_blooms(column, of) and @fits_garden(column, of)
}

// The doses with which this plant would bloom as it does.
pub fn Evidence.candidates(self, pot: Pot, of: Trait) -> List<Dose> {
  claim every dose: Dose { result.has(dose) == (dose.form(of) == @bloom(pot).form(of)) }

  flowers.all_doses.filter(dose => dose.form(of) == @bloom(pot).form(of))
}

pub fn Evidence.blooms_alike(self, column: Column, of: Trait) -> Bool {
  claim result == @fits_blooms(column, of)

  Pot.all.all(pot => column.dose(pot).form(of) == @bloom(pot).form(of))
}

pub fn Brood.could_come_from(self, mother: Dose, father: Dose, of: Trait) -> Bool {
  claim result == @fits(mother, father, of)

  verdicts.could_produce(mother, father, of.forms(), @seedlings)
}

pub fn Evidence.could_grow_from(self, column: Column, of: Trait) -> Bool {
  claim result == @fits_garden(column, of)

  @broods.all(brood => {
    brood.could_come_from(column.dose(brood.cross.mother), column.dose(brood.cross.father), of)
  })
}

// For each form that grew, its odds from these parents, and how many seedlings have it.
fn Brood.tallies(self, mother: Dose, father: Dose, of: Trait) -> List<(Int, Size)> {
  of.forms().filter_map(form => {
    count = @seedlings.count(flower => flower.shows(form))
    if count > 0 { (flowers.form_odds(mother, father, form), count) } else { none }
  })
}

// How many of the garden's equally likely outcomes have exactly these seedlings. That's the weight
// of a column that blooms alike, times a number that's the same for every column.
pub fn Evidence.outcomes(self, column: Column, of: Trait) -> Nat {
  var product = Nat.from_u64(1)
  for brood in @broods {
    (mother, father) = (column.dose(brood.cross.mother), column.dose(brood.cross.father))
    for (odds, count) in brood.tallies(mother, father, of) {
      product = product.mul(Nat.from_u64(u64(odds)).pow(count))
    }
  }

  product
}

// One brood's part of a column's log weight, by the places of its two parents' doses among their
// candidates. It's none where they couldn't give it.
type Factor { cross: Cross, logs: List<List<F64?>> }

fn Brood.log_outcomes(self, mother: Dose, father: Dose, of: Trait) -> F64? {
  if not @could_come_from(mother, father, of) { return none }
  @tallies(mother, father, of).sum(((odds, count)) => F64(count) * F64(odds).ln())
}

// Calls `visit` with each column that has any weight, and the logarithm of its `outcomes`, which
// can be too many for a float. A puzzle has at most 129,600 such columns.
pub fn Evidence.each_column(self, of: Trait, visit: fn(Column, F64)) {
  candidates = Pot.all.map(pot => @candidates(pot, of))
  factors = @broods.map(brood => {
    (mothers, fathers) = (candidates[Int(brood.cross.mother)], candidates[Int(brood.cross.father)])
    Factor {
      cross: brood.cross,
      logs: mothers.map(hers => fathers.map(his => brood.log_outcomes(hers, his, of))),
    }
  })

  var walk = Walk {
    candidates,
    factors: Pot.all.map(pot => factors.filter(factor => factor.cross.father == pot)),
    column: Column { doses: [flowers.all_doses[0]; 6] },
  }

  walk.fill_from(0, 0.0, visit)
}

// A column that's being filled in, one pot after another. Each list has an item for each pot. A
// cross's factor is listed under its father, since he's the later of its parents to be filled in.
type Walk {
  candidates: List<List<Dose>>,
  factors: List<List<Factor>>,
  column: Column,
  places: [Size; 6] = [0; 6],
}

fn Walk.fill_from(edit self, pot: Size, log: F64, visit: fn(Column, F64)) {
  if pot == Pot.all.size { return visit(@column, log) }
  for place in 0..@candidates[pot].size {
    @places[pot] = place
    @column.doses[pot] = @candidates[pot][place]
    if @log_of_crosses(pot) is some(added) { @fill_from(pot + 1, log + added, visit) }
  }
}

fn Walk.log_of_crosses(self, father: Size) -> F64? {
  var total = 0.0
  for factor in @factors[father] {
    total += try factor.logs[@places[Int(factor.cross.mother)]][@places[father]]
  }

  total
}

// A column that has the greatest weight, and the logarithm of its `outcomes`.
pub fn Evidence.heaviest(self, of: Trait) -> (Column, F64) {
  var best: (Column, F64)? = none
  @each_column(of, (column, log) => {
    if best is not some((_, most)) or log > most { best = (column, log) }
  })

  best else panic("the true counts have some weight")
}
