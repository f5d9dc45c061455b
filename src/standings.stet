// How one trait's half of the player's table compares with the best explanation of the garden.
import big { Nat }
import ./crosses { Pot }
import ./evidence { Column, Evidence }
import ./flowers { Dose, Trait }
import ./guesses { Guess }

// The first of these that applies. None of them says which cell to change.
pub type Standing =
  | unfinished
  | impossible
  | blooms_differently
  | best
  | worse(times: Int)      // from 2 to 999
  | far_worse(power: Int)  // from 10^3

// The table has exactly this column's counts in this trait's twelve cells.
pub spec fn is_typed(guesses: [Guess; 6], column: Column, of: Trait) -> Bool {
  every pot: Pot {
    spec typed = guesses[Int(pot)].dose(of)
    typed.upper == column.dose(pot).upper and typed.lower == column.dose(pot).lower
  }
}

// Whether this is the standing that the rules give, leaving aside how large the ratio is.
pub spec fn is_deserved(
  standing: Standing,
  seen: Evidence,
  guesses: [Guess; 6],
  of: Trait,
) -> Bool {
  (standing is :unfinished) == (any guess in guesses { guess.dose(of).has_blank() })
    and every mine: Column {
      if is_typed(guesses, mine, of) {
        (standing is :impossible) == not seen.fits_garden(mine, of)
          and (standing is :blooms_differently)
            == (seen.fits_garden(mine, of) and not seen.fits_blooms(mine, of))
      }
    }
}

// This is none while any of the trait's cells is blank.
fn filled_in(guesses: [Guess; 6], of: Trait) -> Column? {
  claim (result is none) == any guess in guesses { guess.dose(of).has_blank() }
  claim if result is some(column) { is_typed(guesses, column, of) }

  var doses = [flowers.all_doses[0]; 6]
  for pot, guess in guesses {
    doses[pot] = Dose { upper: try guess.dose(of).upper, lower: try guess.dose(of).lower }
  }

  Column { doses }
}

pub fn judge(seen: Evidence, guesses: [Guess; 6], of: Trait) -> Standing {
  claim is_deserved(result, seen, guesses, of)

  mine = filled_in(guesses, of) else return :unfinished
  if not seen.could_grow_from(mine, of) { return :impossible }
  if not seen.blooms_alike(mine, of) { return :blooms_differently }
  (best, _) = seen.heaviest(of)
  compare(seen.outcomes(best, of), seen.outcomes(mine, of))
}

// This divides exactly, since the ratio can be a power of ten, and a logarithm could fall just
// short of that.
fn compare(best: Nat, mine: Nat) -> Standing {
  claim result is :best | :worse(_) | :far_worse(_)

  division = best.add(best).add(mine).div_rem(mine.add(mine)) else panic("mine has some weight")
  match division.quotient.to_u64() {
    some(1) => :best
    some(times) if times < 1000 => :worse(Int(times))
    else => :far_worse(division.quotient.decimal().size - 1)
  }
}
