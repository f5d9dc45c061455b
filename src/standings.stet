// How one trait's half of the player's table compares with the best explanation of the garden.
import big { Nat }
import ./crosses { Pot }
import ./evidence { Column, Evidence }
import ./flowers { Dose, Trait }
import ./guesses { Guess }

// The first of these that applies. None of them says which cell to change.
pub type Standing =
  | unfinished
  | impossible
  | blooms_differently
  | best
  | worse(times: Int)      // from 2 to 999
  | far_worse(power: Int)  // from 10^3

// This is none while any of the trait's cells is blank.
fn filled_in(guesses: [Guess; 6], of: Trait) -> Column? {
  var doses = [flowers.all_doses[0]; 6]
  for pot, guess in guesses {
    doses[pot] = Dose { upper: try guess.dose(of).upper, lower: try guess.dose(of).lower }
  }

  Column { doses }
}

pub fn judge(seen: Evidence, guesses: [Guess; 6], of: Trait) -> Standing {
  mine = filled_in(guesses, of) else return :unfinished
  if not seen.could_grow_from(mine, of) { return :impossible }
  if not seen.blooms_alike(mine, of) { return :blooms_differently }
  (best, _) = seen.heaviest(of)
  compare(seen.outcomes(best, of), seen.outcomes(mine, of))
}

// This divides exactly, since the ratio can be a power of ten, and a logarithm could fall just
// short of that.
fn compare(best: Nat, mine: Nat) -> Standing {
  division = best.add(best).add(mine).div_rem(mine.add(mine)) else panic("mine has some weight")
  match division.quotient.to_u64() {
    some(1) => :best
    some(times) if times < 1000 => :worse(Int(times))
    else => :far_worse(division.quotient.decimal().size - 1)
  }
}
