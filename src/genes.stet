// How one gene passes from two parents to a seedling.
//
// A plant has four slots for each gene, and each slot either holds a working copy or doesn't. A
// seedling's four slots are two of its mother's and two of its father's.
import random { Rng }

// How many of a plant's four slots hold a working copy.
pub type Copies = Int where 0 <= it <= 4

// The six ways to take two different slots of the four.
table Draw | first: Int | second: Int {
  slots_01 | 0          | 1
  slots_02 | 0          | 2
  slots_03 | 0          | 3
  slots_12 | 1          | 2
  slots_13 | 1          | 3
  slots_23 | 2          | 3
}

// Each of the mother's six draws can meet each of the father's.
pub const outcomes = 36

// The working copies in a draw. A parent's working copies are in its first slots.
fn passed(parent: Copies, draw: Draw) -> Int {
  [draw.first, draw.second].count(slot => slot < parent)
}

// Two slots can hold `given` working copies if the parent has that many, and enough empty slots to
// make up the two.
spec fn can_pass(parent: Int, given: Int) -> Bool {
  0 <= given <= 2 and given <= parent and 2 - given <= 4 - parent
}

pub spec fn can_inherit(mother: Int, father: Int, child: Int) -> Bool {
  any given in 0..=2 { can_pass(mother, given) and can_pass(father, child - given) }
}

// Draws a seedling's copies of one gene.
pub fn inherit(mother: Copies, father: Copies, edit rng: Rng) -> Copies {
  claim can_inherit(mother, father, result)

  from_mother = passed(mother, Draw.all[rng.below(Draw.all.size)])
  from_father = passed(father, Draw.all[rng.below(Draw.all.size)])
  from_mother + from_father
}

// How many of a parent's six draws pass on none, one and two working copies.
table draws_passing(parent: Copies) -> [Int; 3] {
  0 => [6, 0, 0]
  1 => [3, 3, 0]
  2 => [1, 4, 1]
  3 => [0, 3, 3]
  4 => [0, 0, 6]
}

// How many of the `outcomes` give a seedling this many copies.
pub fn ways(mother: Copies, father: Copies, child: Copies) -> Int {
  claim result == Draw.all.sum(hers => {
    Draw.all.count(his => passed(mother, hers) + passed(father, his) == child)
  })

  claim 0 <= result <= outcomes
  claim (result > 0) == can_inherit(mother, father, child)

  var total = 0
  for given in max(0, child - 2)..=min(2, child) {
    total += draws_passing(mother)[given] * draws_passing(father)[child - given]
  }

  total
}
