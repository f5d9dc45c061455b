// A slow model of breeding, for the tests. It lays out each parent's four slots and tries every
// draw, and it shares no logic with the program.
import big { Integer }
import ./flowers { Dose, Flower, Form }

pub const all_flowers = [Form.white, :yellow, :pink, :orange, :crimson].flat_map(color => {
  [Form.flat, :ruffled, :spiky, :pompon].map(shape => Flower { color, shape })
})

// The working copies in each way of taking two of a parent's four slots.
fn gametes(copies: Int) -> List<Int> {
  slots = List.filled(4 - copies, 0) + List.filled(copies, 1)
  var found = List<Int>()
  for first in 0..4 {
    for second in first + 1..4 { found.push(slots[first] + slots[second]) }
  }

  found
}

fn children(mother: Int, father: Int) -> List<Int> {
  gametes(mother).flat_map(hers => gametes(father).map(his => hers + his))
}

fn color(red: Int, yellow: Int) -> Form {
  if red >= 3 { return :crimson }
  if yellow >= 2 {
    return if red > 0 { :orange } else { :yellow }
  }

  if red > 0 { :pink } else { :white }
}

fn shape(ball: Int, curl: Int) -> Form {
  if ball >= 3 { return :pompon }
  if curl >= 3 { :spiky } else if curl == 2 { :ruffled } else { :flat }
}

// How many of a cross's 1,296 equally likely seedlings have this form.
pub fn seedlings_with(mother: Dose, father: Dose, form: Form) -> Int {
  lowers = children(mother.lower, father.lower)
  children(mother.upper, father.upper).sum(upper => {
    lowers.count(lower => color(upper, lower) == form or shape(upper, lower) == form)
  })
}

// For each count from 0 to `total`, whether one so high or so low comes up less than once in 200
// tries, if `odds` seedlings in 1,296 have the form. This counts whole outcomes, with no floats.
pub fn rare_counts(total: Size, odds: Int) -> List<Bool> {
  // Each further seedling either has the form or doesn't, as in Pascal's triangle.
  var ways: List<Integer> = [Integer.from_int(1)]
  for _ in 0..total {
    var next = ways.map(way => way.mul_int(1296 - odds)) + [Integer.from_int(0)]
    for count, way in ways { next[count + 1] = next[count + 1].add(way.mul_int(odds)) }
    ways = next
  }

  all = Integer.from_int(1296).pow(total)
  var rare = List<Bool>(), fewer = Integer.from_int(0)
  for way in ways {
    tails = [fewer.add(way), all.sub(fewer)]
    rare.push(tails.any(tail => tail.mul_int(200).compare(all) < 0))
    fewer = fewer.add(way)
  }

  rare
}
