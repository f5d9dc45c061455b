// A slow model of breeding and of weighing, for the tests. It lays out each parent's four slots and
// tries every draw, and it shares no logic with the program.
import big { Integer }
import ./evidence { Evidence }
import ./flowers { Dose, Flower, Form, Trait }
import ./notebook { Chance }
import ./standings { Standing }

pub const all_flowers = [Form.white, :yellow, :pink, :orange, :crimson].flat_map(color => {
  [Form.flat, :ruffled, :spiky, :pompon].map(shape => Flower { color, shape })
})

// The working copies in each way of taking two of a parent's four slots.
fn gametes(copies: Int) -> List<Int> {
  slots = List.filled(4 - copies, 0) + List.filled(copies, 1)
  var found = List<Int>()
  for first in 0..4 {
    for second in first + 1..4 { found.push(slots[first] + slots[second]) }
  }

  found
}

fn children(mother: Int, father: Int) -> List<Int> {
  gametes(mother).flat_map(hers => gametes(father).map(his => hers + his))
}

fn color(red: Int, yellow: Int) -> Form {
  if red >= 3 { return :crimson }
  if yellow >= 2 {
    return if red > 0 { :orange } else { :yellow }
  }

  if red > 0 { :pink } else { :white }
}

fn shape(ball: Int, curl: Int) -> Form {
  if ball >= 3 { return :pompon }
  if curl >= 3 { :spiky } else if curl == 2 { :ruffled } else { :flat }
}

// How many of a cross's 1,296 equally likely seedlings have this form.
pub fn seedlings_with(mother: Dose, father: Dose, form: Form) -> Int {
  lowers = children(mother.lower, father.lower)
  children(mother.upper, father.upper).sum(upper => {
    lowers.count(lower => color(upper, lower) == form or shape(upper, lower) == form)
  })
}

// For each count from 0 to `total`, whether one so high or so low comes up less than once in 200
// tries, if `odds` seedlings in 1,296 have the form. This counts whole outcomes, with no floats.
pub fn rare_counts(total: Size, odds: Int) -> List<Bool> {
  // Each further seedling either has the form or doesn't, as in Pascal's triangle.
  var ways: List<Integer> = [Integer.from_int(1)]
  for _ in 0..total {
    var next = ways.map(way => way.mul_int(1296 - odds)) + [Integer.from_int(0)]
    for count, way in ways { next[count + 1] = next[count + 1].add(way.mul_int(odds)) }
    ways = next
  }

  all = Integer.from_int(1296).pow(total)
  var rare = List<Bool>(), fewer = Integer.from_int(0)
  for way in ways {
    tails = [fewer.add(way), all.sub(fewer)]
    rare.push(tails.any(tail => tail.mul_int(200).compare(all) < 0))
    fewer = fewer.add(way)
  }

  rare
}

pub fn blooms_as(dose: Dose, flower: Flower, of: Trait) -> Bool {
  match of {
    :color => color(dose.upper, dose.lower) == flower.color
    :shape => shape(dose.upper, dose.lower) == flower.shape
  }
}

// Every dose with which a plant has this flower.
pub fn doses_for(flower: Flower, of: Trait) -> List<Dose> {
  List
    .filled_by(25, at => Dose { upper: at % 5, lower: at / 5 })
    .filter(dose => blooms_as(dose, flower, of))
}

// The chance of just these seedlings, one after another, times 1,296 for each of them.
pub fn chance_of(seedlings: [Flower], mother: Dose, father: Dose, of: Trait) -> Integer {
  var odds = Map<Form, Int>(), chance = Integer.from_int(1)
  for flower in seedlings {
    form = if of == :color { flower.color } else { flower.shape }
    chance = chance.mul_int(odds.get_or_insert_by(form, () => seedlings_with(mother, father, form)))
  }

  chance
}

pub data Table { doses: List<Dose>, weight: Integer }

// One trait's tables in which every plant blooms as it does, with their exact weights, even if 0.
pub fn tables(seen: Evidence, of: Trait) -> List<Table> {
  var found: List<Table> = [Table { doses: [], weight: Integer.from_int(1) }]
  for flower in seen.blooms {
    doses = doses_for(flower, of)
    found =
      found.flat_map(start => doses.map(dose => Table { ..start, doses: start.doses + [dose] }))
  }

  for brood in seen.broods {
    var known = Map<(Dose, Dose), Integer>()
    for edit one in found {
      (hers, his) = (one.doses[Int(brood.cross.mother)], one.doses[Int(brood.cross.father)])
      one.weight = one.weight.mul(
        known.get_or_insert_by((hers, his), () => chance_of(brood.seedlings, hers, his, of))
      )
    }
  }

  found
}

pub fn greatest_weight(all: [Table]) -> Integer {
  var greatest = Integer.from_int(0)
  for one in all {
    if one.weight.compare(greatest) > 0 { greatest = one.weight }
  }

  greatest
}

// The standing of a table that has no blanks, given the greatest weight that any has.
pub fn standing(seen: Evidence, doses: [Dose], of: Trait, greatest: Integer) -> Standing {
  var weight = Integer.from_int(1)
  for brood in seen.broods {
    (hers, his) = (doses[Int(brood.cross.mother)], doses[Int(brood.cross.father)])
    weight = weight.mul(chance_of(brood.seedlings, hers, his, of))
  }

  if weight.is_zero() { return :impossible }
  for pot, dose in doses {
    if not blooms_as(dose, seen.blooms[pot], of) { return :blooms_differently }
  }

  times = greatest.div_rounded(weight, :half_up) else panic("the weight isn't 0")
  for small in 1..=999 {
    if times == Integer.from_int(small) {
      return if small == 1 { :best } else { :worse(small) }
    }
  }

  var power = 3
  while Integer.from_int(10).pow(power + 1).compare(times) <= 0 { power += 1 }
  :far_worse(power)
}

fn total_weight(all: [Table]) -> Integer {
  var total = Integer.from_int(0)
  for one in all { total = total.add(one.weight) }
  total
}

// What a page may show for one count of a trait's upper or lower gene, given `all` of its tables.
// There are two answers only if the chance is an exact half.
pub fn chances(
  seen: Evidence,
  all: [Table],
  of: Trait,
  pot: Int,
  is_upper: Bool,
  copies: Int,
) -> List<Chance> {
  having =
    all.filter(one => copies == if is_upper { one.doses[pot].upper } else { one.doses[pot].lower })
  if having.is_empty() { return [:ruled_out(:own_flower)] }

  (part, whole) = (total_weight(having), total_weight(all))
  if part == whole { return [:certain] }
  if part.is_zero() {
    for brood in seen.broods {
      parents = Set.of(
        having.map(one => (one.doses[Int(brood.cross.mother)], one.doses[Int(brood.cross.father)]))
      )
      if parents.all(((hers, his)) => chance_of(brood.seedlings, hers, his, of).is_zero()) {
        return [:ruled_out(:seedlings(brood.cross))]
      }
    }

    panic("no one cross rules this count out")
  }

  // It's within half a percent.
  List
    .filled_by(101, percent => percent)
    .filter(percent => part.mul_int(200).sub(whole.mul_int(2 * percent)).abs().compare(whole) <= 0)
    .map(percent => Chance.percent(percent))
}
