import ./flowers { Flower, Form }
import ./model
import ./samples { Luck }

test "every chance on every page is the model's" {
  seen = samples.garden(each(0..18), each(Luck.all)).seen
  pages = Pot.all.map(pot => page(seen, pot))
  for (of, upper, lower) in [(Trait.color, Gene.red, Gene.yellow), (:shape, :ball, :curl)] {
    tables = model.tables(seen, of)
    for pot, shown in pages {
      for copies in 0..=4 {
        expect model.chances(seen, tables, of, pot, true, copies).has(shown.chance(upper, copies))
        expect model.chances(seen, tables, of, pot, false, copies).has(shown.chance(lower, copies))
      }
    }
  }
}

test "however unlucky the seedlings were, no true count is ruled out" {
  sample = samples.garden(each(20..45), each(Luck.even, :worst))
  for pot in Pot.all {
    shown = page(sample.seen, pot)
    for gene in Gene.all {
      truth = sample.plants[Int(pot)].copies(gene)
      expect shown.chance(gene, truth) is not :ruled_out(_)
    }
  }
}

fn flat(color: Form, count: Size) -> List<Flower> {
  List.filled(count, Flower { color, shape: :flat })
}

const a_b = Cross { mother: :a, father: :b }
const a_c = Cross { mother: :a, father: :c }

test "a full garden of the rarest seedlings still has chances" {
  // Pink parents have a white seedling 1 time in 4 with one Red each, and 1 in 36 with two each.
  pink = Flower { color: :pink, shape: :flat }
  seen = Evidence {
    blooms: [pink; 6],
    broods: [Brood { cross: a_b, seedlings: flat(:white, 144) }],
  }

  expect page(seen, :a).lines[Int(Gene.red)][1..3] == [Chance.percent(100), :percent(0)]

  // It takes a Yellow in each to give a yellow seedling. C is in no cross, so it's as it was.
  seedlings = flat(:yellow, 143) + flat(:crimson, 1)
  unlucky = Evidence { ..seen, broods: [Brood { cross: a_b, seedlings }] }
  expect page(unlucky, :a).chance(:yellow, 1) == :certain
  expect page(unlucky, :c).chance(:red, 1) == :percent(50)
}

test "of two crosses that rule a count out, the first sown is named" {
  // A pink plant with no Yellow can't have an orange seedling with another pink one.
  (first, second) = each((a_b, a_c), (a_c, a_b))
  seen = Evidence {
    blooms: [Flower { color: :pink, shape: :flat }; 6],
    broods: [first, second].map(cross => Brood { cross, seedlings: flat(:orange, 18) }),
  }

  expect page(seen, :a).chance(:yellow, 0) == :ruled_out(:seedlings(first))
  expect page(seen, second.father).chance(:yellow, 0) == :ruled_out(:seedlings(second))
}
