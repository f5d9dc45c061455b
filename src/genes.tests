fn all_ways(mother: Copies, father: Copies) -> List<Int> {
  List.filled_by(5, child => ways(mother, father, child))
}

test "the textbook ratios for a plant with four copies" {
  expect all_ways(1, 0) == [18, 18, 0, 0, 0]
  expect all_ways(2, 0) == [6, 24, 6, 0, 0]
  expect all_ways(2, 2) == [1, 8, 18, 8, 1]
  expect all_ways(3, 1) == [0, 9, 18, 9, 0]
  expect all_ways(4, 0) == [0, 0, 36, 0, 0]
}

test "the draws are every pair of different slots, once each" {
  pairs = Draw.all.map(draw => (draw.first, draw.second))
  expect pairs.all(((first, second)) => 0 <= first < second < 4)
  expect Set.of(pairs).size == 6
}

test "seedlings turn up as often as their ways say" {
  mother = each(0..=4)
  father = each(0..=4)
  var rng = random.new(1), counts = [0; 5]
  for _ in 0..outcomes * 1000 { counts[inherit(mother, father, edit rng)] += 1 }

  // No count's standard deviation is above 95.
  for child, count in counts {
    expect (count - 1000 * ways(mother, father, child)).abs() < 350
  }
}
