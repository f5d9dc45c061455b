import ./flowers { Dose }

const a_b = Cross { mother: :a, father: :b }
const a_c = Cross { mother: :a, father: :c }
const b_c = Cross { mother: :b, father: :c }

// A seedling of A×B is pink 1 time in 2, and one of A×C or B×C is pink 5 times in 6.
fn pink_game() -> Game {
  plain = Dose { upper: 0, lower: 0 }
  var plants = [Plant { color: plain, shape: plain }; 6]
  plants[0].color.upper = 1
  plants[2].color.upper = 2
  puzzle = Puzzle.of(plants, Flower { color: :pink, shape: :flat }) else panic("A×B can be pink")
  Game { puzzle, rng: random.new(1), number: 1 }
}

fn score_for(take game: Game, cross: Cross) -> Int? {
  game.open_request()
  game.choose(cross)
  game.outcome()?.score
}

test "the score is the chosen pair's true odds as a share of the best pair's" {
  expect score_for(pink_game(), b_c) == 100
  expect score_for(pink_game(), a_c) == 100
  expect score_for(pink_game(), a_b) == 60
  expect score_for(pink_game(), Cross { mother: :d, father: :e }) == 0
}

test "neither the table nor the seedlings change the score" (
  sown: [Cross],
  cells: [(Pot, Gene, Copies)],
) {
  var game = pink_game()
  for cross in sown { game.sow(cross) }
  for (pot, gene, copies) in cells { game.set_guess(pot, gene, copies) }
  expect score_for(game, a_b) == 60
}

test "the garden holds eight rows" {
  var game = Game.new(1)
  for _ in 0..9 { game.sow(a_b) }
  expect game.garden.size == 8 and game.seedlings(a_b).size == 144 and not game.can_sow()
}

test "a cross's rows are pooled, and no other's" {
  var game = Game.new(1)
  for cross in [a_b, a_c, a_b] { game.sow(cross) }
  expect game.seedlings(a_b) == game.garden[0].seedlings + game.garden[2].seedlings
  expect game.garden[0].seedlings != game.garden[2].seedlings
  expect game.seedlings(b_c).is_empty()
}

test "a cross's seedlings turn up at its true odds, in every place of every row" {
  // Each place has an even chance of pink. In 400 games, its count's standard deviation is 10.
  var pink = [0; 144], pink_neighbors = 0
  for seed in 0..400 {
    var game = Game { ..pink_game(), rng: random.new(seed) }
    for _ in 0..8 { game.sow(a_b) }
    is_pink = game.seedlings(a_b).map(flower => flower.color == :pink)
    for place in 0..144 {
      if is_pink[place] { pink[place] += 1 }
      if is_pink[place] and is_pink[(place + 1) % 144] { pink_neighbors += 1 }
    }
  }

  expect pink.all(count => (count - 200).abs() < 40)

  // If neighbors are independent, this has a standard deviation of 134.
  expect (pink_neighbors - 400 * 144 / 4).abs() < 540
}

test "the stages come in order, and each just once" {
  var game = Game.new(1)
  game.choose(a_b)
  expect game.stage == :sowing and game.request() is none and game.outcome() is none

  game.open_request()
  game.sow(a_b)
  game.set_guess(:a, :red, 2)
  expect game.garden.is_empty() and game.request() is not none and game.outcome() is none

  game.choose(a_b)
  game.open_request()
  game.choose(a_c)
  game.set_guess(:a, :red, 3)
  expect game.outcome()?.choice == a_b and game.guess(:a).cell(:red) == 2
}

test "a number deals the same game each time" {
  var first = Game.new(7), second = Game.new(7)
  first.sow(a_b)
  second.sow(a_b)
  expect first.puzzle == second.puzzle and first.garden == second.garden
  expect first.puzzle != Game.new(8).puzzle
}
