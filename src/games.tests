import ./app { App }
import ./flowers { Dose }
import ./model
import ./screens { open_request }

const a_b = Cross { mother: :a, father: :b }
const a_c = Cross { mother: :a, father: :c }
const b_c = Cross { mother: :b, father: :c }

// A seedling of A×B is pink 1 time in 2, and one of A×C or B×C is pink 5 times in 6.
fn pink_game() -> Game {
  plain = Dose { upper: 0, lower: 0 }
  var plants = [Plant { color: plain, shape: plain }; 6]
  plants[0].color.upper = 1
  plants[2].color.upper = 2
  puzzle = Puzzle.of(plants, Flower { color: :pink, shape: :flat }) else panic("A×B can be pink")
  Game { puzzle, rng: random.new(1), number: 1 }
}

fn score_for(take game: Game, cross: Cross) -> Int? {
  game.open_request()
  game.choose(cross)
  game.outcome()?.score
}

test "the score is the chosen pair's true odds as a share of the best pair's" {
  expect score_for(pink_game(), b_c) == 100
  expect score_for(pink_game(), a_c) == 100
  expect score_for(pink_game(), a_b) == 60
  expect score_for(pink_game(), Cross { mother: :d, father: :e }) == 0
}

test "neither the table nor the seedlings change the score" (
  sown: [Cross],
  cells: [(Pot, Gene, Copies)],
) {
  var game = pink_game()
  for cross in sown { game.sow(cross) }
  for (pot, gene, copies) in cells { game.set_guess(pot, gene, copies, a_b) }
  expect score_for(game, a_b) == 60
}

test "the garden holds eight rows" {
  var game = Game.new(1)
  for _ in 0..9 { game.sow(a_b) }
  expect game.garden.size == 8 and game.seedlings(a_b).size == 144 and not game.can_sow()
}

test "a cross's rows are pooled, and no other's" {
  var game = Game.new(1)
  for cross in [a_b, a_c, a_b] { game.sow(cross) }
  expect game.seedlings(a_b) == game.garden[0].seedlings + game.garden[2].seedlings
  expect game.garden[0].seedlings != game.garden[2].seedlings
  expect game.seedlings(b_c).is_empty()
}

test "the evidence has each plant's flower, and the pooled crosses in the order first sown" {
  var game = Game.new(1)
  for cross in [b_c, a_b, b_c] { game.sow(cross) }
  seen = game.evidence()
  expect Pot.all.all(pot => seen.blooms[Int(pot)] == game.puzzle.plant(pot).flower())
  expect seen.broods == [
    Brood { cross: b_c, seedlings: game.garden[0].seedlings + game.garden[2].seedlings },
    Brood { cross: a_b, seedlings: game.garden[1].seedlings },
  ]
}

test "a cross's seedlings turn up at its true odds, in every place of every row" {
  // Each place has an even chance of pink. In 400 games, its count's standard deviation is 10.
  var pink = [0; 144], pink_neighbors = 0
  for seed in 0..400 {
    var game = Game { ..pink_game(), rng: random.new(seed) }
    for _ in 0..8 { game.sow(a_b) }
    is_pink = game.seedlings(a_b).map(flower => flower.color == :pink)
    for place in 0..144 {
      if is_pink[place] { pink[place] += 1 }
      if is_pink[place] and is_pink[(place + 1) % 144] { pink_neighbors += 1 }
    }
  }

  expect pink.all(count => (count - 200).abs() < 40)

  // If neighbors are independent, this has a standard deviation of 134.
  expect (pink_neighbors - 400 * 144 / 4).abs() < 540
}

test "the stages come in order, and each just once" {
  var game = Game.new(1)
  game.choose(a_b)
  expect game.stage == :sowing and game.request() is none and game.outcome() is none

  game.open_request()
  game.sow(a_b)
  game.set_guess(:a, :red, 2, a_b)
  expect game.garden.is_empty() and game.request() is not none and game.outcome() is none

  game.choose(a_b)
  game.open_request()
  game.choose(a_c)
  game.set_guess(:a, :red, 3, a_b)
  expect game.outcome()?.choice == a_b and game.guess(:a).cell(:red) == 2
}

test "undo returns each change, newest first, and a guess that changes nothing isn't one" {
  var game = pink_game()
  game.set_guess(:b, :curl, none, b_c)
  game.set_guess(:b, :curl, 0, a_b)
  game.set_guess(:b, :curl, 0, b_c)
  game.set_guess(:b, :curl, none, a_c)

  expect game.undo() == Change { pot: :b, gene: :curl, copies_before: 0, cross_before: a_c }
  expect game.guess(:b).cell(:curl) == 0
  expect game.undo() == Change { pot: :b, gene: :curl, copies_before: none, cross_before: a_b }
  expect game.undo() is none and game.guesses == [Guess {}; 6]
}

test "nothing is undone after the final choice" {
  var game = pink_game()
  game.set_guess(:a, :red, 2, a_b)
  game.open_request()
  game.choose(a_b)
  expect game.undo() is none and game.guess(:a).cell(:red) == 2
}

test "three plants' pages can be read until the final choice, and then all six" {
  var game = Game.new(1)
  expect Pot.all.all(pot => game.page(pot) is none) and game.pages_left() == 3

  // Reading a page again costs nothing, and opening the request gives none back.
  for pot in [Pot.e, :e, :b] { game.read_page(pot) }
  game.open_request()
  expect game.pages_left() == 1
  for pot in [Pot.b, :f, :a] { game.read_page(pot) }
  expect Pot.all.filter(pot => game.page(pot) is not none) == [Pot.b, :e, :f]
  expect game.pages_left() == 0

  game.choose(a_b)
  expect Pot.all.all(pot => game.page(pot) is not none)
}

test "a number deals the same game each time" {
  var first = Game.new(7), second = Game.new(7)
  first.sow(a_b)
  second.sow(a_b)
  expect first.puzzle == second.puzzle and first.garden == second.garden
  expect first.puzzle != Game.new(8).puzzle
}

// The rest of these tests check that the screen gives nothing away. They're here since only this
// file can swap a game's hidden counts. A *twin* of a game has other counts, and agrees with all
// that the player has seen, so every cell of its screen has to have the same text and style.

fn Game.plants(self) -> [Plant; 6] {
  var plants = [@puzzle.plant(:a); 6]
  for pot in Pot.all { plants[Int(pot)] = @puzzle.plant(pot) }
  plants
}

// The twin that has these plants and this request, or none if the player could tell them apart.
fn Game.twin(self, plants: [Plant; 6], request: Flower) -> Game? {
  if Pot.all.any(pot => plants[Int(pot)].flower() != @bloom(pot)) { return none }
  if @stage is not :sowing and request != @puzzle.request { return none }
  for row in @garden {
    (mother, father) = (plants[Int(row.cross.mother)], plants[Int(row.cross.father)])
    if row.seedlings.any(flower => flowers.flower_odds(mother, father, flower) == 0) { return none }
  }

  // The luck that's still to come is hidden too.
  Game { ..self, puzzle: try Puzzle.of(plants, request), rng: random.new(0) }
}

fn Game.twin_with_count(self, pot: Pot, gene: Gene, copies: Copies) -> Game? {
  var plants = @plants()
  edit plant = plants[Int(pot)]
  match gene {
    :red => plant.color.upper = copies
    :yellow => plant.color.lower = copies
    :ball => plant.shape.upper = copies
    :curl => plant.shape.lower = copies
  }

  if plants == @plants() { none } else { @twin(plants, @puzzle.request) }
}

// A twin in which many of the counts differ, and the request does too if it can.
fn Game.random_twin(self, edit rng: Rng) -> Game {
  var twin = copy self
  for _ in 0..20 {
    (pot, gene) = (Pot.all[rng.below(6)], Gene.all[rng.below(4)])
    if twin.twin_with_count(pot, gene, rng.below(5)) is some(next) { twin = next }
  }

  twin.twin(twin.plants(), model.all_flowers[rng.below(20)]) else twin
}

fn fill_in_the_truth(edit game: Game) {
  for pot in Pot.all {
    plant = game.puzzle.plant(pot)
    for gene in Gene.all { game.set_guess(pot, gene, plant.copies(gene), a_b) }
  }
}

test "no one count, nor a sealed request, changes the screen before the final choice" {
  set_time_limit(120s)
  var state = App.new(1)
  if each(false, true) { fill_in_the_truth(edit state.game) }
  keys = each(
    "",
    "?",
    "scds",
    "scdsr",
    "scdsq",
    "scdsry",
    "scds{open_request}",
    "scds{open_request}ef\r",
    "scdswy",
    "scds{open_request}jjwy",
  )
  screen = screens.type_keys(edit state, keys).runs()

  var twins = model.all_flowers.filter_map(request => state.game.twin(state.game.plants(), request))
  for pot in Pot.all {
    for gene in Gene.all {
      for copies in 0..=4 {
        if state.game.twin_with_count(pot, gene, copies) is some(twin) { twins.push(twin) }
      }
    }
  }

  expect twins.size >= 30
  for twin in twins {
    var other = App { ..state, game: twin }
    expect screens.type_keys(edit other, "").runs() == screen
  }
}

test "a key does the same in a twin, unless it sows, opens the request or ends the game" {
  set_time_limit(120s)
  seed = each(0..8)
  var state = App.new(seed), rng = random.new(seed), compared = 0
  if seed % 2 == 0 { fill_in_the_truth(edit state.game) }
  _ = screens.type_keys(edit state, ["", "scdsefs", "sbcs{open_request}"][seed % 3])
  for _ in 0..100 {
    key = rng.choice(screens.active_keys(edit state)) else panic("there's always a key")
    var next = copy state, other = App { ..state, game: state.game.random_twin(edit rng) }
    screen = screens.press(edit next, key)
    if next.game.stage is :finished(_) {
      state.dialog = none
      continue
    }

    if next.game.garden == state.game.garden and next.game.stage == state.game.stage {
      expect screens.press(edit other, key).runs() == screen.runs()
      if other.game.plants() != state.game.plants() { compared += 1 }
    }

    state = next
  }

  expect compared >= 80
}
