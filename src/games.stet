// One game, from the first cross to the final choice. This is the only module that holds the hidden
// counts during play.
import random { Rng }
import ./crosses { Cross, Pot }
import ./evidence { Brood, Column, Evidence }
import ./flowers { Flower, Gene, Plant, Trait }
import ./genes { Copies }
import ./guesses { Guess, is_blank_or }
import ./notebook { Page }
import ./puzzles { Puzzle }
import ./standings { Standing }
import ./verdicts { Verdict }

pub const garden_rows = 8

// Many ratios are in sixths, so this makes many expected counts whole.
pub const row_size = 18

pub const full_marks = 100

// How many plants' pages may be read before the final choice.
pub const page_limit = 3

pub data Row { cross: Cross, seedlings: List<Flower> }

// A change to the table: its cell, and that cell's count and the pair on show just before it.
pub data Change { pot: Pot, gene: Gene, copies_before: Copies?, cross_before: Cross }

// Opening the request ends the sowing, and choosing its parents ends the game.
pub type Stage = sowing | choosing | finished(Cross)

pub type Game {
  puzzle: Puzzle,
  rng: Rng,
  pub readonly number: Size,
  pub readonly stage: Stage = :sowing,
  pub readonly garden: List<Row> = [],
  pub readonly guesses: [Guess; 6] = [Guess {}; 6],
  // The changes that haven't been taken back, oldest first.
  pub readonly changes: List<Change> = [],
  pub readonly pages_read: List<Pot> = [],
}
  // The claims spell out the garden's size, so that a change to a constant can't pass unnoticed.
  claim @garden.size <= 8
  claim every row in @garden { is_true_row(@puzzle, row) }
  // The plants and the request never change, and nor does a row that has been grown.
  claim every method {
    @puzzle == old @puzzle
      and @garden.size >= (old @garden).size
      and @garden[..(old @garden).size] == old @garden
  }
  // At most three plants' pages are read, and one that has been read stays so.
  claim @pages_read.size <= 3
  claim every method { (old @pages_read).is_prefix_of(@pages_read) }
  // Going back through the changes alters the table at each step, and ends at the blank one.
  claim starts_blank_and_keeps_changing(@earlier_tables() + [@guesses])
  // A move leaves the table and the earlier ones alone, or adds the table that it replaces to them,
  // or goes back to the newest of them. So none is ever lost or made up.
  claim every method {
    if @guesses == old @guesses {
      @earlier_tables() == (old self).earlier_tables()
    } else {
      @earlier_tables() == (old self).earlier_tables() + [old @guesses]
        or (old self).earlier_tables() == @earlier_tables() + [@guesses]
    }
  }
  // Nothing is sown once the request has been seen, and nothing changes once the answers have.
  claim every method {
    match old @stage {
      :sowing => @stage is not :finished(_)
      :choosing => @stage is not :sowing and @garden == old @garden
      :finished(_) => @stage == old @stage and @garden == old @garden and @guesses == old @guesses
    }
  }

// Every seedling in the row is one that its two real parents can have.
spec fn is_true_row(puzzle: Puzzle, row: Row) -> Bool {
  row.seedlings.size == 18 and every flower in row.seedlings {
    flowers.is_child(puzzle.plant(row.cross.mother), puzzle.plant(row.cross.father), flower)
  }
}

// The table before each change that's left, oldest first.
pub spec fn Game.earlier_tables(self) -> [[Guess; 6]] { tables_before(@guesses, @changes) }

spec fn tables_before(latest: [Guess; 6], changes: [Change]) -> [[Guess; 6]] {
  claim result.size == changes.size

  last = changes.last() else return []
  var before = latest
  before[Int(last.pot)].set(last.gene, last.copies_before)
  tables_before(before, changes[..changes.size - 1]) + [before]
}

spec fn starts_blank_and_keeps_changing(tables: [[Guess; 6]]) -> Bool {
  tables.first() == [Guess {}; 6] and every at in 1..tables.size { tables[at - 1] != tables[at] }
}

// The same number always deals the same puzzle.
pub fn Game.new(number: Size) -> Game {
  claim result.puzzle.is_well_dealt()

  // Nothing is sown, guessed or revealed yet.
  claim result.number == number and result.stage == :sowing and result.garden.is_empty()
  claim every guess in result.guesses { guess == Guess {} }
  claim result.changes.is_empty() and result.pages_read.is_empty()

  var rng = random.new(number)
  puzzle = puzzles.deal(edit rng)
  Game { puzzle, rng, number }
}

// The flower that an inherited plant has itself.
pub fn Game.bloom(self, pot: Pot) -> Flower {
  // The first clue never contradicts a guess that's right as far as it goes.
  claim every guess: Guess {
    if guess.allows(@puzzle.plant(pot)) { guess.could_bloom_as(result) }
  }

  @puzzle.plant(pot).flower()
}

pub fn Game.guess(self, pot: Pot) -> Guess { @guesses[Int(pot)] }

// The table can't be changed once the answers are out. `on_show` is only kept for `undo` to return.
pub fn Game.set_guess(edit self, pot: Pot, gene: Gene, copies: Copies?, on_show: Cross) {
  claim every other_pot: Pot {
    every other_gene: Gene {
      @guess(other_pot).cell(other_gene)
        == if other_pot == pot and other_gene == gene and @stage is not :finished(_) {
          copies
        } else {
          (old self).guess(other_pot).cell(other_gene)
        }
    }
  }

  // It counts as a change just if the table is different.
  claim if @guesses == old @guesses {
    @changes == old @changes
  } else {
    spec copies_before = (old self).guess(pot).cell(gene)
    @changes == old @changes + [Change { pot, gene, copies_before, cross_before: on_show }]
      and @earlier_tables() == (old self).earlier_tables() + [old @guesses]
  }

  // Guessing has no effect on what's sown later.
  claim identical(self, Game { ..old self, guesses: @guesses, changes: @changes })

  copies_before = @guess(pot).cell(gene)
  if @stage is :finished(_) or copies == copies_before { return }
  @changes.push(Change { pot, gene, copies_before, cross_before: on_show })
  @guesses[Int(pot)].set(gene, copies)
}

// Takes back the latest change and returns it, if there's one left and it isn't too late.
pub fn Game.undo(edit self) -> Change? {
  claim result == if @stage is :finished(_) { none } else { (old @changes).last() }
  claim if result is some(change) {
    old @changes == @changes + [change]
      and (old self).earlier_tables() == @earlier_tables() + [@guesses]
  } else {
    identical(self, old self)
  }

  // No row or page is given back.
  claim identical(self, Game { ..old self, guesses: @guesses, changes: @changes })

  if @stage is :finished(_) { return none }
  change = try @changes.pop()
  @guesses[Int(change.pot)].set(change.gene, change.copies_before)
  change
}

pub fn Game.rows_left(self) -> Int { garden_rows - @garden.size }

pub fn Game.can_sow(self) -> Bool { @stage is :sowing and @rows_left() > 0 }

// Grows one row of a cross, if there's room and it isn't too late.
pub fn Game.sow(edit self, cross: Cross) {
  claim if old @stage is :sowing and (old @garden).size < 8 {
    @garden.size == (old @garden).size + 1 and @garden[@garden.size - 1].cross == cross
  } else {
    @garden == old @garden
  }

  claim identical(self, Game { ..old self, garden: @garden, rng: @rng })

  if not @can_sow() { return }
  (mother, father) = (@puzzle.plant(cross.mother), @puzzle.plant(cross.father))
  var seedlings = List<Flower>()
  for _ in 0..row_size { seedlings.push(flowers.breed(mother, father, edit @rng)) }
  @garden.push(Row { cross, seedlings })
}

// The seedlings in all of this cross's rows.
pub fn Game.seedlings(self, cross: Cross) -> List<Flower> {
  claim result == @garden.flat_map(row => if row.cross == cross { row.seedlings } else { [] })
  claim every flower in result {
    flowers.is_child(@puzzle.plant(cross.mother), @puzzle.plant(cross.father), flower)
  }

  @garden.filter(row => row.cross == cross).flat_map(row => row.seedlings)
}

// The crosses in the garden, once each, in the order that they were first sown.
pub fn Game.sown_crosses(self) -> List<Cross> {
  claim every cross: Cross {
    result.has(cross) == any row in @garden { row.cross == cross }
  }

  claim result == first_sown(@garden)

  var sown = List<Cross>()
  for row in @garden { sown.push_unique(row.cross) }

  sown
}

// A row adds its cross at the end, unless an earlier row has it.
spec fn first_sown(garden: [Row]) -> [Cross] {
  claim every cross: Cross {
    result.has(cross) == any row in garden { row.cross == cross }
  }

  last = garden.last() else return []
  earlier = first_sown(garden[..garden.size - 1])
  if earlier.has(last.cross) { earlier } else { earlier + [last.cross] }
}

// The hidden counts of one trait.
spec fn Game.truth(self, of: Trait) -> Column {
  Column { doses: crosses.by_pot(pot => @puzzle.plant(pot).dose(of)) }
}

// All that the player has seen of the plants.
pub fn Game.evidence(self) -> Evidence {
  // However unlucky the seedlings were, the true counts could have given them.
  claim every of: Trait { result.has_weight(@truth(of), of) }

  // It leaves out no cross and no seedling.
  claim every pot: Pot { result.bloom(pot) == @puzzle.plant(pot).flower() }
  claim result.broods.map(brood => brood.cross) == @sown_crosses()
  claim every brood in result.broods { brood.seedlings == @seedlings(brood.cross) }

  Evidence {
    blooms: crosses.by_pot(pot => @bloom(pot)),
    broods: @sown_crosses().map(cross => Brood { cross, seedlings: @seedlings(cross) }),
  }
}

// Each cell of this plant's row of the table is either blank or right. This doesn't use `allows`,
// which the verdict is worked out with.
spec fn Game.has_no_mistake(self, pot: Pot) -> Bool {
  (guess, plant) = (@guess(pot), @puzzle.plant(pot))
  is_blank_or(guess.cell(:red), plant.color.upper)
    and is_blank_or(guess.cell(:yellow), plant.color.lower)
    and is_blank_or(guess.cell(:ball), plant.shape.upper)
    and is_blank_or(guess.cell(:curl), plant.shape.lower)
}

pub fn Game.verdict(self, cross: Cross) -> Verdict {
  // The harm that must never happen: a player is told that right answers are impossible.
  claim if @has_no_mistake(cross.mother) and @has_no_mistake(cross.father) { result != :impossible }

  // It's the verdict that the rules give, on the seedlings in all of this cross's rows.
  claim verdicts.is_deserved(result, @guess(cross.mother), @guess(cross.father), @seedlings(cross))

  verdicts.judge(@guess(cross.mother), @guess(cross.father), @seedlings(cross))
}

pub fn Game.standing(self, of: Trait) -> Standing {
  claim standings.is_deserved(result, @evidence(), @guesses, of)

  // Cells that are each right or blank are never said to clash with what I've seen.
  claim if every pot: Pot { @guess(pot).dose(of).allows(@puzzle.plant(pot).dose(of)) } {
    result is not :impossible | :blooms_differently
  }

  standings.judge(@evidence(), @guesses, of)
}

pub fn Game.pages_left(self) -> Int { page_limit - @pages_read.size }

// Every page is free once the answers are out.
pub fn Game.may_see_page(self, pot: Pot) -> Bool { @stage is :finished(_) or @pages_read.has(pot) }

// Spends a page on this plant, if that's needed and there's one left.
pub fn Game.read_page(edit self, pot: Pot) {
  spec before = old @pages_read
  claim @pages_read
    == if @stage is not :finished(_) and not before.has(pot) and before.size < 3 {
      before + [pot]
    } else {
      before
    }

  // Reading has no effect on the table, the score or what's sown later.
  claim identical(self, Game { ..old self, pages_read: @pages_read })

  if not @may_see_page(pot) and @pages_left() > 0 { @pages_read.push(pot) }
}

// It's worked out afresh each time, so it's always up to date.
pub fn Game.page(self, pot: Pot) -> Page? {
  claim (result is not none) == (@stage is :finished(_) or @pages_read.has(pot))
  claim if result is some(shown) {
    every gene: Gene {
      every copies: Copies {
        notebook.is_deserved(shown.chance(gene, copies), @evidence(), pot, gene, copies)
      }
    }
  }

  // However unlucky the seedlings were, no true count is ruled out.
  spec plant = @puzzle.plant(pot)
  claim if result is some(shown) {
    shown.chance(:red, plant.color.upper) is not :ruled_out(_)
      and shown.chance(:yellow, plant.color.lower) is not :ruled_out(_)
      and shown.chance(:ball, plant.shape.upper) is not :ruled_out(_)
      and shown.chance(:curl, plant.shape.lower) is not :ruled_out(_)
  }

  if @may_see_page(pot) { notebook.page(@evidence(), pot) } else { none }
}

// Two games that look alike have the same pages and standings, whatever their hidden counts, their
// requests and their luck to come. Pages don't go by the table either. Nothing calls this. It's
// ordinary code so that its proof can take it that each call returns.
pub fn only_what_is_seen_counts(one: Game, other: Game, pot: Pot, of: Trait) -> Bool {
  proved require every plant: Pot { one.bloom(plant) == other.bloom(plant) }
  proved require one.garden == other.garden

  claim result

  (mine, theirs) = (one.evidence(), other.evidence())
  prove mine.blooms == theirs.blooms
  mine == theirs
    and (one.guesses != other.guesses or one.standing(of) == other.standing(of))
    and (one.page(pot) is none or other.page(pot) is none or one.page(pot) == other.page(pot))
}

pub fn Game.open_request(edit self) {
  claim @stage == if old @stage is :sowing { Stage.choosing } else { old @stage }
  claim identical(self, Game { ..old self, stage: @stage })

  if @stage is :sowing { @stage = :choosing }
}

// This is none while the request is sealed.
pub fn Game.request(self) -> Flower? {
  claim result == if @stage is :sowing { none } else { some(@puzzle.request) }

  if @stage is :sowing { none } else { @puzzle.request }
}

// There's only one final choice, and it comes after the request is opened.
pub fn Game.choose(edit self, cross: Cross) {
  claim @stage == if old @stage is :choosing { Stage.finished(cross) } else { old @stage }
  claim identical(self, Game { ..old self, stage: @stage })

  if @stage is :choosing { @stage = :finished(cross) }
}

// All that's revealed at the end. Other modules can only get one from `Game.outcome`.
pub type Outcome {
  pub readonly puzzle: Puzzle,
  pub readonly choice: Cross,
  pub readonly score: Int,
}

pub fn Outcome.copies(self, pot: Pot, gene: Gene) -> Copies {
  spec plant = @puzzle.plant(pot)
  claim result == match gene {
    :red => plant.color.upper
    :yellow => plant.color.lower
    :ball => plant.shape.upper
    :curl => plant.shape.lower
  }

  @puzzle.plant(pot).copies(gene)
}

// The true odds that a seedling of this cross has the requested flower.
pub fn Outcome.odds(self, cross: Cross) -> Int {
  claim result == flowers.flower_odds(
    @puzzle.plant(cross.mother),
    @puzzle.plant(cross.father),
    @puzzle.request,
  )

  // The final list stars a pair by this comparison.
  claim (result == @puzzle.best_odds)
    == every other: Cross { @puzzle.odds(other) <= @puzzle.odds(cross) }

  @puzzle.odds(cross)
}

pub fn Game.outcome(self) -> Outcome? {
  claim (result is not none) == (@stage is :finished(_))
  claim if result is some(outcome) {
    spec chosen = @puzzle.odds(outcome.choice)
    spec percent = 100 * chosen / @puzzle.best_odds
    @stage == :finished(outcome.choice)
      and outcome.puzzle == @puzzle
      and outcome.score == if chosen > 0 and percent == 0 { 1 } else { percent }
  }

  // A pair gets full marks just if no other pair would have done better.
  claim if result is some(outcome) {
    0 <= outcome.score <= 100
      and (outcome.score == 100)
        == every other: Cross { @puzzle.odds(other) <= @puzzle.odds(outcome.choice) }
  }

  // As elsewhere in the game, 0 means "can't happen".
  claim if result is some(outcome) {
    spec (mother, father) =
      (@puzzle.plant(outcome.choice.mother), @puzzle.plant(outcome.choice.father))
    (outcome.score > 0) == flowers.is_child(mother, father, @puzzle.request)
  }

  :finished(choice) = @stage else return none
  odds = @puzzle.odds(choice)
  score = if odds == 0 { 0 } else { max(full_marks * odds / @puzzle.best_odds, 1) }
  Outcome { puzzle: @puzzle, choice, score }
}
