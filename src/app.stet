// The state of the interface, and what the player can do to it. The rules are in games.stet.
import ./crosses { Pot }
import ./games { Game }
import ./genes { Copies }
import ./guesses { Gene }

pub data App {
  game: Game,
  // The table's cursor.
  pot: Pot = :a,
  gene: Gene = :red,
}

// A puzzle's number, short enough to pass on to a friend.
pub fn random_number() -> Size { Random.below(1_000_000) }

pub fn App.new(number: Size) -> App { App { game: Game.new(number) } }

// The cursor wraps around at the table's edges.
pub fn App.move_cursor(edit self, right: Int, down: Int) {
  @gene = Gene.all[(Int(@gene) + right).floor_mod(Gene.all.size)]
  @pot = Pot.all[(Int(@pot) + down).floor_mod(Pot.all.size)]
}

// The cursor stays put, so that one count after another can be tried.
pub fn App.type_guess(edit self, copies: Copies?) { @game.set_guess(@pot, @gene, copies) }
