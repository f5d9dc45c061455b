// The six inherited plants, and the pairs that they make.

// The plants have no labels, so they go by their pots.
pub table Pot | letter: Char {
  a           | 'A'
  b           | 'B'
  c           | 'C'
  d           | 'D'
  e           | 'E'
  f           | 'F'
}

// The pot that's this many further on, wrapping around.
pub fn Pot.stepped(self, step: Int) -> Pot { Pot.all[(Int(self) + step).floor_mod(Pot.all.size)] }

// An item for each pot, in their order.
pub fn by_pot<T>(item: fn(Pot) -> T) -> [T; 6] {
  [item(:a), item(:b), item(:c), item(:d), item(:e), item(:f)]
}

// A dahlia can't pollinate itself, and it makes no difference which parent gives the pollen. So
// each pair has just one Cross, in which the earlier pot is called the mother.
pub data Cross { mother: Pot, father: Pot } where Int(mother) < Int(father)

pub const all = Pot.all.flat_map(mother => {
  Pot.all.filter_map(father => if Int(mother) < Int(father) {
    Cross { mother, father }
  } else {
    none
  })
})

// The cross of two pots in either order, or none if they're the same pot.
pub fn Cross.between(one: Pot, other: Pot) -> Cross? {
  if Int(one) < Int(other) { return Cross { mother: one, father: other } }
  if Int(other) < Int(one) { return Cross { mother: other, father: one } }
  none
}

pub fn Cross.involves(self, pot: Pot) -> Bool { @mother == pot or @father == pot }

pub fn Cross.title(self) -> Text { "{@mother.letter}×{@father.letter}" }

expect all.size == 15
expect Cross.between(:d, :b)?.title() == "B×D"
expect Cross.between(:c, :c) is none
