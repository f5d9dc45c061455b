// The state of the interface, and what the player can do to it. The rules are in games.stet.
import ./crosses { Cross, Pot }
import ./flowers { Gene }
import ./games { Game }
import ./genes { Copies }

pub type Dialog = help | open_request | request | choose | quit | open_page(Pot) | page(Pot)

pub data App {
  game: Game,
  // The table's cursor.
  pot: Pot = :a,
  gene: Gene = :red,
  // The pair that's being looked at, which needn't have been sown.
  cross: Cross = Cross { mother: :a, father: :b },
  // A held pair stays on show through guesses and undos. Naming a pair holds it, and so does
  // tabbing to it once the request is open. Sowing it or leaving it releases it.
  is_held: Bool = false,
  // A new pair is named by two letters. This is the first, until the second is typed.
  first_parent: Pot? = none,
  // Why the last key did nothing.
  notice: Text = "",
  dialog: Dialog? = none,
}

// A puzzle's number, short enough to pass on to a friend.
pub fn random_number() -> Size { Random.below(1_000_000) }

pub fn App.new(number: Size) -> App { App { game: Game.new(number) } }

// The next puzzle is a random one, so dealing it says nothing about this one.
pub fn App.start_another(edit self) {
  // It's never the one whose answers I've just seen, and its number is just as it was drawn.
  claim @game.number != old @game.number
  claim last Random.below(n: 1_000_000) returned drawn and drawn == @game.number

  var number = random_number()
  while number == @game.number { number = random_number() }
  self = App.new(number)
}

// The cursor wraps around at the table's edges.
pub fn App.move_cursor(edit self, right: Int, down: Int) {
  @gene = Gene.all[(Int(@gene) + right).floor_mod(Gene.all.size)]
  @pot = @pot.stepped(down)
}

// The cursor stays put, so that one count after another can be tried. If the cross on show doesn't
// involve this plant, one that does takes its place, so that the guess has a visible effect. But a
// held pair stays, since it's the one that the player means to sow or choose.
pub fn App.type_guess(edit self, copies: Copies?) {
  claim if old @is_held { @is_held and @cross == old @cross }

  // A change is kept with the cursor's cell, and the pair that was on show before any turn.
  claim if @game.guesses != old @game.guesses {
    @game.changes.last() is some(change)
      and (change.pot, change.gene, change.cross_before) == (@pot, @gene, old @cross)
  }

  @game.set_guess(@pot, @gene, copies, @cross)
  if @is_held or @cross.involves(@pot) { return }
  if @game.sown_crosses().first_where(cross => cross.involves(@pot)) is some(cross) {
    @cross = cross
  }
}

// Takes back the latest change to the table, and returns to where it was made. But as with a guess,
// a held pair stays, or the next key could sow or choose one that the player didn't mean.
pub fn App.undo(edit self) {
  claim @is_held == old @is_held and @first_parent == old @first_parent
  claim if @is_held { @cross == old @cross }
  claim if old @game.stage is not :finished(_) and (old @game.changes).last() is some(change) {
    (old @game).earlier_tables() == @game.earlier_tables() + [@game.guesses]
      and (@pot, @gene) == (change.pot, change.gene)
      and (@is_held or @cross == change.cross_before)
  } else {
    identical(self, App { ..old self, notice: @notice })
  }

  change = @game.undo() else {
    @notice = "Nothing to undo."
    return
  }

  @pot = change.pot
  @gene = change.gene
  if not @is_held { @cross = change.cross_before }
}

pub fn App.name_parent(edit self, pot: Pot) {
  claim if old @first_parent is none { @first_parent == pot }
  claim if old @first_parent is some(first) and first != pot {
    @is_held and @cross.involves(first) and @cross.involves(pot)
  } else {
    @is_held == old @is_held and @cross == old @cross
  }

  first = @first_parent else {
    @first_parent = pot
    return
  }

  if Cross.between(first, pot) is some(cross) {
    @cross = cross
    @is_held = true
    @first_parent = none
  } else {
    @notice = "A dahlia can't pollinate itself. Press another plant's letter, or Esc."
  }
}

// Looks at the next pair if `step` is 1, and the previous one if it's -1. Until the request is
// open, that's among the ones that were sown.
pub fn App.step_cross(edit self, step: Int) {
  // While sowing, that's only a look. After that, the pair may be the final choice.
  claim @is_held == (@game.stage is not :sowing)

  @first_parent = none
  @is_held = @game.stage is not :sowing
  listed = if @game.stage is :sowing { @game.sown_crosses() } else { crosses.all }
  if listed.is_empty() { return }
  next = if listed.find(@cross) is some(at) { at + step } else { 0 }
  @cross = listed[next.floor_mod(listed.size)]
}

// While a new pair is half named, acting on the old one would be a costly surprise.
fn App.check_pair(edit self) -> Bool {
  if @first_parent is not none { @notice = "Press the second parent's letter first, or Esc." }
  @first_parent is none
}

pub fn App.sow(edit self) {
  // It sows the pair on show, and releases that just if it did.
  claim @cross == old @cross
  claim if @game.garden == old @game.garden {
    @is_held == old @is_held
  } else {
    not @is_held and @game.garden.last()?.cross == @cross
  }

  if not @check_pair() { return }
  if @game.can_sow() {
    @game.sow(@cross)
    @is_held = false
  } else {
    @notice = "The garden is full."
  }
}

pub fn App.ask_to_choose(edit self) {
  if @check_pair() { @dialog = :choose }
}

// Turns to the page of the cursor's plant, asks first if that would spend one, or says why it
// can't.
pub fn App.open_notebook(edit self) {
  claim identical(self, App { ..old self, dialog: @dialog, notice: @notice })

  if @game.stage is :finished(_) {
    @dialog = :page(:a)  // The table has no cursor by now.
  } else if @game.may_see_page(@pot) {
    @dialog = :page(@pot)
  } else if @game.pages_left() > 0 {
    @dialog = :open_page(@pot)
  } else {
    letters = Pot.all.filter(pot => @game.may_see_page(pot)).map(pot => "{pot.letter}")
    last = letters.size - 1
    @notice =
      "You've read your {games.page_limit} pages: {letters[..last].join(", ")} and {letters[last]}."
  }
}

pub fn App.has_work_to_lose(self) -> Bool {
  @game.stage is not :finished(_) and not @game.garden.is_empty()
}
