// What the screen's tests share: keys, ways to run the view with no terminal, and sample games.
import random
import extra/term_ui as ui
import extra/tui { Color, Event, Frame, Style }
import ./app { App }
import ./crosses { Pot }
import ./flowers { Form, Gene }
import ./games { Game, Outcome }
import ./verdicts { Verdict }
import ./view

pub const up = "\x1b[A"
pub const down = "\x1b[B"
pub const right = "\x1b[C"
pub const left = "\x1b[D"
pub const shift_tab = "\x1b[Z"

// These open the request, confirm that, and close its note.
pub const open_request = "ry\r"

// These fill the garden with eight different crosses, and leave D×F on show.
pub const eight_rows = "abscdsefsbcsdesafsacsdfs"

// These type the true table of puzzle 1, and leave the cursor back on A's Red.
pub const true_table = "4l3l2l1lj2l4l1l4lj0l2l3l4lj0l0l0l4lj2l2l2l1lj3l1l3l1lj"

// These sow A×B, and guess 3 2 1 1 for A and 2 2 2 3 for B.
pub const sow_and_guess = "s3l2l1l1jl2l2l2l3"

pub fn render(edit state: App, edit session: ui.Session) -> Frame {
  session.render((edit provider) => with ui.View = edit provider { view.show(edit state) })
}

// Types these keys, and returns the screen.
pub fn type_keys(edit state: App, keys: Str, size: (Int, Int) = (80, 24)) -> Frame {
  var session = ui.Session.new(size)
  session.send_keys(keys, uses_alt: false)
  render(edit state, edit session)
}

pub fn press(edit state: App, key: Event, size: (Int, Int) = (80, 24)) -> Frame {
  var session = ui.Session.new(size)
  session.send_event(key)
  render(edit state, edit session)
}

// The keys that the screen is listening for, so a key that's added later gets tried too.
pub fn active_keys(edit state: App) -> List<Event> {
  var session = ui.Session.new((80, 24))
  _ = render(edit state, edit session)
  session.active_events()
}

// A new game, after the help is closed and these keys are typed.
pub fn state_after(keys: Str, puzzle: Size = 1) -> App {
  var state = App.new(puzzle)
  _ = type_keys(edit state, keys)
  state
}

// The text on that game's screen.
pub fn screen_after(keys: Str, puzzle: Size = 1) -> Text {
  var state = App.new(puzzle)
  type_keys(edit state, keys).text()
}

pub fn status_after(keys: Str) -> Text { screen_after(keys).lines()[22].trim() }

// The cross in each of the garden's rows.
pub fn sown_after(keys: Str) -> List<Text> {
  state_after(keys).game.garden.map(row => row.cross.title())
}

// The words of the first row that has `marker`, from there to the edge of its panel.
pub fn words_from(screen: Str, marker: Str) -> Text {
  (_, some(rest)) = screen.cut_text(marker) else panic("{marker} isn't in\n{screen}")
  rest.cut_text("│").0.words().list().join(" ")
}

// The rows inside the box whose title starts so, with single spaces, or none if it isn't open.
pub fn box_rows(screen: Str, title: Str) -> List<Text> {
  rows = screen.lines()
  top = rows.find_where(row => row.contains("╭ {title}")) else return []
  edge = rows[top].cut_text("╭ {title}").0.char_count()
  var found = List<Text>()
  for row in rows[top + 1..] {
    chars = row.char_list()
    if chars[edge] == '╰' { break }
    inside = chars[edge + 1..].map(char => "{char}").join("")
    found.push(inside.cut_text("│").0.words().list().join(" "))
  }

  found
}

// The part of one row from column `from` up to `to`.
pub data Strip { text: Text, styles: List<Style> }

pub fn strip(screen: Frame, row: Int, from: Int, to: Int) -> Strip {
  var found = Strip { text: "", styles: [] }, column = 0
  for run in screen.runs()[row] {
    for char in run.text.chars {
      if from <= column < to {
        found.text.push_char(char)
        found.styles.push(run.style)
      }

      column += 1
    }
  }

  found
}

pub fn Strip.words(self) -> Text { @text.words().list().join(" ") }

// The style of all that isn't a space, or none if there's more than one.
pub fn Strip.style(self) -> Style? {
  var found = List<Style>()
  for column, char in @text.char_list() {
    if char != ' ' { found.push_unique(@styles[column]) }
  }

  if found.size == 1 { found[0] } else { none }
}

// How things ought to look. These are written out again here, so that a slip in ink.stet or
// palette.stet shows.
pub table legend(form: Form) -> (Str, Color) {
  :white   => ("■", :usual)
  :yellow  => ("■", :numbered(220))
  :pink    => ("■", :numbered(212))
  :orange  => ("■", :numbered(208))
  :crimson => ("■", :numbered(161))
  :flat    => ("✿", :numbered(71))
  :ruffled => ("❉", :numbered(71))
  :spiky   => ("✶", :numbered(71))
  :pompon  => ("●", :numbered(71))
}

pub table mark(verdict: Verdict) -> (Str, Style) {
  :fits       => ("✓", Style { color: :green })
  :open       => ("…", Style { dim: true })
  :unlikely   => ("?", Style { color: :yellow, bold: true })
  :impossible => ("✗", Style { color: :red, bold: true })
}

// What the end of this game would reveal.
pub fn answers(take game: Game) -> Outcome {
  game.open_request()
  game.choose(crosses.all[0])
  game.outcome() else panic("the game is over")
}

// A game in progress. Its rows are of just three crosses, so that many are pooled, and its table is
// mostly right, so that every verdict turns up.
pub fn sample_game(seed: Size) -> App {
  var state = App.new(seed), rng = random.new(seed)
  pairs = rng.sample(crosses.all, 3)
  for _ in 0..=seed % 8 { state.game.sow(pairs[rng.below(3)]) }
  state.cross = pairs[0]

  truth = answers(state.game)
  blank_chance = [0.0, 0.2, 0.5][seed % 3]
  for pot in Pot.all {
    for gene in Gene.all {
      if rng.chance(blank_chance) { continue }
      copies = if rng.chance(0.2) { rng.below(5) } else { truth.copies(pot, gene) }
      state.game.set_guess(pot, gene, copies, state.cross)
    }
  }

  state
}
