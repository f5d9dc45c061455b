// The layout of the screen, and what each key does.
import extra/term_ui as ui
import extra/tui { Run }
import ./app { App }
import ./comparison_panel
import ./crosses { Pot }
import ./dialogs
import ./final_panels
import ./games { Game, Stage }
import ./garden_panel
import ./ink { line, muted, run, strong }
import ./puzzles
import ./table_panels

const screen_columns = 80
const screen_rows = 24

// This runs again after every key, so change the state only inside a handler, such as
// `if ui.is_pressed(…)`.
pub fn show(edit state: App) {
  // A game's number is no secret, so dealing from it again would be a way to its answers.
  claim never uses puzzles.deal except [App.start_another]

  // A notice lasts until the next key, which goes on to its usual handler.
  ui.intercept_keys(_ => {
    state.notice.clear()
    false
  })

  ui.with_size((columns, rows) => {
    if columns < screen_columns or rows < screen_rows {
      ui.text(
        "Please enlarge the terminal to {screen_columns} by {screen_rows}, or press q to quit."
      )
      if state.dialog == :quit { dialogs.show(edit state, :quit) }
    } else {
      ui.column(padding: ((columns - screen_columns) / 2, (rows - screen_rows) / 2), () => {
        ui.column(width: :fixed(screen_columns), () => board(state))
      })

      stage_keys(edit state)
      if ui.is_pressed(:char('?')) { state.dialog = :help }
      if state.dialog is some(dialog) { dialogs.show(edit state, dialog) }
    }
  })

  dialogs.quit_key(edit state)
}

fn board(state: App) {
  // Drawing can't peek at the answers by playing on in a copy of the game.
  claim never uses Game.sow
  claim never uses Game.open_request
  claim never uses Game.choose

  // Nor can it show anything from the notebook.
  claim never uses Game.page

  line([run(" What the Seedlings Reveal", strong), run("  puzzle {state.game.number}", muted)])
  ui.row(height: :fixed(9), () => {
    table_panels.guess_table(state)
    table_panels.field_guide()
  })

  ui.row(height: :fixed(12), () => lower_panels(state))
  line([run(" "), status(state)])
  ink.key_line(listed_keys(state.game.stage) + [("?", "help"), ("q", "quit")])
}

fn lower_panels(state: App) {
  if state.game.outcome() is some(outcome) {
    final_panels.true_odds(outcome)
    final_panels.result(state.game, outcome)
    return
  }

  if state.game.request() is some(request) {
    final_panels.guessed_odds(state, request)
  } else {
    garden_panel.show(state)
  }

  comparison_panel.show(state.game, state.cross)
}

// The most useful thing to tell the player now.
fn status(state: App) -> Run {
  game = state.game
  if game.stage is :finished(_) {
    return run("Your score is your pair's true odds, as a share of the best pair's.")
  }

  if not state.notice.is_empty() { return run(state.notice, ink.warning) }
  if state.first_parent is some(pot) {
    return run("Cross {pot.letter} with which plant? Press its letter, or Esc.", strong)
  }

  bloom = game.bloom(state.pot)
  if not game.guess(state.pot).could_bloom_as(bloom) {
    return run(
      "≠ With these counts, {state.pot.letter} itself wouldn't bloom {ink.flower_name(bloom)}.",
      ink.warning,
    )
  }

  if not game.seedlings(state.cross).is_empty() {
    return comparison_panel.explanation(game, state.cross)
  }

  if game.can_sow() {
    return run("Press two plants' letters to pair them, and s to sow their seeds.")
  }

  run("{state.cross.title()} wasn't sown, so these numbers rest on your table alone.")
}

fn listed_keys(stage: Stage) -> List<(Str, Str)> {
  editing: List<(Str, Str)> = [("←↑↓→", "move"), ("0-4", "guess"), ("a-f", "pair"), ("Tab", "next")]
  match stage {
    :sowing => editing + [("s", "sow"), ("r", "request"), ("w", "notebook")]
    :choosing => editing + [("Enter", "choose"), ("w", "notebook")]
    :finished(_) => [("n", "new puzzle"), ("w", "notebook")]
  }
}

fn stage_keys(edit state: App) {
  if state.game.stage is not :finished(_) {
    table_keys(edit state)
    cross_keys(edit state)
  }

  if ui.is_pressed(:char('w')) { state.open_notebook() }

  match state.game.stage {
    :sowing => {
      // This isn't Enter, which a player may press out of habit after typing a guess.
      if ui.is_pressed(:char('s')) { state.sow() }
      if ui.is_pressed(:char('r')) { state.dialog = :open_request }
    }
    :choosing => if ui.is_pressed(:enter) { state.ask_to_choose() }
    :finished(_) => if ui.is_pressed(:char('n')) { state.start_another() }
  }
}

fn table_keys(edit state: App) {
  if ui.is_pressed(:left) or ui.is_pressed(:char('h')) { state.move_cursor(-1, 0) }
  if ui.is_pressed(:right) or ui.is_pressed(:char('l')) { state.move_cursor(1, 0) }
  if ui.is_pressed(:up) or ui.is_pressed(:char('k')) { state.move_cursor(0, -1) }
  if ui.is_pressed(:down) or ui.is_pressed(:char('j')) { state.move_cursor(0, 1) }

  for copies, digit in ['0', '1', '2', '3', '4'] {
    if ui.is_pressed(:char(Char(digit))) { state.type_guess(copies) }
  }

  // Some terminals send Backspace as Ctrl-H.
  is_backspace = ui.is_pressed(:backspace) or ui.is_pressed(:char('h'), mods: :ctrl)
  if is_backspace or ui.is_pressed(:delete) or ui.is_pressed(:char(' ')) { state.type_guess(none) }
  if ui.is_pressed(:char('u')) { state.undo() }
}

fn cross_keys(edit state: App) {
  for pot in Pot.all {
    if ui.is_pressed(:char(pot.letter)) or ui.is_pressed(:char(pot.letter.lower_ascii())) {
      state.name_parent(pot)
    }
  }

  if ui.is_pressed(:escape) { state.first_parent = none }
  if ui.is_pressed(:tab) { state.step_cross(1) }
  if ui.is_pressed(:tab, mods: :shift) { state.step_cross(-1) }
}
