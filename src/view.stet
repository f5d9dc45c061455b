// The layout of the screen, and what each key does.
import extra/term_ui as ui
import ./app { App }
import ./crosses { Pot }
import ./garden_panel
import ./ink { line, muted, run, strong }
import ./table_panels

const screen_columns = 80
const screen_rows = 24

// This runs again after every key, so change the state only inside a handler, such as
// `if ui.is_pressed(…)`.
pub fn show(edit state: App) {
  // A notice lasts until the next key, which goes on to its usual handler.
  ui.intercept_keys(_ => {
    state.notice.clear()
    false
  })

  ui.with_size((columns, rows) => {
    if columns < screen_columns or rows < screen_rows {
      ui.text(
        "Please enlarge the terminal to {screen_columns} by {screen_rows}, or press q to quit."
      )
    } else {
      ui.column(padding: ((columns - screen_columns) / 2, (rows - screen_rows) / 2), () => {
        ui.column(width: :fixed(screen_columns), () => board(state))
      })

      table_keys(edit state)
      cross_keys(edit state)
    }
  })

  if ui.is_pressed(:char('q')) { ui.quit() }
}

fn board(state: App) {
  line([run(" What the Seedlings Reveal", strong), run("  puzzle {state.game.number}", muted)])
  ui.row(height: :fixed(9), () => {
    table_panels.guess_table(state)
    table_panels.field_guide()
  })

  ui.row(height: :fixed(12), () => garden_panel.show(state))
  line([run(" {state.notice}", ink.warning)])
  ink.key_line([
    ("arrows", "move"),
    ("0-4", "guess"),
    ("a-f", "pair"),
    ("s", "sow"),
    ("Tab", "next"),
    ("q", "quit"),
  ])
}

fn table_keys(edit state: App) {
  if ui.is_pressed(:left) or ui.is_pressed(:char('h')) { state.move_cursor(-1, 0) }
  if ui.is_pressed(:right) or ui.is_pressed(:char('l')) { state.move_cursor(1, 0) }
  if ui.is_pressed(:up) or ui.is_pressed(:char('k')) { state.move_cursor(0, -1) }
  if ui.is_pressed(:down) or ui.is_pressed(:char('j')) { state.move_cursor(0, 1) }

  for copies, digit in ['0', '1', '2', '3', '4'] {
    if ui.is_pressed(:char(Char(digit))) { state.type_guess(copies) }
  }

  if ui.is_pressed(:backspace) or ui.is_pressed(:delete) or ui.is_pressed(:char(' ')) {
    state.type_guess(none)
  }
}

fn cross_keys(edit state: App) {
  for pot in Pot.all {
    if ui.is_pressed(:char(pot.letter)) or ui.is_pressed(:char(pot.letter.lower_ascii())) {
      state.name_parent(pot)
    }
  }

  if ui.is_pressed(:escape) { state.first_parent = none }
  if ui.is_pressed(:tab) { state.step_cross(1) }
  if ui.is_pressed(:tab, mods: :shift) { state.step_cross(-1) }

  // This isn't Enter, which a player may press out of habit after typing a guess.
  if ui.is_pressed(:char('s')) { state.sow() }
}
