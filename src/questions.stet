// The questions that come before a step that can't be undone, and what a yes does.
import extra/term_ui as ui
import ./app { App }
import ./crosses { Pot }

pub fn confirm_opening(edit state: App) {
  rows_left = state.game.rows_left()
  unused = if rows_left > 0 {
    " You still have {rows_left.with_noun("row", "rows")} of garden."
  } else {
    ""
  }

  detail = "You won't be able to sow any more.{unused} You can still change your table."
  if confirm(edit state, "Open the request?", detail) {
    state.game.open_request()
    state.dialog = :request
  }
}

pub fn confirm_choice(edit state: App) {
  detail = "This ends the game. You'll be scored on this pair's true odds of the requested flower."
  if confirm(edit state, "Choose {state.cross.title()}?", detail) { state.game.choose(state.cross) }
}

pub fn confirm_reading(edit state: App, pot: Pot) {
  pages = state.game.pages_left().with_noun("page", "pages")
  detail = "You have {pages} left in this game. Once you've read one, you can reopen it for free."
  if confirm(edit state, "Read {pot.letter}'s page?", detail) {
    state.game.read_page(pot)
    state.dialog = :page(pot)
  }
}

pub fn confirm_quitting(edit state: App) {
  if confirm(edit state, "Quit?", "This game isn't saved.") { ui.quit() }
}

// Asks a question, and returns true when it's answered with y. Any answer closes it.
fn confirm(edit state: App, title: Str, detail: Str) -> Bool {
  var is_confirmed = false
  ui.dialog(title, title, gap: 1, () => {
    ui.text(detail)
    is_confirmed = ui.is_pressed(:char('y'), help: "yes")
    if is_confirmed or ui.is_pressed(:char('n'), help: "no") or ui.is_pressed(:escape) {
      state.dialog = none
    }

    ui.key_help()
  })

  is_confirmed
}
