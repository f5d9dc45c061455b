// The boxes that open over the board, each with its own keys.
import extra/term_ui as ui
import ./app { App, Dialog }
import ./games
import ./ink
import ./portraits

pub fn show(edit state: App, dialog: Dialog) {
  match dialog {
    :open_request => {
      rows_left = games.garden_rows - state.game.garden.size
      unused = if rows_left > 0 {
        " You still have {rows_left.with_noun("row", "rows")} of garden."
      } else {
        ""
      }

      if confirm(
        edit state,
        "Open the request?",
        "You won't be able to sow any more.{unused} You can still change your table.",
      ) {
        state.game.open_request()
        state.dialog = :request
      }
    }
    :request => request(edit state)
    :choose => {
      if confirm(
        edit state,
        "Choose {state.cross.title()}?",
        "This ends the game. You'll be scored on this pair's true odds of the requested flower.",
      ) {
        state.game.choose(state.cross)
      }
    }
    :quit => if confirm(edit state, "Quit?", "This game isn't saved.") { ui.quit() }
  }
}

fn request(edit state: App) {
  flower = state.game.request() else panic("this dialog follows the opening of the request")
  ui.dialog("request", "A note from next door", width: :fixed(64), () => {
    ui.row(gap: 2, () => {
      portraits.show(flower)
      ui.column(width: :fill, gap: 1, () => {
        ui.text("“Your grandmother once grew one like this. Could you raise it again?”")
        ink.line([ink.flower_label(flower)])
        ui.text("Choose the two parents that are likeliest to give it.")
        close_keys(edit state)
      })
    })
  })
}

fn close_keys(edit state: App) {
  if ui.is_pressed(:enter, help: "go on") or ui.is_pressed(:escape) or ui.is_pressed(:char(' ')) {
    state.dialog = none
  }

  ui.key_help()
}

// Asks a question, and returns true when it's answered with y. Any answer closes it.
fn confirm(edit state: App, title: Str, detail: Str) -> Bool {
  var is_confirmed = false
  ui.dialog(title, title, gap: 1, () => {
    ui.text(detail)
    is_confirmed = ui.is_pressed(:char('y'), help: "yes")
    if is_confirmed or ui.is_pressed(:char('n'), help: "no") or ui.is_pressed(:escape) {
      state.dialog = none
    }

    ui.key_help()
  })

  is_confirmed
}
