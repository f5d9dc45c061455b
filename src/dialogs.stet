// The boxes that open over the board, each with its own keys.
import extra/term_ui as ui
import ./app { App, Dialog }
import ./crosses { Pot }
import ./games
import ./help_panel
import ./ink
import ./page_panel
import ./portraits

pub fn show(edit state: App, dialog: Dialog) {
  match dialog {
    :help => help(edit state)
    :open_request => {
      rows_left = games.garden_rows - state.game.garden.size
      unused = if rows_left > 0 {
        " You still have {rows_left.with_noun("row", "rows")} of garden."
      } else {
        ""
      }

      if confirm(
        edit state,
        "Open the request?",
        "You won't be able to sow any more.{unused} You can still change your table.",
      ) {
        state.game.open_request()
        state.dialog = :request
      }
    }
    :request => request(edit state)
    :choose => {
      if confirm(
        edit state,
        "Choose {state.cross.title()}?",
        "This ends the game. You'll be scored on this pair's true odds of the requested flower.",
      ) {
        state.game.choose(state.cross)
      }
    }
    :quit => if confirm(edit state, "Quit?", "This game isn't saved.") { ui.quit() }
    :open_page(pot) => {
      if confirm(
        edit state,
        "Read {pot.letter}'s page?",
        "You have {state.game.pages_left().with_noun("page", "pages")} left in this game. Once you've read one, you can reopen it for free.",
      ) {
        state.game.read_page(pot)
        state.dialog = :page(pot)
      }
    }
    :page(pot) => page(edit state, pot)
  }
}

fn help(edit state: App) {
  // The help is tall enough to cover the board's heading, so it repeats the puzzle's number.
  title = "What the Seedlings Reveal: puzzle {state.game.number}"
  ui.dialog("help", title, width: :fixed(76), () => {
    help_panel.show()
    close_keys(edit state)
  })
}

fn request(edit state: App) {
  flower = state.game.request() else panic("this dialog follows the opening of the request")
  ui.dialog("request", "A note from next door", width: :fixed(64), () => {
    ui.row(gap: 2, () => {
      portraits.show(flower)
      ui.column(width: :fill, gap: 1, () => {
        ui.text("“Your grandmother once grew one like this. Could you raise it again?”")
        ink.line([ink.flower_label(flower)])
        ui.text("Choose the two parents that are likeliest to give it.")
        close_keys(edit state)
      })
    })
  })
}

fn page(edit state: App, pot: Pot) {
  ui.dialog("page", "Notebook: the chance of each count", width: :fixed(52), gap: 1, () => {
    page_panel.show(state.game, pot)
    if state.game.stage is :finished(_) {
      if ui.is_pressed(:up, help: "previous plant") or ui.is_pressed(:char('k')) {
        state.dialog = :page(pot.stepped(-1))
      }

      if ui.is_pressed(:down, help: "next plant") or ui.is_pressed(:char('j')) {
        state.dialog = :page(pot.stepped(1))
      }
    }

    close_keys(edit state)
  })
}

fn close_keys(edit state: App) {
  if ui.is_pressed(:enter, help: "go on") or ui.is_pressed(:escape) or ui.is_pressed(:char(' ')) {
    state.dialog = none
  }

  quit_key(edit state)
  ui.key_help()
}

pub fn quit_key(edit state: App) {
  if ui.is_pressed(:char('q')) {
    if state.has_work_to_lose() { state.dialog = :quit } else { ui.quit() }
  }
}

// Asks a question, and returns true when it's answered with y. Any answer closes it.
fn confirm(edit state: App, title: Str, detail: Str) -> Bool {
  var is_confirmed = false
  ui.dialog(title, title, gap: 1, () => {
    ui.text(detail)
    is_confirmed = ui.is_pressed(:char('y'), help: "yes")
    if is_confirmed or ui.is_pressed(:char('n'), help: "no") or ui.is_pressed(:escape) {
      state.dialog = none
    }

    ui.key_help()
  })

  is_confirmed
}
