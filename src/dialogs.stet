// The boxes that open over the board, each with its own keys.
import extra/term_ui as ui
import ./app { App, Dialog }
import ./crosses { Pot }
import ./help_panel
import ./ink
import ./page_panel
import ./portraits
import ./questions

pub fn show(edit state: App, dialog: Dialog) {
  match dialog {
    :help => help(edit state)
    :open_request => questions.confirm_opening(edit state)
    :request => request(edit state)
    :choose => questions.confirm_choice(edit state)
    :quit => questions.confirm_quitting(edit state)
    :open_page(pot) => questions.confirm_reading(edit state, pot)
    :page(pot) => page(edit state, pot)
  }
}

fn help(edit state: App) {
  // The help is tall enough to cover the board's heading, so it repeats the puzzle's number.
  title = "What the Seedlings Reveal: puzzle {state.game.number}"
  ui.dialog("help", title, width: :fixed(76), () => {
    help_panel.show()
    close_keys(edit state)
  })
}

fn request(edit state: App) {
  flower = state.game.request() else panic("this dialog follows the opening of the request")
  ui.dialog("request", "A note from next door", width: :fixed(64), () => {
    ui.row(gap: 2, () => {
      portraits.show(flower)
      ui.column(width: :fill, gap: 1, () => {
        ui.text("“Your grandmother once grew one like this. Could you raise it again?”")
        ink.line([ink.flower_label(flower)])
        ui.text("Choose the two parents that are likeliest to give it.")
        close_keys(edit state)
      })
    })
  })
}

fn page(edit state: App, pot: Pot) {
  ui.dialog("page", "Notebook: the chance of each count", width: :fixed(52), gap: 1, () => {
    page_panel.show(state.game, pot)
    if state.game.stage is :finished(_) {
      if ui.is_pressed(:up, help: "previous plant") or ui.is_pressed(:char('k')) {
        state.dialog = :page(pot.stepped(-1))
      }

      if ui.is_pressed(:down, help: "next plant") or ui.is_pressed(:char('j')) {
        state.dialog = :page(pot.stepped(1))
      }
    }

    close_keys(edit state)
  })
}

fn close_keys(edit state: App) {
  if ui.is_pressed(:enter, help: "go on") or ui.is_pressed(:escape) or ui.is_pressed(:char(' ')) {
    state.dialog = none
  }

  quit_key(edit state)
  ui.key_help()
}

pub fn quit_key(edit state: App) {
  if ui.is_pressed(:char('q')) {
    if state.has_work_to_lose() { state.dialog = :quit } else { ui.quit() }
  }
}
