// The boxes that open over the board, each with its own keys.
import extra/term_ui as ui
import ./app { App, Dialog }
import ./crosses { Pot }
import ./games
import ./ink
import ./page_panel
import ./portraits
import ./verdicts { Verdict }

const help_indent = 14

pub fn show(edit state: App, dialog: Dialog) {
  match dialog {
    :help => help(edit state)
    :open_request => {
      rows_left = games.garden_rows - state.game.garden.size
      unused = if rows_left > 0 {
        " You still have {rows_left.with_noun("row", "rows")} of garden."
      } else {
        ""
      }

      if confirm(
        edit state,
        "Open the request?",
        "You won't be able to sow any more.{unused} You can still change your table.",
      ) {
        state.game.open_request()
        state.dialog = :request
      }
    }
    :request => request(edit state)
    :choose => {
      if confirm(
        edit state,
        "Choose {state.cross.title()}?",
        "This ends the game. You'll be scored on this pair's true odds of the requested flower.",
      ) {
        state.game.choose(state.cross)
      }
    }
    :quit => if confirm(edit state, "Quit?", "This game isn't saved.") { ui.quit() }
    :open_page(pot) => {
      if confirm(
        edit state,
        "Read {pot.letter}'s page?",
        "You have {state.game.pages_left().with_noun("page", "pages")} left in this game. Once you've read one, you can reopen it for free.",
      ) {
        state.game.read_page(pot)
        state.dialog = :page(pot)
      }
    }
    :page(pot) => page(edit state, pot)
  }
}

table meaning(verdict: Verdict) -> Str {
  :fits       => "These counts explain the seedlings. Others may too."
  :open       => "The blanks can still be filled in so that it fits."
  :unlikely   => "It could have happened, but only by rare luck."
  :impossible => "These counts couldn't give a seedling that you grew."
}

fn help(edit state: App) {
  // The help is tall enough to cover the board's heading, so it repeats the puzzle's number.
  title = "What the Seedlings Reveal: puzzle {state.game.number}"
  ui.dialog("help", title, width: :fixed(76), gap: 1, () => {
    ui.column(() => {
      ui.text(
        "You've inherited six unlabeled dahlias, A to F. Each has 0 to 4 copies of four genes. "
          + "A plant has four slots for a gene, and a seedling gets two of each parent's, at random. "
          + "So a parent with 1 copy passes on 0 or 1, one with 2 passes 0, 1 or 2, and one with 3 passes 1 or 2."
      )
      step("1. Sow", "Press two letters, then s. There's room for {games.garden_rows} rows.")
      step("2. Guess", "Move with the arrows. Type 0 to 4. Space clears, u undoes.")
      step("3. Compare", "Tab goes through your crosses. Look for a mirror image.")
      step("4. Choose", "Press r to stop sowing and see which flower is wanted,")
      step("", "then pick its parents. You're scored on their true odds.")
      step("Notebook", "Press w for a plant's chances. You may read {games.page_limit} plants.")
    })

    ui.column(() => {
      for verdict in Verdict.all {
        label = "{ink.verdict_symbol(verdict)} {verdict.name}".pad_end(help_indent)
        ink.line([ink.run(label, ink.verdict_style(verdict)), ink.run(meaning(verdict))])
        if verdict is :open {
          step("", "Each cross is judged alone: two may need different counts.")
        }

        if verdict is :unlikely { step("", "A right guess now and then gets this label too.") }
      }

      ink.line([
        ink.run("≠".pad_end(help_indent), ink.warning),
        ink.run("The plant itself would bloom differently."),
      ])

      step("Standing", "Colors and Shapes are each best, or like 38× worse if the")
      step("", "best counts are 38 times as likely to give your garden.")
      step("", "The true counts aren't always the best ones.")
      close_keys(edit state)
    })
  })
}

fn step(name: Str, detail: Str) {
  ink.line([ink.run(name.pad_end(help_indent), ink.strong), ink.run(detail)])
}

fn request(edit state: App) {
  flower = state.game.request() else panic("this dialog follows the opening of the request")
  ui.dialog("request", "A note from next door", width: :fixed(64), () => {
    ui.row(gap: 2, () => {
      portraits.show(flower)
      ui.column(width: :fill, gap: 1, () => {
        ui.text("“Your grandmother once grew one like this. Could you raise it again?”")
        ink.line([ink.flower_label(flower)])
        ui.text("Choose the two parents that are likeliest to give it.")
        close_keys(edit state)
      })
    })
  })
}

fn page(edit state: App, pot: Pot) {
  ui.dialog("page", "Notebook: the chance of each count", width: :fixed(52), gap: 1, () => {
    page_panel.show(state.game, pot)
    if state.game.stage is :finished(_) {
      if ui.is_pressed(:up, help: "previous plant") or ui.is_pressed(:char('k')) {
        state.dialog = :page(pot.stepped(-1))
      }

      if ui.is_pressed(:down, help: "next plant") or ui.is_pressed(:char('j')) {
        state.dialog = :page(pot.stepped(1))
      }
    }

    close_keys(edit state)
  })
}

fn close_keys(edit state: App) {
  if ui.is_pressed(:enter, help: "go on") or ui.is_pressed(:escape) or ui.is_pressed(:char(' ')) {
    state.dialog = none
  }

  quit_key(edit state)
  ui.key_help()
}

pub fn quit_key(edit state: App) {
  if ui.is_pressed(:char('q')) {
    if state.has_work_to_lose() { state.dialog = :quit } else { ui.quit() }
  }
}

// Asks a question, and returns true when it's answered with y. Any answer closes it.
fn confirm(edit state: App, title: Str, detail: Str) -> Bool {
  var is_confirmed = false
  ui.dialog(title, title, gap: 1, () => {
    ui.text(detail)
    is_confirmed = ui.is_pressed(:char('y'), help: "yes")
    if is_confirmed or ui.is_pressed(:char('n'), help: "no") or ui.is_pressed(:escape) {
      state.dialog = none
    }

    ui.key_help()
  })

  is_confirmed
}
