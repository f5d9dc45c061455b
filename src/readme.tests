// Plays README.md's short game, so that it stays true.
import ./app { App }
import ./screens

const readme: [u8] = embed "../README.md"

// In that section's prose, all that's in backticks is a key to press.
fn keys_in(prose: Str) -> Text {
  var keys = ""
  for at, piece in prose.split('`').list() {
    if at % 2 == 1 {
      keys.add(if piece == "Enter" { "\r" } else { piece })
    }
  }

  keys
}

fn trimmed_rows(screen: Str) -> List<Str> { screen.trim_end().lines().map(row => row.trim_end()) }

test "the README's keys lead to its screens, from the help to the score" {
  text = readme.utf8() else panic("it's UTF-8")
  (_, some(rest)) = text.cut_text("## A short game") else panic("it has a short game")
  var state = App { ..App.new(1), dialog: :help }
  for step in rest.cut_text("\n## ").0.split_text("```\n") {
    (prose, some(shown)) = step.cut_text("```text\n") else continue
    screen = screens.type_keys(edit state, keys_in(prose)).text()
    expect trimmed_rows(screen) == trimmed_rows(shown)
  }

  expect state.game.outcome()?.score == 100
}
