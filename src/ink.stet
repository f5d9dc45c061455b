// The styles and small pieces of text that the panels share. Whatever color says is also said by a
// word or a symbol, except in the garden, whose colors are counted in the panel beside it.
import extra/term_ui as ui
import extra/tui { Run, Style }
import ./flowers { Flower, Form }
import ./palette { tint }
import ./verdicts { Verdict }

pub const muted = Style { dim: true }
pub const strong = Style { bold: true }
pub const warning = Style { color: :yellow, bold: true }

pub fn run(text: Str, style: Style = Style {}) -> Run { Run { text, style } }

// Draws one row of the screen.
pub fn line(take runs: List<Run>) { ui.styled_text(runs, wraps: false) }

pub fn centered(text: Str, width: Size) -> Text {
  text.pad_start((width + text.char_count()) / 2).pad_end(width)
}

table symbol(form: Form) -> Str {
  :white or :yellow or :pink or :orange or :crimson => "■"
  :flat    => "✿"
  :ruffled => "❉"
  :spiky   => "✶"
  :pompon  => "●"
}

pub fn form_label(form: Form, width: Size) -> Run {
  run("{symbol(form)} {form.name}".pad_end(width), Style { color: tint(form) })
}

pub fn flower_symbol(flower: Flower) -> Run {
  run(symbol(flower.shape), Style { color: tint(flower.color) })
}

pub fn flower_name(flower: Flower) -> Text { "{flower.color.name} {flower.shape.name}" }

pub fn flower_label(flower: Flower, width: Size = 0) -> Run {
  run("{symbol(flower.shape)} {flower_name(flower)}".pad_end(width), Style {
    color: tint(flower.color),
  })
}

pub table verdict_symbol(verdict: Verdict) -> Str {
  :fits       => "✓"
  :open       => "…"
  :unlikely   => "?"
  :impossible => "✗"
}

pub table verdict_style(verdict: Verdict) -> Style {
  :fits       => Style { color: :green }
  :open       => Style { dim: true }
  :unlikely   => Style { color: :yellow, bold: true }
  :impossible => Style { color: :red, bold: true }
}

// Draws a row that lists keys and what they do. The longest only has room for single spaces.
pub fn key_line(keys: [(Str, Str)]) {
  line(keys.flat_map(((key, action)) => [run(" {key} ", strong), run(action, muted)]))
}
