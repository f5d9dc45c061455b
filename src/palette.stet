// The flowers' colors on each kind of terminal, for their names and symbols and for their pictures.
import colors { ColorSupport }
import extra/tui { Color }
import ./flowers { Form }

// The terminal that's being drawn on. One with 16 colors is sent the nearest that it has to any
// other, which can be the same for two flowers, so theirs are chosen by hand.
pub port Palette {
  has_only_16() -> Bool
}

pub data TerminalPalette { support: ColorSupport }

pub TerminalPalette is Palette {
  fn has_only_16(self) -> Bool { @support is :ansi16 }
}

// This is for the tests that have no terminal.
default Palette = TerminalPalette { support: :true_color }

// The parts of a flower's picture: three shades of petal, and its center.
pub type Shade = light | middle | dark | eye

// The color of a form's name and symbol. White is the terminal's own text color, so that it shows
// on a light background too.
pub fn tint(form: Form) -> Color {
  if Palette.has_only_16() { return tint_among_16(form) }
  match form {
    :white => :usual
    :yellow | :pink | :orange | :crimson => shade_among_256(form, :middle)
    :flat | :ruffled | :spiky | :pompon => :numbered(71)
  }
}

// The color of one part of a picture, or none if that part is left as a gap.
pub fn shade_color(color: Form, shade: Shade) -> Color? {
  if Palette.has_only_16() { shade_among_16(color, shade) } else { shade_among_256(color, shade) }
}

// Whether a picture may use one of its colors as a cell's background. Among 16, a petal's color can
// look different there than it does as text, so only the eye's may.
pub fn can_be_background(color: Color) -> Bool {
  not Palette.has_only_16() or color == eye_among_16
}

// Each color's light, middle and dark petals.
table petals_among_256(color: Form) -> [u8; 3] {
  :yellow  => [228, 220, 178]
  :pink    => [218, 212, 168]
  :orange  => [215, 208, 166]
  :crimson => [197, 161, 88]
  else     => [255, 252, 247]
}

const eye_among_256 = 136

fn shade_among_256(color: Form, shade: Shade) -> Color {
  :numbered(if shade is :eye { eye_among_256 } else { petals_among_256(color)[Int(shade)] })
}

// Dark yellow has to pass for orange.
table tint_among_16(form: Form) -> Color {
  :white                                 => :usual
  :yellow                                => :numbered(11)
  :pink                                  => :numbered(13)
  :orange                                => :yellow
  :crimson                               => :numbered(9)
  :flat or :ruffled or :spiky or :pompon => :green
}

// A brown eye would be orange's color.
const eye_among_16 = Color.green

// A lighter or darker shade would be another flower's color.
fn shade_among_16(color: Form, shade: Shade) -> Color? {
  match shade {
    :light | :middle => tint_among_16(color)
    :dark => none
    :eye => eye_among_16
  }
}
