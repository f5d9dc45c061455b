test "every flower has a picture of its own" {
  var pictures = List<List<List<Run>>>()
  with palette.Palette = palette.TerminalPalette { support: each(:ansi16, :ansi256) } {
    for color in flowers.Trait.color.forms() {
      for shape in flowers.Trait.shape.forms() {
        pictures.push_unique(rows(Flower { color, shape }))
      }
    }
  }

  expect pictures.size == 20
}

test "a picture's petals have the color of the flower's name" {
  // White is left out, since its name is drawn in the terminal's own text color.
  color = each(Form.yellow, :pink, :orange, :crimson)
  picture = rows(Flower { color, shape: each(flowers.Trait.shape.forms()) })
  expect picture.any(row => row.any(run => run.style.color == palette.tint(color)))
}

// The board's tests only meet a few of the twenty flowers.
test "with 16 colors, a picture has the color of the flower's name, and no other flower's" {
  (color, shape) = (each(flowers.Trait.color.forms()), each(flowers.Trait.shape.forms()))
  with palette.Palette = palette.TerminalPalette { support: :ansi16 } {
    drawn = rows(Flower { color, shape }).flat_map(row => row).filter(run => run.text != " ")
    expect drawn.all(run => run.style.background is :usual | :green)
    for other in flowers.Trait.color.forms() {
      expect drawn.any(run => run.style.color == palette.tint(other)) == (other == color)
    }
  }
}
