// A large picture of a flower. Each cell holds two square pixels, one above the other.
import math { tau }
import extra/term_ui as ui
import extra/tui { Color, Run, Style }
import ./flowers { Flower, Form }
import ./ink
import ./palette { Shade }

// The picture's width and height in pixels. It's odd, so that one pixel is the center.
const size = 19

pub fn show(flower: Flower) {
  ui.column(width: :fixed(size), () => for row in rows(flower) { ink.line(row) })
}

fn rows(flower: Flower) -> List<List<Run>> {
  List.filled_by(size.ceil_div(2), row => {
    List.filled_by(size, x => cell(pixel(flower, x, 2 * row), pixel(flower, x, 2 * row + 1)))
  })
}

fn cell(top: Color?, bottom: Color?) -> Run {
  match (top, bottom) {
    (some(color), some(background)) if color == background => ink.run("█", Style { color })
    (some(color), some(background)) if palette.can_be_background(background) =>
      ink.run("▀", Style { color, background })
    (some(background), some(color)) => ink.run("▄", Style { color, background })
    (some(color), none) => ink.run("▀", Style { color })
    (none, some(color)) => ink.run("▄", Style { color })
    (none, none) => ink.run(" ")
  }
}

fn pixel(flower: Flower, x: Int, y: Int) -> Color? {
  (across, down) = (F64(x - size / 2), F64(y - size / 2))
  radius = (across * across + down * down).sqrt() / (F64(size) / 2.0)
  shade = try shade_at(flower.shape, radius, down.atan2(across) / tau)
  palette.shade_color(flower.color, shade)
}

// This is 1 along the middle of each of `count` petals, and 0 between two.
fn petal(turn: F64, count: F64) -> F64 { (turn * count * tau / 2.0).cos().abs() }

// `radius` is 1 at the picture's edge, and `turn` is the angle as a share of a full turn.
fn shade_at(shape: Form, radius: F64, turn: F64) -> Shade? {
  if radius > 1.0 { return none }
  match shape {
    :ruffled => ruffled(radius, turn)
    :spiky => spiky(radius, turn)
    :pompon => pompon(radius, turn)
    else => flat(radius, turn)
  }
}

fn flat(radius: F64, turn: F64) -> Shade? {
  along = petal(turn + 0.25, 6.0)
  if radius < 0.24 { return :eye }
  if radius > 0.55 + 0.45 * along.sqrt() { return none }
  if along < 0.3 or radius < 0.34 { :dark } else if radius > 0.7 { :light } else { :middle }
}

fn ruffled(radius: F64, turn: F64) -> Shade? {
  inner_edge = 0.35 + 0.2 * petal(turn + 0.25, 5.0)
  if radius < 0.16 { return :eye }
  if radius > 0.78 + 0.2 * petal(turn, 12.0) { return none }
  if radius < inner_edge { :light } else if radius < inner_edge + 0.13 { :dark } else { :middle }
}

fn spiky(radius: F64, turn: F64) -> Shade? {
  along = petal(turn, 8.0)
  if radius < 0.12 { return :eye }
  if radius < 0.3 { return :dark }
  if radius < 0.35 + 0.65 * along.powi(4) { return :light }
  if radius < 0.45 + 0.4 * (1.0 - along) { :middle } else { none }
}

fn pompon(radius: F64, turn: F64) -> Shade? {
  // Three scalloped rings of petals, each in the shadow of the one inside it.
  reach = radius + 0.08 * (1.0 - petal(turn, 12.0))
  if reach > 0.93 { return none }
  depth = reach * 3.2 - (reach * 3.2).floor()
  if depth < 0.33 { :dark } else if depth < 0.6 { :middle } else { :light }
}
