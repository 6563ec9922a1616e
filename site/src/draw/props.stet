// Cutouts of the things that stand beside the yard. Each is painted once, with its foot at the
// middle of its bottom edge.
import browser
import math { tau }
import random { Rng }
import vectors { vec2 }
import ./camera { Pixel }
import ./pen { Pen, between, line, oval, pick, polygon, sheet, spoke, stroke }

// Each cutout is a square of this many pixels.
const side = 440.0

pub const leaf_colors = ["#d9a536", "#c9822b", "#b3542a", "#9c9a38", "#e3bd52", "#8f3326"]
const shaded_leaf_colors = ["#6b5a22", "#70381f", "#565c26"]

pub fn vine(seed: Int) -> HTMLCanvasElement {
  pen = sheet(side, side)
  var rng = random.new(seed)
  line(pen, [vec2(236.0, 436.0), vec2(240.0, 60.0)], 9.0, "#8d7554")
  trunk = List.filled_by(7, i => vec2(between(edit rng, 208.0, 228.0), 430.0 - 30.0 * F64(i)))
  line(pen, trunk, 19.0, "#43301f")
  line(pen, trunk.map(knot => knot - vec2(5.0, 0.0)), 5.0, "#7a5a38")
  paint_foliage(pen, vec2(226.0, 215.0), shaded_leaf_colors, edit rng)
  if seed % 2 == 0 { paint_grapes(pen, vec2(170.0, 305.0)) }
  paint_foliage(pen, vec2(214.0, 190.0), leaf_colors[seed % 3..seed % 3 + 4], edit rng)
  pen.canvas
}

fn paint_foliage(pen: Pen, center: Pixel, colors: [Str], edit rng: Rng) {
  for _ in 0..85 {
    place = center + spoke(rng.float() * tau) * vec2(150.0, 105.0) * rng.float().sqrt()
    leaf = leaf_outline(rng.float() * tau, between(edit rng, 17.0, 27.0))
    polygon(pen, leaf.map(corner => place + corner + vec2(2.0, 3.0)), "rgb(50 25 10 / 0.35)")
    polygon(pen, leaf.map(corner => place + corner), pick(edit rng, colors))
  }
}

// Five lobes, and a notch for the stalk.
pub fn leaf_outline(angle: F64, size: F64) -> List<Pixel> {
  reaches = [1.1, 0.68, 1.0, 0.66, 0.85, 0.25, 0.85, 0.66, 1.0, 0.68]
  List.filled_by(10, i => spoke(angle + F64(i) * tau / 10.0) * (size * reaches[i]))
}

// A bunch that the pickers missed.
fn paint_grapes(pen: Pen, top: Pixel) {
  for row, count in [3, 4, 3, 2, 1] {
    for i in 0..count {
      grape = top + vec2(11.0 * (F64(i) - F64(count) / 2.0), 10.0 * F64(row))
      oval(pen, grape, 7.0, 7.0, "#3d2347")
      oval(pen, grape - vec2(2.0, 2.0), 2.5, 2.5, "#8f76a3")
    }
  }
}

// A barrel on its end, which serves as a table for the new wine.
pub fn barrel() -> HTMLCanvasElement {
  pen = sheet(side, side)
  for i, color in ["#a8743f", "#c08a4c", "#b07a42", "#9a6738", "#82552f", "#684226"] {
    out = F64(i) - 2.5
    (top, foot) =
      (vec2(220.0 + out * 22.0, 240.0), vec2(220.0 + out * 22.0, 426.0 - 2.0 * out * out))
    bow(pen, top, vec2(220.0 + out * 33.0, 330.0), foot, 28.0, color)
  }

  for (y, half) in [(265.0, 74.0), (305.0, 80.0), (380.0, 76.0)] {
    bow(pen, vec2(220.0 - half, y), vec2(220.0, y + 36.0), vec2(220.0 + half, y), 7.0, "#3c332e")
  }

  oval(pen, vec2(220.0, 234.0), 70.0, 23.0, "#6b4526")
  oval(pen, vec2(220.0, 234.0), 63.0, 19.0, "#d2a466")
  line(pen, [vec2(200.0, 228.0), vec2(200.0, 186.0)], 22.0, "#27381f")
  line(pen, [vec2(200.0, 186.0), vec2(200.0, 152.0)], 8.0, "#27381f")
  pen.fill_style = "#f3e7c9"
  pen.fill_rect(189, 198, 22, 20)
  for x in [228, 250] {
    pen.fill_style = "rgb(255 255 255 / 0.6)"
    pen.fill_rect(x, 214, 15, 24)
    pen.fill_style = "#7a1830"
    pen.fill_rect(x + 1, 223, 13, 13)
  }

  pen.canvas
}

fn bow(pen: Pen, from: Pixel, bend: Pixel, to: Pixel, width: F64, color: Str) {
  pen.begin_path()
  pen.move_to(from.x, from.y)
  pen.quadratic_curve_to(bend.x, bend.y, to.x, to.y)
  stroke(pen, width, color)
}
