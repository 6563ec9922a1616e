// The view beyond the yard, painted once like a stage's backcloth: sky, hills, a farm and a wall.
import browser
import random { Rng }
import vectors { vec2 }
import ./camera { Camera, Pixel }
import ./pen { Pen, between, fade, line, oval, pick, polygon, sheet }

const width = 3200.0
const height = 420.0
const pixels_a_meter = 220.0

// How far down the yard it stands.
pub const distance = 8.8

const zenith = "#9fb7c4"
const autumn_vines = ["#a8702a", "#8f4a26", "#7c7a30", "#b88a30"]

pub fn paint() -> HTMLCanvasElement {
  pen = sheet(width, height)
  var rng = random.new(3)
  paint_sky(pen, edit rng)
  paint_hill(pen, 195.0, 1.0, "#bfa9ad")
  paint_hill(pen, 232.0, 4.2, "#a79a8c")
  paint_farm(pen, vec2(1900.0, ridge(1930.0, 262.0, 2.4) + 10.0))
  for x in [420.0, 950.0, 985.0, 1830.0, 1865.0, 2075.0, 2400.0, 2850.0] {
    paint_cypress(pen, vec2(x, ridge(x, 262.0, 2.4) + 8.0), between(edit rng, 70.0, 115.0))
  }

  paint_hill(pen, 262.0, 2.4, "#c4a257")
  paint_vine_rows(pen, edit rng)
  paint_wall(pen, edit rng)
  pen.canvas
}

pub fn draw(pen: Pen, camera: Camera, size: Pixel, cloth: HTMLCanvasElement) {
  foot = camera.project(vec2(2.0, distance))
  zoom = camera.scale_at(distance) / pixels_a_meter
  across = max(width * zoom, size.x * 1.1)
  pen.fill_style = zenith
  pen.fill_rect(0, 0, size.x, foot.y)
  pen.draw_image(cloth, foot.x - across / 2.0, foot.y + 1.0 - height * zoom, across, height * zoom)
}

fn paint_sky(pen: Pen, edit rng: Rng) {
  pen.fill_style = fade(pen, 0.0, 220.0, [zenith, "#e4d3b8", "#fbd9a0"])
  pen.fill_rect(0, 0, width, height)
  for i in 0..24 {
    glow = 24.0 + 4.0 * F64(i)
    oval(pen, vec2(1090.0, 138.0), glow * 1.4, glow, "rgb(255 240 200 / 0.045)")
  }

  oval(pen, vec2(1090.0, 138.0), 22.0, 22.0, "#fffbe8")
  for _ in 0..36 {
    center = vec2(between(edit rng, 0.0, width), between(edit rng, 60.0, 150.0))
    oval(pen, center, between(edit rng, 60.0, 170.0), 5.0, "rgb(255 244 226 / 0.3)")
  }
}

fn ridge(x: F64, level: F64, phase: F64) -> F64 {
  level + 24.0 * (x / 260.0 + phase).sin() + 9.0 * (x / 97.0 + 3.0 * phase).sin()
}

fn paint_hill(pen: Pen, level: F64, phase: F64, color: Str) {
  skyline = List.filled_by(201, i => vec2(16.0 * F64(i), ridge(16.0 * F64(i), level, phase)))
  polygon(pen, skyline + [vec2(width, height), vec2(0.0, height)], color)
}

fn paint_vine_rows(pen: Pen, edit rng: Rng) {
  for row in 0..160 {
    x = 20.0 * F64(row)
    (top, foot) = (vec2(x, ridge(x, 262.0, 2.4) + 3.0), vec2(x + (x - 1600.0) * 0.55, 380.0))
    color = autumn_vines[row / 11 % autumn_vines.size]
    for plant in 0..40 {
      share = F64(plant) / 40.0
      size = (2.0 + 4.5 * share) * between(edit rng, 0.7, 1.2)
      oval(pen, top.mix(foot, share), size, size * 0.6, color)
    }
  }
}

fn paint_cypress(pen: Pen, foot: Pixel, tall: F64) {
  oval(pen, foot - vec2(0.0, tall * 0.45), tall * 0.11, tall * 0.55, "#44502f")
  oval(pen, foot - vec2(tall * 0.04, tall * 0.47), tall * 0.05, tall * 0.45, "#65703c")
}

fn paint_farm(pen: Pen, foot: Pixel) {
  paint_house(pen, foot + vec2(88.0, 0.0), 62.0, 34.0)
  paint_house(pen, foot, 92.0, 56.0)
}

fn paint_house(pen: Pen, foot: Pixel, wide: F64, tall: F64) {
  eave = foot - vec2(0.0, tall)
  pen.fill_style = "#f0d7a8"
  pen.fill_rect(eave.x, eave.y, wide, tall + 40.0)
  roof = [vec2(-6.0, 2.0), vec2(12.0, -17.0), vec2(wide - 12.0, -17.0), vec2(wide + 6.0, 2.0)]
  polygon(pen, roof.map(corner => eave + corner), "#b35c38")
  pen.fill_style = "#64808c"
  for share in [0.16, 0.45, 0.74] { pen.fill_rect(eave.x + wide * share, eave.y + 11.0, 9, 14) }
}

fn paint_wall(pen: Pen, edit rng: Rng) {
  pen.fill_style = "#6b5a47"
  pen.fill_rect(0, 356, width, height)
  for course in 0..4 {
    y = 360.0 + 17.0 * F64(course)
    var x = 0.0
    while x < width {
      length = between(edit rng, 8.0, 36.0)
      ends = [vec2(x, y), vec2(x + length, y + between(edit rng, -1.5, 1.5))]
      line(pen, ends, 15.5, pick(edit rng, ["#b7a385", "#a89377", "#c4b193", "#9c8a72"]))
      x += length + 16.0
    }
  }
}
