// Everything round the yard: the grass, the rows of vines, and the boards that keep the balls in.
import browser
import random { Rng }
import vectors { vec2 }
import ../rules/yard { Point }
import ./backdrop
import ./camera { Camera, Pixel }
import ./pen { Pen, between, fade, line, oval, pick, polygon }
import ./props

const board_height = 0.13
const board_thickness = 0.07

// A cutout is drawn this many meters wide.
const prop_size = 1.35

type Prop { cutout: HTMLCanvasElement, place: Point }
type Tuft { place: Point, color: Text }
type FallenLeaf { outline: List<Point>, color: Text }

pub type Vineyard {
  cloth: HTMLCanvasElement,
  // From the farthest to the nearest.
  standing: List<Prop>,
  tufts: List<Tuft>,
  leaves: List<FallenLeaf>,
}

pub fn Vineyard.new() -> Vineyard {
  var rng = random.new(5), tufts = List<Tuft>(), leaves = List<FallenLeaf>()
  for _ in 0..420 {
    tufts.push(Tuft { place: on_grass(edit rng), color: pick(edit rng, ["#a3a353", "#566228"]) })
  }

  for _ in 0..200 {
    place = on_grass(edit rng)
    outline = props.leaf_outline(6.0 * rng.float(), 0.065).map(corner => place + corner)
    leaves.push(FallenLeaf { outline, color: pick(edit rng, props.leaf_colors) })
  }

  Vineyard { cloth: backdrop.paint(), standing: plant(edit rng), tufts, leaves }
}

fn on_grass(edit rng: Rng) -> Point {
  out = 2.15 + 4.5 * rng.float() * rng.float()
  vec2(if rng.chance(0.5) { 2.0 + out } else { 2.0 - out }, between(edit rng, 0.0, 8.7))
}

fn plant(edit rng: Rng) -> List<Prop> {
  vines = List.filled_by(5, props.vine)
  var standing: List<Prop> = [Prop { cutout: props.barrel(), place: vec2(4.42, 7.3) }]
  for x in [-5.6, -4.1, -2.6, -1.1, 5.25, 6.75, 8.25, 9.75] {
    for i in 0..8 {
      place = vec2(x + between(edit rng, -0.07, 0.07), 8.2 - 1.05 * F64(i))
      standing.push(Prop { cutout: vines[rng.below(vines.size)], place })
    }
  }

  standing.sorted_by(prop => -prop.place.y)
}

// What goes behind the yard's earth.
pub fn Vineyard.draw_land(self, pen: Pen, camera: Camera, size: Pixel) {
  pen.fill_style = fade(pen, 0.0, size.y, ["#a09a4c", "#838539", "#5f6b2c"])
  pen.fill_rect(0, 0, size.x, size.y)
  backdrop.draw(pen, camera, size, @cloth)
  for leaf in @leaves {
    if not is_in_view(camera, size, leaf.outline[0]) { continue }
    polygon(pen, leaf.outline.map(corner => camera.project(corner)), leaf.color)
  }

  for tuft in @tufts {
    if is_in_view(camera, size, tuft.place) { draw_tuft(pen, camera, tuft) }
  }
}

fn is_in_view(camera: Camera, size: Pixel, place: Point) -> Bool {
  pixel = camera.project(place)
  -50.0 < pixel.x < size.x + 50.0 and -50.0 < pixel.y < size.y + 50.0
}

fn draw_tuft(pen: Pen, camera: Camera, tuft: Tuft) {
  (root, scale) = (camera.project(tuft.place), camera.scale_at(tuft.place.y))
  tips = [vec2(-0.03, -0.05), vec2(0.0, -0.075), vec2(0.035, -0.045)]
  line(pen, tips.flat_map(tip => [root, root + tip * scale]), 0.008 * scale, tuft.color)
}

// What goes over its edges.
pub fn Vineyard.draw_borders(self, pen: Pen, camera: Camera) {
  for prop in @standing {
    scale = camera.scale_at(prop.place.y)
    shadow = camera.project(prop.place + vec2(0.36, -0.06))
    oval(pen, shadow, 0.58 * scale, 0.1 * scale, "rgb(35 35 20 / 0.27)", tilt: 0.14)
  }

  draw_boards(pen, camera)
  for prop in @standing {
    (foot, size) = (camera.project(prop.place), prop_size * camera.scale_at(prop.place.y))
    pen.draw_image(prop.cutout, foot.x - size / 2.0, foot.y - size * 0.97, size, size)
  }
}

fn draw_boards(pen: Pen, camera: Camera) {
  (near_left, far_left) = (vec2(0.0, 0.0), vec2(0.0, yard.length))
  (near_right, far_right) = (vec2(yard.width, 0.0), vec2(yard.width, yard.length))
  shadow = [
    near_left,
    far_left,
    far_right,
    far_right - vec2(0.0, 0.08),
    far_left + vec2(0.2, -0.08),
    near_left + vec2(0.2, 0.0),
  ]
  polygon(pen, shadow.map(corner => camera.project(corner)), "rgb(45 25 25 / 0.3)")
  draw_board(pen, camera, far_left, far_right, "#6f4d2e")
  draw_board(pen, camera, near_left, far_left, "#513720")
  draw_board(pen, camera, near_right, far_right, "#b98a52")
  draw_board(pen, camera, near_left, near_right, "#6f4d2e")
}

fn draw_board(pen: Pen, camera: Camera, from: Point, to: Point, face: Str) {
  top = [camera.project(from, height: board_height), camera.project(to, height: board_height)]
  polygon(pen, top + [camera.project(to), camera.project(from)], face)
  outward = (from.mix(to, 0.5) - vec2(2.0, 4.0)).normalize_or_zero() * board_thickness
  overhang = (to - from).normalize_or_zero() * board_thickness
  edge = [from, to, to + outward + overhang, from + outward - overhang]
  polygon(pen, edge.map(corner => camera.project(corner, height: board_height)), "#d0a96f")
}
