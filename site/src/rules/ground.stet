// The damp earth of the yard, as a grid of heights. It can be pressed down, and never raked.
import math { tau }
import random
import vectors { vec2 }
import ./yard { Point }

pub const cell_size = 0.008
pub const columns = 500
pub const rows = 1000
pub const cell_count = columns * rows

// Depths are whole micrometers, so that the claims about them are exact.
const micrometer = 0.000001

// Earth that's been pressed this far is as hard as it gets.
const packed_depth = 0.007

// How far a dent's lip reaches, as a multiple of its radius.
const lip_reach = 1.4

// One press of a ball. The earth gives less as it nears the depth `limit`, and no more beyond it.
pub data Dent { center: Point, radius: F64, depth: F64, limit: F64 }

// The cells from `left` and `top`, up to but not including `right` and `bottom`.
pub data Patch { left: Int, top: Int, right: Int, bottom: Int }

pub const whole_yard = Patch { left: 0, top: 0, right: columns, bottom: rows }

pub fn Patch.width(self) -> Int { @right - @left }
pub fn Patch.height(self) -> Int { @bottom - @top }

pub fn Patch.widened(self, cells: Int) -> Patch {
  Patch {
    left: max(@left - cells, 0),
    top: max(@top - cells, 0),
    right: min(@right + cells, columns),
    bottom: min(@bottom + cells, rows),
  }
}

pub fn Patch.joined(self, other: Patch) -> Patch {
  Patch {
    left: min(@left, other.left),
    top: min(@top, other.top),
    right: max(@right, other.right),
    bottom: max(@bottom, other.bottom),
  }
}

pub fn Dent.patch(self) -> Patch {
  reach = @radius * lip_reach + cell_size
  Patch {
    left: ((@center.x - reach) / cell_size).to_int_clamped(0, columns),
    top: ((@center.y - reach) / cell_size).to_int_clamped(0, rows),
    right: ((@center.x + reach) / cell_size).to_int_clamped(0, columns),
    bottom: ((@center.y + reach) / cell_size).to_int_clamped(0, rows),
  }
}

// What a ball feels under it. `slope` points uphill, and `firmness` goes from 0 to 1.
pub data Footing { slope: Point = vec2(0.0, 0.0), firmness: F64 = 0.0 }

pub type Ground {
  // The gentle swells that the yard starts with, in meters.
  swells: List<F64>,
  pub readonly depths: List<u16>,
  // The crumbs that are squeezed up beside a dent. They catch the light, but can't turn a ball.
  lips: List<u16>,
}
  claim @swells.size == cell_count and @depths.size == cell_count and @lips.size == cell_count
  claim every method { @keeps_dents_of(old self) }

// This is the same yard, with the same swells. Every dent of the earlier ground is still here, at
// least as deep and with its lip at least as high.
pub spec fn Ground.keeps_dents_of(self, earlier: Ground) -> Bool {
  identical(@swells, earlier.swells)
    and every cell in 0..cell_count { @depths[cell] >= earlier.depths[cell] }
    and every cell in 0..cell_count { @lips[cell] >= earlier.lips[cell] }
}

pub fn Ground.level() -> Ground {
  Ground {
    swells: List.filled(cell_count, 0.0),
    depths: List.filled(cell_count, u16(0)),
    lips: List.filled(cell_count, u16(0)),
  }
}

// An unmarked yard, whose swells depend on the seed.
pub fn Ground.new(seed: Int) -> Ground {
  var rng = random.new(seed), ground = Ground.level()
  for wavelength in [5.0, 3.1, 1.9] {
    across = wave(columns, wavelength * 0.8, rng.float())
    along = wave(rows, wavelength * 1.3, rng.float())
    for cell in 0..cell_count {
      ground.swells[cell] += 0.0028 * wavelength * across[cell % columns] * along[cell / columns]
    }
  }

  ground
}

fn wave(cells: Size, wavelength: F64, phase: F64) -> List<F64> {
  List.filled_by(cells, i => ((F64(i) * cell_size / wavelength + phase) * tau).sin())
}

// These four are in meters.
pub fn Ground.swell(self, cell: Int) -> F64 { @swells[cell] }
pub fn Ground.depth(self, cell: Int) -> F64 { F64(@depths[cell]) * micrometer }
pub fn Ground.lip(self, cell: Int) -> F64 { F64(@lips[cell]) * micrometer }
pub fn Ground.height(self, cell: Int) -> F64 { @swell(cell) - @depth(cell) }

pub fn Ground.firmness(self, cell: Int) -> F64 { min(@depth(cell) / packed_depth, 1.0) }

// The nearest cell that has a neighbor on every side.
pub fn cell_at(point: Point) -> Int {
  column = (point.x / cell_size).to_int_clamped(1, columns - 2)
  row = (point.y / cell_size).to_int_clamped(1, rows - 2)
  row * columns + column
}

pub fn Ground.footing(self, point: Point) -> Footing {
  cell = cell_at(point)
  rise =
    vec2(@height(cell + 1) - @height(cell - 1), @height(cell + columns) - @height(cell - columns))
  Footing { slope: rise / (2.0 * cell_size), firmness: @firmness(cell) }
}

// What a ball feels only changes where the earth has been pressed deeper, under it or beside it.
pub proof fn only_dents_change_the_footing(earlier: Ground, later: Ground, point: Point) {
  require later.keeps_dents_of(earlier)
  require every step in [0, -1, 1, -columns, columns] {
    later.depths[cell_at(point) + step] == earlier.depths[cell_at(point) + step]
  }

  claim identical(later.footing(point), earlier.footing(point))
}

pub fn Ground.press(edit self, dent: Dent) {
  claim never panics

  patch = dent.patch()
  for row in patch.top..patch.bottom {
    for column in patch.left..patch.right {
      cell = row * columns + column
      middle = vec2(F64(column) + 0.5, F64(row) + 0.5) * cell_size
      out = (middle - dent.center).length() / dent.radius
      if out < 1.0 {
        @depths[cell] = grown(@depths[cell], dent.depth * (1.0 - out * out), dent.limit)
      }

      on_lip = hump((out - 1.1) / (lip_reach - 1.1))
      @lips[cell] = grown(@lips[cell], 0.2 * dent.depth * on_lip, 0.15 * dent.limit)
    }
  }
}

// A claim can't call `press` itself, since that edits the ground.
fn Ground.with_dent(self, dent: Dent) -> Ground {
  var pressed = copy self
  pressed.press(dent)
  pressed
}

// This ground, once each of the dents has been pressed into it in turn.
pub spec fn Ground.with_dents(self, dents: [Dent]) -> Ground {
  last = dents.last() else return self
  @with_dents(dents[..dents.size - 1]).with_dent(last)
}

pub fn Ground.press_all(edit self, dents: [Dent]) {
  claim identical(self, (old self).with_dents(dents))

  for dent in dents { @press(dent) }
}

// Adds a share of `meters` to an amount, which shrinks to nothing as the amount nears `limit`.
fn grown(micrometers: u16, meters: F64, limit: F64) -> u16 {
  claim result >= micrometers

  share = 1.0 - F64(micrometers) * micrometer / limit
  room = Int(u16.max_value() - micrometers)
  micrometers + u16((meters * share / micrometer).to_int_clamped(0, room))
}

// A smooth bump that's 1 at 0, and 0 from 1 outward.
fn hump(x: F64) -> F64 {
  inside = max(1.0 - x * x, 0.0)
  inside * inside
}
