// Lights the ground as seen from straight above, with one pixel to each cell.
import vectors { Vec3, vec2, vec3 }
import ../rules/ground { Ground, Patch, cell_size, columns }
import ../rules/yard { Point }
import ./soil { Soil }

// `toward` is a unit vector to the sun, which is `rise` meters up for each meter along. The colors
// are those of earth in the shade, and of what sunlight adds to that.
pub data Light { toward: Point, rise: F64, shade: Vec3<F64>, sun: Vec3<F64> }

pub const afternoon = Light {
  toward: vec2(-0.94, 0.34),
  rise: 0.36,
  shade: vec3(84.0, 64.0, 54.0),
  sun: vec3(82.0, 64.0, 38.0),
}

// How many cells toward the sun to look for something that casts a shadow.
const shadow_probes = [2, 4, 6, 9, 12, 16, 20]
pub const shadow_reach = 21

// The visible heights of a patch, crumbs and all, with a margin of `shadow_reach` all round.
type Surface { heights: List<F64>, width: Int }

fn Surface.new(earth: Ground, soil: Soil, patch: Patch) -> Surface {
  width = patch.width() + 2 * shadow_reach
  heights = List.filled_by(width * (patch.height() + 2 * shadow_reach), i => {
    column = (patch.left - shadow_reach + i % width).clamp(0, columns - 1)
    row = (patch.top - shadow_reach + i / width).clamp(0, ground.rows - 1)
    cell = row * columns + column
    loose = 1.0 - 0.8 * earth.firmness(cell)
    earth.height(cell) + (earth.lip(cell) + soil.crumbs[cell]) * loose
  })

  Surface { heights, width }
}

// How squarely the sun strikes, where level ground gets 1.
fn Surface.facing(self, at: Int, light: Light) -> F64 {
  across = @heights[at + 1] - @heights[at - 1]
  along = @heights[at + @width] - @heights[at - @width]
  uphill = (across * light.toward.x + along * light.toward.y) / (2.0 * cell_size)
  direct = max(1.0 - uphill / light.rise, 0.0)

  // This levels off, so that a wall that faces the sun doesn't burn out to white.
  3.0 * direct / (2.0 + direct)
}

// A step through a Surface toward the sun, and how far a sunbeam falls over that step.
type Probe { offset: Int, fall: F64 }

fn Surface.probes(self, light: Light) -> List<Probe> {
  shadow_probes.map(cells => {
    step = (light.toward * F64(cells)).map(F64.round)
    offset = step.y.to_int_clamped() * @width + step.x.to_int_clamped()
    Probe { offset, fall: step.length() * cell_size * light.rise }
  })
}

// 1 in the open, fading to 0 once something stands 2 mm into the sunbeam.
fn Surface.openness(self, at: Int, probes: [Probe]) -> F64 {
  var highest = @heights[at]
  for probe in probes {
    beam = @heights[at + probe.offset] - probe.fall
    if beam > highest { highest = beam }
  }

  max(1.0 - (highest - @heights[at]) / 0.002, 0.0)
}

// The patch's red, green, blue and opacity, a row at a time.
pub fn pixels(earth: Ground, soil: Soil, patch: Patch, light: Light) -> List<u8> {
  surface = Surface(earth, soil, patch)
  probes = surface.probes(light)
  var bytes = List.filled(patch.width() * patch.height() * 4, u8(255))
  for row in 0..patch.height() {
    for column in 0..patch.width() {
      at = (row + shadow_reach) * surface.width + column + shadow_reach
      sunlight = surface.facing(at, light) * surface.openness(at, probes)
      tone = dryness(earth, soil, (patch.top + row) * columns + patch.left + column)
      out = (row * patch.width() + column) * 4
      bytes[out] = to_byte((light.shade.x + light.sun.x * sunlight) * tone)
      bytes[out + 1] = to_byte((light.shade.y + light.sun.y * sunlight) * tone)
      bytes[out + 2] = to_byte((light.shade.z + light.sun.z * sunlight) * tone)
    }
  }

  bytes
}

// Hollows and dents are damp and dark, which shows the player which way the ground leans.
fn dryness(earth: Ground, soil: Soil, cell: Int) -> F64 {
  soil.paleness[cell] + 7.0 * earth.swell(cell) - 0.17 * earth.firmness(cell)
}

fn to_byte(level: F64) -> u8 { u8(level.to_int_clamped(0, 255)) }
