// The look of the earth: its crumbs and its blotches. A ball feels none of this.
import random
import ../rules/ground { cell_count, columns }

const lattice_size = 181

// For each cell, the height of its crumbs in meters, and how pale it is, at around 1.
pub data Soil { crumbs: List<F64>, paleness: List<F64> }

pub fn Soil.new() -> Soil {
  var rng = random.new(1), lattice = List<F64>()
  for _ in 0..lattice_size * lattice_size { lattice.push(rng.float() - 0.5) }

  Soil {
    crumbs: List.filled_by(cell_count, cell => {
      0.0011 * noise(lattice, cell, 1.7) + 0.0014 * noise(lattice, cell, 7.3)
    }),
    paleness: List.filled_by(cell_count, cell => {
      1.0 + 0.14 * noise(lattice, cell, 1.0) + 0.07 * noise(lattice, cell, 31.0)
    }),
  }
}

// Bumps from -0.5 to 0.5, about `size` cells apart. The lattice is turned to hide its rows.
fn noise(lattice: [F64], cell: Int, size: F64) -> F64 {
  column = F64(cell % columns)
  row = F64(cell / columns)
  x = (0.8 * column + 0.6 * row) / size
  y = (0.8 * row + 0.6 * (F64(columns) - column)) / size
  corner = y.to_int_clamped(0, 9999) * lattice_size + x.to_int_clamped(0, 9999)
  near = along_row(lattice, corner, x - x.floor())
  far = along_row(lattice, corner + lattice_size, x - x.floor())
  near + (far - near) * (y - y.floor())
}

fn along_row(lattice: [F64], corner: Int, share: F64) -> F64 {
  left = lattice[corner % lattice.size]
  left + (lattice[(corner + 1) % lattice.size] - left) * share
}
