// Estimates which way the ground faces, from the pixels around a point.

import ./geometry { Point }
import ./mask { Mask }

// A vector of length 1 that points out of the ground. Level ground has x = 0 and y = -1.
pub data Normal { x: F64, y: F64 }

// Returns 0 for level ground, 90 for a wall and 180 for a ceiling.
pub fn Normal.slope_degrees(self) -> F64 { @x.abs().atan2(-@y).to_degrees() }

const radius = 5
const window = 2 * radius + 1

// A pixel counts for its column's weight times its row's. The weights fade toward the window's
// edge, or the estimate would jump whenever a pixel of a thin wall entered it.
const weights = [1, 4, 8, 12, 15, 16, 15, 12, 8, 4, 1]

// `mass` adds up the weights of a row's solid pixels, and `moment` each weight times its distance
// to the right of center.
data RowSums { mass: i16, moment: i16 }

const sums_by_row: List<RowSums> = List.filled_by(1 << window, row_sums)

fn row_sums(bits: Int) -> RowSums {
  var mass = 0, moment = 0
  for i, weight in weights {
    if (bits >> i) & 1 == 0 { continue }
    mass += weight
    moment += weight * (i - radius)
  }

  RowSums { mass: i16(mass), moment: i16(moment) }
}

// Points away from the center of mass of the ground near a pixel. Returns none if that ground is
// balanced, as it is in open air and deep inside rock.
internal fn normal_at(ground: Mask, at: Point) -> Normal? {
  is_near = -radius <= at.x < ground.width + radius and -radius <= at.y < ground.height + radius
  if not is_near { return none }

  var x = 0, y = 0
  for i, weight in weights {
    bits = ground.row_bits(at.x - radius, at.y - radius + i) & ((1 << window) - 1)
    row = sums_by_row[Int(bits)]
    x -= weight * row.moment
    y -= weight * row.mass * (i - radius)
  }

  if x == 0 and y == 0 { return none }
  length = F64(x * x + y * y).sqrt()
  Normal { x: F64(x) / length, y: F64(y) / length }
}
