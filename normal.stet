// Estimates which way the ground faces, from the pixels around a point.

import ./geometry { Point }
import ./mask { Mask, band_rows }

// A vector of length 1 that points out of the ground. Level ground has x = 0 and y = -1.
pub data Normal { x: F64, y: F64 }

// Returns 0 for level ground, 90 for a wall and 180 for a ceiling.
pub fn Normal.slope_degrees(self) -> F64 { @x.abs().atan2(-@y).to_degrees() }

internal const radius = 5
const window = 2 * radius + 1

// A pixel counts for its column's weight times its row's. The weights fade toward the window's
// edge, or the estimate would jump whenever a pixel of a thin wall entered it.
const weights = [1, 4, 8, 12, 15, 16, 15, 12, 8, 4, 1]

// For each row of pixels, the low 16 bits add up the weights of those that are solid. The rest adds
// up each weight times its distance to the right of center. Rows can be added in this form.
const sums_by_row: List<i32> = List.filled_by(1 << window, row_sums)

fn row_sums(bits: Int) -> i32 {
  var mass = 0, moment = 0
  for i, weight in weights {
    if (bits >> i) & 1 == 0 { continue }
    mass += weight
    moment += weight * (i - radius)
  }

  i32(moment * (1 << 16) + mass)
}

// A vector of any length that points away from the center of mass of the ground near a pixel. It's
// 0 if that ground is balanced, as it is in open air and deep inside rock.
internal data Lean { x: Int, y: Int }

internal inline fn Lean.near(ground: Mask, at: Point) -> Lean {
  proved require min(at.x, at.y) >= Int.min_value() + radius

  corner = Point { x: at.x - radius, y: at.y - radius }
  band = if ground.has_column(corner, 0) {
    ground.inner_band(corner.x, corner.y, window)
  } else {
    ground.band(corner.x, corner.y)
  }

  var bits = [u32(0); band_rows]
  for k in 0..band_rows { bits[k] = band[k] & ((1 << window) - 1) }

  // Rows that are as far above the center as below it have the same weight.
  var total = weights[radius] * Int(sums_by_row[bits[radius]]), tilt = 0
  for distance in 1..=radius {
    above = Int(sums_by_row[bits[radius - distance]])
    below = Int(sums_by_row[bits[radius + distance]])
    total += weights[radius + distance] * (above + below)
    tilt += weights[radius + distance] * distance * (above - below)
  }

  Lean { x: -(total >> 16), y: i16.wrap(tilt) }
}

// The lean can't be 0.
internal inline fn Lean.normal(self) -> Normal {
  length = F64(@x * @x + @y * @y).sqrt()
  Normal { x: F64(@x) / length, y: F64(@y) / length }
}

internal simd fn normal_at(ground: Mask, at: Point) -> Normal? {
  is_near = -radius <= at.x < ground.width + radius and -radius <= at.y < ground.height + radius
  if not is_near { return none }

  lean = Lean.near(ground, at)
  if lean.x == 0 and lean.y == 0 { none } else { lean.normal() }
}
