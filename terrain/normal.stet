// Estimates which way the ground faces, from the pixels around a point.

import ../geometry { Point }
import ../mask { Mask }
import ../mask/bands { Band, band_rows, no_pixels, solid_rows, without }

// A vector of length 1 that points out of the ground. Level ground has x = 0 and y = -1.
pub data Normal { x: F64, y: F64 }

// Returns 0 for level ground, 90 for a wall and 180 for a ceiling.
pub fn Normal.slope_degrees(self) -> F64 { @x.abs().atan2(-@y).to_degrees() }

pub const radius = 5
const window = 2 * radius + 1

const whole_row: u32 = (1 << window) - 1
const whole_window = band_of(y => if y < window { whole_row } else { 0 })
const center = band_of(y => if y == radius { 1 << radius } else { 0 })

const left_half: u32 = (1 << radius) - 1
const right_half = left_half << (radius + 1)

// For each row, this has the next one toward the center, or else one that's outside the window.
const inner_row = [1, 2, 3, 4, 5, 15, 5, 6, 7, 8, 9, 15, 15, 15, 15, 15]

fn band_of(row: fn(Int) -> u32) -> Band {
  var band = no_pixels()
  for y in 0..band_rows { band[y] = row(y) }
  band
}

// A pixel counts for its column's weight times its row's. The weights fade toward the window's
// edge, or the estimate would jump whenever a pixel of a thin wall entered it.
const weights = [1, 4, 8, 12, 15, 16, 15, 12, 8, 4, 1]

// For each row of pixels, the low 16 bits add up the weights of those that are solid. The rest adds
// up each weight times its distance to the right of center. Rows can be added in this form.
const sums_by_row: List<i32> = List.filled_by(1 << window, row_sums)

fn row_sums(bits: Int) -> i32 {
  var mass = 0, moment = 0
  for i, weight in weights {
    if (bits >> i) & 1 == 0 { continue }
    mass += weight
    moment += weight * (i - radius)
  }

  i32(moment * (1 << 16) + mass)
}

// A vector of any length that points away from the center of mass of the ground near a pixel. It's
// 0 if that ground is balanced, as it is in open air and deep inside rock.
pub data Lean { x: Int, y: Int }

pub inline fn Lean.near(ground: Mask, at: Point) -> Lean {
  proved require min(at.x, at.y) >= Int.min_value() + radius

  Lean.of(window_at(ground, at))
}

// Is like `near`, for a pixel of a body. The air behind a thin wall counts as ground, so that only
// the wall's near side matters, and not how thick it is.
pub inline fn Lean.seen_from(ground: Mask, at: Point) -> Lean {
  proved require min(at.x, at.y) >= Int.min_value() + radius

  Lean.of(fill_hidden_air(window_at(ground, at)))
}

// Returns the pixels around one. Only the first `window` rows of the result mean anything.
inline fn window_at(ground: Mask, at: Point) -> Band {
  proved require min(at.x, at.y) >= Int.min_value() + radius

  corner = Point { x: at.x - radius, y: at.y - radius }
  if ground.has_column(corner, 0) {
    ground.inner_band(corner.x, corner.y, window)
  } else {
    ground.band(corner.x, corner.y)
  }
}

// Fills in the air that can't be reached from the center without leaving the window.
inline fn fill_hidden_air(solid: Band) -> Band {
  air = without(whole_window, solid)

  // Most often each pixel of air is next to one that's nearer the center, so none is hidden.
  var led = center
  for k in 0..band_rows {
    led[k] |= ((air[k] >> 1) & left_half) | ((air[k] <<% 1) & right_half) | air[inner_row[k]]
  }

  if solid_rows(without(air, led)) == 0 { return solid }

  // It nearly always takes one round to get to the corners.
  var reached = center
  for _ in 0..window * window {
    for _ in 0..2 * radius { reached = spread(reached, air) }
    if solid_rows(without(spread(reached, air), reached)) == 0 { break }
  }

  without(whole_window, reached)
}

// Adds the air that's next to what has been reached. The rows wrap around, but the last are empty.
inline fn spread(reached: Band, air: Band) -> Band {
  var next = no_pixels()
  for k in 0..band_rows {
    (above, below) = (reached[(k + band_rows - 1) % band_rows], reached[(k + 1) % band_rows])
    next[k] = ((reached[k] <<% 1) | reached[k] | (reached[k] >> 1) | above | below) & air[k]
  }

  next
}

inline fn Lean.of(pixels: Band) -> Lean {
  var bits = no_pixels()
  for k in 0..band_rows { bits[k] = pixels[k] & whole_row }

  // Rows that are as far above the center as below it have the same weight.
  var total = weights[radius] * Int(sums_by_row[bits[radius]]), tilt = 0
  for distance in 1..=radius {
    above = Int(sums_by_row[bits[radius - distance]])
    below = Int(sums_by_row[bits[radius + distance]])
    total += weights[radius + distance] * (above + below)
    tilt += weights[radius + distance] * distance * (above - below)
  }

  Lean { x: -(total >> 16), y: i16.wrap(tilt) }
}

// The lean can't be 0.
pub inline fn Lean.normal(self) -> Normal {
  length = F64(@x * @x + @y * @y).sqrt()
  Normal { x: F64(@x) / length, y: F64(@y) / length }
}

pub simd fn normal_at(ground: Mask, at: Point) -> Normal? {
  is_near = -radius <= at.x < ground.width + radius and -radius <= at.y < ground.height + radius
  if not is_near { return none }

  lean = Lean.near(ground, at)
  if lean.x == 0 and lean.y == 0 { none } else { lean.normal() }
}
