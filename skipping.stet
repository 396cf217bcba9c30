// Carries a small body along a ray for as long as the summary's tiles show that the way is empty.

import ./board { last_row }
import ./geometry { Point }
import ./mask { Mask, band_rows, solid_rows }
import ./ray { Progress, Ray, columns_between }
import ./stamp { max_stamp_height, max_stamp_width }

// A number of pixels that's at most a band of tiles, with 11 bits after the point.
type Fixed = i32 where 0 <= it <= 256 << 11

// The body is clear all the way to `to`, unless that's where it started. `is_open` says that it's
// clear there even so, and that no ground was in the way.
internal data Skip { to: Progress, is_open: Bool }

// Looks at one band of tiles, with the body in its corner. `at` is where `used` has brought it.
internal inline fn skip(tiles: Mask, sprite: Mask, at: Point, ray: Ray, used: Progress) -> Skip {
  require 0 < sprite.width <= max_stamp_width, 0 < sprite.height <= max_stamp_height
  proved require ray.reaches(used)
  claim ray.reaches(result.to) and result.to.steps() >= used.steps()

  // This works in a mirrored picture, where the ray goes right and down. Flipping all the bits of a
  // coordinate mirrors it, and keeps tiles in line.
  (flip_x, flip_y) = (ray.sign_x >> 1, ray.sign_y >> 1)
  back = (at.x + ((sprite.width - 1) & flip_x)) ^ flip_x
  top = (at.y + ((sprite.height - 1) & flip_y)) ^ flip_y
  band =
    tiles.band(((back >> 3) ^ flip_x) - (31 & flip_x), ((top >> 3) ^ flip_y) - (last_row & flip_y))

  // These are the body's edges, in pixels from the band's corner.
  (left, upper) = (i32(back & 7), i32(top & 7))
  (right, lower) = (left + i32(sprite.width - 1), upper + i32(sprite.height - 1))

  // The body touches a row of tiles from when its lower edge enters until its upper edge leaves. A
  // pixel is added on each side to cover the rounding.
  run: Fixed = i32(min(ray.run >> 21, 256 << 11))
  row_end: Fixed = i32(min(ray.columns_left_in_row(used) >> 22, 256 << 11))
  var hits = [u32(0); band_rows]
  for k in 0..band_rows {
    row = 8 * (i32(k) ^ i32(last_row & flip_y))
    first = (left - 1 + ((row_end + (row - lower - 1) * run) >> 11)) >> 3
    last = (right + 1 + ((row_end + (row + 7 - upper) * run) >> 11)) >> 3
    hits[k] = band[k] & columns_between(max(first, 0), min(last, 31), i32(31 & flip_x))
  }

  var columns: u32 = 0
  for k in 0..band_rows { columns |= hits[k] }
  rows = solid_rows(hits)

  // The body can't touch any of those tiles until it has reached both their first row and their
  // first column. Nor can it go beyond the band.
  (from_top, from_bottom) =
    ((rows | (1 << band_rows)).trailing_zeros(), band_rows - rows.bit_width())
  (from_left, from_right) = (columns.trailing_zeros(), columns.leading_zeros())
  (across, along) = (used.across - right - 1, used.along - lower - 1)
  clear_across = across + 8 * if ray.sign_x > 0 { from_left } else { from_right }
  clear_along = along + 8 * if ray.sign_y > 0 { from_top } else { from_bottom }
  edge = ray.farthest(across + 8 * 32, along + 8 * band_rows, proof_only(used))
  to = ray.farthest_by_either(clear_across, clear_along, used, edge)
  Skip { to, is_open: rows == 0 }
}
