// Carries a small body along a ray for as long as the summary's tiles show that the way is empty.
//
// This works in a mirrored picture, where the ray goes right and down. Flipping all the bits of a
// coordinate mirrors it, and keeps tiles in line.

part proofs/skipping

import ../geometry { Point }
import ../mask { Mask }
import ../mask/bands { Band, band_rows, both, no_pixels, solid_rows }
import ../mask/bits { union_of }
import ../spec/track { Track, one_place_is_first, passes, signed }
import ./board { last_row }
import ./ray { Progress, Ray, Sign, columns_between, mirrored, place_ahead_is_between_row_ends }
import ./stamp { max_stamp_height, max_stamp_width }

// A number of pixels that's at most a band of tiles, with 11 bits after the point.
type Fixed = i32 where 0 <= it <= 256 << 11

// The first and last pixels of a body along one axis, counted from the start of its first tile.
data Edges { tile: Int, back: Back, front: Front }
type Back = i32 where 0 <= it < 8
type Front = i32 where 0 <= it < 8 + max_stamp_height

// The body is clear all the way to `to`, unless that's where it started. `is_open` says that it's
// clear there even so, and that no ground was in the way.
pub data Skip { to: Progress, is_open: Bool }

// Looks at one band of tiles, with the body in its corner. `at` is where `used` has brought it.
pub inline fn skip(
  tiles: Mask,
  sprite: Mask,
  at: Point,
  ray: Ray,
  used: Progress,
  way: ProofOnly<Track>,
) -> Skip {
  require 0 < sprite.width <= max_stamp_width, 0 < sprite.height <= max_stamp_height
  proved require tiles.is_tiles_of(way.ground), identical(way.sprite, sprite)
  proved require way.offset == ray.offset, ray.reaches(used), at.is_in_range()
  proved require at.x == way.x + signed(used.across, way.offset.x),
    at.y == way.y + signed(used.along, way.offset.y)
  claim ray.reaches(result.to) and result.to.steps() >= used.steps()
  claim if result.is_open or result.to != used { way.is_clear(used.steps(), result.to.steps()) }
  claim if result.is_open {
    result.to.steps() > used.steps() or ray.is_used_up(result.to)
  }

  (x, y) = (Edges.new(at.x, sprite.width, ray.sign_x), Edges.new(at.y, sprite.height, ray.sign_y))
  corner = Point {
    x: x.tile - (31 & (ray.sign_x >> 1)),
    y: y.tile - (last_row & (ray.sign_y >> 1)),
  }

  band = tiles.band(corner.x, corner.y)
  swept = swept_tiles(ray, used, x, y)
  hits = both(band, swept)
  (first, is_open) = first_column_and_row(hits, ray)

  // The body can't touch any of those tiles until it has reached both their first row and their
  // first column. Nor can it go beyond the band.
  (across, along) = (used.across - x.front - 1, used.along - y.front - 1)
  edge = ray.farthest(across + 8 * 32, along + 8 * band_rows, proof_only(used))
  to = ray.farthest_by_either(across + 8 * first.x, along + 8 * first.y, used, edge)

  spec view = View { way, ray, used, x, y, tiles, corner, band, swept, hits }
  proof clear_before_first_hit(view, first, to)
  Skip { to, is_open }
}

inline fn Edges.new(start: Int, size: Int, sign: Sign) -> Edges {
  require 0 < size <= max_stamp_height
  proved require start <= Int.max_value() - size
  claim result.are_of(start, size, sign)

  flip = sign >> 1
  pixel = start + ((size - 1) & flip)
  back = i32((pixel ^ flip) & 7)
  Edges { tile: pixel >> 3, back, front: back + i32(size - 1) }
}

// Marks every tile of the band that the body would touch on its way, and a few more.
inline fn swept_tiles(ray: Ray, used: Progress, x: Edges, y: Edges) -> Band {
  proved require ray.reaches(used)
  claim every k in 0..band_rows {
    is_swept_row(result[k], ray, used, x, y, mirrored(k, last_row, ray.sign_y))
  }

  proof place_ahead_is_between_row_ends(ray, used, 0, 0)
  run: Fixed = i32(min(ray.run >> 21, 256 << 11))
  row_end: Fixed = i32(min(ray.columns_left_in_row(used) >> 22, 256 << 11))
  (flip_x, flip_y) = (i32(31 & (ray.sign_x >> 1)), i32(last_row & (ray.sign_y >> 1)))
  var swept = no_pixels()
  for k in 0..band_rows {
    invariant every j in 0..k {
      is_swept_row(swept[j], ray, used, x, y, mirrored(j, last_row, ray.sign_y))
    }

    // The body touches a row of tiles from when its lower edge enters until its upper edge leaves.
    // A pixel is added on each side to cover the rounding.
    row = 8 * (i32(k) ^ flip_y)
    first = (x.back - 1 + ((row_end + (row - y.front - 1) * run) >> 11)) >> 3
    last = (x.front + 1 + ((row_end + (row + 7 - y.back) * run) >> 11)) >> 3
    swept[k] = columns_between(max(first, 0), min(last, 31), flip_x)
    prove row == 8 * mirrored(k, last_row, ray.sign_y)
    prove first == (x.back - 1 + rough_row_end(ray, used, row - y.front - 1)) >> 3
    prove last == (x.front + 1 + rough_row_end(ray, used, row + 7 - y.back)) >> 3
  }

  swept
}

// Returns the first column and the first row that have a hit, in the order that a ray comes to
// them, and says whether there are no hits. In that case they're just beyond the band.
inline fn first_column_and_row(hits: Band, ray: Ray) -> (Point, Bool) {
  claim 0 <= result.0.x <= 32
    and 0 <= result.0.y <= band_rows
    and precedes_hits(result.0, hits, ray)
  claim if result.1 { result.0.x == 32 and result.0.y == band_rows }

  (columns, rows) = (union_of(hits), solid_rows(hits))
  (from_top, from_bottom) =
    ((rows | (1 << band_rows)).trailing_zeros(), band_rows - rows.bit_width())
  (from_left, from_right) = (columns.trailing_zeros(), columns.leading_zeros())
  first = Point {
    x: if ray.sign_x > 0 { from_left } else { from_right },
    y: if ray.sign_y > 0 { from_top } else { from_bottom },
  }

  prove every k in 0..32 {
    if has_bit(columns, k) { first.x <= mirrored(k, 31, ray.sign_x) }
  }

  prove every j in 0..band_rows {
    if has_bit(rows, j) { first.y <= mirrored(j, last_row, ray.sign_y) }
  }

  (first, rows == 0)
}
