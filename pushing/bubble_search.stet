// Finds bubbles a band at a time, since a buried body digs through one as it would through ground.
// spec/bubble.stet says what a bubble is.

part proofs/bubble_search

import ../geometry { Point }
import ../mask { Mask, is_band_of }
import ../mask/bands { Band, band_rows, both, either, no_pixels, solid_rows, without }
import ../spec/bubble { is_corner, is_packed, is_sealed, is_sealed_in }

// Says that a band at (x, y) has just those of the `wanted` pixels that are packed.
pub spec fn are_packed_among(band: Band, wanted: Band, ground: Mask, x: Int, y: Int) -> Bool {
  every k in 0..band_rows {
    every bit in 0..32 {
      has_bit(band[k], bit) == (has_bit(wanted[k], bit) and is_packed(ground, x + bit, y + k))
    }
  }
}

// Returns those of the `wanted` pixels of the band at (x, y) that are `solid`, or in bubbles.
pub inline fn packed_among(wanted: Band, solid: Band, ground: Mask, x: Int, y: Int) -> Band {
  proved require is_band_of(solid, ground, x, y), Point { x, y }.is_in_range()
  claim are_packed_among(result, wanted, ground, x, y)

  proof band_has_pixels(solid, ground, x, y)
  var open = without(wanted, solid)
  if solid_rows(open) == 0 { return wanted }

  // Most air is told from a bubble by having no ground on either side, or none above or below.
  (left, right) = (ground.band(x - 1, y), ground.band(x + 1, y))
  (above, below) = (ground.band(x, y - 1), ground.band(x, y + 1))
  proof {
    band_has_pixels(left, ground, x - 1, y)
    band_has_pixels(right, ground, x + 1, y)
    band_has_pixels(above, ground, x, y - 1)
    band_has_pixels(below, ground, x, y + 1)
  }

  cornered = both(open, both(either(left, right), either(above, below)))
  if solid_rows(cornered) != 0 { open = without(open, bubbles_among(cornered, ground, x, y)) }
  without(wanted, open)
}

simd fn bubbles_among(air: Band, ground: Mask, x: Int, y: Int) -> Band {
  proved require Point { x, y }.is_in_range()
  claim every k in 0..band_rows {
    every bit in 0..32 {
      has_bit(result[k], bit) == (has_bit(air[k], bit) and is_sealed(ground, x + bit, y + k))
    }
  }

  sealed = either(
    either(sealed_in(ground, x, y, 1, 1), sealed_in(ground, x, y, -1, 1)),
    either(sealed_in(ground, x, y, 1, -1), sealed_in(ground, x, y, -1, -1)),
  )

  both(air, sealed)
}

// Is `is_sealed_in` for each pixel of a band.
inline fn sealed_in(ground: Mask, x: Int, y: Int, dx: Int, dy: Int) -> Band {
  proved require Point { x, y }.is_in_range(), dx.abs() == 1, dy.abs() == 1
  claim every k in 0..band_rows {
    every bit in 0..32 {
      has_bit(result[k], bit) == is_sealed_in(ground, x + bit, y + k, dx, dy)
    }
  }

  (beside, beyond) = (ground.band(x + dx, y), ground.band(x, y + dy))
  opposite = ground.band(x + dx, y + dy)
  proof {
    band_has_pixels(beside, ground, x + dx, y)
    band_has_pixels(beyond, ground, x, y + dy)
    band_has_pixels(opposite, ground, x + dx, y + dy)
  }

  across = either(both(beside, beyond), opposite)
  both(
    both(corners(ground, x, y, -dx, -dy), either(across, corners(ground, x + dx, y + dy, dx, dy))),
    both(
      either(beside, corners(ground, x + dx, y, dx, -dy)),
      either(beyond, corners(ground, x, y + dy, -dx, dy)),
    ),
  )
}

inline fn corners(ground: Mask, x: Int, y: Int, dx: Int, dy: Int) -> Band {
  proved require Point { x, y }.is_within(1 << 41), dx.abs() == 1, dy.abs() == 1
  claim every k in 0..band_rows {
    every bit in 0..32 {
      has_bit(result[k], bit) == is_corner(ground, x + bit, y + k, dx, dy)
    }
  }

  (beside, beyond) = (ground.band(x + dx, y), ground.band(x, y + dy))
  proof {
    band_has_pixels(beside, ground, x + dx, y)
    band_has_pixels(beyond, ground, x, y + dy)
  }

  both(beside, beyond)
}

pub simd fn is_packed_at(ground: Mask, x: Int, y: Int) -> Bool {
  proved require Point { x, y }.is_in_range()
  claim result == is_packed(ground, x, y)

  if ground.is_solid(x, y) { return true }
  var pixel = no_pixels()
  pixel[0] = 1
  packed_among(pixel, ground.band(x, y), ground, x, y)[0] & 1 == 1
}
