// A band is 32 by 16 pixels, with a word for each row. It fills one or two vector registers, so
// most of the package tests and combines pixels a band at a time.

import masks

import ./bits { BitIndex, straddle }

pub type Band = [u32; band_rows]
pub const band_rows = 16

// A constant would be loaded from memory, where this only clears a register.
pub inline fn no_pixels() -> Band { [0; band_rows] }

// `b` may be rows that are still in a mask, which saves copying them.
pub inline fn both(a: Band, b: [u32]) -> Band {
  require b.size == band_rows
  claim every k in 0..band_rows { result[k] == a[k] & b[k] }

  var band = a
  for k in 0..band_rows { band[k] &= b[k] }
  band
}

pub inline fn either(a: Band, b: Band) -> Band {
  claim every k in 0..band_rows { result[k] == a[k] | b[k] }

  var band = a
  for k in 0..band_rows { band[k] |= b[k] }
  band
}

pub inline fn without(a: Band, b: Band) -> Band {
  claim every k in 0..band_rows { result[k] == a[k] & ~b[k] }

  var band = a
  for k in 0..band_rows { band[k] &= ~b[k] }
  band
}

// Adds the pixels that two bands both have.
pub inline fn add_shared(edit shared: Band, mine: Band, theirs: [u32]) {
  require theirs.size == band_rows
  claim is_all_zero(shared) == (is_all_zero(old shared) and are_apart(mine, theirs))

  for k in 0..band_rows { shared[k] |= mine[k] & theirs[k] }
}

// Returns a bit for each row of a band, which is set unless the row is empty.
pub inline fn solid_rows(band: Band) -> u32 {
  claim result < 1 << band_rows
  claim every k in 0..band_rows { has_bit(result, k) == (band[k] != 0) }
  claim (result == 0) == is_all_zero(band)

  masks.bitmask_x16(k => band[k] != 0)
}

pub inline fn join_bands(left: [u32], right: [u32], shift: BitIndex) -> Band {
  require left.size == band_rows, right.size == band_rows
  claim every k in 0..band_rows { result[k] == straddle(left[k], right[k], shift) }

  var band = no_pixels()
  for k in 0..band_rows { band[k] = straddle(left[k], right[k], shift) }
  band
}

pub spec fn is_all_zero(band: Band) -> Bool {
  opaque
  every k in 0..band_rows { band[k] == 0 }
}

pub spec fn are_apart(mine: Band, theirs: [u32]) -> Bool {
  opaque
  theirs.size == band_rows and every k in 0..band_rows { mine[k] & theirs[k] == 0 }
}
