// Combines bands of pixels as sets.

import ../mask { Band, Mask, band_rows }

// Says that a band has a mask's pixels from (x, y) on.
pub spec fn is_band_of(band: Band, mask: Mask, x: Int, y: Int) -> Bool {
  every k in 0..band_rows { mask.reads_as(band[k], x, y + k, 32) }
}

pub const no_pixels: Band = [0; band_rows]

pub inline fn both(a: Band, b: Band) -> Band {
  claim every k in 0..band_rows { result[k] == a[k] & b[k] }

  var band = a
  for k in 0..band_rows { band[k] &= b[k] }
  band
}

pub inline fn either(a: Band, b: Band) -> Band {
  claim every k in 0..band_rows { result[k] == a[k] | b[k] }

  var band = a
  for k in 0..band_rows { band[k] |= b[k] }
  band
}

pub inline fn without(a: Band, b: Band) -> Band {
  claim every k in 0..band_rows { result[k] == a[k] & ~b[k] }

  var band = a
  for k in 0..band_rows { band[k] &= ~b[k] }
  band
}
