// Reads a mask's pixels, one at a time or in bulk.

part of mask

// Draws the mask in the form that `parse` reads.
pub fn Mask.picture(self) -> Text {
  var text = ""
  for y in 0..@height {
    if y > 0 { text.push('\n') }
    for x in 0..@width {
      text.push(if @is_solid(x, y) { '#' } else { '.' })
    }
  }

  text
}

// Any pixel outside the mask is empty.
pub fn Mask.is_solid(self, x: Int, y: Int) -> Bool {
  claim result == @pixel(x, y)

  (@word(x >> 5, y) >> (x & 31)) & 1 == 1
}

// Returns 64 pixels of a row, from x rightward, with the one at x in the lowest bit.
pub fn Mask.row_bits(self, x: Int, y: Int) -> u64 {
  strip = x >> 5
  (left, middle, right) = if 0 <= x < @width - 64 and 0 <= y < @height {
    (@words[@index(strip, y)], @words[@index(strip + 1, y)], @words[@index(strip + 2, y)])
  } else {
    (@word(strip, y), @word(strip + 1, y), @word(strip + 2, y))
  }

  u64(straddle(left, middle, x & 31)) | (u64(straddle(middle, right, x & 31)) << 32)
}

pub simd fn Mask.solid_count(self) -> Size {
  claim result == @pixel_count(@width, @height)

  proof bits_count_pixels(self)
  @words.sum(word => word.count_ones())
}

internal fn Mask.is_empty_in(self, area: Area) -> Bool {
  require 0 <= area.left < area.right <= @width, 0 <= area.top < area.bottom <= @height
  claim if result { @is_blank(area.left, area.top, area.right, area.bottom) }

  for strip in area.left >> 5..(area.right + 31) >> 5 {
    invariant @is_blank(area.left, area.top, min(32 * strip, area.right), area.bottom)

    proof strip_is_stored(self, strip)
    rows = @words[@index(strip, area.top)..@index(strip, area.bottom)]
    (solid, columns) = (union_of(rows), columns_in(strip, area.left, area.right))
    if solid & columns != 0 { return false }
  }

  true
}

// Is like `is_empty_in`, for an area that fits in a band, and may be anywhere.
internal inline fn Mask.is_empty_in_band(self, area: Area) -> Bool {
  proved require 0 < area.right - area.left <= 32, 0 <= area.bottom - area.top <= band_rows
  claim if result { @is_blank(area.left, area.top, area.right, area.bottom) }

  corner = Point { x: area.left, y: area.top }
  columns = span(0, area.right - area.left - 1)
  var rows: u32 = 0
  if @has_column(corner, 0) {
    band = @inner_band(area.left, area.top, area.right - area.left)
    rows = masks.bitmask_x16(k => band[k] & columns != 0)
    proof band_is_blank(self, area, band, area.right - area.left, columns, rows)
  } else {
    band = @band(area.left, area.top)
    rows = masks.bitmask_x16(k => band[k] & columns != 0)
    proof band_is_blank(self, area, band, 32, columns, rows)
  }

  rows.trailing_zeros() >= area.bottom - area.top
}
