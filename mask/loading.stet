// Loads bands from anywhere in a mask, for the code that tests many pixels at once.

part of mask

internal type BandWidth = Int where 0 < it <= 32

// A column is up to four bands, one above another.
type Column = [u32; 4 * band_rows]
type ColumnRows = Int where band_rows <= it <= 4 * band_rows

// Returns the band whose top left pixel is at (x, y), which may be anywhere.
internal inline fn Mask.band(self, x: Int, y: Int) -> Band {
  claim every k in 0..band_rows { @reads_as(result[k], x, y + k, 32) }

  (left, right) = (@band_of_strip(x >> 5, y), @band_of_strip((x >> 5) + 1, y))

  join_bands(left, right, x & 31)
}

// Says whether `inner_band` can read a column of bands, `rows` tall, with its top left at `at`.
internal inline fn Mask.has_column(self, at: Point, rows: Size) -> Bool {
  0 <= at.x < @width - 32 and 0 <= at.y < @height - rows
}

// Is a quicker `band`, for one that's away from the edges. Only the first `width` pixels of each
// row are right, which often saves reading a second strip.
internal inline fn Mask.inner_band(self, x: Int, y: Int, width: BandWidth) -> Band {
  require @has_column(Point { x, y }, 0)
  claim every k in 0..band_rows { @reads_as(result[k], x, y + k, width) }

  left = @words[@index(x >> 5, y)..][..band_rows]
  right = @words[@index((x + width - 1) >> 5, y)..][..band_rows]
  proof inner_rows_have_pixels(self, left, right, x, y, width)
  join_bands(left, right, x & 31)
}

// Returns the `width` by `rows` pixels whose top left is at `at`. The rest of the result is junk.
internal inline fn Mask.column(self, at: Point, width: BandWidth, rows: ColumnRows) -> Column {
  proved require at.is_in_range()
  claim every k in 0..rows { @reads_as(result[k], at.x, at.y + k, width) }

  var column = [u32(0); 4 * band_rows]
  if not @has_column(at, 3 * band_rows) {
    for top in 0..rows by band_rows {
      invariant every k in 0..top { @reads_as(column[k], at.x, at.y + k, 32) }

      band = @band(at.x, at.y + top)
      for k in 0..band_rows { column[top + k] = band[k] }
    }

    return column
  }

  left = @words[@index(at.x >> 5, at.y)..][..4 * band_rows]
  right = @words[@index((at.x + width - 1) >> 5, at.y)..][..4 * band_rows]
  proof inner_rows_have_pixels(self, left, right, at.x, at.y, width)
  for i in 0..4 {
    invariant every k in 0..i * band_rows { column[k] == straddle(left[k], right[k], at.x & 31) }

    top = i * band_rows
    for k in 0..band_rows {
      column[top + k] = straddle(left[top + k], right[top + k], at.x & 31)
    }

    if top + band_rows >= rows { break }
  }

  column
}

// Starts loading what `column` will read, so that other work can be done during the wait.
internal inline fn Mask.prefetch_column(self, at: Point, width: BandWidth, rows: ColumnRows) {
  if not @has_column(at, rows) { return }
  (left, right) = (@index(at.x >> 5, at.y), @index((at.x + width - 1) >> 5, at.y))
  last_band = (rows - 1) & ~(band_rows - 1)
  @prefetch_band(left)
  @prefetch_band(right)
  @prefetch_band(left + last_band)
  @prefetch_band(right + last_band)
}

// Starts loading a band at each end of a row of pixels.
internal inline fn Mask.prefetch_ends(self, at: Point, width: Size) {
  if not @has_column(at, 0) { return }
  @prefetch_band(@index(at.x >> 5, at.y))
  @prefetch_band(@index((at.x + width - 1) >> 5, at.y))
}

// A band is as long as a line of the cache, so it usually lies across two.
inline fn Mask.prefetch_band(self, index: Size) {
  @words.prefetch(index)
  @words.prefetch(index + band_rows - 1)
}

// Returns a band of one strip. The first strip is all of a narrow mask's width.
internal inline fn Mask.rows_from(self, strip: Int, y: Int) -> [u32] {
  proved require 0 <= 32 * strip < @width, 0 <= y < @height
  claim result.size == band_rows
  claim every k in 0..band_rows { @reads_as(result[k], 32 * strip, y + k, 32) } by {
    word_has_pixels(self, strip, y + k)
  }

  @words[@index(strip, y)..][..band_rows]
}

// A band that misses the mask is read from the empty rows around a strip.
inline fn Mask.band_of_strip(self, strip: Int, y: Int) -> [u32] {
  claim result.size == band_rows
  claim every k in 0..band_rows { @reads_as(result[k], 32 * strip, y + k, 32) } by {
    word_has_pixels(self, strip, y + k)
    first_band_is_empty(self, k)
  }

  is_near = (0 <= strip) & (strip < @strips()) & (-band_rows < y) & (y < @height)
  @words[if is_near { @index(strip, y) } else { 0 }..][..band_rows]
}
