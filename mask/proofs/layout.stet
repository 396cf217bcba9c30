// Lemmas that tie a mask's words to its pixels.

part of mask

proof fn fits_in_strip(word: u32, width: Extent, height: Extent, strip: Int, y: Int) {
  require strip >= 0, -band_rows <= y < height + band_rows
  claim fits_at(word, width, height, strip * (height + band_rows) + band_rows + y)
    == (word == 0 or 0 <= y < height and 32 * strip + word.bit_width() <= width)
}

proof fn strip_is_stored(mask: Mask, strip: Int) {
  require 0 <= strip < mask.strips()
  claim 0 <= strip * (mask.height + band_rows)
  claim (strip + 1) * (mask.height + band_rows) + band_rows <= mask.words.size
}

proof fn first_band_is_empty(mask: Mask, index: Int) {
  require 0 <= index < band_rows
  claim mask.words[index] == 0
}

// A strip's word holds its pixels, even in the empty rows around it. There are none anywhere else.
proof fn word_has_pixels(mask: Mask, strip: Int, y: Int) {
  spec is_stored = 0 <= strip < mask.strips() and -band_rows <= y < mask.height + band_rows
  spec word = word_in(mask.words, mask.height, strip, y)

  claim mask.reads_as(if is_stored { word } else { 0 }, 32 * strip, y, 32)
  claim if y < 0 or y >= mask.height { mask.reads_as(0, 32 * strip, y, 32) }
}

internal proof fn bit_is_pixel(mask: Mask, word: u32, x: Int, y: Int, width: Int, k: Int) {
  require mask.reads_as(word, x, y, width), 0 <= k < width
  claim has_bit(word, k) == mask.pixel(x + k, y)
}

proof fn inner_rows_have_pixels(
  mask: Mask,
  left: [u32],
  right: [u32],
  x: Int,
  y: Int,
  width: BandWidth,
) {
  spec last_strip = (x + width - 1) >> 5

  require 0 <= x < mask.width - 32, 0 <= y < mask.height
  require left.size == right.size, y + left.size <= mask.height + band_rows
  require every k in 0..left.size { left[k] == word_in(mask.words, mask.height, x >> 5, y + k) }
  require every k in 0..left.size {
    right[k] == word_in(mask.words, mask.height, last_strip, y + k)
  }

  claim every k in 0..left.size {
    mask.reads_as(straddle(left[k], right[k], x & 31), x, y + k, width)
  } by {
    word_has_pixels(mask, x >> 5, y + k)
    word_has_pixels(mask, last_strip, y + k)
  }
}

// A word fits where all of its bits stand for pixels.
proof fn bits_fit(word: u32, width: Extent, height: Extent, strip: Int, y: Int) {
  require strip >= 0, -band_rows <= y < height + band_rows
  require every k in 0..32 {
    if has_bit(word, k) { 0 <= y < height and 32 * strip + k < width }
  }

  claim fits_at(word, width, height, strip * (height + band_rows) + band_rows + y)

  fits_in_strip(word, width, height, strip, y)
}

spec fn differs_only_in(before: [u32], after: [u32], start: Int, end: Int) -> Bool {
  after.size == before.size
    and every i in 0..after.size { start <= i < end or after[i] == before[i] }
}

// Returns the rows that a sprite's strokes draw.
internal spec fn Mask.stamp_rows(self) -> [u32] {
  opaque

  require @has_stamp()
  claim result.size == @height and draws(@strokes, result)
  claim every y in 0..@height { @reads_as(result[y], 0, y, 32) } by { word_has_pixels(self, 0, y) }

  @words[band_rows..band_rows + @height]
}
