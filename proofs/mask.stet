// Lemmas that tie a mask's words to its pixels.

part of mask

proof fn fits_in_strip(word: u32, width: Extent, height: Extent, strip: Int, y: Int) {
  require strip >= 0, -band_rows <= y < height + band_rows
  claim fits_at(word, width, height, strip * (height + band_rows) + band_rows + y)
    == (word == 0 or 0 <= y < height and 32 * strip + word.bit_width() <= width)

  if y < height {
    index_splits(strip, band_rows + y, height + band_rows)
  } else {
    index_splits(strip + 1, y - height, height + band_rows)
  }
}

proof fn strip_is_stored(mask: Mask, strip: Int) {
  require 0 <= strip < mask.strips()
  claim 0 <= strip * (mask.height + band_rows)
  claim (strip + 1) * (mask.height + band_rows) + band_rows <= mask.words.size

  mul_monotonic(strip + 1, mask.strips(), mask.height + band_rows)
}

proof fn first_band_is_empty(mask: Mask, index: Int) {
  require 0 <= index < band_rows
  claim mask.words[index] == 0

  unfold is_padded(mask.words, mask.width, mask.height)
  fits_in_strip(mask.words[index], mask.width, mask.height, 0, index - band_rows)
}

// A strip's word holds its pixels, even in the empty rows around it. There are none anywhere else.
proof fn word_has_pixels(mask: Mask, strip: Int, y: Int) {
  spec is_stored = 0 <= strip < mask.strips() and -band_rows <= y < mask.height + band_rows
  spec word = word_in(mask.words, mask.height, strip, y)

  claim mask.reads_as(if is_stored { word } else { 0 }, 32 * strip, y, 32)
  claim if y < 0 or y >= mask.height { mask.reads_as(0, 32 * strip, y, 32) }

  if is_stored {
    strip_is_stored(mask, strip)
    unfold is_padded(mask.words, mask.width, mask.height)
    fits_in_strip(word, mask.width, mask.height, strip, y)
    prove word == 0 or 0 <= y < mask.height and 32 * strip + word.bit_width() <= mask.width
    prove every k in 0..32 { has_bit(word, k) == mask.pixel(32 * strip + k, y) } by {
      prove if has_bit(word, k) { k < word.bit_width() }
      prove (32 * strip + k) >> 5 == strip and (32 * strip + k) & 31 == k
    }
  }
}

proof fn straddle_has_pixels(mask: Mask, left: u32, right: u32, x: Int, y: Int, width: BandWidth) {
  require mask.reads_as(left, 32 * (x >> 5), y, 32)
  require (x & 31) + width <= 32 or mask.reads_as(right, 32 * (x >> 5) + 32, y, 32)
  claim mask.reads_as(straddle(left, right, x & 31), x, y, width)

  prove every k in 0..width {
    has_bit(straddle(left, right, x & 31), k) == mask.pixel(x + k, y)
  } by {
    if k + (x & 31) < 32 {
      bit_is_pixel(mask, left, 32 * (x >> 5), y, 32, k + (x & 31))
    } else {
      bit_is_pixel(mask, right, 32 * (x >> 5) + 32, y, 32, k + (x & 31) - 32)
    }
  }
}

internal proof fn bit_is_pixel(mask: Mask, word: u32, x: Int, y: Int, width: Int, k: Int) {
  require mask.reads_as(word, x, y, width), 0 <= k < width
  claim has_bit(word, k) == mask.pixel(x + k, y)
}

proof fn inner_rows_have_pixels(
  mask: Mask,
  left: [u32],
  right: [u32],
  x: Int,
  y: Int,
  width: BandWidth,
) {
  spec last_strip = (x + width - 1) >> 5

  require 0 <= x < mask.width - 32, 0 <= y < mask.height
  require left.size == right.size, y + left.size <= mask.height + band_rows
  require every k in 0..left.size { left[k] == word_in(mask.words, mask.height, x >> 5, y + k) }
  require every k in 0..left.size {
    right[k] == word_in(mask.words, mask.height, last_strip, y + k)
  }

  claim every k in 0..left.size {
    mask.reads_as(straddle(left[k], right[k], x & 31), x, y + k, width)
  } by {
    word_has_pixels(mask, x >> 5, y + k)
    word_has_pixels(mask, last_strip, y + k)
    straddle_has_pixels(mask, left[k], right[k], x, y + k, width)
  }
}

// A word fits where all of its bits stand for pixels.
proof fn bits_fit(word: u32, width: Extent, height: Extent, strip: Int, y: Int) {
  require strip >= 0, -band_rows <= y < height + band_rows
  require every k in 0..32 {
    if has_bit(word, k) { 0 <= y < height and 32 * strip + k < width }
  }

  claim fits_at(word, width, height, strip * (height + band_rows) + band_rows + y)

  fits_in_strip(word, width, height, strip, y)
  prove word == 0 or has_bit(word, word.bit_width() - 1)
}

// Writing some rows of one strip leaves the other pixels alone.
proof fn write_stays_in_strip(mask: Mask, words: [u32], strip: Int, top: Int, bottom: Int) {
  spec start = strip * (mask.height + band_rows) + band_rows

  require 0 <= strip < mask.strips(), 0 <= top <= bottom <= mask.height + band_rows
  require differs_only_in(mask.words, words, start + top, start + bottom)
  require every y in top..bottom {
    fits_at(word_in(words, mask.height, strip, y), mask.width, mask.height, start + y)
  }

  claim is_padded(words, mask.width, mask.height) by {
    unfold is_padded(mask.words, mask.width, mask.height)
    prove every i, word in words { fits_at(word, mask.width, mask.height, i) } by {
      prove word == word_in(words, mask.height, strip, i - start)
    }
  }

  claim every y in 0..mask.height {
    every x in 0..mask.width {
      (x >> 5 == strip and top <= y < bottom)
        or pixel_in(words, mask.width, mask.height, x, y) == mask.pixel(x, y)
    }
  } by {
    if x >> 5 < strip { mul_monotonic((x >> 5) + 1, strip, mask.height + band_rows) }
    if x >> 5 > strip { mul_monotonic(strip + 1, x >> 5, mask.height + band_rows) }
    prove word_in(words, mask.height, x >> 5, y) == word_in(mask.words, mask.height, x >> 5, y)
  }
}

spec fn differs_only_in(before: [u32], after: [u32], start: Int, end: Int) -> Bool {
  after.size == before.size
    and every i in 0..after.size { start <= i < end or after[i] == before[i] }
}

proof fn narrow_row_is_small(mask: Mask, y: Int) {
  require 0 < mask.width <= max_stamp_width, 0 <= y < mask.height
  claim mask.words[band_rows + y] < 1 << max_stamp_width

  unfold is_padded(mask.words, mask.width, mask.height)
  fits_in_strip(mask.words[band_rows + y], mask.width, mask.height, 0, y)
}

// Returns the rows that a sprite's strokes draw.
internal spec fn Mask.stamp_rows(self) -> [u32] {
  opaque

  require @has_stamp()
  claim result.size == @height and draws(@strokes, result)
  claim every y in 0..@height { @reads_as(result[y], 0, y, 32) } by { word_has_pixels(self, 0, y) }

  @words[band_rows..band_rows + @height]
}
