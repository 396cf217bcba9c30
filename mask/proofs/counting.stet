// Lemmas that show that a mask has as many solid pixels as its words have bits set.

part of mask

proof fn bits_count_pixels(mask: Mask) {
  claim bit_count(mask.words) == mask.pixel_count(mask.width, mask.height)

  strips_count_pixels(mask, mask.strips())
  prove every y in 0..mask.height {
    mask.row_count(32 * mask.strips(), y) == mask.row_count(mask.width, y)
  }
}

proof fn strips_count_pixels(mask: Mask, strips: Int) {
  spec end = strips * (mask.height + band_rows) + band_rows

  require 0 <= strips <= mask.strips()

  claim 0 <= end <= mask.words.size
    and bit_count(mask.words[..end]) == mask.pixel_count(32 * strips, mask.height)

  if strips == 0 {
    prove every i in 0..band_rows { mask.words[i] == 0 }
  } else {
    strips_count_pixels(mask, strips - 1)
    rows_count_pixels(mask, strips - 1, mask.height + band_rows)
  }
}

proof fn rows_count_pixels(mask: Mask, strip: Int, rows: Int) {
  spec start = strip * (mask.height + band_rows) + band_rows
  spec bottom = min(rows, mask.height)

  require 0 <= strip < mask.strips(), 0 <= rows <= mask.height + band_rows
  require 0 <= start, start + rows <= mask.words.size
  decreases rows

  claim bit_count(mask.words[..start + rows]) - bit_count(mask.words[..start])
    == mask.pixel_count(32 * strip + 32, bottom) - mask.pixel_count(32 * strip, bottom)

  if rows > 0 {
    word = mask.words[start + rows - 1]
    rows_count_pixels(mask, strip, rows - 1)
    word_counts_pixels(mask, word, 32 * strip, rows - 1, 32)
    ones_are_bits(word)
    one_more_row(mask, 32 * strip, rows - 1)
    one_more_row(mask, 32 * strip + 32, rows - 1)
  }
}

proof fn one_more_row(mask: Mask, right: Int, y: Int) {
  require y >= 0
  claim mask.pixel_count(right, y + 1) == mask.pixel_count(right, y) + mask.row_count(right, y)
  claim if y >= mask.height { mask.row_count(right, y) == 0 }
}

proof fn word_counts_pixels(mask: Mask, word: u32, x: Int, y: Int, bits: Int) {
  require mask.reads_as(word, x, y, 32), x >= 0, 0 <= bits <= 32
  decreases bits
  claim mask.row_count(x + bits, y) == mask.row_count(x, y) + ones_below(word, bits)

  if bits > 0 { word_counts_pixels(mask, word, x, y, bits - 1) }
}

spec fn ones_below(word: u32, end: Int) -> Int { range_list(0, end).count(k => has_bit(word, k)) }

proof fn ones_are_bits(word: u32) { claim word.count_ones() == ones_below(word, 32) }
