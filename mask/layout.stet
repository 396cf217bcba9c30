// Where each pixel is in a mask's words. The comment on `Mask` describes the layout.

part of mask

fn Mask.strips(self) -> Int { strip_count(@width, @height) }

inline fn Mask.index(self, strip: Int, y: Int) -> Int {
  strip * (@height + band_rows) + band_rows + y
}

fn Mask.word(self, strip: Int, y: Int) -> u32 {
  if 0 <= strip < @strips() and 0 <= y < @height { @words[@index(strip, y)] } else { 0 }
}

// A mask with no rows needs no memory, however wide it is.
fn strip_count(width: Extent, height: Extent) -> Int {
  if height > 0 { (width + 31) >> 5 } else { 0 }
}

fn word_count(width: Extent, height: Extent) -> Int {
  strip_count(width, height) * (height + band_rows) + band_rows
}

// Returns the bits of a strip that are from `left` to just short of `right`.
fn columns_in(strip: Int, left: Int, right: Int) -> u32 {
  require 0 <= strip < 1 << 26, 0 <= left < 32 * strip + 32, right > 32 * strip
  claim every k in 0..32 { has_bit(result, k) == (left <= 32 * strip + k < right) }

  span(max(left - 32 * strip, 0), min(right - 32 * strip, 32) - 1)
}

spec fn pixel_in(words: [u32], width: Int, height: Int, x: Int, y: Int) -> Bool {
  opaque

  claim if result { 0 <= x < width and 0 <= y < height }

  0 <= x < width and 0 <= y < height and has_bit(word_in(words, height, x >> 5, y), x & 31)
}

spec fn word_in(words: [u32], height: Int, strip: Int, y: Int) -> u32 {
  words.get(strip * (height + band_rows) + band_rows + y) else 0
}

// Says that every bit which doesn't stand for a pixel is 0.
spec fn is_padded(words: [u32], width: Extent, height: Extent) -> Bool {
  opaque
  every i, word in words { fits_at(word, width, height, i) }
}

spec fn fits_at(word: u32, width: Extent, height: Extent, index: Int) -> Bool {
  opaque
  (strip, row) = (index / (height + band_rows), index % (height + band_rows))
  word == 0 or row >= band_rows and 32 * strip + word.bit_width() <= width
}
