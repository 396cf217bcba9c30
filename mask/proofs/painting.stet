// Lemmas that say what painting does to a mask's pixels, and to their count.

part of mask

spec fn bit_count(words: [u32]) -> Int { words.sum(word => word.count_ones()) }

spec fn painted_word(word: u32, under: u32, solid: Bool) -> u32 {
  if solid { word | under } else { word & ~under }
}

// Says that the strips before `strip` are painted, and that one is down to just above `row`.
spec fn is_painted_up_to(
  now: Mask,
  before: Mask,
  brush: Mask,
  at: Point,
  solid: Bool,
  strip: Int,
  row: Int,
) -> Bool {
  opaque
  every y in 0..before.height {
    every x in 0..before.width {
      is_done = x >> 5 < strip or x >> 5 == strip and y < row
      now.pixel(x, y)
        == if is_done and brush.pixel(x - at.x, y - at.y) { solid } else { before.pixel(x, y) }
    }
  }
}

spec fn is_band_painted(
  now: Mask,
  before: Mask,
  brush: Mask,
  at: Point,
  solid: Bool,
  strip: Int,
  top: Int,
) -> Bool {
  opaque
  every y in 0..before.height {
    every x in 0..before.width {
      is_in_band = x >> 5 == strip and top <= y < top + band_rows
      now.pixel(x, y)
        == if is_in_band and brush.pixel(x - at.x, y - at.y) { solid } else { before.pixel(x, y) }
    }
  }
}

// Says that a word has the pixels of a brush that land on one row of a strip, and inside the mask.
spec fn is_clipped_brush(
  word: u32,
  width: Int,
  height: Int,
  brush: Mask,
  at: Point,
  strip: Int,
  y: Int,
) -> Bool {
  opaque
  every k in 0..32 {
    has_bit(word, k)
      == (32 * strip + k < width and y < height and brush.pixel(32 * strip + k - at.x, y - at.y))
  }
}

proof fn brush_is_clipped(
  word: u32,
  columns: u32,
  width: Int,
  height: Int,
  brush: Mask,
  at: Point,
  strip: Int,
  y: Int,
) {
  spec clipped = if y < height { word & columns } else { 0 }

  require brush.reads_as(word, 32 * strip - at.x, y - at.y, 32)
  require every k in 0..32 { has_bit(columns, k) == (32 * strip + k < width) }

  claim is_clipped_brush(clipped, width, height, brush, at, strip, y)
}

proof fn word_is_painted(
  mask: Mask,
  under: u32,
  brush: Mask,
  at: Point,
  solid: Bool,
  strip: Int,
  y: Int,
  k: Int,
) {
  spec x = 32 * strip + k
  spec is_under = x < mask.width and y < mask.height and brush.pixel(x - at.x, y - at.y)

  require 0 <= strip < mask.strips(), 0 <= y < mask.height + band_rows, 0 <= k < 32
  require is_clipped_brush(under, mask.width, mask.height, brush, at, strip, y)

  claim has_bit(painted_word(word_in(mask.words, mask.height, strip, y), under, solid), k)
    == if is_under { solid } else { mask.pixel(x, y) }

  word_has_pixels(mask, strip, y)
}

proof fn band_is_painted(
  mask: Mask,
  words: [u32],
  under: Band,
  brush: Mask,
  at: Point,
  solid: Bool,
  strip: Int,
  top: Int,
) {
  spec start = strip * (mask.height + band_rows) + band_rows + top

  require 0 <= strip < mask.strips(), 0 <= top < mask.height, 0 <= start <= words.size - band_rows
  require differs_only_in(mask.words, words, start, start + band_rows)
  require every j in 0..band_rows {
    is_clipped_brush(under[j], mask.width, mask.height, brush, at, strip, top + j)
  }

  require every j in 0..band_rows {
    words[start + j] == painted_word(mask.words[start + j], under[j], solid)
  }

  claim is_padded(words, mask.width, mask.height)
  claim every y in 0..mask.height {
    every x in 0..mask.width {
      is_in_band = x >> 5 == strip and top <= y < top + band_rows
      pixel_in(words, mask.width, mask.height, x, y)
        == if is_in_band and brush.pixel(x - at.x, y - at.y) { solid } else { mask.pixel(x, y) }
    }
  } by {
    if x >> 5 == strip and top <= y < top + band_rows {
      word_is_painted(mask, under[y - top], brush, at, solid, strip, y, x & 31)
    }
  }

  prove every y in top..top + band_rows {
    fits_at(word_in(words, mask.height, strip, y), mask.width, mask.height, start - top + y)
  } by {
    word = painted_word(word_in(mask.words, mask.height, strip, y), under[y - top], solid)
    prove every k in 0..32 {
      if has_bit(word, k) { y < mask.height and 32 * strip + k < mask.width }
    } by {
      word_is_painted(mask, under[y - top], brush, at, solid, strip, y, k)
    }

    bits_fit(word, mask.width, mask.height, strip, y)
  }
}

proof fn flipping_changes_count(word: u32, under: u32, changed: u32, solid: Bool) {
  require changed == under & (word ^ if solid { u32.max_value() } else { 0 })
  claim (word ^ changed).count_ones()
    == word.count_ones() + if solid { changed.count_ones() } else { -changed.count_ones() }
  claim changed.count_ones() > 0 or changed == 0
}

proof fn count_after_write(before: [u32], after: [u32], start: Int, end: Int) {
  require 0 <= start <= end <= before.size, differs_only_in(before, after, start, end)
  claim bit_count(after) - bit_count(after[start..end])
    == bit_count(before) - bit_count(before[start..end])

  prove after[..start] == before[..start] and after[end..] == before[end..]
}
