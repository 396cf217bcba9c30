// Lemmas that say what refreshing does to a coarse copy of a mask.

part of mask

// Says that each pixel in an area is now its tile, and that any other is its tile or is unchanged.
internal spec fn is_refreshed(
  now: Mask,
  before: Mask,
  fine: Mask,
  left: Int,
  right: Int,
  top: Int,
  bottom: Int,
) -> Bool {
  every y in 0..before.height {
    every x in 0..before.width {
      is_in_area = left <= x < right and top <= y < bottom
      now.pixel(x, y) == fine.tile(x, y) or not is_in_area and now.pixel(x, y) == before.pixel(x, y)
    }
  }
}

spec fn refreshed_word(word: u32, rows: [u32], y: Int, shift: Int) -> u32 {
  opaque

  require 0 <= shift <= 28, 0 <= y, 8 * y + 8 <= rows.size

  word
    ^ ((word & (u32(0xf) <<% shift)) ^ (nonzero_bytes(union_of(rows[8 * y..8 * y + 8])) <<% shift))
}

proof fn byte_has_bit(word: u32, byte: Int) {
  require 0 <= byte < 4
  claim ((word >> (8 * byte)) & 0xff != 0) == any k in 8 * byte..8 * byte + 8 { has_bit(word, k) }
}

proof fn byte_is_tile(fine: Mask, rows: [u32], strip: Int, y: Int, byte: Int) {
  require rows.size == 8, 0 <= byte < 4
  require every i in 0..8 { fine.reads_as(rows[i], 32 * strip, 8 * y + i, 32) }
  claim has_bit(nonzero_bytes(union_of(rows)), byte) == fine.tile(4 * strip + byte, y)

  union = union_of(rows)
  x = 4 * strip + byte
  byte_has_bit(union, byte)
  prove every k in 8 * byte..8 * byte + 8 {
    every i in 0..8 {
      if has_bit(rows[i], k) { fine.tile(x, y) }
    }
  }

  prove every row in 8 * y..8 * y + 8 {
    every column in 8 * x..8 * x + 8 {
      if fine.pixel(column, row) { (union >> (8 * byte)) & 0xff != 0 }
    }
  } by {
    bit_is_pixel(fine, rows[row - 8 * y], 32 * strip, row, 32, column - 32 * strip)
  }
}

proof fn word_is_refreshed(
  word: u32,
  fine: Mask,
  rows: [u32],
  strip: Int,
  top: Int,
  y: Int,
  k: Int,
) {
  spec x = 32 * (strip >> 3) + k

  require top <= y, 8 * (y - top) + 8 <= rows.size, 0 <= k < 32, strip >= 0
  require every i in 0..rows.size { fine.reads_as(rows[i], 32 * strip, 8 * top + i, 32) }

  claim has_bit(refreshed_word(word, rows, y - top, 4 * (strip & 7)), k)
    == if 4 * strip <= x < 4 * strip + 4 { fine.tile(x, y) } else { has_bit(word, k) }

  eight = rows[8 * (y - top)..8 * (y - top) + 8]
  if 4 * strip <= x < 4 * strip + 4 { byte_is_tile(fine, eight, strip, y, x - 4 * strip) }
}

proof fn strip_is_refreshed(
  mask: Mask,
  words: [u32],
  fine: Mask,
  rows: [u32],
  strip: Int,
  top: Int,
  bottom: Int,
) {
  spec start = (strip >> 3) * (mask.height + band_rows) + band_rows + top

  require mask.width == (fine.width + 7) >> 3, mask.height == (fine.height + 7) >> 3
  require 0 <= strip < fine.strips(), 0 <= top < bottom <= mask.height
  require rows.size == 8 * (bottom - top), 0 <= start <= words.size - (bottom - top)
  require every i in 0..rows.size {
    rows[i] == word_in(fine.words, fine.height, strip, 8 * top + i)
  }

  require differs_only_in(mask.words, words, start, start + bottom - top)
  require every j in 0..bottom - top {
    words[start + j] == refreshed_word(mask.words[start + j], rows, j, 4 * (strip & 7))
  }

  claim is_padded(words, mask.width, mask.height)
  claim every y in 0..mask.height {
    every x in 0..mask.width {
      pixel_in(words, mask.width, mask.height, x, y)
        == if 4 * strip <= x < 4 * strip + 4 and top <= y < bottom {
          fine.tile(x, y)
        } else {
          mask.pixel(x, y)
        }
    }
  }

  coarse = strip >> 3
  prove every i in 0..rows.size { fine.reads_as(rows[i], 32 * strip, 8 * top + i, 32) }

  prove every y in top..bottom {
    every k in 0..32 {
      has_bit(word_in(words, mask.height, coarse, y), k)
        == if 4 * strip <= 32 * coarse + k < 4 * strip + 4 {
          fine.tile(32 * coarse + k, y)
        } else {
          mask.pixel(32 * coarse + k, y)
        }
    }
  } by {
    word = word_in(mask.words, mask.height, coarse, y)
    word_is_refreshed(word, fine, rows, strip, top, y, k)
    word_has_pixels(mask, coarse, y)
  }

  prove every y in top..bottom {
    fits_at(word_in(words, mask.height, coarse, y), mask.width, mask.height, start - top + y)
  } by {
    bits_fit(word_in(words, mask.height, coarse, y), mask.width, mask.height, coarse, y)
  }
}

internal proof fn tile_is_unchanged(now: Mask, before: Mask, changed: Area, x: Int, y: Int) {
  require now.is_same_outside(before, changed)
  require 8 * x + 8 <= changed.left
    or 8 * x >= changed.right
    or 8 * y + 8 <= changed.top
    or 8 * y >= changed.bottom
  claim now.tile(x, y) == before.tile(x, y)
}

internal proof fn same_pixels_have_same_tiles(tiles: Mask, now: Mask, before: Mask) {
  require now == before, tiles.is_tiles_of(before)
  claim tiles.is_tiles_of(now)
}

internal proof fn blank_tiles_are_blank(tiles: Mask, fine: Mask, area: Area) {
  require tiles.is_tiles_of(fine)
  claim if tiles.is_blank(
    area.left >> 3,
    area.top >> 3,
    (area.right + 7) >> 3,
    (area.bottom + 7) >> 3,
  ) {
    fine.is_blank(area.left, area.top, area.right, area.bottom)
  } by {
    prove every y in area.top..area.bottom {
      every x in area.left..area.right { not fine.pixel(x, y) }
    } by {
      pixel_marks_tile(tiles, fine, x, y)
    }
  }
}

internal proof fn pixel_marks_tile(tiles: Mask, fine: Mask, x: Int, y: Int) {
  require tiles.is_tiles_of(fine)
  claim if fine.pixel(x, y) { tiles.pixel(x >> 3, y >> 3) }
}
