// A map of the places near a body where it would be in the ground. Once that's made, testing a step
// is reading a bit, and a whole line or a whole fall can be tested at once.

part proofs/board

import masks
import ../geometry { Point }
import ../mask { Mask }
import ../mask/bands { Band, band_rows, no_pixels }
import ../mask/bits { BitIndex }
import ./stamp { stroked_row }

pub const last_row = band_rows - 1
pub type BoardRow = Int where 0 <= it <= last_row

// A board has this much room above a body and on each side of its move or walk, if the sprite
// leaves that much. It's enough to see most climbs.
pub const margin = 4

// Bit x of row y is set if the sprite would overlap the ground at `corner` plus (x, y). The bits
// beyond `last_column` mean nothing, since the sprite would reach past the pixels that were read.
pub data Board { corner: Point, last_column: BitIndex, rows: Band }

// Says that this marks just the places where a sprite is in the ground.
pub spec fn Board.shows(self, ground: Mask, sprite: Mask) -> Bool {
  opaque
  every y in 0..band_rows {
    every x in 0..@last_column + 1 {
      has_bit(@rows[y], x) == ground.blocks(sprite, @corner.x + x, @corner.y + y)
    }
  }
}

pub inline fn last_column_for(sprite: Mask) -> BitIndex {
  require sprite.has_stamp()

  32 - sprite.width
}

pub inline fn Board.new(ground: Mask, sprite: Mask, corner: Point, last_column: BitIndex) -> Board {
  proved require sprite.has_stamp(), sprite.width + last_column <= 32, corner.is_in_range()
  claim result.corner == corner and result.last_column == last_column
  claim result.shows(ground, sprite)

  pixels = ground.column(corner, sprite.width + last_column, sprite.height + last_row)

  // A pixel of the sprite is blocked wherever the ground is, moved back by that pixel's place.
  var rows = no_pixels()
  for done, stroke in sprite.strokes {
    invariant every k in 0..band_rows { rows[k] == stroked_row(sprite.strokes, done, pixels, k) }

    (first, second) = (stroke.first, stroke.second)
    for k in 0..band_rows {
      drawn = (pixels[first.row + k] >> first.left) | (pixels[second.row + k] >> second.left)
      rows[k] = (rows[k] | drawn) | (rows[k] >> stroke.growth)
    }
  }

  prove every y in 0..band_rows {
    every x in 0..last_column + 1 {
      has_bit(rows[y], x) == ground.blocks(sprite, corner.x + x, corner.y + y)
    }
  } by {
    stroked_bit_is_overlap(ground, sprite, corner, pixels, sprite.width + last_column, x, y)
  }

  Board { corner, last_column, rows }
}

// Returns a bit for each row, which is set if that place in a column is blocked.
pub inline fn Board.column(self, x: BitIndex) -> u32 {
  claim result < 1 << band_rows
  claim every y in 0..band_rows { has_bit(result, y) == has_bit(@rows[y], x) }

  bit = u32(1) << x
  masks.bitmask_x16(y => @rows[y] & bit != 0)
}

// Counts the clear places under row y of a column, as far as the board's edge.
pub inline fn room_below(column: u32, y: BoardRow) -> Int {
  claim 0 <= result <= last_row - y and (y + result == last_row or has_bit(column, y + result + 1))
  claim every row in 0..band_rows {
    if y < row <= y + result { not has_bit(column, row) }
  }

  (((column | (1 << band_rows)) >> 1) >> y).trailing_zeros()
}

pub inline fn room_above(column: u32, y: BoardRow) -> Int {
  claim 0 <= result <= y and (result == y or has_bit(column, y - result - 1))
  claim every row in 0..band_rows {
    if y - result <= row < y { not has_bit(column, row) }
  }

  y - (column & ((u32(1) << y) - 1)).bit_width()
}

// Returns the highest bit that's set, out of bits 0 to y, or -1 if none is.
pub inline fn last_bit_up_to(word: u32, y: BoardRow) -> Int {
  claim -1 <= result <= y and (result == -1 or has_bit(word, result))
  claim every row in 0..band_rows {
    if result < row <= y { not has_bit(word, row) }
  }

  (word & (u32.max_value() >> (31 - y))).bit_width() - 1
}
