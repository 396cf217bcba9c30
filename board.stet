// A map of the places near a body where it would be in the ground. Once that's made, testing a step
// is reading a bit, and a whole line or a whole fall can be tested at once.

import masks
import ./geometry { Point }
import ./mask { Band, BitIndex, Mask, band_rows }

internal const last_row = band_rows - 1
internal type Row = Int where 0 <= it <= last_row

// Bit x of row y is set if the sprite would overlap the ground at `corner` plus (x, y). The bits
// beyond `last_column` mean nothing, since the sprite would reach past the pixels that were read.
internal data Board { corner: Point, last_column: BitIndex, rows: Band }

internal inline fn last_column_for(sprite: Mask) -> BitIndex { 32 - sprite.width }

// The sprite has to have a stamp.
internal inline fn Board.new(
  ground: Mask,
  sprite: Mask,
  corner: Point,
  last_column: BitIndex,
) -> Board {
  pixels = ground.column(corner, sprite.width + last_column, sprite.height + last_row)

  // A pixel of the sprite is blocked wherever the ground is, moved back by that pixel's place.
  var rows = [u32(0); band_rows]
  for stroke in sprite.strokes {
    (first, second) = (stroke.first, stroke.second)
    for k in 0..band_rows {
      drawn = (pixels[first.row + k] >> first.left) | (pixels[second.row + k] >> second.left)
      rows[k] = (rows[k] | drawn) | (rows[k] >> stroke.growth)
    }
  }

  Board { corner, last_column, rows }
}

// Returns a bit for each row, which is set if that place in a column is blocked.
internal inline fn Board.column(self, x: BitIndex) -> u32 {
  bit = u32(1) << x
  masks.bitmask_x16(y => @rows[y] & bit != 0)
}
