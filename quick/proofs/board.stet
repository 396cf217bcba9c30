// Lemmas that tie a board's bits to overlaps.

part of board

proof fn stroked_bit_is_overlap(
  ground: Mask,
  sprite: Mask,
  corner: Point,
  pixels: [u32],
  width: Int,
  x: Int,
  y: BoardRow,
) {
  spec is_marked = has_bit(stroked_row(sprite.strokes, sprite.strokes.size, pixels, y), x)
  spec is_blocked = ground.blocks(sprite, corner.x + x, corner.y + y)

  require sprite.has_stamp(), pixels.size == 64, 0 <= x, sprite.width + x <= width <= 32
  require every k in 0..sprite.height + last_row {
    ground.reads_as(pixels[k], corner.x, corner.y + k, width)
  }

  claim is_marked == is_blocked

  rows = sprite.stamp_rows()
  stamp.strokes_find_shared_pixels(sprite.strokes, rows, pixels, x, y)
  prove every row in 0..sprite.height {
    every column in 0..32 {
      stamp.is_shared(rows, pixels, x, y, column, row)
        == (sprite.pixel(column, row) and ground.pixel(corner.x + x + column, corner.y + y + row))
    }
  }
}
