// Lemmas that say what tests on whole words show about pixels.

part of mask

// Says that a sprite misses the ground in its strips before `strip`, and in that one above
// `bottom`.
internal spec fn misses_before(
  ground: Mask,
  sprite: Mask,
  at: Point,
  strip: Int,
  bottom: Int,
) -> Bool {
  opaque
  every row in 0..sprite.height {
    every column in 0..32 * strip + if row < bottom { 32 } else { 0 } {
      not (sprite.pixel(column, row) and ground.pixel(at.x + column, at.y + row))
    }
  }
}

internal proof fn bands_overlap(
  ground: Mask,
  sprite: Mask,
  at: Point,
  strip: Int,
  top: Int,
  mine: Band,
  theirs: [u32],
  width: Int,
) {
  spec x = at.x + 32 * strip

  require theirs.size == band_rows, width >= min(sprite.width - 32 * strip, 32)
  require every k in 0..band_rows { ground.reads_as(mine[k], x, at.y + top + k, width) }
  require every k in 0..band_rows { sprite.reads_as(theirs[k], 32 * strip, top + k, 32) }

  claim are_apart(mine, theirs) or ground.blocks(sprite, at.x, at.y)

  claim if are_apart(mine, theirs) and misses_before(ground, sprite, at, strip, top) {
    misses_before(ground, sprite, at, strip, top + band_rows)
  } by {
    prove every row in top..top + band_rows {
      every column in 32 * strip..32 * strip + 32 {
        if sprite.pixel(column, row) { not ground.pixel(at.x + column, at.y + row) }
      }
    } by {
      (k, bit) = (row - top, column - 32 * strip)
      shared_bit(mine[k], theirs[k], bit)
    }
  }
}

internal proof fn shared_bit(one: u32, other: u32, k: Int) {
  claim if has_bit(one, k) and has_bit(other, k) { one & other != 0 }
  claim if one & other != 0 and k == (one & other).trailing_zeros() {
    k < 32 and has_bit(one, k) and has_bit(other, k)
  }
}

proof fn band_is_blank(mask: Mask, area: Area, band: Band, width: Int, columns: u32, rows: u32) {
  require area.right - area.left <= width <= 32, area.bottom - area.top <= band_rows
  require every k in 0..band_rows { mask.reads_as(band[k], area.left, area.top + k, width) }
  require every k in 0..area.right - area.left { has_bit(columns, k) }
  require every k in 0..band_rows { has_bit(rows, k) == (band[k] & columns != 0) }
  claim if rows.trailing_zeros() >= area.bottom - area.top {
    mask.is_blank(area.left, area.top, area.right, area.bottom)
  } by {
    prove every y in area.top..area.bottom {
      every x in area.left..area.right { not mask.pixel(x, y) }
    } by {
      prove not has_bit(rows, y - area.top)
    }
  }
}

internal proof fn blank_area_is_clear(ground: Mask, sprite: Mask, area: Area, x: Int, y: Int) {
  require ground.is_blank(area.left, area.top, area.right, area.bottom)
  require area.left <= x <= area.right - sprite.width, area.top <= y <= area.bottom - sprite.height
  claim not ground.blocks(sprite, x, y)
}
