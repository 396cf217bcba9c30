// Makes the pixels under a brush solid or empty, and counts those that change.

part of mask

// Makes the pixels under a brush solid or empty, and returns how many of them changed.
internal simd fn Mask.paint(edit self, brush: Mask, at: Point, solid: Bool) -> Size {
  claim @width == old @width and @height == old @height
  claim @is_painted(old self, brush, at, solid)
  claim @pixel_count(@width, @height)
      == (old self).pixel_count(@width, @height) + (if solid { result } else { -result }) by {
    bits_count_pixels(self)
    bits_count_pixels(old self)  // The loop counts bits, and these say that bits are pixels.
  }

  claim if result == 0 { self == old self }

  area = @area_under(at, brush.width, brush.height) else return 0
  @strokes.clear()
  var count = 0
  for strip in area.left >> 5..(area.right + 31) >> 5 {
    invariant is_painted_up_to(self, old self, brush, at, solid, strip, area.top)
    invariant bit_count(@words) == bit_count(old @words) + if solid { count } else { -count }
    invariant count >= 0 and (count > 0 or @words == old @words)

    var y = area.top
    while y < area.bottom {
      invariant is_painted_up_to(self, old self, brush, at, solid, strip, y)

      count += @paint_band(brush, at, solid, strip, y)
      y += band_rows
    }
  }

  count
}

// Paints the band that starts at row `top` of a strip.
inline fn Mask.paint_band(
  edit self,
  brush: Mask,
  at: Point,
  solid: Bool,
  strip: Int,
  top: Int,
) -> u32 {
  proved require 0 <= strip < @strips(), 0 <= top < @height, @strokes.is_empty()
  claim is_band_painted(self, old self, brush, at, solid, strip, top)
  claim bit_count(@words) == bit_count(old @words) + if solid { Int(result) } else { -Int(result) }
  claim if result == 0 { @words == old @words }

  var under = brush.band(32 * strip - at.x, top - at.y)
  spec whole = under
  (columns, rows) = (columns_in(strip, 0, @width), u32(min(@height - top, band_rows)))
  for k in 0..band_rows {
    under[k] &= if u32(k) < rows { columns } else { 0 }
  }

  prove every j in 0..band_rows {
    is_clipped_brush(under[j], @width, @height, brush, at, strip, top + j)
  } by {
    brush_is_clipped(whole[j], columns, @width, @height, brush, at, strip, top + j)
  }

  start = @index(strip, top)
  count = paint_words(edit @words[start..][..band_rows], under, solid)
  proof band_is_painted(old self, @words, under, brush, at, solid, strip, top)
  proof count_after_write(old @words, @words, start, start + band_rows)
  count
}

// Sets or clears the bits of `under` in some words, and returns how many of them changed.
inline fn paint_words(edit words: [u32], under: Band, solid: Bool) -> u32 {
  require words.size == band_rows
  claim every k in 0..band_rows { words[k] == painted_word((old words)[k], under[k], solid) }
  claim bit_count(words) == bit_count(old words) + if solid { Int(result) } else { -Int(result) }
  claim if result == 0 { words == old words }

  color = if solid { u32.max_value() } else { 0 }
  var changed = no_pixels()
  for k in 0..band_rows { changed[k] = under[k] & (words[k] ^ color) }
  for k in 0..band_rows { words[k] ^= changed[k] }
  prove every k in 0..band_rows { words[k] == painted_word((old words)[k], under[k], solid) }
  prove every k in 0..band_rows {
    words[k].count_ones()
        == (old words)[k].count_ones()
          + (if solid { changed[k].count_ones() } else { -changed[k].count_ones() })
      and (changed[k].count_ones() > 0 or words[k] == (old words)[k])
  } by {
    flipping_changes_count((old words)[k], under[k], changed[k], solid)
  }

  var count: u32 = 0
  for k in 0..band_rows {
    invariant bit_count(words[..k])
      == bit_count((old words)[..k]) + if solid { Int(count) } else { -Int(count) }
    invariant if count == 0 {
      every j in 0..k { words[j] == (old words)[j] }
    }

    count += u32(changed[k].count_ones())
  }

  count
}
