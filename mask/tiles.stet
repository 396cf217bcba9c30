// Makes and refreshes a coarse copy of a mask, with a pixel for each tile of 8 by 8. The terrain's
// summary is a stack of these.

part of mask

// Returns a mask with a pixel for each tile of this one, which is solid if any of the tile is.
internal fn Mask.tiles(self) -> Mask {
  claim result.is_tiles_of(self)

  var coarse = Mask.empty(@width.ceil_div(8), @height.ceil_div(8))
  if @height == 0 { return coarse }
  _ = coarse.refresh_tiles(self, Area {
    left: 0,
    top: 0,
    right: coarse.width,
    bottom: coarse.height,
  })

  coarse
}

// Makes an area of this mask match `fine.tiles()`, and says whether that changed it. Eight rows of
// one of its strips are four bits here.
internal fn Mask.refresh_tiles(edit self, fine: Mask, area: Area) -> Bool {
  require @width == (fine.width + 7) >> 3, @height == (fine.height + 7) >> 3
  proved require 0 <= area.left <= area.right <= @width, 0 <= area.top < area.bottom <= @height
  proved require @strokes.is_empty()
  claim is_refreshed(self, old self, fine, area.left, area.right, area.top, area.bottom)
  claim result or identical(self, old self)

  var changed: u32 = 0
  for strip in area.left >> 2..(area.right + 3) >> 2 {
    invariant is_refreshed(self, old self, fine, area.left, 4 * strip, area.top, area.bottom)

    changed |= @refresh_strip(fine, strip, area.top, area.bottom)
  }

  changed != 0
}

// Refreshes the four columns that stand for one strip of `fine`. Returns 0 if nothing changed.
inline fn Mask.refresh_strip(edit self, fine: Mask, strip: Int, top: Int, bottom: Int) -> u32 {
  proved require @width == (fine.width + 7) >> 3, @height == (fine.height + 7) >> 3
  require 0 <= strip < fine.strips(), 0 <= top < bottom <= @height
  proved require @strokes.is_empty()
  claim is_refreshed(self, old self, fine, 4 * strip, 4 * strip + 4, top, bottom)
  claim result != 0 or @words == old @words

  rows = fine.words[fine.index(strip, 8 * top)..fine.index(strip, 8 * bottom)]
  (start, end) = (@index(strip >> 3, top), @index(strip >> 3, bottom))
  changed = refresh_words(edit @words[start..end], rows, 4 * (strip & 7))
  proof strip_is_refreshed(old self, @words, fine, rows, strip, top, bottom)
  changed
}

// Sets the four bits of each word that start at `shift`, from eight of the rows.
inline fn refresh_words(edit words: [u32], rows: [u32], shift: Int) -> u32 {
  require 0 <= shift <= 28
  proved require rows.size == 8 * words.size
  claim every y in 0..words.size { words[y] == refreshed_word((old words)[y], rows, y, shift) }
  claim result != 0 or words == old words

  var changed: u32 = 0
  for y in 0..words.size {
    invariant changed != 0 or words == old words

    solid = union_of(rows[8 * y..8 * y + 8])
    difference = (words[y] & (u32(0xf) << shift)) ^ (nonzero_bytes(solid) << shift)
    words[y] ^= difference
    changed |= difference
  }

  changed
}
