// A picture with one bit for each pixel. It serves as a sprite, as a brush and as the ground.
//
// This file has the type, and the terms that claims about it use. Its methods are in mask/.

part mask/layout, mask/loading, mask/making, mask/overlaps, mask/painting, mask/reading, mask/tiles
part mask/proofs/counting, mask/proofs/layout, mask/proofs/overlaps, mask/proofs/painting
part mask/proofs/tiles

import masks

import ./geometry { Area, Point }
import ./mask/bands {
  Band, add_shared, are_apart, band_rows, both, is_all_zero, join_bands, no_pixels, solid_rows,
}
import ./mask/bits { nonzero_bytes, span, straddle, union_of }
import ./quick/stamp { Stroke, draws, max_stamp_height, max_stamp_width, strokes_of }

// A width or a height. The limit leaves room to multiply two of them in an Int.
pub type Extent = Int where 0 <= it <= 1 << 31

// The pixels are cut into strips that are 32 wide, so that a strip's row is one word, with its
// leftmost pixel in the lowest bit. A strip's rows are stored one after another, so a sprite covers
// one or two short runs of memory, however wide the terrain is.
//
// Every bit outside the picture is 0. There's a band of empty rows before and after each strip, so
// a band that hangs over an edge is read like any other.
pub type Mask {
  pub readonly width: Extent,
  pub readonly height: Extent,
  words: List<u32>,
  internal readonly strokes: List<Stroke> = [],  // Only a small mask that's never painted has any.
}
  where words.size == word_count(width, height),
    strokes.size == 0 or 0 < width <= max_stamp_width and 0 < height <= max_stamp_height
  claim is_padded(@words, @width, @height)
  claim @strokes.is_empty() or draws(@strokes, @words[band_rows..band_rows + @height])

// Says whether a pixel is solid. Every claim about masks and ground comes down to this.
pub spec fn Mask.pixel(self, x: Int, y: Int) -> Bool { pixel_in(@words, @width, @height, x, y) }

// Counts the solid pixels that are to the left of `right` and above `bottom`.
pub spec fn Mask.pixel_count(self, right: Int, bottom: Int) -> Int {
  range_list(0, bottom).sum(y => @row_count(right, y))
}

spec fn Mask.row_count(self, right: Int, y: Int) -> Int {
  range_list(0, right).count(x => @pixel(x, y))
}

// Says whether a sprite at (x, y) has a solid pixel on one of this mask's.
pub spec fn Mask.blocks(self, sprite: Mask, x: Int, y: Int) -> Bool {
  opaque

  claim if result { -sprite.width < x < @width and -sprite.height < y < @height }

  any row in 0..sprite.height {
    any column in 0..sprite.width { sprite.pixel(column, row) and @pixel(x + column, y + row) }
  }
}

// Says that this is `before` with every pixel under a brush made solid or empty, and no other
// changed.
pub spec fn Mask.is_painted(self, before: Mask, brush: Mask, at: Point, solid: Bool) -> Bool {
  @width == before.width and @height == before.height and every y in 0..@height {
    every x in 0..@width {
      @pixel(x, y) == if brush.pixel(x - at.x, y - at.y) { solid } else { before.pixel(x, y) }
    }
  }
}

// Says that no pixel of a rectangle is solid.
internal spec fn Mask.is_blank(self, left: Int, top: Int, right: Int, bottom: Int) -> Bool {
  opaque
  every y in top..bottom {
    every x in left..right { not @pixel(x, y) }
  }
}

// Says whether any pixel of a tile is solid.
internal spec fn Mask.tile(self, x: Int, y: Int) -> Bool {
  opaque

  claim if result { 0 <= 8 * x < @width and 0 <= 8 * y < @height }

  any row in 8 * y..8 * y + 8 {
    any column in 8 * x..8 * x + 8 { @pixel(column, row) }
  }
}

// Says that this has a pixel for each tile of `fine`, which is solid if any of the tile is.
internal spec fn Mask.is_tiles_of(self, fine: Mask) -> Bool {
  opaque

  claim if result {
    @width == (fine.width + 7) >> 3 and @height == (fine.height + 7) >> 3 and @strokes.is_empty()
  }

  @width == (fine.width + 7) >> 3
    and @height == (fine.height + 7) >> 3
    and @strokes.is_empty()
    and every y in 0..@height {
      every x in 0..@width { @pixel(x, y) == fine.tile(x, y) }
    }
}

// Says that an area has some pixels, and that they're all inside this mask.
internal spec fn Mask.holds(self, area: Area) -> Bool {
  0 <= area.left < area.right <= @width and 0 <= area.top < area.bottom <= @height
}

internal spec fn Mask.is_same_outside(self, other: Mask, area: Area) -> Bool {
  opaque

  claim if result { @width == other.width and @height == other.height }

  @width == other.width and @height == other.height and every y in 0..@height {
    every x in 0..@width {
      area.left <= x < area.right and area.top <= y < area.bottom
        or @pixel(x, y) == other.pixel(x, y)
    }
  }
}

// Says that a word's lowest bits are the `width` pixels from (x, y) rightward.
internal spec fn Mask.reads_as(self, word: u32, x: Int, y: Int, width: Int) -> Bool {
  opaque
  every k in 0..width { has_bit(word, k) == @pixel(x + k, y) }
}

// Says that a band has a mask's pixels from (x, y) on.
internal spec fn is_band_of(band: Band, mask: Mask, x: Int, y: Int) -> Bool {
  every k in 0..band_rows { mask.reads_as(band[k], x, y + k, 32) }
}

// The strokes are only another form of the pixels.
Mask is Equal {
  fn equals(self, other: Mask) -> Bool {
    @width == other.width and @height == other.height and @words == other.words
  }
}

internal inline fn Mask.has_stamp(self) -> Bool { not @strokes.is_empty() }

// Returns the part of this mask that a rectangle covers, or none if it misses. `at` may be any
// point, so nothing is added to it until it's known to be near.
internal fn Mask.area_under(self, at: Point, width: Size, height: Size) -> Area? {
  if at.x >= @width or at.y >= @height { return none }
  area = Area {
    left: max(at.x, 0),
    top: max(at.y, 0),
    right: min(at.x + width, @width),
    bottom: min(at.y + height, @height),
  }

  if area.left < area.right and area.top < area.bottom { area } else { none }
}
