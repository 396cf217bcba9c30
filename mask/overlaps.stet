// Tests whether two masks share a solid pixel.

part of mask

// Says whether any solid pixel of `other`, placed at `at` on this mask, lands on a solid pixel.
pub simd fn Mask.overlaps(self, other: Mask, at: Point) -> Bool {
  claim result == @blocks(other, at.x, at.y)

  if not @has_column(at, other.height) or at.x + other.width > @width - 32 {
    return @overlaps_anywhere(other, at)
  }

  for strip in 0..other.strips() {
    invariant misses_before(self, other, at, strip, 0)  // No earlier strip overlaps.

    width = min(other.width - 32 * strip, 32)
    var shared = no_pixels, y = 0
    while y < other.height {
      invariant if is_all_zero(shared) {
        misses_before(self, other, at, strip, y)
      } else {
        @blocks(other, at.x, at.y)
      }

      mine = @inner_band(at.x + 32 * strip, at.y + y, width)
      theirs = other.rows_from(strip, y)
      proof bands_overlap(self, other, at, strip, y, mine, theirs, width)
      add_shared(edit shared, mine, theirs)
      y += band_rows
    }

    if solid_rows(shared) != 0 { return true }
  }

  false
}

// Is like `overlaps`, but only looks at the lowest band of `other`, and not near the edges.
internal inline fn Mask.overlaps_feet(self, other: Mask, at: Point) -> Bool {
  claim if result { @blocks(other, at.x, at.y) }

  if not @has_column(at, other.height) or at.x + other.width > @width - 32 { return false }
  y = max(other.height - band_rows, 0)
  for strip in 0..other.strips() {
    width = min(other.width - 32 * strip, 32)
    (mine, theirs) = (@inner_band(at.x + 32 * strip, at.y + y, width), other.rows_from(strip, y))
    proof bands_overlap(self, other, at, strip, y, mine, theirs, width)
    var shared = no_pixels
    add_shared(edit shared, mine, theirs)
    if solid_rows(shared) != 0 { return true }
  }

  false
}

// This is slower, since it clips each band.
simd fn Mask.overlaps_anywhere(self, other: Mask, at: Point) -> Bool {
  claim result == @blocks(other, at.x, at.y)

  area = @area_under(at, other.width, other.height) else return false
  for strip in (area.left - at.x) >> 5..(area.right - at.x + 31) >> 5 {
    invariant misses_before(self, other, at, strip, area.top - at.y)  // No earlier strip overlaps.

    var shared = no_pixels, y = area.top
    while y < area.bottom {
      invariant if is_all_zero(shared) {
        misses_before(self, other, at, strip, y - at.y)
      } else {
        @blocks(other, at.x, at.y)
      }

      mine = @band(at.x + 32 * strip, y)
      theirs = other.rows_from(strip, y - at.y)
      proof bands_overlap(self, other, at, strip, y - at.y, mine, theirs, 32)
      add_shared(edit shared, mine, theirs)
      y += band_rows
    }

    if solid_rows(shared) != 0 { return true }
  }

  false
}

// Visits the x and y of each solid pixel of this mask that a solid pixel of `other` lands on.
internal simd fn Mask.each_overlap(self, other: Mask, at: Point, visit: fn(Size, Size)) {
  area = @area_under(at, other.width, other.height) else return
  for strip in area.left >> 5..=(area.right - 1) >> 5 {
    for y in area.top..area.bottom by band_rows {
      shared = both(other.band(32 * strip - at.x, y - at.y), @rows_from(strip, y))
      var rows = solid_rows(shared)
      while rows != 0 {
        row = rows.trailing_zeros()
        var bits = shared[row]
        while bits != 0 {
          visit(32 * strip + bits.trailing_zeros(), y + row)
          bits &= bits - 1
        }

        rows &= rows - 1
      }
    }
  }
}
