// Tests whether two masks share a solid pixel.

part of mask

// Says whether any solid pixel of `other`, placed at `at` on this mask, lands on a solid pixel.
pub simd fn Mask.overlaps(self, other: Mask, at: Point) -> Bool {
  claim result == @blocks(other, at.x, at.y)

  if not @is_around(other, at) { return @overlaps_anywhere(other, at) }
  for strip in 0..other.strips() {
    invariant misses_before(self, other, at, strip, 0)  // No earlier strip overlaps.

    if @overlaps_strip(other, at, strip, 0, other.height, is_inner: true) { return true }
  }

  false
}

// Is like `overlaps`, but only looks at the lowest band of `other`, and not near the edges. That's
// a quicker way to find that a tall sprite is in a floor.
internal inline fn Mask.overlaps_feet(self, other: Mask, at: Point) -> Bool {
  claim if result { @blocks(other, at.x, at.y) }

  if not @is_around(other, at) { return false }
  top = max(other.height - band_rows, 0)
  for strip in 0..other.strips() {
    if @overlaps_strip(other, at, strip, top, top + 1, is_inner: true) { return true }
  }

  false
}

// Is like `overlaps`, for a sprite that may be across an edge. It clips each band, which is slower,
// so it's kept apart from the usual case.
simd fn Mask.overlaps_anywhere(self, other: Mask, at: Point) -> Bool {
  claim result == @blocks(other, at.x, at.y)

  area = @area_under(at, other.width, other.height) else return false
  (top, bottom) = (area.top - at.y, area.bottom - at.y)
  for strip in (area.left - at.x) >> 5..(area.right - at.x + 31) >> 5 {
    invariant misses_before(self, other, at, strip, top)  // No earlier strip overlaps.

    if @overlaps_strip(other, at, strip, top, bottom, is_inner: false) { return true }
  }

  false
}

// Says whether `other` is far enough inside this mask's edges for `inner_band` to read under it.
inline fn Mask.is_around(self, other: Mask, at: Point) -> Bool {
  @has_column(at, other.height) and at.x + other.width <= @width - 32
}

// Tests one strip of `other`, in as many bands as it takes to cover its rows from `top` to just
// short of `bottom`. Each call gets its own copy, so `is_inner` costs nothing.
inline fn Mask.overlaps_strip(
  self,
  other: Mask,
  at: Point,
  strip: Int,
  top: Int,
  bottom: Int,
  is_inner: Bool,
) -> Bool {
  proved require 0 <= strip < other.strips(), 0 <= top < bottom <= other.height, at.is_in_range()
  proved require if is_inner { @is_around(other, at) }
  claim if result {
    @blocks(other, at.x, at.y)
  } else if misses_before(self, other, at, strip, top) {
    misses_before(self, other, at, strip, bottom)
  }

  (x, width) = (at.x + 32 * strip, if is_inner { min(other.width - 32 * strip, 32) } else { 32 })
  var shared = no_pixels(), y = top
  while y < bottom {
    invariant if not is_all_zero(shared) {
      @blocks(other, at.x, at.y)
    } else if misses_before(self, other, at, strip, top) {
      misses_before(self, other, at, strip, y)
    }

    mine = if is_inner { @inner_band(x, at.y + y, width) } else { @band(x, at.y + y) }
    theirs = other.rows_from(strip, y)
    proof bands_overlap(self, other, at, strip, y, mine, theirs, width)
    add_shared(edit shared, mine, theirs)
    y += band_rows
  }

  solid_rows(shared) != 0
}

// Visits the x and y of each solid pixel of this mask that a solid pixel of `other` lands on.
internal simd fn Mask.each_overlap(self, other: Mask, at: Point, visit: fn(Size, Size)) {
  area = @area_under(at, other.width, other.height) else return
  for strip in area.left >> 5..=(area.right - 1) >> 5 {
    for y in area.top..area.bottom by band_rows {
      shared = both(other.band(32 * strip - at.x, y - at.y), @rows_from(strip, y))
      var rows = solid_rows(shared)
      while rows != 0 {
        row = rows.trailing_zeros()
        var bits = shared[row]
        while bits != 0 {
          visit(32 * strip + bits.trailing_zeros(), y + row)
          bits &= bits - 1
        }

        rows &= rows - 1
      }
    }
  }
}
