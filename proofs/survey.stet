// Lemmas that tie a survey's bits to the ways of a body's pixels.

part of survey

// Says that these are the ways of the sprite's band at `corner`, to the end of a push.
spec fn Ways.are_of(self, body: Burial, corner: Point, dx: Int, dy: Int) -> Bool {
  opaque
  every k in 0..band_rows {
    every bit in 0..32 {
      (x, y) = (corner.x + bit, corner.y + k)
      has_bit(@arrived[k], bit) == (body.sprite.pixel(x, y) and body.has_way(x, y, dx, dy))
        and has_bit(@digging[k], bit) == (body.sprite.pixel(x, y) and body.can_dig(x, y, dx, dy))
    }
  }
}

// There are no ways in the row before the first.
spec fn Ways.are_in_row(
  self,
  body: Burial,
  corner: Point,
  farthest: Offset,
  across: Int,
  along: Int,
) -> Bool {
  if along < 0 { return self == Ways {} }
  @are_of(body, corner, signed(across, farthest.x), signed(along, farthest.y))
}

spec fn is_band_of(band: Band, mask: Mask, x: Int, y: Int) -> Bool {
  every k in 0..band_rows { mask.reads_as(band[k], x, y + k, 32) }
}

spec fn band_has_ways(body: Burial, corner: Point, dx: Int, dy: Int) -> Bool {
  opaque
  every y in corner.y..corner.y + band_rows {
    every x in corner.x..corner.x + 32 {
      if body.sprite.pixel(x, y) { body.has_way(x, y, dx, dy) }
    }
  }
}

// Says that the sprite's pixels have ways in its strips before `strip`, and in that one above
// `bottom`.
spec fn has_ways_before(body: Burial, strip: Int, bottom: Int, dx: Int, dy: Int) -> Bool {
  opaque
  every y in 0..body.sprite.height {
    every x in 0..32 * strip + if y < bottom { 32 } else { 0 } {
      if body.sprite.pixel(x, y) { body.has_way(x, y, dx, dy) }
    }
  }
}

spec fn Survey.is_done_before(self, body: Burial, strip: Int, bottom: Int) -> Bool {
  every along in 0..@farthest.y.abs() + 1 {
    every across in 0..@farthest.x.abs() + 1 {
      (dx, dy) = (signed(across, @farthest.x), signed(along, @farthest.y))
      @is_walled_off[row_size * along + across] != has_ways_before(body, strip, bottom, dx, dy)
    }
  }
}

// Says that a band has been added to `before`, for the pushes that come before one.
spec fn Survey.has_added(
  self,
  before: Survey,
  body: Burial,
  corner: Point,
  next_across: Int,
  next_along: Int,
) -> Bool {
  @farthest == before.farthest and every along in 0..@farthest.y.abs() + 1 {
    every across in 0..@farthest.x.abs() + 1 {
      (dx, dy) = (signed(across, @farthest.x), signed(along, @farthest.y))
      is_added = along < next_along or along == next_along and across < next_across
      @is_walled_off[row_size * along + across]
        == (before.is_walled_off[row_size * along + across]
          or is_added and not band_has_ways(body, corner, dx, dy))
    }
  }
}

proof fn step_has_ways(
  body: Burial,
  corner: Point,
  dx: Int,
  dy: Int,
  last: Ways,
  other: Ways,
  pixels: Band,
  solid: Band,
  covered: Band,
) {
  spec next = last.step(other, solid, covered)

  require is_band_of(pixels, body.sprite, corner.x, corner.y)
  require is_band_of(solid, body.ground, body.x + corner.x + dx, body.y + corner.y + dy)
  require is_band_of(covered, body.sprite, corner.x + dx, corner.y + dy)
  require if dx != 0 {
    last.are_of(body, corner, dx - dx.sign(), dy)
  } else {
    last == if dy == 0 { Ways { digging: pixels, arrived: pixels } } else { Ways {} }
  }

  require if dy != 0 { other.are_of(body, corner, dx, dy - dy.sign()) } else { other == Ways {} }

  claim next.are_of(body, corner, dx, dy)

  prove every k in 0..band_rows {
    every bit in 0..32 {
      (x, y) = (corner.x + bit, corner.y + k)
      has_bit(next.arrived[k], bit) == (body.sprite.pixel(x, y) and body.has_way(x, y, dx, dy))
        and has_bit(next.digging[k], bit)
          == (body.sprite.pixel(x, y) and body.can_dig(x, y, dx, dy))
    }
  } by {
    mask.bit_is_pixel(body.sprite, pixels[k], corner.x, corner.y + k, 32, bit)
    mask.bit_is_pixel(body.sprite, covered[k], corner.x + dx, corner.y + dy + k, 32, bit)
    mask.bit_is_pixel(
      body.ground,
      solid[k],
      body.x + corner.x + dx,
      body.y + corner.y + dy + k,
      32,
      bit,
    )
  }
}

proof fn ways_show_band(body: Burial, corner: Point, dx: Int, dy: Int, ways: Ways, pixels: Band) {
  require is_band_of(pixels, body.sprite, corner.x, corner.y), ways.are_of(body, corner, dx, dy)
  claim ways.leaves_behind(pixels) != band_has_ways(body, corner, dx, dy)
}
