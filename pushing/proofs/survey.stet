// Lemmas that tie a survey's bits to the steps of a body's pixels.

part of survey

// These return the last step of a push in a survey.
spec fn sideways_step(farthest: Offset, across: Int, along: Int) -> Step {
  (dx, dy) = (signed(across, farthest.x), signed(along, farthest.y))
  Step { last_dx: signed(across - 1, farthest.x), last_dy: dy, dx, dy }
}

spec fn vertical_step(farthest: Offset, across: Int, along: Int) -> Step {
  (dx, dy) = (signed(across, farthest.x), signed(along, farthest.y))
  Step { last_dx: dx, last_dy: signed(along - 1, farthest.y), dx, dy }
}

// Says that these are the pixels of the sprite's band at `corner` that can dig to a push's end.
spec fn can_all_dig(band: Band, body: Burial, corner: Point, dx: Int, dy: Int) -> Bool {
  opaque
  every k in 0..band_rows {
    every bit in 0..32 {
      (x, y) = (corner.x + bit, corner.y + k)
      has_bit(band[k], bit) == (body.sprite.pixel(x, y) and body.can_dig(x, y, dx, dy))
    }
  }
}

// There are no diggers in the row before the first.
spec fn are_diggers(
  band: Band,
  body: Burial,
  corner: Point,
  farthest: Offset,
  across: Int,
  along: Int,
) -> Bool {
  if along < 0 { return band == no_pixels() }
  can_all_dig(band, body, corner, signed(across, farthest.x), signed(along, farthest.y))
}

spec fn is_cover_band(band: Band, body: Burial, x: Int, y: Int) -> Bool {
  opaque
  every k in 0..band_rows {
    every bit in 0..32 { has_bit(band[k], bit) == body.covers(x + bit, y + k) }
  }
}

spec fn band_can_step(body: Burial, corner: Point, step: Step) -> Bool {
  opaque
  every y in corner.y..corner.y + band_rows {
    every x in corner.x..corner.x + 32 { not body.is_stopped(x, y, step) }
  }
}

// Says that a step stops no pixel in the sprite's strips before `strip`, or in that one above
// `bottom`.
spec fn can_step_before(body: Burial, strip: Int, bottom: Int, step: Step) -> Bool {
  opaque
  every y in 0..body.sprite.height {
    every x in 0..32 * strip + if y < bottom { 32 } else { 0 } { not body.is_stopped(x, y, step) }
  }
}

spec fn Survey.is_done_before(self, body: Burial, strip: Int, bottom: Int) -> Bool {
  every along in 0..@farthest.y.abs() + 1 {
    every across in 0..@farthest.x.abs() + 1 {
      arrival = @arrivals[row_size * along + across]
      (sideways, vertical) =
        (sideways_step(@farthest, across, along), vertical_step(@farthest, across, along))
      (across == 0 or arrival.sideways == can_step_before(body, strip, bottom, sideways))
        and (along == 0 or arrival.vertical == can_step_before(body, strip, bottom, vertical))
    }
  }
}

// Says that a band has been added to `before`, for the pushes that come before one.
spec fn Survey.has_added(
  self,
  before: Survey,
  body: Burial,
  corner: Point,
  next_across: Int,
  next_along: Int,
) -> Bool {
  @farthest == before.farthest and every along in 0..@farthest.y.abs() + 1 {
    every across in 0..@farthest.x.abs() + 1 {
      (now, was) =
        (@arrivals[row_size * along + across], before.arrivals[row_size * along + across])
      (sideways, vertical) =
        (sideways_step(@farthest, across, along), vertical_step(@farthest, across, along))
      if along < next_along or along == next_along and across < next_across {
        (across == 0 or now.sideways == (was.sideways and band_can_step(body, corner, sideways)))
          and (along == 0
            or now.vertical == (was.vertical and band_can_step(body, corner, vertical)))
      } else {
        now == was
      }
    }
  }
}

// Says that a survey shows which steps the whole body can take.
spec fn Survey.shows_steps(self, body: Burial) -> Bool {
  every along in 0..@farthest.y.abs() + 1 {
    every across in 0..@farthest.x.abs() + 1 {
      arrival = @arrivals[row_size * along + across]
      (across == 0 or arrival.sideways == body.can_step(sideways_step(@farthest, across, along)))
        and (along == 0
          or arrival.vertical == body.can_step(vertical_step(@farthest, across, along)))
    }
  }
}

// Says that the steps of `before` have been joined into ways, for the pushes that come before one.
spec fn Survey.has_joined(
  self,
  before: Survey,
  body: Burial,
  next_across: Int,
  next_along: Int,
) -> Bool {
  @farthest == before.farthest and every along in 0..@farthest.y.abs() + 1 {
    every across in 0..@farthest.x.abs() + 1 {
      arrival = @arrivals[row_size * along + across]
      if along < next_along or along == next_along and across < next_across {
        arrival.is_open() == body.has_way(signed(across, @farthest.x), signed(along, @farthest.y))
      } else {
        arrival == before.arrivals[row_size * along + across]
      }
    }
  }
}

proof fn all_bands_show_steps(survey: Survey, body: Burial) {
  require survey.is_done_before(body, (body.sprite.width + 31) >> 5, 0)
  claim survey.shows_steps(body)
}

proof fn band_shows_cover(body: Burial, cover: Mask, band: Band, x: Int, y: Int) {
  require body.has_cover(cover), is_band_of(band, cover, x, y)
  claim is_cover_band(band, body, x, y)
}

proof fn diggers_go_on(
  body: Burial,
  corner: Point,
  dx: Int,
  dy: Int,
  last: Band,
  other: Band,
  pixels: Band,
  next: Band,
) {
  spec (left, top) = (body.x + corner.x + dx, body.y + corner.y + dy)

  require is_band_of(pixels, body.sprite, corner.x, corner.y)
  require bubble_search.are_packed_among(next, either(last, other), body.ground, left, top)
  require if dx != 0 {
    can_all_dig(last, body, corner, dx - dx.sign(), dy)
  } else {
    last == if dy == 0 { pixels } else { no_pixels() }
  }

  require if dy != 0 {
    can_all_dig(other, body, corner, dx, dy - dy.sign())
  } else {
    other == no_pixels()
  }

  claim can_all_dig(next, body, corner, dx, dy)

  prove every k in 0..band_rows {
    every bit in 0..32 {
      (x, y) = (corner.x + bit, corner.y + k)
      has_bit(next[k], bit) == (body.sprite.pixel(x, y) and body.can_dig(x, y, dx, dy))
    }
  }
}

proof fn bands_show_step(
  body: Burial,
  corner: Point,
  step: Step,
  pixels: Band,
  solid: Band,
  covered: Band,
  diggers: Band,
) {
  spec stopped = without(without(both(pixels, solid), covered), diggers)
  spec (left, top) = (corner.x + step.dx, corner.y + step.dy)

  require is_band_of(pixels, body.sprite, corner.x, corner.y)
  require is_band_of(solid, body.ground, body.x + left, body.y + top)
  require is_cover_band(covered, body, left, top)
  require can_all_dig(diggers, body, corner, step.last_dx, step.last_dy)

  claim (solid_rows(stopped) == 0) == band_can_step(body, corner, step)

  prove every k in 0..band_rows {
    every bit in 0..32 {
      has_bit(stopped[k], bit) == body.is_stopped(corner.x + bit, corner.y + k, step)
    }
  }
}
