// What it means to move a body, one step at a time and with no shortcuts. Nothing here runs.
// `move` is proved to give the same answers.

part walking, proofs/face, proofs/walk_steps, proofs/whole_walks, proofs/trip, proofs/moving

import ../geometry { Area, Direction, Offset, Point }
import ../mask { Mask }
import ../quick/route { Route, is_route, no_steps }
import ../terrain { Ending, Gait, Moved, WalkOptions, Walked, face_columns, face_columns_below }
import ./track { Track, goes_sideways, passes, signed, step_count }

// A body that moves or walks, and the ground that it's on.
pub spec data Mover { ground: Mask, sprite: Mask, gait: Gait }

// Where a body has got to, and whether any of its steps along each axis were left out.
pub spec data Outcome { x: Int, y: Int, blocked_x: Bool = false, blocked_y: Bool = false }

pub spec fn Outcome.of(moved: Moved) -> Outcome {
  Outcome { x: moved.at.x, y: moved.at.y, blocked_x: moved.blocked_x, blocked_y: moved.blocked_y }
}

pub spec fn Mover.move(self, from: Point, offset: Offset) -> Outcome {
  @finish(offset, 0, 0, Outcome { x: from.x, y: from.y })
}

// Takes the steps that are left of a line, after `across` sideways and `along` up or down.
pub spec fn Mover.finish(self, offset: Offset, across: Int, along: Int, now: Outcome) -> Outcome {
  opaque

  decreases step_count(offset) - across - along

  if across + along >= step_count(offset) { return now }
  if goes_sideways(offset, across, along) {
    @finish(offset, across + 1, along, @step_sideways(now, signed(1, offset.x)))
  } else {
    @finish(offset, across, along + 1, @step_vertically(now, signed(1, offset.y)))
  }
}

pub spec fn Mover.step_sideways(self, now: Outcome, sign: Int) -> Outcome {
  opaque
  if not @is_blocked(now.x + sign, now.y) { return Outcome { ..now, x: now.x + sign } }
  top = @foothold(now.x, now.y, sign) else return Outcome { ..now, blocked_x: true }
  Outcome { ..now, x: now.x + sign, y: top }
}

pub spec fn Mover.step_vertically(self, now: Outcome, sign: Int) -> Outcome {
  opaque
  if not @is_blocked(now.x, now.y + sign) { return Outcome { ..now, y: now.y + sign } }
  if sign > 0 and @slips(now.x, now.y, -1) { return Outcome { ..now, x: now.x - 1, y: now.y + 1 } }
  if sign > 0 and @slips(now.x, now.y, 1) { return Outcome { ..now, x: now.x + 1, y: now.y + 1 } }
  Outcome { ..now, blocked_y: true }
}

pub spec fn Mover.is_blocked(self, x: Int, y: Int) -> Bool { @ground.blocks(@sprite, x, y) }

// A body doesn't climb onto a steep face, since it would only slip back.
pub spec fn Mover.foothold(self, x: Int, y: Int, sign: Int) -> Int? {
  top = try @climb(x, y, sign)
  if @is_on_face(x + sign, top, -sign) { none } else { top }
}

// Returns the row that a body can climb to, if it's standing and the ledge is neither too high nor
// the start of too steep a slope.
pub spec fn Mover.climb(self, x: Int, y: Int, sign: Int) -> Int? {
  if not @is_blocked(x, y + 1) { return none }
  top = try @ledge(x, y, sign, y - @gait.max_step)
  if @evens_out(x + sign, top, sign, y, 1) { top } else { none }
}

// Returns the first row where a body that rises through clear places can go one pixel sideways.
pub spec fn Mover.ledge(self, x: Int, y: Int, sign: Int, highest: Int) -> Int? {
  decreases y - highest + 1
  claim if result is some(top) { highest <= top <= y and not @is_blocked(x + sign, top) }

  if y < highest or @is_blocked(x, y) { return none }
  if @is_blocked(x + sign, y) { @ledge(x, y - 1, sign, highest) } else { y }
}

// Says whether a body that has come `run` pixels from row `start` can go on until its average slope
// is gentle enough, with no ledge higher than a step, and without rising too much on the way.
pub spec fn Mover.evens_out(self, x: Int, y: Int, sign: Int, start: Int, run: Int) -> Bool {
  decreases 100 * @gait.max_step - run

  if 100 * (start - y) <= @gait.max_grade * run { return true }

  // No climb gets this far without evening out. Saying so shows that the recursion ends.
  if run >= 100 * @gait.max_step { return false }
  next = @ledge(x, y, sign, max(y - @gait.max_step, start - @max_rise(run + 1))) else return false
  @evens_out(x + sign, next, sign, start, run + 1)
}

// Until a slope evens out, it may rise by one step, or by as much as the steepest slope would in
// whole pixels.
pub spec fn Mover.max_rise(self, run: Int) -> Int {
  max(@gait.max_step, (@gait.max_grade * run).ceil_div(100))
}

// A body slips away from a wall that it can't climb, if the other side drops too steeply. It also
// slips down a steep face.
pub spec fn Mover.slips(self, x: Int, y: Int, outward: Int) -> Bool {
  @is_blocked(x - outward, y)
      and @is_shaft(x + outward, y, y + @gait.max_grade / 100 + 1)
      and @climb(x, y, -outward) is none
    or @is_on_face(x, y, outward)
}

// A steep face has a ledge in each of its columns, and no part of it that the body is on rises by a
// whole pixel less than a slope of `face_grade` would. That shortfall is its lag, in hundredths.
pub spec fn Mover.is_on_face(self, x: Int, y: Int, outward: Int) -> Bool {
  opaque

  claim if result and outward.abs() == 1 {
    @is_blocked(x - outward, y) and @is_shaft(x + outward, y, y + 1)
  } by {
    descent_needs_rise(self, Descent { x, y, outward, row: y })
  }

  @drops_steeply(Descent { x, y, outward, row: y })
}

// The face below (x, y) has been followed for `run` columns, down to `row`.
pub spec data Descent { x: Int, y: Int, outward: Int, row: Int, run: Int = 0, worst_lag: Int = 0 }

// A sheer drop ends the part that's below the body, and more of the part above counts instead.
pub spec fn Mover.drops_steeply(self, so_far: Descent) -> Bool {
  opaque

  decreases face_columns_below - so_far.run

  Descent { x, y, outward, row, run, worst_lag } = so_far
  next = x + signed(run + 1, outward)
  if run >= face_columns_below or @is_shaft(next, row, row + @gait.face_ledge() + 1) {
    return @rises_steeply(x, y, -outward, face_columns - run, worst_lag)
  }

  if @is_blocked(next, row) or @is_blocked(next, row + 1) { return false }
  lower = @landing(next, row) else return false
  lag = @gait.face_grade() * (run + 1) - 100 * (lower - y)
  lag < 100 and @drops_steeply(Descent {
    ..so_far,
    row: lower,
    run: run + 1,
    worst_lag: max(worst_lag, lag),
  })
}

pub spec fn Mover.rises_steeply(self, x: Int, y: Int, sign: Int, columns: Int, lag: Int) -> Bool {
  opaque

  decreases columns

  if columns <= 0 { return true }
  top = @ledge(x, y, sign, y - @gait.face_ledge()) else return false
  next_lag = lag + @gait.face_grade() - 100 * (y - top)
  top < y and next_lag < 100 and @rises_steeply(x + sign, top, sign, columns - 1, next_lag)
}

// Says that a body is clear in each row of a column, from `top` to `bottom`.
pub spec fn Mover.is_shaft(self, x: Int, top: Int, bottom: Int) -> Bool {
  every y in top..bottom + 1 { not @is_blocked(x, y) }
}
