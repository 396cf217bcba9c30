// Lemmas that let code take many of a mover's steps at once.

part of moving

pub spec fn Mover.step(self, now: Outcome, side: Direction) -> Outcome {
  if side.is_sideways() { @step_sideways(now, side.x) } else { @step_vertically(now, side.y) }
}

// Says that a step from here is blocked, and that there's no way around.
pub spec fn Mover.is_stuck(self, x: Int, y: Int, side: Direction) -> Bool {
  opaque
  @is_blocked(x + side.x, y + side.y) and match side {
    :left | :right => @foothold(x, y, side.x) is none
    :down => not @slips(x, y, -1) and not @slips(x, y, 1)
    :up => true
  }
}

// Says that a step from `at` is blocked, and that the body gets around that to `place`.
pub spec fn Mover.detours(self, at: Point, side: Direction, place: Point) -> Bool {
  opaque
  @is_blocked(at.x + side.x, at.y + side.y) and match side {
    :left | :right => place.x == at.x + side.x and @foothold(at.x, at.y, side.x) == place.y
    :down =>
      (place.x - at.x).abs() == 1 and place.y == at.y + 1 and @slips(at.x, at.y, place.x - at.x)
    :up => false
  }
}

pub proof fn stuck_step_is_lost(mover: Mover, now: Outcome, side: Direction) {
  require mover.is_stuck(now.x, now.y, side)
  claim mover.step(now, side)
    == if side.is_sideways() {
      Outcome { ..now, blocked_x: true }
    } else {
      Outcome { ..now, blocked_y: true }
    }
}

pub proof fn detour_is_step(mover: Mover, now: Outcome, at: Point, side: Direction, place: Point) {
  require mover.detours(at, side, place), now.x == at.x, now.y == at.y
  claim mover.step(now, side) == Outcome { ..now, x: place.x, y: place.y }
}

pub proof fn takes_next_step(mover: Mover, offset: Offset, across: Int, along: Int, now: Outcome) {
  claim mover.finish(offset, across, along, now)
    == if across + along >= step_count(offset) {
      now
    } else if goes_sideways(offset, across, along) {
      mover.finish(offset, across + 1, along, mover.step_sideways(now, signed(1, offset.x)))
    } else {
      mover.finish(offset, across, along + 1, mover.step_vertically(now, signed(1, offset.y)))
    }
}

// A body goes straight along any part of a track that's clear.
pub proof fn follows_clear_track(
  mover: Mover,
  way: Track,
  across: Int,
  along: Int,
  later_across: Int,
  later_along: Int,
  now: Outcome,
) {
  spec offset = way.offset
  spec later = Outcome {
    ..now,
    x: way.x + signed(later_across, offset.x),
    y: way.y + signed(later_along, offset.y),
  }

  require identical(way.ground, mover.ground), identical(way.sprite, mover.sprite)
  require now.x == way.x + signed(across, offset.x), now.y == way.y + signed(along, offset.y)
  require passes(offset, across, along), passes(offset, later_across, later_along)
  require across + along <= later_across + later_along,
    way.is_clear(across + along, later_across + later_along)
  decreases later_across + later_along - across - along

  claim mover.finish(offset, across, along, now)
    == mover.finish(offset, later_across, later_along, later)

  track.places_are_in_order(offset, across, along, later_across, later_along)
  if across + along < later_across + later_along {
    (i, j) = if goes_sideways(offset, across, along) {
      (across + 1, along)
    } else {
      (across, along + 1)
    }

    next = Outcome { ..now, x: way.x + signed(i, offset.x), y: way.y + signed(j, offset.y) }
    track.step_stays_on_line(offset, across, along)
    track.place_is_clear(way, across + along, later_across + later_along, i, j)
    follows_clear_track(mover, way, i, j, later_across, later_along, next)
  }
}

// Steps that would change nothing can be dropped.
pub proof fn drops_lost_steps(
  mover: Mover,
  offset: Offset,
  across: Int,
  along: Int,
  later_across: Int,
  later_along: Int,
  now: Outcome,
) {
  require passes(offset, across, along), passes(offset, later_across, later_along)
  require across <= later_across, along <= later_along
  require across == later_across or mover.step_sideways(now, signed(1, offset.x)) == now
  require along == later_along or mover.step_vertically(now, signed(1, offset.y)) == now
  decreases later_across + later_along - across - along
  claim mover.finish(offset, across, along, now)
    == mover.finish(offset, later_across, later_along, now)

  if across + along < later_across + later_along {
    (i, j) = if goes_sideways(offset, across, along) {
      (across + 1, along)
    } else {
      (across, along + 1)
    }

    track.step_stays_on_line(offset, across, along)
    drops_lost_steps(mover, offset, i, j, later_across, later_along, now)
  }
}

pub proof fn stays_in_corner(mover: Mover, offset: Offset, across: Int, along: Int, now: Outcome) {
  require mover.step_sideways(now, signed(1, offset.x)) == now
  require mover.step_vertically(now, signed(1, offset.y)) == now
  decreases step_count(offset) - across - along
  claim mover.finish(offset, across, along, now) == now

  if across + along < step_count(offset) {
    stays_in_corner(mover, offset, across + 1, along, now)
    stays_in_corner(mover, offset, across, along + 1, now)
  }
}

// A track that goes straight down is clear just where its column is.
pub proof fn fall_is_shaft(mover: Mover, way: Track) {
  require identical(way.ground, mover.ground), identical(way.sprite, mover.sprite)
  require way.offset.x == 0, way.offset.y > 0
  claim if way.is_clear(0, way.offset.y) { mover.is_shaft(way.x, way.y, way.y + way.offset.y) } by {
    prove every y in way.y..way.y + way.offset.y + 1 { not mover.is_blocked(way.x, y) } by {
      track.place_is_clear(way, 0, way.offset.y, 0, y - way.y)
    }
  }

  claim every along in 0..way.offset.y + 1 { not goes_sideways(way.offset, 0, along) }
}

pub proof fn crosses_blank_box(mover: Mover, from: Point, offset: Offset, box: Area) {
  spec way = Track.of(mover.ground, mover.sprite, from, offset)

  require mover.ground.is_blank(box.left, box.top, box.right, box.bottom)
  require box.left <= from.x + min(offset.x, 0),
    from.x + max(offset.x, 0) + mover.sprite.width <= box.right
  require box.top <= from.y + min(offset.y, 0),
    from.y + max(offset.y, 0) + mover.sprite.height <= box.bottom

  claim way.is_clear(0, step_count(offset))
  claim mover.move(from, offset) == Outcome { x: from.x + offset.x, y: from.y + offset.y }

  goes_whole_way(mover, from, offset)
}

pub proof fn goes_whole_way(mover: Mover, from: Point, offset: Offset) {
  spec way = Track.of(mover.ground, mover.sprite, from, offset)

  require way.is_clear(0, step_count(offset))

  claim mover.move(from, offset) == Outcome { x: from.x + offset.x, y: from.y + offset.y }

  (across, along) = (offset.x.abs(), offset.y.abs())
  follows_clear_track(mover, way, 0, 0, across, along, Outcome { x: from.x, y: from.y })
}

pub proof fn rest_of_move_is_near(
  mover: Mover,
  offset: Offset,
  across: Int,
  along: Int,
  now: Outcome,
) {
  spec end = mover.finish(offset, across, along, now)
  spec (sideways, down) = (offset.x.abs() - across, offset.y - signed(along, offset.y))

  require passes(offset, across, along)
  decreases step_count(offset) - across - along

  claim min(down, 0) - sideways * mover.gait.max_step <= end.y - now.y <= max(down, 0)
  claim (end.x - now.x).abs() <= sideways + max(down, 0)

  if across + along >= step_count(offset) { return }
  if goes_sideways(offset, across, along) {
    next = mover.step_sideways(now, signed(1, offset.x))
    rest_of_move_is_near(mover, offset, across + 1, along, next)
  } else {
    next = mover.step_vertically(now, signed(1, offset.y))
    rest_of_move_is_near(mover, offset, across, along + 1, next)
  }
}

// The steepest slope rises by whole pixels in each 100 columns, so a climb that's steeper there has
// only `max_step` to go on.
pub proof fn steep_climb_is_short(body: Mover, rise: Int, run: Int) {
  spec (max_step, max_grade) = (body.gait.max_step, body.gait.max_grade)

  require run >= 1, max_grade * ((run - 1) / 100) <= max_step
  require rise <= body.max_rise(run), 100 * rise > max_grade * run

  claim max_grade * (run / 100) <= max_step
  claim max_grade * (run + 1) <= 100 * (max_step + max_grade)
}
