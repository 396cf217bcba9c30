// Lemmas that let code take many of a walker's steps at once.

part of walker

internal spec fn Walker.step(self, now: Outcome, side: Direction) -> Outcome {
  if side.is_sideways() { @step_sideways(now, side.x) } else { @step_vertically(now, side.y) }
}

// Says that a step from here is blocked, and that there's no way around.
internal spec fn Walker.is_stuck(self, x: Int, y: Int, side: Direction) -> Bool {
  opaque
  @is_blocked(x + side.x, y + side.y) and match side {
    :left | :right => @foothold(x, y, side.x) is none
    :down => not @slips(x, y, -1) and not @slips(x, y, 1)
    :up => true
  }
}

// Says that a step from `at` is blocked, and that the body gets around that to `place`.
internal spec fn Walker.detours(self, at: Point, side: Direction, place: Point) -> Bool {
  opaque
  @is_blocked(at.x + side.x, at.y + side.y) and match side {
    :left | :right => place.x == at.x + side.x and @foothold(at.x, at.y, side.x) == place.y
    :down =>
      (place.x - at.x).abs() == 1 and place.y == at.y + 1 and @slips(at.x, at.y, place.x - at.x)
    :up => false
  }
}

internal proof fn stuck_step_is_lost(walker: Walker, now: Outcome, side: Direction) {
  require walker.is_stuck(now.x, now.y, side)
  claim walker.step(now, side)
    == if side.is_sideways() {
      Outcome { ..now, blocked_x: true }
    } else {
      Outcome { ..now, blocked_y: true }
    }
}

internal proof fn detour_is_step(
  walker: Walker,
  now: Outcome,
  at: Point,
  side: Direction,
  place: Point,
) {
  require walker.detours(at, side, place), now.x == at.x, now.y == at.y
  claim walker.step(now, side) == Outcome { ..now, x: place.x, y: place.y }
}

internal proof fn takes_next_step(
  walker: Walker,
  offset: Offset,
  across: Int,
  along: Int,
  now: Outcome,
) {
  claim walker.finish(offset, across, along, now)
    == if across + along >= step_count(offset) {
      now
    } else if goes_sideways(offset, across, along) {
      walker.finish(offset, across + 1, along, walker.step_sideways(now, signed(1, offset.x)))
    } else {
      walker.finish(offset, across, along + 1, walker.step_vertically(now, signed(1, offset.y)))
    }
}

// A body goes straight along any part of a track that's clear.
internal proof fn follows_clear_track(
  walker: Walker,
  way: Track,
  across: Int,
  along: Int,
  later_across: Int,
  later_along: Int,
  now: Outcome,
) {
  spec offset = way.offset
  spec later = Outcome {
    ..now,
    x: way.x + signed(later_across, offset.x),
    y: way.y + signed(later_along, offset.y),
  }

  require identical(way.ground, walker.ground), identical(way.sprite, walker.sprite)
  require now.x == way.x + signed(across, offset.x), now.y == way.y + signed(along, offset.y)
  require passes(offset, across, along), passes(offset, later_across, later_along)
  require across + along <= later_across + later_along,
    way.is_clear(across + along, later_across + later_along)
  decreases later_across + later_along - across - along

  claim walker.finish(offset, across, along, now)
    == walker.finish(offset, later_across, later_along, later)

  track.places_are_in_order(offset, across, along, later_across, later_along)
  if across + along < later_across + later_along {
    (i, j) = if goes_sideways(offset, across, along) {
      (across + 1, along)
    } else {
      (across, along + 1)
    }

    next = Outcome { ..now, x: way.x + signed(i, offset.x), y: way.y + signed(j, offset.y) }
    track.step_stays_on_line(offset, across, along)
    track.place_is_clear(way, across + along, later_across + later_along, i, j)
    follows_clear_track(walker, way, i, j, later_across, later_along, next)
  }
}

// Steps that would change nothing can be dropped.
internal proof fn drops_lost_steps(
  walker: Walker,
  offset: Offset,
  across: Int,
  along: Int,
  later_across: Int,
  later_along: Int,
  now: Outcome,
) {
  require passes(offset, across, along), passes(offset, later_across, later_along)
  require across <= later_across, along <= later_along
  require across == later_across or walker.step_sideways(now, signed(1, offset.x)) == now
  require along == later_along or walker.step_vertically(now, signed(1, offset.y)) == now
  decreases later_across + later_along - across - along
  claim walker.finish(offset, across, along, now)
    == walker.finish(offset, later_across, later_along, now)

  if across + along < later_across + later_along {
    (i, j) = if goes_sideways(offset, across, along) {
      (across + 1, along)
    } else {
      (across, along + 1)
    }

    track.step_stays_on_line(offset, across, along)
    drops_lost_steps(walker, offset, i, j, later_across, later_along, now)
  }
}

internal proof fn stays_in_corner(
  walker: Walker,
  offset: Offset,
  across: Int,
  along: Int,
  now: Outcome,
) {
  require walker.step_sideways(now, signed(1, offset.x)) == now
  require walker.step_vertically(now, signed(1, offset.y)) == now
  decreases step_count(offset) - across - along
  claim walker.finish(offset, across, along, now) == now

  if across + along < step_count(offset) {
    stays_in_corner(walker, offset, across + 1, along, now)
    stays_in_corner(walker, offset, across, along + 1, now)
  }
}

// A track that goes straight down is clear just where its column is.
internal proof fn fall_is_shaft(walker: Walker, way: Track) {
  require identical(way.ground, walker.ground), identical(way.sprite, walker.sprite)
  require way.offset.x == 0, way.offset.y > 0
  claim if way.is_clear(0, way.offset.y) {
    walker.is_shaft(way.x, way.y, way.y + way.offset.y)
  } by {
    prove every y in way.y..way.y + way.offset.y + 1 { not walker.is_blocked(way.x, y) } by {
      track.place_is_clear(way, 0, way.offset.y, 0, y - way.y)
    }
  }

  claim every along in 0..way.offset.y + 1 { not goes_sideways(way.offset, 0, along) }
}

internal proof fn crosses_blank_box(walker: Walker, from: Point, offset: Offset, box: Area) {
  spec way = Track.of(walker.ground, walker.sprite, from, offset)

  require walker.ground.is_blank(box.left, box.top, box.right, box.bottom)
  require box.left <= from.x + min(offset.x, 0),
    from.x + max(offset.x, 0) + walker.sprite.width <= box.right
  require box.top <= from.y + min(offset.y, 0),
    from.y + max(offset.y, 0) + walker.sprite.height <= box.bottom

  claim way.is_clear(0, step_count(offset))
  claim walker.move(from, offset) == Outcome { x: from.x + offset.x, y: from.y + offset.y }

  goes_whole_way(walker, from, offset)
}

internal proof fn goes_whole_way(walker: Walker, from: Point, offset: Offset) {
  spec way = Track.of(walker.ground, walker.sprite, from, offset)

  require way.is_clear(0, step_count(offset))

  claim walker.move(from, offset) == Outcome { x: from.x + offset.x, y: from.y + offset.y }

  (across, along) = (offset.x.abs(), offset.y.abs())
  follows_clear_track(walker, way, 0, 0, across, along, Outcome { x: from.x, y: from.y })
}

internal proof fn rest_of_move_is_near(
  walker: Walker,
  offset: Offset,
  across: Int,
  along: Int,
  now: Outcome,
) {
  spec end = walker.finish(offset, across, along, now)
  spec (sideways, down) = (offset.x.abs() - across, offset.y - signed(along, offset.y))

  require passes(offset, across, along)
  decreases step_count(offset) - across - along

  claim min(down, 0) - sideways * walker.gait.max_step <= end.y - now.y <= max(down, 0)
  claim (end.x - now.x).abs() <= sideways + max(down, 0)

  if across + along >= step_count(offset) { return }
  if goes_sideways(offset, across, along) {
    next = walker.step_sideways(now, signed(1, offset.x))
    rest_of_move_is_near(walker, offset, across + 1, along, next)
  } else {
    next = walker.step_vertically(now, signed(1, offset.y))
    rest_of_move_is_near(walker, offset, across, along + 1, next)
  }
}

// The steepest slope rises by whole pixels in each 100 columns, so a climb that's steeper there has
// only `max_step` to go on.
internal proof fn steep_climb_is_short(body: Walker, rise: Int, run: Int) {
  spec (max_step, max_grade) = (body.gait.max_step, body.gait.max_grade)

  require run >= 1, max_grade * ((run - 1) / 100) <= max_step
  require rise <= body.max_rise(run), 100 * rise > max_grade * run

  claim max_grade * (run / 100) <= max_step
  claim max_grade * (run + 1) <= 100 * (max_step + max_grade)
}
