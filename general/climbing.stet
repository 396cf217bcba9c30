// Which ledges and slopes a body can get up, and which it slips down. Moves and walks both use
// these rules. quick/climbing.stet has the same ones for a board.

part of terrain

// Is like `climb`, but refuses a place that the body would slip from.
fn Terrain.foothold(self, sprite: Mask, at: Point, side: Direction, gait: Gait) -> Point? {
  spec body = Mover { ground: @ground, sprite, gait }

  proved require side.is_sideways(),
    not body.is_blocked(at.x, at.y),
    body.is_blocked(at.x + side.x, at.y)
  claim result?.y == body.foothold(at.x, at.y, side.x)
  claim if result is some(top) { top.x == at.x + side.x }

  top = try @climb(sprite, at, side, gait)
  proof moving.ledge_is_beside_shaft(body, at.x, at.y, side.x, at.y - gait.max_step)
  if @is_on_face(sprite, top, side.reversed(), gait) { none } else { top }
}

// Returns where a body that's blocked toward `side` ends up if it climbs, or none if it can't.
//
// A cliff is made of small ledges too. To tell the two apart, this walks on from the top of the
// ledge until the average slope is gentle enough, and gives up if the body would rise above both
// `max_step` and a slope of `max_grade` before then.
fn Terrain.climb(self, sprite: Mask, at: Point, side: Direction, gait: Gait) -> Point? {
  spec body = Mover { ground: @ground, sprite, gait }

  proved require side.is_sideways(),
    not body.is_blocked(at.x, at.y),
    body.is_blocked(at.x + side.x, at.y)
  claim result?.y == body.climb(at.x, at.y, side.x)
  claim if result is some(top) { top.x == at.x + side.x }

  if gait.max_step == 0 or not @overlaps(sprite, at.toward(:down)) { return none }

  top = try @step_up(sprite, at, side, at.y - gait.max_step, proof_only(gait))
  var ahead = top, run = 1
  while gait.is_too_steep(at.y - ahead.y, run) {
    invariant run >= 1 and ahead.y <= at.y and not body.is_blocked(ahead.x, ahead.y)
    invariant body.evens_out(ahead.x, ahead.y, side.x, at.y, run)
      == body.evens_out(top.x, top.y, side.x, at.y, 1)
    invariant run <= 100 * gait.max_step and at.y - ahead.y <= body.max_rise(run)

    // This keeps the product in `is_too_steep` from overflowing.
    invariant gait.max_grade * ((run - 1) / 100) <= gait.max_step
    decreases 100 * gait.max_step - run

    proof moving.steep_climb_is_short(body, at.y - ahead.y, run)
    run += 1
    next = ahead.toward(side)
    ahead = if @overlaps(sprite, next) {
      try @step_up(sprite, ahead, side, gait.highest_row(at.y, ahead.y, run), proof_only(gait))
    } else {
      next
    }
  }

  top
}

// Lifts a body until it can go one pixel toward `side`, and returns where that puts it. Each pixel
// of the lift is tested, so that it can't rise through a thin ceiling.
fn Terrain.step_up(
  self,
  sprite: Mask,
  at: Point,
  side: Direction,
  highest: Int,
  gait: ProofOnly<Gait>,
) -> Point? {
  spec body = Mover { ground: @ground, sprite, gait }

  proved require side.is_sideways(),
    not body.is_blocked(at.x, at.y),
    body.is_blocked(at.x + side.x, at.y)
  claim result?.y == body.ledge(at.x, at.y, side.x, highest)
  claim if result is some(top) { top.x == at.x + side.x }

  var lifted = at
  while lifted.y > highest {
    invariant body.ledge(at.x, lifted.y - 1, side.x, highest)
      == body.ledge(at.x, at.y, side.x, highest)
    decreases lifted.y - highest

    lifted = lifted.toward(:up)
    if @overlaps(sprite, lifted) { return none }
    if not @overlaps(sprite, lifted.toward(side)) { return lifted.toward(side) }
  }

  none
}

// A wall that leans has tiny shelves, which would catch a falling body. So a body slips off if the
// ground is too steep on both sides of it, rising on one and dropping on the other, or if it's on a
// steep face. Returns where it is after one step outward and one down.
//
// A body never slips from a place that it climbed to, so a move can't go around in circles.
fn Terrain.slip(self, sprite: Mask, at: Point, gait: Gait) -> Point? {
  spec body = Mover { ground: @ground, sprite, gait }

  proved require not body.is_blocked(at.x, at.y), body.is_blocked(at.x, at.y + 1)
  claim if result is some(place) {
    (place.x - at.x).abs() == 1 and place.y == at.y + 1 and body.slips(at.x, at.y, place.x - at.x)
  } else {
    not body.slips(at.x, at.y, -1) and not body.slips(at.x, at.y, 1)
  }

  wall_on_left = @overlaps(sprite, at.toward(:left))
  if wall_on_left == @overlaps(sprite, at.toward(:right)) { return none }

  wall: Direction = if wall_on_left { :left } else { :right }
  outward = at.toward(wall.reversed())
  if @overlaps(sprite, outward.toward(:down)) { return none }

  var fall = Sweep.new(outward, Offset { x: 0, y: gait.steep_drop() })
  proof fall_is_shaft(body, fall.track(@ground, sprite))
  is_on_shelf = fall.until_blocked(self, sprite) is none and @climb(sprite, at, wall, gait) is none
  if is_on_shelf or @is_on_face(sprite, at, wall.reversed(), gait) {
    outward.toward(:down)
  } else {
    none
  }
}

// Says whether a body that's standing is on a steep face, which drops toward `outward`.
fn Terrain.is_on_face(self, sprite: Mask, at: Point, outward: Direction, gait: Gait) -> Bool {
  spec body = Mover { ground: @ground, sprite, gait }
  spec start = Descent { x: at.x, y: at.y, outward: outward.x, row: at.y }

  proved require outward.is_sideways(),
    not body.is_blocked(at.x, at.y),
    body.is_blocked(at.x, at.y + 1)
  claim result == body.is_on_face(at.x, at.y, outward.x)

  if gait.max_grade >= 100 and @is_over_stairs(sprite, at, outward, proof_only(gait)) {
    // Four columns of stairs lag a whole pixel behind any face that's steeper than 100 by the
    // margin.
    proof moving.stairs_are_no_face(body, start)
    return false
  }

  var low = at, run = 0, worst_lag = 0
  while run < face_columns_below {
    invariant low.x == at.x + signed(run, outward.x) and body.is_blocked(low.x, low.y + 1)
    invariant body.drops_steeply(Descent { ..start, row: low.y, run, worst_lag })
      == body.drops_steeply(start)

    spec so_far = Descent { ..start, row: low.y, run, worst_lag }
    next = low.toward(outward)
    if @overlaps(sprite, next) or @overlaps(sprite, next.toward(:down)) { return false }
    low = @landing(sprite, next.toward(:down), gait.face_ledge(), proof_only(gait)) else break
    proof moving.descent_lands(body, so_far, low.y)
    run += 1
    lag = gait.face_grade() * run - 100 * (low.y - at.y)
    if lag >= 100 { return false }
    worst_lag = max(worst_lag, lag)
  }

  uphill = outward.reversed()
  var high = at, lag = worst_lag
  for column in run..face_columns {
    invariant body.rises_steeply(high.x, high.y, uphill.x, face_columns - column, lag)
      == body.drops_steeply(start)

    if not @overlaps(sprite, high.toward(uphill)) { return false }
    top = @step_up(sprite, high, uphill, high.y - gait.face_ledge(), proof_only(gait))
      else return false
    lag += gait.face_grade() - 100 * (high.y - top.y)
    if lag >= 100 { return false }
    high = top
  }

  true
}

// Says whether the ground below a body is as high as a slope of 100 would be. Most is, and this is
// quicker than following it.
simd fn Terrain.is_over_stairs(
  self,
  sprite: Mask,
  at: Point,
  outward: Direction,
  gait: ProofOnly<Gait>,
) -> Bool {
  spec body = Mover { ground: @ground, sprite, gait }

  proved require outward.is_sideways(), at.is_in_range()
  claim if result { body.is_over_stairs(at.x, at.y, outward.x) }

  for run in 1..face_columns_below + 1 {
    invariant every done in 1..run {
      body.is_blocked(at.x + signed(done, outward.x), at.y + done + 1)
    }

    stair = Point { x: at.x + run * outward.x, y: at.y + run + 1 }
    if not @ground.overlaps_feet(sprite, stair) and not @overlaps(sprite, stair) { return false }
  }

  true
}

// Returns where a body that's clear at `at` lands, or none if it drops by `most` and is still
// clear.
fn Terrain.landing(self, sprite: Mask, at: Point, most: Extent, gait: ProofOnly<Gait>) -> Point? {
  spec body = Mover { ground: @ground, sprite, gait }

  proved require not body.is_blocked(at.x, at.y), at.is_within(0)
  claim if result is some(place) {
    place.x == at.x
      and at.y <= place.y < at.y + most
      and body.is_shaft(at.x, at.y, place.y)
      and body.is_blocked(at.x, place.y + 1)
  } else {
    body.is_shaft(at.x, at.y, at.y + most)
  }

  var drop = Sweep.new(at, Offset { x: 0, y: most })
  spec way = drop.track(@ground, sprite)
  landed = drop.until_blocked(self, sprite)
  proof drop_is_shaft(body, way, drop.at.y - way.y)
  if landed is none { none } else { drop.at }
}
