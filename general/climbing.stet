// Which ledges and slopes a body can get up, and which it slips down.

part of terrain

// A slope's rise for each 100 pixels across, so 100 is 45 degrees.
pub type Grade = Int where 1 <= it <= 1 << 31

// A body rises at most `max_step` pixels in one step, and walks up a slope of at most `max_grade`.
// A slope is made of small ledges, so a body with a `max_step` of 0 climbs nothing. A round body
// takes a ledge in several steps, so it can get up one that's higher than `max_step`.
pub data Gait { max_step: Extent = 0, max_grade: Grade = 100 }

inline fn Gait.is_too_steep(self, rise: Int, run: Int) -> Bool { 100 * rise > @max_grade * run }

// Returns the highest row that a climb from row `start` may reach in its column number `run`, if it
// was in row `y` before that. A slope's rise is rounded up, as its pixels may be.
inline fn Gait.highest_row(self, start: Int, y: Int, run: Int) -> Int {
  max(y - @max_step, start - max(@max_step, (@max_grade * run + 99) / 100))
}

// Returns where a body ends up if it can get around the ground that blocks its step toward `side`.
fn Terrain.detour(self, sprite: Mask, at: Point, side: Direction, gait: Gait) -> Point? {
  spec body = Mover { ground: @ground, sprite, gait }

  proved require not body.is_blocked(at.x, at.y), body.is_blocked(at.x + side.x, at.y + side.y)
  claim if result is some(place) {
    body.detours(at, side, place) and not body.is_blocked(place.x, place.y)
  } else {
    body.is_stuck(at.x, at.y, side)
  }

  match side {
    :left | :right => @foothold(sprite, at, side, gait)
    :down => @slip(sprite, at, gait)
    :up => none
  }
}

// Is like `climb`, but refuses a place that the body would slip from.
fn Terrain.foothold(self, sprite: Mask, at: Point, side: Direction, gait: Gait) -> Point? {
  spec body = Mover { ground: @ground, sprite, gait }

  proved require side.is_sideways(),
    not body.is_blocked(at.x, at.y),
    body.is_blocked(at.x + side.x, at.y)
  claim result?.y == body.foothold(at.x, at.y, side.x)
  claim if result is some(top) { top.x == at.x + side.x }

  top = try @climb(sprite, at, side, gait)
  proof moving.ledge_is_beside_shaft(body, at.x, at.y, side.x, at.y - gait.max_step)
  if @is_on_face(sprite, top, side.reversed(), gait) { none } else { top }
}

// Returns where a body that's blocked toward `side` ends up if it climbs, or none if it can't.
//
// A cliff is made of small ledges too. To tell the two apart, this walks on from the top of the
// ledge until the average slope is gentle enough, and gives up if the body would rise above both
// `max_step` and a slope of `max_grade` before then.
fn Terrain.climb(self, sprite: Mask, at: Point, side: Direction, gait: Gait) -> Point? {
  spec body = Mover { ground: @ground, sprite, gait }

  proved require side.is_sideways(),
    not body.is_blocked(at.x, at.y),
    body.is_blocked(at.x + side.x, at.y)
  claim result?.y == body.climb(at.x, at.y, side.x)
  claim if result is some(top) { top.x == at.x + side.x }

  if gait.max_step == 0 or not @overlaps(sprite, at.toward(:down)) { return none }

  top = try @step_up(sprite, at, side, at.y - gait.max_step, proof_only(gait))
  var ahead = top, run = 1
  while gait.is_too_steep(at.y - ahead.y, run) {
    invariant run >= 1 and ahead.y <= at.y and not body.is_blocked(ahead.x, ahead.y)
    invariant body.evens_out(ahead.x, ahead.y, side.x, at.y, run)
      == body.evens_out(top.x, top.y, side.x, at.y, 1)
    invariant run <= 100 * gait.max_step and at.y - ahead.y <= body.max_rise(run)

    // This keeps the product in `is_too_steep` from overflowing.
    invariant gait.max_grade * ((run - 1) / 100) <= gait.max_step
    decreases 100 * gait.max_step - run

    proof moving.steep_climb_is_short(body, at.y - ahead.y, run)
    run += 1
    next = ahead.toward(side)
    ahead = if @overlaps(sprite, next) {
      try @step_up(sprite, ahead, side, gait.highest_row(at.y, ahead.y, run), proof_only(gait))
    } else {
      next
    }
  }

  top
}

// Lifts a body until it can go one pixel toward `side`, and returns where that puts it. Each pixel
// of the lift is tested, so that it can't rise through a thin ceiling.
fn Terrain.step_up(
  self,
  sprite: Mask,
  at: Point,
  side: Direction,
  highest: Int,
  gait: ProofOnly<Gait>,
) -> Point? {
  spec body = Mover { ground: @ground, sprite, gait }

  proved require side.is_sideways(),
    not body.is_blocked(at.x, at.y),
    body.is_blocked(at.x + side.x, at.y)
  claim result?.y == body.ledge(at.x, at.y, side.x, highest)
  claim if result is some(top) { top.x == at.x + side.x }

  var lifted = at
  while lifted.y > highest {
    invariant body.ledge(at.x, lifted.y - 1, side.x, highest)
      == body.ledge(at.x, at.y, side.x, highest)
    decreases lifted.y - highest

    lifted = lifted.toward(:up)
    if @overlaps(sprite, lifted) { return none }
    if not @overlaps(sprite, lifted.toward(side)) { return lifted.toward(side) }
  }

  none
}

// A wall that leans has tiny shelves, which would catch a falling body. So a body slips off if the
// ground is too steep on both sides of it, rising on one and dropping on the other, or if it's on a
// steep face. Returns where it is after one step outward and one down.
//
// A body never slips from a place that it climbed to, so a move can't go around in circles.
fn Terrain.slip(self, sprite: Mask, at: Point, gait: Gait) -> Point? {
  spec body = Mover { ground: @ground, sprite, gait }

  proved require not body.is_blocked(at.x, at.y), body.is_blocked(at.x, at.y + 1)
  claim if result is some(place) {
    (place.x - at.x).abs() == 1 and place.y == at.y + 1 and body.slips(at.x, at.y, place.x - at.x)
  } else {
    not body.slips(at.x, at.y, -1) and not body.slips(at.x, at.y, 1)
  }

  wall_on_left = @overlaps(sprite, at.toward(:left))
  if wall_on_left == @overlaps(sprite, at.toward(:right)) { return none }

  wall: Direction = if wall_on_left { :left } else { :right }
  outward = at.toward(wall.reversed())
  if @overlaps(sprite, outward.toward(:down)) { return none }

  var fall = Sweep.new(outward, Offset { x: 0, y: gait.max_grade / 100 + 1 })
  proof fall_is_shaft(body, fall.track(@ground, sprite))
  is_on_shelf = fall.until_blocked(self, sprite) is none and @climb(sprite, at, wall, gait) is none
  if is_on_shelf or @is_on_face(sprite, at, wall.reversed(), gait) {
    outward.toward(:down)
  } else {
    none
  }
}

// Returns where a body that's clear at `at` lands, or none if it drops by `most` and is still
// clear.
fn Terrain.landing(self, sprite: Mask, at: Point, most: Extent, gait: ProofOnly<Gait>) -> Point? {
  spec body = Mover { ground: @ground, sprite, gait }

  proved require not body.is_blocked(at.x, at.y), at.is_within(0)
  claim if result is some(place) {
    place.x == at.x
      and at.y <= place.y < at.y + most
      and body.is_shaft(at.x, at.y, place.y)
      and body.is_blocked(at.x, place.y + 1)
  } else {
    body.is_shaft(at.x, at.y, at.y + most)
  }

  var drop = Sweep.new(at, Offset { x: 0, y: most })
  spec way = drop.track(@ground, sprite)
  landed = drop.until_blocked(self, sprite)
  proof drop_is_shaft(body, way, drop.at.y - way.y)
  if landed is none { none } else { drop.at }
}
