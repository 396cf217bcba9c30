// Lemmas that show that a body only ever steps between clear places that are side by side.

part of walls

// Says that a body is clear at `to`, and crossed no wall to get there.
spec fn is_safe(ground: Mask, sprite: Mask, from: (Int, Int), to: (Int, Int)) -> Bool {
  crosses_no_wall(ground, sprite, from, to) and not ground.blocks(sprite, to.0, to.1)
}

proof fn clear_step_is_safe(
  ground: Mask,
  sprite: Mask,
  from: (Int, Int),
  at: (Int, Int),
  next: (Int, Int),
) {
  require is_safe(ground, sprite, from, at), (next.0 - at.0).abs() + (next.1 - at.1).abs() == 1
  claim if not ground.blocks(sprite, next.0, next.1) { is_safe(ground, sprite, from, next) }
}

proof fn clear_track_is_safe(
  way: Track,
  across: Int,
  along: Int,
  last_across: Int,
  last_along: Int,
) {
  spec offset = way.offset

  require passes(offset, across, along), passes(offset, last_across, last_along)
  require across + along <= last_across + last_along, way.is_clear(0, last_across + last_along)
  require is_safe(way.ground, way.sprite, (way.x, way.y), place_on(way, across, along))
  decreases last_across + last_along - across - along

  claim is_safe(way.ground, way.sprite, (way.x, way.y), place_on(way, last_across, last_along))

  track.one_place_is_first(offset, across, along, last_across, last_along)
  if across + along == last_across + last_along { return }
  (i, j) = if goes_sideways(offset, across, along) {
    (across + 1, along)
  } else {
    (across, along + 1)
  }

  track.step_stays_on_line(offset, across, along)
  clear_step_is_safe(
    way.ground,
    way.sprite,
    (way.x, way.y),
    place_on(way, across, along),
    place_on(way, i, j),
  )
  clear_track_is_safe(way, i, j, last_across, last_along)
}

spec fn place_on(way: Track, across: Int, along: Int) -> (Int, Int) {
  (way.x + signed(across, way.offset.x), way.y + signed(along, way.offset.y))
}

pub proof fn shot_crosses_no_wall(way: Track, contact: Contact?) {
  spec to = way.stop(contact)

  require way.has_first_contact(contact)

  claim is_safe(way.ground, way.sprite, (way.x, way.y), to)

  clear_track_is_safe(
    way,
    0,
    0,
    signed(to.0 - way.x, way.offset.x),
    signed(to.1 - way.y, way.offset.y),
  )
}

proof fn ledge_is_safe(body: Mover, from: (Int, Int), x: Int, y: Int, sign: Int, highest: Int) {
  require is_safe(body.ground, body.sprite, from, (x, y)), sign.abs() == 1
  decreases y - highest + 1
  claim if body.ledge(x, y, sign, highest) is some(top) {
    is_safe(body.ground, body.sprite, from, (x + sign, top))
  }

  // A climb either steps onto the ledge, or rises by a pixel and looks again.
  clear_step_is_safe(body.ground, body.sprite, from, (x, y), (x + sign, y))
  if y >= highest and not body.is_blocked(x, y - 1) {
    ledge_is_safe(body, from, x, y - 1, sign, highest)
  }
}

proof fn sideways_step_is_safe(body: Mover, from: (Int, Int), now: Outcome, sign: Int) {
  spec next = body.step_sideways(now, sign)

  require is_safe(body.ground, body.sprite, from, (now.x, now.y)), sign.abs() == 1

  claim is_safe(body.ground, body.sprite, from, (next.x, next.y))

  ledge_is_safe(body, from, now.x, now.y, sign, now.y - body.gait.max_step)
}

proof fn slip_is_safe(body: Mover, from: (Int, Int), x: Int, y: Int, outward: Int) {
  require is_safe(body.ground, body.sprite, from, (x, y)), outward.abs() == 1
  claim if body.slips(x, y, outward) {
    is_safe(body.ground, body.sprite, from, (x + outward, y + 1))
  } by {
    clear_step_is_safe(body.ground, body.sprite, from, (x, y), (x + outward, y))

    // A slip is two clear steps, and never a diagonal one.
    clear_step_is_safe(body.ground, body.sprite, from, (x + outward, y), (x + outward, y + 1))
  }
}

proof fn vertical_step_is_safe(body: Mover, from: (Int, Int), now: Outcome, sign: Int) {
  spec next = body.step_vertically(now, sign)

  require is_safe(body.ground, body.sprite, from, (now.x, now.y)), sign.abs() == 1

  claim is_safe(body.ground, body.sprite, from, (next.x, next.y))

  slip_is_safe(body, from, now.x, now.y, -1)
  slip_is_safe(body, from, now.x, now.y, 1)  // A body may slip either way.
}

proof fn rest_of_move_is_safe(
  body: Mover,
  from: (Int, Int),
  offset: Offset,
  across: Int,
  along: Int,
  now: Outcome,
) {
  spec end = body.finish(offset, across, along, now)

  require is_safe(body.ground, body.sprite, from, (now.x, now.y))
  decreases step_count(offset) - across - along

  claim is_safe(body.ground, body.sprite, from, (end.x, end.y))

  if across + along >= step_count(offset) { return }
  (sign_x, sign_y) = (signed(1, offset.x), signed(1, offset.y))
  sideways_step_is_safe(body, from, now, sign_x)
  vertical_step_is_safe(body, from, now, sign_y)
  rest_of_move_is_safe(body, from, offset, across + 1, along, body.step_sideways(now, sign_x))
  rest_of_move_is_safe(body, from, offset, across, along + 1, body.step_vertically(now, sign_y))
}

pub proof fn move_is_safe(body: Mover, from: Point, offset: Offset) {
  spec end = body.move(from, offset)

  require not body.is_blocked(from.x, from.y)

  claim is_safe(body.ground, body.sprite, (from.x, from.y), (end.x, end.y))

  rest_of_move_is_safe(body, (from.x, from.y), offset, 0, 0, Outcome { x: from.x, y: from.y })
}

proof fn landing_is_safe(body: Mover, from: (Int, Int), x: Int, y: Int) {
  require is_safe(body.ground, body.sprite, from, (x, y))
  decreases body.ground.height - y
  claim if body.landing(x, y) is some(row) { is_safe(body.ground, body.sprite, from, (x, row)) }

  if y < body.ground.height and not body.is_blocked(x, y + 1) {
    landing_is_safe(body, from, x, y + 1)
  }
}

proof fn stride_is_safe(body: Mover, from: (Int, Int), x: Int, y: Int, sign: Int) {
  require is_safe(body.ground, body.sprite, from, (x, y)), sign.abs() == 1
  claim if body.next_row(x, y, sign) is some(row) {
    is_safe(body.ground, body.sprite, from, (x + sign, row))
  }

  // A step down goes sideways and then drops, so it's never a diagonal one.
  clear_step_is_safe(body.ground, body.sprite, from, (x, y), (x + sign, y))
  ledge_is_safe(body, from, x, y, sign, y - body.gait.max_step)
  if not body.is_blocked(x + sign, y) { landing_is_safe(body, from, x + sign, y) }
}

proof fn rest_of_walk_is_safe(
  body: Mover,
  from: (Int, Int),
  x: Int,
  y: Int,
  unspent: Int,
  options: WalkOptions,
) {
  spec end = body.walk_on(x, y, unspent, options)

  require is_safe(body.ground, body.sprite, from, (x, y))
  decreases unspent.abs()

  claim is_safe(body.ground, body.sprite, from, (end.x, end.y))

  sign = signed(1, unspent)
  stride_is_safe(body, from, x, y, sign)
  row = body.next_row(x, y, sign) else return
  cost = signed(step_cost(options, (row - y).abs()), unspent)
  if cost.abs() <= unspent.abs() {
    rest_of_walk_is_safe(body, from, x + sign, row, unspent - cost, options)
  }
}

pub proof fn walk_is_safe(body: Mover, from: Point, distance: Int, options: WalkOptions) {
  spec end = body.walk(from.x, from.y, distance, options)

  require not body.is_blocked(from.x, from.y)

  claim is_safe(body.ground, body.sprite, (from.x, from.y), (end.x, end.y))

  rest_of_walk_is_safe(body, (from.x, from.y), from.x, from.y, distance, options)
}
