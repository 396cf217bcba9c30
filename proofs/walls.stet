// Lemmas that show that a body only ever steps between clear places that are side by side.

part of walls

// Says that a body is clear at `to`, and crossed no wall to get there.
spec fn is_safe(ground: Mask, sprite: Mask, from: (Int, Int), to: (Int, Int)) -> Bool {
  crosses_no_wall(ground, sprite, from, to) and not ground.blocks(sprite, to.0, to.1)
}

proof fn staying_crosses_no_wall(ground: Mask, sprite: Mask, at: (Int, Int)) {
  claim crosses_no_wall(ground, sprite, at, at)
}

proof fn neighbors_share_room(room: Mask, ground: Mask, x: Int, y: Int, next_x: Int, next_y: Int) {
  require is_walled_in(room, ground), (next_x - x).abs() + (next_y - y).abs() == 1
  claim if room.pixel(x, y) { room.pixel(next_x, next_y) or ground.pixel(next_x, next_y) }
}

proof fn clear_step_is_safe(
  ground: Mask,
  sprite: Mask,
  from: (Int, Int),
  at: (Int, Int),
  next: (Int, Int),
) {
  require is_safe(ground, sprite, from, at), (next.0 - at.0).abs() + (next.1 - at.1).abs() == 1
  claim if not ground.blocks(sprite, next.0, next.1) { is_safe(ground, sprite, from, next) } by {
    prove every room: Mask {
      every y in 0..sprite.height {
        every x in 0..sprite.width {
          if is_walled_in(room, ground) and sprite.pixel(x, y) {
            room.pixel(from.0 + x, from.1 + y) == room.pixel(next.0 + x, next.1 + y)
          }
        }
      }
    } by {
      prove room.pixel(from.0 + x, from.1 + y) == room.pixel(at.0 + x, at.1 + y)
      mask.pixel_blocks(ground, sprite, at.0, at.1, x, y)
      mask.pixel_blocks(ground, sprite, next.0, next.1, x, y)
      neighbors_share_room(room, ground, at.0 + x, at.1 + y, next.0 + x, next.1 + y)
      neighbors_share_room(room, ground, next.0 + x, next.1 + y, at.0 + x, at.1 + y)
    }
  }
}

proof fn clear_track_is_safe(
  way: Track,
  across: Int,
  along: Int,
  last_across: Int,
  last_along: Int,
) {
  spec offset = way.offset

  require passes(offset, across, along), passes(offset, last_across, last_along)
  require across + along <= last_across + last_along, way.is_clear(0, last_across + last_along)
  require is_safe(way.ground, way.sprite, (way.x, way.y), place_on(way, across, along))
  decreases last_across + last_along - across - along

  claim is_safe(way.ground, way.sprite, (way.x, way.y), place_on(way, last_across, last_along))

  track.one_place_is_first(offset, across, along, last_across, last_along)
  if across + along == last_across + last_along { return }
  (i, j) = if goes_sideways(offset, across, along) {
    (across + 1, along)
  } else {
    (across, along + 1)
  }

  track.step_stays_on_line(offset, across, along)
  track.place_is_clear(way, 0, last_across + last_along, i, j)
  clear_step_is_safe(
    way.ground,
    way.sprite,
    (way.x, way.y),
    place_on(way, across, along),
    place_on(way, i, j),
  )
  clear_track_is_safe(way, i, j, last_across, last_along)
}

spec fn place_on(way: Track, across: Int, along: Int) -> (Int, Int) {
  (way.x + signed(across, way.offset.x), way.y + signed(along, way.offset.y))
}

internal proof fn shot_crosses_no_wall(way: Track, contact: Contact?) {
  spec to = way.stop(contact)

  require way.has_first_contact(contact)

  claim is_safe(way.ground, way.sprite, (way.x, way.y), to)

  track.end_is_on_line(way.offset)
  staying_crosses_no_wall(way.ground, way.sprite, (way.x, way.y))
  clear_track_is_safe(
    way,
    0,
    0,
    signed(to.0 - way.x, way.offset.x),
    signed(to.1 - way.y, way.offset.y),
  )
}

proof fn ledge_is_safe(body: Walker, from: (Int, Int), x: Int, y: Int, sign: Int, highest: Int) {
  require is_safe(body.ground, body.sprite, from, (x, y)), sign.abs() == 1
  decreases y - highest + 1
  claim if body.ledge(x, y, sign, highest) is some(top) {
    is_safe(body.ground, body.sprite, from, (x + sign, top))
  }

  clear_step_is_safe(body.ground, body.sprite, from, (x, y), (x + sign, y))
  clear_step_is_safe(body.ground, body.sprite, from, (x, y), (x, y - 1))
  if y >= highest and not body.is_blocked(x, y - 1) {
    ledge_is_safe(body, from, x, y - 1, sign, highest)
  }
}

proof fn sideways_step_is_safe(body: Walker, from: (Int, Int), now: Outcome, sign: Int) {
  spec next = body.step_sideways(now, sign)

  require is_safe(body.ground, body.sprite, from, (now.x, now.y)), sign.abs() == 1

  claim is_safe(body.ground, body.sprite, from, (next.x, next.y))

  clear_step_is_safe(body.ground, body.sprite, from, (now.x, now.y), (now.x + sign, now.y))
  ledge_is_safe(body, from, now.x, now.y, sign, now.y - body.gait.max_step)
}

proof fn slip_is_safe(body: Walker, from: (Int, Int), x: Int, y: Int, outward: Int) {
  require is_safe(body.ground, body.sprite, from, (x, y)), outward.abs() == 1
  claim if body.slips(x, y, outward) {
    is_safe(body.ground, body.sprite, from, (x + outward, y + 1))
  } by {
    clear_step_is_safe(body.ground, body.sprite, from, (x, y), (x + outward, y))
    clear_step_is_safe(body.ground, body.sprite, from, (x + outward, y), (x + outward, y + 1))
  }
}

proof fn vertical_step_is_safe(body: Walker, from: (Int, Int), now: Outcome, sign: Int) {
  spec next = body.step_vertically(now, sign)

  require is_safe(body.ground, body.sprite, from, (now.x, now.y)), sign.abs() == 1

  claim is_safe(body.ground, body.sprite, from, (next.x, next.y))

  clear_step_is_safe(body.ground, body.sprite, from, (now.x, now.y), (now.x, now.y + sign))
  slip_is_safe(body, from, now.x, now.y, -1)
  slip_is_safe(body, from, now.x, now.y, 1)
}

proof fn rest_of_move_is_safe(
  body: Walker,
  from: (Int, Int),
  offset: Offset,
  across: Int,
  along: Int,
  now: Outcome,
) {
  spec end = body.finish(offset, across, along, now)

  require is_safe(body.ground, body.sprite, from, (now.x, now.y))
  decreases step_count(offset) - across - along

  claim is_safe(body.ground, body.sprite, from, (end.x, end.y))

  walker.takes_next_step(body, offset, across, along, now)
  if across + along >= step_count(offset) { return }
  (sign_x, sign_y) = (signed(1, offset.x), signed(1, offset.y))
  sideways_step_is_safe(body, from, now, sign_x)
  vertical_step_is_safe(body, from, now, sign_y)
  rest_of_move_is_safe(body, from, offset, across + 1, along, body.step_sideways(now, sign_x))
  rest_of_move_is_safe(body, from, offset, across, along + 1, body.step_vertically(now, sign_y))
}

internal proof fn move_is_safe(body: Walker, from: Point, offset: Offset) {
  spec end = body.move(from, offset)

  require not body.is_blocked(from.x, from.y)

  claim is_safe(body.ground, body.sprite, (from.x, from.y), (end.x, end.y))

  staying_crosses_no_wall(body.ground, body.sprite, (from.x, from.y))
  rest_of_move_is_safe(body, (from.x, from.y), offset, 0, 0, Outcome { x: from.x, y: from.y })
}
