// Lemmas that show that a push-out keeps a body's pixels on their own side of a wall.

part of walls

// Says that a room is walled in by ground that a buried body isn't in.
spec fn is_room_around(body: Burial, walls: Mask, room: Mask) -> Bool {
  not body.uses_bed and are_outside(walls, body) and is_walled_in(room, walls)
}

// Says that a push leaves the sprite's pixel (x, y) out of the walls, and on the same side of them.
spec fn keeps_side(
  body: Burial,
  walls: Mask,
  room: Mask,
  x: Int,
  y: Int,
  dx: Int,
  dy: Int,
) -> Bool {
  not walls.pixel(body.x + x + dx, body.y + y + dy)
    and room.pixel(body.x + x + dx, body.y + y + dy) == room.pixel(body.x + x, body.y + y)
}

// Returns the last step of a way.
spec fn last_step(body: Burial, dx: Int, dy: Int) -> Step {
  require body.has_way(dx, dy), dx != 0 or dy != 0
  claim body.has_way(result.last_dx, result.last_dy) and body.can_step(result)
  claim result.dx == dx and result.dy == dy
  claim (dx - result.last_dx).abs() + (dy - result.last_dy).abs() == 1
  claim result.last_dx.abs() + result.last_dy.abs() < dx.abs() + dy.abs()

  sideways = Step { last_dx: dx - dx.sign(), last_dy: dy, dx, dy }
  if dx != 0 and body.has_way(sideways.last_dx, dy) and body.can_step(sideways) { return sideways }
  Step { last_dx: dx, last_dy: dy - dy.sign(), dx, dy }
}

// Says that some walls are ground which a body didn't start in.
spec fn are_outside(walls: Mask, body: Burial) -> Bool {
  is_part_of(walls, body.ground)
    and if body.uses_bed {
      walls.is_blank(body.x, body.y, body.x + body.sprite.width, body.y + body.sprite.height)
    } else {
      not walls.blocks(body.sprite, body.x, body.y)
    }
}

proof fn digging_meets_no_wall(body: Burial, walls: Mask, x: Int, y: Int, dx: Int, dy: Int) {
  require are_outside(walls, body), body.sprite.pixel(x, y), body.can_dig(x, y, dx, dy)
  decreases dx.abs() + dy.abs()

  claim body.is_packed(x, y)
  claim body.is_packed(x + dx, y + dy)
  claim if stands_apart(walls, body.ground) { not walls.pixel(body.x + x + dx, body.y + y + dy) }

  if dx == 0 and dy == 0 { return }
  if dx != 0 and body.can_dig(x, y, dx - dx.sign(), dy) {
    digging_meets_no_wall(body, walls, x, y, dx - dx.sign(), dy)
  } else {
    digging_meets_no_wall(body, walls, x, y, dx, dy - dy.sign())
  }
}

// No step takes a pixel that started in the open into a wall, or any pixel into one that stands
// apart.
proof fn step_meets_no_wall(body: Burial, walls: Mask, x: Int, y: Int, step: Step) {
  require are_outside(walls, body), body.sprite.pixel(x, y), body.can_step(step)
  require (step.dx - step.last_dx).abs() + (step.dy - step.last_dy).abs() == 1
  require not body.is_packed(x, y) or stands_apart(walls, body.ground)
  claim not walls.pixel(body.x + x + step.dx, body.y + y + step.dy)

  if body.can_dig(x, y, step.last_dx, step.last_dy) {
    digging_meets_no_wall(body, walls, x, y, step.last_dx, step.last_dy)
  }
}

proof fn way_keeps_side(body: Burial, walls: Mask, room: Mask, x: Int, y: Int, dx: Int, dy: Int) {
  require is_room_around(body, walls, room), body.sprite.pixel(x, y), body.has_way(dx, dy)
  require not body.is_packed(x, y) or stands_apart(walls, body.ground)
  decreases dx.abs() + dy.abs()

  claim keeps_side(body, walls, room, x, y, dx, dy)

  if dx == 0 and dy == 0 { return }
  step = last_step(body, dx, dy)
  way_keeps_side(body, walls, room, x, y, step.last_dx, step.last_dy)
  step_meets_no_wall(body, walls, x, y, step)
}

proof fn way_stays_in_pen(
  body: Burial,
  walls: Mask,
  pen: Pen,
  from: Point,
  to: Point,
  dx: Int,
  dy: Int,
) {
  require are_outside(walls, body), is_part_of(pen.sprite, body.sprite), body.has_way(dx, dy)
  require is_in_open(pen.sprite, body.ground, body.x, body.y) or stands_apart(walls, body.ground)
  require pen.is_closed_by(walls, from, to), pen.has(body.x, body.y)
  require body.x == from.x, body.y == from.y, is_between(body.x + dx, body.y + dy, from, to)
  decreases dx.abs() + dy.abs()

  claim pen.has(body.x + dx, body.y + dy)

  if dx == 0 and dy == 0 { return }
  step = last_step(body, dx, dy)
  way_stays_in_pen(body, walls, pen, from, to, step.last_dx, step.last_dy)
  prove every y in 0..pen.sprite.height {
    every x in 0..pen.sprite.width {
      if pen.sprite.pixel(x, y) { not walls.pixel(body.x + dx + x, body.y + dy + y) }
    }
  } by {
    step_meets_no_wall(body, walls, x, y, step)
  }

  prove not walls.blocks(pen.sprite, body.x + dx, body.y + dy)
}

// A body in one piece that's clear of some walls is all on one side of them.
proof fn piece_has_one_side(walls: Mask, room: Mask, sprite: Mask, at: Point, first: (Int, Int)) {
  require is_walled_in(room, walls),
    not walls.blocks(sprite, at.x, at.y),
    is_all_joined(sprite, first)
  claim every y in 0..sprite.height {
    every x in 0..sprite.width {
      if sprite.pixel(x, y) {
        room.pixel(at.x + x, at.y + y) == room.pixel(at.x + first.0, at.y + first.1)
      }
    }
  }

  prove is_uncut(sprite, at, room)
}

// The two places have pixels side by side, and a piece is all on one side in each.
proof fn touching_keeps_side(
  walls: Mask,
  room: Mask,
  sprite: Mask,
  from: Point,
  to: Point,
  first: (Int, Int),
  dx: Int,
  dy: Int,
) {
  spec is_kept =
    room.pixel(from.x + first.0, from.y + first.1) == room.pixel(to.x + first.0, to.y + first.1)

  require is_walled_in(room, walls), is_all_joined(sprite, first)
  require not walls.blocks(sprite, from.x, from.y), not walls.blocks(sprite, to.x, to.y)
  require (from.x + dx - to.x).abs() + (from.y + dy - to.y).abs() == 1

  claim if sprite.blocks(sprite, dx, dy) { is_kept }

  piece_has_one_side(walls, room, sprite, from, first)
  piece_has_one_side(walls, room, sprite, to, first)
  prove every y in 0..sprite.height {
    every x in 0..sprite.width {
      if sprite.pixel(x, y) and sprite.pixel(dx + x, dy + y) { is_kept }
    }
  }
}

proof fn pixel_keeps_side(
  body: Burial,
  walls: Mask,
  room: Mask,
  from: Point,
  to: Point,
  x: Int,
  y: Int,
) {
  spec dx = to.x - from.x
  spec dy = to.y - from.y

  require body.x == from.x, body.y == from.y, body.is_freed_by(dx, dy)
  require is_room_around(body, walls, room), body.sprite.pixel(x, y)
  require not body.is_packed(x, y) or stands_apart(walls, body.ground)

  claim room.pixel(from.x + x, from.y + y) == room.pixel(to.x + x, to.y + y)

  if body.has_way(dx, dy) {
    way_keeps_side(body, walls, room, x, y, dx, dy)
    return
  }

  pixel = first_pixel(body.sprite) else return
  first = (pixel.x, pixel.y)
  piece_has_one_side(walls, room, body.sprite, from, first)
  piece_has_one_side(walls, room, body.sprite, to, first)
  touching_keeps_side(walls, room, body.sprite, from, to, first, dx - 1, dy)
  touching_keeps_side(walls, room, body.sprite, from, to, first, dx + 1, dy)
  touching_keeps_side(walls, room, body.sprite, from, to, first, dx, dy - 1)
  touching_keeps_side(walls, room, body.sprite, from, to, first, dx, dy + 1)
}

pub proof fn push_is_safe(body: Burial, from: Point, to: Point) {
  require body.x == from.x, body.y == from.y, not body.uses_bed
  claim if body.is_freed_by(to.x - from.x, to.y - from.y) {
    digs_through_no_wall(body.ground, body.sprite, from, to)
  }

  if not body.is_freed_by(to.x - from.x, to.y - from.y) { return }
  prove every walls: Mask {
    every room: Mask {
      every y in 0..body.sprite.height {
        every x in 0..body.sprite.width {
          if is_room_around(body, walls, room)
              and body.sprite.pixel(x, y)
              and (not body.is_packed(x, y) or stands_apart(walls, body.ground)) {
            room.pixel(from.x + x, from.y + y) == room.pixel(to.x + x, to.y + y)
          }
        }
      }
    }
  } by {
    pixel_keeps_side(body, walls, room, from, to, x, y)
  }
}

pub proof fn push_stays_in_pens(body: Burial, from: Point, to: Point) {
  spec (dx, dy) = (to.x - from.x, to.y - from.y)

  require body.x == from.x, body.y == from.y

  claim if body.is_freed_by(dx, dy) { squeezes_through_no_wall(body.ground, body.sprite, from, to) }

  if not body.is_freed_by(dx, dy) { return }
  mover = if body.has_way(dx, dy) { body } else { body.with_bed() }
  prove every walls: Mask {
    every pen: Pen {
      if is_penned_in(pen, walls, body.ground, body.sprite, from, to) { pen.has(to.x, to.y) }
    }
  } by {
    way_stays_in_pen(mover, walls, pen, from, to, dx, dy)
  }
}
