// Lemmas that show that a push-out keeps a body's pixels on their own side of a wall.

part of walls

// Says that a room is walled in by ground that a buried body isn't in.
spec fn is_room_around(body: Burial, walls: Mask, room: Mask) -> Bool {
  is_part_of(walls, body.ground)
    and is_walled_in(room, walls)
    and not walls.blocks(body.sprite, body.x, body.y)
}

// Says that a push leaves the sprite's pixel (x, y) out of the walls, and on the same side of them.
spec fn keeps_side(
  body: Burial,
  walls: Mask,
  room: Mask,
  x: Int,
  y: Int,
  dx: Int,
  dy: Int,
) -> Bool {
  not walls.pixel(body.x + x + dx, body.y + y + dy)
    and room.pixel(body.x + x + dx, body.y + y + dy) == room.pixel(body.x + x, body.y + y)
}

proof fn neighbors_share_side(walls: Mask, room: Mask, x: Int, y: Int, next_x: Int, next_y: Int) {
  require is_walled_in(room, walls), (next_x - x).abs() + (next_y - y).abs() <= 1
  claim walls.pixel(x, y)
    or walls.pixel(next_x, next_y)
    or room.pixel(x, y) == room.pixel(next_x, next_y)
}

proof fn clear_pixel_is_no_wall(walls: Mask, sprite: Mask, at_x: Int, at_y: Int, x: Int, y: Int) {
  require not walls.blocks(sprite, at_x, at_y)
  claim not (sprite.pixel(x, y) and walls.pixel(at_x + x, at_y + y))
}

proof fn digging_keeps_side(
  body: Burial,
  walls: Mask,
  room: Mask,
  x: Int,
  y: Int,
  dx: Int,
  dy: Int,
) {
  require is_room_around(body, walls, room), body.sprite.pixel(x, y), body.can_dig(x, y, dx, dy)
  decreases dx.abs() + dy.abs()

  claim body.ground.pixel(body.x + x, body.y + y)
  claim body.ground.pixel(body.x + x + dx, body.y + y + dy)
  claim if stands_apart(walls, body.ground) { keeps_side(body, walls, room, x, y, dx, dy) }

  if dx == 0 and dy == 0 { return }
  (i, j) = if dx != 0 and body.can_dig(x, y, dx - dx.sign(), dy) {
    (dx - dx.sign(), dy)
  } else {
    (dx, dy - dy.sign())
  }

  digging_keeps_side(body, walls, room, x, y, i, j)
  neighbors_share_side(
    walls,
    room,
    body.x + x + i,
    body.y + y + j,
    body.x + x + dx,
    body.y + y + dy,
  )
}

proof fn way_keeps_side(body: Burial, walls: Mask, room: Mask, x: Int, y: Int, dx: Int, dy: Int) {
  require is_room_around(body, walls, room), body.sprite.pixel(x, y), body.has_way(x, y, dx, dy)
  require not body.ground.pixel(body.x + x, body.y + y) or stands_apart(walls, body.ground)
  decreases dx.abs() + dy.abs()

  claim keeps_side(body, walls, room, x, y, dx, dy)

  clear_pixel_is_no_wall(walls, body.sprite, body.x, body.y, x + dx, y + dy)
  if dx == 0 and dy == 0 { return }
  if body.can_dig(x, y, dx, dy) {
    digging_keeps_side(body, walls, room, x, y, dx, dy)
    return
  }

  (i, j) = if dx != 0 and body.has_way(x, y, dx - dx.sign(), dy) {
    (dx - dx.sign(), dy)
  } else {
    (dx, dy - dy.sign())
  }

  way_keeps_side(body, walls, room, x, y, i, j)
}

// A body in one piece that's clear of some walls is all on one side of them.
proof fn piece_has_one_side(walls: Mask, room: Mask, sprite: Mask, at: Point, first: (Int, Int)) {
  require is_walled_in(room, walls),
    not walls.blocks(sprite, at.x, at.y),
    is_all_joined(sprite, first)
  claim every y in 0..sprite.height {
    every x in 0..sprite.width {
      if sprite.pixel(x, y) {
        room.pixel(at.x + x, at.y + y) == room.pixel(at.x + first.0, at.y + first.1)
      }
    }
  }

  prove is_uncut(sprite, at, room)
}

// The two places have pixels side by side, and a piece is all on one side in each.
proof fn touching_keeps_side(
  walls: Mask,
  room: Mask,
  sprite: Mask,
  from: Point,
  to: Point,
  first: (Int, Int),
  dx: Int,
  dy: Int,
) {
  spec is_kept =
    room.pixel(from.x + first.0, from.y + first.1) == room.pixel(to.x + first.0, to.y + first.1)

  require is_walled_in(room, walls), is_all_joined(sprite, first)
  require not walls.blocks(sprite, from.x, from.y), not walls.blocks(sprite, to.x, to.y)
  require (from.x + dx - to.x).abs() + (from.y + dy - to.y).abs() == 1

  claim if sprite.blocks(sprite, dx, dy) { is_kept }

  piece_has_one_side(walls, room, sprite, from, first)
  piece_has_one_side(walls, room, sprite, to, first)
  prove every y in 0..sprite.height {
    every x in 0..sprite.width {
      if sprite.pixel(x, y) and sprite.pixel(dx + x, dy + y) { is_kept }
    }
  }
}

proof fn pixel_keeps_side(
  body: Burial,
  walls: Mask,
  room: Mask,
  from: Point,
  to: Point,
  x: Int,
  y: Int,
) {
  spec dx = to.x - from.x
  spec dy = to.y - from.y

  require body.x == from.x, body.y == from.y, body.is_freed_by(dx, dy)
  require is_room_around(body, walls, room), body.sprite.pixel(x, y)
  require not body.ground.pixel(from.x + x, from.y + y) or stands_apart(walls, body.ground)

  claim room.pixel(from.x + x, from.y + y) == room.pixel(to.x + x, to.y + y)

  if body.has_ways(dx, dy) {
    way_keeps_side(body, walls, room, x, y, dx, dy)
    return
  }

  pixel = first_pixel(body.sprite) else return
  first = (pixel.x, pixel.y)
  piece_has_one_side(walls, room, body.sprite, from, first)
  piece_has_one_side(walls, room, body.sprite, to, first)
  touching_keeps_side(walls, room, body.sprite, from, to, first, dx - 1, dy)
  touching_keeps_side(walls, room, body.sprite, from, to, first, dx + 1, dy)
  touching_keeps_side(walls, room, body.sprite, from, to, first, dx, dy - 1)
  touching_keeps_side(walls, room, body.sprite, from, to, first, dx, dy + 1)
}

internal proof fn push_is_safe(body: Burial, from: Point, to: Point) {
  require body.x == from.x, body.y == from.y
  claim if body.is_freed_by(to.x - from.x, to.y - from.y) {
    digs_through_no_wall(body.ground, body.sprite, from, to)
  }

  if not body.is_freed_by(to.x - from.x, to.y - from.y) { return }
  prove every walls: Mask {
    every room: Mask {
      every y in 0..body.sprite.height {
        every x in 0..body.sprite.width {
          if is_room_around(body, walls, room)
              and body.sprite.pixel(x, y)
              and (not body.ground.pixel(from.x + x, from.y + y)
                or stands_apart(walls, body.ground)) {
            room.pixel(from.x + x, from.y + y) == room.pixel(to.x + x, to.y + y)
          }
        }
      }
    }
  } by {
    pixel_keeps_side(body, walls, room, from, to, x, y)
  }
}
