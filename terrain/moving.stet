// How bodies move through the terrain.

part of terrain

// How a move ended. `blocked_x` and `blocked_y` say whether any of the move along that axis was
// lost.
pub data Moved {
  at: Point,
  first_contact: Contact? = none,
  blocked_x: Bool = false,
  blocked_y: Bool = false,
}

// Moves a body as far as it can go. A step that's blocked is left out and the rest are still taken,
// so the body slides along walls, floors and ceilings. It climbs the ledges and slopes that its
// gait allows, and if it's falling, it slips down those of 100 or more that are steeper by 25.
pub fn Terrain.move(self, sprite: Mask, from: Point, offset: Offset, gait: Gait = Gait {}) -> Moved
    fails Buried {
  spec body = Mover { ground: @ground, sprite, gait }
  spec straight = Track.of(@ground, sprite, from, offset)

  require can_start_at(from)
  claim fails == @overlaps(sprite, from)
  claim if succeeds { Outcome.of(result) == body.move(from, offset) }
  claim if succeeds { straight.has_first_contact(result.first_contact) }

  // A body that starts clear never ends in the ground.
  claim if succeeds { not @overlaps(sprite, result.at) }

  // No speed takes it through a wall one pixel thick.
  claim if succeeds {
    crosses_no_wall(@ground, sprite, (from.x, from.y), (result.at.x, result.at.y))
  }

  // It goes the whole way unless it meets real ground.
  claim if succeeds and result.first_contact is none {
    Outcome.of(result) == Outcome { x: from.x + offset.x, y: from.y + offset.y }
  } by {
    moving.goes_whole_way(body, from, offset)
  }

  // It goes no farther than it was sent, apart from a climb of at most `max_step` for each step
  // sideways, and a slip of one pixel for each step down.
  claim if succeeds {
    (across, down) = (result.at.x - from.x, result.at.y - from.y)
    min(offset.y, 0) - offset.x.abs() * gait.max_step <= down <= max(offset.y, 0)
      and across.abs() <= offset.x.abs() + max(offset.y, 0)
  } by {
    moving.rest_of_move_is_near(body, offset, 0, 0, Outcome { x: from.x, y: from.y })
  }

  proof if not body.is_blocked(from.x, from.y) { walls.move_is_safe(body, from, offset) }
  if sprite.has_stamp() and fits_route(offset) {
    @move_on_boards(sprite, from, offset, gait)
  } else {
    @move_by_steps(sprite, from, offset, gait)
  }
}
