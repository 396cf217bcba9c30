// Where a body that goes in a straight line first meets the ground.

part of terrain

// The body is clear at `at`, and would overlap the ground one pixel farther toward `side`.
pub data Contact { at: Point, side: Direction }

// Follows a straight line, and returns where the body first runs into the ground. Returns none if
// it can go the whole way.
pub fn Terrain.first_contact(self, sprite: Mask, from: Point, offset: Offset) -> Contact?
    fails Buried {
  spec straight = Track.of(@ground, sprite, from, offset)

  require can_start_at(from)
  claim fails == @overlaps(sprite, from)
  claim if succeeds { straight.has_first_contact(result) }
  claim if succeeds and result is some(contact) {
    not @overlaps(sprite, contact.at) and @overlaps(sprite, contact.at.toward(contact.side))
  }

  // No speed takes a shot through a wall one pixel thick.
  claim if succeeds {
    crosses_no_wall(@ground, sprite, (from.x, from.y), straight.stop(result))
  } by {
    walls.shot_crosses_no_wall(straight, result)
  }

  if sprite.has_stamp() and fits_ray(offset) {
    @shoot(sprite, from, offset)
  } else {
    @contact_by_steps(sprite, from, offset)
  }
}
