// How bodies move through the terrain.

part of terrain

// The body already overlapped the ground when its move began.
pub data Buried {}

Buried is Shown {
  fn text(self) -> Text { "the body is inside the ground" }
}

// The body is clear at `at`, and would overlap the ground one pixel farther toward `side`.
pub data Contact { at: Point, side: Direction }

// Follows a straight line, and returns where the body first runs into the ground. Returns none if
// it can go the whole way.
pub fn Terrain.first_contact(self, sprite: Mask, from: Point, offset: Offset) -> Contact?
    fails Buried {
  tested claim fails == @overlaps(sprite, from)
  tested claim if succeeds and result is some(contact) {
    not @overlaps(sprite, contact.at) and @overlaps(sprite, contact.at.toward(contact.side))
  }

  if sprite.has_stamp() and fits_ray(offset) {
    @shoot(sprite, from, offset)
  } else {
    @contact_by_steps(sprite, from, offset)
  }
}

// This works for any sprite and speed.
fn Terrain.contact_by_steps(self, sprite: Mask, from: Point, offset: Offset) -> Contact?
    fails Buried {
  spec track = Track.of(@ground, sprite, from, offset)

  claim fails == @ground.blocks(sprite, from.x, from.y)
  claim if succeeds { track.has_first_contact(result) }

  var sweep = Sweep.start(self, sprite, from, offset)
  spec leapt = sweep.steps_used()
  side = sweep.until_blocked(self, sprite)
  proof clear_parts_join(track, 0, leapt, leapt, sweep.steps_used() - Int(side is not none))
  Contact { at: sweep.at, side: try side }
}

// How a move ended. `blocked_x` and `blocked_y` say whether any of the move along that axis was
// lost.
pub data Moved {
  at: Point,
  first_contact: Contact? = none,
  blocked_x: Bool = false,
  blocked_y: Bool = false,
}

// Moves a body as far as it can go. A step that's blocked is left out and the rest are still taken,
// so the body slides along walls, floors and ceilings. It climbs the ledges and slopes that its
// gait allows, and if it's falling, it slips down the slopes that are steeper.
pub fn Terrain.move(self, sprite: Mask, from: Point, offset: Offset, gait: Gait = Gait {}) -> Moved
    fails Buried {
  tested claim fails == @overlaps(sprite, from)
  tested claim if succeeds { not @overlaps(sprite, result.at) }

  if sprite.has_stamp() and fits_route(offset) {
    @move_on_boards(sprite, from, offset, gait)
  } else {
    @move_by_steps(sprite, from, offset, gait)
  }
}

// This works for any sprite, speed and gait.
fn Terrain.move_by_steps(self, sprite: Mask, from: Point, offset: Offset, gait: Gait) -> Moved
    fails Buried {
  var sweep = Sweep.start(self, sprite, from, offset)
  var moved = Moved { at: from }
  var last_stop: Point? = none
  while sweep.until_blocked(self, sprite) is some(side) {
    invariant not @ground.blocks(sprite, sweep.at.x, sweep.at.y)

    if moved.first_contact is none { moved.first_contact = Contact { at: sweep.at, side } }
    if @detour(sprite, sweep.at, side, gait) is some(place) {
      sweep.at = place
      continue
    }

    if side.is_sideways() { moved.blocked_x = true } else { moved.blocked_y = true }

    // Until the body moves, more steps that way would be blocked too. So a second stop in the same
    // place is on the other axis, and the body is cornered.
    if last_stop == sweep.at { break }
    last_stop = sweep.at
    sweep.line.drop_run(side)
  }

  Moved { ..moved, at: sweep.at }
}
