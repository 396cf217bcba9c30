// How bodies move through the terrain.

part of terrain

// The body already overlapped the ground when its move began.
pub data Buried {}

Buried is Shown {
  fn text(self) -> Text { "the body is inside the ground" }
}

// The body is clear at `at`, and would overlap the ground one pixel farther toward `side`.
pub data Contact { at: Point, side: Direction }

// Follows a straight line, and returns where the body first runs into the ground. Returns none if
// it can go the whole way.
pub fn Terrain.first_contact(self, sprite: Mask, from: Point, offset: Offset) -> Contact?
    fails Buried {
  spec straight = Track.of(@ground, sprite, from, offset)

  require can_start_at(from)
  claim fails == @overlaps(sprite, from)
  claim if succeeds { straight.has_first_contact(result) }
  claim if succeeds and result is some(contact) {
    not @overlaps(sprite, contact.at) and @overlaps(sprite, contact.at.toward(contact.side))
  }

  // No speed takes a shot through a wall one pixel thick.
  claim if succeeds {
    crosses_no_wall(@ground, sprite, (from.x, from.y), straight.stop(result))
  } by {
    walls.shot_crosses_no_wall(straight, result)
  }

  if sprite.has_stamp() and fits_ray(offset) {
    @shoot(sprite, from, offset)
  } else {
    @contact_by_steps(sprite, from, offset)
  }
}

// This works for any sprite and speed.
fn Terrain.contact_by_steps(self, sprite: Mask, from: Point, offset: Offset) -> Contact?
    fails Buried {
  spec track = Track.of(@ground, sprite, from, offset)

  require can_start_at(from)
  claim fails == @ground.blocks(sprite, from.x, from.y)
  claim if succeeds { track.has_first_contact(result) }

  var sweep = Sweep.start(self, sprite, from, offset)
  spec leapt = sweep.steps_used()
  side = sweep.until_blocked(self, sprite)
  proof clear_parts_join(track, 0, leapt, leapt, sweep.steps_used() - Int(side is not none))
  Contact { at: sweep.at, side: try side }
}

// How a move ended. `blocked_x` and `blocked_y` say whether any of the move along that axis was
// lost.
pub data Moved {
  at: Point,
  first_contact: Contact? = none,
  blocked_x: Bool = false,
  blocked_y: Bool = false,
}

// Moves a body as far as it can go. A step that's blocked is left out and the rest are still taken,
// so the body slides along walls, floors and ceilings. It climbs the ledges and slopes that its
// gait allows, and if it's falling, it slips down those of 100 or more that are steeper by 25.
pub fn Terrain.move(self, sprite: Mask, from: Point, offset: Offset, gait: Gait = Gait {}) -> Moved
    fails Buried {
  spec body = Mover { ground: @ground, sprite, gait }
  spec straight = Track.of(@ground, sprite, from, offset)

  require can_start_at(from)
  claim fails == @overlaps(sprite, from)
  claim if succeeds { Outcome.of(result) == body.move(from, offset) }
  claim if succeeds { straight.has_first_contact(result.first_contact) }

  // A body that starts clear never ends in the ground.
  claim if succeeds { not @overlaps(sprite, result.at) }

  // No speed takes it through a wall one pixel thick.
  claim if succeeds {
    crosses_no_wall(@ground, sprite, (from.x, from.y), (result.at.x, result.at.y))
  }

  // It goes the whole way unless it meets real ground.
  claim if succeeds and result.first_contact is none {
    Outcome.of(result) == Outcome { x: from.x + offset.x, y: from.y + offset.y }
  } by {
    moving.goes_whole_way(body, from, offset)
  }

  // It goes no farther than it was sent, apart from a climb of at most `max_step` for each step
  // sideways, and a slip of one pixel for each step down.
  claim if succeeds {
    (across, down) = (result.at.x - from.x, result.at.y - from.y)
    min(offset.y, 0) - offset.x.abs() * gait.max_step <= down <= max(offset.y, 0)
      and across.abs() <= offset.x.abs() + max(offset.y, 0)
  } by {
    moving.rest_of_move_is_near(body, offset, 0, 0, Outcome { x: from.x, y: from.y })
  }

  proof if not body.is_blocked(from.x, from.y) { walls.move_is_safe(body, from, offset) }
  if sprite.has_stamp() and fits_route(offset) {
    @move_on_boards(sprite, from, offset, gait)
  } else {
    @move_by_steps(sprite, from, offset, gait)
  }
}

// This works for any sprite, speed and gait.
fn Terrain.move_by_steps(self, sprite: Mask, from: Point, offset: Offset, gait: Gait) -> Moved
    fails Buried {
  spec body = Mover { ground: @ground, sprite, gait }
  spec straight = Track.of(@ground, sprite, from, offset)

  require can_start_at(from)
  claim fails == @ground.blocks(sprite, from.x, from.y)
  claim if succeeds { Outcome.of(result) == body.move(from, offset) }
  claim if succeeds { straight.has_first_contact(result.first_contact) }

  var sweep = Sweep.start(self, sprite, from, offset)
  proof follows_clear_track(body, straight, 0, 0, sweep.line.across, sweep.line.along, Outcome {
    x: from.x,
    y: from.y,
  })

  var moved = Moved { at: sweep.at }
  var last_stop: Contact? = none
  loop {
    invariant sweep.line.offset == offset
      and sweep.at == moved.at
      and not body.is_blocked(moved.at.x, moved.at.y)
    invariant body.finish(offset, sweep.line.across, sweep.line.along, Outcome.of(moved))
      == body.move(from, offset)
    invariant if moved.first_contact is none {
      identical(sweep.track(@ground, sprite), straight) and straight.is_clear(0, sweep.steps_used())
    } else {
      straight.has_first_contact(moved.first_contact)
    }

    invariant if last_stop is some(stop) { was_lost(body, offset, moved, stop) }
    decreases sweep.line.steps_left

    spec (way, line) = (sweep.track(@ground, sprite), sweep.line)
    blocked = sweep.until_blocked(self, sprite)
    spec (across, along) =
      (signed(sweep.at.x - way.x, offset.x), signed(sweep.at.y - way.y, offset.y))
    proof {
      follows_clear_track(body, way, line.across, line.along, across, along, Outcome.of(moved))
      clear_parts_join(
        straight,
        0,
        line.across + line.along,
        line.across + line.along,
        across + along,
      )
    }

    moved.at = sweep.at
    proof takes_next_step(body, offset, across, along, Outcome.of(moved))

    side = blocked else return moved
    contact = Contact { at: moved.at, side }
    if moved.first_contact is none { moved.first_contact = contact }
    prove straight.has_first_contact(moved.first_contact)
    prove body.finish(
      offset,
      sweep.line.across,
      sweep.line.along,
      body.step(Outcome.of(moved), side),
    ) == body.move(from, offset)
    if @detour(sprite, moved.at, side, gait) is some(place) {
      proof detour_is_step(body, Outcome.of(moved), moved.at, side, place)
      (sweep.at, moved.at) = (place, place)
      continue
    }

    proof stuck_step_is_lost(body, Outcome.of(moved), side)
    if side.is_sideways() { moved.blocked_x = true } else { moved.blocked_y = true }
    proof stuck_step_is_lost(body, Outcome.of(moved), side)

    // Until the body moves, more steps that way would be blocked too. If it has stopped here on
    // both axes, it's cornered.
    spec rest = sweep.line
    if last_stop is some(stop) and stop.at == moved.at and stop.side != side {
      proof {
        stuck_step_is_lost(body, Outcome.of(moved), stop.side)
        stays_in_corner(body, offset, rest.across, rest.along, Outcome.of(moved))
      }

      return moved
    }

    last_stop = contact
    sweep.line.drop_run(side)
    proof drops_lost_steps(
      body,
      offset,
      rest.across,
      rest.along,
      sweep.line.across,
      sweep.line.along,
      Outcome.of(moved),
    )
  }
}

// Says that a move left out one of its steps at a contact, and has recorded that.
spec fn was_lost(body: Mover, offset: Offset, moved: Moved, stop: Contact) -> Bool {
  body.is_stuck(stop.at.x, stop.at.y, stop.side)
    and if stop.side.is_sideways() {
      moved.blocked_x and stop.side.x == signed(1, offset.x)
    } else {
      moved.blocked_y and stop.side.y == signed(1, offset.y)
    }
}
