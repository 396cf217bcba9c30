// Moves any sprite at any speed. It sweeps the body along its line, and tries to climb or slip
// wherever a step is blocked.

part of terrain

fn Terrain.move_by_steps(self, sprite: Mask, from: Point, offset: Offset, gait: Gait) -> Moved
    fails Buried {
  spec body = Mover { ground: @ground, sprite, gait }
  spec straight = Track.of(@ground, sprite, from, offset)

  require can_start_at(from)
  claim fails == @ground.blocks(sprite, from.x, from.y)
  claim if succeeds { Outcome.of(result) == body.move(from, offset) }
  claim if succeeds { straight.has_first_contact(result.first_contact) }

  var sweep = Sweep.start(self, sprite, from, offset)
  proof follows_clear_track(body, straight, 0, 0, sweep.line.across, sweep.line.along, Outcome {
    x: from.x,
    y: from.y,
  })

  var moved = Moved { at: sweep.at }
  var last_stop: Contact? = none
  loop {
    invariant sweep.line.offset == offset
      and sweep.at == moved.at
      and not body.is_blocked(moved.at.x, moved.at.y)
    invariant body.finish(offset, sweep.line.across, sweep.line.along, Outcome.of(moved))
      == body.move(from, offset)
    invariant if moved.first_contact is none {
      identical(sweep.track(@ground, sprite), straight) and straight.is_clear(0, sweep.steps_used())
    } else {
      straight.has_first_contact(moved.first_contact)
    }

    invariant if last_stop is some(stop) { was_lost(body, offset, moved, stop) }
    decreases sweep.line.steps_left

    spec (way, line) = (sweep.track(@ground, sprite), sweep.line)
    blocked = sweep.until_blocked(self, sprite)
    spec (across, along) =
      (signed(sweep.at.x - way.x, offset.x), signed(sweep.at.y - way.y, offset.y))
    proof {
      follows_clear_track(body, way, line.across, line.along, across, along, Outcome.of(moved))
      clear_parts_join(
        straight,
        0,
        line.across + line.along,
        line.across + line.along,
        across + along,
      )
    }

    moved.at = sweep.at
    proof takes_next_step(body, offset, across, along, Outcome.of(moved))

    side = blocked else return moved
    contact = Contact { at: moved.at, side }
    if moved.first_contact is none { moved.first_contact = contact }
    prove straight.has_first_contact(moved.first_contact)
    prove body.finish(
      offset,
      sweep.line.across,
      sweep.line.along,
      body.step(Outcome.of(moved), side),
    ) == body.move(from, offset)
    if @detour(sprite, moved.at, side, gait) is some(place) {
      proof detour_is_step(body, Outcome.of(moved), moved.at, side, place)
      (sweep.at, moved.at) = (place, place)
      continue
    }

    proof stuck_step_is_lost(body, Outcome.of(moved), side)
    if side.is_sideways() { moved.blocked_x = true } else { moved.blocked_y = true }
    proof stuck_step_is_lost(body, Outcome.of(moved), side)

    // Until the body moves, more steps that way would be blocked too. If it has stopped here on
    // both axes, it's cornered.
    spec rest = sweep.line
    if last_stop is some(stop) and stop.at == moved.at and stop.side != side {
      proof {
        stuck_step_is_lost(body, Outcome.of(moved), stop.side)
        stays_in_corner(body, offset, rest.across, rest.along, Outcome.of(moved))
      }

      return moved
    }

    last_stop = contact
    sweep.line.drop_run(side)
    proof drops_lost_steps(
      body,
      offset,
      rest.across,
      rest.along,
      sweep.line.across,
      sweep.line.along,
      Outcome.of(moved),
    )
  }
}

// Returns where a body ends up if it can get around the ground that blocks its step toward `side`.
fn Terrain.detour(self, sprite: Mask, at: Point, side: Direction, gait: Gait) -> Point? {
  spec body = Mover { ground: @ground, sprite, gait }

  proved require not body.is_blocked(at.x, at.y), body.is_blocked(at.x + side.x, at.y + side.y)
  claim if result is some(place) {
    body.detours(at, side, place) and not body.is_blocked(place.x, place.y)
  } else {
    body.is_stuck(at.x, at.y, side)
  }

  match side {
    :left | :right => @foothold(sprite, at, side, gait)
    :down => @slip(sprite, at, gait)
    :up => none
  }
}

// Says that a move left out one of its steps at a contact, and has recorded that.
spec fn was_lost(body: Mover, offset: Offset, moved: Moved, stop: Contact) -> Bool {
  body.is_stuck(stop.at.x, stop.at.y, stop.side)
    and if stop.side.is_sideways() {
      moved.blocked_x and stop.side.x == signed(1, offset.x)
    } else {
      moved.blocked_y and stop.side.y == signed(1, offset.y)
    }
}
