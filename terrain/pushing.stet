// How a buried body is shoved clear of the ground.

part of terrain

// Returns where the shortest push leaves a body clear of the ground, or none if there's no such
// push within `reach`. A tie goes to the one that ends highest, and then farthest left. No push
// goes through a wall that the body isn't in, unless that has a gap which the body fits. A body
// that's already clear stays where it is.
pub fn Terrain.push_out(self, sprite: Mask, from: Point, reach: Reach) -> Point? {
  spec body = Burial { ground: @ground, sprite, x: from.x, y: from.y }

  require can_start_at(from)
  claim if result is some(to) {
    body.is_best(to.x - from.x, to.y - from.y)
  } else {
    body.is_held(reach)
  }

  // A body that's pushed out ends clear, within the reach, and where its next move may start.
  claim if result is some(to) {
    not @overlaps(sprite, to)
      and (to.x - from.x).abs() + (to.y - from.y).abs() <= reach
      and can_start_at(to)
  }

  // No reach takes it through a wall one pixel thick.
  claim if result is some(to) { digs_through_no_wall(@ground, sprite, from, to) } by {
    walls.push_is_safe(body, from, result else from)
  }

  // Nor does it get through a hole that's too small for it.
  claim if result is some(to) { squeezes_through_no_wall(@ground, sprite, from, to) } by {
    walls.push_stays_in_pens(body, from, result else from)
  }

  // One that's already clear isn't moved.
  claim if not @overlaps(sprite, from) { result == from }

  if not @overlaps(sprite, from) { return from }

  // Try the shortest pushes first, and among those the highest, and then the left one.
  var wall_check = WallCheck.new()
  for length in 1..reach + 1 {
    invariant wall_check.is_of(body, reach) and body.is_held(length - 1)

    for y in -length..length + 1 {
      invariant wall_check.is_of(body, reach) and body.is_held_before(length, -length, y)

      across = length - y.abs()
      for tried, x in [-across, across] {
        invariant tried < 1 or not body.is_freed_by(-across, y)
        invariant tried < 2 or not body.is_freed_by(across, y)

        push = Offset { x, y }
        if @overlaps(sprite, from.plus(push)) { continue }
        if wall_check.meets_no_wall(@ground, sprite, from, push, reach) { return from.plus(push) }
      }
    }
  }

  none
}
