// Walks any sprite with any gait, a column at a time.

part of terrain

fn Terrain.walk_by_steps(
  self,
  sprite: Mask,
  from: Point,
  distance: Hundredths,
  gait: Gait,
  options: WalkOptions,
) -> Walked fails Buried {
  spec body = Mover { ground: @ground, sprite, gait }

  proved require can_start_at(from)
  claim fails == @ground.blocks(sprite, from.x, from.y)
  claim if succeeds {
    WalkOutcome.of(result) == body.walk(from.x, from.y, distance, options)
  }

  proof moving.rest_is_not_slipping(body, from.x, from.y)
  if @overlaps(sprite, from) { fail Buried {} }
  if not @overlaps(sprite, from.toward(:down)) or @slip(sprite, from, gait) is not none {
    return Walked { at: from, unspent: distance, ending: :falling }
  }

  side: Direction = if distance < 0 { :left } else { :right }
  var walked = Walked { at: from, unspent: distance, ending: :done }
  while walked.unspent.abs() >= level_cost {
    // The body is still at rest, and the rest of the walk ends where the whole of it does.
    invariant walked.is_under_way(body, side.x)
      and walked.end(body, options) == body.walk(from.x, from.y, distance, options)
    decreases walked.unspent.abs()

    stride = @stride(sprite, walked.at, side, gait)
    if not walked.advance(stride, side.x, options, proof_only(body)) { return walked }
  }

  proof walk_runs_out(body, walked, options)
  walked
}

fn Terrain.stride(self, sprite: Mask, at: Point, side: Direction, gait: Gait) -> Stride {
  spec body = Mover { ground: @ground, sprite, gait }

  proved require side.is_sideways(), not body.is_blocked(at.x, at.y), body.is_at_rest(at.x, at.y)
  claim is_stride(body, at.x, at.y, side.x, result)

  next = at.toward(side)
  if @overlaps(sprite, next) {
    top = @foothold(sprite, at, side, gait) else return :wall
    return :onward(top.y - at.y)
  }

  if @overlaps(sprite, next.toward(:down)) { return :onward(0) }

  // No body climbs back up more than `max_step`, so there's no need to look any farther down.
  lower = @landing(sprite, next.toward(:down), gait.max_step, proof_only(gait))
  proof moving.drop_decides_step(body, at.x, at.y, side.x, lower?.y else at.y + 1 + gait.max_step)
  place = lower else return :brink

  back = side.reversed()
  if not @overlaps(sprite, place.toward(back)) or @climb(sprite, place, back, gait) != at {
    return :brink
  }

  if @is_on_face(sprite, place, side, gait) { :brink } else { :onward(place.y - at.y) }
}
