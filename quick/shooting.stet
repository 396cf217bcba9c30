// Finds the first contact of a small sprite. It skips over empty tiles, and makes a board wherever
// the ground is near.

part of terrain

simd fn Terrain.shoot(self, sprite: Mask, from: Point, offset: Offset) -> Contact? fails Buried {
  spec way = Track.of(@ground, sprite, from, offset)

  require can_start_at(from), sprite.has_stamp(), fits_ray(offset)
  claim fails == @ground.blocks(sprite, from.x, from.y)
  claim if succeeds { way.has_first_contact(result) }
  claim never panics  // The `must` line in pixelmask.stet leaves out counters such as `open_bands`.

  ray = Ray.new(offset)

  // Each board has the body in one of its corners, and lies ahead of it.
  on_board = Point {
    x: if ray.sign_x > 0 { 0 } else { last_column_for(sprite) },
    y: if ray.sign_y > 0 { 0 } else { last_row },
  }

  var used = Progress {}, open_bands = 0
  loop {
    invariant ray.reaches(used) and way.is_clear(0, used.steps() - 1) and open_bands <= used.steps()
    decreases 2 * max_ray - used.across - used.along

    ahead = skip(@summary.tiles(), sprite, ray.place(from, used), ray, used, proof_only(way))
    proof clear_parts_join(way, 0, used.steps() - 1, used.steps(), ahead.to.steps())
    used = ahead.to
    if ahead.is_open {
      if ray.is_used_up(used) { return none }

      // A shot that has come this far may be in the sky, where all the rest can be tested at once.
      open_bands += 1
      if open_bands != 3 { continue }
      rest = swept_box(sprite, ray.place(from, used), from.plus(offset))
      if not @is_surely_empty(rest, 16) { continue }
      proof {
        track.end_is_on_line(offset)
        track.blank_box_is_clear(way, rest, used.across, used.along, offset.x.abs(), offset.y.abs())
        clear_parts_join(way, 0, used.steps(), used.steps(), track.step_count(offset))
      }

      return none
    }

    at = ray.place(from, used)
    corner = Point { x: at.x - on_board.x, y: at.y - on_board.y }
    board = Board.new(@ground, sprite, corner, last_column_for(sprite))
    trace = ray.trace(board, used, proof_only(way))
    proof clear_parts_join(
      way,
      0,
      used.steps() - 1,
      used.steps(),
      trace.to.steps() - Int(trace.is_blocked),
    )
    used = trace.to
    if trace.is_blocked { break }
    if ray.is_used_up(used) { return none }
  }

  if used == Progress {} { fail Buried {} }
  contact_before(ray, from, used)
}

// Steps back from the first place on a ray where the body would be in the ground.
inline fn contact_before(ray: Ray, from: Point, blocked: Progress) -> Contact {
  proved require ray.reaches(blocked), blocked.steps() > 0

  is_sideways = ray.came_sideways(blocked)
  clear = Progress {
    across: blocked.across - Int(is_sideways),
    along: blocked.along - Int(not is_sideways),
  }

  sideways: Direction = if ray.sign_x > 0 { :right } else { :left }
  vertical: Direction = if ray.sign_y > 0 { :down } else { :up }
  Contact { at: ray.place(from, clear), side: if is_sideways { sideways } else { vertical } }
}
