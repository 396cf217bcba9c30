// What holds from one call of `push_out` to another. Nothing here runs.

part of terrain

// A bubble hinders a push no more than the ground that would fill it, and so nor do many.
pub proof fn bubble_is_no_hindrance(
  terrain: Terrain,
  filled: Terrain,
  pocket: Mask,
  corner: Point,
  sprite: Mask,
  from: Point,
  reach: Reach,
) {
  require can_start_at(from), walls.fills_pocket(filled.ground, terrain.ground, pocket, corner)
  claim if filled.push_out(sprite, from, reach) is some(to) {
    terrain.push_out(sprite, from, reach) is some(other)
      and (other.x - from.x).abs() + (other.y - from.y).abs()
        <= (to.x - from.x).abs() + (to.y - from.y).abs()
  }

  body = Burial { ground: terrain.ground, sprite, x: from.x, y: from.y }
  to = filled.push_out(sprite, from, reach) else return
  walls.filling_frees_nothing(body, filled.ground, pocket, corner, to.x - from.x, to.y - from.y)
}
