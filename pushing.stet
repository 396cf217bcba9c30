// How a buried body is shoved clear of the ground.

part of terrain

// The longest push that a caller allows, as its pixels sideways plus its pixels up or down.
pub type Reach = Int where 0 <= it <= 64

// Returns where the shortest push leaves a body clear of the ground, or none if there's no such
// push within `reach`. A tie goes to the one that ends highest, and then farthest left. A body
// that's already clear stays where it is.
pub fn Terrain.push_out(self, sprite: Mask, from: Point, reach: Reach) -> Point? {
  require can_start_at(from)

  if not @overlaps(sprite, from) { return from }
  for length in 1..=reach {
    for y in -length..=length {
      across = length - y.abs()
      for x in [-across, across] {
        to = from.plus(Offset { x, y })
        if not @overlaps(sprite, to) { return to }
      }
    }
  }

  none
}
