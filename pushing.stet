// How a buried body is shoved clear of the ground.

part of terrain

// Returns where the shortest push leaves a body clear of the ground, or none if there's no such
// push within `reach`. A tie goes to the one that ends highest, and then farthest left. No push
// goes through a wall that the body isn't in, and a body that's already clear stays where it is.
pub fn Terrain.push_out(self, sprite: Mask, from: Point, reach: Reach) -> Point? {
  require can_start_at(from)

  if not @overlaps(sprite, from) { return from }
  var surveys = List<Survey>()
  for length in 1..reach + 1 {
    for y in -length..length + 1 {
      across = length - y.abs()
      for x in [-across, across] {
        push = Offset { x, y }
        if @overlaps(sprite, from.plus(push)) { continue }
        if @has_way(sprite, from, push, reach, edit surveys) { return from.plus(push) }
      }
    }
  }

  none
}

// Says whether a push goes through no wall. The first clear place nearly always has a way to it, so
// only that's surveyed. If it hasn't, thousands more may not, so `surveys` then keeps a survey of
// each quarter of the reach.
fn Terrain.has_way(
  self,
  sprite: Mask,
  from: Point,
  push: Offset,
  reach: Reach,
  edit surveys: List<Survey>,
) -> Bool {
  if surveys.is_empty() {
    if Survey.new(@ground, sprite, from, push).allows(push) { return true }
    for (x, y) in [(reach, reach), (-reach, reach), (reach, -reach), (-reach, -reach)] {
      surveys.push(Survey.new(@ground, sprite, from, Offset { x, y }))
    }
  }

  surveys[Int(push.x < 0) + 2 * Int(push.y < 0)].allows(push)
}
