// How a buried body is shoved clear of the ground.

part of terrain

// Returns where the shortest push leaves a body clear of the ground, or none if there's no such
// push within `reach`. A tie goes to the one that ends highest, and then farthest left. No push
// goes through a wall that the body isn't in, and a body that's already clear stays where it is.
pub fn Terrain.push_out(self, sprite: Mask, from: Point, reach: Reach) -> Point? {
  require can_start_at(from)

  if not @overlaps(sprite, from) { return from }
  var surroundings = Surroundings {}
  for length in 1..reach + 1 {
    for y in -length..length + 1 {
      across = length - y.abs()
      for x in [-across, across] {
        push = Offset { x, y }
        if @overlaps(sprite, from.plus(push)) { continue }
        if surroundings.allow(@ground, sprite, from, push, reach) { return from.plus(push) }
      }
    }
  }

  none
}

// What a push-out has found out about the walls around a body. The first clear place nearly always
// has a way to it, so this stays empty until one hasn't. Then thousands more may not, so it keeps a
// survey of each quarter of the reach.
type Surroundings { quarters: List<Survey> = [], is_one_piece: Bool = false }

// Says whether a push to a clear place goes through no wall.
fn Surroundings.allow(
  edit self,
  ground: Mask,
  sprite: Mask,
  from: Point,
  push: Offset,
  reach: Reach,
) -> Bool {
  is_first = @quarters.is_empty()
  if is_first {
    if Survey.new(ground, sprite, from, push).allows(push) { return true }
    @is_one_piece = is_one_piece(sprite)
  }

  // There's no room for a wall between two places that touch, whatever the body brushes past.
  if @is_one_piece and ends_touching(sprite, push) { return true }

  if is_first {
    for (x, y) in [(reach, reach), (-reach, reach), (reach, -reach), (-reach, -reach)] {
      @quarters.push(Survey.new(ground, sprite, from, Offset { x, y }))
    }
  }

  @quarters[Int(push.x < 0) + 2 * Int(push.y < 0)].allows(push)
}

// Says whether a push leaves some pixel of a sprite next to where one was before.
fn ends_touching(sprite: Mask, push: Offset) -> Bool {
  Direction.all.any(side => sprite.overlaps(sprite, Point { x: push.x, y: push.y }.toward(side)))
}
