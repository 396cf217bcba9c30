// How a buried body is shoved clear of the ground.

part of terrain

// Returns where the shortest push leaves a body clear of the ground, or none if there's no such
// push within `reach`. A tie goes to the one that ends highest, and then farthest left. No push
// goes through a wall that the body isn't in, and a body that's already clear stays where it is.
pub fn Terrain.push_out(self, sprite: Mask, from: Point, reach: Reach) -> Point? {
  spec body = Burial { ground: @ground, sprite, x: from.x, y: from.y }

  require can_start_at(from)
  claim if result is some(to) {
    body.is_best(to.x - from.x, to.y - from.y)
  } else {
    body.is_held(reach)
  }

  // A body that's pushed out ends clear, within the reach, and where its next move may start.
  claim if result is some(to) {
    not @overlaps(sprite, to)
      and (to.x - from.x).abs() + (to.y - from.y).abs() <= reach
      and can_start_at(to)
  }

  // No reach takes it through a wall one pixel thick.
  claim if result is some(to) { digs_through_no_wall(@ground, sprite, from, to) } by {
    walls.push_is_safe(body, from, result else from)
  }

  // Nor does it get through a hole that's too small for it.
  claim if result is some(to) { squeezes_through_no_wall(@ground, sprite, from, to) }

  // One that's already clear isn't moved.
  claim if not @overlaps(sprite, from) { result == from }

  if not @overlaps(sprite, from) { return from }
  var surroundings = Surroundings {}
  for length in 1..reach + 1 {
    invariant surroundings.are_of(body, reach) and body.is_held(length - 1)

    for y in -length..length + 1 {
      invariant surroundings.are_of(body, reach) and body.is_held_before(length, -length, y)

      across = length - y.abs()
      for side, x in [-across, across] {
        invariant surroundings.are_of(body, reach)
        invariant side < 1 or not body.is_freed_by(-across, y)
        invariant side < 2 or not body.is_freed_by(across, y)

        push = Offset { x, y }
        if @overlaps(sprite, from.plus(push)) { continue }
        if surroundings.allow(@ground, sprite, from, push, reach) { return from.plus(push) }
      }
    }
  }

  none
}

// What a push-out has found out about the walls around a body. The first clear place nearly always
// has a way to it, so this stays empty until one hasn't. Then thousands more may not, so it keeps a
// survey of each quarter of the reach.
type Surroundings { quarters: List<Survey> = [], is_one_piece: Bool = false }

spec fn Surroundings.are_of(self, body: Burial, reach: Reach) -> Bool {
  @quarters.is_empty()
    or @quarters.size == 4 and @is_one_piece == is_one_piece(body.sprite) and every i in 0..4 {
      @quarters[i].is_of(body) and @quarters[i].farthest == quarter_corner(i, reach)
    }
}

fn quarter_corner(quarter: Int, reach: Reach) -> Offset {
  Offset {
    x: if quarter % 2 == 0 { reach } else { -reach },
    y: if quarter < 2 { reach } else { -reach },
  }
}

// Says whether a push to a clear place goes through no wall.
fn Surroundings.allow(
  edit self,
  ground: Mask,
  sprite: Mask,
  from: Point,
  push: Offset,
  reach: Reach,
) -> Bool {
  spec body = Burial { ground, sprite, x: from.x, y: from.y }

  proved require @are_of(body, reach), can_start_at(from), push.x.abs() + push.y.abs() <= reach
  claim @are_of(body, reach) and result == body.meets_no_wall(push.x, push.y)

  is_first = @quarters.is_empty()
  if is_first {
    if Survey.new(ground, sprite, from, push).allows(push, proof_only(body)) { return true }
    @is_one_piece = is_one_piece(sprite)
  }

  // There's no room for a wall between two places that touch, whatever the body brushes past.
  if @is_one_piece and ends_touching(sprite, push) { return true }

  if is_first {
    @quarters = List.filled_by(4, i => Survey.new(ground, sprite, from, quarter_corner(i, reach)))
  }

  @quarters[Int(push.x < 0) + 2 * Int(push.y < 0)].allows(push, proof_only(body))
}

// Says whether a push leaves some pixel of a sprite next to where one was before.
fn ends_touching(sprite: Mask, push: Offset) -> Bool {
  Direction.all.any(side => sprite.overlaps(sprite, Point { x: push.x, y: push.y }.toward(side)))
}
