// How a buried body is shoved clear of the ground.

part of terrain

// Returns where the shortest push leaves a body clear of the ground, or none if there's no such
// push within `reach`. A tie goes to the one that ends highest, and then farthest left. No push
// goes through a wall that the body isn't in, unless that has a gap which the body fits. A body
// that's already clear stays where it is.
pub fn Terrain.push_out(self, sprite: Mask, from: Point, reach: Reach) -> Point? {
  spec body = Burial { ground: @ground, sprite, x: from.x, y: from.y }

  require can_start_at(from)
  claim if result is some(to) {
    body.is_best(to.x - from.x, to.y - from.y)
  } else {
    body.is_held(reach)
  }

  // A body that's pushed out ends clear, within the reach, and where its next move may start.
  claim if result is some(to) {
    not @overlaps(sprite, to)
      and (to.x - from.x).abs() + (to.y - from.y).abs() <= reach
      and can_start_at(to)
  }

  // No reach takes it through a wall one pixel thick.
  claim if result is some(to) { digs_through_no_wall(@ground, sprite, from, to) } by {
    walls.push_is_safe(body, from, result else from)
  }

  // Nor does it get through a hole that's too small for it.
  claim if result is some(to) { squeezes_through_no_wall(@ground, sprite, from, to) } by {
    walls.push_stays_in_pens(body, from, result else from)
  }

  // One that's already clear isn't moved.
  claim if not @overlaps(sprite, from) { result == from }

  if not @overlaps(sprite, from) { return from }
  var surroundings = Surroundings {}
  for length in 1..reach + 1 {
    invariant surroundings.are_of(body, reach) and body.is_held(length - 1)

    for y in -length..length + 1 {
      invariant surroundings.are_of(body, reach) and body.is_held_before(length, -length, y)

      across = length - y.abs()
      for side, x in [-across, across] {
        invariant side < 1 or not body.is_freed_by(-across, y)
        invariant side < 2 or not body.is_freed_by(across, y)

        push = Offset { x, y }
        if @overlaps(sprite, from.plus(push)) { continue }
        if surroundings.allow(@ground, sprite, from, push, reach) { return from.plus(push) }
      }
    }
  }

  none
}

// A bubble hinders a push no more than the ground that would fill it, and so nor do many.
pub proof fn bubble_is_no_hindrance(
  terrain: Terrain,
  filled: Terrain,
  pocket: Mask,
  corner: Point,
  sprite: Mask,
  from: Point,
  reach: Reach,
) {
  require can_start_at(from), walls.fills_pocket(filled.ground, terrain.ground, pocket, corner)
  claim if filled.push_out(sprite, from, reach) is some(to) {
    terrain.push_out(sprite, from, reach) is some(other)
      and (other.x - from.x).abs() + (other.y - from.y).abs()
        <= (to.x - from.x).abs() + (to.y - from.y).abs()
  }

  body = Burial { ground: terrain.ground, sprite, x: from.x, y: from.y }
  to = filled.push_out(sprite, from, reach) else return
  walls.filling_frees_nothing(body, filled.ground, pocket, corner, to.x - from.x, to.y - from.y)
}

// What a push-out has found out about the walls around a body. Only the `plain` surveys are made
// unless they refuse a push that ends touching.
type Surroundings {
  plain: Surveys = Surveys {},
  brushing: Surveys = Surveys {},
  is_one_piece: Bool? = none,
  bed: Mask? = none,
}

spec fn Surroundings.are_of(self, body: Burial, reach: Reach) -> Bool {
  @plain.are_of(body, reach)
    and @brushing.are_of(body.brushing(), reach)
    and (@is_one_piece is none or @is_one_piece == is_one_piece(body.sprite))
    and if @bed is some(bed) { body.brushing().has_cover(bed) }
}

// Says whether a push to a clear place goes through no wall.
fn Surroundings.allow(
  edit self,
  ground: Mask,
  sprite: Mask,
  from: Point,
  push: Offset,
  reach: Reach,
) -> Bool {
  spec body = Burial { ground, sprite, x: from.x, y: from.y }

  proved require @are_of(body, reach), can_start_at(from), push.x.abs() + push.y.abs() <= reach
  claim @are_of(body, reach) and result == body.meets_no_wall(push.x, push.y)

  site = Site { ground, sprite, cover: sprite, from }
  if @plain.allow(site, push, reach, proof_only(body)) { return true }

  // There's no room for a whole wall between two places that touch, so the body may brush past more
  // of the ground that it's in.
  if not ends_touching(sprite, push) { return false }
  if @is_one_piece is none { @is_one_piece = is_one_piece(sprite) }
  if @is_one_piece == false { return false }

  bed = @bed.take() else bed_of(ground, sprite, from)
  has_way = @brushing.allow(Site { ..site, cover: bed }, push, reach, proof_only(body.brushing()))
  @bed = bed
  has_way
}

// The first clear place nearly always has a way to it, so that's surveyed alone. If it hasn't,
// thousands more may not, so this then keeps a survey of each quarter of the reach.
type Surveys { is_first: Bool = true, quarters: List<Survey> = [] }

spec fn Surveys.are_of(self, body: Burial, reach: Reach) -> Bool {
  @quarters.is_empty()
    or @quarters.size == 4 and every i in 0..4 {
      @quarters[i].is_of(body) and @quarters[i].farthest == quarter_corner(i, reach)
    }
}

fn quarter_corner(quarter: Int, reach: Reach) -> Offset {
  Offset {
    x: if quarter % 2 == 0 { reach } else { -reach },
    y: if quarter < 2 { reach } else { -reach },
  }
}

fn Surveys.allow(
  edit self,
  site: Site,
  push: Offset,
  reach: Reach,
  body: ProofOnly<Burial>,
) -> Bool {
  proved require @are_of(body, reach), site.is_of(body), push.x.abs() + push.y.abs() <= reach
  claim @are_of(body, reach) and result == body.has_way(push.x, push.y)

  if replace(edit @is_first, false) { return Survey.new(site, push, body).allows(push, body) }
  if @quarters.is_empty() {
    // With a closure here, the prover can't follow `bubble_is_no_hindrance`.
    for i in 0..4 {
      @quarters.push(Survey.new(site, quarter_corner(i, reach), body))
    }
  }

  @quarters[Int(push.x < 0) + 2 * Int(push.y < 0)].allows(push, body)
}

// Says whether a push leaves some pixel of a sprite next to where one was before.
fn ends_touching(sprite: Mask, push: Offset) -> Bool {
  Direction.all.any(side => sprite.overlaps(sprite, Point { x: push.x, y: push.y }.toward(side)))
}
