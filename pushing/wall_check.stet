// Decides whether a push goes through a wall. A push-out may ask about thousands of pushes, so this
// keeps what it finds, and finds nothing until it's needed.
//
// A push needs a way for the whole body, which a survey finds (survey.stet). The first survey lets
// the body pass only the ground under its sprite. If that finds no way, a body in one piece
// (piece.stet) that ends touching where it was gets a second, which lets it pass all the ground in
// its bed (bed.stet).

import ../geometry { Direction, Offset, Point, Reach, can_start_at }
import ../mask { Mask }
import ../spec/burial { Burial }
import ./bed { bed_of }
import ./piece { is_one_piece }
import ./survey { BuriedBody, Survey }

pub type WallCheck {
  through_sprite: SurveyCache = SurveyCache {},
  through_bed: SurveyCache = SurveyCache {},
  is_one_piece: Bool? = none,
  bed: Mask? = none,
}

pub spec fn WallCheck.is_of(self, body: Burial, reach: Reach) -> Bool {
  @through_sprite.is_of(body, reach)
    and @through_bed.is_of(body.with_bed(), reach)
    and (@is_one_piece is none or @is_one_piece == is_one_piece(body.sprite))
    and if @bed is some(bed) { body.with_bed().has_cover(bed) }
}

pub inline fn WallCheck.new() -> WallCheck { WallCheck {} }

// Says whether a push to a clear place goes through no wall. Each call has to be about the same
// body and the same reach.
pub fn WallCheck.meets_no_wall(
  edit self,
  ground: Mask,
  sprite: Mask,
  from: Point,
  push: Offset,
  reach: Reach,
) -> Bool {
  spec body = Burial { ground, sprite, x: from.x, y: from.y }

  proved require @is_of(body, reach), can_start_at(from), push.x.abs() + push.y.abs() <= reach
  claim @is_of(body, reach) and result == body.meets_no_wall(push.x, push.y)

  buried = BuriedBody { ground, sprite, cover: sprite, from }
  if @through_sprite.has_way(buried, push, reach, proof_only(body)) { return true }

  // There's no room for a whole wall between two places that touch, so the body may pass more of
  // the ground that it's in.
  if not ends_touching(sprite, push) { return false }
  if @is_one_piece is none { @is_one_piece = is_one_piece(sprite) }
  if @is_one_piece == false { return false }

  bed = @bed.take() else bed_of(ground, sprite, from)
  in_bed = BuriedBody { ..buried, cover: bed }
  has_way = @through_bed.has_way(in_bed, push, reach, proof_only(body.with_bed()))
  @bed = bed
  has_way
}

// Says whether a push leaves some pixel of a sprite next to where one was before.
fn ends_touching(sprite: Mask, push: Offset) -> Bool {
  Direction.all.any(side => sprite.overlaps(sprite, Point { x: push.x, y: push.y }.toward(side)))
}

// The first clear place nearly always has a way to it, so that's surveyed alone. If it hasn't,
// thousands more may not, so this then keeps a survey of each quarter of the reach.
type SurveyCache { is_first: Bool = true, quarters: List<Survey> = [] }

spec fn SurveyCache.is_of(self, body: Burial, reach: Reach) -> Bool {
  @quarters.is_empty()
    or @quarters.size == 4 and every i in 0..4 {
      @quarters[i].is_of(body) and @quarters[i].farthest == quarter_corner(i, reach)
    }
}

fn SurveyCache.has_way(
  edit self,
  buried: BuriedBody,
  push: Offset,
  reach: Reach,
  body: ProofOnly<Burial>,
) -> Bool {
  proved require @is_of(body, reach), buried.is_of(body), push.x.abs() + push.y.abs() <= reach
  claim @is_of(body, reach) and result == body.has_way(push.x, push.y)

  if replace(edit @is_first, false) { return Survey.new(buried, push, body).has_way(push, body) }
  if @quarters.is_empty() {
    // With a closure here, the prover can't follow `bubble_is_no_hindrance`.
    for i in 0..4 {
      @quarters.push(Survey.new(buried, quarter_corner(i, reach), body))
    }
  }

  @quarters[Int(push.x < 0) + 2 * Int(push.y < 0)].has_way(push, body)
}

fn quarter_corner(quarter: Int, reach: Reach) -> Offset {
  Offset {
    x: if quarter % 2 == 0 { reach } else { -reach },
    y: if quarter < 2 { reach } else { -reach },
  }
}
