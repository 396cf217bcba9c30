// How a body walks along the ground, uphill and down.

part of terrain

// A sideways distance in hundredths of a pixel, which is negative for left.
pub type Hundredths = Int where -100 * (1 << 31) <= it <= 100 * (1 << 31)

// With `stop_at_brinks`, a body won't walk off a drop that it can't step down. With
// `even_pace`, a step costs its length along the slope, so a body is no faster on a hill.
pub data WalkOptions { stop_at_brinks: Bool = false, even_pace: Bool = false }

// A walk is `done` when what's left won't pay for another step. Any ending but `falling` leaves the
// body at rest.
pub type Ending = done | wall | brink | falling

// How a walk ended. `unspent` has the sign of the walk's distance.
pub data Walked { at: Point, unspent: Hundredths, ending: Ending }

const level_cost = 100

// Returns the cost of a step that rises or drops by `height`. With even pace, that's 100 times the
// square root of 1 + height * height, to the nearest whole number.
inline fn WalkOptions.cost(self, height: Extent) -> Int {
  claim result == moving.step_cost(self, height)

  if not @even_pace { return level_cost }

  // From here up the 1 is lost in the rounding, and the square could overflow.
  cost = if height >= 100 {
    100 * height
  } else {
    ((40_000 * (1 + height * height)).isqrt() + 1) / 2
  }

  proof moving.cost_is_nearest(self, height, cost)
  cost
}

// Takes a body along the ground a column at a time. It climbs as a move would, and steps down to a
// place if it could climb back from there and wouldn't slip. A body that isn't at rest takes no
// step, and is `falling`.
pub fn Terrain.walk(
  self,
  sprite: Mask,
  from: Point,
  distance: Hundredths,
  gait: Gait = Gait {},
  options: WalkOptions = WalkOptions {},
) -> Walked fails Buried {
  spec body = Mover { ground: @ground, sprite, gait }

  require can_start_at(from)
  claim fails == @overlaps(sprite, from)
  claim if succeeds {
    WalkOutcome.of(result) == body.walk(from.x, from.y, distance, options)
  }

  // A body that starts clear never ends in the ground, or gets through a wall one pixel thick.
  claim if succeeds { not @overlaps(sprite, result.at) }
  claim if succeeds {
    crosses_no_wall(@ground, sprite, (from.x, from.y), (result.at.x, result.at.y))
  }

  // A guard that stops at brinks never walks into a fall.
  claim if succeeds and options.stop_at_brinks and body.is_at_rest(from.x, from.y) {
    result.ending is not :falling
  }

  // It spends no more than it was given, and ends where its next walk or move may start.
  claim if succeeds {
    min(distance, 0) <= result.unspent <= max(distance, 0) and can_start_at(result.at)
  }

  proof if not body.is_blocked(from.x, from.y) {
    walls.walk_is_safe(body, from, distance, options)
    if body.is_at_rest(from.x, from.y) {
      moving.walk_ends_at_rest(body, from.x, from.y, distance, options)
    }
  }

  if sprite.has_stamp() {
    @walk_on_boards(sprite, from, distance, gait, options)
  } else {
    @walk_by_steps(sprite, from, distance, gait, options)
  }
}

// What the next column holds for a body that's at rest. If it can go on, this has how far it drops,
// which is negative for a climb.
type Stride = onward(Int) | wall | brink

// Takes a stride if it's allowed and can be paid for, and says whether the walk goes on.
inline fn Walked.advance(
  edit self,
  stride: Stride,
  sign: Sign,
  options: WalkOptions,
  body: ProofOnly<Mover>,
) -> Bool {
  spec end = (old self).end(body, options)

  proved require @is_under_way(body, sign),
    @unspent.abs() >= level_cost,
    is_stride(body, @at.x, @at.y, sign, stride)
  claim if result {
    @is_under_way(body, sign)
      and @end(body, options) == end
      and @unspent.abs() < (old @unspent).abs()
  } else {
    WalkOutcome.of(self) == end
  }

  claim if result { stride is :onward(drop) and @at.y == old @at.y + drop }

  proof moving.step_ends_at_rest(body, @at.x, @at.y, sign)
  match stride {
    :onward(drop) => {
      cost = options.cost(drop.abs())
      if cost > @unspent.abs() { return false }
      (@at.x, @at.y, @unspent) = (@at.x + sign, @at.y + drop, @unspent - sign * cost)
      return true
    }
    :wall => @ending = :wall
    :brink if options.stop_at_brinks => @ending = :brink
    :brink => (@at.x, @unspent, @ending) = (@at.x + sign, @unspent - sign * level_cost, :falling)
  }

  false
}
