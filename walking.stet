// How a body walks along the ground, uphill and down.

part of terrain

// A sideways distance in hundredths of a pixel, which is negative for left.
pub type Hundredths = Int where -100 * (1 << 31) <= it <= 100 * (1 << 31)

// With `stop_at_brinks`, a body won't walk off a drop that it couldn't climb back up. With
// `even_pace`, a step costs its length along the slope, so a body is no faster on a hill.
pub data WalkOptions { stop_at_brinks: Bool = false, even_pace: Bool = false }

// A walk is `done` when what's left won't pay for another step. Any ending but `falling` leaves the
// body at rest.
pub type Ending = done | wall | brink | falling

// How a walk ended. `unspent` has the sign of the walk's distance.
pub data Walked { at: Point, unspent: Hundredths, ending: Ending }

const level_cost = 100

// Returns the cost of a step that rises or drops by `height`. With even pace, that's 100 times the
// square root of 1 + height * height, to the nearest whole number.
inline fn WalkOptions.cost(self, height: Extent) -> Int {
  if not @even_pace { return level_cost }

  // From here up the 1 is lost in the rounding, and the square could overflow.
  if height >= 100 { return 100 * height }
  ((40_000 * (1 + height * height)).isqrt() + 1) / 2
}

// Takes a body along the ground a column at a time. It climbs as a move would, and steps down
// wherever it could climb back. A body that isn't at rest takes no step, and is `falling`.
pub fn Terrain.walk(
  self,
  sprite: Mask,
  from: Point,
  distance: Hundredths,
  gait: Gait = Gait {},
  options: WalkOptions = WalkOptions {},
) -> Walked fails Buried {
  require can_start_at(from)

  if @overlaps(sprite, from) { fail Buried {} }
  if not @is_at_rest(sprite, from, gait) {
    return Walked { at: from, unspent: distance, ending: :falling }
  }

  side: Direction = if distance < 0 { :left } else { :right }
  var at = from, unspent = distance
  while unspent.abs() >= level_cost {
    next = at.toward(side)
    row = @next_row(sprite, at, side, gait) else {
      if @overlaps(sprite, next) { return Walked { at, unspent, ending: :wall } }
      if options.stop_at_brinks { return Walked { at, unspent, ending: :brink } }
      return Walked { at: next, unspent: unspent - side.x * level_cost, ending: :falling }
    }

    cost = options.cost((row - at.y).abs())
    if cost > unspent.abs() { break }
    at = Point { x: next.x, y: row }
    unspent -= side.x * cost
  }

  Walked { at, unspent, ending: :done }
}

fn Terrain.is_at_rest(self, sprite: Mask, at: Point, gait: Gait) -> Bool {
  @overlaps(sprite, at.toward(:down)) and @slip(sprite, at, gait) is none
}

// Returns the row where a body stands after one step toward `side`, or none at a wall or a brink.
fn Terrain.next_row(self, sprite: Mask, at: Point, side: Direction, gait: Gait) -> Int? {
  next = at.toward(side)
  if @overlaps(sprite, next) { return @climb(sprite, at, side, gait)?.y }
  if @overlaps(sprite, next.toward(:down)) { return at.y }

  // No body climbs back up more than `max_step`, so there's no need to look any farther down.
  var drop = Sweep.new(next.toward(:down), Offset { x: 0, y: gait.max_step })
  if drop.until_blocked(self, sprite) is none { return none }

  back: Direction = if side is :left { :right } else { :left }
  if not @overlaps(sprite, drop.at.toward(back)) { return none }
  if @climb(sprite, drop.at, back, gait) == at { drop.at.y } else { none }
}
