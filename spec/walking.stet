// What it means to walk along the ground, with no shortcuts. Nothing here runs. `walk` is proved to
// give the same answers.

part of moving

// Where a walk has got to, and the distance that it hasn't spent.
pub spec data WalkOutcome { x: Int, y: Int, unspent: Int, ending: Ending = :done }

pub spec fn WalkOutcome.of(walked: Walked) -> WalkOutcome {
  WalkOutcome { x: walked.at.x, y: walked.at.y, unspent: walked.unspent, ending: walked.ending }
}

pub spec fn Mover.walk(self, x: Int, y: Int, distance: Int, options: WalkOptions) -> WalkOutcome {
  if not @is_at_rest(x, y) {
    return WalkOutcome { x, y, unspent: distance, ending: :falling }
  }

  @walk_on(x, y, distance, options)
}

// Says that a step down would leave a body where it is.
pub spec fn Mover.is_at_rest(self, x: Int, y: Int) -> Bool {
  opaque

  claim if result { @is_blocked(x, y + 1) }

  after = @step_vertically(Outcome { x, y }, 1)
  after.x == x and after.y == y
}

// Takes the steps that are left of a walk.
pub spec fn Mover.walk_on(self, x: Int, y: Int, unspent: Int, options: WalkOptions) -> WalkOutcome {
  opaque

  decreases unspent.abs()

  (now, sign) = (WalkOutcome { x, y, unspent }, signed(1, unspent))
  if unspent.abs() < 100 { return now }
  row = @next_row(x, y, sign) else {
    if @is_blocked(x + sign, y) { return WalkOutcome { ..now, ending: :wall } }
    if options.stop_at_brinks { return WalkOutcome { ..now, ending: :brink } }
    return WalkOutcome { x: x + sign, y, unspent: unspent - signed(100, unspent), ending: :falling }
  }

  cost = step_cost(options, (row - y).abs())
  if cost > unspent.abs() { return now }
  @walk_on(x + sign, row, unspent - signed(cost, unspent), options)
}

// Returns the row where a body stands in the next column, or none at a wall or a brink.
pub spec fn Mover.next_row(self, x: Int, y: Int, sign: Int) -> Int? {
  opaque
  if @is_blocked(x + sign, y) { return @foothold(x, y, sign) }
  if @is_blocked(x + sign, y + 1) { return y }
  row = try @landing(x + sign, y)
  back = @step_sideways(Outcome { x: x + sign, y: row }, -sign)
  if back.x == x and back.y == y and not @is_on_face(x + sign, row, sign) { row } else { none }
}

// Returns the row where a body that drops straight down lands, or none if there's no bottom.
pub spec fn Mover.landing(self, x: Int, y: Int) -> Int? {
  decreases @ground.height - y
  claim if result is some(row) {
    row >= y and @is_blocked(x, row + 1) and @is_shaft(x, y + 1, row)
  }

  if @is_blocked(x, y + 1) { return y }
  if y >= @ground.height { none } else { @landing(x, y + 1) }
}

// With even pace, this is 100 times the square root of 1 + height * height, to the nearest whole
// number.
pub spec fn step_cost(options: WalkOptions, height: Int) -> Int {
  opaque

  claim result >= 100

  if options.even_pace { nearest_root(10_000 * (1 + height * height), 100) } else { 100 }
}

// Counts up from `root` until half a step more would pass the square root.
pub spec fn nearest_root(square: Int, root: Int) -> Int {
  decreases 4 * square - root
  claim result >= root

  if (2 * root + 1) * (2 * root + 1) > 4 * square { root } else { nearest_root(square, root + 1) }
}
