// Lemmas about whole walks.

part of moving

// A step up is undone by a step down, and the other way around.
proof fn step_can_be_undone(body: Mover, x: Int, y: Int, sign: Int, row: Int) {
  require sign.abs() == 1, not body.is_blocked(x, y), body.is_at_rest(x, y)
  require body.next_row(x, y, sign) == row
  claim body.next_row(x + sign, row, -sign) == y

  rest_is_not_slipping(body, x, y)
  step_ends_at_rest(body, x, y, sign)
  if body.is_blocked(x + sign, y) {
    ledge_is_beside_shaft(body, x, y, sign, y - body.gait.max_step)
    drop_decides_step(body, x + sign, row, -sign, y)
  }
}

pub proof fn walk_ends_at_rest(body: Mover, x: Int, y: Int, unspent: Int, options: WalkOptions) {
  spec end = body.walk_on(x, y, unspent, options)

  require body.is_at_rest(x, y), not body.is_blocked(x, y)
  decreases unspent.abs()

  claim body.is_at_rest(end.x, end.y) == (end.ending is not :falling)
  claim not body.is_blocked(end.x, end.y)
  claim if options.stop_at_brinks { end.ending is not :falling }
  claim any column in end.x - 1..end.x + 2 { body.is_blocked(column, end.y + 1) }
  claim min(unspent, 0) <= end.unspent <= max(unspent, 0)

  sign = signed(1, unspent)
  step_ends_at_rest(body, x, y, sign)
  row = body.next_row(x, y, sign) else return
  cost = step_cost(options, (row - y).abs())
  if cost <= unspent.abs() {
    walk_ends_at_rest(body, x + sign, row, unspent - signed(cost, unspent), options)
  }
}

// Walking back by the distance spent and some `more` is the same as walking that much more from
// the start.
proof fn way_back_passes_start(
  body: Mover,
  x: Int,
  y: Int,
  unspent: Int,
  more: Int,
  options: WalkOptions,
) {
  spec end = body.walk_on(x, y, unspent, options)

  require body.is_at_rest(x, y), not body.is_blocked(x, y), end.ending is not :falling
  require unspent >= 0 and more <= 0 or unspent <= 0 and more >= 0
  decreases unspent.abs()

  claim body.walk_on(end.x, end.y, end.unspent - unspent + more, options)
    == body.walk_on(x, y, more, options)

  sign = signed(1, unspent)
  row = body.next_row(x, y, sign) else return
  cost = signed(step_cost(options, (row - y).abs()), unspent)
  if cost.abs() > unspent.abs() { return }
  step_ends_at_rest(body, x, y, sign)
  step_can_be_undone(body, x, y, sign, row)
  way_back_passes_start(body, x + sign, row, unspent - cost, more - cost, options)
}

pub proof fn walk_can_be_undone(body: Mover, x: Int, y: Int, distance: Int, options: WalkOptions) {
  spec end = body.walk(x, y, distance, options)

  require not body.is_blocked(x, y), end.ending is not :falling

  claim body.walk(end.x, end.y, end.unspent - distance, options) == WalkOutcome { x, y, unspent: 0 }

  walk_ends_at_rest(body, x, y, distance, options)
  way_back_passes_start(body, x, y, distance, 0, options)
}

pub proof fn walk_can_be_split(
  body: Mover,
  x: Int,
  y: Int,
  first: Int,
  second: Int,
  options: WalkOptions,
) {
  spec halfway = body.walk(x, y, first, options)

  require not body.is_blocked(x, y), first >= 0 and second >= 0 or first <= 0 and second <= 0
  decreases first.abs()

  claim body.walk(halfway.x, halfway.y, halfway.unspent + second, options)
    == body.walk(x, y, first + second, options)

  if not body.is_at_rest(x, y) or first.abs() < 100 { return }
  sign = signed(1, first)
  step_ends_at_rest(body, x, y, sign)
  row = body.next_row(x, y, sign) else return
  cost = signed(step_cost(options, (row - y).abs()), first)
  if cost.abs() <= first.abs() {
    walk_can_be_split(body, x + sign, row, first - cost, second, options)
  }
}

// The rules for a walk speak of moves of one pixel, which are one step each.
pub proof fn short_move_is_step(body: Mover, from: Point, offset: Offset) {
  spec now = Outcome { x: from.x, y: from.y }

  require step_count(offset) == 1

  claim body.move(from, offset)
    == if offset.y == 0 {
      body.step_sideways(now, offset.x)
    } else {
      body.step_vertically(now, offset.y)
    }
}
