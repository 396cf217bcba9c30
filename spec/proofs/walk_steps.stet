// Lemmas about the steps of a walk.

part of moving

pub proof fn rest_is_not_slipping(body: Mover, x: Int, y: Int) {
  claim body.is_at_rest(x, y)
    == (body.is_blocked(x, y + 1) and not body.slips(x, y, -1) and not body.slips(x, y, 1))
}

proof fn root_is_nearest(square: Int, root: Int, answer: Int) {
  require 1 <= root <= answer
  require (2 * answer - 1) * (2 * answer - 1) <= 4 * square < (2 * answer + 1) * (2 * answer + 1)
  decreases answer - root
  claim nearest_root(square, root) == answer

  if root < answer { root_is_nearest(square, root + 1, answer) }
}

pub proof fn cost_is_nearest(options: WalkOptions, height: Int, cost: Int) {
  require options.even_pace, cost >= 100
  require (2 * cost - 1) * (2 * cost - 1)
    <= 40_000 * (1 + height * height)
    < (2 * cost + 1) * (2 * cost + 1)
  claim step_cost(options, height) == cost

  root_is_nearest(10_000 * (1 + height * height), 100, cost)
}

// A body that rises beside a ledge has the ledge in its way until it's at the top.
pub proof fn ledge_is_beside_shaft(body: Mover, x: Int, y: Int, sign: Int, highest: Int) {
  decreases y - highest + 1
  claim if body.ledge(x, y, sign, highest) is some(top) {
    body.is_shaft(x, top, y) and (top == y or body.is_blocked(x + sign, top + 1))
  }

  if y >= highest { ledge_is_beside_shaft(body, x, y - 1, sign, highest) }
}

proof fn lands_at_foot_of_shaft(body: Mover, x: Int, y: Int, row: Int) {
  require y <= row, body.is_shaft(x, y + 1, row), body.is_blocked(x, row + 1)
  decreases row - y
  claim body.landing(x, y) == row

  if y < row { lands_at_foot_of_shaft(body, x, y + 1, row) }
}

// Says what a step that's clear as far down as `row` comes to.
pub proof fn drop_decides_step(body: Mover, x: Int, y: Int, sign: Int, row: Int) {
  require sign.abs() == 1, y <= row, body.is_shaft(x + sign, y, row), body.is_at_rest(x, y)
  claim if row - y > body.gait.max_step { body.next_row(x, y, sign) is none }
  claim if body.is_blocked(x + sign, row + 1) {
    climbs_back = body.is_blocked(x, row) and body.climb(x + sign, row, -sign) == y
    if row == y or climbs_back and not body.is_on_face(x + sign, row, sign) {
      body.next_row(x, y, sign) == row
    } else {
      body.next_row(x, y, sign) is none
    }
  }

  rest_is_not_slipping(body, x, y)
  if body.is_blocked(x + sign, row + 1) { lands_at_foot_of_shaft(body, x + sign, y, row) }
}

// What's left of a climb after its first step is no steeper than the whole, if that step was too
// steep.
proof fn rest_of_climb_evens_out(
  body: Mover,
  x: Int,
  y: Int,
  sign: Int,
  start: Int,
  top: Int,
  run: Int,
) {
  require run >= 1, 100 * (start - top) > body.gait.max_grade
  require body.evens_out(x, y, sign, start, run + 1)
  decreases 100 * body.gait.max_step - run
  claim body.evens_out(x, y, sign, top, run)

  if 100 * (start - y) <= body.gait.max_grade * (run + 1) { return }
  highest = max(y - body.gait.max_step, start - body.max_rise(run + 2))
  next = body.ledge(x, y, sign, highest) else return
  later_step_is_allowed(body, x, y, sign, start, top, run)
  rest_of_climb_evens_out(body, x + sign, next, sign, start, top, run + 1)
}

proof fn later_step_is_allowed(
  body: Mover,
  x: Int,
  y: Int,
  sign: Int,
  start: Int,
  top: Int,
  run: Int,
) {
  spec highest = max(y - body.gait.max_step, start - body.max_rise(run + 2))
  spec higher = max(y - body.gait.max_step, top - body.max_rise(run + 1))

  require run >= 0, 100 * (start - top) > body.gait.max_grade

  claim if body.ledge(x, y, sign, highest) is some(next) { body.ledge(x, y, sign, higher) == next }

  higher_limit_finds_same_ledge(body, x, y, sign, highest, higher)
}

proof fn higher_limit_finds_same_ledge(
  body: Mover,
  x: Int,
  y: Int,
  sign: Int,
  highest: Int,
  higher: Int,
) {
  require higher <= highest
  decreases y - highest + 1
  claim if body.ledge(x, y, sign, highest) is some(top) { body.ledge(x, y, sign, higher) == top }

  if y >= highest {
    higher_limit_finds_same_ledge(body, x, y - 1, sign, highest, higher)
  }
}

proof fn climb_ends_at_rest(body: Mover, x: Int, y: Int, sign: Int, top: Int) {
  require sign.abs() == 1, body.is_blocked(x + sign, y), body.foothold(x, y, sign) == top
  claim body.is_at_rest(x + sign, top)

  ledge_is_beside_shaft(body, x, y, sign, y - body.gait.max_step)

  // It could only slip back if the ledge was too steep, and then it has already seen that it can
  // climb on.
  if body.is_shaft(x, top, top + body.gait.max_grade / 100 + 1) {
    prove 100 * (y - top) > body.gait.max_grade
    highest = max(top - body.gait.max_step, y - body.max_rise(2))
    next = body.ledge(x + sign, top, sign, highest) else return
    higher_limit_finds_same_ledge(body, x + sign, top, sign, highest, top - body.gait.max_step)
    rest_of_climb_evens_out(body, x + sign + sign, next, sign, y, top, 1)
    prove body.climb(x + sign, top, sign) == next
  }
}

pub proof fn step_ends_at_rest(body: Mover, x: Int, y: Int, sign: Int) {
  require sign.abs() == 1, not body.is_blocked(x, y), body.is_blocked(x, y + 1)
  claim if body.next_row(x, y, sign) is some(row) {
    body.is_at_rest(x + sign, row)
      and not body.is_blocked(x + sign, row)
      and (row - y).abs() <= body.gait.max_step
  }

  claim if body.next_row(x, y, sign) is none and not body.is_blocked(x + sign, y) {
    not body.is_blocked(x + sign, y + 1)
  }

  row = body.next_row(x, y, sign) else return
  if body.is_blocked(x + sign, y) { climb_ends_at_rest(body, x, y, sign, row) }
}
