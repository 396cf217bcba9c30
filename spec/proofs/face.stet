// Lemmas about steep faces.

part of moving

proof fn less_of_rise_is_steep(
  body: Mover,
  x: Int,
  y: Int,
  sign: Int,
  columns: Int,
  lag: Int,
  fewer: Int,
  less: Int,
) {
  require fewer <= columns, less <= lag
  decreases fewer
  claim if body.rises_steeply(x, y, sign, columns, lag) {
    body.rises_steeply(x, y, sign, fewer, less)
  }

  if fewer <= 0 { return }
  top = body.ledge(x, y, sign, y - body.gait.face_ledge()) else return
  more = body.gait.face_grade() - 100 * (y - top)
  less_of_rise_is_steep(body, x + sign, top, sign, columns - 1, lag + more, fewer - 1, less + more)
}

// However the rest of a descent goes, a face needs this much above the body.
pub proof fn descent_needs_rise(body: Mover, so_far: Descent) {
  spec (x, y, outward) = (so_far.x, so_far.y, so_far.outward)
  spec columns = face_columns - face_columns_below

  require so_far.run <= face_columns_below
  decreases face_columns_below - so_far.run

  claim if body.drops_steeply(so_far) {
    body.rises_steeply(x, y, -outward, columns, so_far.worst_lag)
  }

  worst = so_far.worst_lag
  less_of_rise_is_steep(body, x, y, -outward, face_columns - so_far.run, worst, columns, worst)
  if so_far.run == face_columns_below { return }
  row = body.landing(x + signed(so_far.run + 1, outward), so_far.row) else return
  lag = max(worst, body.gait.face_grade() * (so_far.run + 1) - 100 * (row - y))
  descent_needs_rise(body, Descent { ..so_far, row, run: so_far.run + 1, worst_lag: lag })
}

// Says what a descent comes to, if its next column is clear as far down as `row`, and not below.
pub proof fn descent_lands(body: Mover, so_far: Descent, row: Int) {
  spec next = so_far.x + signed(so_far.run + 1, so_far.outward)
  spec lag = body.gait.face_grade() * (so_far.run + 1) - 100 * (row - so_far.y)

  require so_far.run < face_columns_below, so_far.row < row <= so_far.row + body.gait.face_ledge()
  require body.is_shaft(next, so_far.row, row), body.is_blocked(next, row + 1)

  claim body.drops_steeply(so_far)
    == (lag < 100 and body.drops_steeply(Descent {
      ..so_far,
      row,
      run: so_far.run + 1,
      worst_lag: max(so_far.worst_lag, lag),
    }))

  lands_at_foot_of_shaft(body, next, so_far.row, row)
}

// Says that the ground below a body is as high as a slope of 100 would be.
pub spec fn Mover.is_over_stairs(self, x: Int, y: Int, outward: Int) -> Bool {
  every run in 1..face_columns_below + 1 { @is_blocked(x + signed(run, outward), y + run + 1) }
}

pub proof fn stairs_are_no_face(body: Mover, so_far: Descent) {
  spec next = so_far.x + signed(so_far.run + 1, so_far.outward)

  require body.gait.max_grade >= 100, body.is_over_stairs(so_far.x, so_far.y, so_far.outward)
  require 0 <= so_far.run < face_columns_below, so_far.row == so_far.y + so_far.run
  decreases face_columns_below - so_far.run

  claim not body.drops_steeply(so_far)

  (row, run) = (so_far.row + 1, so_far.run + 1)
  if body.is_blocked(next, so_far.row) or body.is_blocked(next, row) { return }
  worst_lag = max(so_far.worst_lag, (body.gait.face_grade() - 100) * run)
  if run < face_columns_below {
    stairs_are_no_face(body, Descent { ..so_far, row, run, worst_lag })
  }
}
