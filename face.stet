// Tells a steep face from a slope that holds a body. One ledge can't, since a slope of 125 is
// mostly made of the same ledges as one of 100.

part of terrain

// A face is this much steeper than `max_grade`. Over 8 columns that's 2 pixels, which is more than
// any slope's rounding, so a body never slips down one that it can walk up.
const face_margin = 25

// A body is on a face if it has this many of its columns around it.
internal const face_columns = 10
internal const face_columns_below = 4

internal inline fn Gait.face_grade(self) -> Int { @max_grade + face_margin }

// A higher ledge is too high to climb, and too steep to stand over, so it needs no help from this.
internal inline fn Gait.face_ledge(self) -> Extent { max(@max_step, @max_grade / 100 + 1) }

// Says whether a body that's standing is on a steep face, which drops toward `outward`.
fn Terrain.is_on_face(self, sprite: Mask, at: Point, outward: Direction, gait: Gait) -> Bool {
  spec body = Mover { ground: @ground, sprite, gait }
  spec start = Descent { x: at.x, y: at.y, outward: outward.x, row: at.y }

  proved require outward.is_sideways(),
    not body.is_blocked(at.x, at.y),
    body.is_blocked(at.x, at.y + 1)
  claim result == body.is_on_face(at.x, at.y, outward.x)

  if gait.max_grade >= 100 and @is_over_stairs(sprite, at, outward, proof_only(gait)) {
    // Four columns of stairs lag a whole pixel behind any face that's steeper than 100 by the
    // margin.
    proof moving.stairs_are_no_face(body, start)
    return false
  }

  var low = at, run = 0, worst_lag = 0
  while run < face_columns_below {
    invariant low.x == at.x + signed(run, outward.x) and body.is_blocked(low.x, low.y + 1)
    invariant body.drops_steeply(Descent { ..start, row: low.y, run, worst_lag })
      == body.drops_steeply(start)

    spec so_far = Descent { ..start, row: low.y, run, worst_lag }
    next = low.toward(outward)
    if @overlaps(sprite, next) or @overlaps(sprite, next.toward(:down)) { return false }
    low = @landing(sprite, next.toward(:down), gait.face_ledge(), proof_only(gait)) else break
    proof moving.descent_lands(body, so_far, low.y)
    run += 1
    lag = gait.face_grade() * run - 100 * (low.y - at.y)
    if lag >= 100 { return false }
    worst_lag = max(worst_lag, lag)
  }

  uphill = outward.reversed()
  var high = at, lag = worst_lag
  for column in run..face_columns {
    invariant body.rises_steeply(high.x, high.y, uphill.x, face_columns - column, lag)
      == body.drops_steeply(start)

    if not @overlaps(sprite, high.toward(uphill)) { return false }
    top = @step_up(sprite, high, uphill, high.y - gait.face_ledge(), proof_only(gait))
      else return false
    lag += gait.face_grade() - 100 * (high.y - top.y)
    if lag >= 100 { return false }
    high = top
  }

  true
}

// Says whether the ground below a body is as high as a slope of 100 would be. Most is, and this is
// quicker than following it.
simd fn Terrain.is_over_stairs(
  self,
  sprite: Mask,
  at: Point,
  outward: Direction,
  gait: ProofOnly<Gait>,
) -> Bool {
  spec body = Mover { ground: @ground, sprite, gait }

  proved require outward.is_sideways(), at.is_in_range()
  claim if result { body.is_over_stairs(at.x, at.y, outward.x) }

  for run in 1..face_columns_below + 1 {
    invariant every done in 1..run {
      body.is_blocked(at.x + signed(done, outward.x), at.y + done + 1)
    }

    stair = Point { x: at.x + run * outward.x, y: at.y + run + 1 }
    if not @ground.overlaps_feet(sprite, stair) and not @overlaps(sprite, stair) { return false }
  }

  true
}

// Is like Terrain.is_on_face, but is true unless the part that's on a board rules it out.
inline fn may_be_on_face(
  board: Board,
  x: BitIndex,
  y: BoardRow,
  outward: Sign,
  gait: Gait,
  scene: ProofOnly<Scene>,
) -> Bool {
  spec body = scene.body
  spec corner = board.corner
  spec start = Descent { x: corner.x + x, y: corner.y + y, outward, row: corner.y + y }

  proved require scene.has(board, gait), x <= board.last_column, outward != 0
  claim result or not scene.is_on_face(x, y, outward)

  if gait.max_grade >= 100 and is_over_stairs_on(board, x, y, outward, scene) {
    proof moving.stairs_are_no_face(body, start)
    return false
  }

  var column = x, row = y, run = 0, worst_lag = 0
  while run < face_columns_below and 0 <= column + outward <= board.last_column {
    invariant column == x + signed(run, outward)
    invariant body.drops_steeply(Descent { ..start, row: corner.y + row, run, worst_lag })
      == body.drops_steeply(start)

    bits = board.column(column + outward)
    proof { column_shows(scene, column + outward, row) }

    if (bits >> row) & 0b11 != 0 { return false }
    drop = room_below(bits, row)
    if drop > gait.face_ledge() or row + drop == last_row { break }
    proof {
      shaft_on_board(scene, column + outward, row, drop)
      moving.descent_lands(
        body,
        Descent { ..start, row: corner.y + row, run, worst_lag },
        corner.y + row + drop,
      )
    }

    (column, row, run) = (column + outward, row + drop, run + 1)
    lag = gait.face_grade() * run - 100 * (row - y)
    if lag >= 100 { return false }
    worst_lag = max(worst_lag, lag)
  }

  proof moving.descent_needs_rise(body, Descent { ..start, row: corner.y + row, run, worst_lag })
  (column, row) = (x, y)
  var lag = worst_lag
  for done in face_columns_below..face_columns {
    invariant not body.drops_steeply(start)
      or body.rises_steeply(corner.x + column, corner.y + row, -outward, face_columns - done, lag)

    if not 0 <= column - outward <= board.last_column { break }
    top = last_bit_up_to(~board.column(column - outward), row)
    if top < 0 { break }
    proof columns_show_ledge(
      scene,
      column,
      row,
      -outward,
      row - gait.face_ledge(),
      top,
      last_bit_up_to(board.column(column), row),
    )
    lag += gait.face_grade() - 100 * (row - top)
    if top == row or lag >= 100 { return false }
    (column, row) = (column - outward, top)
  }

  true
}

// Is like Terrain.is_over_stairs, but is false if they lead off the board.
inline fn is_over_stairs_on(
  board: Board,
  x: BitIndex,
  y: BoardRow,
  outward: Sign,
  scene: ProofOnly<Scene>,
) -> Bool {
  proved require scene.is_valid(),
    identical(scene.board, board),
    x <= board.last_column,
    outward != 0
  claim if result {
    scene.body.is_over_stairs(board.corner.x + x, board.corner.y + y, outward)
  }

  last = x + face_columns_below * outward
  if not 0 <= last <= board.last_column or y + face_columns_below >= last_row { return false }
  var all: u32 = 1
  for run in 1..face_columns_below + 1 {
    invariant all <= 1 and every done in 1..run {
      all == 0 or scene.is_blocked(x + signed(done, outward), y + done + 1)
    }

    all &= board.rows[y + run + 1] >> (x + run * outward)
  }

  all == 1
}
