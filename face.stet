// Tells a steep face from a slope that holds a body. One ledge can't, since a slope of 125 is
// mostly made of the same ledges as one of 100.

part of terrain

// A face is this much steeper than `max_grade`. Over 8 columns that's 2 pixels, which is more than
// any slope's rounding, so a body never slips down one that it can walk up.
const face_margin = 25

// A body is on a face if it has this many of its columns around it.
internal const face_columns = 10
internal const face_columns_below = 4

internal inline fn Gait.face_grade(self) -> Int { @max_grade + face_margin }

// A higher ledge is too high to climb, and too steep to stand over, so it needs no help from this.
internal inline fn Gait.face_ledge(self) -> Extent { max(@max_step, @max_grade / 100 + 1) }

// Says whether a body that's standing is on a steep face, which drops toward `outward`.
fn Terrain.is_on_face(self, sprite: Mask, at: Point, outward: Direction, gait: Gait) -> Bool {
  spec body = Walker { ground: @ground, sprite, gait }

  proved require outward.is_sideways(),
    not body.is_blocked(at.x, at.y),
    body.is_blocked(at.x, at.y + 1)
  claim result == body.is_on_face(at.x, at.y, outward.x)

  if gait.max_grade >= 100 and @is_over_stairs(sprite, at, outward) { return false }

  var low = at, run = 0, worst_lag = 0
  while run < face_columns_below {
    next = low.toward(outward)
    if @overlaps(sprite, next) or @overlaps(sprite, next.toward(:down)) { return false }
    low = @landing(sprite, next.toward(:down), gait.face_ledge(), proof_only(gait)) else break
    run += 1
    lag = gait.face_grade() * run - 100 * (low.y - at.y)
    if lag >= 100 { return false }
    worst_lag = max(worst_lag, lag)
  }

  uphill = outward.reversed()
  var high = at, lag = worst_lag
  for _ in run..face_columns {
    if not @overlaps(sprite, high.toward(uphill)) { return false }
    top = @step_up(sprite, high, uphill, high.y - gait.face_ledge(), proof_only(gait))
      else return false
    lag += gait.face_grade() - 100 * (high.y - top.y)
    if lag >= 100 { return false }
    high = top
  }

  true
}

// Says whether the ground below a body is as high as a slope of 100 would be. Most is, and this is
// quicker than following it.
simd fn Terrain.is_over_stairs(self, sprite: Mask, at: Point, outward: Direction) -> Bool {
  for run in 1..face_columns_below + 1 {
    stair = Point { x: at.x + run * outward.x, y: at.y + run + 1 }
    if not @ground.overlaps_feet(sprite, stair) and not @overlaps(sprite, stair) { return false }
  }

  true
}

// Is like Terrain.is_on_face, but is true unless the part that's on a board rules it out.
inline fn may_be_on_face(
  board: Board,
  x: BitIndex,
  y: Row,
  outward: Sign,
  gait: Gait,
  scene: ProofOnly<Scene>,
) -> Bool {
  proved require scene.has(board, gait), x <= board.last_column, outward != 0
  claim result or not scene.is_on_face(x, y, outward)

  if gait.max_grade >= 100 and is_over_stairs_on(board, x, y, outward) { return false }

  var column = x, row = y, run = 0, worst_lag = 0
  while run < face_columns_below and 0 <= column + outward <= board.last_column {
    column += outward
    bits = board.column(column)
    if (bits >> row) & 0b11 != 0 { return false }
    drop = room_below(bits, row)
    if drop > gait.face_ledge() or row + drop == last_row { break }
    (row, run) = (row + drop, run + 1)
    lag = gait.face_grade() * run - 100 * (row - y)
    if lag >= 100 { return false }
    worst_lag = max(worst_lag, lag)
  }

  (column, row) = (x, y)
  var lag = worst_lag
  for _ in face_columns_below..face_columns {
    if not 0 <= column - outward <= board.last_column { break }
    column -= outward
    top = last_bit_up_to(~board.column(column), row)
    if top < 0 { break }
    lag += gait.face_grade() - 100 * (row - top)
    if top == row or lag >= 100 { return false }
    row = top
  }

  true
}

// Is like Terrain.is_over_stairs, but is false if they lead off the board.
inline fn is_over_stairs_on(board: Board, x: BitIndex, y: Row, outward: Sign) -> Bool {
  proved require x <= board.last_column

  last = x + face_columns_below * outward
  if not (0 <= last <= board.last_column) or y + face_columns_below >= last_row { return false }
  var all: u32 = 1
  for run in 1..face_columns_below + 1 { all &= board.rows[y + run + 1] >> (x + run * outward) }
  all == 1
}
