// The rules of general/climbing.stet, read from a board's bits. Moves and walks both use them.

part of terrain

// What a board shows of a step, a climb or a slip. It's `unknown` if that depends on places off the
// board, or if the body may be on a steep face, since a board can only rule one out.
type Verdict = yes | no | unknown

// Is like Terrain.foothold, for a body that's blocked toward `sign`. `here` is its column of the
// board, and `ahead` is the next. If it has a foothold, this also returns that row.
inline fn foothold_on(
  board: Board,
  x: BitIndex,
  y: BoardRow,
  here: u32,
  ahead: u32,
  sign: Sign,
  gait: Gait,
  scene: ProofOnly<Scene>,
) -> (Verdict, Int) {
  spec foothold = scene.foothold(x, y, sign)

  proved require scene.has(board, gait), scene.has_room_at(x, y), scene.is_blocked(x + sign, y)
  proved require here == board.column(x), ahead == board.column(x + sign)
  claim if result.0 is :yes {
    0 <= result.1 <= last_row and foothold == board.corner.y + result.1
  }

  claim if result.0 is :no { foothold is none }

  // Most climbs are up a single pixel.
  (verdict, top) = if single_step(here, ahead, y, gait) == 1 {
    (Verdict.yes, y - 1)
  } else {
    climb_on(board, x, y, sign, gait, scene)
  }

  if verdict is :yes and may_be_on_face(board, x + sign, top, -sign, gait, scene) {
    return (:unknown, 0)
  }

  (verdict, top)
}

// Returns 1 if a body can get onto the next column by climbing one pixel, and otherwise 0.
inline fn single_step(here: u32, ahead: u32, y: BoardRow, gait: Gait) -> u32 {
  claim result <= 1
  claim if result == 1 {
    gait.max_step > 0
      and gait.max_grade >= 100
      and has_bit(here, y + 1)
      and y > 0
      and not has_bit(here, y - 1)
      and not has_bit(ahead, y - 1)
  }

  has_headroom = (~(here | ahead) <<% 1) >> y
  is_standing = (here >> 1) >> y
  u32(Int(gait.max_step > 0) & Int(gait.max_grade >= 100)) & has_headroom & is_standing
}

// Is like Terrain.climb, for a body that's blocked toward `sign`. If it can climb, this also
// returns the row where it ends up.
inline fn climb_on(
  board: Board,
  start_x: BitIndex,
  start_y: BoardRow,
  sign: Sign,
  gait: Gait,
  scene: ProofOnly<Scene>,
) -> (Verdict, Int) {
  spec climb = scene.climb(start_x, start_y, sign)

  proved require scene.has(board, gait), start_x <= board.last_column
  proved require not scene.is_blocked(start_x, start_y), scene.is_blocked(start_x + sign, start_y)
  claim if result.0 is :yes {
    0 <= result.1 <= last_row and climb == board.corner.y + result.1
  }

  claim if result.0 is :no { climb is none }

  if gait.max_step == 0 { return (:no, 0) }
  if start_y == last_row { return (:unknown, 0) }
  var here = board.column(start_x), x = start_x, y = start_y, top: BoardRow = 0, run = 0
  proof column_shows(scene, x, y + 1)
  if (here >> (y + 1)) & 1 == 0 { return (:no, 0) }

  while 0 <= x + sign <= board.last_column {
    invariant 0 <= run < 32
      and x == start_x + signed(run, sign)
      and 0 <= x <= board.last_column
      and 0 <= y <= start_y
    invariant if run == 0 {
      y == start_y
    } else {
      climb == scene.climb_after(x, y, sign, start_y, run, top)
    }

    decreases 32 - run

    // The body rises to the first row where the next column is clear, which is -1 if none is.
    next = board.column(x + sign)
    (ledge, ceiling) = (last_bit_up_to(~next, y), last_bit_up_to(here, y))
    highest = gait.highest_row(start_y, y, run + 1)
    proof columns_show_ledge(scene, x, y, sign, highest, ledge, ceiling)
    if ledge < highest or ceiling >= max(ledge, 0) { return (:no, 0) }
    if ledge < 0 { return (:unknown, 0) }

    (x, y, here, run) = (x + sign, ledge, next, run + 1)
    if run == 1 { top = y }
    if not gait.is_too_steep(start_y - y, run) { return (:yes, top) }
  }

  (:unknown, 0)
}

// Says whether a body is standing, and wouldn't slip.
inline fn rests_on(
  board: Board,
  x: BitIndex,
  y: BoardRow,
  gait: Gait,
  scene: ProofOnly<Scene>,
) -> Verdict {
  spec corner = board.corner

  proved require scene.has(board, gait),
    0 < x < board.last_column,
    y < last_row,
    not scene.is_blocked(x, y)
  claim result is :unknown or (result is :yes) == scene.body.is_at_rest(corner.x + x, corner.y + y)

  proof {
    moving.rest_is_not_slipping(scene.body, corner.x + x, corner.y + y)
    slip_needs_way_down(scene, x, y, -1)
    slip_needs_way_down(scene, x, y, 1)
  }

  if (board.column(x) >> (y + 1)) & 1 == 0 { return :no }
  outward = way_to_slip(board.column(x - 1), board.column(x + 1), y, 1)
  if outward == 0 { return :yes }
  match slip_on(board, x, y, outward, gait, scene) {
    :yes => :no
    :no => :yes
    :unknown => :unknown
  }
}

// A body can only slip if it has a wall on one side, and the places beside it and just below
// that are clear on the other. Returns the sign of that way, or else 0.
inline fn way_to_slip(behind: u32, ahead: u32, y: BoardRow, sign: Sign) -> Sign {
  claim result
    == if is_way_down(behind, ahead, y) {
      sign
    } else if is_way_down(ahead, behind, y) {
      -sign
    } else {
      0
    }

  (back, front) = ((behind >> y) & 0b11, (ahead >> y) & 0b11)
  may_slip = ((back | front) & 1 == 1) & (min(back, front) == 0)
  if not may_slip { 0 } else if front == 0 { sign } else { -sign }
}

// Is like Terrain.slip, for a body that has a wall on one side, and room on the other.
inline fn slip_on(
  board: Board,
  x: BitIndex,
  y: BoardRow,
  outward: Sign,
  gait: Gait,
  scene: ProofOnly<Scene>,
) -> Verdict {
  proved require scene.has(board, gait), 0 < x < board.last_column, not scene.is_blocked(x, y)
  proved require y == last_row or outward != 0 and has_bit(board.column(x - outward), y)
  claim result is :unknown or y < last_row and (result is :yes) == scene.slips(x, y, outward)

  if y == last_row { return :unknown }
  drop = gait.steep_drop()
  beside = board.column(x + outward) >> y

  if beside == 0 or beside.trailing_zeros() > drop {
    if y + drop > last_row { return :unknown }
    match climb_on(board, x, y, -outward, gait, scene).0 {
      :yes => {}
      :no => return :yes
      :unknown => return :unknown
    }
  }

  if may_be_on_face(board, x, y, outward, gait, scene) { :unknown } else { :no }
}

// Is like Terrain.is_on_face, but is true unless the part that's on a board rules it out.
inline fn may_be_on_face(
  board: Board,
  x: BitIndex,
  y: BoardRow,
  outward: Sign,
  gait: Gait,
  scene: ProofOnly<Scene>,
) -> Bool {
  spec body = scene.body
  spec corner = board.corner
  spec start = Descent { x: corner.x + x, y: corner.y + y, outward, row: corner.y + y }

  proved require scene.has(board, gait), x <= board.last_column, outward != 0
  claim result or not scene.is_on_face(x, y, outward)

  if gait.max_grade >= 100 and is_over_stairs_on(board, x, y, outward, scene) {
    proof moving.stairs_are_no_face(body, start)
    return false
  }

  var column = x, row = y, run = 0, worst_lag = 0
  while run < face_columns_below and 0 <= column + outward <= board.last_column {
    invariant column == x + signed(run, outward)
    invariant body.drops_steeply(Descent { ..start, row: corner.y + row, run, worst_lag })
      == body.drops_steeply(start)

    bits = board.column(column + outward)
    proof { column_shows(scene, column + outward, row) }

    if (bits >> row) & 0b11 != 0 { return false }
    drop = room_below(bits, row)
    if drop > gait.face_ledge() or row + drop == last_row { break }
    proof {
      shaft_on_board(scene, column + outward, row, drop)
      moving.descent_lands(
        body,
        Descent { ..start, row: corner.y + row, run, worst_lag },
        corner.y + row + drop,
      )
    }

    (column, row, run) = (column + outward, row + drop, run + 1)
    lag = gait.face_grade() * run - 100 * (row - y)
    if lag >= 100 { return false }
    worst_lag = max(worst_lag, lag)
  }

  proof moving.descent_needs_rise(body, Descent { ..start, row: corner.y + row, run, worst_lag })
  (column, row) = (x, y)
  var lag = worst_lag
  for done in face_columns_below..face_columns {
    invariant not body.drops_steeply(start)
      or body.rises_steeply(corner.x + column, corner.y + row, -outward, face_columns - done, lag)

    if not 0 <= column - outward <= board.last_column { break }
    top = last_bit_up_to(~board.column(column - outward), row)
    if top < 0 { break }
    proof columns_show_ledge(
      scene,
      column,
      row,
      -outward,
      row - gait.face_ledge(),
      top,
      last_bit_up_to(board.column(column), row),
    )
    lag += gait.face_grade() - 100 * (row - top)
    if top == row or lag >= 100 { return false }
    (column, row) = (column - outward, top)
  }

  true
}

// Is like Terrain.is_over_stairs, but is false if they lead off the board.
inline fn is_over_stairs_on(
  board: Board,
  x: BitIndex,
  y: BoardRow,
  outward: Sign,
  scene: ProofOnly<Scene>,
) -> Bool {
  proved require scene.is_valid(),
    identical(scene.board, board),
    x <= board.last_column,
    outward != 0
  claim if result {
    scene.body.is_over_stairs(board.corner.x + x, board.corner.y + y, outward)
  }

  last = x + face_columns_below * outward
  if not 0 <= last <= board.last_column or y + face_columns_below >= last_row { return false }
  var all: u32 = 1
  for run in 1..face_columns_below + 1 {
    invariant all <= 1 and every done in 1..run {
      all == 0 or scene.is_blocked(x + signed(done, outward), y + done + 1)
    }

    all &= board.rows[y + run + 1] >> (x + run * outward)
  }

  all == 1
}
