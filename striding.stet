// Makes a small sprite's walk on boards. It follows the same rules as walking.stet, but reads a
// board's bits where that tests for overlaps.

part of terrain

// A walk may go up or down, so it starts halfway down each board.
const middle_row = last_row / 2

simd fn Terrain.walk_on_boards(
  self,
  sprite: Mask,
  from: Point,
  distance: Hundredths,
  gait: Gait,
  options: WalkOptions,
) -> Walked fails Buried {
  require can_start_at(from), sprite.has_stamp()

  spec body = Walker { ground: @ground, sprite, gait }
  sign = heading(distance)
  var walked = Walked { at: from, unspent: distance, ending: :done }
  loop {
    // A step up looks ahead and a step down looks back, so any spare columns are shared out.
    (start, steps) = (walked.at, walked.unspent.abs() / level_cost)
    last_column = min(last_column_for(sprite), steps + 2 * margin)
    behind = max((last_column - steps) >> 1, 1)
    x = if sign > 0 { behind } else { last_column - behind }

    corner = Point { x: start.x - x, y: start.y - middle_row }
    board = Board.new(@ground, sprite, corner, last_column)
    spec scene = Scene { body, offset: Offset { x: 0, y: 0 }, board }
    if (board.column(x) >> middle_row) & 1 == 1 { fail Buried {} }

    match rests_on(board, x, middle_row, gait, proof_only(scene)) {
      :yes => if walked.cross(board, sign, gait, options, proof_only(scene)) { return walked }
      :no => return Walked { ..walked, ending: :falling }
      :unknown => {}
    }

    // Not even a new board shows enough, as when the gait allows a very high step.
    if walked.at == start {
      return @walk_by_steps(sprite, start, walked.unspent, gait, options)
    }
  }
}

// Says whether a body is standing, and wouldn't slip.
inline fn rests_on(
  board: Board,
  x: BitIndex,
  y: Row,
  gait: Gait,
  scene: ProofOnly<Scene>,
) -> Verdict {
  if (board.column(x) >> (y + 1)) & 1 == 0 { return :no }
  outward = way_to_slip(board.column(x - 1), board.column(x + 1), y, 1, gait)
  if outward == 0 { return :yes }
  match slip_on(board, x, y, outward, gait, scene) {
    :yes => :no
    :no => :yes
    :unknown => :unknown
  }
}

// Walks on until the board doesn't show the next stride, and says whether the walk ended first.
inline fn Walked.cross(
  edit self,
  board: Board,
  sign: Sign,
  gait: Gait,
  options: WalkOptions,
  scene: ProofOnly<Scene>,
) -> Bool {
  while @unspent.abs() >= level_cost {
    (x, y) = (@at.x - board.corner.x, @at.y - board.corner.y)
    if not 0 < x < board.last_column { return false }
    stride = stride_on(board, x, y, sign, gait, scene) else return false
    if not @advance(stride, sign, options) { break }
  }

  true
}

// Is like Terrain.stride, but returns none if the answer depends on places off the board.
inline fn stride_on(
  board: Board,
  x: BitIndex,
  y: Row,
  sign: Sign,
  gait: Gait,
  scene: ProofOnly<Scene>,
) -> Stride? {
  ahead = board.column(x + sign)
  if (ahead >> y) & 1 == 1 {
    (verdict, top) = climb_on(board, x, y, sign, gait, scene)
    return match verdict {
      :yes => :onward(top - y)
      :no => :wall
      :unknown => none
    }
  }

  drop = room_below(ahead, y)
  if drop > gait.max_step { return :brink }
  if y + drop == last_row { return none }
  if drop == 0 { return :onward(0) }
  if (board.column(x) >> (y + drop)) & 1 == 0 { return :brink }

  (verdict, top) = climb_on(board, x + sign, y + drop, -sign, gait, scene)
  if verdict is :unknown { return none }
  if verdict is :yes and top == y { :onward(drop) } else { :brink }
}
