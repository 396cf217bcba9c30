// Makes a small sprite's walk on boards. It follows the same rules as general/walking.stet, but
// reads a board's bits where that tests for overlaps.

part of terrain

// A walk may go up or down, so it starts halfway down each board.
const middle_row = last_row / 2

simd fn Terrain.walk_on_boards(
  self,
  sprite: Mask,
  from: Point,
  distance: Hundredths,
  gait: Gait,
  options: WalkOptions,
) -> Walked fails Buried {
  spec body = Mover { ground: @ground, sprite, gait }

  require can_start_at(from), sprite.has_stamp()
  claim fails == @ground.blocks(sprite, from.x, from.y)
  claim if succeeds {
    WalkOutcome.of(result) == body.walk(from.x, from.y, distance, options)
  }

  sign = heading(distance)
  var walked = Walked { at: from, unspent: distance, ending: :done }
  loop {
    invariant walked == Walked { at: from, unspent: distance, ending: :done }
      or walked.is_under_way(body, sign) and not body.is_blocked(from.x, from.y)
    invariant body.walk(walked.at.x, walked.at.y, walked.unspent, options)
      == body.walk(from.x, from.y, distance, options)
    decreases walked.unspent.abs()

    // A step up looks ahead and a step down looks back, so any spare columns are shared out.
    (start, steps) = (walked.at, walked.unspent.abs() / level_cost)
    last_column = min(last_column_for(sprite), steps + 2 * margin)
    behind = max((last_column - steps) >> 1, 1)
    x = if sign > 0 { behind } else { last_column - behind }

    corner = Point { x: start.x - x, y: start.y - middle_row }
    board = Board.new(@ground, sprite, corner, last_column)
    spec scene = Scene { body, offset: Offset { x: 0, y: 0 }, board }
    if (board.column(x) >> middle_row) & 1 == 1 { fail Buried {} }

    match rests_on(board, x, middle_row, gait, proof_only(scene)) {
      :yes => if walked.cross(board, sign, gait, options, proof_only(scene)) { return walked }
      :no => return Walked { ..walked, ending: :falling }
      :unknown => {}
    }

    // Not even a new board shows enough, as on a steep face, or with a very high step.
    if walked.at == start {
      return @walk_by_steps(sprite, start, walked.unspent, gait, options)
    }
  }
}

// Walks on until the board doesn't show the next stride, and says whether the walk ended first.
inline fn Walked.cross(
  edit self,
  board: Board,
  sign: Sign,
  gait: Gait,
  options: WalkOptions,
  scene: ProofOnly<Scene>,
) -> Bool {
  spec end = (old self).end(scene.body, options)

  proved require scene.has(board, gait), @is_under_way(scene.body, sign), board.corner.is_in_range()
  proved require 0 <= @at.y - board.corner.y <= last_row
  claim if result {
    WalkOutcome.of(self) == end
  } else {
    @is_under_way(scene.body, sign)
      and @end(scene.body, options) == end
      and (self == old self or @unspent.abs() < (old @unspent).abs())
  }

  while @unspent.abs() >= level_cost {
    decreases @unspent.abs()

    (x, y) = (@at.x - board.corner.x, @at.y - board.corner.y)
    if not 0 < x < board.last_column { return false }
    stride = stride_on(board, x, y, sign, gait, scene) else return false
    if not @advance(stride, sign, options, proof_only(scene.body)) { return true }
  }

  true
}

// Is like Terrain.stride, but returns none if the answer depends on places off the board, or if the
// stride may end on a steep face.
inline fn stride_on(
  board: Board,
  x: BitIndex,
  y: BoardRow,
  sign: Sign,
  gait: Gait,
  scene: ProofOnly<Scene>,
) -> Stride? {
  spec corner = board.corner

  proved require scene.has(board, gait),
    0 < x < board.last_column,
    sign != 0,
    not scene.is_blocked(x, y),
    scene.body.is_at_rest(corner.x + x, corner.y + y)
  claim if result is some(stride) {
    is_stride(scene.body, corner.x + x, corner.y + y, sign, stride)
  }

  claim if result is some(:onward(drop)) { 0 <= y + drop <= last_row }

  ahead = board.column(x + sign)
  if (ahead >> y) & 1 == 1 {
    (verdict, top) = foothold_on(board, x, y, board.column(x), ahead, sign, gait, scene)
    return match verdict {
      :yes => :onward(top - y)
      :no => :wall
      :unknown => none
    }
  }

  drop = room_below(ahead, y)
  proof {
    shaft_on_board(scene, x + sign, y, drop)
    moving.drop_decides_step(scene.body, corner.x + x, corner.y + y, sign, corner.y + y + drop)
  }

  if drop > gait.max_step { return :brink }
  if y + drop == last_row { return none }
  if drop == 0 { return :onward(0) }
  if (board.column(x) >> (y + drop)) & 1 == 0 { return :brink }

  (verdict, top) = climb_on(board, x + sign, y + drop, -sign, gait, scene)
  if verdict is :unknown { return none }
  if verdict is :no or top != y { return :brink }
  if may_be_on_face(board, x + sign, y + drop, sign, gait, scene) { none } else { :onward(drop) }
}
