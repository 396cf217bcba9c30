// Lemmas that show that the climbs and slips that are read from a board are a mover's.

part of terrain

// A mover on its way across one board. Places here are counted from the board's corner.
spec data Scene { body: Mover, offset: Offset, board: Board }

spec fn Scene.is_valid(self) -> Bool { @board.shows(@body.ground, @body.sprite) }

spec fn Scene.has(self, board: Board, gait: Gait) -> Bool {
  @is_valid() and identical(@board, board) and @body.gait == gait
}

spec fn Scene.is_blocked(self, x: Int, y: Int) -> Bool {
  @body.is_blocked(@board.corner.x + x, @board.corner.y + y)
}

spec fn Scene.slips(self, x: Int, y: Int, outward: Int) -> Bool {
  opaque
  @body.slips(@board.corner.x + x, @board.corner.y + y, outward)
}

spec fn Scene.climb(self, x: Int, y: Int, sign: Int) -> Int? {
  @body.climb(@board.corner.x + x, @board.corner.y + y, sign)
}

spec fn Scene.foothold(self, x: Int, y: Int, sign: Int) -> Int? {
  @body.foothold(@board.corner.x + x, @board.corner.y + y, sign)
}

spec fn Scene.is_on_face(self, x: Int, y: Int, outward: Int) -> Bool {
  @body.is_on_face(@board.corner.x + x, @board.corner.y + y, outward)
}

spec fn Scene.ledge(self, x: Int, y: Int, sign: Int, highest: Int) -> Int? {
  @body.ledge(@board.corner.x + x, @board.corner.y + y, sign, @board.corner.y + highest)
}

// Returns how a climb to `top` turns out, if its slope is still too steep after `run` columns.
spec fn Scene.climb_after(self, x: Int, y: Int, sign: Int, start: Int, run: Int, top: Int) -> Int? {
  corner = @board.corner
  next = try @ledge(x, y, sign, max(y - @body.gait.max_step, start - @body.max_rise(run + 1)))
  if @body.evens_out(corner.x + x + sign, next, sign, corner.y + start, run + 1) {
    corner.y + top
  } else {
    none
  }
}

// Says that a body is clear, and has a column of the board on each side.
spec fn Scene.has_room_at(self, x: Int, y: Int) -> Bool {
  @is_valid() and 0 < x < @board.last_column and not @is_blocked(x, y)
}

spec fn is_way_down(wall: u32, other: u32, y: Int) -> Bool {
  has_bit(wall, y) and not has_bit(other, y) and not has_bit(other, y + 1)
}

proof fn column_shows(scene: Scene, x: BitIndex, y: Int) {
  require scene.is_valid(), x <= scene.board.last_column
  claim has_bit(scene.board.column(x), y) == (0 <= y <= last_row and scene.is_blocked(x, y))
}

proof fn slip_needs_way_down(scene: Scene, x: BitIndex, y: BoardRow, outward: Sign) {
  require scene.has_room_at(x, y)

  claim if scene.slips(x, y, outward) {
    is_way_down(scene.board.column(x - outward), scene.board.column(x + outward), y)
  }

  column_shows(scene, x - outward, y)
}

proof fn columns_show_ledge(
  scene: Scene,
  x: BitIndex,
  y: BoardRow,
  sign: Sign,
  highest: Int,
  ledge: Int,
  ceiling: Int,
) {
  require scene.is_valid(), x <= scene.board.last_column, 0 <= x + sign <= scene.board.last_column
  require ledge == last_bit_up_to(~scene.board.column(x + sign), y)
  require ceiling == last_bit_up_to(scene.board.column(x), y)
  claim if ledge < highest or ceiling >= max(ledge, 0) {
    scene.ledge(x, y, sign, highest) is none
  } else {
    ledge < 0 or scene.ledge(x, y, sign, highest) == scene.board.corner.y + ledge
  }

  top = max(ledge, ceiling)

  rises_past_wall(scene, x, y, sign, highest, top)
}

proof fn rises_past_wall(scene: Scene, x: Int, y: Int, sign: Int, highest: Int, top: Int) {
  require top <= y,
    every row in top + 1..y + 1 {
      not scene.is_blocked(x, row) and scene.is_blocked(x + sign, row)
    }

  decreases y - top
  claim scene.ledge(x, y, sign, highest) == scene.ledge(x, top, sign, highest)

  if top < y { rises_past_wall(scene, x, y - 1, sign, highest, top) }
}

proof fn shaft_on_board(scene: Scene, x: BitIndex, y: BoardRow, drop: Int) {
  spec corner = scene.board.corner

  require scene.is_valid(), x <= scene.board.last_column, not scene.is_blocked(x, y)
  require drop == room_below(scene.board.column(x), y)

  claim scene.body.is_shaft(corner.x + x, corner.y + y, corner.y + y + drop)
  claim y + drop == last_row or scene.is_blocked(x, y + drop + 1)

  prove every row in corner.y + y..corner.y + y + drop + 1 {
    not scene.body.is_blocked(corner.x + x, row)
  } by {
    column_shows(scene, x, row - corner.y)
  }
}
