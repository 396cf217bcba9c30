// Makes a short move of a small sprite on boards, a column at a time. It follows the same rules as
// general/moving.stet, but reads a board's bits where that tests for overlaps.

part of terrain

// A move that's under way, at (x, y) on a board. Whenever a step is blocked, what was left of the
// route is added to `lost_y` if it's a vertical step that's left out, and otherwise to `stops`.
// That's done with a bitwise or, so the highest bit of the two tells which step was blocked first.
type Slide {
  x: BitIndex = 0,
  y: BoardRow = 0,
  route: Route,
  stops: Route = 0,
  lost_x: Bool = false,
  lost_y: Route = 0,
}

simd fn Terrain.move_on_boards(self, sprite: Mask, from: Point, offset: Offset, gait: Gait) -> Moved
    fails Buried {
  spec body = Mover { ground: @ground, sprite, gait }
  spec straight = Track.of(@ground, sprite, from, offset)

  require can_start_at(from), sprite.has_stamp(), fits_route(offset)
  claim fails == @ground.blocks(sprite, from.x, from.y)
  claim if succeeds { Outcome.of(result) == body.move(from, offset) }
  claim if succeeds { straight.has_first_contact(result.first_contact) }

  last_column = min(last_column_for(sprite), offset.x.abs() + 2 * margin)
  likely_corner = Point { x: from.x + min(offset.x, 0) - margin, y: from.y - margin }
  @ground.prefetch_column(likely_corner, sprite.width + last_column, sprite.height + last_row)

  to = from.plus(offset)
  box = swept_box(sprite, from, to)
  if @summary.is_surely_empty_near(box, proof_only(@ground)) {
    proof moving.crosses_blank_box(body, from, offset, box)
    return Moved { at: to }
  }

  route = route_of(offset)
  sign = heading(offset.x)
  spec whole = Trip { route, now: Outcome { x: from.x, y: from.y } }
  var slide = Slide { route }, at = from
  loop {
    invariant body.end(offset, slide.trip(at.x, at.y)) == body.end(offset, whole)
      and slide.route >= no_steps
    invariant at == from or not body.is_blocked(at.x, at.y) and not body.is_blocked(from.x, from.y)
    invariant at.is_within(32 * (64 - slide.route.bit_width()))
    decreases slide.route

    // The body goes where the board covers as much of the move as it can.
    behind = max((last_column + 1 - slide.route.count_ones()) >> 1, 1)
    slide.x = if sign > 0 { behind } else { last_column - behind }
    slide.y = if offset.y >= 0 { min(gait.max_step, margin) } else { last_row - 1 }

    corner = Point { x: at.x - slide.x, y: at.y - slide.y }
    board = Board.new(@ground, sprite, corner, last_column)
    spec scene = Scene { body, offset, board }
    if (board.column(slide.x) >> slide.y) & 1 == 1 { fail Buried {} }

    before = slide.route
    slide.cross(board, sign, goes_down: offset.y >= 0, gait, proof_only(scene))
    at = Point { x: corner.x + slide.x, y: corner.y + slide.y }
    if slide.route == no_steps { break }

    // Not even a new board shows enough, as on a steep face, or with a very high step.
    if slide.route == before { return @move_by_steps(sprite, from, offset, gait) }
  }

  proof {
    moving.trip_is_move(body, offset, 0, 0, whole)
    moving.first_is_first_block(body, straight, 0, 0, whole)
  }

  Moved {
    at,
    first_contact: first_stop(
      from,
      offset,
      route,
      slide.stops | slide.lost_y,
      proof_only(straight),
    ),
    blocked_x: slide.lost_x,
    blocked_y: slide.lost_y != 0,
  }
}

// Every step before the first blocked one was taken, so the route itself says where that was.
inline fn first_stop(
  from: Point,
  offset: Offset,
  route: Route,
  stops: Route,
  way: ProofOnly<Track>,
) -> Contact? {
  proved require way.x == from.x, way.y == from.y, way.offset == offset
  proved require if stops == 0 {
    way.has_first_contact(none)
  } else {
    moving.is_blocked_after(way, 0, 0, route, route.bit_width() - stops.bit_width())
  }

  claim way.has_first_contact(result)

  if stops == 0 { return none }
  taken = stops.leading_zeros() - route.leading_zeros()
  rest = route >> taken
  across = route.count_ones() - rest.count_ones()
  at = Point {
    x: from.x + across * heading(offset.x),
    y: from.y + (taken - across) * heading(offset.y),
  }

  sideways: Direction = if offset.x < 0 { :left } else { :right }
  vertical: Direction = if offset.y < 0 { :up } else { :down }
  Contact { at, side: if rest & 1 == 1 { sideways } else { vertical } }
}

// Takes steps until the route is used up, or the board doesn't show what the next one does.
inline fn Slide.cross(
  edit self,
  board: Board,
  sign: Sign,
  goes_down: Bool,
  gait: Gait,
  scene: ProofOnly<Scene>,
) {
  proved require scene.has(board, gait), scene.has_room_for(self)
  proved require sign == signed(1, scene.offset.x), goes_down == (scene.offset.y >= 0)
  claim scene.leads(old self, self)

  var behind = board.column(@x - sign), here = board.column(@x)
  while 0 < @x < board.last_column {
    invariant scene.leads(old self, self)
    decreases @route

    // Each pass takes the vertical steps that come next, and then one step sideways.
    ahead = board.column(@x + sign)
    if goes_down {
      match @fall(board, behind, here, ahead, sign, gait, scene) {
        :no => {}
        :yes => {
          if not 0 < @x < board.last_column { return }
          (behind, here) = (board.column(@x - sign), board.column(@x))
          continue
        }
        :unknown => return
      }
    } else if not @rise(here, scene) {
      return
    }

    if @route == no_steps { return }
    match @step(board, here, ahead, sign, gait, scene) {
      :yes => (behind, here) = (here, ahead)
      :no => {}
      :unknown => return
    }
  }
}

// Takes the downward steps that come next, and says whether one of them was a slip. It stops after
// that one.
inline fn Slide.fall(
  edit self,
  board: Board,
  behind: u32,
  here: u32,
  ahead: u32,
  sign: Sign,
  gait: Gait,
  scene: ProofOnly<Scene>,
) -> Verdict {
  proved require scene.has(board, gait), scene.has_room_for(self), scene.offset.y >= 0, sign != 0
  proved require behind == board.column(@x - sign),
    here == board.column(@x),
    ahead == board.column(@x + sign)
  claim scene.leads(old self, self)
  claim if result is :yes { @route < old @route }
  claim if result is :no { @route & 1 == 1 and @x == old @x }

  // The edge of the board stops a fall too, and `slip_on` then says that it can't tell.
  (route, wanted) = (@route, @route.trailing_zeros())
  fall = min(room_below(here, @y), wanted)
  proof {
    splits_vertical_run(route, fall)
    falls_through_room(scene, self, fall)
  }

  @y += fall
  spec landed = Slide { ..self, route: route >> fall }
  stop = if fall < wanted { route >> fall } else { 0 }

  outward = way_to_slip(behind, ahead, @y, sign)
  if (fall < wanted) & ((outward != 0) | (@y == last_row)) {
    match slip_on(board, @x, @y, outward, gait, scene) {
      :no => {}
      :yes => {
        proof slips_outward(scene, landed, outward)
        (@x, @y, @route, @stops) = (@x + outward, @y + 1, stop >> 1, @stops | stop)
        return :yes
      }
      :unknown => {
        @route = stop
        return :unknown
      }
    }
  }

  // A body with no way down on either side can't slip, so the rest of its fall is lost.
  proof if fall < wanted {
    slip_needs_way_down(scene, @x, @y, -1)
    slip_needs_way_down(scene, @x, @y, 1)
    loses_rest_of_run(scene, landed, wanted - fall)
  }

  (@route, @lost_y) = (route >> wanted, @lost_y | stop)
  :no
}

// Takes the upward steps that come next. Returns false if they lead off the board.
inline fn Slide.rise(edit self, here: u32, scene: ProofOnly<Scene>) -> Bool {
  proved require scene.has_room_for(self), scene.offset.y < 0, here == scene.board.column(@x)
  claim scene.leads(old self, self)
  claim if result { @route & 1 == 1 }

  (route, wanted) = (@route, @route.trailing_zeros())
  rise = min(room_above(here, @y), wanted)
  proof {
    splits_vertical_run(route, rise)
    rises_through_room(scene, self, rise)
  }

  @y -= rise
  stop = if rise < wanted { route >> rise } else { 0 }
  if (rise < wanted) & (@y == 0) {
    @route = stop
    return false
  }

  proof if rise < wanted {
    loses_rest_of_run(scene, Slide { ..self, route: stop }, wanted - rise)
  }

  (@route, @lost_y) = (route >> wanted, @lost_y | stop)
  true
}

// Takes one step sideways, and says whether the body moved.
inline fn Slide.step(
  edit self,
  board: Board,
  here: u32,
  ahead: u32,
  sign: Sign,
  gait: Gait,
  scene: ProofOnly<Scene>,
) -> Verdict {
  proved require scene.has(board, gait), scene.has_room_for(self), sign == signed(1, scene.offset.x)
  proved require here == board.column(@x), ahead == board.column(@x + sign)
  proved require @route > no_steps, @route & 1 == 1
  claim scene.leads(old self, self)
  claim @x == if result is :yes { old @x + sign } else { old @x }
  claim result is :unknown or @route < old @route

  is_blocked = (ahead >> @y) & 1 == 1
  stops = @stops | if is_blocked { @route } else { 0 }
  proof steps_sideways(scene, self, stops)

  (verdict, top) = if is_blocked {
    foothold_on(board, @x, @y, here, ahead, sign, gait, scene)
  } else {
    (Verdict.yes, Int(@y))
  }

  match verdict {
    :yes => (@x, @y) = (@x + sign, top)
    :no => @lost_x = true
    :unknown => return :unknown
  }

  (@route, @stops) = (@route >> 1, stops)
  verdict
}
