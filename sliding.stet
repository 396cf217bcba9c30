// Makes a short move of a small sprite on boards, a column at a time. It follows the same rules as
// moving.stet and climbing.stet, but reads a board's bits where they test for overlaps.

part of terrain

// A board has this much room above a body and on each side of its move, if the sprite leaves that
// much. It's enough to see most climbs.
const margin = 4

// What a board shows of a climb or a slip. It's `unknown` if that depends on places off the board.
type Verdict = yes | no | unknown

// A move that's under way. Whenever a step is blocked, what was left of the route is added to
// `lost_y` if it's a vertical step that's left out, and otherwise to `stops`. That's done with a
// bitwise or, so the highest bit of the two tells which step was blocked first.
type Slide { at: Point, route: Route, stops: Route = 0, lost_x: Bool = false, lost_y: Route = 0 }

simd fn Terrain.move_on_boards(self, sprite: Mask, from: Point, offset: Offset, gait: Gait) -> Moved
    fails Buried {
  require can_start_at(from), sprite.has_stamp(), fits_route(offset)

  last_column = min(last_column_for(sprite), offset.x.abs() + 2 * margin)
  likely_corner = Point { x: from.x + min(offset.x, 0) - margin, y: from.y - margin }
  @ground.prefetch_column(likely_corner, sprite.width + last_column, sprite.height + last_row)

  to = from.plus(offset)
  if @summary.is_surely_empty_near(swept_box(sprite, from, to), proof_only(@ground)) {
    return Moved { at: to }
  }

  route = route_of(offset)
  sign = heading(offset.x)
  var slide = Slide { at: from, route }
  loop {
    // The body goes where the board covers as much of the move as it can.
    behind = max((last_column + 1 - slide.route.count_ones()) >> 1, 1)
    start = Point {
      x: if sign > 0 { behind } else { last_column - behind },
      y: if offset.y >= 0 { min(gait.max_step, margin) } else { last_row - 1 },
    }

    corner = Point { x: slide.at.x - start.x, y: slide.at.y - start.y }
    board = Board.new(@ground, sprite, corner, last_column)
    if (board.column(start.x) >> start.y) & 1 == 1 { fail Buried {} }
    before = slide.route
    slide.cross(board, start, sign, goes_down: offset.y >= 0, gait)
    if slide.route == no_steps { break }

    // Not even a new board shows enough, as when the gait allows a very high step.
    if slide.route == before { return @move_by_steps(sprite, from, offset, gait) }
  }

  Moved {
    at: slide.at,
    first_contact: first_stop(from, offset, route, slide.stops | slide.lost_y),
    blocked_x: slide.lost_x,
    blocked_y: slide.lost_y != 0,
  }
}

// Every step before the first blocked one was taken, so the route itself says where that was.
inline fn first_stop(from: Point, offset: Offset, route: Route, stops: Route) -> Contact? {
  if stops == 0 { return none }
  taken = stops.leading_zeros() - route.leading_zeros()
  rest = route >> taken
  across = route.count_ones() - rest.count_ones()
  at = Point {
    x: from.x + across * heading(offset.x),
    y: from.y + (taken - across) * heading(offset.y),
  }

  sideways: Direction = if offset.x < 0 { :left } else { :right }
  vertical: Direction = if offset.y < 0 { :up } else { :down }
  Contact { at, side: if rest & 1 == 1 { sideways } else { vertical } }
}

// Takes steps until the route is used up, or the board doesn't show what the next one does.
inline fn Slide.cross(
  edit self,
  board: Board,
  start: Point,
  sign: Int,
  goes_down: Bool,
  gait: Gait,
) {
  var x = start.x, y: Row = start.y, route = @route

  // A body can't slip unless these places are clear, from beside it downward.
  slip_room: u32 = if gait.max_grade >= 100 { 0b111 } else { 0b11 }
  takes_single_steps = u32(Int(gait.max_step > 0) & Int(gait.max_grade >= 100))

  var behind = board.column(x - sign), here = board.column(x)
  while 0 < x < board.last_column {
    // Each pass takes the vertical steps that come next, and then one step sideways.
    ahead = board.column(x + sign)
    wanted = route.trailing_zeros()
    if goes_down {
      // The edge of the board stops a fall too, and `slip_on` then says that it can't tell.
      fall = min((((here | (1 << band_rows)) >> 1) >> y).trailing_zeros(), wanted)
      y += fall
      stop = if fall < wanted { route >> fall } else { 0 }
      (back, front) = ((behind >> y) & slip_room, (ahead >> y) & slip_room)
      may_slip = ((back | front) & 1 == 1) & (min(back, front) == 0)
      if (fall < wanted) & (may_slip | (y == last_row)) {
        outward = if front == 0 { sign } else { -sign }
        match slip_on(board, Point { x, y }, outward, gait) {
          :no => {}
          :yes => {
            @stops |= stop
            (x, y, route) = (x + outward, y + 1, stop >> 1)
            if not 0 < x < board.last_column { break }
            (behind, here) = (board.column(x - sign), board.column(x))
            continue
          }
          :unknown => {
            route = stop
            break
          }
        }
      }

      @lost_y |= stop
    } else {
      rise = min(y - (here & ((u32(1) << y) - 1)).bit_width(), wanted)
      y -= rise
      stop = if rise < wanted { route >> rise } else { 0 }
      if (rise < wanted) & (y == 0) {
        route = stop
        break
      }

      @lost_y |= stop
    }

    route >>= wanted
    if route == no_steps { break }

    // Most steps are level, or up a single pixel.
    is_blocked = (ahead >> y) & 1
    has_headroom = (~(here | ahead) <<% 1) >> y
    is_standing = (here >> 1) >> y
    @stops |= if is_blocked == 1 { route } else { 0 }
    if is_blocked & ~(takes_single_steps & has_headroom & is_standing) == 0 {
      (x, y, behind, here) = (x + sign, y - is_blocked, here, ahead)
    } else {
      (verdict, top) = climb_on(board, Point { x, y }, sign, gait)
      match verdict {
        :yes => (x, y, behind, here) = (x + sign, top, here, ahead)
        :no => @lost_x = true
        :unknown => break
      }
    }

    route >>= 1
  }

  (@at, @route) = (Point { x: board.corner.x + x, y: board.corner.y + y }, route)
}

// Is like Terrain.slip, for a body that has a wall on one side, and room on the other.
inline fn slip_on(board: Board, at: Point, outward: Int, gait: Gait) -> Verdict {
  if at.y == last_row { return :unknown }
  drop = gait.max_grade / 100 + 1
  beside = board.column(at.x + outward) >> at.y
  if beside != 0 and beside.trailing_zeros() <= drop { return :no }
  if at.y + drop > last_row { return :unknown }
  match climb_on(board, at, -outward, gait).0 {
    :yes => :no
    :no => :yes
    :unknown => :unknown
  }
}

// Is like Terrain.climb, for a body that's blocked toward `sign`. If it can climb, this also
// returns the row where it ends up.
inline fn climb_on(board: Board, at: Point, sign: Int, gait: Gait) -> (Verdict, Int) {
  if gait.max_step == 0 { return (:no, 0) }
  if at.y == last_row { return (:unknown, 0) }
  var here = board.column(at.x), y = at.y, top = 0, run = 0
  if (here >> (y + 1)) & 1 == 0 { return (:no, 0) }

  loop {
    run += 1
    x = at.x + run * sign
    if not 0 <= x <= board.last_column { return (:unknown, 0) }

    // The body rises to the first row where the next column is clear, which is -1 if none is.
    next = board.column(x)
    at_or_above = u32.max_value() >> (31 - y)
    y = (~next & at_or_above).bit_width() - 1
    ceiling = (here & at_or_above).bit_width() - 1
    if y < at.y - gait.max_step or ceiling >= max(y, 0) { return (:no, 0) }
    if y < 0 { return (:unknown, 0) }
    if run == 1 { top = y }
    if not gait.is_too_steep(at.y - y, run) { return (:yes, top) }
    here = next
  }
}
