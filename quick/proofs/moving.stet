// Lemmas that show that what a slide reads from a board's columns is what a mover would do.

part of terrain

// A mover on its way across one board. Places here are counted from the board's corner.
spec data Scene { body: Mover, offset: Offset, board: Board }

spec fn Scene.is_valid(self) -> Bool { @board.shows(@body.ground, @body.sprite) }

spec fn Scene.has(self, board: Board, gait: Gait) -> Bool {
  @is_valid() and identical(@board, board) and @body.gait == gait
}

spec fn Scene.is_blocked(self, x: Int, y: Int) -> Bool {
  @body.is_blocked(@board.corner.x + x, @board.corner.y + y)
}

spec fn Scene.slips(self, x: Int, y: Int, outward: Int) -> Bool {
  opaque
  @body.slips(@board.corner.x + x, @board.corner.y + y, outward)
}

spec fn Scene.climb(self, x: Int, y: Int, sign: Int) -> Int? {
  @body.climb(@board.corner.x + x, @board.corner.y + y, sign)
}

spec fn Scene.foothold(self, x: Int, y: Int, sign: Int) -> Int? {
  @body.foothold(@board.corner.x + x, @board.corner.y + y, sign)
}

spec fn Scene.is_on_face(self, x: Int, y: Int, outward: Int) -> Bool {
  @body.is_on_face(@board.corner.x + x, @board.corner.y + y, outward)
}

spec fn Scene.ledge(self, x: Int, y: Int, sign: Int, highest: Int) -> Int? {
  @body.ledge(@board.corner.x + x, @board.corner.y + y, sign, @board.corner.y + highest)
}

// Returns how a climb to `top` turns out, if its slope is still too steep after `run` columns.
spec fn Scene.climb_after(self, x: Int, y: Int, sign: Int, start: Int, run: Int, top: Int) -> Int? {
  corner = @board.corner
  next = try @ledge(x, y, sign, max(y - @body.gait.max_step, start - @body.max_rise(run + 1)))
  if @body.evens_out(corner.x + x + sign, next, sign, corner.y + start, run + 1) {
    corner.y + top
  } else {
    none
  }
}

// Says that a body is clear, and has a column of the board on each side.
spec fn Scene.has_room_for(self, slide: Slide) -> Bool {
  @is_valid()
    and 0 < slide.x < @board.last_column
    and slide.route >= no_steps
    and not @is_blocked(slide.x, slide.y)
}

spec fn Slide.trip(self, x: Int, y: Int) -> Trip {
  now = Outcome { x, y, blocked_x: @lost_x, blocked_y: @lost_y != 0 }
  Trip { route: @route, now, first: (@stops | @lost_y).bit_width() }
}

spec fn Scene.trip(self, slide: Slide) -> Trip {
  slide.trip(@board.corner.x + slide.x, @board.corner.y + slide.y)
}

spec fn Scene.end(self, slide: Slide) -> Trip {
  opaque
  @body.end(@offset, @trip(slide))
}

// Says that `after` is a clear place that's later in the same move as `before`.
spec fn Scene.leads(self, before: Slide, after: Slide) -> Bool {
  @end(after) == @end(before)
    and after.route >= no_steps
    and (after.route == before.route or 2 * after.route <= before.route)
    and not @is_blocked(after.x, after.y)
}

spec fn is_way_down(wall: u32, other: u32, y: Int) -> Bool {
  has_bit(wall, y) and not has_bit(other, y) and not has_bit(other, y + 1)
}

proof fn column_shows(scene: Scene, x: BitIndex, y: Int) {
  require scene.is_valid(), x <= scene.board.last_column
  claim has_bit(scene.board.column(x), y) == (0 <= y <= last_row and scene.is_blocked(x, y))
}

proof fn stops_keep_highest_bit(stops: Route, lost: Route, route: Route) {
  claim ((stops | route) | lost).bit_width() == max((stops | lost).bit_width(), route.bit_width())
  claim (stops | (lost | route)).bit_width() == max((stops | lost).bit_width(), route.bit_width())
}

proof fn splits_vertical_run(route: Route, steps: Int) {
  spec wanted = route.trailing_zeros()

  require route >= no_steps, 0 <= steps <= wanted

  claim wanted < 64 and (route >> wanted) & 1 == 1 and no_steps <= route >> wanted <= route
  claim no_steps <= route >> steps <= route and (route >> steps).trailing_zeros() == wanted - steps
  claim (route >> steps) >> (wanted - steps) == route >> wanted
  claim if steps < wanted { (route >> steps) & 1 == 0 }
}

proof fn falls_through_room(scene: Scene, slide: Slide, fall: Int) {
  require scene.has_room_for(slide), scene.offset.y >= 0
  require fall
    == min(room_below(scene.board.column(slide.x), slide.y), slide.route.trailing_zeros())
  claim scene.leads(slide, Slide { ..slide, y: slide.y + fall, route: slide.route >> fall })
  claim fall == slide.route.trailing_zeros()
    or slide.y + fall == last_row
    or scene.is_blocked(slide.x, slide.y + fall + 1)

  splits_vertical_run(slide.route, fall)

  moving.takes_vertical_steps(scene.body, scene.offset, scene.trip(slide), fall)
}

proof fn rises_through_room(scene: Scene, slide: Slide, rise: Int) {
  require scene.has_room_for(slide), scene.offset.y < 0
  require rise
    == min(room_above(scene.board.column(slide.x), slide.y), slide.route.trailing_zeros())
  claim scene.leads(slide, Slide { ..slide, y: slide.y - rise, route: slide.route >> rise })
  claim rise == slide.route.trailing_zeros()
    or rise == slide.y
    or scene.is_blocked(slide.x, slide.y - rise - 1)

  now = scene.trip(slide).now
  splits_vertical_run(slide.route, rise)
  prove every y in now.y - rise..now.y + 1 { not scene.body.is_blocked(now.x, y) }

  moving.takes_vertical_steps(scene.body, scene.offset, scene.trip(slide), rise)
}

proof fn loses_rest_of_run(scene: Scene, slide: Slide, steps: Int) {
  require slide.route >= no_steps, 0 < steps <= slide.route.trailing_zeros(), steps < 64
  require scene.is_blocked(slide.x, slide.y + signed(1, scene.offset.y))
  require scene.offset.y < 0
    or not scene.slips(slide.x, slide.y, -1) and not scene.slips(slide.x, slide.y, 1)
  claim scene.end(slide)
    == scene.end(Slide { ..slide, route: slide.route >> steps, lost_y: slide.lost_y | slide.route })

  stops_keep_highest_bit(slide.stops, slide.lost_y, slide.route)
  moving.loses_vertical_steps(scene.body, scene.offset, scene.trip(slide), steps)
}

proof fn slips_outward(scene: Scene, slide: Slide, outward: Sign) {
  spec route = slide.route

  require scene.has_room_for(slide), scene.offset.y >= 0, route & 1 == 0, slide.y < last_row
  require scene.is_blocked(slide.x, slide.y + 1), scene.slips(slide.x, slide.y, outward)

  claim scene.leads(slide, Slide {
    ..slide,
    x: slide.x + outward,
    y: slide.y + 1,
    route: route >> 1,
    stops: slide.stops | route,
  })

  now = scene.trip(slide).now
  prove not scene.body.is_blocked(now.x + outward, now.y)
    and not scene.body.is_blocked(now.x + outward, now.y + 1)
  prove scene.body.step_vertically(now, 1) == Outcome { ..now, x: now.x + outward, y: now.y + 1 }
  stops_keep_highest_bit(slide.stops, slide.lost_y, route)
  moving.trip_goes_on(scene.body, scene.offset, scene.trip(slide))
}

proof fn slip_needs_way_down(scene: Scene, slide: Slide, outward: Sign) {
  spec (x, y) = (slide.x, slide.y)

  require scene.has_room_for(slide)

  claim if scene.slips(x, y, outward) {
    is_way_down(scene.board.column(x - outward), scene.board.column(x + outward), y)
  }

  column_shows(scene, x - outward, y)
}

// Says where a sideways step leads, for each way that it can turn out.
proof fn steps_sideways(scene: Scene, slide: Slide, stops: Route) {
  spec sign = signed(1, scene.offset.x)
  spec is_blocked = has_bit(scene.board.column(slide.x + sign), slide.y)
  spec after = Slide { ..slide, route: slide.route >> 1, stops }

  require scene.has_room_for(slide), slide.route > no_steps, slide.route & 1 == 1
  require stops == if is_blocked { slide.stops | slide.route } else { slide.stops }

  claim is_blocked == scene.is_blocked(slide.x + sign, slide.y)
  claim if not is_blocked {
    scene.leads(slide, Slide { ..after, x: slide.x + sign })
  } else if scene.foothold(slide.x, slide.y, sign) is some(top) {
    y = top - scene.board.corner.y
    not 0 <= y <= last_row or scene.leads(slide, Slide { ..after, x: slide.x + sign, y })
  } else {
    scene.leads(slide, Slide { ..after, lost_x: true })
  }

  stops_keep_highest_bit(slide.stops, slide.lost_y, slide.route)
  moving.trip_goes_on(scene.body, scene.offset, scene.trip(slide))
}

proof fn single_step_is_climb(scene: Scene, slide: Slide, sign: Sign) {
  spec (x, y) = (slide.x, slide.y)

  require scene.has_room_for(slide), scene.is_blocked(x + sign, y)
  require single_step(scene.board.column(x), scene.board.column(x + sign), y, scene.body.gait) == 1

  claim scene.climb(x, y, sign) == scene.board.corner.y + y - 1
}

proof fn columns_show_ledge(
  scene: Scene,
  x: BitIndex,
  y: BoardRow,
  sign: Sign,
  highest: Int,
  ledge: Int,
  ceiling: Int,
) {
  require scene.is_valid(), x <= scene.board.last_column, 0 <= x + sign <= scene.board.last_column
  require ledge == last_bit_up_to(~scene.board.column(x + sign), y)
  require ceiling == last_bit_up_to(scene.board.column(x), y)
  claim if ledge < highest or ceiling >= max(ledge, 0) {
    scene.ledge(x, y, sign, highest) is none
  } else {
    ledge < 0 or scene.ledge(x, y, sign, highest) == scene.board.corner.y + ledge
  }

  top = max(ledge, ceiling)

  rises_past_wall(scene, x, y, sign, highest, top)
}

proof fn rises_past_wall(scene: Scene, x: Int, y: Int, sign: Int, highest: Int, top: Int) {
  require top <= y,
    every row in top + 1..y + 1 {
      not scene.is_blocked(x, row) and scene.is_blocked(x + sign, row)
    }

  decreases y - top
  claim scene.ledge(x, y, sign, highest) == scene.ledge(x, top, sign, highest)

  if top < y { rises_past_wall(scene, x, y - 1, sign, highest, top) }
}
