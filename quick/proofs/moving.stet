// Lemmas that show that what a slide reads from a board's columns is what a mover would do.

part of terrain

spec fn Scene.has_room_for(self, slide: Slide) -> Bool {
  @has_room_at(slide.x, slide.y) and slide.route >= no_steps
}

spec fn Slide.trip(self, x: Int, y: Int) -> Trip {
  now = Outcome { x, y, blocked_x: @lost_x, blocked_y: @lost_y != 0 }
  Trip { route: @route, now, first: (@stops | @lost_y).bit_width() }
}

spec fn Scene.trip(self, slide: Slide) -> Trip {
  slide.trip(@board.corner.x + slide.x, @board.corner.y + slide.y)
}

spec fn Scene.end(self, slide: Slide) -> Trip {
  opaque
  @body.end(@offset, @trip(slide))
}

// Says that `after` is a clear place that's later in the same move as `before`.
spec fn Scene.leads(self, before: Slide, after: Slide) -> Bool {
  @end(after) == @end(before)
    and after.route >= no_steps
    and (after.route == before.route or 2 * after.route <= before.route)
    and not @is_blocked(after.x, after.y)
}

proof fn stops_keep_highest_bit(stops: Route, lost: Route, route: Route) {
  claim ((stops | route) | lost).bit_width() == max((stops | lost).bit_width(), route.bit_width())
  claim (stops | (lost | route)).bit_width() == max((stops | lost).bit_width(), route.bit_width())
}

proof fn splits_vertical_run(route: Route, steps: Int) {
  spec wanted = route.trailing_zeros()

  require route >= no_steps, 0 <= steps <= wanted

  claim wanted < 64 and (route >> wanted) & 1 == 1 and no_steps <= route >> wanted <= route
  claim no_steps <= route >> steps <= route and (route >> steps).trailing_zeros() == wanted - steps
  claim (route >> steps) >> (wanted - steps) == route >> wanted
  claim if steps < wanted { (route >> steps) & 1 == 0 }
}

proof fn falls_through_room(scene: Scene, slide: Slide, fall: Int) {
  require scene.has_room_for(slide), scene.offset.y >= 0
  require fall
    == min(room_below(scene.board.column(slide.x), slide.y), slide.route.trailing_zeros())
  claim scene.leads(slide, Slide { ..slide, y: slide.y + fall, route: slide.route >> fall })
  claim fall == slide.route.trailing_zeros()
    or slide.y + fall == last_row
    or scene.is_blocked(slide.x, slide.y + fall + 1)

  splits_vertical_run(slide.route, fall)

  moving.takes_vertical_steps(scene.body, scene.offset, scene.trip(slide), fall)
}

proof fn rises_through_room(scene: Scene, slide: Slide, rise: Int) {
  require scene.has_room_for(slide), scene.offset.y < 0
  require rise
    == min(room_above(scene.board.column(slide.x), slide.y), slide.route.trailing_zeros())
  claim scene.leads(slide, Slide { ..slide, y: slide.y - rise, route: slide.route >> rise })
  claim rise == slide.route.trailing_zeros()
    or rise == slide.y
    or scene.is_blocked(slide.x, slide.y - rise - 1)

  now = scene.trip(slide).now
  splits_vertical_run(slide.route, rise)
  prove every y in now.y - rise..now.y + 1 { not scene.body.is_blocked(now.x, y) }

  moving.takes_vertical_steps(scene.body, scene.offset, scene.trip(slide), rise)
}

proof fn loses_rest_of_run(scene: Scene, slide: Slide, steps: Int) {
  require slide.route >= no_steps, 0 < steps <= slide.route.trailing_zeros(), steps < 64
  require scene.is_blocked(slide.x, slide.y + signed(1, scene.offset.y))
  require scene.offset.y < 0
    or not scene.slips(slide.x, slide.y, -1) and not scene.slips(slide.x, slide.y, 1)
  claim scene.end(slide)
    == scene.end(Slide { ..slide, route: slide.route >> steps, lost_y: slide.lost_y | slide.route })

  stops_keep_highest_bit(slide.stops, slide.lost_y, slide.route)
  moving.loses_vertical_steps(scene.body, scene.offset, scene.trip(slide), steps)
}

proof fn slips_outward(scene: Scene, slide: Slide, outward: Sign) {
  spec route = slide.route

  require scene.has_room_for(slide), scene.offset.y >= 0, route & 1 == 0, slide.y < last_row
  require scene.is_blocked(slide.x, slide.y + 1), scene.slips(slide.x, slide.y, outward)

  claim scene.leads(slide, Slide {
    ..slide,
    x: slide.x + outward,
    y: slide.y + 1,
    route: route >> 1,
    stops: slide.stops | route,
  })

  now = scene.trip(slide).now
  prove not scene.body.is_blocked(now.x + outward, now.y)
    and not scene.body.is_blocked(now.x + outward, now.y + 1)
  stops_keep_highest_bit(slide.stops, slide.lost_y, route)
  moving.trip_goes_on(scene.body, scene.offset, scene.trip(slide))
}

// Says where a sideways step leads, for each way that it can turn out.
proof fn steps_sideways(scene: Scene, slide: Slide, stops: Route) {
  spec sign = signed(1, scene.offset.x)
  spec is_blocked = has_bit(scene.board.column(slide.x + sign), slide.y)
  spec after = Slide { ..slide, route: slide.route >> 1, stops }

  require scene.has_room_for(slide), slide.route > no_steps, slide.route & 1 == 1
  require stops == if is_blocked { slide.stops | slide.route } else { slide.stops }

  claim is_blocked == scene.is_blocked(slide.x + sign, slide.y)
  claim if not is_blocked {
    scene.leads(slide, Slide { ..after, x: slide.x + sign })
  } else if scene.foothold(slide.x, slide.y, sign) is some(top) {
    y = top - scene.board.corner.y
    not 0 <= y <= last_row or scene.leads(slide, Slide { ..after, x: slide.x + sign, y })
  } else {
    scene.leads(slide, Slide { ..after, lost_x: true })
  }

  stops_keep_highest_bit(slide.stops, slide.lost_y, slide.route)
  moving.trip_goes_on(scene.body, scene.offset, scene.trip(slide))
}
