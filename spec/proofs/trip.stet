// A mover's move, retold with its steps in a Route. It's the link between `Mover.move` and the
// code in quick/moving.stet.

part of moving

// A move that's under way. `first` is how many bits the route had when a step was first blocked,
// or 0 if none has been.
pub spec data Trip { route: Route, now: Outcome, first: Int = 0 }

spec fn Mover.is_next_blocked(self, offset: Offset, trip: Trip) -> Bool {
  if trip.route & 1 == 1 {
    @is_blocked(trip.now.x + signed(1, offset.x), trip.now.y)
  } else {
    @is_blocked(trip.now.x, trip.now.y + signed(1, offset.y))
  }
}

pub spec fn Mover.next(self, offset: Offset, trip: Trip) -> Trip {
  Trip {
    route: trip.route >> 1,
    now: if trip.route & 1 == 1 {
      @step_sideways(trip.now, signed(1, offset.x))
    } else {
      @step_vertically(trip.now, signed(1, offset.y))
    },
    first: if @is_next_blocked(offset, trip) {
      max(trip.first, trip.route.bit_width())
    } else {
      trip.first
    },
  }
}

pub spec fn Mover.end(self, offset: Offset, trip: Trip) -> Trip {
  opaque

  decreases trip.route
  claim if trip.route <= no_steps { result == trip }

  if trip.route <= no_steps { trip } else { @end(offset, @next(offset, trip)) }
}

pub proof fn trip_goes_on(mover: Mover, offset: Offset, trip: Trip) {
  require trip.route > no_steps
  claim mover.end(offset, trip) == mover.end(offset, mover.next(offset, trip))
}

pub proof fn trip_is_move(mover: Mover, offset: Offset, across: Int, along: Int, trip: Trip) {
  require is_route(trip.route, offset, across, along)
  decreases trip.route
  claim mover.end(offset, trip).now == mover.finish(offset, across, along, trip.now)

  if trip.route > no_steps {
    bit = Int(trip.route & 1)
    trip_is_move(mover, offset, across + bit, along + 1 - bit, mover.next(offset, trip))
  }
}

proof fn vertical_step_is_next(route: Route, steps: Int) {
  require route >= no_steps, 0 < steps <= route.trailing_zeros()
  claim steps < 64 and route > no_steps and route & 1 == 0
  claim (route >> 1).trailing_zeros() >= steps - 1 and (route >> 1) >> (steps - 1) == route >> steps
}

proof fn step_shortens_route(route: Route) {
  require route > no_steps
  claim (route >> 1).bit_width() == route.bit_width() - 1 and route.bit_width() > 1
  claim (route >> 1).count_ones() == route.count_ones() - Int(route & 1)
}

pub proof fn takes_vertical_steps(mover: Mover, offset: Offset, trip: Trip, steps: Int) {
  spec (x, y) = (trip.now.x, trip.now.y)
  spec later = y + signed(steps, offset.y)

  require trip.route >= no_steps, 0 <= steps <= trip.route.trailing_zeros(), steps < 64
  require mover.is_shaft(x, min(y, later), max(y, later))
  decreases steps

  claim mover.end(offset, trip) == mover.end(offset, Trip {
    ..trip,
    route: trip.route >> steps,
    now: Outcome { ..trip.now, y: later },
  })

  if steps > 0 {
    next = Trip {
      ..trip,
      route: trip.route >> 1,
      now: Outcome { ..trip.now, y: y + signed(1, offset.y) },
    }

    vertical_step_is_next(trip.route, steps)
    prove mover.next(offset, trip) == next
    takes_vertical_steps(mover, offset, next, steps - 1)
  }
}

pub spec fn Trip.losing(self, steps: Int) -> Trip {
  require 0 <= steps < 64

  Trip {
    route: @route >> steps,
    now: Outcome { ..@now, blocked_y: true },
    first: max(@first, @route.bit_width()),
  }
}

pub proof fn loses_vertical_steps(mover: Mover, offset: Offset, trip: Trip, steps: Int) {
  spec side = if offset.y < 0 { Direction.up } else { Direction.down }

  require trip.route >= no_steps, 0 < steps <= trip.route.trailing_zeros(), steps < 64
  require mover.is_stuck(trip.now.x, trip.now.y, side)
  decreases steps

  claim mover.end(offset, trip) == mover.end(offset, trip.losing(steps))

  vertical_step_is_next(trip.route, steps)
  prove mover.next(offset, trip) == trip.losing(1)
  if steps > 1 {
    loses_vertical_steps(mover, offset, trip.losing(1), steps - 1)
  }
}

proof fn first_is_kept(mover: Mover, offset: Offset, trip: Trip) {
  require trip.first >= trip.route.bit_width()
  decreases trip.route
  claim mover.end(offset, trip).first == trip.first

  if trip.route > no_steps { first_is_kept(mover, offset, mover.next(offset, trip)) }
}

// Says that a track is first blocked after `taken` steps of a route from (across, along).
pub spec fn is_blocked_after(
  way: Track,
  across: Int,
  along: Int,
  route: Route,
  taken: Int,
) -> Bool {
  if not 0 <= taken < route.bit_width() { return false }
  rest = route >> taken
  sideways = route.count_ones() - rest.count_ones()
  is_first_block(way, across + sideways, along + taken - sideways, rest & 1 == 1)
}

spec fn is_first_block(way: Track, across: Int, along: Int, is_sideways: Bool) -> Bool {
  opaque
  passes(way.offset, across, along)
    and way.is_clear(0, across + along)
    and across + along < step_count(way.offset)
    and is_sideways == goes_sideways(way.offset, across, along)
    and if is_sideways {
      way.is_blocked(across + 1, along)
    } else {
      way.is_blocked(across, along + 1)
    }
}

pub proof fn first_is_first_block(mover: Mover, way: Track, across: Int, along: Int, trip: Trip) {
  spec offset = way.offset
  spec first = mover.end(offset, trip).first

  require identical(way.ground, mover.ground), identical(way.sprite, mover.sprite)
  require trip.now.x == way.x + signed(across, offset.x),
    trip.now.y == way.y + signed(along, offset.y)
  require is_route(trip.route, offset, across, along), trip.first == 0
  require passes(offset, across, along), way.is_clear(0, across + along)
  decreases trip.route

  claim if first == 0 {
    way.is_clear(0, step_count(offset))
  } else {
    is_blocked_after(way, across, along, trip.route, trip.route.bit_width() - first)
  }

  if trip.route == no_steps { return }
  next = mover.next(offset, trip)
  step_shortens_route(trip.route)
  trip_goes_on(mover, offset, trip)
  prove across + along < step_count(offset)
    and goes_sideways(offset, across, along) == (trip.route & 1 == 1)
  if mover.is_next_blocked(offset, trip) {
    first_is_kept(mover, offset, next)
    prove first == trip.route.bit_width()
      and is_first_block(way, across, along, trip.route & 1 == 1)
    return
  }

  (i, j) = (across + Int(trip.route & 1), along + 1 - Int(trip.route & 1))
  track.step_stays_on_line(offset, across, along)
  track.one_place_is_clear(way, i, j)
  track.clear_parts_join(way, 0, across + along, i + j, i + j)
  first_is_first_block(mover, way, i, j, next)
  taken = trip.route.bit_width() - first
  prove if first != 0 {
    0 < taken < 64 and (trip.route >> 1) >> (taken - 1) == trip.route >> taken
  }
}
