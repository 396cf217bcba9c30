// The same steps as a Line takes, for a move that's short enough to hold them all in one word.

import ./geometry { Offset }
import ./line { Line }

// Two such distances take 62 steps.
internal const max_route = 31

// There's a bit for each step, which is 1 if it's sideways. The next step is the lowest bit, and
// one more 1 marks the end.
internal type Route = u64

internal const no_steps: Route = 1

const routes: List<Route> = List.filled_by((max_route + 1) * (max_route + 1), i => {
  var line = Line.new(Offset { x: i / (max_route + 1), y: i % (max_route + 1) })
  var route = no_steps << line.steps_left
  for step in 0..line.steps_left { route |= u64(Int(line.step().is_sideways())) << step }
  route
})

internal inline fn fits_route(offset: Offset) -> Bool {
  offset.x.abs() <= max_route and offset.y.abs() <= max_route
}

internal inline fn route_of(offset: Offset) -> Route {
  require fits_route(offset)

  routes[offset.x.abs() * (max_route + 1) + offset.y.abs()]
}
