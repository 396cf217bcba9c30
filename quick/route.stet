// The same steps as a Line takes, for a move that's short enough to hold them all in one word.

part proofs/route

import ../general/line { Line }
import ../geometry { Offset }
import ../spec/track { goes_sideways, step_count }

// Two such distances take 62 steps.
pub const max_route = 31

// There's a bit for each step, which is 1 if it's sideways. The next step is the lowest bit, and
// one more 1 marks the end.
pub type Route = u64

pub const no_steps: Route = 1

// Says that a route has the steps that are left of a line, after `across` sideways and `along` not.
pub spec fn is_route(route: Route, offset: Offset, across: Int, along: Int) -> Bool {
  decreases step_count(offset) - across - along
  claim if result { route >= no_steps }

  if across + along >= step_count(offset) { return route == no_steps }
  if goes_sideways(offset, across, along) {
    route & 1 == 1 and is_route(route >> 1, offset, across + 1, along)
  } else {
    route & 1 == 0 and is_route(route >> 1, offset, across, along + 1)
  }
}

const route_count = (max_route + 1) * (max_route + 1)
type RouteIndex = Int where 0 <= it < route_count

fn offset_at(index: RouteIndex) -> Offset {
  Offset { x: index / (max_route + 1), y: index % (max_route + 1) }
}

type Table { routes: List<Route> } where routes.size == route_count
  claim every i in 0..route_count { is_route(@routes[i], offset_at(i), 0, 0) }

const table = Table.new()

fn Table.new() -> Table {
  Table { routes: List.filled_by(route_count, i => work_out(offset_at(i))) }
}

fn work_out(offset: Offset) -> Route {
  require fits_route(offset)
  claim is_route(result, offset, 0, 0)

  var line = Line.new(offset), route: Route = 0
  steps = offset.x.abs() + offset.y.abs()
  for step in 0..steps {
    invariant line.offset == offset and line.across + line.along == step and route < 1 << step

    // Any word that starts with these steps is the route, if it goes on with those that are left.
    invariant every whole: Route {
      if whole & ((u64(1) <<% step) - 1) == route
          and is_route(whole >> step, offset, line.across, line.along) {
        is_route(whole, offset, 0, 0)
      }
    }

    bit = u64(Int(line.step().is_sideways()))
    prove every whole: Route {
      if whole & ((u64(1) <<% (step + 1)) - 1) == route | (bit <<% step) {
        whole & ((u64(1) <<% step) - 1) == route
          and (whole >> step) & 1 == bit
          and (whole >> step) >> 1 == whole >> (step + 1)
      }
    }

    route |= bit << step
  }

  ended = route | (no_steps << steps)
  proof end_mark_follows_steps(route, steps)
  ended
}

pub inline fn fits_route(offset: Offset) -> Bool {
  offset.x.abs() <= max_route and offset.y.abs() <= max_route
}

pub inline fn route_of(offset: Offset) -> Route {
  require fits_route(offset)
  claim is_route(result, offset, 0, 0)

  index = offset.x.abs() * (max_route + 1) + offset.y.abs()
  proof signs_are_ignored(table.routes[index], offset, offset_at(index), 0, 0)
  table.routes[index]
}
