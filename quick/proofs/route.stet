// Lemmas about the words that hold routes.

part of route

proof fn signs_are_ignored(route: Route, offset: Offset, other: Offset, across: Int, along: Int) {
  require offset.x.abs() == other.x.abs(), offset.y.abs() == other.y.abs()
  decreases step_count(offset) - across - along
  claim is_route(route, offset, across, along) == is_route(route, other, across, along)

  if across + along < step_count(offset) {
    signs_are_ignored(route >> 1, offset, other, across + 1, along)
    signs_are_ignored(route >> 1, offset, other, across, along + 1)
  }
}

proof fn end_mark_follows_steps(route: Route, steps: Int) {
  spec ended = route | (no_steps <<% steps)

  require 0 <= steps < 64, route < 1 << steps

  claim ended & ((u64(1) <<% steps) - 1) == route and ended >> steps == no_steps
}
