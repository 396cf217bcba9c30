// Lemmas that tie a Line's error to the steps that it stands for.

part of line

spec fn error_at(width: Int, height: Int, across: Int, along: Int) -> Int {
  opaque
  (2 * across + 1) * height - (2 * along + 1) * width
}

proof fn error_tells(offset: Offset, width: Int, height: Int, across: Int, along: Int) {
  spec error = error_at(width, height, across, along)

  require width == offset.x.abs(), height == offset.y.abs()

  claim goes_sideways(offset, across, along) == (error <= 0)
  claim error_at(width, height, across + 1, along) == error + 2 * height
  claim error_at(width, height, across, along + 1) == error - 2 * width
  claim if width + height > 0 {
    passes(offset, across, along)
      == (0 <= across <= width and 0 <= along <= height and -2 * width < error <= 2 * height)
  }
}

// Returns how many of the next steps are sideways.
spec fn sideways_among(offset: Offset, across: Int, along: Int, steps: Int) -> Int {
  require passes(offset, across, along), 0 <= steps <= track.step_count(offset) - across - along
  decreases steps
  claim 0 <= result <= steps and passes(offset, across + result, along + steps - result)

  if steps == 0 { return 0 }
  track.step_stays_on_line(offset, across, along)
  if goes_sideways(offset, across, along) {
    1 + sideways_among(offset, across + 1, along, steps - 1)
  } else {
    sideways_among(offset, across, along + 1, steps - 1)
  }
}

proof fn leap_stays_on_line(
  offset: Offset,
  width: Int,
  height: Int,
  across: Int,
  along: Int,
  steps: Int,
  share: Int,
) {
  spec error = error_at(width, height, across, along)
  spec after = error_at(width, height, across + share, along + steps - share)

  require width == offset.x.abs(), height == offset.y.abs()
  require passes(offset, across, along), 0 < steps <= width + height - across - along
  require share == (2 * height - error + 2 * width * steps) / (2 * (width + height))

  claim 0 <= share <= steps and passes(offset, across + share, along + steps - share)
  claim after == error + 2 * height * share - 2 * width * (steps - share)
  claim -2 * width < after <= 2 * height

  real = sideways_among(offset, across, along, steps)
  rest = 2 * height - error_at(width, height, across + real, along + steps - real)
  division_is_unique(2 * height - error + 2 * width * steps, 2 * (width + height), real, rest)
}

proof fn sideways_run_stays_on_line(
  offset: Offset,
  width: Int,
  height: Int,
  across: Int,
  along: Int,
  steps: Int,
) {
  spec error = error_at(width, height, across, along)

  require width == offset.x.abs(), height == offset.y.abs()
  require passes(offset, across, along), 0 <= steps <= width + height - across - along
  require error + 2 * height * (steps - 1) <= 0
  decreases steps

  claim passes(offset, across + steps, along)
  claim error_at(width, height, across + steps, along) == error + 2 * height * steps

  if steps > 0 {
    sideways_run_stays_on_line(offset, width, height, across, along, steps - 1)
  }
}

proof fn vertical_run_stays_on_line(
  offset: Offset,
  width: Int,
  height: Int,
  across: Int,
  along: Int,
  steps: Int,
) {
  spec error = error_at(width, height, across, along)

  require width == offset.x.abs(), height == offset.y.abs()
  require passes(offset, across, along), 0 <= steps <= width + height - across - along
  require error - 2 * width * (steps - 1) > 0
  decreases steps

  claim passes(offset, across, along + steps)
  claim error_at(width, height, across, along + steps) == error - 2 * width * steps

  if steps > 0 {
    vertical_run_stays_on_line(offset, width, height, across, along, steps - 1)
  }
}
