// Carries a body along a line. It leaps wherever the summary shows open space, and elsewhere it
// tests every step, so the time that it takes depends on the ground that it passes and not on its
// speed.

import ./geometry { Area, Direction, Offset, Point }
import ./line { Line, max_leap }
import ./mask { Mask }
import ./terrain { Buried, Terrain }

// Near the ground, this many steps are tested before another leap is tried.
const careful_steps = 16

// A body can't start any farther from the origin, or its move could overflow.
const max_coordinate = 1 << 62

internal inline fn can_start_at(from: Point) -> Bool {
  -max_coordinate <= from.x <= max_coordinate and -max_coordinate <= from.y <= max_coordinate
}

internal type Sweep {
  internal at: Point,
  internal line: Line,
  next_leap: Int = max_leap,
  steps_to_test: Int = 0,
}

// The body has to be clear at `from`.
internal fn Sweep.new(from: Point, offset: Offset) -> Sweep {
  Sweep { at: from, line: Line.new(offset) }
}

// Is like `new`, for a body that may not be clear.
internal fn Sweep.start(terrain: Terrain, sprite: Mask, from: Point, offset: Offset) -> Sweep {
  require can_start_at(from)

  // A leap's area includes its start, so most bodies in open space need no exact test at all.
  var sweep = Sweep.new(from, offset)
  is_clear = sweep.line.steps_left > 0 and sweep.try_leap(terrain, sprite)
  if not is_clear and terrain.overlaps(sprite, from) { fail Buried {} }
  sweep
}

// Goes on until a step is blocked, and returns that step's direction, or none at the end of the
// line. The blocked step is used up, though the body stays where it was.
internal fn Sweep.until_blocked(edit self, terrain: Terrain, sprite: Mask) -> Direction? {
  while @line.steps_left > 0 {
    if @steps_to_test == 0 {
      _ = @try_leap(terrain, sprite)
      continue
    }

    @steps_to_test -= 1
    direction = @line.step()
    next = @at.toward(direction)
    if terrain.overlaps(sprite, next) { return direction }
    @at = next
  }

  none
}

// Leaps if the box around the whole leap is empty. The next leap is twice as long if so, and half
// as long if not.
fn Sweep.try_leap(edit self, terrain: Terrain, sprite: Mask) -> Bool {
  steps = min(@next_leap, @line.steps_left)
  var rest = @line
  landing = rest.leap(@at, steps)

  // Reading the summary is worth about as much as one exact test would cost.
  max_reads = max((sprite.width / 32 + 1) * sprite.height, 16)
  if terrain.is_surely_empty(swept_box(sprite, @at, landing), max_reads) {
    (@at, @line, @next_leap) = (landing, rest, min(2 * steps, max_leap))
    return true
  }

  if steps > careful_steps { @next_leap = steps / 2 } else { @steps_to_test = careful_steps }
  false
}

// Returns the box around a sprite in two places, and so in every place on a line between them.
internal inline fn swept_box(sprite: Mask, from: Point, to: Point) -> Area {
  Area {
    left: min(from.x, to.x),
    top: min(from.y, to.y),
    right: max(from.x, to.x) + sprite.width,
    bottom: max(from.y, to.y) + sprite.height,
  }
}
