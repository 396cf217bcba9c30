// Cuts a move into steps of one pixel that keep as close as they can to a straight line.
//
// No step is diagonal, since a diagonal step could pass between two pixels of a slanted wall.

import ./geometry { Direction, Offset, Point }

// A longer leap could overflow.
internal const max_leap = 1 << 29

// The steps of a move that haven't been taken yet.
//
// Picture a ray from the center of the first pixel to the center of the last. Each step goes
// through the pixel edge that the ray meets next, and sideways at a corner. After i steps sideways
// and j up or down, those edges are (2i + 1) / 2width and (2j + 1) / 2height of the way along.
// `error` is the first minus the second, scaled to a whole number.
internal type Line {
  sideways: Direction,
  vertical: Direction,
  width: Int,
  height: Int,
  error: Int,
  internal readonly steps_left: Int,
}

internal fn Line.new(offset: Offset) -> Line {
  width = offset.x.abs()
  height = offset.y.abs()
  Line {
    sideways: if offset.x < 0 { :left } else { :right },
    vertical: if offset.y < 0 { :up } else { :down },
    width,
    height,
    error: height - width,
    steps_left: width + height,
  }
}

internal fn Line.step(edit self) -> Direction {
  require @steps_left > 0

  @steps_left -= 1
  is_sideways = @error <= 0
  @error += if is_sideways { 2 * @height } else { -2 * @width }
  if is_sideways { @sideways } else { @vertical }
}

// Takes many steps at once, and returns where they lead.
internal fn Line.leap(edit self, from: Point, steps: Int) -> Point {
  require 0 < steps <= min(@steps_left, max_leap)

  // A step keeps the error above -2width and at most 2height, and only one way of sharing the steps
  // between the two axes leaves it there.
  across = (2 * @height - @error + 2 * @width * steps) / (2 * (@width + @height))
  along = steps - across
  @error += 2 * @height * across - 2 * @width * along
  @steps_left -= steps
  Point { x: from.x + across * @sideways.x, y: from.y + along * @vertical.y }
}

// Uses up the steps in one direction that come next, as far as the first step in the other.
internal fn Line.drop_run(edit self, direction: Direction) {
  var steps = @steps_left
  if direction.is_sideways() {
    if @error > 0 { return }
    if @height > 0 { steps = min(steps, -@error / (2 * @height) + 1) }
    @error += 2 * @height * steps
  } else {
    if @error <= 0 { return }
    if @width > 0 { steps = min(steps, @error.ceil_div(2 * @width)) }
    @error -= 2 * @width * steps
  }

  @steps_left -= steps
}
