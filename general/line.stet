// Cuts a move into steps of one pixel that keep as close as they can to a straight line.
//
// No step is diagonal, since a diagonal step could pass between two pixels of a slanted wall.

part proofs/line

import ../geometry { Direction, Offset, Point }
import ../spec/track { goes_sideways, next_step, passes, signed }

// A longer leap could overflow.
pub const max_leap = 1 << 29

type Length = Int where 0 <= it <= 1 << 31
type StepCount = Int where 0 <= it <= 1 << 32
type Error = Int where -(1 << 32) <= it <= 1 << 32

// The steps of a move that haven't been taken yet, after `across` sideways and `along` up or down.
//
// `goes_sideways` compares two products to choose a step, and `error` is their difference.
pub type Line {
  sideways: Direction,
  vertical: Direction,
  width: Length,
  height: Length,
  error: Error,
  pub readonly steps_left: StepCount,
  pub readonly offset: ProofOnly<Offset>,
  pub readonly across: ProofOnly<Int> = proof_only(0),
  pub readonly along: ProofOnly<Int> = proof_only(0),
}
  claim @width == @offset.x.abs() and @sideways == if @offset.x < 0 { :left } else { :right }
  claim @height == @offset.y.abs() and @vertical == if @offset.y < 0 { :up } else { :down }
  claim passes(@offset, @across, @along) and @steps_left == @width + @height - @across - @along
  claim @error == error_at(@width, @height, @across, @along)

pub fn Line.new(offset: Offset) -> Line {
  claim result.offset == offset and result.across == 0 and result.along == 0

  width = offset.x.abs()
  height = offset.y.abs()
  Line {
    sideways: if offset.x < 0 { :left } else { :right },
    vertical: if offset.y < 0 { :up } else { :down },
    width,
    height,
    error: height - width,
    steps_left: width + height,
    offset: proof_only(offset),
  }
}

pub fn Line.step(edit self) -> Direction {
  require @steps_left > 0
  claim result == next_step(@offset, old @across, old @along)
  claim @across == old @across + Int(result.is_sideways())
  claim @along == old @along + Int(not result.is_sideways())

  proof {
    error_tells(@offset, @width, @height, @across, @along)
    track.step_stays_on_line(@offset, @across, @along)
  }

  @steps_left -= 1
  is_sideways = @error <= 0
  @error += if is_sideways { 2 * @height } else { -2 * @width }
  @across = proof_only(@across + Int(is_sideways))
  @along = proof_only(@along + Int(not is_sideways))
  if is_sideways { @sideways } else { @vertical }
}

// Takes many steps at once, and returns where they lead.
pub fn Line.leap(edit self, from: Point, steps: Int) -> Point {
  require 0 < steps <= min(@steps_left, max_leap)
  proved require from.is_in_range()
  claim @steps_left == old @steps_left - steps and @across >= old @across and @along >= old @along
  claim result.x == from.x + signed(@across - old @across, @offset.x)
  claim result.y == from.y + signed(@along - old @along, @offset.y)

  // A step keeps the error above -2width and at most 2height, and only one way of sharing the steps
  // between the two axes leaves it there.
  across = (2 * @height - @error + 2 * @width * steps) / (2 * (@width + @height))
  along = steps - across
  proof leap_stays_on_line(@offset, @width, @height, @across, @along, steps, across)
  @error += 2 * @height * across - 2 * @width * along
  @steps_left -= steps
  (@across, @along) = (proof_only(@across + across), proof_only(@along + along))
  Point { x: from.x + across * @sideways.x, y: from.y + along * @vertical.y }
}

// Uses up the steps in one direction that come next, as far as the first step in the other.
pub fn Line.drop_run(edit self, direction: Direction) {
  claim @across >= old @across and @along >= old @along
  claim if direction.is_sideways() { @along == old @along } else { @across == old @across }

  var steps = @steps_left
  if direction.is_sideways() {
    if @error > 0 { return }
    if @height > 0 { steps = min(steps, -@error / (2 * @height) + 1) }

    // The line passes through every place in the run, as it does in a vertical one below.
    proof sideways_run_stays_on_line(@offset, @width, @height, @across, @along, steps)
    @error += 2 * @height * steps
    @across = proof_only(@across + steps)
  } else {
    if @error <= 0 { return }
    if @width > 0 { steps = min(steps, @error.ceil_div(2 * @width)) }
    proof vertical_run_stays_on_line(@offset, @width, @height, @across, @along, steps)
    @error -= 2 * @width * steps
    @along = proof_only(@along + steps)
  }

  @steps_left -= steps
}
