// Carries a body along a line. It leaps wherever the summary shows open space, and elsewhere it
// tests every step, so the time that it takes depends on the ground that it passes and not on its
// speed.

import ../geometry { Area, Direction, Offset, Point, can_start_at }
import ../mask { Mask }
import ../spec/track {
  Track, blank_box_is_clear, next_step, one_place_is_clear, passes, signed, step_count,
}
import ../terrain { Buried, Terrain }
import ./line { Line, max_leap }

// Near the ground, this many steps are tested before another leap is tried.
const careful_steps = 16

type Leap = Int where 0 < it <= max_leap
type CarefulSteps = Int where 0 <= it <= careful_steps

pub type Sweep {
  pub at: Point,
  pub line: Line,
  next_leap: Leap = max_leap,
  steps_to_test: CarefulSteps = 0,
}

// Returns the track that would have brought the body here if none of its steps had been blocked.
pub spec fn Sweep.track(self, ground: Mask, sprite: Mask) -> Track {
  (x, y) =
    (@at.x - signed(@line.across, @line.offset.x), @at.y - signed(@line.along, @line.offset.y))
  Track { ground, sprite, x, y, offset: @line.offset }
}

pub spec fn Sweep.steps_used(self) -> Int { @line.across + @line.along }

pub spec fn Sweep.stays_in_range(self) -> Bool { @at.is_within((1 << 32) - @line.steps_left) }

// The body has to be clear at `from`.
pub fn Sweep.new(from: Point, offset: Offset) -> Sweep {
  Sweep { at: from, line: Line.new(offset) }
}

// Is like `new`, for a body that may not be clear.
pub fn Sweep.start(terrain: Terrain, sprite: Mask, from: Point, offset: Offset) -> Sweep {
  spec track = Track.of(terrain.ground, sprite, from, offset)

  require can_start_at(from)
  claim fails == terrain.ground.blocks(sprite, from.x, from.y)
  claim if succeeds {
    identical(result.track(terrain.ground, sprite), track)
      and track.is_clear(0, result.steps_used())
      and not terrain.ground.blocks(sprite, result.at.x, result.at.y)
  }

  // A leap's area includes its start, so most bodies in open space need no exact test at all.
  var sweep = Sweep.new(from, offset)
  is_clear = sweep.line.steps_left > 0 and sweep.try_leap(terrain, sprite)
  if not is_clear and terrain.overlaps(sprite, from) { fail Buried {} }
  sweep
}

// Goes on until a step is blocked, and returns that step's direction, or none at the end of the
// line. The blocked step is used up, though the body stays where it was.
pub fn Sweep.until_blocked(edit self, terrain: Terrain, sprite: Mask) -> Direction? {
  spec track = (old self).track(terrain.ground, sprite)
  spec first = (old self).steps_used()

  proved require not terrain.ground.blocks(sprite, @at.x, @at.y)
  claim not terrain.ground.blocks(sprite, @at.x, @at.y)
  proved require @stays_in_range()
  claim @stays_in_range()
  claim @has_stopped(track, first, result)

  proof one_place_is_clear(track, @line.across, @line.along)
  while @line.steps_left > 0 {
    invariant identical(@track(terrain.ground, sprite), track) and @stays_in_range()
    invariant first <= @steps_used() and track.is_clear(first, @steps_used())
    decreases (@line.steps_left, if @steps_to_test == 0 { @next_leap } else { 0 })

    if @steps_to_test == 0 {
      _ = @try_leap(terrain, sprite)
      continue
    }

    @steps_to_test -= 1
    direction = @line.step()
    next = @at.toward(direction)
    if terrain.overlaps(sprite, next) { return direction }
    @at = next
    proof one_place_is_clear(track, @line.across, @line.along)
  }

  none
}

// Says that the body was clear all along a track from step `first`, and is now either at the end of
// it, or just before a step toward `side` that's blocked.
pub spec fn Sweep.has_stopped(self, track: Track, first: Int, side: Direction?) -> Bool {
  (across, along) =
    (signed(@at.x - track.x, track.offset.x), signed(@at.y - track.y, track.offset.y))
  @line.offset == track.offset
    and passes(track.offset, across, along)
    and first <= across + along
    and track.is_clear(first, across + along)
    and if side is some(step) {
      step == next_step(track.offset, across, along)
        and track.ground.blocks(track.sprite, @at.x + step.x, @at.y + step.y)
        and @line.across == across + Int(step.is_sideways())
        and @line.along == along + Int(not step.is_sideways())
    } else {
      across + along == step_count(track.offset) and @line.steps_left == 0
    }
}

// Leaps if the box around the whole leap is empty. The next leap is twice as long if so, and half
// as long if not.
fn Sweep.try_leap(edit self, terrain: Terrain, sprite: Mask) -> Bool {
  spec track = (old self).track(terrain.ground, sprite)

  require @line.steps_left > 0
  proved require @stays_in_range()
  claim identical(@track(terrain.ground, sprite), track) and @stays_in_range()
  claim if result {
    track.is_clear((old self).steps_used(), @steps_used())
      and not terrain.ground.blocks(sprite, old @at.x, old @at.y)
      and not terrain.ground.blocks(sprite, @at.x, @at.y)
  } else {
    @at == old @at and identical(@line, old @line)
  }

  claim @line.steps_left <= old @line.steps_left
  claim @line.steps_left < old @line.steps_left or @next_leap < old @next_leap or @steps_to_test > 0

  steps = min(@next_leap, @line.steps_left)
  var rest = @line
  landing = rest.leap(@at, steps)

  // Reading the summary is worth about as much as one exact test would cost.
  max_reads = max((sprite.width / 32 + 1) * sprite.height, 16)
  box = swept_box(sprite, @at, landing)
  if terrain.is_surely_empty(box, max_reads) {
    proof blank_box_is_clear(track, box, @line.across, @line.along, rest.across, rest.along)
    (@at, @line, @next_leap) = (landing, rest, min(2 * steps, max_leap))
    return true
  }

  if steps > careful_steps { @next_leap = steps / 2 } else { @steps_to_test = careful_steps }
  false
}

// Returns the box around a sprite in two places, and so in every place on a line between them.
pub inline fn swept_box(sprite: Mask, from: Point, to: Point) -> Area {
  proved require from.is_in_range(), to.is_in_range()

  Area {
    left: min(from.x, to.x),
    top: min(from.y, to.y),
    right: max(from.x, to.x) + sprite.width,
    bottom: max(from.y, to.y) + sprite.height,
  }
}
