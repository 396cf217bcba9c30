// What it means to follow a straight line, one pixel at a time. Nothing here runs. The claims on
// `first_contact` and `move` are written in these terms.

part proofs/track

import ../geometry { Area, Direction, Offset, Point }
import ../mask { Mask }
import ../terrain { Contact }

pub spec fn step_count(offset: Offset) -> Int { offset.x.abs() + offset.y.abs() }

// Picture a ray from the center of the first pixel to the center of the last. Each step goes
// through the pixel edge that the ray meets next, and sideways at a corner. This says which that
// is, after `across` steps sideways and `along` steps up or down.
pub spec fn goes_sideways(offset: Offset, across: Int, along: Int) -> Bool {
  opaque
  (2 * across + 1) * offset.y.abs() <= (2 * along + 1) * offset.x.abs()
}

pub spec fn next_step(offset: Offset, across: Int, along: Int) -> Direction {
  if goes_sideways(offset, across, along) {
    if offset.x < 0 { :left } else { :right }
  } else {
    if offset.y < 0 { :up } else { :down }
  }
}

// Says whether a line's steps ever come to `across` sideways and `along` up or down.
pub spec fn passes(offset: Offset, across: Int, along: Int) -> Bool {
  opaque

  claim if result {
    0 <= across <= offset.x.abs() and 0 <= along <= offset.y.abs()
  }

  claim if across == 0 and along == 0 { result }

  0 <= across <= offset.x.abs()
    and 0 <= along <= offset.y.abs()
    and (across == 0 or goes_sideways(offset, across - 1, along))
    and (along == 0 or not goes_sideways(offset, across, along - 1))
}

// Gives a number of steps the sign of a distance.
pub spec fn signed(steps: Int, distance: Int) -> Int {
  if distance < 0 { -steps } else { steps }
}

// A body that's carried along a line from (x, y).
pub spec data Track { ground: Mask, sprite: Mask, x: Int, y: Int, offset: Offset }

pub spec fn Track.of(ground: Mask, sprite: Mask, from: Point, offset: Offset) -> Track {
  Track { ground, sprite, x: from.x, y: from.y, offset }
}

pub spec fn Track.is_blocked(self, across: Int, along: Int) -> Bool {
  @ground.blocks(@sprite, @x + signed(across, @offset.x), @y + signed(along, @offset.y))
}

// Says that the body is clear after any number of steps from `first` to `last`.
pub spec fn Track.is_clear(self, first: Int, last: Int) -> Bool {
  opaque

  claim if result and first <= 0 <= last { not @ground.blocks(@sprite, @x, @y) } by {
    prove passes(@offset, 0, 0)
  }

  every along in 0..@offset.y.abs() + 1 {
    every across in 0..@offset.x.abs() + 1 {
      if passes(@offset, across, along) and first <= across + along <= last {
        not @is_blocked(across, along)
      }
    }
  }
}

// A first contact is on the line, and the body is clear at every place up to there, but not after
// the next step. There's none if it's clear the whole way.
pub spec fn Track.has_first_contact(self, contact: Contact?) -> Bool {
  Contact { at, side } = contact else return @is_clear(0, step_count(@offset))
  (across, along) = (signed(at.x - @x, @offset.x), signed(at.y - @y, @offset.y))
  passes(@offset, across, along)
    and @is_clear(0, across + along)
    and across + along < step_count(@offset)
    and side == next_step(@offset, across, along)
    and @ground.blocks(@sprite, at.x + side.x, at.y + side.y)
}

// Returns where a body stops, which is the end of the line if it makes no contact.
pub spec fn Track.stop(self, contact: Contact?) -> (Int, Int) {
  if contact is some(it) { (it.at.x, it.at.y) } else { (@x + @offset.x, @y + @offset.y) }
}
