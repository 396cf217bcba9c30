// Whether a sprite is all in one piece. If it isn't, a wall can pass between its pieces.

part proofs/piece

import ../geometry { Direction, Point }
import ../mask { Mask }
import ./flood { Flood }

// Says that a room's edge never runs between two neighboring pixels of a sprite at `at`.
pub spec fn is_uncut(sprite: Mask, at: Point, room: Mask) -> Bool {
  opaque
  every y in 0..sprite.height {
    every x in 0..sprite.width {
      is_inside = room.pixel(at.x + x, at.y + y)
      if sprite.pixel(x, y) {
        (not sprite.pixel(x + 1, y) or room.pixel(at.x + x + 1, at.y + y) == is_inside)
          and (not sprite.pixel(x, y + 1) or room.pixel(at.x + x, at.y + y + 1) == is_inside)
      }
    }
  }
}

// Says that two pixels of a sprite can't be on different sides of a room's edge, unless that cuts
// it.
pub spec fn are_joined(sprite: Mask, a: (Int, Int), b: (Int, Int)) -> Bool {
  opaque
  every room: Mask {
    every at: Point {
      if is_uncut(sprite, at, room) {
        room.pixel(at.x + a.0, at.y + a.1) == room.pixel(at.x + b.0, at.y + b.1)
      }
    }
  }
}

pub spec fn is_all_joined(sprite: Mask, to: (Int, Int)) -> Bool {
  opaque
  every y in 0..sprite.height {
    every x in 0..sprite.width {
      if sprite.pixel(x, y) { are_joined(sprite, to, (x, y)) }
    }
  }
}

// Pixels that only touch at their corners aren't joined, since a diagonal wall fits between them.
pub fn is_one_piece(sprite: Mask) -> Bool {
  claim if result and first_pixel(sprite) is some(pixel) {
    is_all_joined(sprite, (pixel.x, pixel.y))
  }

  // A push-out's claims call this, so they need it to return.
  claim never panics
  claim terminates

  first = first_pixel(sprite) else return true

  var flood = Flood { filled: Mask.empty(sprite.width, sprite.height) }
  flood.add(first)
  while flood.pending.pop() is some(pixel) {
    invariant is_within_piece(flood, sprite, first)
    decreases flood.work_left()

    for side in Direction.all {
      invariant is_within_piece(flood, sprite, first)

      next = pixel.toward(side)
      proof neighbor_is_reached(sprite, first, pixel, next)
      if not flood.filled.is_solid(next.x, next.y) and sprite.is_solid(next.x, next.y) {
        flood.add(next)
      }
    }
  }

  flood.filled == sprite
}

pub fn first_pixel(mask: Mask) -> Point? {
  claim if result is some(at) {
    mask.pixel(at.x, at.y)
  } else {
    mask.is_blank(0, 0, mask.width, mask.height)
  }

  for y in 0..mask.height {
    for x in 0..mask.width {
      if mask.is_solid(x, y) { return Point { x, y } }
    }
  }

  none
}
