// Whether a sprite is all in one piece. If it isn't, a wall can pass between its pieces.

part proofs/piece

import ../geometry { Direction, Point }
import ../mask { Mask }

const dot = Mask.rectangle(1, 1)

// Says that a room's edge never runs between two neighboring pixels of a sprite at `at`.
pub spec fn is_uncut(sprite: Mask, at: Point, room: Mask) -> Bool {
  opaque
  every y in 0..sprite.height {
    every x in 0..sprite.width {
      is_inside = room.pixel(at.x + x, at.y + y)
      if sprite.pixel(x, y) {
        (not sprite.pixel(x + 1, y) or room.pixel(at.x + x + 1, at.y + y) == is_inside)
          and (not sprite.pixel(x, y + 1) or room.pixel(at.x + x, at.y + y + 1) == is_inside)
      }
    }
  }
}

// Says that two pixels of a sprite can't be on different sides of a room's edge, unless that cuts
// it.
pub spec fn are_joined(sprite: Mask, a: (Int, Int), b: (Int, Int)) -> Bool {
  opaque
  every room: Mask {
    every at: Point {
      if is_uncut(sprite, at, room) {
        room.pixel(at.x + a.0, at.y + a.1) == room.pixel(at.x + b.0, at.y + b.1)
      }
    }
  }
}

pub spec fn is_all_joined(sprite: Mask, to: (Int, Int)) -> Bool {
  opaque
  every y in 0..sprite.height {
    every x in 0..sprite.width {
      if sprite.pixel(x, y) { are_joined(sprite, to, (x, y)) }
    }
  }
}

// Pixels that only touch at their corners aren't joined, since a diagonal wall fits between them.
pub fn is_one_piece(sprite: Mask) -> Bool {
  claim if result and first_pixel(sprite) is some(pixel) {
    is_all_joined(sprite, (pixel.x, pixel.y))
  }

  // A push-out's claims call this, so they need it to return.
  claim never panics
  claim terminates

  first = first_pixel(sprite) else return true

  // Rub out that pixel, and all that are joined to it.
  var rest = copy sprite, pending = Deque<Point>()
  _ = rub_out(edit rest, first)
  pending.push_back(first)
  while pending.pop_front() is some(pixel) {
    invariant is_rest_of(rest, sprite, first)
    invariant every at in pending { is_reached(sprite, first, at) }
    decreases rest.pixel_count(sprite.width, sprite.height) + pending.size

    for side in Direction.all {
      invariant is_rest_of(rest, sprite, first)
      invariant every at in pending { is_reached(sprite, first, at) }

      next = pixel.toward(side)
      proof neighbor_is_reached(sprite, first, pixel, next)
      if rub_out(edit rest, next) { pending.push_back(next) }
    }
  }

  first_pixel(rest) is none
}

// Says whether the pixel was solid.
fn rub_out(edit mask: Mask, at: Point) -> Bool {
  claim mask.width == (old mask).width and mask.height == (old mask).height
  claim if result { (old mask).pixel(at.x, at.y) }
  claim mask.pixel_count(mask.width, mask.height) + Int(result)
    <= (old mask).pixel_count(mask.width, mask.height)
  claim every y in 0..mask.height {
    every x in 0..mask.width {
      mask.pixel(x, y) == (old mask).pixel(x, y) or x == at.x and y == at.y and not mask.pixel(x, y)
    }
  }

  mask.is_solid(at.x, at.y) and mask.paint(dot, at, solid: false) > 0
}

pub fn first_pixel(mask: Mask) -> Point? {
  claim if result is some(at) {
    mask.pixel(at.x, at.y)
  } else {
    mask.is_blank(0, 0, mask.width, mask.height)
  }

  for y in 0..mask.height {
    for x in 0..mask.width {
      if mask.is_solid(x, y) { return Point { x, y } }
    }
  }

  none
}
