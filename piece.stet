// Whether a sprite is all in one piece. If it isn't, a wall can pass between its pieces.

import ./geometry { Direction, Point }
import ./mask { Mask }

const dot = Mask.rectangle(1, 1)

// Pixels that only touch at their corners aren't joined, since a diagonal wall fits between them.
internal fn is_one_piece(sprite: Mask) -> Bool {
  first = first_pixel(sprite) else return true

  // Rub out that pixel, and all that are joined to it.
  var rest = copy sprite, pending = Deque<Point>()
  _ = rest.paint(dot, first, solid: false)
  pending.push_back(first)
  while pending.pop_front() is some(pixel) {
    for side in Direction.all {
      next = pixel.toward(side)
      if rest.paint(dot, next, solid: false) > 0 { pending.push_back(next) }
    }
  }

  first_pixel(rest) is none
}

fn first_pixel(mask: Mask) -> Point? {
  for y in 0..mask.height {
    for x in 0..mask.width {
      if mask.is_solid(x, y) { return Point { x, y } }
    }
  }

  none
}
