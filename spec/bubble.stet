// What a bubble is: a sealed pocket of air that fits in 2 by 2 pixels. Nothing here runs.

import ../mask { Mask }

// Says that a pixel is ground, or is in a bubble.
pub spec fn is_packed(ground: Mask, x: Int, y: Int) -> Bool {
  opaque

  claim if ground.pixel(x, y) { result }

  ground.pixel(x, y) or is_sealed(ground, x, y)
}

pub spec fn is_sealed(ground: Mask, x: Int, y: Int) -> Bool {
  is_sealed_in(ground, x, y, 1, 1)
    or is_sealed_in(ground, x, y, -1, 1)
    or is_sealed_in(ground, x, y, 1, -1)
    or is_sealed_in(ground, x, y, -1, -1)
}

// Says that air at (x, y) can't leave the square that reaches from there to (x + dx, y + dy). It
// doesn't pass between pixels that touch at their corners.
pub spec fn is_sealed_in(ground: Mask, x: Int, y: Int, dx: Int, dy: Int) -> Bool {
  opaque

  claim if result { is_corner(ground, x, y, -dx, -dy) }

  (is_beside, is_beyond) = (ground.pixel(x + dx, y), ground.pixel(x, y + dy))
  is_corner(ground, x, y, -dx, -dy)
    and (is_beside or is_corner(ground, x + dx, y, dx, -dy))
    and (is_beyond or is_corner(ground, x, y + dy, -dx, dy))
    and (is_beside and is_beyond
      or ground.pixel(x + dx, y + dy)
      or is_corner(ground, x + dx, y + dy, dx, dy))
}

pub spec fn is_corner(ground: Mask, x: Int, y: Int, dx: Int, dy: Int) -> Bool {
  ground.pixel(x + dx, y) and ground.pixel(x, y + dy)
}
