// A buried body's bed is its own pixels, and the ground inside its sprite's rectangle that's joined
// to the ground that it's in. If a plank lies across a disc, that has the plank's ends too.

import ./geometry { Point, can_start_at }
import ./mask { Mask }

const dot = Mask.rectangle(1, 1)

// Says that pixel (x, y) of its rectangle is in the bed of a sprite at (left, top).
pub spec fn is_in_bed(ground: Mask, sprite: Mask, left: Int, top: Int, x: Int, y: Int) -> Bool {
  opaque

  claim if result { is_in_rectangle(sprite, x, y) }

  is_in_rectangle(sprite, x, y) and every pixels: Mask {
    if holds_bed(pixels, ground, sprite, left, top) { pixels.pixel(x, y) }
  }
}

// Says that some pixels take in a sprite's, and leave out no ground that their own is joined to.
spec fn holds_bed(pixels: Mask, ground: Mask, sprite: Mask, left: Int, top: Int) -> Bool {
  opaque
  every y in 0..sprite.height {
    every x in 0..sprite.width {
      if pixels.pixel(x, y) {
        not ground.pixel(left + x, top + y)
          or has_neighbors(pixels, ground, sprite, left, top, x, y)
      } else {
        not sprite.pixel(x, y)
      }
    }
  }
}

// Pixels that only touch at their corners are joined, since a diagonal plank is made of those.
spec fn has_neighbors(
  pixels: Mask,
  ground: Mask,
  sprite: Mask,
  left: Int,
  top: Int,
  x: Int,
  y: Int,
) -> Bool {
  every j in y - 1..y + 2 {
    every i in x - 1..x + 2 {
      if is_in_rectangle(sprite, i, j) and ground.pixel(left + i, top + j) { pixels.pixel(i, j) }
    }
  }
}

fn is_in_rectangle(sprite: Mask, x: Int, y: Int) -> Bool {
  0 <= x < sprite.width and 0 <= y < sprite.height
}

internal fn bed_of(ground: Mask, sprite: Mask, at: Point) -> Mask {
  proved require can_start_at(at)
  claim every y: Int {
    every x: Int {
      result.pixel(x, y) == is_in_bed(ground, sprite, at.x, at.y, x, y)
    }
  }

  var bed = copy sprite, pending = List<Point>()
  for y in 0..sprite.height {
    for x in 0..sprite.width {
      if sprite.is_solid(x, y) and ground.is_solid(at.x + x, at.y + y) {
        pending.push(Point { x, y })
      }
    }
  }

  while pending.pop() is some(pixel) {
    for y in pixel.y - 1..pixel.y + 2 {
      for x in pixel.x - 1..pixel.x + 2 {
        if bed.is_solid(x, y) or not is_in_rectangle(sprite, x, y) { continue }
        if not ground.is_solid(at.x + x, at.y + y) { continue }
        _ = bed.paint(dot, Point { x, y }, solid: true)
        pending.push(Point { x, y })
      }
    }
  }

  bed
}
