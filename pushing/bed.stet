// A buried body's bed is its own pixels, and the ground inside its sprite's rectangle that's joined
// to the ground that it's in. If a plank lies across a disc, that has the plank's ends too. Bubbles
// count as ground.

part proofs/bed

import ../geometry { Point, can_start_at }
import ../mask { Mask }
import ../spec/bubble { is_packed }
import ../spec/burial { Burial }
import ./bubble_search { is_packed_at }
import ./flood { Flood }

pub fn bed_of(ground: Mask, sprite: Mask, at: Point) -> Mask {
  spec body = Burial { ground, sprite, x: at.x, y: at.y, uses_bed: true }

  proved require can_start_at(at)
  claim body.has_cover(result)

  var flood = Flood { filled: copy sprite, pending: buried_pixels(ground, sprite, at) }
  while flood.pending.pop() is some(pixel) {
    // The flood has nothing outside the bed, and has spread from every pixel that isn't pending.
    invariant is_within_bed(flood, body) and has_spread(flood, body, none)
    decreases flood.work_left()

    for y in pixel.y - 1..pixel.y + 2 {
      for x in pixel.x - 1..pixel.x + 2 {
        invariant is_within_bed(flood, body) and has_spread(flood, body, pixel)
        invariant every j in pixel.y - 1..y + 1 {
          every i in pixel.x - 1..if j < y { pixel.x + 2 } else { x } {
            body.takes_in(flood.filled, i, j)
          }
        }

        is_inside = 0 <= x < sprite.width and 0 <= y < sprite.height
        if is_inside
            and not flood.filled.is_solid(x, y)
            and is_packed_at(ground, at.x + x, at.y + y) {
          proof neighbor_is_in_bed(body, pixel, x, y)
          flood.add(Point { x, y })
        }
      }
    }
  }

  proof flood_is_bed(flood, body)
  flood.filled
}

fn buried_pixels(ground: Mask, sprite: Mask, at: Point) -> List<Point> {
  proved require can_start_at(at)
  claim every pixel in result {
    sprite.pixel(pixel.x, pixel.y) and is_packed(ground, at.x + pixel.x, at.y + pixel.y)
  }

  claim every y in 0..sprite.height {
    every x in 0..sprite.width {
      if sprite.pixel(x, y) and is_packed(ground, at.x + x, at.y + y) { result.has(Point { x, y }) }
    }
  }

  var pixels = List<Point>()
  for y in 0..sprite.height {
    for x in 0..sprite.width {
      if sprite.is_solid(x, y) and is_packed_at(ground, at.x + x, at.y + y) {
        pixels.push(Point { x, y })
      }
    }
  }

  pixels
}
