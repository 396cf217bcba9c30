// Checks that a push-out respects a wall with holes in it, without using its rules for a push.

import pixelmask { Direction, Mask, Point, Terrain }
import random { Rng }

const size = 64
const middle = size / 2
const reach = 20

// A box, a disc, a diamond, or a figure with a thin arm and thin legs.
fn any_one_piece_sprite(edit rng: Rng) -> Mask {
  half = 1 + rng.below(4)
  match rng.below(4) {
    0 => Mask.rectangle(1 + rng.below(6), 2 + rng.below(7))
    1 => Mask.disc(3 + rng.below(8))
    2 => Mask.of_pixels(
      2 * half + 1,
      2 * half + 1,
      (x, y) => (x - half).abs() + (y - half).abs() <= half,
    )
    else => Mask.parse("...#..\n..###.\n######\n..###.\n..#.#.")
  }
}

// A straight wall through the middle, at any angle, with holes of any size.
fn any_wall(edit rng: Rng) -> Mask {
  angle = F64(if rng.chance(0.6) { 45 * rng.below(8) } else { rng.below(360) }).to_radians()
  (cos, sin) = (angle.cos(), angle.sin())
  thickness = max(cos.abs(), sin.abs()) * F64(1 + rng.below(3))
  (hole, spacing) = (1 + rng.below([1, 3, 10][rng.below(3)]), 2 + rng.below(12))
  Mask.of_pixels(size, size, (column, row) => {
    (x, y) = (F64(column - middle), F64(row - middle))
    along = (y * cos - x * sin).round().to_int_clamped(-size, size)
    -thickness < x * cos + y * sin - 0.3 <= 0.0 and along.floor_mod(hole + spacing) >= hole
  })
}

// Returns the places near `from` that a body could get to a pixel at a time, by any route.
fn places_within_walk(wall: Mask, sprite: Mask, from: Point) -> Set<Point> {
  var places = Set.of([from]), pending: List<Point> = [from]
  while pending.pop() is some(place) {
    for side in Direction.all {
      next = place.toward(side)
      if (next.x - from.x).abs() + (next.y - from.y).abs() > reach { continue }
      if not wall.overlaps(sprite, next) and places.add(next) { pending.push(next) }
    }
  }

  places
}

test "a push-out takes a body nowhere that a wall would keep it from moving to" (seed: u32) {
  var rng = random.new(seed)
  (wall, sprite) = (any_wall(edit rng), any_one_piece_sprite(edit rng))
  for _ in 0..6 {
    from = Point { x: middle - 12 + rng.below(16), y: middle - 12 + rng.below(16) }
    if wall.overlaps(sprite, from) { continue }

    // Sand pours in around the body, and leaves some air beside the wall.
    var terrain = Terrain.new(wall)
    margin = Mask.rectangle(3, 3)
    sand = Mask.of_pixels(size, size, (x, y) => {
      is_near = (x - from.x).abs() + (y - from.y).abs() <= reach
      is_near and not wall.overlaps(margin, Point { x: x - 1, y: y - 1 })
    })

    _ = terrain.fill(sand, Point { x: 0, y: 0 })
    _ = terrain.carve(sprite, Point {
      x: from.x + rng.below(17) - 8,
      y: from.y + rng.below(17) - 8,
    })

    _ = terrain.fill(wall, Point { x: 0, y: 0 })
    to = terrain.push_out(sprite, from, reach) else continue
    expect places_within_walk(wall, sprite, from).has(to)
  }
}
