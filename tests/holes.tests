// Checks that a push-out respects a wall with holes in it.

import pixelmask { Direction, Mask, Point, Terrain }
import random { Rng }

import ./fixtures { at, box, floor_and, ground, on_floor }

test "a body isn't pushed through a fence, or a wall with a crack in it" {
  gap = each(14..20)
  terrain = floor_and((x, y) => x == 9 and y >= 14 and y != gap or x >= 11)
  expect not terrain.overlaps(box, at(5, 14))
  expect terrain.push_out(box, on_floor, 7) is none
}

test "a wall with a pinhole stops a body as a whole wall does" {
  hole = each(14, -1)
  terrain = floor_and((x, y) => x == 9 and y != hole or x >= 11 and y >= 5)
  expect terrain.push_out(box, on_floor, each(10, 14)) is none
  expect terrain.push_out(box, on_floor, 15) == at(10, -1)
}

test "a gap that a body fits lets it through" {
  top = each(14, 12)
  terrain = floor_and((x, y) => x == 9 and not top <= y < top + 6 or x >= 11 and y >= 5)
  expect terrain.push_out(box, on_floor, 10) == at(7, top)
}

test "a body isn't pushed through a floor with a pinhole, or a crack in thick rock" {
  holed = ground((x, y) => y <= 13 or y == 19 or y == 20 and x != 51)
  expect holed.push_out(box, at(48, 14), 10) is none

  cracked = ground((x, y) => y >= 50 or 30 <= x <= 39 and y != 44 or x >= 41)
  expect cracked.push_out(box, at(40, 44), 19) is none
}

test "a body isn't pushed through a pinhole that it could reach back through" {
  slanted = ground((x, y) => x + y == 23 and x != 10 or x + y >= 27)
  expect not slanted.overlaps(box, at(7, 8))
  expect slanted.push_out(box, on_floor, 12) is none

  diamond = Mask.parse("..#..\n.###.\n#####\n.###.\n..#..")
  upright = ground((x, y) => x == 9 and y != 16 or x >= 12)
  expect not upright.overlaps(diamond, at(5, 14))
  expect upright.push_out(diamond, at(each(9, 10), 14), 12) is none
}

// The rest checks any wall with holes, without using the rules for a push.

const size = 64
const middle = size / 2
const reach = 20

// A box, a disc, a diamond, or a figure with a thin arm and thin legs.
fn any_one_piece_sprite(edit rng: Rng) -> Mask {
  half = 1 + rng.below(4)
  match rng.below(4) {
    0 => Mask.rectangle(1 + rng.below(6), 2 + rng.below(7))
    1 => Mask.disc(3 + rng.below(8))
    2 => Mask.of_pixels(
      2 * half + 1,
      2 * half + 1,
      (x, y) => (x - half).abs() + (y - half).abs() <= half,
    )
    else => Mask.parse("...#..\n..###.\n######\n..###.\n..#.#.")
  }
}

// A straight wall through the middle, at any angle, with holes of any size.
fn any_wall(edit rng: Rng) -> Mask {
  angle = F64(if rng.chance(0.6) { 45 * rng.below(8) } else { rng.below(360) }).to_radians()
  (cos, sin) = (angle.cos(), angle.sin())
  thickness = max(cos.abs(), sin.abs()) * F64(1 + rng.below(3))
  (hole, spacing) = (1 + rng.below([1, 3, 10][rng.below(3)]), 2 + rng.below(12))
  Mask.of_pixels(size, size, (column, row) => {
    (x, y) = (F64(column - middle), F64(row - middle))
    along = (y * cos - x * sin).round().to_int_clamped(-size, size)
    -thickness < x * cos + y * sin - 0.3 <= 0.0 and along.floor_mod(hole + spacing) >= hole
  })
}

// Returns the places near `from` that a body could get to a pixel at a time, by any route.
fn places_within_walk(wall: Mask, sprite: Mask, from: Point) -> Set<Point> {
  var places = Set.of([from]), pending: List<Point> = [from]
  while pending.pop() is some(place) {
    for side in Direction.all {
      next = place.toward(side)
      if (next.x - from.x).abs() + (next.y - from.y).abs() > reach { continue }
      if not wall.overlaps(sprite, next) and places.add(next) { pending.push(next) }
    }
  }

  places
}

test "a push-out takes a body nowhere that a wall would keep it from moving to" (seed: u32) {
  var rng = random.new(seed)
  (wall, sprite) = (any_wall(edit rng), any_one_piece_sprite(edit rng))
  for _ in 0..6 {
    from = Point { x: middle - 12 + rng.below(16), y: middle - 12 + rng.below(16) }
    if wall.overlaps(sprite, from) { continue }

    // Sand pours in around the body, and leaves some air beside the wall.
    var terrain = Terrain.new(wall)
    margin = Mask.rectangle(3, 3)
    sand = Mask.of_pixels(size, size, (x, y) => {
      is_near = (x - from.x).abs() + (y - from.y).abs() <= reach
      is_near and not wall.overlaps(margin, Point { x: x - 1, y: y - 1 })
    })

    _ = terrain.fill(sand, Point { x: 0, y: 0 })
    _ = terrain.carve(sprite, Point {
      x: from.x + rng.below(17) - 8,
      y: from.y + rng.below(17) - 8,
    })

    _ = terrain.fill(wall, Point { x: 0, y: 0 })
    to = terrain.push_out(sprite, from, reach) else continue
    expect places_within_walk(wall, sprite, from).has(to)
  }
}
