import pixelmask { Buried, Direction, Mask, Normal, Offset, Point, Surface, Terrain }
import random

import ./fixtures { box, dot, ground }
import ./scenes { any_landscape, any_lumpy_sprite, any_noise, any_offset, any_place }

test "a flat foot touches level ground at its middle, even beside a wall" {
  terrain = Terrain.new(Mask.of_pixels(100, 30, (x, y) => y >= 20 or x < 58))
  foot = Mask.rectangle(13, 13)
  at = Point { x: 58, y: 7 }
  expect terrain.surface(foot, at, :down)
    == Surface { pixel: Point { x: 64, y: 20 }, normal: Normal { x: 0.0, y: -1.0 } }
  expect terrain.surface(foot, at, :left)
    == Surface { pixel: Point { x: 57, y: 13 }, normal: Normal { x: 1.0, y: 0.0 } }
  expect terrain.surface(foot, at, :up) is none
  expect terrain.surface(foot, Point { x: 0, y: 0 }, :down) fails Buried {}
}

test "of two pixels that are as near the middle, the upper and then the left one is touched" {
  x = each(10, 63)
  level = Terrain.new(Mask.of_pixels(70, 4, (_, y) => y == 3))
  expect level.surface(Mask.rectangle(2, 1), Point { x, y: 2 }, :down)?.pixel == Point { x, y: 3 }

  stair = Terrain.new(Mask.of_pixels(70, 4, (column, y) => y == 3 or y == 2 and column > x))
  expect stair.surface(Mask.parse("##\n#."), Point { x, y: 1 }, :down)?.pixel
    == Point { x: x + 1, y: 2 }
}

expect Normal { x: 0.0, y: -1.0 }.slope_degrees() == 0.0
expect Normal { x: -1.0, y: 0.0 }.slope_degrees() == 90.0
expect Normal { x: 0.0, y: 1.0 }.slope_degrees() == 180.0

test "open air and deep rock face no way" {
  terrain = Terrain.new(Mask.rectangle(30, 30))
  expect terrain.normal_at(Point { x: each(Int.min_value(), -6, 15, 35, Int.max_value()), y: 15 })
    is none
  expect terrain.normal_at(Point { x: -5, y: 15 }) == Normal { x: -1.0, y: 0.0 }
}

test "a body that's as far away as can be touches nothing" {
  terrain = Terrain.new(Mask.rectangle(30, 30))
  far = each(Int.min_value(), Int.max_value())
  at = each(Point { x: far, y: 0 }, Point { x: 0, y: far })
  expect terrain.surface(each(dot, Mask.disc(40)), at, each(Direction.all)) is none
}

test "a floor faces up, though there's more rock in the ceiling" {
  terrain = Terrain.new(Mask.of_pixels(21, 12, (_, y) => y != 10))
  expect terrain.surface(dot, Point { x: 10, y: 10 }, :down)?.normal == Normal { x: 0.0, y: -1.0 }
}

test "what's behind a thin floor tilts the normal at a point, and not the one under a body" {
  terrain = ground((x, y) => y == 20 or y >= 22 and x >= 50)
  expect terrain.surface(box, Point { x: 48, y: 14 }, :down)
    == Surface { pixel: Point { x: 49, y: 20 }, normal: Normal { x: 0.0, y: -1.0 } }
  expect terrain.normal_at(Point { x: 49, y: 19 }) is some(normal)
    and normal.slope_degrees().round() == 19.0
}

test "the terrain's edge tilts a level floor's normal" {
  terrain = ground((_, y) => y >= 20)
  expect terrain.surface(box, Point { x: 93, y: 14 }, :down) is some(inner)
    and inner.normal.slope_degrees() == 0.0
  expect terrain.surface(box, Point { x: 99, y: 14 }, :down) is some(edge)
    and edge.pixel == Point { x: 99, y: 20 }
    and edge.normal.x > 0.0
    and edge.normal.slope_degrees().round() == 36.0
}

const deep = 999.0

// A straight surface through the middle of a square, which faces along `normal`. At a depth of 1,
// it has one pixel in each row or each column.
fn straight_surface(size: Int, normal: Normal, depth: F64) -> Terrain {
  thickness = depth * max(normal.x.abs(), normal.y.abs())
  Terrain.new(Mask.of_pixels(size, size, (column, row) => {
    -thickness < F64(column - size / 2) * normal.x + F64(row - size / 2) * normal.y - 0.3 <= 0.0
  }))
}

fn degrees_between(a: Normal, b: Normal) -> F64 {
  (a.x * b.y - a.y * b.x).abs().atan2(a.x * b.x + a.y * b.y).to_degrees()
}

// Shoots at a straight surface that faces each way in turn, and returns the worst error in degrees.
fn worst_error(sprite: Mask, depth: F64) -> F64 {
  var worst = 0.0
  for degrees in 0..360 {
    (x, y) = (F64(degrees).to_radians().cos(), F64(degrees).to_radians().sin())
    terrain = straight_surface(32, Normal { x, y }, depth)
    offset = Offset {
      x: (-20.0 * x).to_int_clamped(-20, 20),
      y: (-20.0 * y).to_int_clamped(-20, 20),
    }

    from = Point { x: 16 - sprite.width / 2 - offset.x, y: 16 - sprite.height / 2 - offset.y }
    through = Offset { x: 2 * offset.x, y: 2 * offset.y }
    contact = terrain.first_contact(sprite, from, through) else panic("the shot missed")
    normal = terrain.surface(sprite, contact.at, contact.side)?.normal else panic("no surface")
    worst = max(worst, degrees_between(normal, Normal { x, y }))
  }

  worst
}

test "the normal of a straight surface is close to the true one" {
  sprite = Mask.disc(each(1, 6))
  expect worst_error(sprite, deep) < 6.0
  expect worst_error(sprite, 1.0) < 12.0
}

test "the normal of a thin bridge is close to the true one, wherever a body rests on it" {
  terrain = ground((x, y) => 800 <= 20 * y - x < 830)
  truth = Normal { x: 1.0, y: -20.0 }
  at = terrain.move(box, Point { x: each(10..86), y: 0 }, Offset { x: 0, y: 99 }).at
  expect at.x != 21 or at.y == 36
  expect terrain.surface(box, at, :down) is some(found)
    and degrees_between(found.normal, truth) < 21.0
}

// The worst places are the lone steps of a surface that's almost level or almost diagonal.
test "the normal is fairly close wherever a straight surface is touched" (
  tenths: u16,
  hundredths: u16,
) {
  depth = each(1.0, 1.0 + F64(hundredths % 100) / 100.0, 2.0 + F64(hundredths % 600) / 100.0, deep)
  angle = (F64(tenths) / 10.0).to_radians()
  truth = Normal { x: angle.cos(), y: angle.sin() }
  terrain = straight_surface(80, truth, depth)
  for y in 7..73 {
    for x in 7..73 {
      height = F64(x - 40) * truth.x + F64(y - 40) * truth.y - 0.3
      if not 0.0 < height < 2.0 { continue }
      for side in Direction.all {
        found = terrain.surface(dot, Point { x, y }, side) else continue
        expect degrees_between(found.normal, truth) < if depth < deep { 21.0 } else { 10.0 }
      }
    }
  }
}

test "a contact's surface is ground that the body touches, and faces the body" (seed: u32) {
  var rng = random.new(seed)
  plain = any_landscape(edit rng)
  terrain = Terrain.new(plain.mask())
  for _ in 0..20 {
    sprite = any_lumpy_sprite(edit rng)
    from = any_place(edit rng, plain, sprite)
    if plain.overlaps(sprite, from) { continue }
    at = terrain.move(sprite.mask(), from, any_offset(edit rng)).at
    for side in Direction.all {
      next = at.toward(side)
      found = terrain.surface(sprite.mask(), at, side)
      expect (found is not none) == plain.overlaps(sprite, next)
      Surface { pixel, normal } = found else continue
      expect plain.is_solid(pixel.x, pixel.y)
        and sprite.is_solid(pixel.x - next.x, pixel.y - next.y)
      expect normal.x * F64(side.x) + normal.y * F64(side.y) < 0.0
      expect (normal.x * normal.x + normal.y * normal.y - 1.0).abs() < 1e-12
    }
  }
}

test "normals agree with the plain version" (seed: u32) {
  var rng = random.new(seed)
  plain = any_noise(edit rng, 140, 40)
  terrain = Terrain.new(plain.mask())
  for _ in 0..30 {
    at = Point { x: rng.below(plain.width + 14) - 7, y: rng.below(plain.height + 14) - 7 }
    expect terrain.normal_at(at) == plain.normal_at(at)
  }
}
