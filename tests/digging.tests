import pixelmask { Mask, Point, Terrain }
import random

import ./scenes { any_noise, any_place }

test "carving counts only the pixels that were solid" {
  var terrain = Terrain.new(Mask.parse("....\n####\n####"))
  expect terrain.carve(Mask.rectangle(2, 2), Point { x: 1, y: 0 }) == 2
  expect terrain.carve(Mask.rectangle(2, 2), Point { x: 1, y: 0 }) == 0
  expect terrain.ground.picture() == "....\n#..#\n####"
}

test "filling counts only the pixels that were empty, and stops at the edges" {
  var terrain = Terrain.new(Mask.parse("...\n..#"))
  expect terrain.fill(Mask.rectangle(9, 9), Point { x: 1, y: -3 }) == 3
  expect terrain.ground == Mask.parse(".##\n.##")
}

test "a brush that's as far away as can be touches nothing" {
  var terrain = Terrain.new(Mask.disc(8))
  far = each(Int.min_value(), Int.max_value())
  at = each(Point { x: far, y: 0 }, Point { x: 0, y: far }, Point { x: far, y: far })
  brush = Mask.rectangle(8, 8)
  expect not terrain.overlaps(brush, at)
  expect terrain.carve(brush, at) == 0 and terrain.fill(brush, at) == 0
}

test "two discs overlap only where their solid pixels do" {
  disc = Mask.disc(4)
  for (x, y) in [(2, 2), (-2, -2), (3, 0)] { expect disc.overlaps(disc, Point { x, y }) }
  for (x, y) in [(3, 2), (3, 3), (4, 0)] { expect not disc.overlaps(disc, Point { x, y }) }
}

test "overlaps, carving and filling agree with the plain version" (seed: u32) {
  var rng = random.new(seed)
  var plain = any_noise(edit rng, 200, 40)
  var terrain = Terrain.new(plain.mask())
  for _ in 0..4 {
    brush = any_noise(edit rng, 140, 20)
    mask = brush.mask()
    for _ in 0..8 {
      at = any_place(edit rng, plain, brush)
      expect terrain.overlaps(mask, at) == plain.overlaps(brush, at)
    }

    at = any_place(edit rng, plain, brush)
    solid = rng.chance(0.5)
    changed = if solid { terrain.fill(mask, at) } else { terrain.carve(mask, at) }
    expect changed == plain.paint(brush, at, solid)
  }

  expect terrain.ground == plain.mask()
}

test "one shared pixel is found wherever it is in a sprite, however the words line up" {
  (width, height) = (each(1, 40, 64, 65, 130), 9)
  terrain = Terrain.new(Mask.of_pixels(192, 24, (x, y) => x == 128 and y == 8))
  whole = Mask.rectangle(width, height)
  for x in 127 - width..=129 {
    for y in [-1, 0, 3, 4, 8, 9] {
      at = Point { x, y }
      expect terrain.overlaps(whole, at) == (x <= 128 < x + width and y <= 8 < y + height)
      holed = Mask.of_pixels(width, height, (column, row) => x + column != 128 or y + row != 8)
      expect not terrain.overlaps(holed, at)
    }
  }
}
