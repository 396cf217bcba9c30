import pixelmask { Buried, Contact, Gait, Mask, Moved, Offset, Point, Terrain }
import random

import ./fixtures { box, dot, fastest, ground }
import ./scenes { any_gait, any_landscape, any_lumpy_sprite, any_offset, any_place }

test "a body in open space goes the whole way" {
  terrain = Terrain.new(Mask.empty(10, 10))
  moved = terrain.move(dot, Point { x: 1, y: 2 }, Offset { x: -fastest, y: 7 })
  expect moved == Moved { at: Point { x: 1 - fastest, y: 9 } }
}

test "a body that hits a wall slides along it" {
  terrain = Terrain.new(Mask.of_pixels(10, 20, (x, _) => x == 5))
  expect terrain.move(Mask.rectangle(2, 2), Point { x: 0, y: 0 }, Offset { x: 10, y: 10 })
    == Moved {
      at: Point { x: 3, y: 10 },
      first_contact: Contact { at: Point { x: 3, y: 3 }, side: :right },
      blocked_x: true,
    }
}

test "a body slides into a corner and stays there, at any speed" {
  terrain = Terrain.new(Mask.of_pixels(50, 50, (x, y) => x == 49 or y == 49))
  offset = Offset { x: each(100, fastest - 1), y: each(100, fastest) }
  moved = terrain.move(dot, Point { x: 0, y: 0 }, offset)
  expect moved.at == Point { x: 48, y: 48 } and moved.blocked_x and moved.blocked_y
}

test "a body that slides off the end of a floor carries on" {
  terrain = Terrain.new(Mask.rectangle(5, 1))
  moved = terrain.move(dot, Point { x: 0, y: -1 }, Offset { x: fastest, y: fastest })
  expect moved.at == Point { x: fastest, y: fastest - 5 }
}

test "a body that moves straight up, or level, stops at a slanted ceiling" {
  (terrain, gait) = (ground((x, y) => x + y <= 40), Gait { max_step: 4 })
  risen = terrain.move(box, Point { x: 10, y: 50 }, Offset { x: 0, y: -30 }, gait)
  expect risen.at == Point { x: 10, y: 31 } and risen.blocked_y and not risen.blocked_x

  level = terrain.move(box, risen.at, Offset { x: -5, y: 0 }, gait)
  expect level.at == risen.at and level.blocked_x and not level.blocked_y
}

// The fence is a diamond whose pixels only touch at their corners, cut by four straight sides.
fn fence_distance(x: Int, y: Int) -> Int {
  (across, down) = ((x - 70).abs(), (y - 70).abs())
  max(across + down, max(across, down) + 12)
}

test "no move gets through a fence one pixel thick" (seed: u32, offsets: List<Offset>) {
  var rng = random.new(seed)
  terrain = Terrain.new(Mask.of_pixels(110, 110, (x, y) => fence_distance(x, y) == 40))
  sprite = Mask.disc(1 + rng.below(6))
  starts_inside = rng.chance(0.7)
  var at = if starts_inside { Point { x: 70, y: 70 } } else { Point { x: 20, y: 30 } }
  for offset in offsets + List.filled_by(10, _ => any_offset(edit rng)) {
    at = terrain.move(sprite, at, offset, any_gait(edit rng)).at
    expect not terrain.overlaps(sprite, at)
    middle = sprite.width / 2
    expect (fence_distance(at.x + middle, at.y + middle) < 40) == starts_inside
  }
}

test "moves agree with the plain version, while the ground changes" (seed: u32) {
  var rng = random.new(seed)
  var plain = any_landscape(edit rng)
  var terrain = Terrain.new(plain.mask())
  for _ in 0..8 {
    sprite = any_lumpy_sprite(edit rng)
    mask = sprite.mask()
    var at = any_place(edit rng, plain, sprite)
    if plain.overlaps(sprite, at) {
      expect terrain.move(mask, at, any_offset(edit rng)) fails Buried {}
      expect terrain.carve(mask, at) == plain.paint(sprite, at, solid: false)
    }

    for _ in 0..4 {
      offset = any_offset(edit rng)
      gait = any_gait(edit rng)
      moved = terrain.move(mask, at, offset, gait)
      expect moved == plain.move(sprite, at, offset, gait)
      at = moved.at
    }

    expect terrain.fill(mask, at) == plain.paint(sprite, at, solid: true)
  }
}

test "a body moves at full speed from the farthest place that it may start" {
  terrain = Terrain.new(Mask.disc(8))
  (far, speed) = (each(-(1 << 62), 1 << 62), each(-fastest, fastest))
  moved = terrain.move(dot, Point { x: far, y: far }, Offset { x: speed, y: speed })
  expect moved.at == Point { x: far + speed, y: far + speed }
}

test "a terrain with no rows or no columns blocks nothing" {
  terrain = Terrain.new(each(Mask.empty(1 << 31, 0), Mask.empty(0, 100)))
  (from, offset) = (Point { x: 40, y: -3 }, Offset { x: 2, y: 9 })
  expect terrain.move(dot, from, offset) == Moved { at: Point { x: 42, y: 6 } }
  expect terrain.first_contact(dot, from, offset) is none
  expect terrain.surface(dot, from, :down) is none and terrain.normal_at(from) is none
}

test "a short move and a short shot work from the farthest places too" {
  terrain = Terrain.new(Mask.disc(80))
  from = Point { x: each(-(1 << 62), 3, 1 << 62), y: each(-(1 << 62), 1 << 62) }
  speed = each(-4096, -31, 31, 4096)
  offset = Offset { x: speed, y: speed }
  expect terrain.move(dot, from, offset).at == Point { x: from.x + speed, y: from.y + speed }
  expect terrain.first_contact(dot, from, offset) is none
  expect terrain.surface(dot, from, :down) is none
}
