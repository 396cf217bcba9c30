import pixelmask { Gait, Mask, Offset, Point, Terrain }
import random

import ./fixtures { dot }
import ./scenes { any_gait, any_landscape, any_lumpy_sprite, any_place }

const body = Mask.rectangle(3, 5)
const start = Point { x: 0, y: 95 }
const walk = Offset { x: 30, y: 0 }

// The ground is level for 10 pixels, and then has these heights.
fn rising_ground(height_at: fn(Int) -> Int) -> Terrain {
  Terrain.new(
    Mask.of_pixels(60, 101, (x, y) => y >= 100 - if x < 10 { 0 } else { height_at(x - 10) })
  )
}

test "a ledge is climbed exactly when it's low enough" {
  (height, max_step) = (each(1..7), each(0..7))
  moved = rising_ground(_ => height).move(body, start, walk, Gait { max_step })
  expect moved.at
    == if height <= max_step { Point { x: 30, y: 95 - height } } else { Point { x: 7, y: 95 } }
  expect moved.blocked_x == (height > max_step)
  expect moved.first_contact?.at == Point { x: 7, y: 95 }
}

test "no box, gait or speed gets up a ledge that's too high" (seed: u32, speed: u16) {
  var rng = random.new(seed)
  box = Mask.rectangle(1 + rng.below(10), 1 + rng.below(60))
  gait = Gait { max_step: rng.below(13), max_grade: 1 + rng.below([400, 1 << 31][rng.below(2)]) }
  height = gait.max_step + 1 + rng.below(3)
  offset = Offset { x: 10 + (Int(speed) >> rng.below(16)), y: rng.below(20) }
  moved = rising_ground(_ => height).move(box, Point { x: 0, y: 100 - box.height }, offset, gait)
  expect moved.at == Point { x: 10 - box.width, y: 100 - box.height }
}

test "a round body rolls up a ledge that's higher than its step" {
  height = each(1..12)
  terrain = Terrain.new(Mask.of_pixels(99, 51, (x, y) => y >= 50 - if x < 30 { 0 } else { height }))
  moved = terrain.move(Mask.disc(24), Point { x: 0, y: 26 }, walk, Gait { max_step: each(1, 4) })
  expect moved.blocked_x == (height > 7)
}

test "a jump from the foot of a ledge starts by climbing it" {
  moved = rising_ground(_ => 3)
    .move(body, Point { x: 7, y: 95 }, Offset { x: 5, y: -5 }, Gait { max_step: 4 })
  expect moved.at == Point { x: 12, y: 95 - 3 - 5 }
}

test "a slope is climbed exactly when it's gentle enough" {
  (grade, max_grade) = (each(25, 50, 75, 100, 150, 200, 300), each(25, 50, 100, 150, 300))
  slope = rising_ground(x => (x + 1) * grade / 100)
  moved = slope.move(body, start, walk, Gait { max_step: 4, max_grade })
  expect moved.blocked_x == (grade > max_grade)
  expect if grade <= max_grade {
    moved.at == Point { x: 30, y: 95 - 23 * grade / 100 }
  } else {
    moved.at.y >= 94
  }
}

// Every tenth ledge of this slope is 2 pixels high, and the rest are 1.
test "a body that may climb 50 degrees walks up a slope of 48" {
  moved = rising_ground(x => (x + 1) * 110 / 100)
    .move(body, start, walk, Gait { max_step: 4, max_grade: 119 })
  expect moved.at == Point { x: 30, y: 70 } and not moved.blocked_x
}

test "a body walks right up to a wall at the top of a slope" {
  moved =
    rising_ground(x => if x < 5 { x + 1 } else { 50 }).move(body, start, walk, Gait { max_step: 4 })
  expect moved.at == Point { x: 12, y: 90 }
}

test "a body in the air doesn't climb" {
  moved = rising_ground(_ => 2).move(body, Point { x: 0, y: 94 }, walk, Gait { max_step: 4 })
  expect moved.at == Point { x: 7, y: 94 }
}

test "a body doesn't step up through a thin ceiling" {
  picture = """
    ....
    ####
    ..#.
    ####
    """
  terrain = Terrain.new(Mask.parse(picture))
  moved = terrain.move(dot, Point { x: 0, y: 2 }, walk, Gait { max_step: 9 })
  expect moved.at == Point { x: 1, y: 2 }
}

test "a body climbs a tunnel that's only just tall enough, in either direction" {
  sign = each(-1, 1)
  terrain = Terrain.new(Mask.of_pixels(41, 30, (x, y) => not (20 <= y + (x - 20).abs() <= 21)))
  offset = Offset { x: 15 * sign, y: 0 }
  moved = terrain.move(dot, Point { x: 20, y: 21 }, offset, Gait { max_step: 4 })
  expect moved.at == Point { x: 20 + 15 * sign, y: 6 }
}

test "a falling body slips to the foot of a cliff, even if it's pushing into it" {
  cliff = rising_ground(x => (x + 1) * 3)
  offset = Offset { x: each(0, 10), y: 200 }
  moved = cliff.move(body, Point { x: 25, y: 0 }, offset, Gait { max_step: 4 })
  expect moved.at == Point { x: 7, y: 95 }
}

test "a body rests on a slope that it could climb" {
  grade = each(50, 100, 150, 300)
  slope = rising_ground(x => (x + 1) * grade / 100)
  gait = Gait { max_step: 4, max_grade: grade }
  moved = slope.move(body, Point { x: each(20, 21), y: 0 }, Offset { x: 0, y: 200 }, gait)
  expect moved.at == moved.first_contact?.at
}

test "a body rests on the very edge of a cliff" {
  moved = rising_ground(_ => 50).move(body, Point { x: 8, y: 0 }, Offset { x: 0, y: 200 })
  expect moved.at == Point { x: 8, y: 45 }
}

test "a body that has climbed doesn't slip back" (seed: u32) {
  var rng = random.new(seed)
  plain = any_landscape(edit rng)
  terrain = Terrain.new(plain.mask())
  sprite = any_lumpy_sprite(edit rng).mask()
  gait = any_gait(edit rng)
  for x in 0..plain.width {
    landed = terrain.move(sprite, Point { x, y: -20 }, Offset { x: 0, y: 200 }, gait).at
    stepped = terrain.move(sprite, landed, Offset { x: 2 * rng.below(2) - 1, y: 0 }, gait).at
    expect landed.y - stepped.y <= gait.max_step
    if stepped.y < landed.y {
      expect terrain.move(sprite, stepped, Offset { x: 0, y: 9 }, gait).at == stepped
    }
  }
}

// A move that climbed and slipped in a circle would run out of time here.
test "the fastest moves end, and end clear" (seed: u32, offset: Offset, gait: Gait) {
  var rng = random.new(seed)
  plain = any_landscape(edit rng)
  terrain = Terrain.new(plain.mask())
  for _ in 0..10 {
    sprite = any_lumpy_sprite(edit rng)
    from = any_place(edit rng, plain, sprite)
    if plain.overlaps(sprite, from) { continue }
    steep = Offset { x: rng.below(1 << 32) - (1 << 31), y: 1 << 31 }
    expect not plain.overlaps(sprite, terrain.move(sprite.mask(), from, offset, gait).at)
    expect not plain.overlaps(
      sprite,
      terrain.move(sprite.mask(), from, steep, any_gait(edit rng)).at,
    )
  }
}
