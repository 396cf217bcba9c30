// Checks what a walk promises, without using its rules for a step.

import pixelmask { Gait, Mask, Offset, Point, Terrain, WalkOptions, Walked }
import random { Rng }

import ./fixtures { box }
import ./scenes { any_diggings, any_gait, any_game_sprite, any_landscape, any_lumpy_sprite }

data Body { sprite: Mask, at: Point, gait: Gait }

fn any_terrain(edit rng: Rng) -> Terrain {
  Terrain.new(
    (if rng.chance(0.3) { any_diggings(edit rng) } else { any_landscape(edit rng) }).mask()
  )
}

// Most of these have landed, but some have missed the ground or slipped off its end.
fn any_dropped_body(edit rng: Rng, terrain: Terrain, odd_gait: Gait) -> Body {
  sprite =
    (if rng.chance(0.3) { any_game_sprite(edit rng) } else { any_lumpy_sprite(edit rng) }).mask()
  gait = if rng.chance(0.2) { odd_gait } else { any_gait(edit rng) }
  var from = Point { x: rng.below(terrain.ground.width), y: rng.below(terrain.ground.height) }
  if terrain.overlaps(sprite, from) { from.y = -sprite.height }
  Body { sprite, at: terrain.move(sprite, from, Offset { x: 0, y: 300 }, gait).at, gait }
}

fn any_length(edit rng: Rng) -> Int { rng.below([150, 500, 4000, 100 << 30][rng.below(4)]) }

test "a walk that doesn't end falling ends at rest, and can be walked back" (
  seed: u32,
  odd_gait: Gait,
  options: WalkOptions,
) {
  var rng = random.new(seed)
  terrain = any_terrain(edit rng)
  for _ in 0..40 {
    Body { sprite, at, gait } = any_dropped_body(edit rng, terrain, odd_gait)
    distance = any_length(edit rng) * (2 * rng.below(2) - 1)
    walked = terrain.walk(sprite, at, distance, gait, options)
    expect not terrain.overlaps(sprite, walked.at)

    is_at_rest = terrain.move(sprite, walked.at, Offset { x: 0, y: 1 }, gait).at == walked.at
    expect is_at_rest == (walked.ending is not :falling)
    if not is_at_rest { continue }
    expect terrain.walk(sprite, walked.at, walked.unspent - distance, gait, options)
      == Walked { at, unspent: 0, ending: :done }
  }
}

test "a walk can be split anywhere" (seed: u32, odd_gait: Gait, options: WalkOptions) {
  var rng = random.new(seed)
  terrain = any_terrain(edit rng)
  for _ in 0..40 {
    Body { sprite, at, gait } = any_dropped_body(edit rng, terrain, odd_gait)
    sign = 2 * rng.below(2) - 1
    (first, second) = (sign * any_length(edit rng), sign * any_length(edit rng))
    halfway = terrain.walk(sprite, at, first, gait, options)
    expect terrain.walk(sprite, halfway.at, halfway.unspent + second, gait, options)
      == terrain.walk(sprite, at, first + second, gait, options)
  }
}

test "a walker stands in every frame on its way down a slope that it could climb" {
  (grade, sprite) = (each(10, 58, 100), each(box, Mask.disc(16), Mask.disc(30)))
  terrain = Terrain.new(Mask.of_pixels(350, 400, (x, y) => y >= 40 + x * grade / 100))
  gait = Gait { max_step: 4 }
  var at = terrain.move(sprite, Point { x: 20, y: 0 }, Offset { x: 0, y: 99 }, gait).at
  for _ in 0..90 {
    at = terrain.walk(sprite, at, 300, gait).at
    expect terrain.surface(sprite, at, :down) is not none
  }

  expect at.x == 20 + 3 * 90
}

// The wall's pixels only touch at their corners, and it leans out over the floor.
test "no walk gets through a wall one pixel thick" (gait: Gait, options: WalkOptions) {
  terrain =
    Terrain.new(Mask.of_pixels(60, 40, (x, y) => y <= 20 and (x - 30).abs() == y or y == 20))
  (sprite, sign) = (Mask.rectangle(1, each(1, 3)), each(-1, 1))
  from = Point { x: 30, y: 20 - sprite.height }
  walked = terrain.walk(sprite, from, sign * (100 << 31), gait, options)
  expect walked.ending is :wall and walked.at == Point { ..from, x: 30 + sign * (from.y - 1) }
}
