// Plays small games in the package and in the plain version, and compares every answer.

import pixelmask { Buried, Direction, Gait, Offset, Terrain }
import random

import ./scenes { any_diggings, any_gait, any_game_sprite, any_landscape, any_place }

test "walkers move and touch the ground as in the plain version" (seed: u32) {
  var rng = random.new(seed)
  var plain = if rng.chance(0.5) { any_diggings(edit rng) } else { any_landscape(edit rng) }
  var terrain = Terrain.new(plain.mask())
  for _ in 0..3 {
    sprite = any_game_sprite(edit rng)
    mask = sprite.mask()
    gait = if rng.chance(0.5) { Gait { max_step: 4 } } else { any_gait(edit rng) }
    var at = any_place(edit rng, plain, sprite)
    if plain.overlaps(sprite, at) {
      expect terrain.move(mask, at, Offset { x: 1, y: 1 }) fails Buried {}
      expect terrain.surface(mask, at, :down) fails Buried {}
      expect terrain.carve(mask, at) == plain.paint(sprite, at, solid: false)
    }

    at = terrain.first_contact(mask, at, Offset { x: 0, y: 200 })?.at else at
    for _ in 0..8 {
      offset = if rng.chance(0.7) {
        Offset { x: rng.below(9) - 4, y: rng.below(13) }
      } else {
        Offset { x: rng.below(41) - 20, y: rng.below(41) - 20 }
      }

      moved = terrain.move(mask, at, offset, gait)
      expect moved == plain.move(sprite, at, offset, gait)
      at = moved.at
      for side in Direction.all {
        expect terrain.surface(mask, at, side) == plain.surface(sprite, at, side)
      }
    }
  }
}
