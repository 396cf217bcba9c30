// Checks that bubbles don't hinder a push-out, and that nothing larger counts as one.

import pixelmask { Direction, Mask, Point, Terrain }
import random { Rng }

import ./plain { Grid }
import ./scenes { any_diggings, any_game_sprite, any_landscape, any_lumpy_sprite }

// Digs out some pixels of a square of 2 by 2, if that leaves them sealed in.
fn blow_bubble(edit ground: Grid, edit rng: Rng, at: Point) {
  pocket = Grid.of_pixels(2, 2, (_, _) => rng.chance(0.6))
  for y in 0..2 {
    for x in 0..2 {
      is_sealed = Direction.all.all(side => ground.is_solid(at.x + x + side.x, at.y + y + side.y))
      if pocket.is_solid(x, y) and not is_sealed { return }
    }
  }

  _ = ground.paint(pocket, at, solid: false)
}

fn length(from: Point, to: Point) -> Int { (to.x - from.x).abs() + (to.y - from.y).abs() }

test "a body is pushed out of ground with bubbles in it at least as easily" (seed: u32) {
  var rng = random.new(seed)
  var ground = if rng.chance(0.5) { any_diggings(edit rng) } else { any_landscape(edit rng) }
  packed = Terrain.new(ground.mask())
  for _ in 0..ground.width * ground.height / [4, 40][rng.below(2)] {
    at = Point { x: rng.below(ground.width), y: rng.below(ground.height) }
    blow_bubble(edit ground, edit rng, at)
  }

  bubbly = Terrain.new(ground.mask())
  for _ in 0..20 {
    sprite =
      (if rng.chance(0.3) { any_game_sprite(edit rng) } else { any_lumpy_sprite(edit rng) }).mask()
    (from, reach) =
      (Point { x: rng.below(ground.width), y: rng.below(ground.height) }, rng.below(33))
    to = packed.push_out(sprite, from, reach) else continue
    expect bubbly.push_out(sprite, from, reach) is some(other)
      and length(from, other) <= length(from, to)
  }
}

test "a pocket is a bubble just when it fits in 2 by 2 pixels" {
  pattern = each(0..1 << 9)
  ground = Grid.of_pixels(40, 20, (x, y) => {
    is_pocket = 20 <= x < 23 and 5 <= y < 8 and (pattern >> (3 * (y - 5) + x - 20)) & 1 == 1
    y >= 3 and not is_pocket
  })

  // A wide bar can only get out by passing all of the pocket.
  is_all_bubbles =
    List.filled_by(9, i => i).all(i => ground.is_packed(Point { x: 20 + i % 3, y: 5 + i / 3 }))
  expect Terrain.new(ground.mask()).push_out(Mask.rectangle(9, 1), Point { x: 17, y: 9 }, 7)
    == if is_all_bubbles { Point { x: 17, y: 2 } } else { none }
}
