// Checks that bubbles don't hinder a push-out, and that nothing larger counts as one.

import pixelmask { Direction, Mask, Point, Terrain }
import random { Rng }

import ./fixtures { at, box, ground, on_floor }
import ./plain { Grid }
import ./scenes { any_diggings, any_game_sprite, any_landscape, any_lumpy_sprite }

test "a bubble in the sand doesn't hold a body down" {
  (left, top, size) = each((11, 12, 1), (11, 16, 1), (11, 10, 2))
  terrain = ground((x, y) => y >= 8 and not (left <= x < left + size and top <= y < top + size))
  expect terrain.push_out(box, on_floor, 12) == at(10, 2)
  expect terrain.push_out(box, on_floor, 11) is none
}

test "a long gap is no bubble" {
  expect ground((_, y) => y == 6 or y >= 8).push_out(box, at(48, 14), 32) is none
}

// Digs out some pixels of a square of 2 by 2, if that leaves them sealed in.
fn blow_bubble(edit grid: Grid, edit rng: Rng, corner: Point) {
  pocket = Grid.of_pixels(2, 2, (_, _) => rng.chance(0.6))
  for y in 0..2 {
    for x in 0..2 {
      is_sealed =
        Direction.all.all(side => grid.is_solid(corner.x + x + side.x, corner.y + y + side.y))
      if pocket.is_solid(x, y) and not is_sealed { return }
    }
  }

  _ = grid.paint(pocket, corner, solid: false)
}

fn length(from: Point, to: Point) -> Int { (to.x - from.x).abs() + (to.y - from.y).abs() }

test "a body is pushed out of ground with bubbles in it at least as easily" (seed: u32) {
  var rng = random.new(seed)
  var grid = if rng.chance(0.5) { any_diggings(edit rng) } else { any_landscape(edit rng) }
  packed = Terrain.new(grid.mask())
  for _ in 0..grid.width * grid.height / [4, 40][rng.below(2)] {
    corner = Point { x: rng.below(grid.width), y: rng.below(grid.height) }
    blow_bubble(edit grid, edit rng, corner)
  }

  bubbly = Terrain.new(grid.mask())
  for _ in 0..20 {
    sprite =
      (if rng.chance(0.3) { any_game_sprite(edit rng) } else { any_lumpy_sprite(edit rng) }).mask()
    (from, reach) = (Point { x: rng.below(grid.width), y: rng.below(grid.height) }, rng.below(33))
    to = packed.push_out(sprite, from, reach) else continue
    expect bubbly.push_out(sprite, from, reach) is some(other)
      and length(from, other) <= length(from, to)
  }
}

test "a pocket is a bubble just when it fits in 2 by 2 pixels" {
  pattern = each(0..1 << 9)
  grid = Grid.of_pixels(40, 20, (x, y) => {
    is_pocket = 20 <= x < 23 and 5 <= y < 8 and (pattern >> (3 * (y - 5) + x - 20)) & 1 == 1
    y >= 3 and not is_pocket
  })

  // A wide bar can only get out by passing all of the pocket.
  is_all_bubbles =
    List.filled_by(9, i => i).all(i => grid.is_packed(Point { x: 20 + i % 3, y: 5 + i / 3 }))
  expect Terrain.new(grid.mask()).push_out(Mask.rectangle(9, 1), Point { x: 17, y: 9 }, 7)
    == if is_all_bubbles { Point { x: 17, y: 2 } } else { none }
}
