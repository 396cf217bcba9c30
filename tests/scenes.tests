// Makes random terrain and sprites for the tests.

import pixelmask { Gait, Offset, Point }
import random { Rng }

import ./plain { Grid }

// Half of the sizes are on or beside the edge of a word or of a tile.
pub fn any_size(edit rng: Rng, most: Size) -> Size {
  edges = [0, 1, 7, 8, 9, 63, 64, 65, 127, 128, 129].filter(size => size <= most)
  if rng.chance(0.5) { edges[rng.below(edges.size)] } else { rng.below(most + 1) }
}

// The noise runs from almost empty to almost solid, so an overlap often hangs on one pixel.
pub fn any_noise(edit rng: Rng, most_width: Size, most_height: Size) -> Grid {
  width = any_size(edit rng, most_width)
  height = any_size(edit rng, most_height)
  density = [0.002, 0.02, 0.3, 0.95][rng.below(4)]
  Grid.of_pixels(width, height, (_, _) => rng.chance(density))
}

// The sprite may be inside the ground, across any of its edges, or just outside it.
pub fn any_place(edit rng: Rng, ground: Grid, sprite: Grid) -> Point {
  Point {
    x: rng.below(ground.width + sprite.width + 5) - sprite.width - 2,
    y: rng.below(ground.height + sprite.height + 5) - sprite.height - 2,
  }
}

// Jagged hills under an open sky, with caves in them and specks above them.
pub fn any_landscape(edit rng: Rng) -> Grid {
  (width, height) = (20 + rng.below(180), 20 + rng.below(70))
  var tops = List<Int>(), top = height / 2, fall = 0
  for _ in 0..width {
    if rng.chance(0.25) {
      fall = [-5, -3, -2, -1, -1, 0, 0, 0, 1, 1, 2, 3, 5][rng.below(13)]
    }

    top = (top + fall).clamp(5, height - 1)
    tops.push(top)
  }

  specks = [0.0, 0.001, 0.02][rng.below(3)]
  var ground = Grid.of_pixels(width, height, (x, y) => y >= tops[x] or rng.chance(specks))
  for _ in 0..rng.below(6) {
    cave = Grid.of_pixels(1 + rng.below(40), 1 + rng.below(20), (_, _) => true)
    _ = ground.paint(cave, any_place(edit rng, ground, cave), solid: false)
  }

  ground
}

// Most are small and lumpy, and a few are wider than a word.
pub fn any_lumpy_sprite(edit rng: Rng) -> Grid {
  if rng.chance(0.15) { return any_noise(edit rng, 70, 10) }
  Grid.of_pixels(1 + rng.below(6), 1 + rng.below(10), (_, _) => rng.chance(0.85))
}

// It fits in 3 by 3 pixels, as a shot would.
pub fn any_tiny_sprite(edit rng: Rng) -> Grid {
  Grid.of_pixels(1 + rng.below(3), 1 + rng.below(3), (_, _) => rng.chance(0.9))
}

// A box, a disc or a ragged figure of the sizes that games use, or somewhat larger.
pub fn any_game_sprite(edit rng: Rng) -> Grid {
  most = [3, 12, 26, 36][rng.below(4)]
  (width, height) = (1 + rng.below(most), 1 + rng.below(most * 3 / 2))
  density = [1.0, 1.0, 0.9, 0.4][rng.below(4)]
  is_round = rng.chance(0.4)
  Grid.of_pixels(width, height, (x, y) => {
    (across, down) = ((2 * x + 1 - width) * height, (2 * y + 1 - height) * width)
    is_corner = across.pow(2) + down.pow(2) > (width * height).pow(2)
    not (is_round and is_corner) and rng.chance(density)
  })
}

// Ground that's been dug and patched for a long time, and is all pits, overhangs and thin planks.
pub fn any_diggings(edit rng: Rng) -> Grid {
  (width, height) = (100 + rng.below(100), 100 + rng.below(100))
  var ground = Grid.of_pixels(width, height, (_, y) => y > height / 2)
  for _ in 0..rng.below(30) {
    (size, tall) = (1 + rng.below(50), 1 + rng.below(3))
    brush = if rng.chance(0.3) {
      Grid.of_pixels(size, tall, (_, _) => true)
    } else {
      Grid.of_pixels(
        size,
        size,
        (x, y) => (2 * x - size).pow(2) + (2 * y - size).pow(2) < size.pow(2),
      )
    }

    _ = ground.paint(brush, any_place(edit rng, ground, brush), solid: rng.chance(0.4))
  }

  ground
}

pub fn any_offset(edit rng: Rng) -> Offset {
  Offset { x: any_distance(edit rng), y: any_distance(edit rng) }
}

fn any_distance(edit rng: Rng) -> Int {
  most = [0, 3, 20, 150][rng.below(4)]
  rng.below(2 * most + 1) - most
}

pub fn any_gait(edit rng: Rng) -> Gait {
  Gait { max_step: [0, 1, 3, 5, 12][rng.below(5)], max_grade: [30, 100, 150, 1000][rng.below(4)] }
}
