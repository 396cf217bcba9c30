// Makes terrain and sprites for the tests.

import pixelmask { Point }
import random { Rng }

import ./plain { Grid }

// Half of the sizes are on or beside the edge of a word or of a tile.
pub fn any_size(edit rng: Rng, most: Size) -> Size {
  edges = [0, 1, 7, 8, 9, 63, 64, 65, 127, 128, 129].filter(size => size <= most)
  if rng.chance(0.5) { edges[rng.below(edges.size)] } else { rng.below(most + 1) }
}

// The noise runs from almost empty to almost solid, so an overlap often hangs on one pixel.
pub fn any_noise(edit rng: Rng, most_width: Size, most_height: Size) -> Grid {
  width = any_size(edit rng, most_width)
  height = any_size(edit rng, most_height)
  density = [0.002, 0.02, 0.3, 0.95][rng.below(4)]
  Grid.of_pixels(width, height, (_, _) => rng.chance(density))
}

// The sprite may be inside the ground, across any of its edges, or just outside it.
pub fn any_place(edit rng: Rng, ground: Grid, sprite: Grid) -> Point {
  Point {
    x: rng.below(ground.width + sprite.width + 5) - sprite.width - 2,
    y: rng.below(ground.height + sprite.height + 5) - sprite.height - 2,
  }
}
