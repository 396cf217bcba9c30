import random

test "a board marks just the places where a sprite overlaps the ground" (seed: u32) {
  var rng = random.new(seed)
  (specks, density) = ([0.002, 0.01, 0.1][rng.below(3)], [0.1, 0.7, 0.95, 1.0][rng.below(4)])
  ground = Mask.of_pixels(100, 90, (_, _) => rng.chance(specks))
  sprite = Mask.of_pixels(1 + rng.below(24), 1 + rng.below(48), (x, y) => {
    x + y == 0 or rng.chance(density)
  })

  corner = Point { x: rng.below(140) - 40, y: rng.below(150) - 60 }
  board = Board.new(ground, sprite, corner, rng.below(last_column_for(sprite) + 1))
  for y, row in board.rows {
    for x in 0..=board.last_column {
      at = Point { x: board.corner.x + x, y: board.corner.y + y }
      expect ((row >> x) & 1 == 1) == ground.overlaps(sprite, at)
    }
  }
}
