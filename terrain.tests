import random

test "the summary keeps up with carving and filling" (seed: u32) {
  var rng = random.new(seed)
  var terrain = Terrain.new(Mask.empty(600, 70))
  for _ in 0..12 {
    brush = Mask.rectangle(1 + rng.below(70), 1 + rng.below(9))
    at = Point { x: rng.below(640) - 40, y: rng.below(75) - 5 }
    _ = terrain.fill(brush, at)
    expect terrain.summary == Summary.of(terrain.ground)
    _ = terrain.carve(brush, Point { x: at.x + rng.below(2), y: at.y })
    expect terrain.summary == Summary.of(terrain.ground)
  }
}
