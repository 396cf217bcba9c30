import random
import system { FakeLog, FakeStdout }

fn Hero.is_standing(self, terrain: Terrain) -> Bool {
  terrain.surface(sprite, @at, :down) is not none
}

test "the hero walks, falls, lands, jumps the wall and lands again" {
  var stdout = FakeStdout.new()
  code = with Console = edit stdout, Log = FakeLog.new() { main() }
  expect code == 0

  printed = stdout.out.utf8_lossy()
  var standing = printed.lines().map(line => line.starts_with("standing"))
  standing.dedup()
  expect standing == [true, false, true, false, true]
  expect printed.lines().last() == "standing at 89, 44"
}

test "a hero that lands on a hill while running down it stays on the ground, and keeps its pace" {
  (grade, speed_x) = (each(58, 100), each(50, 250, 300, 500))
  terrain = Terrain.new(Mask.of_pixels(400, 420, (x, y) => y >= 20 + x * grade / 100))
  var hero = Hero { at: Point { x: 0, y: each(0, 7, 13) } }
  for frame in 0..60 {
    hero.frame(terrain, speed_x, wants_to_jump: false)
    expect frame < 15 or hero.is_standing(terrain)
  }

  expect hero.at.x == 60 * speed_x / 100
}

test "a hero that pushes against a wall doesn't shoot ahead once it's dug away" {
  var terrain = Terrain.new(Mask.of_pixels(99, 30, (x, y) => y >= 20 or x == 10))
  var hero = Hero { at: Point { x: 6, y: 14 } }
  for _ in 0..20 { hero.frame(terrain, 250, wants_to_jump: false) }
  _ = terrain.carve(Mask.rectangle(1, 20), Point { x: 10, y: 0 })
  hero.frame(terrain, 250, wants_to_jump: false)
  expect hero.at == Point { x: 8, y: 14 }
}

test "a hero that jumps into a ceiling comes straight back down" {
  terrain = Terrain.new(Mask.of_pixels(20, 30, (_, y) => y >= 20 or y == 11))
  var hero = Hero { at: Point { x: 6, y: 14 } }
  heights = List.filled_by(5, frame => {
    hero.frame(terrain, 0, wants_to_jump: frame == 0)
    hero.at.y
  })

  expect heights == [14, 12, 13, 14, 14]
}

test "a hero can't jump its way up a cliff of 60 degrees" {
  terrain =
    Terrain.new(Mask.of_pixels(400, 600, (x, y) => y >= 590 or 100 * (590 - y) <= 173 * (x - 50)))
  var hero = Hero { at: Point { x: 20, y: 584 } }
  for _ in 0..1000 {
    hero.frame(terrain, 250, wants_to_jump: true)
    expect hero.at.y >= 584 - 50
  }
}

test "a hero that lands on a ledge and walks straight off it starts a new fall" {
  terrain = Terrain.new(Mask.of_pixels(100, 400, (x, y) => y >= 390 or y == 200 and x < 60))
  var hero = Hero { at: Point { x: 8, y: 0 } }
  places = List.filled_by(22, _ => {
    hero.frame(terrain, 250, wants_to_jump: false)
    hero.at
  })

  expect places[19..] == [Point { x: 58, y: 194 }, Point { x: 60, y: 195 }, Point { x: 63, y: 197 }]
}

test "a hero that's at rest falls no faster for how it got there" (seed: u32) {
  var rng = random.new(seed)
  terrain = Terrain.new(Mask.of_pixels(200, 300, (_, y) => y > 20 and rng.chance(0.004)))
  var hero = Hero { at: Point { x: 90 + rng.below(20), y: 0 } }
  for _ in 0..60 {
    (speed_x, wants_to_jump) = (rng.below(1001) - 500, rng.chance(0.2))
    has_landed = hero.speed_y >= 0 and terrain.walk(sprite, hero.at, 0, gait).ending is not :falling
    var still = Hero { ..hero, speed_y: 0 }
    still.frame(terrain, speed_x, wants_to_jump)
    hero.frame(terrain, speed_x, wants_to_jump)
    expect not has_landed or hero == still
  }
}
