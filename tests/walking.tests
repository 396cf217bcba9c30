import pixelmask { Buried, Ending, Gait, Mask, Offset, Terrain, WalkOptions, Walked }
import random

import ./fixtures { at, box, dot, ground }
import ./plain { even_cost }
import ./scenes {
  any_diggings, any_gait, any_game_sprite, any_landscape, any_lumpy_sprite, any_place,
}

const gait = Gait { max_step: 4, max_grade: 100 }
const careful = WalkOptions { stop_at_brinks: true }
const even = WalkOptions { even_pace: true }
const farthest = 214_748_364_800

fn ends(ending: Ending, x: Int, y: Int, unspent: Int) -> Walked {
  Walked { at: at(x, y), unspent, ending }
}

// The top is row 20 up to column 19. Then it drops by `drop` in each column, as far as `bottom`.
fn downhill(drop: Int, bottom: Int) -> Terrain {
  ground((x, y) => y >= min(20 + drop * max(x - 19, 0), bottom))
}

fn ledge(height: Int) -> Terrain { downhill(height, 20 + height) }

test "a walk follows a hill down and up, where a move leaves the ground" {
  terrain = downhill(1, 50)
  expect terrain.walk(box, at(10, 14), 3000, gait) == ends(:done, 40, 35, 0)
  expect terrain.walk(box, at(40, 35), -3000, gait) == ends(:done, 10, 14, 0)
  expect terrain.move(box, at(10, 14), Offset { x: 30, y: 0 }, gait).at == at(40, 14)
}

test "a walk steps down a ledge that it could climb" {
  options = each(WalkOptions {}, careful)
  expect ledge(4).walk(box, at(10, 14), 2000, gait, options) == ends(:done, 30, 18, 0)
}

test "with even pace, a step on a hill costs more, and waits until it's paid for" {
  terrain = downhill(1, 50)
  expect terrain.walk(box, at(10, 14), 3000, gait, even) == ends(:done, 33, 28, 126)
  expect terrain.walk(box, at(33, 28), 140, gait, even) == ends(:done, 33, 28, 140)
  expect terrain.walk(box, at(33, 28), 141, gait, even) == ends(:done, 34, 29, 0)
  expect terrain.walk(box, at(33, 28), -2874, gait, even) == ends(:done, 10, 14, 0)
  expect ledge(4).walk(box, at(10, 14), 2000, gait, even) == ends(:done, 26, 18, 88)
}

test "with even pace, a ledge of any height costs its length, both down and up" {
  height = each(0, 1, 2, 3, 4, 7, 8, 9, 16, 98, 99, 100, 101, 5000)
  terrain =
    Terrain.new(Mask.of_pixels(8, 7 + height, (x, y) => y >= 6 + if x < 4 { 0 } else { height }))
  (leaper, cost) = (Gait { max_step: 1 << 31, max_grade: 1 << 31 }, even_cost(height))
  expect terrain.walk(box, at(3, 0), cost, leaper, even) == ends(:done, 4, height, 0)
  expect terrain.walk(box, at(3, 0), cost - 1, leaper, even) == ends(:done, 3, 0, cost - 1)
  expect terrain.walk(box, at(4, height), -cost, leaper, even) == ends(:done, 3, 0, 0)
}

test "with even pace, the step over a brink costs no more than a level one" {
  expect ledge(5).walk(box, at(19, 14), 100, gait, even) == ends(:falling, 20, 14, 0)
}

test "a higher ledge is a brink from above, and a wall from below" {
  terrain = ledge(5)
  expect terrain.walk(box, at(10, 14), 2000, gait) == ends(:falling, 20, 14, 1000)
  expect terrain.walk(box, at(10, 14), 2000, gait, careful) == ends(:brink, 19, 14, 1100)
  expect terrain.walk(box, at(30, 19), -2000, gait) == ends(:wall, 20, 19, -1000)
  expect terrain.walk(box, at(20, 19), -99, gait) == ends(:done, 20, 19, -99)
  expect terrain.walk(box, at(20, 19), -100, gait) == ends(:wall, 20, 19, -100)
}

test "a steep face is a brink, and a body on it is falling" {
  terrain = downhill(3, 80)
  expect terrain.walk(box, at(10, 14), 2000, gait, careful) == ends(:brink, 20, 17, 1000)
  expect terrain.walk(box, at(10, 14), 2000, gait) == ends(:falling, 21, 17, 900)

  options = each(WalkOptions {}, careful)
  expect terrain.surface(box, at(25, 32), :down) is not none
  expect terrain.walk(box, at(25, 32), 300, gait, options) == ends(:falling, 25, 32, 300)
}

test "a walk on a level floor leaves its fraction unspent" {
  expect ledge(0).walk(box, at(10, 14), 0, gait) == ends(:done, 10, 14, 0)
  expect ledge(0).walk(box, at(10, 14), 250, gait) == ends(:done, 12, 14, 50)
}

test "a body in the air is falling, and a buried one fails, whatever the distance" {
  distance = each(300, 0, -99, -farthest)
  expect ledge(0).walk(box, at(10, 13), distance, gait) == ends(:falling, 10, 13, distance)
  expect ledge(0).walk(box, at(10, 15), distance, gait) fails Buried {}
}

test "the end of the world is a brink, even with no limit on a step" {
  (floor, leaper) = (ledge(0), Gait { max_step: 1 << 31 })
  expect floor.walk(box, at(10, 14), farthest, leaper) == ends(:falling, 100, 14, 214_748_355_800)
  expect floor.walk(box, at(10, 14), farthest, leaper, careful)
    == ends(:brink, 99, 14, 214_748_355_900)
  expect floor.walk(box, at(10, 14), -farthest, leaper) == ends(:falling, -4, 14, 1400 - farthest)
}

test "the end of a plank is a brink if stepping back would go under it" {
  terrain = ground((x, y) => y == 20 and x <= 19 or y >= 23)
  expect terrain.walk(box, at(10, 14), 2000, gait, careful) == ends(:done, 30, 17, 0)
  expect terrain.walk(dot, at(10, 19), 2000, gait, careful) == ends(:brink, 19, 19, 1100)
}

test "a body that climbs nothing steps down nothing" {
  expect ledge(1).walk(box, at(10, 14), 2000, options: careful) == ends(:brink, 19, 14, 1100)
}

test "a body is falling in the farthest place that it may start, and so is one with no pixels" {
  (x, y) = (each(-(1 << 62), 10, 1 << 62), each(-(1 << 62), 1 << 62))
  expect ledge(0).walk(box, at(x, y), farthest, gait) == ends(:falling, x, y, farthest)
  expect ledge(0).walk(Mask.empty(4, 6), at(10, 14), 300, gait) == ends(:falling, 10, 14, 300)
}

test "walks agree with the plain version" (seed: u32, options: WalkOptions) {
  var rng = random.new(seed)
  var plain = if rng.chance(0.3) { any_diggings(edit rng) } else { any_landscape(edit rng) }
  var terrain = Terrain.new(plain.mask())
  for _ in 0..6 {
    sprite = if rng.chance(0.3) { any_game_sprite(edit rng) } else { any_lumpy_sprite(edit rng) }
    (mask, its_gait) = (sprite.mask(), any_gait(edit rng))
    var from = any_place(edit rng, plain, sprite)
    if plain.overlaps(sprite, from) {
      expect terrain.walk(mask, from, 100, its_gait, options) fails Buried {}
      expect terrain.carve(mask, from) == plain.paint(sprite, from, solid: false)
    }

    for _ in 0..6 {
      most = [150, 500, 4000][rng.below(3)]
      distance = rng.below(2 * most + 1) - most
      walked = terrain.walk(mask, from, distance, its_gait, options)
      expect walked == plain.walk(sprite, from, distance, its_gait, options)

      // A body that's dropped straight down may land where it would slip.
      from = terrain.first_contact(mask, walked.at, Offset { x: 0, y: 200 })?.at else from
    }
  }
}
