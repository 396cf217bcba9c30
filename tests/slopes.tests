// What `max_grade` means on a straight slope, without the rule that tells a slope from a cliff.

import pixelmask { Gait, Mask, Offset, Point, Terrain, WalkOptions, Walked }
import random { Rng }

import ./fixtures { box, ground }
import ./scenes { any_game_sprite }

fn drop_box(terrain: Terrain, gait: Gait) -> Point {
  terrain.move(box, Point { x: 30, y: 0 }, Offset { x: 0, y: 1000 }, gait).at
}

test "a falling body slips all the way down a slope of 125 or 150" {
  terrain = each(ground((x, y) => 3 * x + 2 * y >= 200), ground((x, y) => 5 * x + 4 * y >= 400))
  expect drop_box(terrain, Gait { max_step: 4 }).y >= 100
}

test "a slope of 150 holds a body whose gait allows it" {
  (terrain, gait) = (ground((x, y) => 3 * x + 2 * y >= 200), Gait { max_step: 4, max_grade: 150 })
  at = drop_box(terrain, gait)
  expect at == Point { x: 30, y: 45 }
  expect terrain.walk(box, at, 1000, gait)
    == Walked { at: Point { x: 40, y: 30 }, unspent: 0, ending: :done }
  expect terrain.walk(box, at, -1000, gait)
    == Walked { at: Point { x: 20, y: 60 }, unspent: 0, ending: :done }
}

test "a slope of 100 holds a body, even one that climbs nothing" {
  expect drop_box(ground((x, y) => x + y >= 100), Gait { max_step: each(4, 0) })
    == Point { x: 30, y: 61 }
}

test "a slope of 110 is too steep to walk far on, and holds a falling body" {
  (terrain, gait) = (ground((x, y) => 11 * x + 10 * y >= 1000), Gait { max_step: 4 })
  at = drop_box(terrain, gait)
  expect at == Point { x: 30, y: 58 }
  expect terrain.walk(box, at, 2000, gait)
    == Walked { at: Point { x: 36, y: 52 }, unspent: 1400, ending: :wall }
  expect terrain.walk(box, at, -2000, gait, WalkOptions { stop_at_brinks: true })
    == Walked { at: Point { x: 27, y: 61 }, unspent: -1700, ending: :brink }
}

test "a high step doesn't climb a steep face, and a high grade does" {
  terrain = ground((x, y) => y >= 80 or y >= 40 and 5 * x + 4 * y >= 470)
  from = Point { x: 10, y: 74 }
  expect terrain.walk(box, from, 8000, Gait { max_step: each(4, 40) })
    == Walked { at: Point { x: 30, y: 71 }, unspent: 6000, ending: :wall }
  expect terrain.walk(box, from, 8000, Gait { max_step: 4, max_grade: 125 })
    == Walked { at: Point { x: 90, y: 34 }, unspent: 0, ending: :done }
}

// A slope's pixels repeat within 100 columns, so a walk this long meets each kind of ledge.
const walk = 100

data Hillside { terrain: Terrain, sprite: Mask, start: Point, uphill: Int }

// A body of any shape, on a slope that faces either way and starts anywhere in its pattern. The top
// is more than a step above the end of the walk.
fn any_hillside(edit rng: Rng, grade: Int) -> Hillside {
  length = 300 + 1000 / grade
  (uphill, phase, height) = (2 * rng.below(2) - 1, rng.below(100), length * grade / 100 + 2)
  terrain = Terrain.new(Mask.of_pixels(length, height, (x, y) => {
    run = if uphill > 0 { x } else { length - 1 - x }
    y >= height - 1 - (run * grade + phase) / 100
  }))

  figure = any_game_sprite(edit rng).mask()
  sprite = if figure.solid_count() > 0 { figure } else { Mask.disc(1) }
  x = if uphill > 0 { 60 } else { length - 60 - sprite.width }
  landing = terrain.first_contact(sprite, Point { x, y: -99 }, Offset { x: 0, y: 9999 })
  Hillside { terrain, sprite, start: landing?.at else panic("the body missed the hill"), uphill }
}

// Walks uphill, with or without gravity, in one move or in many. Returns how far the body got.
fn Hillside.walked(self, edit rng: Rng, gait: Gait) -> Int {
  speed = [1, 4, 25, walk][rng.below(4)]
  offset = Offset { x: speed * @uphill, y: [0, 1, 9][rng.below(3)] }
  var at = @start
  for _ in 0..walk / speed { at = @terrain.move(@sprite, at, offset, gait).at }
  (at.x - @start.x) * @uphill
}

test "a body walks up any slope within its max_grade, and rests on it" (seed: u32) {
  var rng = random.new(seed)
  max_grade = 1 + rng.below(400)
  grade = max_grade - rng.below(min(max_grade, [1, 20, 400][rng.below(3)]))

  // The body has to be able to step up the highest of the slope's ledges.
  gait = Gait { max_step: grade.ceil_div(100) + rng.below(5), max_grade }
  hillside = any_hillside(edit rng, grade)
  expect hillside.walked(edit rng, gait) == walk
  expect hillside.terrain.move(hillside.sprite, hillside.start, Offset { x: 0, y: 9 }, gait).at
    == hillside.start
}

test "a body is stopped by any slope beyond its max_grade" (seed: u32) {
  var rng = random.new(seed)
  max_grade = 1 + rng.below(400)
  grade = max_grade + 1 + rng.below([1, 20, 100][rng.below(3)])
  hillside = any_hillside(edit rng, grade)
  expect hillside.walked(edit rng, Gait { max_step: rng.below(9), max_grade }) < walk
}

// How steep a slope has to be, for a gait to slip down it.
fn any_steep_grade(edit rng: Rng, max_grade: Int) -> Int {
  max(100, max_grade + 25) + rng.below([1, 20, 200][rng.below(3)])
}

data Ramp { terrain: Terrain, sprite: Mask, uphill: Int, foot: Int, top: Int }

const ramp_length = 40

// A slope that may be only a plank, and may have level ground or a drop at each end. `foot` and
// `top` are the columns of the body at those ends.
fn any_ramp(edit rng: Rng, grade: Int) -> Ramp {
  (uphill, phase, margin) = (2 * rng.below(2) - 1, rng.below(100), [0, 30][rng.below(2)])
  thickness = [grade.ceil_div(100), 999][rng.below(2)]
  (width, height) = (ramp_length + 2 * margin, ramp_length * grade / 100 + 2)
  terrain = Terrain.new(Mask.of_pixels(width, height, (x, y) => {
    run = (if uphill > 0 { x } else { width - 1 - x }) - margin
    0 <= y - height + 1 + (run.clamp(0, ramp_length) * grade + phase) / 100 < thickness
  }))

  sprite = Mask.rectangle(1 + rng.below([6, 30][rng.below(2)]), 1 + rng.below(8))
  foot = if uphill > 0 { margin - sprite.width + 1 } else { width - 1 - margin }
  Ramp { terrain, sprite, uphill, foot, top: foot + uphill * ramp_length }
}

fn Ramp.landing(self, column: Int) -> Point {
  from = Point { x: @foot + @uphill * column, y: -99 }
  @terrain.first_contact(@sprite, from, Offset { x: 0, y: 9999 })?.at else panic("the body missed")
}

test "a falling body only rests near the ends of a slope that's too steep" (seed: u32) {
  var rng = random.new(seed)
  max_grade = [100, 1 + rng.below(400)][rng.below(2)]
  gait = Gait { max_step: [0, 1, 4, 12, 1 << 31][rng.below(5)], max_grade }
  ramp = any_ramp(edit rng, any_steep_grade(edit rng, max_grade))
  for column in 0..ramp_length {
    // It may be pushing into the slope, so long as it isn't near enough to the top to climb out.
    push = if column < ramp_length - 8 { [0, 0, 2, 9][rng.below(4)] * ramp.uphill } else { 0 }
    (offset, frames) =
      [(Offset { x: push, y: 3 }, 200), (Offset { x: push, y: 999 }, 1)][rng.below(2)]
    var at = ramp.landing(column)
    for _ in 0..frames {
      if at.y < ramp.terrain.ground.height {
        at = ramp.terrain.move(ramp.sprite, at, offset, gait).at
      }
    }

    is_near_end = (at.x - ramp.foot) * ramp.uphill <= 8 or (ramp.top - at.x) * ramp.uphill <= 8
    expect is_near_end or at.y >= ramp.terrain.ground.height
  }
}

test "a body stays wherever it lands on a slope within its max_grade" (seed: u32) {
  var rng = random.new(seed)
  max_grade = 1 + rng.below(400)
  grade = max_grade - rng.below(min(max_grade, [1, 20, 400][rng.below(3)]))
  gait = Gait { max_step: grade.ceil_div(100) + rng.below(5), max_grade }
  ramp = any_ramp(edit rng, grade)
  for column in 0..ramp_length {
    at = ramp.landing(column)
    expect ramp.terrain.move(ramp.sprite, at, Offset { x: 0, y: 9 }, gait).at == at
  }
}

// A move that climbed and slipped in a circle would run out of time here.
test "the fastest push into a slope that's too steep ends" (seed: u32) {
  var rng = random.new(seed)
  gait = Gait { max_step: 1 + rng.below(12), max_grade: 1 + rng.below(400) }
  ramp = any_ramp(edit rng, gait.max_grade + 1 + rng.below(100))
  offset = Offset { x: ramp.uphill * (1 << 31), y: 1 << (24 + rng.below(8)) }
  for column in 0..ramp_length {
    moved = ramp.terrain.move(ramp.sprite, ramp.landing(column), offset, gait)
    expect not ramp.terrain.overlaps(ramp.sprite, moved.at)
  }
}
