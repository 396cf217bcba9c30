// What `max_grade` means on a straight slope, without the rule that tells a slope from a cliff.

import pixelmask { Gait, Mask, Offset, Point, Terrain }
import random { Rng }

import ./scenes { any_figure }

// A slope's pixels repeat within 100 columns, so a walk this long meets each kind of ledge.
const walk = 100

data Hillside { terrain: Terrain, sprite: Mask, start: Point, uphill: Int }

// A body of any shape, on a slope that faces either way and starts anywhere in its pattern. The top
// is more than a step above the end of the walk.
fn any_hillside(edit rng: Rng, grade: Int) -> Hillside {
  length = 300 + 1000 / grade
  (uphill, phase, height) = (2 * rng.below(2) - 1, rng.below(100), length * grade / 100 + 2)
  terrain = Terrain.new(Mask.of_pixels(length, height, (x, y) => {
    run = if uphill > 0 { x } else { length - 1 - x }
    y >= height - 1 - (run * grade + phase) / 100
  }))

  figure = any_figure(edit rng).mask()
  sprite = if figure.solid_count() > 0 { figure } else { Mask.disc(1) }
  x = if uphill > 0 { 60 } else { length - 60 - sprite.width }
  landing = terrain.first_contact(sprite, Point { x, y: -99 }, Offset { x: 0, y: 9999 })
  Hillside { terrain, sprite, start: landing?.at else panic("the body missed the hill"), uphill }
}

// Walks uphill, with or without gravity, in one move or in many. Returns how far the body got.
fn Hillside.walked(self, edit rng: Rng, gait: Gait) -> Int {
  speed = [1, 4, 25, walk][rng.below(4)]
  offset = Offset { x: speed * @uphill, y: [0, 1, 9][rng.below(3)] }
  var at = @start
  for _ in 0..walk / speed { at = @terrain.move(@sprite, at, offset, gait).at }
  (at.x - @start.x) * @uphill
}

test "a body walks up any slope within its max_grade, and rests on it" (seed: u32) {
  var rng = random.new(seed)
  max_grade = 1 + rng.below(400)
  grade = max_grade - rng.below(min(max_grade, [1, 20, 400][rng.below(3)]))

  // The body has to be able to step up the highest of the slope's ledges.
  gait = Gait { max_step: grade.ceil_div(100) + rng.below(5), max_grade }
  hill = any_hillside(edit rng, grade)
  expect hill.walked(edit rng, gait) == walk
  expect hill.terrain.move(hill.sprite, hill.start, Offset { x: 0, y: 9 }, gait).at == hill.start
}

test "a body is stopped by any slope beyond its max_grade" (seed: u32) {
  var rng = random.new(seed)
  max_grade = 1 + rng.below(400)
  grade = max_grade + 1 + rng.below([1, 20, 100][rng.below(3)])
  hill = any_hillside(edit rng, grade)
  expect hill.walked(edit rng, Gait { max_step: rng.below(9), max_grade }) < walk
}
