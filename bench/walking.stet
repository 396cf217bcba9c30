// Times a walk of a few pixels, beside the move and the test for standing that it replaces. Both
// start from the same places, where the body is at rest.

import pixelmask { Gait, Mask, Offset, Point, Terrain, WalkOptions }
import random { Rng }

const width = 4096
const height = 512
const gait = Gait { max_step: 4 }
const rounds = 20

// It goes from 1 to 4 pixels, either way.
data Start { at: Point, speed: Int }

// Hills that rise and fall by `grade` pixels in each 100.
fn hills(grade: Int) -> Terrain {
  Terrain.new(
    Mask.of_pixels(width, height, (x, y) => y > 150 + (x % 400 - 200).abs() * grade / 100)
  )
}

// Gentle hills, with craters and rubble all over them.
fn diggings(edit rng: Rng) -> Terrain {
  var terrain = hills(30)
  for i in 0..600 {
    brush = Mask.disc(4 + rng.below(40))
    at = Point { x: rng.below(width), y: 130 + rng.below(100) }
    _ = if i % 3 == 0 { terrain.fill(brush, at) } else { terrain.carve(brush, at) }
  }

  terrain
}

fn any_start(edit rng: Rng, terrain: Terrain, sprite: Mask) -> Start {
  sky = Point { x: 200 + rng.below(width - 400), y: -sprite.height }
  landed = terrain.move(sprite, sky, Offset { x: 0, y: height }, gait)
  Start { at: landed.at, speed: (1 + rng.below(4)) * (2 * rng.below(2) - 1) }
}

// Returns the nanoseconds for each call in the quickest round, and adds the answers to a checksum.
fn time<E>(starts: [Start], edit checksum: Int, call: fn(Start) -> Int fails E) -> F64 {
  var best = F64.infinity()
  for _ in 0..rounds {
    began = Clock.monotonic()
    for start in starts { checksum += call(start) }
    best = min(best, (Clock.monotonic() - began).float_seconds())
  }

  best * 1e9 / F64(starts.size)
}

fn compare(job: Str, terrain: Terrain, sprite: Mask) {
  var rng = random.new(1), checksum = 0
  starts = List.filled_by(5000, _ => any_start(edit rng, terrain, sprite))
  moving = time(starts, edit checksum, start => {
    moved = terrain.move(sprite, start.at, Offset { x: start.speed, y: 1 }, gait)
    moved.at.x + Int(terrain.surface(sprite, moved.at, :down) is not none)
  })

  var line = "{job}: move and surface {moving.to_fixed(0)} ns"
  for (name, options) in [
    ("walk", WalkOptions {}),
    ("even pace", WalkOptions { even_pace: true }),
  ] {
    walking = time(starts, edit checksum, start => {
      walked = terrain.walk(sprite, start.at, 100 * start.speed + start.speed * 20, gait, options)
      walked.at.x + walked.at.y + walked.unspent + Int(walked.ending)
    })

    line.add(", {name} {walking.to_fixed(0)} ns ({(walking / moving).to_fixed(1)}x)")
  }

  Console.print("{line} (checksum {checksum})")
}

fn main() {
  var rng = random.new(2)
  grounds = [
    ("level", hills(0)),
    ("30 degrees", hills(58)),
    ("45 degrees", hills(100)),
    ("diggings", diggings(edit rng)),
  ]
  sprites = [
    ("box 4 by 6", Mask.rectangle(4, 6)),
    ("disc 16", Mask.disc(16)),
    ("box 24 by 40", Mask.rectangle(24, 40)),
    ("box 40 by 60", Mask.rectangle(40, 60)),
    ("disc 100", Mask.disc(100)),
  ]

  for (ground_name, terrain) in grounds {
    for (sprite_name, sprite) in sprites {
      compare("{ground_name}, {sprite_name}", terrain, sprite)
    }
  }
}
