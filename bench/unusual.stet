// Times tiny and unusual inputs, to show when tuning for a typical game has made them slower.

import pixelmask { Gait, Mask, Offset, Point, Terrain }
import random { Rng }

// Prints a checksum too, so that two builds can be compared.
fn time(job: Str, calls: Int, call: fn(edit Rng) -> Int) {
  var rng = random.new(1), checksum = 0
  start = Clock.monotonic()
  for _ in 0..calls { checksum += call(edit rng) }
  nanoseconds = (Clock.monotonic() - start).float_seconds() * 1e9 / F64(calls)
  Console.print("{job}: {nanoseconds.to_fixed(0)} ns each (checksum {checksum})")
}

fn any_place(edit rng: Rng, terrain: Terrain) -> Point {
  Point { x: rng.below(terrain.ground.width), y: rng.below(terrain.ground.height) }
}

fn any_offset(edit rng: Rng, most: Int) -> Offset {
  Offset { x: rng.below(2 * most + 1) - most, y: rng.below(2 * most + 1) - most }
}

// Moves a body from anywhere, and asks what it's standing on.
fn time_moves(job: Str, calls: Int, terrain: Terrain, sprite: Mask, speed: Int, gait: Gait) {
  time(job, calls, (edit rng) => {
    from = any_place(edit rng, terrain)
    moved = terrain.move(sprite, from, any_offset(edit rng, speed), gait) catch _ { return 0 }
    floor = terrain.surface(sprite, moved.at, :down) catch _ { panic("a move ends clear") }
    moved.at.x + moved.at.y + (floor?.pixel.x else 0)
  })
}

fn time_shots(job: Str, calls: Int, terrain: Terrain, sprite: Mask, speed: Int) {
  time(job, calls, (edit rng) => {
    from = any_place(edit rng, terrain)
    contact = terrain.first_contact(sprite, from, any_offset(edit rng, speed)) catch _ { return 0 }
    contact?.at.x else 1
  })
}

fn main() {
  walking = Gait { max_step: 4 }
  dot = Mask.disc(1)
  tiny = Terrain.new(Mask.of_pixels(12, 8, (x, y) => y > 6 - x / 4))
  time_moves("a tiny terrain", 1_000_000, tiny, Mask.disc(2), 3, walking)
  time("making a tiny terrain", 200_000, (edit rng) => {
    var terrain = Terrain.new(Mask.rectangle(8, 1 + rng.below(8)))
    terrain.carve(dot, Point { x: 1, y: 0 })
  })

  time("making a sprite", 200_000, (edit rng) => Mask.disc(4 + rng.below(21)).solid_count())

  var hills = Terrain.new(Mask.of_pixels(2000, 600, (x, y) => y > 300 + (x % 400 - 200).abs()))
  time_moves("a giant", 100_000, hills, Mask.disc(150), 30, walking)
  time_moves("a wide body", 200_000, hills, Mask.rectangle(40, 20), 30, walking)
  time_moves("no move at all", 1_000_000, hills, Mask.disc(12), 0, walking)
  time_moves("a fast body", 50_000, hills, Mask.disc(12), 1000, walking)
  time_moves("the fastest body", 20_000, hills, Mask.disc(12), 1 << 31, walking)
  time_moves("a leaper", 100_000, hills, Mask.disc(12), 100, Gait { max_step: 99, max_grade: 5000 })
  time_shots("a large shot", 100_000, hills, Mask.disc(20), 1000)
  time_shots("a giant shot", 50_000, hills, Mask.disc(150), 1000)

  var noise = random.new(2)
  dust = Terrain.new(Mask.of_pixels(1000, 1000, (_, _) => noise.chance(0.002)))
  sieve = Mask.of_pixels(24, 40, (_, _) => noise.chance(0.3))
  time_moves("a sieve in dust", 200_000, dust, sieve, 12, walking)
  time_shots("a shot in dust", 100_000, dust, dot, 1000)

  var void = Terrain.new(Mask.empty(16_000, 16_000))
  _ = void.fill(dot, Point { x: 8000, y: 8000 })
  time_shots("the fastest shot in a void", 100_000, void, dot, 1 << 31)

  crater = Mask.disc(500)
  time("a huge edit", 5000, (edit rng) => {
    at = any_place(edit rng, hills)
    if rng.chance(0.5) { hills.carve(crater, at) } else { hills.fill(crater, at) }
  })

  time("a tiny edit", 1_000_000, (edit rng) => {
    at = any_place(edit rng, hills)
    if rng.chance(0.5) { hills.carve(dot, at) } else { hills.fill(dot, at) }
  })

  time("reading a row", 1_000_000, (edit rng) => {
    at = any_place(edit rng, hills)
    hills.ground.row_bits(at.x, at.y).count_ones()
  })
}
