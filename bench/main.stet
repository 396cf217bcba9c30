// Times a busy game: 10,000 bodies in caves of 4096 by 2048 pixels, with 200 edits in each frame.

import pixelmask { Gait, Mask, Offset, Point, Terrain }
import random { Rng }

const width = 4096
const height = 2048
const body_count = 10_000
const frames = 300
const edits_per_frame = 200

data Body { sprite: Size, at: Point, speed_x: Int, speed_y: Int }

// Rolling hills with caves under them, in a box that keeps the bodies in.
fn landscape() -> Mask {
  Mask.of_pixels(width, height, (column, row) => {
    (x, y) = (F64(column), F64(row))
    hills = 600.0 + 150.0 * (x / 300.0).sin() + 30.0 * (x / 47.0).sin()
    rock = (x / 90.0 + (y / 70.0).sin()).sin() * (y / 50.0 + (x / 130.0).sin()).sin()
    column < 32 or column >= width - 32 or row >= height - 32 or y > hills and rock < 0.2
  })
}

// Keeps clear of the box.
fn any_place(edit rng: Rng) -> Point {
  Point { x: 32 + rng.below(width - 96), y: rng.below(height - 64) }
}

fn spawn(edit rng: Rng, terrain: Terrain, sprites: [Mask]) -> Body {
  sprite = rng.below(sprites.size)
  var at = any_place(edit rng)
  while terrain.overlaps(sprites[sprite], at) { at = any_place(edit rng) }
  Body { sprite, at, speed_x: rng.below(7) - 3, speed_y: 0 }
}

// A body falls, walks and turns around at walls. If it's been buried, it digs itself out.
fn walk(edit body: Body, edit terrain: Terrain, sprite: Mask) {
  body.speed_y = min(body.speed_y + 1, 12)
  offset = Offset { x: body.speed_x, y: body.speed_y }
  moved = terrain.move(sprite, body.at, offset, Gait { max_step: 4 }) catch _ {
    _ = terrain.carve(sprite, body.at)
    return
  }

  body.at = moved.at
  if moved.blocked_x { body.speed_x = -body.speed_x }
  if moved.blocked_y { body.speed_y = 2 }
}

// Prints the checksum too, so that two builds can be compared.
fn report(job: Str, time: Duration, calls: Int, checksum: Int) {
  nanoseconds = time.float_seconds() * 1e9 / F64(calls)
  Console.print("{job}: {nanoseconds.to_fixed(0)} ns each (checksum {checksum})")
}

fn main() {
  var rng = random.new(1), terrain = Terrain.new(landscape())
  sprites = [Mask.disc(4), Mask.rectangle(8, 14), Mask.disc(16), Mask.rectangle(14, 28)]
  var bodies = List.filled_by(body_count, _ => spawn(edit rng, terrain, sprites))
  brush = Mask.disc(24)

  var editing = 0s, moving = 0s, changed = 0
  for _ in 0..frames {
    start = Clock.monotonic()
    for i in 0..edits_per_frame {
      at = any_place(edit rng)
      changed += if i % 4 == 0 { terrain.fill(brush, at) } else { terrain.carve(brush, at) }
    }

    edited = Clock.monotonic()
    for edit body in bodies { walk(edit body, edit terrain, sprites[body.sprite]) }
    editing += edited - start
    moving += Clock.monotonic() - edited
  }

  report("edit", editing, frames * edits_per_frame, changed)
  report("move", moving, frames * body_count, bodies.sum(body => body.at.x + body.at.y))
  Console.print("a whole frame: {(editing + moving) / frames}")

  var start = Clock.monotonic(), total = 0
  for _ in 0..100 {
    for body in bodies {
      ground = terrain.surface(sprites[body.sprite], body.at, :down)
      total += ground?.normal.slope_degrees().to_int_clamped(0, 180) else 0
    }
  }

  report("surface", Clock.monotonic() - start, 100 * body_count, total)

  (start, total) = (Clock.monotonic(), 0)
  for _ in 0..20 {
    for body in bodies {
      offset = Offset { x: rng.below(1 << 32) - (1 << 31), y: rng.below(1 << 32) - (1 << 31) }
      total += terrain.first_contact(sprites[body.sprite], body.at, offset)?.at.x else 0
    }
  }

  report("shot", Clock.monotonic() - start, 20 * body_count, total)
}
