// Times a busy digging game, in a terrain of 8,192 by 4,096 pixels. In each frame, 20,000 walkers
// move and look at the ground under them, 10,000 bits of debris bounce, 2,000 shots are fired, and
// 400 brushes carve or fill.
//
// Each job prints a checksum of all its answers, so that two builds can be compared. An argument
// sets the number of frames.

import math
import pixelmask { Contact, Gait, Mask, Moved, Offset, Point, Surface, Terrain }
import random { Rng }

const width = 8192
const height = 4096
const walker_count = 20_000
const debris_count = 10_000
const shots_per_frame = 2000
const carves_per_frame = 300
const fills_per_frame = 100

// A walker on the ground presses down by `grip` pixels a frame, to follow slopes downhill.
data Walker { sprite: Size, at: Point, speed_x: Int, speed_y: Int, grip: Int }
data Debris { sprite: Size, at: Point, speed_x: Int, speed_y: Int, frames_left: Int }

type Job { name: Text, time: Duration = 0s, calls: Int = 0, checksum: u64 = 0 }

fn Job.add(edit self, answer: Int) { @checksum = @checksum *% 31 +% u64.wrap(answer) }

fn Job.add_contact(edit self, contact: Contact?) {
  @add(if contact is some(hit) { (hit.at.x * height + hit.at.y) * 4 + Int(hit.side) } else { 0 })
}

fn Job.add_move(edit self, moved: Moved) {
  @add((moved.at.x * height + moved.at.y) * 4 + 2 * Int(moved.blocked_x) + Int(moved.blocked_y))
  @add_contact(moved.first_contact)
}

fn Job.add_surface(edit self, surface: Surface?) {
  Surface { pixel, normal } = surface else return
  @add(pixel.x * height + pixel.y)
  @checksum = @checksum +% normal.x.bits() +% u64(3) *% normal.y.bits()
}

fn Job.time_calls<E>(edit self, calls: Int, work: fn(edit Job) fails E) {
  start = Clock.monotonic()
  work(edit self)
  @time += Clock.monotonic() - start
  @calls += calls
}

// Sky, and then rolling hills with caves in them. Thin walls and shelves cross the caves.
fn landscape() -> Mask {
  wave = List.filled_by(
    1024,
    i => (100.0 * (F64(i) * math.tau / 1024.0).sin()).to_int_clamped(-100, 100),
  )
  tops = List.filled_by(width, x => 1000 + 2 * wave[x / 2 % 1024] + wave[x * 3 % 1024] / 3)
  Mask.of_pixels(width, height, (x, y) => {
    if y < tops[x] { return false }
    rock = wave[(2 * x + wave[(2 * y) & 1023]) & 1023] * wave[(3 * y + wave[x & 1023]) & 1023]
    rock < 2000 or x & 511 == 0 or y & 511 == 0
  })
}

// A head, a body and two legs, with a ragged outline and a few holes.
fn figure(edit rng: Rng, wide: Size, tall: Size) -> Mask {
  Mask.of_pixels(wide, tall, (x, y) => {
    from_side = min(x, wide - 1 - x)
    is_beside_head = y < tall / 4 and from_side < wide / 4
    is_between_legs = y > 3 * tall / 4 and from_side > wide / 3
    not is_beside_head
      and not is_between_legs
      and rng.chance(if from_side < 2 { 0.6 } else { 0.97 })
  })
}

fn any_place(edit rng: Rng) -> Point { Point { x: rng.below(width), y: rng.below(height) } }

fn is_lost(at: Point) -> Bool { at.x < 0 or at.x >= width or at.y >= height }

// Finds a clear place, and drops the sprite from there to the ground.
fn landing_place(edit rng: Rng, terrain: Terrain, sprite: Mask) -> Point {
  loop {
    at = any_place(edit rng)
    if terrain.overlaps(sprite, at) { continue }
    if terrain.first_contact(sprite, at, Offset { x: 0, y: height }) is some(hit) { return hit.at }
  }
}

fn new_walker(edit rng: Rng, terrain: Terrain, sprites: [Mask]) -> Walker {
  sprite = rng.below(sprites.size)
  at = landing_place(edit rng, terrain, sprites[sprite])
  Walker { sprite, at, speed_x: rng.below(9) - 4, speed_y: 1, grip: 1 + rng.below(12) }
}

// Debris is thrown from a walker.
fn new_debris(edit rng: Rng, walkers: [Walker]) -> Debris {
  Debris {
    sprite: rng.below(3),
    at: walkers[rng.below(walkers.size)].at,
    speed_x: rng.below(41) - 20,
    speed_y: rng.below(41) - 20,
    frames_left: 20 + rng.below(60),
  }
}

// A walker falls, walks and turns around at walls. If it's been buried, it digs itself out.
fn walk(edit walker: Walker, edit terrain: Terrain, sprite: Mask, edit job: Job) {
  offset = Offset { x: walker.speed_x, y: walker.speed_y }
  moved = terrain.move(sprite, walker.at, offset, Gait { max_step: 4 }) catch _ {
    job.add(terrain.carve(sprite, walker.at))
    return
  }

  job.add_move(moved)
  walker.at = moved.at
  walker.speed_x = if moved.blocked_x { -walker.speed_x } else { walker.speed_x }
  walker.speed_y = if moved.blocked_y { walker.grip } else { min(walker.speed_y + 1, 12) }
}

// Debris falls and bounces, until it's buried or its time is up.
fn tumble(edit bit: Debris, terrain: Terrain, sprite: Mask, edit job: Job) {
  moved = terrain.move(sprite, bit.at, Offset { x: bit.speed_x, y: bit.speed_y }) catch _ {
    bit.frames_left = 0
    return
  }

  job.add_move(moved)
  bit.at = moved.at
  bit.speed_x = if moved.blocked_x { -bit.speed_x * 3 / 4 } else { bit.speed_x }
  bit.speed_y = if moved.blocked_y { -bit.speed_y * 3 / 4 } else { min(bit.speed_y + 1, 20) }
  bit.frames_left -= 1
}

fn shoot(terrain: Terrain, shell: Mask, from: Point, offset: Offset, edit job: Job) {
  contact = terrain.first_contact(shell, from, offset) catch _ { return }
  job.add_contact(contact)
  if contact is some(hit) { job.add_surface(terrain.surface(shell, hit.at, hit.side)) }
}

fn beside(edit rng: Rng, walker: Walker, brush: Mask) -> Point {
  Point {
    x: walker.at.x - brush.width / 2 + rng.below(81) - 32,
    y: walker.at.y - brush.height / 2 + rng.below(65) - 24,
  }
}

fn main() {
  frames = Env.args().first()?.to_int() else 1000
  var rng = random.new(1)
  start = Clock.monotonic()
  var terrain = Terrain.new(landscape())
  Console.print("build: {Clock.monotonic() - start}")

  sprites = [
    Mask.rectangle(4, 4),
    Mask.rectangle(8, 14),
    Mask.rectangle(14, 28),
    Mask.rectangle(24, 40),
    Mask.disc(6),
    Mask.disc(10),
    Mask.disc(16),
    Mask.disc(24),
    figure(edit rng, 7, 12),
    figure(edit rng, 12, 20),
    figure(edit rng, 16, 30),
    figure(edit rng, 24, 40),
  ]

  specks = [Mask.disc(1), Mask.disc(2), Mask.disc(3)]
  discs = List.filled_by(57, i => Mask.disc(8 + i))
  planks = List.filled_by(57, i => Mask.rectangle(8 + i, 1 + i % 6))
  headings = List.filled_by(1024, i => {
    angle = F64(i) * math.tau / 1024.0
    (angle.cos(), angle.sin())
  })

  var walkers = List.filled_by(walker_count, _ => new_walker(edit rng, terrain, sprites))
  var debris = List.filled_by(debris_count, _ => new_debris(edit rng, walkers))
  var edits = Job { name: "edit" }, walks = Job { name: "walker" }, looks = Job { name: "surface" }
  var tumbles = Job { name: "debris" }, shots = Job { name: "shot" }, standing = 0

  for _ in 0..frames {
    edits.time_calls(carves_per_frame + fills_per_frame, (edit job) => {
      for i in 0..carves_per_frame + fills_per_frame {
        is_carve = i < carves_per_frame
        brush = if is_carve or i % 2 == 0 { discs[rng.below(57)] } else { planks[rng.below(57)] }
        at = if rng.chance(if is_carve { 0.7 } else { 0.3 }) {
          beside(edit rng, walkers[rng.below(walker_count)], brush)
        } else {
          any_place(edit rng)
        }

        job.add(if is_carve { terrain.carve(brush, at) } else { terrain.fill(brush, at) })
      }
    })

    walks.time_calls(walker_count, (edit job) => {
      for edit walker in walkers {
        walk(edit walker, edit terrain, sprites[walker.sprite], edit job)
        if is_lost(walker.at) { walker = new_walker(edit rng, terrain, sprites) }
      }
    })

    looks.time_calls(walker_count, (edit job) => {
      for walker in walkers {
        floor = terrain.surface(sprites[walker.sprite], walker.at, :down)
        job.add_surface(floor)
        standing += Int(floor is not none)
      }
    })

    tumbles.time_calls(debris_count, (edit job) => {
      for edit bit in debris {
        tumble(edit bit, terrain, specks[bit.sprite], edit job)
        if bit.frames_left == 0 or is_lost(bit.at) { bit = new_debris(edit rng, walkers) }
      }
    })

    shots.time_calls(shots_per_frame, (edit job) => {
      for i in 0..shots_per_frame {
        (x, y) = headings[rng.below(headings.size)]
        length = F64(50 + rng.below(1951))
        offset = Offset {
          x: (x * length).to_int_clamped(-2000, 2000),
          y: (y * length).to_int_clamped(-2000, 2000),
        }

        shoot(terrain, specks[i % 3], walkers[rng.below(walker_count)].at, offset, edit job)
      }
    })
  }

  for job in [edits, walks, looks, tumbles, shots] {
    each_call = (job.time.float_seconds() * 1e9 / F64(job.calls)).to_fixed(0)
    Console.print("{job.name}: {each_call} ns each, {job.time} in all (checksum {job.checksum})")
  }

  Console.print("{100 * standing / looks.calls}% of the walkers were on the ground")
  Console.print("{100 * terrain.ground.solid_count() / (width * height)}% of the terrain is left")
  Console.print("in all: {Clock.monotonic() - start}")
}
