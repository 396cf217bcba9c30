// Compares the two ways of moving a body, on far more moves and walks than the plain version has
// time for. A small sprite moves on boards, and the same sprite with empty columns added moves a
// step at a time.

import pixelmask { Direction, Gait, Mask, Offset, Point, Terrain, WalkOptions }
import random { Rng }

const size = 1000
const bodies = 4000
const moves_per_body = 50

fn ensure(holds: Bool, job: Str, at: Point) {
  if not holds { panic("the two ways differ in {job} from {at}") }
}

fn any_sprite_for_boards(edit rng: Rng) -> Mask {
  most = [3, 10, 24][rng.below(3)]
  if rng.chance(0.3) { return Mask.disc(1 + rng.below(most)) }
  density = [1.0, 0.9, 0.4][rng.below(3)]
  Mask.of_pixels(1 + rng.below(most), 1 + rng.below(2 * most), (_, _) => rng.chance(density))
}

// It may be a little beyond the terrain's edges.
fn any_place(edit rng: Rng) -> Point {
  Point { x: rng.below(size + 100) - 70, y: rng.below(size + 100) - 70 }
}

fn any_offset(edit rng: Rng, most: Int) -> Offset {
  Offset { x: rng.below(2 * most + 1) - most, y: rng.below(2 * most + 1) - most }
}

fn any_gait(edit rng: Rng) -> Gait {
  Gait {
    max_step: [0, 1, 2, 4, 4, 4, 7, 30][rng.below(8)],
    max_grade: [1, 50, 99, 100, 100, 100, 199, 200, 450, 3000][rng.below(10)],
  }
}

// Adds pits, humps, planks and specks.
fn dig(edit terrain: Terrain, edit rng: Rng) {
  _ = terrain.carve(Mask.disc(8 + rng.below(80)), any_place(edit rng))
  _ = terrain.fill(Mask.disc(1 + rng.below(50)), any_place(edit rng))
  _ = terrain.fill(Mask.rectangle(1 + rng.below(40), 1), any_place(edit rng))
  _ = terrain.fill(Mask.rectangle(1, 1 + rng.below(9)), any_place(edit rng))
}

fn main() {
  var rng = random.new(5), terrain = Terrain.new(Mask.empty(size, size)), contacts = 0, slopes = 0
  for _ in 0..bodies {
    dig(edit terrain, edit rng)
    sprite = any_sprite_for_boards(edit rng)
    padded = Mask.of_pixels(33, sprite.height, (x, y) => sprite.is_solid(x, y))
    gait = any_gait(edit rng)
    var at = any_place(edit rng)
    _ = terrain.carve(sprite, at)
    at = terrain.first_contact(sprite, at, Offset { x: 0, y: size })?.at else at

    for _ in 0..moves_per_body {
      shot = any_offset(edit rng, [30, 300, 4096][rng.below(3)])
      contact = terrain.first_contact(sprite, at, shot)
      ensure(contact == terrain.first_contact(padded, at, shot), "a shot", at)

      walk = Offset { x: rng.below(9) - 4, y: rng.below(13) }
      offset = if rng.chance(0.7) { walk } else { any_offset(edit rng, 31) }
      moved = terrain.move(sprite, at, offset, gait)
      ensure(moved == terrain.move(padded, at, offset, gait), "a move", at)
      contacts += Int(moved.first_contact is not none)

      at = moved.at
      distance = any_offset(edit rng, [500, 5000][rng.below(2)]).x
      options = WalkOptions { stop_at_brinks: rng.chance(0.5), even_pace: rng.chance(0.5) }
      walked = terrain.walk(sprite, at, distance, gait, options)
      ensure(walked == terrain.walk(padded, at, distance, gait, options), "a walk", at)
      slopes += Int(walked.at.y != at.y)

      for side in Direction.all {
        ensure(
          terrain.surface(sprite, at, side) == terrain.surface(padded, at, side),
          "a surface",
          at,
        )
      }
    }
  }

  if contacts < bodies * moves_per_body / 3 { panic("too few of the moves met the ground") }
  Console.print("{bodies * moves_per_body} moves agreed, and {contacts} of them met the ground")
  if slopes < bodies * moves_per_body / 20 { panic("too few of the walks went up or down") }
  Console.print("As many walks agreed, and {slopes} of them went up or down")
}
