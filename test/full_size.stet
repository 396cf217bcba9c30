// Checks the rules at the size of a large game, where every level of the summary is in use. 5,000
// bodies each have a room whose walls are one pixel thick, and are thrown around at any speed while
// rubble is added and dug away. Each that's buried tries the longest push-out. Then a body walks a
// million pixels over hills, and back.

import pixelmask { Gait, Mask, Offset, Point, Terrain, WalkOptions, Walked }
import random { Rng }

const room_size = 150
const columns = 100
const rows = 50
const frames = 20

data Body { room: Point, at: Point }

fn ensure(holds: Bool, rule: Str) {
  if not holds { panic("broken rule: {rule}") }
}

fn any_distance(edit rng: Rng) -> Int {
  most = 1 << rng.below(32)
  rng.below(2 * most + 1) - most
}

fn is_clear(ground: Mask, sprite: Mask, at: Point) -> Bool {
  for y in 0..sprite.height {
    for x in 0..sprite.width {
      if sprite.is_solid(x, y) and ground.is_solid(at.x + x, at.y + y) { return false }
    }
  }

  true
}

fn throw(edit body: Body, terrain: Terrain, edit rng: Rng, sprite: Mask) {
  offset = Offset { x: any_distance(edit rng), y: any_distance(edit rng) }
  body.at = terrain.move(sprite, body.at, offset, Gait { max_step: rng.below(9) }).at
  ensure_in_room(body, terrain, sprite)

  distance = 100 * any_distance(edit rng)
  body.at = terrain.walk(sprite, body.at, distance, Gait { max_step: rng.below(9) }).at
  ensure_in_room(body, terrain, sprite)
}

// Says whether the body was pushed. One with no pixel in the open may dig through a wall that its
// rubble touches, so it needn't stay in its room.
fn try_push(body: Body, terrain: Terrain, sprite: Mask) -> Bool {
  buried_pixels = count_buried(terrain.ground, sprite, body.at)
  to = terrain.push_out(sprite, body.at, 64) else return false
  ensure(is_clear(terrain.ground, sprite, to), "a body that's pushed out ends clear")
  ensure((to.x - body.at.x).abs() + (to.y - body.at.y).abs() <= 64, "a push is within its reach")
  ensure((to == body.at) == (buried_pixels == 0), "only a buried body is pushed")
  if buried_pixels < sprite.solid_count() {
    ensure_in_room(Body { ..body, at: to }, terrain, sprite)
  }

  to != body.at
}

fn count_buried(ground: Mask, sprite: Mask, at: Point) -> Int {
  var count = 0
  for y in 0..sprite.height {
    for x in 0..sprite.width {
      count += Int(sprite.is_solid(x, y) and ground.is_solid(at.x + x, at.y + y))
    }
  }

  count
}

fn ensure_in_room(body: Body, terrain: Terrain, sprite: Mask) {
  ensure(is_clear(terrain.ground, sprite, body.at), "a body ends clear")
  ensure(0 < body.at.x - body.room.x < room_size, "a body stays between its walls")
  ensure(0 < body.at.y - body.room.y < room_size, "a body stays between its floor and ceiling")
}

// The longest walk goes over every hill to the terrain's far end.
fn cross_the_hills(sprite: Mask) {
  width = 1_000_000
  terrain = Terrain.new(Mask.of_pixels(width, 32, (x, y) => y > (x % 60 - 30).abs()))
  (gait, options) =
    (Gait { max_step: 1 << 31 }, WalkOptions { stop_at_brinks: true, even_pace: true })
  from = terrain.move(sprite, Point { x: 30, y: -sprite.height }, Offset { x: 0, y: 9 }, gait).at
  walked = terrain.walk(sprite, from, 100 << 31, gait, options)
  ensure(
    walked.ending is :brink and walked.at.x == width - 1,
    "a walk gets to the end of the ground",
  )

  back = terrain.walk(sprite, walked.at, walked.unspent - (100 << 31), gait, options)
  ensure(back == Walked { at: from, unspent: 0, ending: :done }, "a walk can be walked back")
}

fn main() {
  var terrain = Terrain.new(Mask.empty(columns * room_size + 1, rows * room_size + 1))
  var solid = 0, pushes = 0, rng = random.new(7)
  wall = Mask.rectangle(1, terrain.ground.height)
  floor = Mask.rectangle(terrain.ground.width, 1)
  for x in 0..=columns {
    solid += terrain.fill(wall, Point { x: x * room_size, y: 0 })
  }

  for y in 0..=rows {
    solid += terrain.fill(floor, Point { x: 0, y: y * room_size })
  }

  var bodies = List.filled_by(columns * rows, i => {
    room = Point { x: i % columns * room_size, y: i / columns * room_size }
    Body { room, at: Point { x: room.x + 70, y: room.y + 70 } }
  })

  (sprite, rubble) = (Mask.disc(7), Mask.disc(30))
  for _ in 0..frames {
    for edit body in bodies {
      room_left = room_size - rubble.width
      spot = Point {
        x: body.room.x + 1 + rng.below(room_left),
        y: body.room.y + 1 + rng.below(room_left),
      }

      solid += if rng.chance(0.4) {
        terrain.fill(rubble, spot)
      } else {
        -terrain.carve(rubble, spot)
      }

      pushes += Int(try_push(body, terrain, sprite))
      solid -= terrain.carve(sprite, body.at)
      throw(edit body, terrain, edit rng, sprite)
    }

    ensure(solid == terrain.ground.solid_count(), "every changed pixel is counted")
  }

  cross_the_hills(Mask.rectangle(4, 6))
  cross_the_hills(Mask.rectangle(40, 60))
  Console.print("{frames * bodies.size} moves and as many walks kept the rules")
  ensure(pushes >= 100, "enough bodies are buried to test push-outs")
  Console.print("So did {pushes} push-outs")
}
