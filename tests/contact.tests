import pixelmask { Buried, Contact, Mask, Offset, Point, Terrain }
import random

import ./fixtures { dot, fastest }
import ./plain { steps_of }
import ./scenes {
  any_diggings, any_game_sprite, any_landscape, any_lumpy_sprite, any_offset, any_place,
  any_tiny_sprite,
}

test "a round body meets a corner that its box would have met sooner" {
  terrain = Terrain.new(Mask.parse("#"))
  contact = terrain.first_contact(Mask.disc(4), Point { x: 0, y: -9 }, Offset { x: 0, y: 20 })
  expect contact == Contact { at: Point { x: 0, y: -3 }, side: :down }
}

test "a move that ends beside the ground makes no contact" {
  terrain = Terrain.new(Mask.parse("...#"))
  expect terrain.first_contact(dot, Point { x: 0, y: 0 }, Offset { x: 2, y: 0 }) is none
}

test "a body that starts in the ground is refused, even if it stays still" {
  terrain = Terrain.new(Mask.parse("#.."))
  offset = Offset { x: each(0, 2, fastest), y: 0 }
  expect terrain.first_contact(dot, Point { x: 0, y: 0 }, offset) fails Buried {}
}

test "the fastest shot from far away hits a single pixel" {
  var terrain = Terrain.new(Mask.empty(1000, 1000))
  _ = terrain.fill(dot, Point { x: 500, y: 500 })
  from = Point { x: 500 - (1 << 30), y: 500 - (1 << 30) }
  offset = Offset { x: fastest, y: fastest }
  contact = terrain.first_contact(dot, from, offset)
  expect contact == Contact { at: Point { x: 500, y: 499 }, side: :down }

  _ = terrain.carve(dot, Point { x: 500, y: 500 })
  expect terrain.first_contact(dot, from, offset) is none
}

test "a shot can't pass between the pixels of a diagonal wall" {
  terrain = Terrain.new(Mask.of_pixels(40, 40, (x, y) => x + y == 39))
  speed = each(25, 26, 1000, fastest)
  from = Point { x: each(2, 3), y: 2 }
  expect terrain.first_contact(dot, from, Offset { x: speed, y: speed }) is some(contact)
    and contact.at.x + contact.at.y == 38
}

test "first contacts agree with the plain version" (seed: u32) {
  var rng = random.new(seed)
  plain = any_landscape(edit rng)
  terrain = Terrain.new(plain.mask())
  for _ in 0..20 {
    sprite = any_lumpy_sprite(edit rng)
    from = any_place(edit rng, plain, sprite)
    offset = any_offset(edit rng)
    if plain.overlaps(sprite, from) {
      expect terrain.first_contact(sprite.mask(), from, offset) fails Buried {}
    } else {
      expected = plain.first_contact(sprite, from, offset)
      expect terrain.first_contact(sprite.mask(), from, offset) == expected
    }
  }
}

test "long shots from far away agree with the plain version" (seed: u32) {
  var rng = random.new(seed)
  plain = if rng.chance(0.5) { any_diggings(edit rng) } else { any_landscape(edit rng) }
  terrain = Terrain.new(plain.mask())
  for _ in 0..4 {
    sprite = if rng.chance(0.8) { any_tiny_sprite(edit rng) } else { any_game_sprite(edit rng) }
    most = if sprite.width * sprite.height < 10 { 4200 } else { 200 }
    (x, y) = (rng.below(2 * most) - most, rng.below(2 * most) - most)
    offset = Offset { x: x / [1, 1, 50, 9999][rng.below(4)], y: y / [1, 1, 50, 9999][rng.below(4)] }

    // The shot passes through this place.
    aim = any_place(edit rng, plain, sprite)
    percent = rng.below(101)
    from = Point { x: aim.x - offset.x * percent / 100, y: aim.y - offset.y * percent / 100 }
    if plain.overlaps(sprite, from) { continue }
    expected = plain.first_contact(sprite, from, offset)
    expect terrain.first_contact(sprite.mask(), from, offset) == expected
  }
}

test "a shot gets down a tunnel that's exactly its path, as far as a pixel that's put back" (
  x: i8,
  y: i8,
  plug: u8,
) {
  (width, height) = (Int(x).abs() + 5, Int(y).abs() + 5)
  (from, offset) = (Point { x: 2 - min(Int(x), 0), y: 2 - min(Int(y), 0) }, Offset { x, y })
  var is_rock = List.filled(width * height, true), at = from, stops = List<Contact>()
  is_rock[at.y * width + at.x] = false
  for side in steps_of(offset) {
    stops.push(Contact { at, side })
    at = at.toward(side)
    is_rock[at.y * width + at.x] = false
  }

  var terrain =
    Terrain.new(Mask.of_pixels(width, height, (column, row) => is_rock[row * width + column]))
  expect terrain.first_contact(dot, from, offset) is none
  if stops.is_empty() { return }
  stop = stops[plug % stops.size]
  _ = terrain.fill(dot, stop.at.toward(stop.side))
  expect terrain.first_contact(dot, from, offset) == stop
}

// With nothing else nearby, the shot skips over tiles until the last moment.
test "a shot hits a lone pixel that one of its corners only just touches" (seed: u32) {
  set_time_limit(120s)
  var rng = random.new(seed), terrain = Terrain.new(Mask.empty(700, 700))
  (width, height) = (1 + rng.below([3, 24][rng.below(2)]), 1 + rng.below([3, 48][rng.below(2)]))
  sprite = Mask.rectangle(width, height)
  from = Point { x: 330 + rng.below(8), y: 330 + rng.below(8) }
  offset = Offset { x: rng.below(601) - 300, y: (rng.below(601) - 300) / [1, 40][rng.below(2)] }
  var places: List<Point> = [from]
  steps = steps_of(offset)
  for side in steps { places.push(places[places.size - 1].toward(side)) }

  for _ in 0..10 {
    near = places[rng.below(places.size)]
    speck = Point {
      x: near.x + rng.below(2) * (width - 1),
      y: near.y + rng.below(2) * (height - 1),
    }

    blocked = places.find_where(at => 0 <= speck.x - at.x < width and 0 <= speck.y - at.y < height)
    _ = terrain.fill(dot, speck)
    if blocked is some(i) and i > 0 {
      expected = Contact { at: places[i - 1], side: steps[i - 1] }
      expect terrain.first_contact(sprite, from, offset) == expected
    } else {
      expect terrain.first_contact(sprite, from, offset) fails Buried {}
    }

    _ = terrain.carve(dot, speck)
  }
}
