import pixelmask { Buried, Mask, Offset, Terrain, Walked }
import random

import ./fixtures { at, box, floor_and, ground, on_floor }
import ./plain { Grid, places_near }
import ./scenes {
  any_diggings, any_game_sprite, any_landscape, any_lumpy_sprite, any_noise, any_place,
}

test "a body is lifted out of sand if the reach allows, and can then walk" {
  terrain = floor_and((_, y) => y >= 18)
  expect terrain.push_out(box, on_floor, each(8, 2)) == at(10, 12)
  expect terrain.push_out(box, on_floor, each(1, 0)) is none
  expect terrain.walk(box, on_floor, 300) fails Buried {}
  expect terrain.move(box, on_floor, Offset { x: 0, y: -2 }) fails Buried {}
  expect terrain.walk(box, at(10, 12), 300) == Walked { at: at(13, 12), unspent: 0, ending: :done }
}

test "a brick shoves a body aside, and isn't spoiled" {
  terrain = floor_and((x, y) => 13 <= x <= 22 and y >= 10)
  expect terrain.push_out(box, on_floor, 8) == at(9, 14)
  expect terrain.ground.solid_count() == 80 * 100 + 10 * 10
}

test "of two pushes that are equally short, the higher is taken" {
  expect floor_and((x, y) => 12 <= x <= 21 and y >= 18).push_out(box, on_floor, 8) == at(10, 12)
}

test "of two pushes that are equally short and high, the left one is taken" {
  (terrain, wide) = (floor_and((x, y) => x == 12 and y == 16), Mask.rectangle(5, 6))
  expect terrain.push_out(wide, on_floor, 8) == at(7, 14)
  expect terrain.push_out(wide, on_floor, 2) is none
}

test "a push out of a corner is as long as its two parts together" {
  terrain = floor_and((x, y) => y == 19 or x >= 13)
  expect terrain.push_out(box, on_floor, each(8, 2)) == at(9, 13)
  expect terrain.push_out(box, on_floor, 1) is none
}

test "a ceiling pushes a body down into the air" {
  expect ground((_, y) => y <= 14 or y >= 30).push_out(box, on_floor, 8) == at(10, 15)
}

test "a body that's already clear stays where it is" {
  (from, reach) = (each(on_floor, at(10, 3)), each(0, 64))
  expect floor_and((_, _) => false).push_out(box, from, reach) == from
}

test "only a sprite's solid pixels are buried" {
  terrain = floor_and((x, y) => x == 11 and y == 11)
  expect terrain.push_out(Mask.parse("###\n#.#\n###"), at(10, 10), 8) == at(10, 10)
  expect terrain.push_out(Mask.empty(4, 6), at(10, 50), 8) == at(10, 50)
}

test "the only way out of solid rock is over the terrain's edge" {
  rock = ground((_, _) => true)
  expect rock.push_out(box, at(48, 47), 8) is none
  expect rock.push_out(box, at(-3, 40), 8) == at(-4, 40)
  expect rock.push_out(box, at(48, 47), 64) == at(-4, 47)
}

test "the longest push is 64 pixels, in any direction" {
  (x, y) = each((0, -64), (-64, 0), (64, 0), (0, 64), (-1, -63), (32, -32), (-63, 1), (20, 44))
  var rock = Terrain.new(Mask.rectangle(200, 200))
  _ = rock.carve(box, at(100 + x, 100 + y))
  expect rock.push_out(box, at(100, 100), 64) == at(100 + x, 100 + y)
  expect rock.push_out(box, at(100, 100), 63) is none
}

test "a body is clear in the farthest place that it may start" {
  from = at(each(-(1 << 62), 10, 1 << 62), each(-(1 << 62), 1 << 62))
  expect ground((_, _) => true).push_out(box, from, 64) == from
}

test "a body between a brick and a thin wall goes over the brick, and not through the wall" {
  terrain = floor_and((x, y) => x == 9 or x >= 11 and y >= 10)
  expect not terrain.overlaps(box, at(5, 14))
  expect terrain.push_out(box, on_floor, 9) is none
  expect terrain.push_out(box, on_floor, each(10, 64)) == at(10, 4)
}

test "a body isn't pushed through a diagonal wall" {
  terrain = ground((x, y) => x + y == 23 or x + y >= 30)
  expect not terrain.overlaps(box, at(10, 4))

  // The gap between the wall and the rock leads out, but the body doesn't fit it.
  expect terrain.push_out(box, on_floor, each(22, 64)) is none
}

test "sand under a low ceiling doesn't push a body through the ceiling or the floor" {
  depth = each(1..6)
  terrain = ground((_, y) => y == 13 or 20 - depth <= y <= 20)
  expect terrain.push_out(box, at(48, 14), 51) is none
  expect terrain.push_out(box, at(48, 14), 52) == at(-4, 14)
}

test "a body that's wholly buried comes out of its heap, but not through a wall beyond it" {
  terrain = floor_and((x, y) => x == 7 or x >= 9 and y >= 5)
  expect not terrain.overlaps(box, at(3, 14))
  expect terrain.push_out(box, on_floor, 64) == at(10, -1)
}

test "a body that's wholly buried leaves through a floor only if its sand touches it" {
  joined = ground((_, y) => 5 <= y <= 20)
  expect joined.push_out(box, on_floor, 7) == at(10, 21)
  expect joined.push_out(box, on_floor, 6) is none

  apart = ground((_, y) => 5 <= y <= 19 or y == 21)
  expect not apart.overlaps(box, at(10, 22))
  expect apart.push_out(box, on_floor, 8) is none
}

test "a wall that's built through a body lets it out on the nearer side" {
  expect floor_and((x, _) => x == 11).push_out(box, on_floor, 8) == at(12, 14)
  expect floor_and((x, _) => x == 12).push_out(box, on_floor, 8) == at(8, 14)
}

test "a wall stops a large body if it's in the way of just one corner" {
  (giant, row) = (Mask.rectangle(40, 20), each(40, 59))
  terrain = ground((x, y) => x == 71 and y == row or 25 <= x <= 69 or y < 40 or y >= 60)
  expect not terrain.overlaps(giant, at(72, 40))
  expect terrain.push_out(giant, at(30, 40), 44) is none
  expect terrain.push_out(giant, at(30, 40), 45) == at(-15, 40)
}

test "a body in one piece brushes past ground, if it ends touching where it was" {
  (terrain, ring) = (floor_and((x, y) => x == y and 10 <= x <= 11), Mask.parse("###\n#.#\n###"))
  expect terrain.push_out(ring, at(10, 10), 8) == at(12, 10)
}

test "a plank that's built across a round body lets it out on the far side" {
  terrain = floor_and((_, y) => y == 6)
  expect terrain.push_out(Mask.disc(16), at(40, 4), 16) == at(40, -10)
}

test "a body in two pieces doesn't have one of them pushed through a wall" {
  terrain = ground((x, y) => x == 11 or x >= 13 or not 9 <= y <= 11)
  pair = Mask.parse("#.##")
  expect not terrain.overlaps(pair, at(7, 10))
  expect terrain.push_out(pair, at(10, 10), 8) is none
}

test "a body with a pixel in the open stays in its room, whatever is thrown in" (seed: u32) {
  var rng = random.new(seed)
  (radius, is_diamond) = (10 + rng.below(4), rng.chance(0.5))
  var terrain = ground((x, y) => rings_out(x, y, is_diamond) == radius)
  for _ in 0..12 {
    _ = terrain.fill(Mask.disc(1 + rng.below(12)), at(35 + rng.below(22), 35 + rng.below(22)))
    from = at(46 + rng.below(5), 46 + rng.below(4))
    plain = Grid.of_pixels(70, 70, (x, y) => terrain.ground.is_solid(x, y))
    if List
        .filled_by(4 * 6, i => at(from.x + i % 4, from.y + i / 4))
        .all(it => plain.is_packed(it)) {
      continue
    }

    to = terrain.push_out(box, from, 64) else continue
    expect not terrain.overlaps(box, to)
    expect rings_out(to.x, to.y, is_diamond) < radius
  }
}

fn rings_out(x: Int, y: Int, is_diamond: Bool) -> Int {
  (across, down) = ((x - 50).abs(), (y - 50).abs())
  if is_diamond { across + down } else { max(across, down) }
}

test "push-outs agree with the plain version" (seed: u32) {
  var rng = random.new(seed)
  plain = match rng.below(3) {
    0 => any_diggings(edit rng)
    1 => any_landscape(edit rng)
    else => any_noise(edit rng, 70, 40)
  }

  terrain = Terrain.new(plain.mask())
  for _ in 0..8 {
    sprite = if rng.chance(0.2) { any_game_sprite(edit rng) } else { any_lumpy_sprite(edit rng) }
    (from, reach) = (any_place(edit rng, plain, sprite), rng.below(13))
    expect terrain.push_out(sprite.mask(), from, reach) == plain.push_out(sprite, from, reach)
  }
}

test "a box takes the nearest clear place if that overlaps its own, and nothing pinches it" (
  seed: u32,
) {
  var rng = random.new(seed)
  plain = if rng.chance(0.5) { any_landscape(edit rng) } else { any_noise(edit rng, 70, 40) }
  terrain = Terrain.new(plain.mask())
  for _ in 0..20 {
    sprite = Grid.of_pixels(1 + rng.below(8), 1 + rng.below(10), (_, _) => true)
    from = any_place(edit rng, plain, sprite)
    nearest = places_near(from, 8).first_where(to => not plain.overlaps(sprite, to)) else continue
    shares_pixel =
      (nearest.x - from.x).abs() < sprite.width and (nearest.y - from.y).abs() < sprite.height

    // A push along both axes turns a corner, and may meet other ground whichever way it goes.
    var others = copy plain
    _ = others.paint(sprite, from, solid: false)
    corners = [at(nearest.x, from.y), at(from.x, nearest.y)]
    if shares_pixel and corners.any(corner => not others.overlaps(sprite, corner)) {
      expect terrain.push_out(sprite.mask(), from, 8) == nearest
    }
  }
}
