import pixelmask { Buried, Mask, Offset, Point, Terrain, Walked }

const box = Mask.rectangle(4, 6)
const start = Point { x: 10, y: 14 }

fn at(x: Int, y: Int) -> Point { Point { x, y } }

fn ground(is_solid: fn(Int, Int) -> Bool) -> Terrain {
  Terrain.new(Mask.of_pixels(100, 100, is_solid))
}

fn floor_and(is_solid: fn(Int, Int) -> Bool) -> Terrain {
  ground((x, y) => y >= 20 or is_solid(x, y))
}

test "a body is lifted out of sand if the reach allows, and can then walk" {
  terrain = floor_and((_, y) => y >= 18)
  expect terrain.push_out(box, start, each(8, 2)) == at(10, 12)
  expect terrain.push_out(box, start, each(1, 0)) is none
  expect terrain.walk(box, start, 300) fails Buried {}
  expect terrain.move(box, start, Offset { x: 0, y: -2 }) fails Buried {}
  expect terrain.walk(box, at(10, 12), 300) == Walked { at: at(13, 12), unspent: 0, ending: :done }
}

test "a brick shoves a body aside, and isn't spoiled" {
  terrain = floor_and((x, y) => 13 <= x <= 22 and y >= 10)
  expect terrain.push_out(box, start, 8) == at(9, 14)
  expect terrain.ground.solid_count() == 80 * 100 + 10 * 10
}

test "of two pushes that are equally short, the higher is taken" {
  expect floor_and((x, y) => 12 <= x <= 21 and y >= 18).push_out(box, start, 8) == at(10, 12)
}

test "of two pushes that are equally short and high, the left one is taken" {
  (terrain, wide) = (floor_and((x, y) => x == 12 and y == 16), Mask.rectangle(5, 6))
  expect terrain.push_out(wide, start, 8) == at(7, 14)
  expect terrain.push_out(wide, start, 2) is none
}

test "a push out of a corner is as long as its two parts together" {
  terrain = floor_and((x, y) => y == 19 or x >= 13)
  expect terrain.push_out(box, start, each(8, 2)) == at(9, 13)
  expect terrain.push_out(box, start, 1) is none
}

test "a ceiling pushes a body down into the air" {
  expect ground((_, y) => y <= 14 or y >= 30).push_out(box, start, 8) == at(10, 15)
}

test "a body that's already clear stays where it is" {
  (from, reach) = (each(start, at(10, 3)), each(0, 64))
  expect floor_and((_, _) => false).push_out(box, from, reach) == from
}

test "only a sprite's solid pixels are buried" {
  terrain = floor_and((x, y) => x == 11 and y == 11)
  expect terrain.push_out(Mask.parse("###\n#.#\n###"), at(10, 10), 8) == at(10, 10)
  expect terrain.push_out(Mask.empty(4, 6), at(10, 50), 8) == at(10, 50)
}

test "the only way out of solid rock is over the terrain's edge" {
  rock = ground((_, _) => true)
  expect rock.push_out(box, at(48, 47), 8) is none
  expect rock.push_out(box, at(-3, 40), 8) == at(-4, 40)
  expect rock.push_out(box, at(48, 47), 64) == at(-4, 47)
}

test "the longest push is 64 pixels, in any direction" {
  (x, y) = each((0, -64), (-64, 0), (64, 0), (0, 64), (-1, -63), (32, -32), (-63, 1), (20, 44))
  var rock = Terrain.new(Mask.rectangle(200, 200))
  _ = rock.carve(box, at(100 + x, 100 + y))
  expect rock.push_out(box, at(100, 100), 64) == at(100 + x, 100 + y)
  expect rock.push_out(box, at(100, 100), 63) is none
}

test "a body is clear in the farthest place that it may start" {
  from = at(each(-(1 << 62), 10, 1 << 62), each(-(1 << 62), 1 << 62))
  expect ground((_, _) => true).push_out(box, from, 64) == from
}
