// The first program in README.md. Keep the two the same, apart from the import's name.

import pixelmask { Gait, Mask, Offset, Point, Terrain }

fn main() {
  // A floor at y = 50, with a ledge 3 pixels high from x = 40 on. y grows downward.
  var terrain = Terrain.new(Mask.of_pixels(200, 60, (x, y) => y >= 50 or x >= 40 and y >= 47))
  hero = Mask.rectangle(6, 10)

  // A brick lands on the hero's feet. A mask is placed by its top left pixel.
  buried = Point { x: 10, y: 40 }
  _ = terrain.fill(Mask.rectangle(8, 2), Point { x: 9, y: 48 })

  // A buried body can't move, so shove it clear by up to 8 pixels. One that's clear stays put.
  from = terrain.push_out(hero, buried, 8) else {
    Console.print("crushed")
    return
  }

  Console.print("pushed to {from.x}, {from.y}")  // pushed to 10, 38

  // Fall and run to the right.
  moved = terrain.move(hero, from, Offset { x: 50, y: 20 }, Gait { max_step: 4 })
  Console.print("at {moved.at.x}, {moved.at.y}")  // at 60, 37
  if terrain.surface(hero, moved.at, :down) is some(floor) {
    Console.print("on a slope of {floor.normal.slope_degrees()}")  // on a slope of 0
  }

  removed = terrain.carve(Mask.disc(12), Point { x: 70, y: 41 })
  Console.print("dug {removed} pixels")  // dug 56 pixels
}
