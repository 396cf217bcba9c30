// Times push-outs, from the everyday ones to those that search the whole of the longest reach.

import pixelmask { Mask, Point, Terrain }

const floor = 400
const rounds = 20

// Returns the time for each call in the quickest round, and the length of the push.
fn time(terrain: Terrain, sprite: Mask, reach: Int, calls: Int) -> Text {
  var best = F64.infinity(), lengths = 0
  for _ in 0..rounds {
    began = Clock.monotonic()
    for _ in 0..calls {
      from = Point { x: 200, y: floor - sprite.height }
      to = terrain.push_out(sprite, from, reach) else continue
      lengths += (to.x - from.x).abs() + (to.y - from.y).abs()
    }

    best = min(best, (Clock.monotonic() - began).float_seconds())
  }

  "{(best * 1e6 / F64(calls)).to_fixed(2)} µs (pushed {lengths / (rounds * calls)})"
}

fn ground(is_solid: fn(Int, Int) -> Bool) -> Terrain {
  Terrain.new(Mask.of_pixels(600, 600, is_solid))
}

fn main() {
  for (name, sprite) in [
    ("box 4 by 6", Mask.rectangle(4, 6)),
    ("disc 16", Mask.disc(16)),
    ("box 24 by 40", Mask.rectangle(24, 40)),
    ("box 40 by 60", Mask.rectangle(40, 60)),
  ] {
    for depth in [0, 1, 5] {
      sand = ground((_, y) => y >= floor - depth)
      Console.print("{name}, in {depth} of sand: {time(sand, sprite, 8, 2000)}")
    }

    // One pixel in 49 is a bubble.
    froth = ground((x, y) => y >= floor - 5 and (x % 7 != 0 or y % 7 != 5))
    Console.print("{name}, in 5 of sand with bubbles: {time(froth, sprite, 8, 2000)}")

    rock = ground((_, _) => true)
    Console.print("{name}, in rock, reach 8: {time(rock, sprite, 8, 500)}")
    Console.print("{name}, in rock, reach 64: {time(rock, sprite, 64, 5)}")

    // Nearly every place is clear, and all of those are beyond a thin floor or ceiling.
    crawlway = ground((_, y) => y == floor - sprite.height - 1 or floor - 1 <= y <= floor)
    Console.print("{name}, walled in, reach 64: {time(crawlway, sprite, 64, 5)}")
  }
}
