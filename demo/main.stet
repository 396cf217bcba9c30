// A miner (@) walks over a ledge and a hill, and digs through what it can't climb. Then a shell
// that flies a billion pixels in one move blows a hole in a roof that's one pixel thick.

import pixelmask { Gait, Mask, Offset, Point, Terrain }

const level = """
  ........................................................................
  ....##########################..........................................
  .............................................######.....................
  ............................................#########...................
  ............................................###########.................
  ...........................................#############................
  ...........................................##############...............
  ...........................................###############..............
  ..........................................#################.............
  .......................#####..............#################.............
  .....................#########............##################............
  ...................#############.........###################............
  .........#########################.......####################...........
  .........#####################################################..........
  ########################################################################
  ########################################################################
  """

const miner = Mask.parse(".#.\n###\n###\n#.#")

// Returns where the miner was in each frame.
fn walk_and_dig(edit terrain: Terrain) -> List<Point> {
  pick = Mask.rectangle(miner.width, miner.height)
  var at = Point { x: 1, y: 10 }, trail = List<Point>(), dug = 0
  while at.x < 66 {
    // The downward part is gravity. On the ground, the miner just slides along.
    moved = terrain.move(miner, at, Offset { x: 1, y: 2 }, Gait { max_step: 2 })
    at = moved.at
    if moved.blocked_x { dug += terrain.carve(pick, at.toward(:right)) }
    trail.push(at)
  }

  Console.print("The miner dug out {dug} pixels.")
  trail
}

fn fire_shell(edit terrain: Terrain) {
  shell = Mask.disc(1)
  from = Point { x: 16, y: -500_000_000 }
  contact = terrain.first_contact(shell, from, Offset { x: 0, y: 1_000_000_000 }) else return
  hit = terrain.surface(shell, contact.at, contact.side) else panic("a contact touches the ground")
  removed = terrain.carve(Mask.disc(5), Point { x: hit.pixel.x - 2, y: hit.pixel.y - 2 })
  slope = hit.normal.slope_degrees().to_fixed(0)
  Console.print("The shell hit a slope of {slope} degrees at ({hit.pixel.x}, {hit.pixel.y}).")
  Console.print("It blew away {removed} pixels.")
}

fn draw(ground: Mask, trail: [Point]) {
  at = trail[trail.size - 1]
  for y in 0..ground.height {
    var row = ""
    for x in 0..ground.width {
      has_footprint = trail.has(Point { x: x - 1, y: y - miner.height + 1 })
      row.push(symbol(ground.is_solid(x, y), miner.is_solid(x - at.x, y - at.y), has_footprint))
    }

    Console.print(row.trim_end())
  }
}

table symbol(is_ground: Bool, is_miner: Bool, has_footprint: Bool) -> u8 {
  true | _    | _    => '#'
  _    | true | _    => '@'
  _    | _    | true => '.'
  _    | _    | _    => ' '
}

fn main() {
  var terrain = Terrain.new(Mask.parse(level))
  trail = walk_and_dig(edit terrain)
  fire_shell(edit terrain)
  draw(terrain.ground, trail)
}
