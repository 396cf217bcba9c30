import ../geometry { Point }
import ../terrain { Terrain }

fn one_pixel(width: Size, height: Size, at: Point) -> Mask {
  var ground = Mask.empty(width, height)
  _ = ground.paint(Mask.rectangle(1, 1), at, solid: true)
  ground
}

test "each level marks just the tile that holds a pixel" {
  summary = Summary.of(one_pixel(600, 70, Point { x: 599, y: 64 }))
  expect summary.levels.map(level => (level.width, level.height)) == [(75, 9), (10, 2), (2, 1)]
  expect summary.levels.all(level => level.solid_count() == 1)
  expect summary.levels[0].is_solid(74, 8)
  expect summary.levels[1].is_solid(9, 1)
  expect summary.levels[2].is_solid(1, 0)
}

test "an area is empty up to the edge of a solid pixel's tile" {
  terrain = Terrain.new(one_pixel(600, 70, Point { x: 515, y: 35 }))
  expect terrain.is_surely_empty(Area { left: 0, top: 0, right: 512, bottom: 70 }, 99)
  expect terrain.is_surely_empty(Area { left: 520, top: 0, right: 600, bottom: 70 }, 99)
  expect terrain.is_surely_empty(Area { left: 0, top: 0, right: 600, bottom: 32 }, 99)
  expect terrain.is_surely_empty(Area { left: 0, top: 40, right: 600, bottom: 70 }, 99)
}

test "no area that holds a solid pixel is called empty" (x: u16, y: u8, margins: [u8; 4]) {
  at = Point { x: x % 700, y }
  area = Area {
    left: max(at.x - 3 * Int(margins[0]), 0),
    top: max(at.y - margins[1], 0),
    right: min(at.x + 1 + 3 * Int(margins[2]), 700),
    bottom: min(at.y + 1 + margins[3], 256),
  }

  terrain = Terrain.new(one_pixel(700, 256, at))
  expect not terrain.is_surely_empty(area, 8) and not terrain.is_surely_empty(area, 999)
}
