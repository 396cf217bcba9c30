// The bodies and the shorthand that the written-out cases share. Random ones are in scenes.tests.

import pixelmask { Mask, Point, Terrain }

pub const dot = Mask.rectangle(1, 1)
pub const box = Mask.rectangle(4, 6)

// The longest move along one axis.
pub const fastest = 1 << 31

pub fn at(x: Int, y: Int) -> Point { Point { x, y } }

// Returns a terrain of 100 by 100 pixels.
pub fn ground(is_solid: fn(Int, Int) -> Bool) -> Terrain {
  Terrain.new(Mask.of_pixels(100, 100, is_solid))
}

// Is like `ground`, with a floor from row 20 down.
pub fn floor_and(is_solid: fn(Int, Int) -> Bool) -> Terrain {
  ground((x, y) => y >= 20 or is_solid(x, y))
}

// The place where `box` stands on that floor.
pub const on_floor = Point { x: 10, y: 14 }
