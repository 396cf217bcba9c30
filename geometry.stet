// Places in the plane, in whole pixels. x grows to the right, and y grows downward.

// A pixel. A mask is placed by its top left pixel.
pub data Point { x: Int, y: Int }

// The limit keeps the arithmetic of a move exact in 64 bits.
pub type Distance = Int where -(1 << 31) <= it <= 1 << 31

// How far to move along each axis.
pub data Offset { x: Distance, y: Distance }

pub table Direction | x: Int | y: Int {
  left              | -1     | 0
  right             | 1      | 0
  up                | 0      | -1
  down              | 0      | 1
}

pub fn Direction.is_sideways(self) -> Bool { self is :left | :right }

// Returns the pixel next to this one.
pub fn Point.toward(self, direction: Direction) -> Point {
  Point { x: @x + direction.x, y: @y + direction.y }
}

internal fn Point.plus(self, offset: Offset) -> Point {
  Point { x: @x + offset.x, y: @y + offset.y }
}

// Returns -1 if a distance is negative, and otherwise 1.
internal inline fn heading(distance: Int) -> Int { (distance >> 63) | 1 }

// A rectangle of pixels, which stops just short of `right` and `bottom`.
internal data Area { left: Int, top: Int, right: Int, bottom: Int }

// A tile is a square of 8 by 8 pixels. Returns the tiles that this area touches.
internal fn Area.tiles(self) -> Area {
  Area { left: @left >> 3, top: @top >> 3, right: (@right + 7) >> 3, bottom: (@bottom + 7) >> 3 }
}
