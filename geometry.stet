// Places in the plane, in whole pixels. x grows to the right, and y grows downward.

// A pixel. A mask is placed by its top left pixel.
pub data Point { x: Int, y: Int }

// The limit keeps the arithmetic of a move exact in 64 bits.
pub type Distance = Int where -(1 << 31) <= it <= 1 << 31

// How far to move along each axis.
pub data Offset { x: Distance, y: Distance }

// The longest push that a caller allows, as its pixels sideways plus its pixels up or down.
pub type Reach = Int where 0 <= it <= max_reach

internal const max_reach = 64

pub table Direction | x: Int | y: Int {
  left              | -1     | 0
  right             | 1      | 0
  up                | 0      | -1
  down              | 0      | 1
}

pub fn Direction.is_sideways(self) -> Bool { self is :left | :right }

internal fn Direction.reversed(self) -> Direction {
  match self {
    :left => :right
    :right => :left
    :up => :down
    :down => :up
  }
}

// Returns the pixel next to this one.
pub fn Point.toward(self, direction: Direction) -> Point {
  require Int.min_value() <= @x + direction.x <= Int.max_value()
  require Int.min_value() <= @y + direction.y <= Int.max_value()

  Point { x: @x + direction.x, y: @y + direction.y }
}

internal fn Point.plus(self, offset: Offset) -> Point {
  proved require @is_in_range()

  Point { x: @x + offset.x, y: @y + offset.y }
}

// A body can't start any farther from the origin, or its move could overflow.
pub const max_coordinate = 1 << 62

pub inline fn can_start_at(from: Point) -> Bool {
  -max_coordinate <= from.x <= max_coordinate and -max_coordinate <= from.y <= max_coordinate
}

// Says that a point is at most `extra` pixels beyond the places where a body may start.
internal spec fn Point.is_within(self, extra: Int) -> Bool {
  max(@x.abs(), @y.abs()) <= max_coordinate + extra
}

// Every place that a move looks at is in range, which leaves room to add any size or distance.
internal spec fn Point.is_in_range(self) -> Bool { @is_within(1 << 40) }

// Returns -1 if a distance is negative, and otherwise 1.
internal inline fn heading(distance: Int) -> Int { (distance >> 63) | 1 }

// A rectangle of pixels, which stops just short of `right` and `bottom`.
internal data Area { left: Int, top: Int, right: Int, bottom: Int }

// A tile is a square of 8 by 8 pixels. Returns the tiles that this area touches.
internal fn Area.tiles(self) -> Area {
  require max(@right, @bottom) <= Int.max_value() - 7

  Area { left: @left >> 3, top: @top >> 3, right: (@right + 7) >> 3, bottom: (@bottom + 7) >> 3 }
}
