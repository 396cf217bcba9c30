// The same steps as a Line takes, for a move that's short enough to work them out in fixed point.
// A ray finds where it is in any row with no loop, so it's tested against 16 rows at once.

import ./board { Board, Row, last_row }
import ./geometry { Offset, Point, heading }
import ./mask { BitIndex, band_rows, solid_rows }

// Up to this length, no rounding here is large enough to change a step.
internal const max_ray = 4096

internal type Steps = Int where 0 <= it <= max_ray
type Sign = Int where -1 <= it <= 1
type Slope = Int where 0 <= it <= max_ray << 33

// `run` is width / height, rounded up, and `rise` is height / width, rounded down. Both have 32
// bits after the point.
internal data Ray {
  sign_x: Sign,
  sign_y: Sign,
  width: Steps,
  height: Steps,
  run: Slope,
  rise: Slope,
}

// How many of a ray's steps have been used, sideways and vertically.
internal data Progress { across: Steps = 0, along: Steps = 0 }

internal inline fn fits_ray(offset: Offset) -> Bool {
  offset.x.abs() <= max_ray and offset.y.abs() <= max_ray
}

internal inline fn Ray.new(offset: Offset) -> Ray {
  require fits_ray(offset)

  (width, height) = (offset.x.abs(), offset.y.abs())
  Ray {
    sign_x: heading(offset.x),
    sign_y: heading(offset.y),
    width,
    height,
    run: ((width << 33) + max(2 * height, 1) - 1) / max(2 * height, 1),
    rise: (height << 33) / max(2 * width, 1),
  }
}

internal inline fn Ray.is_used_up(self, used: Progress) -> Bool {
  used.across + used.along == @width + @height
}

// Returns how many sideways steps come before the ray leaves a row, with 33 bits after the point.
inline fn Ray.row_end(self, along: Int) -> Int { (2 * along + 1) * @run + (1 << 32) }

// Returns how many sideways steps come before the ray leaves a row.
internal inline fn Ray.across_by(self, along: Int) -> Int { min(@row_end(along) >> 33, @width) }

// Returns how many vertical steps come before the ray leaves a column.
internal inline fn Ray.along_by(self, across: Int) -> Int {
  min(((2 * across + 1) * @rise + (1 << 32) - 1) >> 33, @height)
}

// Returns how many sideways steps are left before the ray leaves its row, with 33 bits after the
// point.
internal inline fn Ray.columns_left_in_row(self, used: Progress) -> Int {
  @row_end(used.along) - (used.across << 33)
}

// Returns the last place on the ray that's within both limits.
internal inline fn Ray.farthest(self, across: Int, along: Int) -> Progress {
  Progress { across: min(across, @across_by(along)), along: min(along, @along_by(across)) }
}

// Where a ray got to on a board. If it's blocked, that's the first place where the body would be in
// the ground.
internal data Trace { to: Progress, is_blocked: Bool }

// A number of pixels, with 20 bits after the point.
type Fixed = i32 where 0 <= it <= 64 << 20

// Follows the ray across a board, until it's blocked, ends or reaches the board's edge. The body is
// in the corner that the ray leads away from, and `from` has brought it there.
internal inline fn Ray.trace(self, board: Board, from: Progress) -> Trace {
  columns: BitIndex = min(board.last_column, @width - from.across)
  rows: Row = min(last_row, @height - from.along)

  // In each row, the ray covers the columns from `first` to `last`, counted from the body. A number
  // that's far off the board is cut down to fit, which changes nothing on the board.
  row_end: Fixed = i32(min((@columns_left_in_row(from) >> 13) + 1, 48 << 20))
  run: Fixed = i32(min((@run >> 12) + 1, 64 << 20))
  (flip_x, flip_y) = (31 & (@sign_x >> 1), last_row & (@sign_y >> 1))
  unused = (31 - board.last_column) & flip_x
  var blocked = [u32(0); band_rows]
  for k in 0..band_rows {
    row = i32(k) ^ i32(flip_y)
    first = max((row_end + row * run - run) >> 20, 0)
    last = min((row_end + row * run) >> 20, if row <= i32(rows) { i32(columns) } else { -1 })
    blocked[k] = (board.rows[k] <<% unused) & columns_between(first, last, i32(flip_x))
  }

  blocked_rows = solid_rows(blocked)
  if blocked_rows == 0 {
    return Trace { to: @farthest(from.across + columns, from.along + rows), is_blocked: false }
  }

  hit_y = first_bit(blocked_rows, @sign_y)
  hit_x = first_bit(blocked[hit_y], @sign_x)
  to = Progress { across: from.across + (hit_x ^ flip_x), along: from.along + (hit_y ^ flip_y) }
  Trace { to, is_blocked: true }
}

// Returns the bits from `first` to `last`, or 0 if `last` is less. They're counted from
// the top of the word if `flip` is 31, and from the bottom if it's 0.
internal inline fn columns_between(first: i32, last: i32, flip: i32) -> u32 {
  require first >= 0, last < 32, 0 <= flip < 32

  (one, other) = (min(first, 31) ^ flip, max(last, 0) ^ flip)
  bits = (u32.max_value() <<% min(one, other)) & (u32.max_value() >> (31 - max(one, other)))
  if first <= last { bits } else { 0 }
}

// Says whether the step that led to a place on the ray was sideways.
internal inline fn Ray.came_sideways(self, to: Progress) -> Bool {
  (to.along == 0) | (to.across > @across_by(to.along - 1))
}

// Returns the lowest bit that's set, or the highest if `sign` is negative.
inline fn first_bit(word: u32, sign: Sign) -> Int {
  (lowest, highest) = (word.trailing_zeros(), 31 - word.leading_zeros())
  if sign > 0 { lowest } else { highest }
}

// Returns where some steps lead, if none of them is blocked.
internal inline fn Ray.place(self, from: Point, used: Progress) -> Point {
  Point { x: from.x + used.across * @sign_x, y: from.y + used.along * @sign_y }
}
