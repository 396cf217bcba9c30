// The same steps as a Line takes, for a move that's short enough to work them out in fixed point.
// A ray finds where it is in any row with no loop, so it's tested against 16 rows at once.

import masks

import ./board { Board, last_row }
import ./geometry { Offset, Point }
import ./mask { Band, band_rows }

// Up to this length, no rounding here is large enough to change a step.
internal const max_ray = 4096

internal type Steps = Int where 0 <= it <= max_ray
type Sign = Int where -1 <= it <= 1
type Slope = Int where 0 <= it <= max_ray << 33

// `run` is width / height, rounded up, and `rise` is height / width, rounded down. Both have 32
// bits after the point.
internal data Ray {
  sign_x: Sign,
  sign_y: Sign,
  width: Steps,
  height: Steps,
  run: Slope,
  rise: Slope,
}

// How many of a ray's steps have been used, sideways and vertically.
internal data Progress { across: Int = 0, along: Int = 0 }

internal inline fn fits_ray(offset: Offset, most: Steps) -> Bool {
  offset.x.abs() <= most and offset.y.abs() <= most
}

internal inline fn Ray.new(offset: Offset) -> Ray {
  require fits_ray(offset, max_ray)

  (width, height) = (offset.x.abs(), offset.y.abs())
  Ray {
    sign_x: (offset.x >> 63) | 1,
    sign_y: (offset.y >> 63) | 1,
    width,
    height,
    run: ((width << 33) + max(2 * height, 1) - 1) / max(2 * height, 1),
    rise: (height << 33) / max(2 * width, 1),
  }
}

internal inline fn Ray.is_used_up(self, used: Progress) -> Bool {
  used.across + used.along == @width + @height
}

// Returns how many sideways steps come before the ray leaves a row, with 33 bits after the point.
inline fn Ray.row_end(self, along: Int) -> Int { (2 * along + 1) * @run + (1 << 32) }

// Returns how many sideways steps come before the ray leaves a row.
internal inline fn Ray.across_by(self, along: Int) -> Int { min(@row_end(along) >> 33, @width) }

// Returns how many vertical steps come before the ray leaves a column.
internal inline fn Ray.along_by(self, across: Int) -> Int {
  min(((2 * across + 1) * @rise + (1 << 32) - 1) >> 33, @height)
}

// Where a ray got to on a board. If it's blocked, that's the first place where the body would be in
// the ground.
internal data Trace { to: Progress, is_blocked: Bool }

// Follows the ray from a place on a board, until it's blocked, ends or reaches the board's edge.
internal inline fn Ray.trace(self, board: Board, at: Point, from: Progress) -> Trace {
  columns = min(if @sign_x > 0 { board.last_column - at.x } else { at.x }, @width - from.across)
  rows = min(if @sign_y > 0 { last_row - at.y } else { at.y }, @height - from.along)

  // In each row, the ray covers the columns from `first` to `last`, counted from the body. There
  // are 20 bits after the point, and a number that's far off the board is cut down to fit.
  row_end = i32(min(((@row_end(from.along) - (from.across << 33)) >> 13) + 1, 48 << 20))
  run = i32(min((@run >> 12) + 1, 64 << 20))
  (x, y) = (i32(at.x), i32(at.y))
  (flip_x, flip_y) = (i32(@sign_x >> 1), i32(@sign_y >> 1))
  (most_columns, most_rows) = (i32(columns), i32(rows))
  var blocked = [u32(0); band_rows]
  for k in 0..band_rows {
    row = ((i32(k) -% y) ^ flip_y) -% flip_y
    end = row_end +% row *% run
    first = max((end -% run) >> 20, 0)
    last = min(end >> 20, most_columns)
    (one, other) = (x +% ((first ^ flip_x) -% flip_x), x +% ((last ^ flip_x) -% flip_x))
    covered =
      (u32.max_value() <<% (min(one, other) & 31)) & (u32.max_value() >> (~max(one, other) & 31))
    is_on_ray = (u32.wrap(row) <= u32.wrap(most_rows)) & (first <= last)
    blocked[k] = board.rows[k] & if is_on_ray { covered } else { 0 }
  }

  blocked_rows = masks.bitmask_x16(k => blocked[k] != 0)
  if blocked_rows == 0 {
    (across, along) = (from.across + columns, from.along + rows)
    to = Progress { across: min(across, @across_by(along)), along: min(along, @along_by(across)) }
    return Trace { to, is_blocked: false }
  }

  hit_y = first_bit(blocked_rows, @sign_y)
  hit_x = first_bit(blocked[hit_y], @sign_x)
  to = Progress {
    across: from.across + (hit_x - at.x) * @sign_x,
    along: from.along + (hit_y - at.y) * @sign_y,
  }

  Trace { to, is_blocked: true }
}

// Says whether the step that led to a place on the ray was sideways.
internal inline fn Ray.came_sideways(self, to: Progress) -> Bool {
  (to.along == 0) | (to.across > @across_by(to.along - 1))
}

// Returns the lowest bit that's set, or the highest if `sign` is negative.
internal inline fn first_bit(word: u32, sign: Sign) -> Int {
  (lowest, highest) = (word.trailing_zeros(), 31 - word.leading_zeros())
  if sign > 0 { lowest } else { highest }
}

// Returns where some steps lead, if none of them is blocked.
internal inline fn Ray.place(self, from: Point, used: Progress) -> Point {
  Point { x: from.x + used.across * @sign_x, y: from.y + used.along * @sign_y }
}
