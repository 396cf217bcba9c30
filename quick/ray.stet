// The same steps as a Line takes, for a move that's short enough to work them out in fixed point.
// A ray finds where it is in any row with no loop, so it's tested against 16 rows at once.

part proofs/ray, proofs/trace

import ../geometry { Offset, Point, heading }
import ../mask/bands { Band, band_rows, no_pixels, solid_rows }
import ../mask/bits { BitIndex }
import ../spec/track { Track, goes_sideways, one_place_is_first, passes, signed }
import ./board { Board, BoardRow, last_row }

// Up to this length, no rounding here is large enough to change a step.
pub const max_ray = 4096

pub type Steps = Int where 0 <= it <= max_ray
pub type Sign = Int where -1 <= it <= 1

// A number of steps that may be a band of tiles beyond either end of a ray.
type NearbySteps = Int where -256 <= it <= max_ray + 256
type Slope = Int where 0 <= it <= max_ray << 33

// `run` is width / height, rounded up, and `rise` is height / width, rounded down. Both have 32
// bits after the point.
pub type Ray {
  pub readonly sign_x: Sign,
  pub readonly sign_y: Sign,
  width: Steps,
  height: Steps,
  pub readonly run: Slope,
  rise: Slope,
  pub readonly offset: ProofOnly<Offset>,
}
  claim @sign_x == signed(1, @offset.x) and @width == @offset.x.abs()
  claim @sign_y == signed(1, @offset.y) and @height == @offset.y.abs()
  claim are_slopes(@run, @rise, @width, @height)

// How many of a ray's steps have been used, sideways and vertically.
pub data Progress { across: Steps = 0, along: Steps = 0 }

pub spec fn Progress.steps(self) -> Int { @across + @along }

pub spec fn Ray.reaches(self, place: Progress) -> Bool {
  passes(@offset, place.across, place.along)
}

pub inline fn fits_ray(offset: Offset) -> Bool {
  offset.x.abs() <= max_ray and offset.y.abs() <= max_ray
}

pub inline fn Ray.new(offset: Offset) -> Ray {
  require fits_ray(offset)
  claim result.offset == offset

  (width, height) = (offset.x.abs(), offset.y.abs())
  Ray {
    sign_x: heading(offset.x),
    sign_y: heading(offset.y),
    width,
    height,
    run: ((width << 33) + max(2 * height, 1) - 1) / max(2 * height, 1),
    rise: (height << 33) / max(2 * width, 1),
    offset: proof_only(offset),
  }
}

pub inline fn Ray.is_used_up(self, used: Progress) -> Bool {
  used.across + used.along == @width + @height
}

// Returns how many sideways steps come before the ray leaves a row, with 33 bits after the point.
inline fn Ray.row_end(self, along: NearbySteps) -> Int { (2 * along + 1) * @run + (1 << 32) }

// Returns how many sideways steps come before the ray leaves a row.
inline fn Ray.across_by(self, along: NearbySteps) -> Int {
  claim if along < 0 {
    result <= 0
  } else if along < @height {
    passes(@offset, result, along) and passes(@offset, result, along + 1)
  } else {
    result == @width
  }

  proof row_ends_on_line(self, along)
  min(@row_end(along) >> 33, @width)
}

// Returns how many vertical steps come before the ray leaves a column.
inline fn Ray.along_by(self, across: NearbySteps) -> Int {
  claim if across < 0 {
    result <= 0
  } else if across < @width {
    passes(@offset, across, result) and passes(@offset, across + 1, result)
  } else {
    result == @height
  }

  proof column_ends_on_line(self, across)
  min(((2 * across + 1) * @rise + (1 << 32) - 1) >> 33, @height)
}

// Returns how many sideways steps are left before the ray leaves its row, with 33 bits after the
// point.
pub inline fn Ray.columns_left_in_row(self, used: Progress) -> Int {
  @row_end(used.along) - (used.across << 33)
}

// Returns the last place on the ray that's within both limits, as `from` is.
pub inline fn Ray.farthest(
  self,
  across: NearbySteps,
  along: NearbySteps,
  from: ProofOnly<Progress>,
) -> Progress {
  proved require @reaches(from), from.across <= across, from.along <= along
  claim @reaches(result)
  claim from.across <= result.across <= across and from.along <= result.along <= along
  claim if across >= min(from.across + 1, @width) and along >= min(from.along + 1, @height) {
    result.steps() > from.steps() or @is_used_up(result)
  }

  (by_row, by_column) = (@across_by(along), @along_by(across))
  proof {
    one_place_is_first(@offset, by_row, along, across, by_column)
    one_place_is_first(@offset, by_row, along + 1, from.across, from.along)
    one_place_is_first(@offset, across + 1, by_column, from.across, from.along)
  }

  Progress { across: min(across, by_row), along: min(along, by_column) }
}

// Returns the last place from `from` to `to` that's within either limit, or else `from`.
pub inline fn Ray.farthest_by_either(
  self,
  across: NearbySteps,
  along: NearbySteps,
  from: Progress,
  to: Progress,
) -> Progress {
  proved require @reaches(from), @reaches(to), from.across <= to.across, from.along <= to.along
  claim @reaches(result)
  claim from.across <= result.across <= to.across and from.along <= result.along <= to.along
  claim result == from or result.across <= across or result.along <= along
  claim if to.across <= across and to.along <= along { result == to }

  (by_row, by_column) = (@across_by(along), @along_by(across))
  proof {
    one_place_is_first(@offset, by_row, along, across, by_column)
    one_place_is_first(@offset, by_row, along, from.across, from.along)
    one_place_is_first(@offset, by_row, along, to.across, to.along)
    one_place_is_first(@offset, across, by_column, from.across, from.along)
    one_place_is_first(@offset, across, by_column, to.across, to.along)
  }

  Progress {
    across: min(max(max(across, by_row), from.across), to.across),
    along: min(max(max(along, by_column), from.along), to.along),
  }
}

// Where a ray got to on a board. If it's blocked, that's the first place where the body would be in
// the ground.
pub data Trace { to: Progress, is_blocked: Bool }

// A number of pixels, with 20 bits after the point.
type Fixed = i32 where 0 <= it <= 64 << 20

// Follows the ray across a board, until it's blocked, ends or reaches the board's edge. The body is
// in the corner that the ray leads away from, and `from` has brought it there.
pub inline fn Ray.trace(self, board: Board, from: Progress, way: ProofOnly<Track>) -> Trace {
  proved require way.offset == @offset, @reaches(from), lies_ahead(board, way, from)
  claim @reaches(result.to) and result.to.steps() >= from.steps()
  claim way.is_clear(from.steps(), result.to.steps() - Int(result.is_blocked))
  claim if result.is_blocked {
    way.is_blocked(result.to.across, result.to.along)
  } else {
    result.to.steps() > from.steps() or @is_used_up(result.to)
  }

  columns: BitIndex = min(board.last_column, @width - from.across)
  rows: BoardRow = min(last_row, @height - from.along)
  path = @path(from, columns, rows)
  unused = (31 - board.last_column) & (@sign_x >> 1)
  var blocked = no_pixels()
  for k in 0..band_rows { blocked[k] = (board.rows[k] <<% unused) & path[k] }
  proof path_meets_board(self, way, board, from, columns, rows, path, unused, blocked)

  blocked_rows = solid_rows(blocked)
  if blocked_rows == 0 {
    edge = @farthest(from.across + columns, from.along + rows, proof_only(from))
    proof unmarked_path_is_clear(self, way, from, columns, rows, blocked, edge)
    return Trace { to: edge, is_blocked: false }
  }

  hit_y = first_bit(blocked_rows, @sign_y)
  hit_x = first_bit(blocked[hit_y], @sign_x)
  to = Progress {
    across: from.across + mirror(hit_x, 31, @sign_x),
    along: from.along + mirror(hit_y, last_row, @sign_y),
  }

  proof first_mark_is_first_block(self, way, from, columns, rows, blocked, hit_x, hit_y, to)
  Trace { to, is_blocked: true }
}

// Marks the places that the ray passes through, up to some columns and rows beyond `from`, which is
// in a corner of the band.
inline fn Ray.path(self, from: Progress, columns: BitIndex, rows: BoardRow) -> Band {
  proved require @reaches(from), from.across + columns <= @width, from.along + rows <= @height
  claim @is_path(result, from, columns, rows)

  // A number that's far off the board is cut down to fit, which changes nothing on the board.
  proof place_is_between_row_ends(self, from.across, from.along)
  row_end: Fixed = i32(min((@columns_left_in_row(from) >> 13) + 1, 48 << 20))
  run: Fixed = i32(min((@run >> 12) + 1, 64 << 20))
  (flip_x, flip_y) = (i32(31 & (@sign_x >> 1)), i32(last_row & (@sign_y >> 1)))
  var path = no_pixels()
  for k in 0..band_rows {
    invariant every j in 0..k {
      @is_path_in_row(path[j], from, columns, rows, mirrored(j, last_row, @sign_y))
    }

    // In each row, the ray covers the columns from `first` to `last`, counted from the body.
    row = i32(k) ^ flip_y
    first = max((row_end + row * run - run) >> 20, 0)
    last = min((row_end + row * run) >> 20, if row <= i32(rows) { i32(columns) } else { -1 })
    path[k] = columns_between(first, last, flip_x)
    prove row == mirrored(k, last_row, @sign_y)
    proof span_is_path(self, from, columns, rows, row, row_end, run, first, last, path[k])
  }

  path
}

// Counts a position from the other end if `sign` is negative. `last` is one less than a power of 2.
pub inline fn mirror(position: Int, last: Int, sign: Sign) -> Int {
  claim if (last == 15 or last == 31) and 0 <= position <= last {
    result == mirrored(position, last, sign)
  }

  position ^ (last & (sign >> 1))
}

// Returns the bits from `first` to `last`, or 0 if `last` is less. They're counted from
// the top of the word if `flip` is 31, and from the bottom if it's 0.
pub inline fn columns_between(first: i32, last: i32, flip: i32) -> u32 {
  require first >= 0, last < 32, 0 <= flip < 32
  claim if flip == 0 {
    every k in 0..32 { has_bit(result, k) == (first <= k <= last) }
  }

  claim if flip == 31 {
    every k in 0..32 { has_bit(result, k) == (first <= 31 - k <= last) }
  }

  (one, other) = (min(first, 31) ^ flip, max(last, 0) ^ flip)
  bits = (u32.max_value() <<% min(one, other)) & (u32.max_value() >> (31 - max(one, other)))
  if first <= last { bits } else { 0 }
}

// Says whether the step that led to a place on the ray was sideways.
pub inline fn Ray.came_sideways(self, to: Progress) -> Bool {
  proved require @reaches(to), to.steps() > 0
  claim if result {
    passes(@offset, to.across - 1, to.along) and goes_sideways(@offset, to.across - 1, to.along)
  } else {
    passes(@offset, to.across, to.along - 1) and not goes_sideways(@offset, to.across, to.along - 1)
  }

  entered = @across_by(to.along - 1)
  proof track.step_came_from_line(@offset, to.across, to.along, entered)
  (to.along == 0) | (to.across > entered)
}

// Returns the lowest bit that's set, or the highest if `sign` is negative.
inline fn first_bit(word: u32, sign: Sign) -> Int {
  claim if word != 0 {
    0 <= result < 32 and has_bit(word, result) and word >= 1 << result
  }

  claim every k in 0..32 {
    if has_bit(word, k) {
      if sign > 0 { result <= k } else { result >= k }
    }
  }

  (lowest, highest) = (word.trailing_zeros(), 31 - word.leading_zeros())
  if sign > 0 { lowest } else { highest }
}

// Returns where some steps lead, if none of them is blocked.
pub inline fn Ray.place(self, from: Point, used: Progress) -> Point {
  proved require from.is_in_range()
  claim result.x == from.x + signed(used.across, @offset.x)
  claim result.y == from.y + signed(used.along, @offset.y)

  Point { x: from.x + used.across * @sign_x, y: from.y + used.along * @sign_y }
}
