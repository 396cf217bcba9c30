// What a body is touching, and which way that ground faces.

part of terrain

// `pixel` is the solid pixel that's nearest to the middle of all those that the body touches.
pub data Surface { pixel: Point, normal: Normal }

// Estimates the direction of the surface from the ground within 5 pixels. That can be far off for a
// thin wall, which `surface` isn't. Returns none if the ground there is balanced, as in open air or
// deep inside rock.
pub fn Terrain.normal_at(self, at: Point) -> Normal? { normal.normal_at(@ground, at) }

// Returns the ground that a body would hit if it went one pixel toward `side`, or none if there's
// room. The normal always points back toward the body.
pub simd fn Terrain.surface(self, sprite: Mask, at: Point, side: Direction) -> Surface?
    fails Buried {
  claim fails == @overlaps(sprite, at)
  claim if succeeds {
    (result is not none) == @ground.blocks(sprite, at.x + side.x, at.y + side.y)
  }

  // No ground is that far away, and there may be no next pixel.
  if not can_start_at(at) { return none }

  next = at.toward(side)
  pixel = if not sprite.has_stamp() {
    if @overlaps(sprite, at) { fail Buried {} }
    try @middle_of_overlap(sprite, next)
  } else if @ground.has_column(at, max_stamp_height)
      and @ground.has_column(next, max_stamp_height) {
    try @pixel_under_stamp(sprite, at, next, is_inner: true)
  } else {
    try @pixel_under_stamp(sprite, at, next, is_inner: false)
  }

  // The estimate is made from the body's own pixel, so that a thin wall is all on one side of it.
  // In a crack, the far side can still outweigh the near one, and then the blocked step is all
  // that's known.
  estimate = Lean.seen_from(@ground, Point { x: pixel.x - side.x, y: pixel.y - side.y })
  faces_body = estimate.x * side.x + estimate.y * side.y < 0
  lean = if faces_body { estimate } else { Lean { x: -side.x, y: -side.y } }
  Surface { pixel, normal: lean.normal() }
}

// Is like `middle_of_overlap` at `next`, for a small sprite that has to be clear at `at`. Each
// call gets its own copy, so the one for a body that's away from the edges is simpler.
inline fn Terrain.pixel_under_stamp(
  self,
  sprite: Mask,
  at: Point,
  next: Point,
  is_inner: Bool,
) -> Point? fails Buried {
  proved require sprite.has_stamp()
  claim if succeeds and result is some(pixel) { pixel.is_in_range() }
  claim fails == @ground.blocks(sprite, at.x, at.y)
  claim if succeeds {
    (result is not none) == @ground.blocks(sprite, next.x, next.y)
  }

  // The normal is most often taken near the feet.
  feet = Point { x: next.x - radius, y: next.y + sprite.height - 1 - radius }
  @ground.prefetch_ends(feet, sprite.width + 2 * radius)

  var buried = no_pixels(), touched = [u32(0); max_stamp_height], touched_rows: u64 = 0
  for i in 0..max_stamp_height / band_rows {
    invariant i * band_rows < sprite.height
      and marks_solid_rows(touched_rows, touched, i * band_rows)
    invariant has_tested(@ground, sprite, at, i * band_rows, is_all_zero(buried))
    invariant has_tested(@ground, sprite, next, i * band_rows, touched_rows == 0)

    top = i * band_rows
    rows = sprite.rows_from(0, top)
    var here = no_pixels(), there = no_pixels()
    if is_inner {
      here = @ground.inner_band(at.x, at.y + top, sprite.width)
      there = @ground.inner_band(next.x, next.y + top, sprite.width)
    } else {
      here = @ground.band(at.x, at.y + top)
      there = @ground.band(next.x, next.y + top)
    }

    proof {
      mask.bands_overlap(
        @ground,
        sprite,
        at,
        0,
        top,
        here,
        rows,
        if is_inner { sprite.width } else { 32 },
      )
      mask.bands_overlap(
        @ground,
        sprite,
        next,
        0,
        top,
        there,
        rows,
        if is_inner { sprite.width } else { 32 },
      )
    }

    var shared = no_pixels()
    add_shared(edit buried, here, rows)
    add_shared(edit shared, there, rows)
    for k in 0..band_rows { touched[top + k] = shared[k] }
    touched_rows |= u64(solid_rows(shared)) << top
    if top + band_rows >= sprite.height { break }
  }

  if solid_rows(buried) != 0 { fail Buried {} }
  if touched_rows == 0 { return none }
  middle = middle_of_rows(touched, touched_rows)
  Point { x: next.x + middle.x, y: next.y + middle.y }
}

// Says that a narrow sprite misses the ground in its first `rows`, or else is known to be in it.
spec fn has_tested(ground: Mask, sprite: Mask, at: Point, rows: Int, has_missed: Bool) -> Bool {
  if has_missed {
    mask.misses_before(ground, sprite, at, 0, rows)
  } else {
    ground.blocks(sprite, at.x, at.y)
  }
}

// Says that each bit of `marks` stands for one of the first `count` rows, which isn't empty.
spec fn marks_solid_rows(marks: u64, rows: [u32], count: Int) -> Bool {
  every y in 0..64 {
    if has_bit(marks, y) { y < min(count, rows.size) and rows[y] != 0 }
  }
}

// Returns the solid pixel that's nearest to the mean of them all, and breaks ties as
// `middle_of_overlap` does. `solid` has a bit for each row that isn't empty.
inline fn middle_of_rows(rows: [u32; max_stamp_height], solid: u64) -> Point {
  proved require solid != 0, marks_solid_rows(solid, rows, max_stamp_height)
  claim 0 <= result.x < 256 and 0 <= result.y < 256

  prove has_bit(solid, solid.trailing_zeros()) and has_bit(solid, solid.bit_width() - 1)
  prove solid < 1 << max_stamp_height

  // Most often the touched pixels are one run in one row, or there are only two, which are as near
  // as each other.
  (top, bottom) = (solid.trailing_zeros(), solid.bit_width() - 1)
  (first, last) = (rows[top], rows[bottom])
  (start, length) = (first.trailing_zeros(), first.count_ones())
  is_one_run = (top == bottom) & (first.bit_width() - start == length)
  is_pair = solid.count_ones() + length + last.count_ones() == 4
  if is_one_run | is_pair { return Point { x: start + ((length - 1) >> 1), y: top } }

  var count = 0, sum_x = 0, sum_y = 0, rest = solid
  while rest != 0 {
    invariant rest <= solid and (count > 0 or rest == solid)
    invariant 0 <= count <= 32 * (64 - rest.count_ones())
    invariant 0 <= sum_x <= 31 * count and 0 <= sum_y <= max_stamp_height * count

    y = rest.trailing_zeros()
    count += rows[y].count_ones()
    sum_x += sum_of_positions(rows[y])
    sum_y += rows[y].count_ones() * y
    rest &= rest - 1
  }

  // Only two pixels of a row can be the nearest, which are the first on each side of the mean. A
  // pixel's rank holds its distance, and then its y and its x.
  left_half = u32.max_value() >> (31 - u32(sum_x) / u32(count))
  var best = Int.max_value()
  rest = solid
  while rest != 0 {
    y = rest.trailing_zeros()
    (left, right) = (rows[y] & left_half, rows[y] & ~left_half)
    left_x = if left != 0 { left.bit_width() - 1 } else { right.trailing_zeros() }
    right_x = if right != 0 { right.trailing_zeros() } else { left_x }
    x = if (left_x + right_x) * count >= 2 * sum_x { left_x } else { right_x }
    distance = squared_length(x * count - sum_x, y * count - sum_y)
    best = min(best, (distance << 16) | (y << 8) | x)
    rest &= rest - 1
  }

  Point { x: best & 255, y: (best >> 8) & 255 }
}

// A distance within a small sprite, times the number of its pixels that are touched.
type Spread = Int where -(1 << 17) <= it <= 1 << 17

inline fn squared_length(x: Spread, y: Spread) -> Int {
  claim 0 <= result <= 1 << 35

  x * x + y * y
}

// Adds up the positions of the bits that are set.
inline fn sum_of_positions(word: u32) -> Int {
  claim 0 <= result <= 31 * word.count_ones()

  (word & 0xaaaa_aaaa).count_ones()
    + 2 * (word & 0xcccc_cccc).count_ones()
    + 4 * (word & 0xf0f0_f0f0).count_ones()
    + 8 * (word & 0xff00_ff00).count_ones()
    + 16 * (word & 0xffff_0000).count_ones()
}

// Returns the shared pixel that's nearest to the mean of them all. Of two that are as near, it's
// the upper one, and then the left one.
fn Terrain.middle_of_overlap(self, sprite: Mask, at: Point) -> Point? {
  claim (result is not none) == @ground.blocks(sprite, at.x, at.y)
  claim if result is some(pixel) { pixel.is_in_range() }

  if not @overlaps(sprite, at) { return none }

  // Ints could overflow for the largest sprites. Floats are exact until the sprite's size times the
  // count passes 2^53.
  (left, top) = (F64(at.x), F64(at.y))
  var count = 0.0, sum_x = 0.0, sum_y = 0.0
  @ground.each_overlap(sprite, at, (x, y) => {
    count += 1.0
    sum_x += F64(x) - left
    sum_y += F64(y) - top
  })

  var best: (F64, Size, Size) = (F64.infinity(), 0, 0)
  @ground.each_overlap(sprite, at, (x, y) => {
    (across, down) = ((F64(x) - left) * count - sum_x, (F64(y) - top) * count - sum_y)
    candidate: (F64, Size, Size) = (across * across + down * down, y, x)
    if candidate < best { best = candidate }
  })

  Point { x: best.2, y: best.1 }
}
