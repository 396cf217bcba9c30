// Lemmas that show that strokes are made from a sprite's runs, and what drawing them gives.

part of stamp

// Says that each bit of a word, in row y, is in one of the runs.
spec fn are_covered(runs: [Run], bits: u32, y: Int) -> Bool {
  opaque
  every x in 0..32 {
    not has_bit(bits, x) or any run in runs { run.start.covers(run.length, x, y) }
  }
}

proof fn takes_first_run(word: u32, rest: u32, left: Int, length: Int) {
  spec after = rest & (rest +% (u32(1) <<% left))

  require word < 1 << max_stamp_width, rest & ~word == 0, rest != 0
  require left == rest.trailing_zeros(), length == (~(rest >> left)).trailing_zeros()

  claim length >= 1 and left + length <= max_stamp_width and rest < 1 << max_stamp_width
  claim after < rest and after & ~word == 0
  claim every x in left..left + length { has_bit(word, x) }
  claim every x in 0..32 {
    has_bit(word & ~after, x) == (has_bit(word & ~rest, x) or left <= x < left + length)
  }
}

proof fn run_adds_bits(runs: [Run], run: Run, before: u32, after: u32, y: Int) {
  require are_covered(runs, before, y)
  require every x in 0..32 {
    not has_bit(after, x) or has_bit(before, x) or run.start.covers(run.length, x, y)
  }

  claim are_covered(runs + [run], after, y)
}

// Says that some strokes, with the last one first, make `length` pixels of one.
spec fn is_chain(strokes: [Stroke], length: Int) -> Bool {
  if strokes.size == 0 { return length == 1 }
  strokes[0].length == 1
    and length == strokes[strokes.size - 1].length + strokes[strokes.size - 1].growth
    and every i in 1..strokes.size {
      strokes[i].length == strokes[i - 1].length + strokes[i - 1].growth
    }
}

// Says that each of the first `count` runs is drawn whole by some stroke.
spec fn has_runs(strokes: [Stroke], runs: [Run], count: Int) -> Bool {
  opaque
  every i in 0..min(count, runs.size) {
    any stroke in strokes { stroke.has_run(runs[i]) }
  }
}

spec fn Stroke.has_run(self, run: Run) -> Bool {
  @length == run.length and (@first == run.start or @second == run.start)
}

proof fn chain_draws(strokes: [Stroke], length: Int, runs: [Run], count: Int, rows: [u32]) {
  require is_chain(strokes, length), has_runs(strokes, runs, count), count >= runs.size
  require every stroke in strokes { stroke.is_inside(rows) }
  require every y in 0..rows.size { are_covered(runs, rows[y], y) }
  claim draws(strokes.reversed(), rows)
}

// Returns row y of a board, after `count` strokes have been drawn with some rows of ground.
pub spec fn stroked_row(strokes: [Stroke], count: Int, pixels: [u32], y: Int) -> u32 {
  require 0 <= count <= strokes.size, pixels.size == 64, 0 <= y < 16

  if count == 0 { return 0 }
  (stroke, row) = (strokes[count - 1], stroked_row(strokes, count - 1, pixels, y))
  (row | (stroke.first.under(pixels, y) | stroke.second.under(pixels, y))) | (row >> stroke.growth)
}

spec fn Start.under(self, pixels: [u32], y: Int) -> u32 { (pixels.get(@row + y) else 0) >> @left }

spec fn has_any(word: u32, from: Int, length: Int) -> Bool {
  opaque
  any k in from..from + length { has_bit(word, k) }
}

spec fn Stroke.hits(self, pixels: [u32], x: Int, y: Int) -> Bool {
  has_any(@first.under(pixels, y), x, @length) or has_any(@second.under(pixels, y), x, @length)
}

proof fn any_of_union(one: u32, other: u32, from: Int, length: Int) {
  claim has_any(one | other, from, length)
    == (has_any(one, from, length) or has_any(other, from, length))
}

proof fn any_of_shifted(word: u32, shift: Int, from: Int, length: Int) {
  require 0 <= shift < 32, from >= 0
  claim has_any(word >> shift, from, length) == has_any(word, from + shift, length)

  prove every k in from + shift..from + shift + length {
    if has_bit(word, k) { has_any(word >> shift, from, length) }
  } by {
    prove has_bit(word >> shift, k - shift)
  }
}

// Widening a row by all that the later strokes will add gives just what the earlier ones hit.
proof fn row_has_hits(strokes: [Stroke], rows: [u32], count: Int, pixels: [u32], x: Int, y: Int) {
  require draws(strokes, rows), 0 < count <= strokes.size, pixels.size == 64, 0 <= y < 16, x >= 0
  decreases count
  claim has_any(stroked_row(strokes, count, pixels, y), x, strokes[count - 1].length)
    == any i in 0..count { strokes[i].hits(pixels, x, y) }

  (stroke, row) = (strokes[count - 1], stroked_row(strokes, count - 1, pixels, y))
  (first, second) = (stroke.first.under(pixels, y), stroke.second.under(pixels, y))
  any_of_union(first, second, x, stroke.length)
  any_of_shifted(row, stroke.growth, x, stroke.length)
  if count > 1 { row_has_hits(strokes, rows, count - 1, pixels, x, y) }
}

// Says that a pixel of a sprite's rows lands on ground, if the sprite is at (x, y) in `pixels`.
pub spec fn is_shared(rows: [u32], pixels: [u32], x: Int, y: Int, column: Int, row: Int) -> Bool {
  opaque
  has_bit(rows.get(row) else 0, column) and has_bit(pixels.get(y + row) else 0, x + column)
}

spec fn shares_any(rows: [u32], pixels: [u32], x: Int, y: Int) -> Bool {
  any row in 0..rows.size {
    any column in 0..32 { is_shared(rows, pixels, x, y, column, row) }
  }
}

proof fn run_hits_shared_pixels(
  start: Start,
  length: Int,
  rows: [u32],
  pixels: [u32],
  x: Int,
  y: Int,
) {
  spec hits = has_any(start.under(pixels, y), x, length)

  require start.is_inside(length, rows), pixels.size == 64, 0 <= y < 16, x >= 0

  claim if hits { shares_any(rows, pixels, x, y) }
  claim every column in Int(start.left)..start.left + length {
    if is_shared(rows, pixels, x, y, column, start.row) { hits }
  }

  any_of_shifted(pixels[start.row + y], start.left, x, length)
  prove every k in x + start.left..x + start.left + length {
    if has_bit(pixels[start.row + y], k) { shares_any(rows, pixels, x, y) }
  } by {
    prove k - x < 32 and is_shared(rows, pixels, x, y, k - x, start.row)
  }
}

pub proof fn strokes_find_shared_pixels(
  strokes: [Stroke],
  rows: [u32],
  pixels: [u32],
  x: Int,
  y: Int,
) {
  spec word = stroked_row(strokes, strokes.size, pixels, y)

  require draws(strokes, rows), strokes.size > 0, pixels.size == 64, 0 <= y < 16, x >= 0

  claim has_bit(word, x) == shares_any(rows, pixels, x, y)

  row_has_hits(strokes, rows, strokes.size, pixels, x, y)
  prove every stroke in strokes {
    if stroke.hits(pixels, x, y) { shares_any(rows, pixels, x, y) }
  } by {
    run_hits_shared_pixels(stroke.first, stroke.length, rows, pixels, x, y)
    run_hits_shared_pixels(stroke.second, stroke.length, rows, pixels, x, y)
  }

  prove every row in 0..rows.size {
    every column in 0..32 {
      if is_shared(rows, pixels, x, y, column, row) { has_bit(word, x) }
    }
  } by {
    prove any stroke in strokes { stroke.covers(column, row) }
    prove every stroke in strokes {
      if stroke.covers(column, row) { stroke.hits(pixels, x, y) }
    } by {
      run_hits_shared_pixels(stroke.first, stroke.length, rows, pixels, x, y)
      run_hits_shared_pixels(stroke.second, stroke.length, rows, pixels, x, y)
    }
  }
}
