// A small sprite, as the horizontal runs that it's made of. A board uses them to find every place
// nearby where the sprite would be in the ground, in one pass.

part proofs/stamp

// A larger sprite has no stamp, since it would leave too little room on a board.
pub const max_stamp_width = 24
pub const max_stamp_height = 48

type SpriteRow = u32 where it < max_stamp_height
type Columns = u32 where it < max_stamp_width

// A stamp is drawn by a list of strokes. Each first widens all that's been drawn so far, with a
// copy that's `growth` pixels to the right, and then draws the leftmost pixel of two more runs. So
// the longest runs come first, and a run costs the same however long it is. `length` is what the
// later strokes make of one pixel.
pub data Stroke { growth: Columns, first: Start, second: Start, length: ProofOnly<Int> }
pub data Start { row: SpriteRow, left: Columns }

type Length = u32 where 1 <= it <= max_stamp_width
data Run { start: Start, length: Length }

// Says that some strokes draw every solid pixel of a sprite's rows, and no other.
pub spec fn draws(strokes: [Stroke], rows: [u32]) -> Bool {
  opaque
  (strokes.size == 0 or strokes[strokes.size - 1].length == 1)
    and (every i in 1..strokes.size {
      strokes[i - 1].length == strokes[i].length + strokes[i].growth
    })
    and (every stroke in strokes { stroke.is_inside(rows) })
    and every y in 0..rows.size {
      every x in 0..32 {
        not has_bit(rows[y], x) or any stroke in strokes { stroke.covers(x, y) }
      }
    }
}

spec fn Stroke.is_inside(self, rows: [u32]) -> Bool {
  @growth <= @length and @first.is_inside(@length, rows) and @second.is_inside(@length, rows)
}

spec fn Stroke.covers(self, x: Int, y: Int) -> Bool {
  @first.covers(@length, x, y) or @second.covers(@length, x, y)
}

spec fn Start.is_inside(self, length: Int, rows: [u32]) -> Bool {
  opaque
  @row < rows.size and every x in Int(@left)..@left + length { has_bit(rows[@row], x) }
}

spec fn Start.covers(self, length: Int, x: Int, y: Int) -> Bool {
  y == @row and @left <= x < @left + length
}

spec fn is_small(rows: [u32]) -> Bool {
  rows.size <= max_stamp_height and every word in rows { word < 1 << max_stamp_width }
}

// Takes a word for each row of a sprite. Returns no strokes if they're all empty.
pub fn strokes_of(rows: [u32]) -> List<Stroke> {
  proved require is_small(rows)
  claim draws(result, rows)

  runs = shortest_runs_first(rows)
  var strokes = List<Stroke>()
  strokes.reserve(runs.size / 2 + 8)

  // This works backward from the last stroke. A run that's longer than a stroke's `length` is only
  // drawn in part, so it's drawn again by an earlier stroke.
  var length: Length = 1, next = 0
  while next < runs.size {
    invariant next >= runs.size or length <= runs[next].length

    // The strokes draw nothing outside the sprite.
    invariant is_chain(strokes, length) and every stroke in strokes { stroke.is_inside(rows) }
    invariant has_runs(strokes, runs, next)  // They draw all of each run before `next`.
    decreases (runs.size + 1 - next, max_stamp_width - Int(length))

    (first, second) = (runs[next], runs[min(next + 1, runs.size - 1)])
    next += Int(first.length == length) + Int(second.length == length)

    // Growing by more than `length` would leave a gap.
    growth = if next < runs.size { min(runs[next].length - length, length) } else { 0 }
    stroke = Stroke {
      growth,
      first: first.start,
      second: second.start,
      length: proof_only(Int(length)),
    }

    strokes.push(stroke)
    length += growth
  }

  proof chain_draws(strokes, length, runs, next, rows)
  strokes.reverse()
  strokes
}

fn shortest_runs_first(rows: [u32]) -> List<Run> {
  proved require is_small(rows)
  claim every j in 0..result.size {
    every i in 0..j { result[i].length <= result[j].length }
  }

  claim every run in result { run.start.is_inside(run.length, rows) }
  claim every y in 0..rows.size { are_covered(result, rows[y], y) }

  var runs = List<Run>()
  runs.reserve(rows.size)
  for row, word in rows {
    var rest = word
    while rest != 0 {
      invariant every run in runs { run.start.is_inside(run.length, rows) }
      invariant every y in 0..row { are_covered(runs, rows[y], y) }
      decreases rest

      left = rest.trailing_zeros()
      length = (~(rest >> left)).trailing_zeros()
      proof takes_first_run(word, rest, left, length)
      run = Run { start: Start { row: u32(row), left: u32(left) }, length: u32(length) }

      proof run_adds_bits(
        runs,
        run,
        word & ~rest,
        word & ~(rest & (rest +% (u32(1) <<% left))),
        row,
      )
      runs.push(run)
      rest &= rest + (u32(1) << left)
    }
  }

  runs.sort_by(run => run.length)

  runs
}
