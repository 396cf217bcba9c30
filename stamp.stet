// A small sprite, as the horizontal runs that it's made of. A board uses them to find every place
// nearby where the sprite would be in the ground, in one pass.

// A larger sprite has no stamp, since it would leave too little room on a board.
internal const max_stamp_width = 24
internal const max_stamp_height = 48

type Row = u32 where it < max_stamp_height
type Columns = u32 where it < max_stamp_width

// A stamp is drawn by a list of strokes. Each first widens all that's been drawn so far, with a
// copy that's `growth` pixels to the right, and then draws the leftmost pixel of two more runs. So
// the longest runs come first, and a run costs the same however long it is.
internal data Stroke { growth: Columns = 0, first: Start, second: Start }
internal data Start { row: Row, left: Columns }

data Run { start: Start, length: u32 }

// Takes a word for each row of a sprite. Returns no strokes if they're all empty.
internal fn strokes_of(rows: [u32]) -> List<Stroke> {
  runs = shortest_runs_first(rows)
  var strokes = List<Stroke>()
  strokes.reserve(runs.size / 2 + 8)

  // This works backward from the last stroke. `length` is what the later ones make of one pixel. A
  // run that's longer than that is only drawn in part, so it's drawn again by an earlier stroke.
  var length: u32 = 1, next = 0
  while next < runs.size {
    (first, second) = (runs[next], runs[min(next + 1, runs.size - 1)])
    next += Int(first.length == length) + Int(second.length == length)

    // Growing by more than `length` would leave a gap.
    growth = if next < runs.size { min(runs[next].length - length, length) } else { 0 }
    strokes.push(Stroke { growth, first: first.start, second: second.start })
    length += growth
  }

  strokes.reverse()
  strokes
}

fn shortest_runs_first(rows: [u32]) -> List<Run> {
  var runs = List<Run>()
  runs.reserve(rows.size)
  for row, word in rows {
    var rest = word
    while rest != 0 {
      left = rest.trailing_zeros()
      length = (~(rest >> left)).trailing_zeros()
      runs.push(Run { start: Start { row: u32(row), left: u32(left) }, length: u32(length) })
      rest &= rest + (u32(1) << left)
    }
  }

  runs.sort_by(run => run.length)
  runs
}
