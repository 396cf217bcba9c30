// Finds which pushes a buried body can take without going through a wall.
//
// Each pixel of the body needs a way to its new place that's no longer than the push. A buried
// pixel may dig on through the ground until it comes out. One that's in the open can't go back in,
// unless that's ground which the body started in.

import ./geometry { Offset, Point, heading }
import ./mask { Band, Mask, band_rows, solid_rows }

// The longest push that a caller allows, as its pixels sideways plus its pixels up or down.
pub type Reach = Int where 0 <= it <= max_reach

const max_reach = 64
const row_size = max_reach + 1

// Says of each push in a rectangle whether it's walled off. The rectangle has no push at one
// corner.
internal type Survey { is_walled_off: List<Bool> }

// Surveys the pushes that go the same way as `farthest` along each axis, and no farther.
internal simd fn Survey.new(ground: Mask, sprite: Mask, from: Point, farthest: Offset) -> Survey {
  var survey = Survey { is_walled_off: List.filled(row_size * (farthest.y.abs() + 1), false) }
  for strip in 0..(sprite.width + 31) >> 5 {
    for top in 0..sprite.height by band_rows {
      survey.add_band(ground, sprite, from, farthest, Point { x: 32 * strip, y: top })
    }
  }

  survey
}

internal fn Survey.allows(self, push: Offset) -> Bool {
  not @is_walled_off[row_size * push.y.abs() + push.x.abs()]
}

// Marks the pushes that are walled off for some pixel of the sprite's band at `corner`.
inline fn Survey.add_band(
  edit self,
  ground: Mask,
  sprite: Mask,
  from: Point,
  farthest: Offset,
  corner: Point,
) {
  pixels = sprite.band(corner.x, corner.y)

  // A push is one step on from the last in its row, or from the one that it replaces in this list.
  var row = List.filled(farthest.x.abs() + 1, Ways {})
  for along in 0..farthest.y.abs() + 1 {
    var last = if along == 0 { Ways { digging: pixels, arrived: pixels } } else { Ways {} }
    for across in 0..row.size {
      x = corner.x + heading(farthest.x) * across
      y = corner.y + heading(farthest.y) * along
      last = last.step(row[across], ground.band(from.x + x, from.y + y), sprite.band(x, y))
      row[across] = last
      if last.leaves_behind(pixels) { @is_walled_off[row_size * along + across] = true }
    }
  }
}

// The pixels of a band that have a way to the end of some push. Those that are `digging` have one
// that's in the ground from start to end.
data Ways { arrived: Band = [0; band_rows], digging: Band = [0; band_rows] }

// Takes a step from the end of either of two pushes. `solid` is the ground that each pixel steps
// onto, and `covered` is where the body was before it was pushed.
inline fn Ways.step(self, other: Ways, solid: Band, covered: Band) -> Ways {
  var next = Ways {}
  for k in 0..band_rows {
    digging = (@digging[k] | other.digging[k]) & solid[k]
    next.digging[k] = digging
    next.arrived[k] = digging | ((@arrived[k] | other.arrived[k]) & (~solid[k] | covered[k]))
  }

  next
}

inline fn Ways.leaves_behind(self, pixels: Band) -> Bool {
  var missing = pixels
  for k in 0..band_rows { missing[k] &= ~@arrived[k] }
  solid_rows(missing) != 0
}
