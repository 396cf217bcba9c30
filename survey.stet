// Finds which pushes a buried body can take without going through a wall.
//
// Each pixel of the body needs a way to its new place that's no longer than the push. A buried
// pixel may dig on through the ground until it comes out. One that's in the open can't go back in,
// unless that's ground which the body started in.

part proofs/survey

import ./burial { Burial }
import ./geometry { Offset, Point, can_start_at, heading }
import ./mask { Band, Mask, band_rows, solid_rows }
import ./track { signed }

// The longest push that a caller allows, as its pixels sideways plus its pixels up or down.
pub type Reach = Int where 0 <= it <= max_reach

const max_reach = 64
const row_size = max_reach + 1

// Says of each push in a rectangle whether it's walled off. The rectangle has no push at one
// corner.
internal type Survey { internal readonly farthest: Offset, is_walled_off: List<Bool> }
  where farthest.x.abs() <= max_reach, is_walled_off.size == row_size * (farthest.y.abs() + 1)

internal spec fn Survey.is_of(self, body: Burial) -> Bool {
  opaque
  every along in 0..@farthest.y.abs() + 1 {
    every across in 0..@farthest.x.abs() + 1 {
      @is_walled_off[row_size * along + across]
        != body.has_ways(signed(across, @farthest.x), signed(along, @farthest.y))
    }
  }
}

// Surveys the pushes that go the same way as `farthest` along each axis, and no farther.
internal simd fn Survey.new(ground: Mask, sprite: Mask, from: Point, farthest: Offset) -> Survey {
  spec body = Burial { ground, sprite, x: from.x, y: from.y }

  proved require can_start_at(from), max(farthest.x.abs(), farthest.y.abs()) <= max_reach
  claim result.farthest == farthest and result.is_of(body)

  var survey = Survey {
    farthest,
    is_walled_off: List.filled(row_size * (farthest.y.abs() + 1), false),
  }

  for strip in 0..(sprite.width + 31) >> 5 {
    for band in 0..(sprite.height + band_rows - 1) / band_rows {
      invariant survey.farthest == farthest and survey.is_done_before(body, strip, band * band_rows)

      survey.add_band(ground, sprite, from, Point { x: 32 * strip, y: band * band_rows })
    }
  }

  survey
}

internal fn Survey.allows(self, push: Offset, body: ProofOnly<Burial>) -> Bool {
  proved require @is_of(body)
  proved require min(@farthest.x, 0) <= push.x <= max(@farthest.x, 0)
  proved require min(@farthest.y, 0) <= push.y <= max(@farthest.y, 0)
  claim result == body.has_ways(push.x, push.y)

  prove signed(push.x.abs(), @farthest.x) == push.x and signed(push.y.abs(), @farthest.y) == push.y
  not @is_walled_off[row_size * push.y.abs() + push.x.abs()]
}

// Marks the pushes that are walled off for some pixel of the sprite's band at `corner`.
inline fn Survey.add_band(edit self, ground: Mask, sprite: Mask, from: Point, corner: Point) {
  spec body = Burial { ground, sprite, x: from.x, y: from.y }

  proved require can_start_at(from), 0 <= corner.x <= 1 << 31, 0 <= corner.y <= 1 << 31
  claim @has_added(old self, body, corner, 0, @farthest.y.abs() + 1)

  farthest = @farthest
  pixels = sprite.band(corner.x, corner.y)

  // A push is one step on from the last in its row, or from the one that it replaces in this list.
  var row = List.filled(farthest.x.abs() + 1, Ways {})
  for along in 0..farthest.y.abs() + 1 {
    var last = if along == 0 { Ways { digging: pixels, arrived: pixels } } else { Ways {} }
    for across in 0..farthest.x.abs() + 1 {
      invariant @has_added(old self, body, corner, across, along)
      invariant every i in 0..row.size {
        row[i].are_in_row(body, corner, farthest, i, if i < across { along } else { along - 1 })
      }

      (dx, dy) = (heading(farthest.x) * across, heading(farthest.y) * along)
      prove dx == signed(across, farthest.x) and dy == signed(along, farthest.y)
      solid = ground.band(from.x + corner.x + dx, from.y + corner.y + dy)
      covered = sprite.band(corner.x + dx, corner.y + dy)
      proof step_has_ways(body, corner, dx, dy, last, row[across], pixels, solid, covered)
      last = last.step(row[across], solid, covered)
      row[across] = last
      proof ways_show_band(body, corner, dx, dy, last, pixels)
      if last.leaves_behind(pixels) { @is_walled_off[row_size * along + across] = true }
    }
  }
}

// The pixels of a band that have a way to the end of some push. Those that are `digging` have one
// that's in the ground from start to end.
data Ways { arrived: Band = [0; band_rows], digging: Band = [0; band_rows] }

// Takes a step from the end of either of two pushes. `solid` is the ground that each pixel steps
// onto, and `covered` is where the body was before it was pushed.
inline fn Ways.step(self, other: Ways, solid: Band, covered: Band) -> Ways {
  claim every k in 0..band_rows {
    result.digging[k] == (@digging[k] | other.digging[k]) & solid[k]
      and result.arrived[k]
        == result.digging[k] | ((@arrived[k] | other.arrived[k]) & (~solid[k] | covered[k]))
  }

  var next = Ways {}
  for k in 0..band_rows {
    digging = (@digging[k] | other.digging[k]) & solid[k]
    next.digging[k] = digging
    next.arrived[k] = digging | ((@arrived[k] | other.arrived[k]) & (~solid[k] | covered[k]))
  }

  next
}

inline fn Ways.leaves_behind(self, pixels: Band) -> Bool {
  claim result == any k in 0..band_rows { pixels[k] & ~@arrived[k] != 0 }

  var missing = pixels
  for k in 0..band_rows { missing[k] &= ~@arrived[k] }
  solid_rows(missing) != 0
}
