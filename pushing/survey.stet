// Finds which pushes a buried body can take without going through a wall.
//
// The body needs a way to its new place that's no longer than the push, and all of its pixels take
// each step together. A buried pixel may dig on through ground and bubbles until it comes out. One
// that's in the open can't go back in, unless that's ground which the body started in.

part proofs/survey

import ../geometry { Offset, Point, can_start_at, heading, max_reach }
import ../mask { Mask, is_band_of }
import ../mask/bands { Band, band_rows, both, either, no_pixels, solid_rows, without }
import ../spec/burial { Burial, Step }
import ../spec/track { signed }
import ./bubble_search { packed_among }

const row_size = max_reach + 1

// The ground under `cover` stops no push. That's the body's sprite or its bed, placed at `from`.
pub data BuriedBody { ground: read Mask, sprite: read Mask, cover: read Mask, from: Point }

pub spec fn BuriedBody.is_of(self, body: Burial) -> Bool {
  identical(@ground, body.ground)
    and identical(@sprite, body.sprite)
    and body.has_cover(@cover)
    and @from.x == body.x
    and @from.y == body.y
    and can_start_at(@from)
}

// Says whether a push's last step may be sideways, and whether it may be up or down.
data Arrival { sideways: Bool = true, vertical: Bool = true }

fn Arrival.is_open(self) -> Bool { @sideways or @vertical }

// A map of the pushes that a body has a way for. It covers the rectangle between staying put and
// the push `farthest`, and says how the body can arrive at each place there.
pub type Survey { pub readonly farthest: Offset, arrivals: List<Arrival> }
  where farthest.x.abs() <= max_reach, arrivals.size == row_size * (farthest.y.abs() + 1)

pub spec fn Survey.is_of(self, body: Burial) -> Bool {
  opaque
  every along in 0..@farthest.y.abs() + 1 {
    every across in 0..@farthest.x.abs() + 1 {
      @arrivals[row_size * along + across].is_open()
        == body.has_way(signed(across, @farthest.x), signed(along, @farthest.y))
    }
  }
}

// Surveys the pushes that go the same way as `farthest` along each axis, and no farther.
pub simd fn Survey.new(buried: BuriedBody, farthest: Offset, body: ProofOnly<Burial>) -> Survey {
  proved require buried.is_of(body), max(farthest.x.abs(), farthest.y.abs()) <= max_reach
  claim result.farthest == farthest and result.is_of(body)

  var survey = Survey {
    farthest,
    arrivals: List.filled(row_size * (farthest.y.abs() + 1), Arrival {}),
  }

  for strip in 0..(buried.sprite.width + 31) >> 5 {
    for band in 0..(buried.sprite.height + band_rows - 1) / band_rows {
      invariant survey.farthest == farthest and survey.is_done_before(body, strip, band * band_rows)

      survey.add_band(buried, Point { x: 32 * strip, y: band * band_rows }, body)
    }
  }

  proof all_bands_show_steps(survey, body)
  survey.join_steps(body)
  survey
}

pub fn Survey.has_way(self, push: Offset, body: ProofOnly<Burial>) -> Bool {
  proved require @is_of(body)
  proved require min(@farthest.x, 0) <= push.x <= max(@farthest.x, 0)
  proved require min(@farthest.y, 0) <= push.y <= max(@farthest.y, 0)
  claim result == body.has_way(push.x, push.y)

  prove signed(push.x.abs(), @farthest.x) == push.x and signed(push.y.abs(), @farthest.y) == push.y
  @arrivals[row_size * push.y.abs() + push.x.abs()].is_open()
}

// Closes the steps that stop some pixel of the sprite's band at `corner`.
inline fn Survey.add_band(edit self, buried: BuriedBody, corner: Point, body: ProofOnly<Burial>) {
  proved require buried.is_of(body), 0 <= corner.x <= 1 << 31, 0 <= corner.y <= 1 << 31
  claim @has_added(old self, body, corner, 0, @farthest.y.abs() + 1)

  farthest = @farthest
  pixels = buried.sprite.band(corner.x, corner.y)

  // These are the pixels that can dig to the end of a push. A push is one step on from the `last`
  // in its row, or from the one that it replaces in this list.
  var row = List.filled(farthest.x.abs() + 1, no_pixels())
  for along in 0..farthest.y.abs() + 1 {
    var last = if along == 0 { pixels } else { no_pixels() }
    for across in 0..farthest.x.abs() + 1 {
      invariant @has_added(old self, body, corner, across, along)
      invariant every i in 0..row.size {
        are_diggers(row[i], body, corner, farthest, i, if i < across { along } else { along - 1 })
      }

      invariant if across == 0 {
        last == if along == 0 { pixels } else { no_pixels() }
      } else {
        last == row[across - 1]
      }

      (dx, dy) = (heading(farthest.x) * across, heading(farthest.y) * along)
      prove dx == signed(across, farthest.x) and dy == signed(along, farthest.y)
      (x, y) = (buried.from.x + corner.x + dx, buried.from.y + corner.y + dy)
      solid = buried.ground.band(x, y)
      covered = buried.cover.band(corner.x + dx, corner.y + dy)
      entering = without(both(pixels, solid), covered)

      proof {
        band_shows_cover(body, buried.cover, covered, corner.x + dx, corner.y + dy)
        if across > 0 {
          bands_show_step(
            body,
            corner,
            sideways_step(farthest, across, along),
            pixels,
            solid,
            covered,
            last,
          )
        }

        if along > 0 {
          bands_show_step(
            body,
            corner,
            vertical_step(farthest, across, along),
            pixels,
            solid,
            covered,
            row[across],
          )
        }
      }

      edit arrival = @arrivals[row_size * along + across]
      arrival.sideways &= solid_rows(without(entering, last)) == 0
      arrival.vertical &= solid_rows(without(entering, row[across])) == 0
      diggers = packed_among(either(last, row[across]), solid, buried.ground, x, y)
      proof diggers_go_on(body, corner, dx, dy, last, row[across], pixels, diggers)
      (last, row[across]) = (diggers, diggers)
    }
  }
}

// Closes each step that starts from a place with no way to it.
inline fn Survey.join_steps(edit self, body: ProofOnly<Burial>) {
  proved require @shows_steps(body)
  claim @farthest == old @farthest and @is_of(body)

  for along in 0..@farthest.y.abs() + 1 {
    for across in 0..@farthest.x.abs() + 1 {
      invariant @has_joined(old self, body, across, along)

      index = row_size * along + across
      @arrivals[index] = Arrival {
        sideways: index == 0
          or across > 0 and @arrivals[index].sideways and @arrivals[index - 1].is_open(),
        vertical: along > 0 and @arrivals[index].vertical and @arrivals[index - row_size].is_open(),
      }
    }
  }
}
