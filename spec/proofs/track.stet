// Lemmas about the steps of a line.

part of track

// Each step leads to the line's next place, so its places leave no gap.
pub proof fn step_stays_on_line(offset: Offset, across: Int, along: Int) {
  require passes(offset, across, along), across + along < step_count(offset)
  claim if goes_sideways(offset, across, along) {
    passes(offset, across + 1, along)
  } else {
    passes(offset, across, along + 1)
  }
}

// A line never turns back, so it has only one place for each number of steps.
pub proof fn places_are_in_order(
  offset: Offset,
  across: Int,
  along: Int,
  later_across: Int,
  later_along: Int,
) {
  claim if passes(offset, across, along)
      and passes(offset, later_across, later_along)
      and across + along <= later_across + later_along {
    across <= later_across and along <= later_along
  }
}

pub proof fn place_is_clear(track: Track, first: Int, last: Int, across: Int, along: Int) {
  require track.is_clear(first, last),
    passes(track.offset, across, along),
    first <= across + along <= last
  claim not track.is_blocked(across, along)
}

pub proof fn one_place_is_clear(track: Track, across: Int, along: Int) {
  require passes(track.offset, across, along), not track.is_blocked(across, along)
  claim track.is_clear(across + along, across + along)

  prove every j in 0..track.offset.y.abs() + 1 {
    every i in 0..track.offset.x.abs() + 1 {
      if passes(track.offset, i, j) and i + j == across + along { not track.is_blocked(i, j) }
    }
  } by {
    places_are_in_order(track.offset, i, j, across, along)
  }
}

pub proof fn clear_parts_join(track: Track, first: Int, middle: Int, next: Int, last: Int) {
  claim if track.is_clear(first, middle) and track.is_clear(next, last) and next <= middle + 1 {
    track.is_clear(first, last)
  }
}

// A body is clear between two places if the box around it in both has no ground.
pub proof fn blank_box_is_clear(
  track: Track,
  box: Area,
  across: Int,
  along: Int,
  later_across: Int,
  later_along: Int,
) {
  spec (x, later_x) =
    (track.x + signed(across, track.offset.x), track.x + signed(later_across, track.offset.x))
  spec (y, later_y) =
    (track.y + signed(along, track.offset.y), track.y + signed(later_along, track.offset.y))

  require passes(track.offset, across, along), passes(track.offset, later_across, later_along)
  require box.left <= min(x, later_x), max(x, later_x) + track.sprite.width <= box.right
  require box.top <= min(y, later_y), max(y, later_y) + track.sprite.height <= box.bottom
  require track.ground.is_blank(box.left, box.top, box.right, box.bottom)

  claim track.is_clear(across + along, later_across + later_along)
  claim not track.is_blocked(across, along) and not track.is_blocked(later_across, later_along)

  prove every j in 0..track.offset.y.abs() + 1 {
    every i in 0..track.offset.x.abs() + 1 {
      if passes(track.offset, i, j) and across + along <= i + j <= later_across + later_along {
        not track.is_blocked(i, j)
      }
    }
  } by {
    places_are_in_order(track.offset, across, along, i, j)
    places_are_in_order(track.offset, i, j, later_across, later_along)
  }
}

pub proof fn one_place_is_first(offset: Offset, across: Int, along: Int, i: Int, j: Int) {
  claim if passes(offset, across, along) and passes(offset, i, j) {
    across <= i and along <= j or i <= across and j <= along
  }
}

pub proof fn end_is_on_line(offset: Offset) { claim passes(offset, offset.x.abs(), offset.y.abs()) }

// The step to a place was sideways, unless that's the column where the line `entered` its row.
pub proof fn step_came_from_line(offset: Offset, across: Int, along: Int, entered: Int) {
  require passes(offset, across, along), across + along > 0
  require along == 0 or passes(offset, entered, along - 1) and passes(offset, entered, along)
  claim if along == 0 or across > entered {
    passes(offset, across - 1, along) and goes_sideways(offset, across - 1, along)
  } else {
    passes(offset, across, along - 1) and not goes_sideways(offset, across, along - 1)
  }
}
