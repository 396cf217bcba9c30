// Lemmas that show that a walk's strides are a mover's steps.

part of terrain

// Says that a stride is what a mover finds in the next column.
spec fn is_stride(body: Mover, x: Int, y: Int, sign: Int, stride: Stride) -> Bool {
  match stride {
    :onward(drop) => body.next_row(x, y, sign) == y + drop
    :wall => body.next_row(x, y, sign) is none and body.is_blocked(x + sign, y)
    :brink => body.next_row(x, y, sign) is none and not body.is_blocked(x + sign, y)
  }
}

// Says that a walk toward `sign` hasn't ended, and has left its body clear and at rest.
spec fn Walked.is_under_way(self, body: Mover, sign: Int) -> Bool {
  @ending is :done
    and (sign == 1 and @unspent >= 0 or sign == -1 and @unspent <= 0)
    and body.is_at_rest(@at.x, @at.y)
    and not body.is_blocked(@at.x, @at.y)
}

// Returns how a walk that's under way will end.
spec fn Walked.end(self, body: Mover, options: WalkOptions) -> WalkOutcome {
  body.walk_on(@at.x, @at.y, @unspent, options)
}

proof fn walk_runs_out(body: Mover, walked: Walked, options: WalkOptions) {
  claim if walked.unspent.abs() < 100 and walked.ending is :done {
    walked.end(body, options) == WalkOutcome.of(walked)
  }
}

// A body that drops straight down is clear as far as it gets.
proof fn drop_is_shaft(body: Mover, way: Track, along: Int) {
  require identical(way.ground, body.ground), identical(way.sprite, body.sprite)
  require way.offset.x == 0, 0 <= along <= way.offset.y, way.is_clear(0, along)
  claim body.is_shaft(way.x, way.y, way.y + along)

  prove every y in way.y..way.y + along + 1 { not body.is_blocked(way.x, y) } by {
    track.place_is_clear(way, 0, along, 0, y - way.y)
  }
}
