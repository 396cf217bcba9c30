// What it means to push a buried body out, with no shortcuts. Nothing here runs. `push_out` is
// proved to give the same answers.

import ../mask { Mask }
import ../pushing/piece { is_one_piece }
import ./bubble

// A sprite at (x, y). A push takes it `dx` to the right and `dy` down. One that `uses_bed` may pass
// through all of its bed.
pub spec data Burial { ground: Mask, sprite: Mask, x: Int, y: Int, uses_bed: Bool = false }

// Says that a push frees the body, and that none which is shorter, or as short and higher, or as
// short and high and farther left, does.
pub spec fn Burial.is_best(self, dx: Int, dy: Int) -> Bool {
  @is_freed_by(dx, dy) and @is_held_before(dx.abs() + dy.abs(), dx, dy)
}

// Says that no push within a reach frees the body.
pub spec fn Burial.is_held(self, reach: Int) -> Bool {
  every dy in -reach..reach + 1 {
    every dx in -reach..reach + 1 {
      if dx.abs() + dy.abs() <= reach { not @is_freed_by(dx, dy) }
    }
  }
}

pub spec fn Burial.is_held_before(self, length: Int, first_dx: Int, first_dy: Int) -> Bool {
  every dy in -length..length + 1 {
    every dx in -length..length + 1 {
      its_length = dx.abs() + dy.abs()
      is_first = dy < first_dy or dy == first_dy and dx < first_dx
      if its_length < length or its_length == length and is_first { not @is_freed_by(dx, dy) }
    }
  }
}

pub spec fn Burial.is_freed_by(self, dx: Int, dy: Int) -> Bool {
  opaque
  not @ground.blocks(@sprite, @x + dx, @y + dy) and @meets_no_wall(dx, dy)
}

pub spec fn Burial.meets_no_wall(self, dx: Int, dy: Int) -> Bool {
  @has_way(dx, dy)
    or is_one_piece(@sprite) and @ends_touching(dx, dy) and @with_bed().has_way(dx, dy)
}

pub spec fn Burial.with_bed(self) -> Burial { Burial { ..self, uses_bed: true } }

pub spec fn Burial.ends_touching(self, dx: Int, dy: Int) -> Bool {
  @sprite.blocks(@sprite, dx - 1, dy)
    or @sprite.blocks(@sprite, dx + 1, dy)
    or @sprite.blocks(@sprite, dx, dy - 1)
    or @sprite.blocks(@sprite, dx, dy + 1)
}

// Says that the whole body can make a push in steps that all go toward its end.
pub spec fn Burial.has_way(self, dx: Int, dy: Int) -> Bool {
  opaque

  decreases dx.abs() + dy.abs()

  if dx == 0 and dy == 0 { return true }
  (last_dx, last_dy) = (dx - dx.sign(), dy - dy.sign())
  dx != 0 and @has_way(last_dx, dy) and @can_step(Step { last_dx, last_dy: dy, dx, dy })
    or dy != 0 and @has_way(dx, last_dy) and @can_step(Step { last_dx: dx, last_dy, dx, dy })
}

// One pixel of a push, from the end of a shorter one.
pub spec data Step { last_dx: Int, last_dy: Int, dx: Int, dy: Int }

pub spec fn Burial.can_step(self, step: Step) -> Bool {
  opaque
  every y in 0..@sprite.height {
    every x in 0..@sprite.width { not @is_stopped(x, y, step) }
  }
}

// Says that a step takes the sprite's pixel (x, y) into ground that the body didn't start in, and
// that it isn't just digging on.
pub spec fn Burial.is_stopped(self, x: Int, y: Int, step: Step) -> Bool {
  @sprite.pixel(x, y)
    and @ground.pixel(@x + x + step.dx, @y + y + step.dy)
    and not @covers(x + step.dx, y + step.dy)
    and not @can_dig(x, y, step.last_dx, step.last_dy)
}

// Says that the sprite's pixel (x, y) has a way to the end of a push that's in ground or bubbles
// from start to end, in steps that all go toward it.
pub spec fn Burial.can_dig(self, x: Int, y: Int, dx: Int, dy: Int) -> Bool {
  opaque

  decreases dx.abs() + dy.abs()

  if not @is_packed(x + dx, y + dy) { return false }
  if dx == 0 and dy == 0 { return true }
  dx != 0 and @can_dig(x, y, dx - dx.sign(), dy) or dy != 0 and @can_dig(x, y, dx, dy - dy.sign())
}

// Here and below, (x, y) is counted from the top left of the sprite, where it starts.
pub spec fn Burial.is_packed(self, x: Int, y: Int) -> Bool {
  bubble.is_packed(@ground, @x + x, @y + y)
}

// Says that any ground at (x, y) counts as ground that the body started in.
pub spec fn Burial.covers(self, x: Int, y: Int) -> Bool {
  if @uses_bed { @is_in_bed(x, y) } else { @sprite.pixel(x, y) }
}

pub spec fn Burial.has_cover(self, cover: Mask) -> Bool {
  opaque
  every y: Int {
    every x: Int { cover.pixel(x, y) == @covers(x, y) }
  }
}

// A body's bed is the fewest pixels that take in its own, and all the ground in its rectangle that
// touches their ground, even at a corner. Bubbles count as ground.
pub spec fn Burial.is_in_bed(self, x: Int, y: Int) -> Bool {
  opaque

  claim if result { @is_in_rectangle(x, y) }

  @is_in_rectangle(x, y) and every pixels: Mask {
    if @holds_bed(pixels) { pixels.pixel(x, y) }
  }
}

pub spec fn Burial.holds_bed(self, pixels: Mask) -> Bool {
  opaque
  every y in 0..@sprite.height {
    every x in 0..@sprite.width {
      if pixels.pixel(x, y) {
        not @is_packed(x, y) or @takes_in_neighbors(pixels, x, y)
      } else {
        not @sprite.pixel(x, y)
      }
    }
  }
}

pub spec fn Burial.takes_in_neighbors(self, pixels: Mask, x: Int, y: Int) -> Bool {
  every j in y - 1..y + 2 {
    every i in x - 1..x + 2 { @takes_in(pixels, i, j) }
  }
}

pub spec fn Burial.takes_in(self, pixels: Mask, x: Int, y: Int) -> Bool {
  if @is_in_rectangle(x, y) and @is_packed(x, y) { pixels.pixel(x, y) } else { true }
}

pub spec fn Burial.is_in_rectangle(self, x: Int, y: Int) -> Bool {
  0 <= x < @sprite.width and 0 <= y < @sprite.height
}
