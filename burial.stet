// What it means to push a buried body out, with no shortcuts. Nothing here runs. `push_out` is
// proved to give the same answers.

import ./mask { Mask }
import ./piece { is_one_piece }

// A sprite at (x, y). A push takes it `dx` to the right and `dy` down.
pub spec data Burial { ground: Mask, sprite: Mask, x: Int, y: Int }

// Says that a push frees the body, and that none which is shorter, or as short and higher, or as
// short and high and farther left, does.
pub spec fn Burial.is_best(self, dx: Int, dy: Int) -> Bool {
  @is_freed_by(dx, dy) and @is_held_before(dx.abs() + dy.abs(), dx, dy)
}

// Says that no push within a reach frees the body.
pub spec fn Burial.is_held(self, reach: Int) -> Bool {
  every dy in -reach..reach + 1 {
    every dx in -reach..reach + 1 {
      if dx.abs() + dy.abs() <= reach { not @is_freed_by(dx, dy) }
    }
  }
}

pub spec fn Burial.is_held_before(self, length: Int, first_dx: Int, first_dy: Int) -> Bool {
  every dy in -length..length + 1 {
    every dx in -length..length + 1 {
      its_length = dx.abs() + dy.abs()
      is_first = dy < first_dy or dy == first_dy and dx < first_dx
      if its_length < length or its_length == length and is_first { not @is_freed_by(dx, dy) }
    }
  }
}

pub spec fn Burial.is_freed_by(self, dx: Int, dy: Int) -> Bool {
  opaque
  not @ground.blocks(@sprite, @x + dx, @y + dy) and @meets_no_wall(dx, dy)
}

pub spec fn Burial.meets_no_wall(self, dx: Int, dy: Int) -> Bool {
  @has_ways(dx, dy) or is_one_piece(@sprite) and @ends_touching(dx, dy)
}

pub spec fn Burial.ends_touching(self, dx: Int, dy: Int) -> Bool {
  @sprite.blocks(@sprite, dx - 1, dy)
    or @sprite.blocks(@sprite, dx + 1, dy)
    or @sprite.blocks(@sprite, dx, dy - 1)
    or @sprite.blocks(@sprite, dx, dy + 1)
}

pub spec fn Burial.has_ways(self, dx: Int, dy: Int) -> Bool {
  opaque
  every y in 0..@sprite.height {
    every x in 0..@sprite.width {
      if @sprite.pixel(x, y) { @has_way(x, y, dx, dy) }
    }
  }
}

// Says that the sprite's pixel (x, y) can make a push in steps that all go toward its end. It may
// dig first. After that, the only ground that it may step onto is what the body started in.
pub spec fn Burial.has_way(self, x: Int, y: Int, dx: Int, dy: Int) -> Bool {
  opaque

  decreases dx.abs() + dy.abs()

  if dx == 0 and dy == 0 or @can_dig(x, y, dx, dy) { return true }
  if @ground.pixel(@x + x + dx, @y + y + dy) and not @sprite.pixel(x + dx, y + dy) { return false }
  dx != 0 and @has_way(x, y, dx - dx.sign(), dy) or dy != 0 and @has_way(x, y, dx, dy - dy.sign())
}

// Is like `has_way`, for a way that's in the ground from start to end.
pub spec fn Burial.can_dig(self, x: Int, y: Int, dx: Int, dy: Int) -> Bool {
  opaque

  decreases dx.abs() + dy.abs()

  if not @ground.pixel(@x + x + dx, @y + y + dy) { return false }
  if dx == 0 and dy == 0 { return true }
  dx != 0 and @can_dig(x, y, dx - dx.sign(), dy) or dy != 0 and @can_dig(x, y, dx, dy - dy.sign())
}
