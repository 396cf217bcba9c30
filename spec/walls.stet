// What it means that a body doesn't get through a wall, said without any of the rules for moving.
// Nothing here runs.

part proofs/burial
part proofs/pocket
part proofs/walls

import ../geometry { Offset, Point }
import ../mask { Mask }
import ../pushing/piece { first_pixel, is_all_joined, is_uncut }
import ../terrain { Contact, WalkOptions }
import ./bubble { is_packed, is_sealed_in }
import ./burial { Burial, Step }
import ./moving { Mover, Outcome, step_cost }
import ./track { Track, goes_sideways, passes, signed, step_count }

// A room is any set of pixels. It's walled in if each pixel that's beside, above or below it is
// ground. So its wall may be one pixel thick, and may be made of pixels that only touch at corners.
pub spec fn is_walled_in(room: Mask, ground: Mask) -> Bool {
  opaque
  every y in 0..room.height {
    every x in 0..room.width {
      if room.pixel(x, y) {
        (room.pixel(x - 1, y) or ground.pixel(x - 1, y))
          and (room.pixel(x + 1, y) or ground.pixel(x + 1, y))
          and (room.pixel(x, y - 1) or ground.pixel(x, y - 1))
          and (room.pixel(x, y + 1) or ground.pixel(x, y + 1))
      }
    }
  }
}

// Says that no pixel of a sprite is inside a walled room in one place, and outside it in the other.
pub spec fn crosses_no_wall(ground: Mask, sprite: Mask, from: (Int, Int), to: (Int, Int)) -> Bool {
  opaque
  every room: Mask {
    every y in 0..sprite.height {
      every x in 0..sprite.width {
        if is_walled_in(room, ground) and sprite.pixel(x, y) {
          room.pixel(from.0 + x, from.1 + y) == room.pixel(to.0 + x, to.1 + y)
        }
      }
    }
  }
}

// Is like `crosses_no_wall`, for a buried body. The walls are any of the ground that it isn't in. A
// pixel that starts in the ground may dig through a wall that touches other ground, since the two
// could be one mass. A bubble counts as ground there.
pub spec fn digs_through_no_wall(ground: Mask, sprite: Mask, from: Point, to: Point) -> Bool {
  opaque
  every walls: Mask {
    every room: Mask {
      every y in 0..sprite.height {
        every x in 0..sprite.width {
          if is_part_of(walls, ground)
              and is_walled_in(room, walls)
              and not walls.blocks(sprite, from.x, from.y)
              and sprite.pixel(x, y)
              and (not is_packed(ground, from.x + x, from.y + y) or stands_apart(walls, ground)) {
            room.pixel(from.x + x, from.y + y) == room.pixel(to.x + x, to.y + y)
          }
        }
      }
    }
  }
}

// Says that a body can't get past a wall by way of holes that are too small for it. However the
// walls pen in its pixels that start in the open, those end in the same pen. If the walls touch no
// other ground, that goes for all of its pixels.
pub spec fn squeezes_through_no_wall(ground: Mask, sprite: Mask, from: Point, to: Point) -> Bool {
  opaque
  every walls: Mask {
    every pen: Pen {
      if is_penned_in(pen, walls, ground, sprite, from, to) { pen.has(to.x, to.y) }
    }
  }
}

// Says that some ground outside a body's rectangle pens in a part of the body.
pub spec fn is_penned_in(
  pen: Pen,
  walls: Mask,
  ground: Mask,
  sprite: Mask,
  at: Point,
  to: Point,
) -> Bool {
  is_part_of(walls, ground)
    and walls.is_blank(at.x, at.y, at.x + sprite.width, at.y + sprite.height)
    and is_part_of(pen.sprite, sprite)
    and (is_in_open(pen.sprite, ground, at.x, at.y) or stands_apart(walls, ground))
    and pen.is_closed_by(walls, at, to)
    and pen.has(at.x, at.y)
}

// Says that no pixel of a sprite at (left, top) is in the ground, or in a bubble.
pub spec fn is_in_open(sprite: Mask, ground: Mask, left: Int, top: Int) -> Bool {
  opaque
  every y in 0..sprite.height {
    every x in 0..sprite.width {
      not (sprite.pixel(x, y) and is_packed(ground, left + x, top + y))
    }
  }
}

// Any set of places for a sprite, with a pixel for each.
pub spec data Pen { sprite: Mask, places: Mask, corner: Point }

pub spec fn Pen.has(self, x: Int, y: Int) -> Bool { @places.pixel(x - @corner.x, y - @corner.y) }

// Says that every step out of a pen would put its sprite in the walls, or take it outside the
// rectangle between the two ends of a push. So a wall needn't go all the way around.
pub spec fn Pen.is_closed_by(self, walls: Mask, from: Point, to: Point) -> Bool {
  opaque
  every y in @corner.y..@corner.y + @places.height {
    every x in @corner.x..@corner.x + @places.width {
      if @has(x, y) {
        not @leaks_to(x - 1, y, walls, from, to)
          and not @leaks_to(x + 1, y, walls, from, to)
          and not @leaks_to(x, y - 1, walls, from, to)
          and not @leaks_to(x, y + 1, walls, from, to)
      }
    }
  }
}

pub spec fn Pen.leaks_to(self, x: Int, y: Int, walls: Mask, from: Point, to: Point) -> Bool {
  is_between(x, y, from, to) and not @has(x, y) and not walls.blocks(@sprite, x, y)
}

pub spec fn is_between(x: Int, y: Int, from: Point, to: Point) -> Bool {
  min(from.x, to.x) <= x <= max(from.x, to.x) and min(from.y, to.y) <= y <= max(from.y, to.y)
}

// Says that `filled` is the ground with a sealed pocket filled in, which fits the square of 2 by 2
// pixels at `corner`.
pub spec fn fills_pocket(filled: Mask, ground: Mask, pocket: Mask, corner: Point) -> Bool {
  opaque
  is_walled_in(pocket, ground) and every y: Int {
    every x: Int {
      filled.pixel(x, y) == (ground.pixel(x, y) or pocket.pixel(x, y))
        and if pocket.pixel(x, y) {
          corner.x <= x < corner.x + 2 and corner.y <= y < corner.y + 2
        }
    }
  }
}

pub spec fn is_part_of(walls: Mask, ground: Mask) -> Bool {
  opaque
  every y in 0..walls.height {
    every x in 0..walls.width { not walls.pixel(x, y) or ground.pixel(x, y) }
  }
}

// Says that no other ground, and no bubble, is beside, above or below some walls.
pub spec fn stands_apart(walls: Mask, ground: Mask) -> Bool {
  opaque
  every y in 0..walls.height {
    every x in 0..walls.width {
      if walls.pixel(x, y) {
        walls.pixel(x - 1, y) == is_packed(ground, x - 1, y)
          and walls.pixel(x + 1, y) == is_packed(ground, x + 1, y)
          and walls.pixel(x, y - 1) == is_packed(ground, x, y - 1)
          and walls.pixel(x, y + 1) == is_packed(ground, x, y + 1)
      }
    }
  }
}
