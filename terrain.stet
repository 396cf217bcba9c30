// Ground that can be carved and filled. Everything beyond its edges is empty.

part terrain/gait, terrain/moving, terrain/pushing, terrain/shooting, terrain/surface
part terrain/walking
part general/climbing, general/moving, general/shooting, general/walking
part quick/climbing, quick/moving, quick/shooting, quick/walking
part laws/pushing, laws/walking
part quick/proofs/climbing, quick/proofs/moving, terrain/proofs/walking

import ./general/sweep { Sweep, swept_box }
import ./geometry { Area, Direction, Offset, Point, Reach, can_start_at, heading }
import ./mask { Extent, Mask }
import ./mask/bands { add_shared, band_rows, is_all_zero, no_pixels, solid_rows }
import ./mask/bits { BitIndex }
import ./pushing/wall_check { WallCheck }
import ./quick/board {
  Board, BoardRow, last_bit_up_to, last_column_for, last_row, margin, room_above, room_below,
}
import ./quick/ray { Progress, Ray, Sign, fits_ray, max_ray }
import ./quick/route { Route, fits_route, no_steps, route_of }
import ./quick/skipping { skip }
import ./quick/stamp { max_stamp_height }
import ./spec/burial { Burial }
import ./spec/moving {
  Descent, Mover, Outcome, Trip, WalkOutcome, detour_is_step, drops_lost_steps, fall_is_shaft,
  follows_clear_track, stays_in_corner, stuck_step_is_lost, takes_next_step,
}
import ./spec/track { Track, clear_parts_join, signed }
import ./spec/walls { crosses_no_wall, digs_through_no_wall, squeezes_through_no_wall }
import ./terrain/normal { Lean, Normal, radius }
import ./terrain/summary { Summary }

pub type Terrain { pub readonly ground: Mask, summary: Summary }
  claim @summary.is_of(@ground)

// The body already overlapped the ground when the call began.
pub data Buried {}

Buried is Shown {
  fn text(self) -> Text { "the body is inside the ground" }
}

pub fn Terrain.new(take ground: Mask) -> Terrain { Terrain { summary: Summary.of(ground), ground } }

// Says whether a sprite at `at` would have a solid pixel on solid ground.
pub fn Terrain.overlaps(self, sprite: Mask, at: Point) -> Bool {
  claim result == @ground.blocks(sprite, at.x, at.y)

  @ground.overlaps(sprite, at)
}

// Removes the ground under a brush, and returns how many pixels were removed.
pub fn Terrain.carve(edit self, brush: Mask, at: Point) -> Size {
  claim @ground.is_painted(old @ground, brush, at, solid: false)
  claim result == (old self).ground.solid_count() - @ground.solid_count()
  claim not @overlaps(brush, at)

  @paint(brush, at, solid: false)
}

// Adds ground under a brush, as far as the terrain's edges, and returns how many pixels were added.
pub fn Terrain.fill(edit self, brush: Mask, at: Point) -> Size {
  claim @ground.is_painted(old @ground, brush, at, solid: true)
  claim result == @ground.solid_count() - (old self).ground.solid_count()

  @paint(brush, at, solid: true)
}

// If this is true, an area has no ground in it. The area may reach beyond the terrain.
internal fn Terrain.is_surely_empty(self, area: Area, max_reads: Int) -> Bool {
  require max_reads >= 8
  proved require 0 <= area.right - area.left <= 1 << 33, 0 <= area.bottom - area.top <= 1 << 33
  claim if result {
    @ground.is_blank(area.left, area.top, area.right, area.bottom)
  }

  corner = Point { x: area.left, y: area.top }
  inside =
    @ground.area_under(corner, area.right - area.left, area.bottom - area.top) else return true
  @summary.is_surely_empty(inside, max_reads, proof_only(@ground))
}

fn Terrain.paint(edit self, brush: Mask, at: Point, solid: Bool) -> Size {
  area = @ground.area_under(at, brush.width, brush.height) else return 0
  spec before = @ground
  changed = @ground.paint(brush, at, solid)
  if changed > 0 { @summary.refresh(@ground, area, proof_only(before)) }
  proof if changed == 0 {
    mask.same_pixels_have_same_tiles(@summary.tiles(), @ground, before)
  }

  changed
}
