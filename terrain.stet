// Ground that can be carved and filled. Everything beyond its edges is empty.

import ./geometry { Point }
import ./mask { Mask }

pub type Terrain { pub readonly ground: Mask }

pub fn Terrain.new(take ground: Mask) -> Terrain { Terrain { ground } }

// Says whether a sprite at `at` would have a solid pixel on solid ground.
pub fn Terrain.overlaps(self, sprite: Mask, at: Point) -> Bool { @ground.overlaps(sprite, at) }

// Removes the ground under a brush, and returns how many pixels were removed.
pub fn Terrain.carve(edit self, brush: Mask, at: Point) -> Size {
  tested claim result == (old self).ground.solid_count() - @ground.solid_count()
  tested claim not @overlaps(brush, at)

  @ground.paint(brush, at, solid: false)
}

// Adds ground under a brush, as far as the terrain's edges, and returns how many pixels were added.
pub fn Terrain.fill(edit self, brush: Mask, at: Point) -> Size {
  tested claim result == @ground.solid_count() - (old self).ground.solid_count()

  @ground.paint(brush, at, solid: true)
}
