// Coarse copies of the ground, which show in a few reads that a large area is empty.

import ./geometry { Area }
import ./mask { Mask }

// The first level has a pixel for each tile of the ground, which is solid if any of the tile is.
// Each later level does the same for the one before, and the last is no larger than one tile.
internal type Summary { levels: List<Mask> }

Summary is Equal

internal fn Summary.of(ground: Mask) -> Summary {
  var levels: List<Mask> = [ground.tiles()]
  while levels.last() is some(last) and max(last.width, last.height) > 8 {
    levels.push(last.tiles())
  }

  Summary { levels }
}

// Catches up with a change to one area of the ground.
internal fn Summary.refresh(edit self, ground: Mask, changed: Area) {
  var tiles = changed.tiles()
  if not @levels[0].refresh_tiles(ground, tiles) { return }
  for i in 1..@levels.size {
    tiles = tiles.tiles()
    if not @levels[i].refresh_tiles(@levels[i - 1], tiles) { return }
  }
}

// If this is true, an area of the ground is empty. If it's false, there's ground in the area or
// near it. The answer comes from the finest level that can give one in `max_reads` words.
internal fn Summary.is_surely_empty(self, area: Area, max_reads: Int) -> Bool {
  require max_reads >= 8

  var tiles = area.tiles(), level = 0
  while (tiles.bottom - tiles.top) * (((tiles.right - tiles.left) >> 5) + 1) > max_reads {
    tiles = tiles.tiles()
    level += 1
  }

  @levels[level].is_empty_in(tiles)
}

// Is like `is_surely_empty`, for an area that may be anywhere, and whose tiles fit in a band.
internal inline fn Summary.is_surely_empty_near(self, area: Area) -> Bool {
  @levels[0].is_empty_in_band(area.tiles())
}

// Returns the first level, which has a pixel for each tile of the ground.
internal inline fn Summary.tiles(self) -> read Mask { @levels[0] }
