// Coarse copies of the ground, which show in a few reads that a large area is empty.

import ../geometry { Area }
import ../mask { Mask }

// The first level has a pixel for each tile of the ground, which is solid if any of the tile is.
// Each later level does the same for the one before, and the last is no larger than one tile.
pub type Summary { levels: List<Mask> }
  claim @levels.size > 0
    and max(@levels[@levels.size - 1].width, @levels[@levels.size - 1].height) <= 8
  claim every i in 1..@levels.size { @levels[i].is_tiles_of(@levels[i - 1]) }

pub spec fn Summary.is_of(self, ground: Mask) -> Bool {
  @levels.size > 0 and @levels[0].is_tiles_of(ground)
}

Summary is Equal

pub fn Summary.of(ground: Mask) -> Summary {
  claim result.is_of(ground)

  var levels: List<Mask> = [ground.tiles()]
  while levels.last() is some(last) and max(last.width, last.height) > 8 {
    decreases levels[levels.size - 1].width + levels[levels.size - 1].height

    levels.push(last.tiles())
  }

  Summary { levels }
}

// Catches up with a change to one area of the ground, which used to be `before`.
pub fn Summary.refresh(edit self, ground: Mask, changed: Area, before: ProofOnly<Mask>) {
  proved require @is_of(before), ground.holds(changed), ground.is_same_outside(before, changed)
  claim @is_of(ground)

  if not refresh_level(edit @levels[0], ground, changed, before) { return }
  var area = changed.tiles()
  for i in 1..@levels.size {
    invariant every j in 1..i { @levels[j].is_tiles_of(@levels[j - 1]) }
    invariant every j in i..@levels.size { identical(@levels[j], (old @levels)[j]) }

    // The level below has only changed inside `area`.
    invariant @levels[i - 1].holds(area)
      and @levels[i - 1].is_same_outside((old @levels)[i - 1], area)

    if not refresh_level(edit @levels[i], @levels[i - 1], area, proof_only((old @levels)[i - 1])) {
      return
    }

    area = area.tiles()
  }
}

// Catches a level up with a change to the one under it, and says whether that changed it too.
inline fn refresh_level(
  edit level: Mask,
  fine: Mask,
  changed: Area,
  before: ProofOnly<Mask>,
) -> Bool {
  proved require level.is_tiles_of(before),
    fine.holds(changed),
    fine.is_same_outside(before, changed)
  claim level.is_tiles_of(fine)
  claim level.holds(changed.tiles()) and level.is_same_outside(old level, changed.tiles())
  claim result or identical(level, old level)

  tiles = changed.tiles()
  prove every y in 0..level.height {
    every x in 0..level.width {
      tiles.left <= x < tiles.right and tiles.top <= y < tiles.bottom
        or level.pixel(x, y) == fine.tile(x, y)
    }
  } by {
    mask.tile_is_unchanged(fine, before, changed, x, y)
  }

  level.refresh_tiles(fine, tiles)
}

// If this is true, an area of the ground is empty. If it's false, there's ground in the area or
// near it. The answer comes from the finest level that can give one in `max_reads` words.
pub fn Summary.is_surely_empty(self, area: Area, max_reads: Int, ground: ProofOnly<Mask>) -> Bool {
  require max_reads >= 8
  proved require @is_of(ground), ground.holds(area)
  claim if result {
    ground.is_blank(area.left, area.top, area.right, area.bottom)
  }

  claim never panics  // The `must` line in pixelmask.stet leaves out counters such as `level`.

  var tiles = area.tiles(), level = 0
  while (tiles.bottom - tiles.top) * (((tiles.right - tiles.left) >> 5) + 1) > max_reads {
    invariant 0 <= level < @levels.size and @levels[level].holds(tiles)
    invariant if @levels[level].is_blank(tiles.left, tiles.top, tiles.right, tiles.bottom) {
      ground.is_blank(area.left, area.top, area.right, area.bottom)
    }

    decreases @levels.size - level

    proof mask.blank_tiles_are_blank(@levels[level + 1], @levels[level], tiles)
    tiles = tiles.tiles()
    level += 1
  }

  @levels[level].is_empty_in(tiles)
}

// Is like `is_surely_empty`, for an area that may be anywhere, and whose tiles fit in a band.
pub inline fn Summary.is_surely_empty_near(self, area: Area, ground: ProofOnly<Mask>) -> Bool {
  proved require @is_of(ground),
    0 < area.right - area.left <= 8 * 31,
    0 <= area.bottom - area.top <= 8 * 15,
    max(area.right, area.bottom) <= Int.max_value() - 7
  claim if result {
    ground.is_blank(area.left, area.top, area.right, area.bottom)
  }

  proof mask.blank_tiles_are_blank(@levels[0], ground, area)
  @levels[0].is_empty_in_band(area.tiles())
}

// Returns the first level, which has a pixel for each tile of the ground.
pub inline fn Summary.tiles(self) -> read Mask { @levels[0] }
