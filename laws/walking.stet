// What holds from one call of `walk` to the next. Nothing here runs.

part of terrain

// A move of one pixel down leaves a body where its walk did, just when that didn't end falling.
pub proof fn walk_ends_at_rest(
  terrain: Terrain,
  sprite: Mask,
  from: Point,
  distance: Hundredths,
  gait: Gait,
  options: WalkOptions,
) {
  spec walked = terrain.walk(sprite, from, distance, gait, options)

  require can_start_at(from), not terrain.overlaps(sprite, from)

  claim (terrain.move(sprite, walked.at, Offset { x: 0, y: 1 }, gait).at == walked.at)
    == (walked.ending is not :falling)

  body = Mover { ground: terrain.ground, sprite, gait }
  if body.is_at_rest(from.x, from.y) {
    moving.walk_ends_at_rest(body, from.x, from.y, distance, options)
  }

  // Being at rest is defined by one step down, which is all that this move takes.
  moving.short_move_is_step(body, walked.at, Offset { x: 0, y: 1 })
}

// Walking back by the distance spent returns a body to exactly where it began.
pub proof fn walk_can_be_undone(
  terrain: Terrain,
  sprite: Mask,
  from: Point,
  distance: Hundredths,
  gait: Gait,
  options: WalkOptions,
) {
  spec walked = terrain.walk(sprite, from, distance, gait, options)

  require can_start_at(from), not terrain.overlaps(sprite, from)

  claim if walked.ending is not :falling {
    terrain.walk(sprite, walked.at, walked.unspent - distance, gait, options)
      == Walked { at: from, unspent: 0, ending: :done }
  }

  body = Mover { ground: terrain.ground, sprite, gait }
  if walked.ending is not :falling {
    moving.walk_can_be_undone(body, from.x, from.y, distance, options)
  }
}

// A walk can be split in two, if what's left of the first is carried over.
pub proof fn walk_can_be_split(
  terrain: Terrain,
  sprite: Mask,
  from: Point,
  first: Hundredths,
  whole: Hundredths,
  gait: Gait,
  options: WalkOptions,
) {
  spec halfway = terrain.walk(sprite, from, first, gait, options)

  require can_start_at(from), not terrain.overlaps(sprite, from)
  require min(whole, 0) <= first <= max(whole, 0)

  claim terrain.walk(sprite, halfway.at, halfway.unspent + whole - first, gait, options)
    == terrain.walk(sprite, from, whole, gait, options)

  body = Mover { ground: terrain.ground, sprite, gait }
  moving.walk_can_be_split(body, from.x, from.y, first, whole - first, options)
}
