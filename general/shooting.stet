// Finds the first contact of any sprite at any speed, by sweeping it along its line.

part of terrain

fn Terrain.contact_by_steps(self, sprite: Mask, from: Point, offset: Offset) -> Contact?
    fails Buried {
  spec track = Track.of(@ground, sprite, from, offset)

  require can_start_at(from)
  claim fails == @ground.blocks(sprite, from.x, from.y)
  claim if succeeds { track.has_first_contact(result) }

  var sweep = Sweep.start(self, sprite, from, offset)
  spec leapt = sweep.steps_used()
  side = sweep.until_blocked(self, sprite)
  proof clear_parts_join(track, 0, leapt, leapt, sweep.steps_used() - Int(side is not none))
  Contact { at: sweep.at, side: try side }
}
