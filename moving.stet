// How bodies move through the terrain.

part of terrain

// The body already overlapped the ground when its move began.
pub data Buried {}

Buried is Shown {
  fn text(self) -> Text { "the body is inside the ground" }
}

// The body is clear at `at`, and would overlap the ground one pixel farther toward `side`.
pub data Contact { at: Point, side: Direction }

// Follows a straight line, and returns where the body first runs into the ground. Returns none if
// it can go the whole way.
pub fn Terrain.first_contact(self, sprite: Mask, from: Point, offset: Offset) -> Contact?
    fails Buried {
  tested claim fails == @overlaps(sprite, from)
  tested claim if succeeds and result is some(contact) {
    not @overlaps(sprite, contact.at) and @overlaps(sprite, contact.at.toward(contact.side))
  }

  var sweep = Sweep.start(self, sprite, from, offset)
  side = try sweep.until_blocked(self, sprite)
  Contact { at: sweep.at, side }
}
