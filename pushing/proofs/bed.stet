// Lemmas that show that a flood takes in just a body's bed.

part of bed

spec fn is_buried_bed(body: Burial, pixel: Point) -> Bool {
  body.is_in_bed(pixel.x, pixel.y) and body.is_packed(pixel.x, pixel.y)
}

// Says that a flood has all of a sprite, and nothing that's outside its bed.
spec fn is_within_bed(flood: Flood, body: Burial) -> Bool {
  flood.filled.width == body.sprite.width
    and flood.filled.height == body.sprite.height
    and (every pixel in flood.pending { is_buried_bed(body, pixel) })
    and every y in 0..flood.filled.height {
      every x in 0..flood.filled.width {
        if flood.filled.pixel(x, y) { body.is_in_bed(x, y) } else { not body.sprite.pixel(x, y) }
      }
    }
}

// Says that a flood has spread from all of its pixels, apart from those that are pending and one
// that it's spreading from now.
spec fn has_spread(flood: Flood, body: Burial, source: Point?) -> Bool {
  every y in 0..flood.filled.height {
    every x in 0..flood.filled.width {
      pixel = Point { x, y }
      if flood.filled.pixel(x, y) and body.is_packed(x, y) {
        source == pixel or flood.pending.has(pixel) or body.takes_in_neighbors(flood.filled, x, y)
      }
    }
  }
}

proof fn neighbor_is_in_bed(body: Burial, pixel: Point, x: Int, y: Int) {
  require is_buried_bed(body, pixel), (x - pixel.x).abs() <= 1, (y - pixel.y).abs() <= 1
  require body.is_in_rectangle(x, y), body.is_packed(x, y)
  claim body.is_in_bed(x, y)
}

proof fn flood_is_bed(flood: Flood, body: Burial) {
  require is_within_bed(flood, body), has_spread(flood, body, none), flood.pending.is_empty()
  require body.uses_bed
  claim body.has_cover(flood.filled)

  prove body.holds_bed(flood.filled)
}
