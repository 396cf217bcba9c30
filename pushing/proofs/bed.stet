// Lemmas that show that a flood takes in just a body's bed.

part of bed

spec fn is_buried_bed(body: Burial, pixel: Point) -> Bool {
  body.is_in_bed(pixel.x, pixel.y) and body.is_packed(pixel.x, pixel.y)
}

// Says that a flood has all of a sprite, and nothing that's outside its bed.
spec fn Flood.is_within(self, body: Burial) -> Bool {
  @bed.width == body.sprite.width
    and @bed.height == body.sprite.height
    and (every pixel in @pending { is_buried_bed(body, pixel) })
    and every y in 0..@bed.height {
      every x in 0..@bed.width {
        if @bed.pixel(x, y) { body.is_in_bed(x, y) } else { not body.sprite.pixel(x, y) }
      }
    }
}

// Says that a flood has spread from all of its pixels, apart from those that are pending and one
// that it's spreading from now.
spec fn Flood.has_spread(self, body: Burial, source: Point?) -> Bool {
  every y in 0..@bed.height {
    every x in 0..@bed.width {
      pixel = Point { x, y }
      if @bed.pixel(x, y) and body.is_packed(x, y) {
        source == pixel or @pending.has(pixel) or body.takes_in_neighbors(@bed, x, y)
      }
    }
  }
}

spec fn Flood.work_left(self) -> Int {
  claim result >= @pending.size by { pixels_fit_area(@bed, @bed.height) }

  @bed.width * @bed.height - @bed.pixel_count(@bed.width, @bed.height) + @pending.size
}

proof fn pixels_fit_area(mask: Mask, rows: Int) {
  require rows >= 0
  decreases rows
  claim mask.pixel_count(mask.width, rows) <= mask.width * rows

  if rows > 0 { pixels_fit_area(mask, rows - 1) }
}

proof fn neighbor_is_in_bed(body: Burial, pixel: Point, x: Int, y: Int) {
  require is_buried_bed(body, pixel), (x - pixel.x).abs() <= 1, (y - pixel.y).abs() <= 1
  require body.is_in_rectangle(x, y), body.is_packed(x, y)
  claim body.is_in_bed(x, y)
}

proof fn flood_is_bed(flood: Flood, body: Burial) {
  require flood.is_within(body), flood.has_spread(body, none), flood.pending.is_empty()
  require body.uses_bed
  claim body.has_cover(flood.bed)

  prove body.holds_bed(flood.bed)
}
