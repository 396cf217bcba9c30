// Lemmas that show that a flood only reaches pixels that are joined to its first.

part of piece

spec fn is_reached(sprite: Mask, first: Point, at: Point) -> Bool {
  sprite.pixel(at.x, at.y) and are_joined(sprite, (first.x, first.y), (at.x, at.y))
}

// Says that a flood only has pixels of a sprite that are joined to `first`.
spec fn is_within_piece(flood: Flood, sprite: Mask, first: Point) -> Bool {
  flood.filled.width == sprite.width
    and flood.filled.height == sprite.height
    and (every pixel in flood.pending { is_reached(sprite, first, pixel) })
    and every y in 0..sprite.height {
      every x in 0..sprite.width {
        if flood.filled.pixel(x, y) { is_reached(sprite, first, Point { x, y }) }
      }
    }
}

proof fn neighbor_is_reached(sprite: Mask, first: Point, at: Point, next: Point) {
  require is_reached(sprite, first, at), (next.x - at.x).abs() + (next.y - at.y).abs() == 1
  claim if sprite.pixel(next.x, next.y) { is_reached(sprite, first, next) }
}
