// Lemmas that show that a flood only reaches pixels that are joined to its first.

part of piece

spec fn is_reached(sprite: Mask, first: Point, at: Point) -> Bool {
  sprite.pixel(at.x, at.y) and are_joined(sprite, (first.x, first.y), (at.x, at.y))
}

// Says that `rest` is a sprite without some of the pixels that are joined to `first`.
spec fn is_rest_of(rest: Mask, sprite: Mask, first: Point) -> Bool {
  rest.width == sprite.width and rest.height == sprite.height and every y in 0..sprite.height {
    every x in 0..sprite.width {
      rest.pixel(x, y) == sprite.pixel(x, y)
        or sprite.pixel(x, y) and are_joined(sprite, (first.x, first.y), (x, y))
    }
  }
}

proof fn neighbor_is_reached(sprite: Mask, first: Point, at: Point, next: Point) {
  require is_reached(sprite, first, at), (next.x - at.x).abs() + (next.y - at.y).abs() == 1
  claim if sprite.pixel(next.x, next.y) { is_reached(sprite, first, next) }
}
