// Lemmas that show that filling in a small pocket never helps a push.

part of walls

// Says that two bodies are the same but for their ground, and that the second's is no harder.
spec fn is_no_harder(hard: Burial, easy: Burial) -> Bool {
  identical(easy, Burial { ..hard, ground: easy.ground }) and is_filling(hard.ground, easy.ground)
}

spec fn is_filling(filled: Mask, ground: Mask) -> Bool {
  opaque
  every y: Int {
    every x: Int { is_filling_at(filled, ground, x, y) }
  }
}

spec fn is_filling_at(filled: Mask, ground: Mask, x: Int, y: Int) -> Bool {
  (filled.pixel(x, y) or not ground.pixel(x, y))
    and (is_packed(ground, x, y) or not is_packed(filled, x, y))
}

proof fn pixel_is_filled(filled: Mask, ground: Mask, x: Int, y: Int) {
  require is_filling(filled, ground)
  claim is_filling_at(filled, ground, x, y)
}

proof fn pocket_is_closed(filled: Mask, ground: Mask, pocket: Mask, corner: Point, x: Int, y: Int) {
  require fills_pocket(filled, ground, pocket, corner)
  claim filled.pixel(x, y) == (ground.pixel(x, y) or pocket.pixel(x, y))
  claim if pocket.pixel(x, y) {
    corner.x <= x < corner.x + 2
      and corner.y <= y < corner.y + 2
      and (pocket.pixel(x - 1, y) or ground.pixel(x - 1, y))
      and (pocket.pixel(x + 1, y) or ground.pixel(x + 1, y))
      and (pocket.pixel(x, y - 1) or ground.pixel(x, y - 1))
      and (pocket.pixel(x, y + 1) or ground.pixel(x, y + 1))
  }
}

// Air that's sealed in once a pocket is filled was sealed in before. So was the pocket's own air.
proof fn air_was_sealed(
  filled: Mask,
  ground: Mask,
  pocket: Mask,
  corner: Point,
  x: Int,
  y: Int,
  dx: Int,
  dy: Int,
) {
  require fills_pocket(filled, ground, pocket, corner), dx.abs() == 1, dy.abs() == 1
  claim if not filled.pixel(x, y) and is_sealed_in(filled, x, y, dx, dy)
      or pocket.pixel(x, y) and min(x, x + dx) == corner.x and min(y, y + dy) == corner.y {
    is_sealed_in(ground, x, y, dx, dy)
  }

  pocket_is_closed(filled, ground, pocket, corner, x, y)
  pocket_is_closed(filled, ground, pocket, corner, x + dx, y)
  pocket_is_closed(filled, ground, pocket, corner, x, y + dy)
  pocket_is_closed(filled, ground, pocket, corner, x + dx, y + dy)
  pocket_is_closed(filled, ground, pocket, corner, x - dx, y)
  pocket_is_closed(filled, ground, pocket, corner, x, y - dy)
  pocket_is_closed(filled, ground, pocket, corner, x + 2 * dx, y)
  pocket_is_closed(filled, ground, pocket, corner, x + dx, y - dy)
  pocket_is_closed(filled, ground, pocket, corner, x - dx, y + dy)
  pocket_is_closed(filled, ground, pocket, corner, x, y + 2 * dy)
  pocket_is_closed(filled, ground, pocket, corner, x + 2 * dx, y + dy)
  pocket_is_closed(filled, ground, pocket, corner, x + dx, y + 2 * dy)
}

proof fn pocket_was_packed(filled: Mask, ground: Mask, pocket: Mask, corner: Point) {
  require fills_pocket(filled, ground, pocket, corner)
  claim is_filling(filled, ground)

  prove every y: Int {
    every x: Int { is_filling_at(filled, ground, x, y) }
  } by {
    air_was_sealed(filled, ground, pocket, corner, x, y, 1, 1)
    air_was_sealed(filled, ground, pocket, corner, x, y, -1, 1)
    air_was_sealed(filled, ground, pocket, corner, x, y, 1, -1)
    air_was_sealed(filled, ground, pocket, corner, x, y, -1, -1)
  }
}

proof fn digging_is_no_harder(hard: Burial, easy: Burial, x: Int, y: Int, dx: Int, dy: Int) {
  require is_no_harder(hard, easy)
  decreases dx.abs() + dy.abs()
  claim if hard.can_dig(x, y, dx, dy) { easy.can_dig(x, y, dx, dy) }

  pixel_is_filled(hard.ground, easy.ground, hard.x + x + dx, hard.y + y + dy)
  if dx != 0 { digging_is_no_harder(hard, easy, x, y, dx - dx.sign(), dy) }
  if dy != 0 { digging_is_no_harder(hard, easy, x, y, dx, dy - dy.sign()) }
}

proof fn bed_is_no_smaller(hard: Burial, easy: Burial, x: Int, y: Int) {
  require is_no_harder(hard, easy)
  claim if hard.is_in_bed(x, y) { easy.is_in_bed(x, y) }

  prove every pixels: Mask {
    if easy.holds_bed(pixels) { hard.holds_bed(pixels) }
  }
}

proof fn way_is_no_harder(hard: Burial, easy: Burial, dx: Int, dy: Int) {
  require is_no_harder(hard, easy)
  decreases dx.abs() + dy.abs()
  claim if hard.has_way(dx, dy) { easy.has_way(dx, dy) }

  if not hard.has_way(dx, dy) or dx == 0 and dy == 0 { return }
  step = last_step(hard, dx, dy)
  way_is_no_harder(hard, easy, step.last_dx, step.last_dy)
  prove every y in 0..hard.sprite.height {
    every x in 0..hard.sprite.width { not easy.is_stopped(x, y, step) }
  } by {
    prove not hard.is_stopped(x, y, step)
    pixel_is_filled(hard.ground, easy.ground, hard.x + x + dx, hard.y + y + dy)
    bed_is_no_smaller(hard, easy, x + dx, y + dy)
    digging_is_no_harder(hard, easy, x, y, step.last_dx, step.last_dy)
  }

  prove easy.can_step(step)
}

pub proof fn filling_frees_nothing(
  body: Burial,
  filled: Mask,
  pocket: Mask,
  corner: Point,
  dx: Int,
  dy: Int,
) {
  spec hard = Burial { ..body, ground: filled }

  require fills_pocket(filled, body.ground, pocket, corner)

  claim if hard.is_freed_by(dx, dy) { body.is_freed_by(dx, dy) }

  pocket_was_packed(filled, body.ground, pocket, corner)
  way_is_no_harder(hard, body, dx, dy)
  way_is_no_harder(hard.with_bed(), body.with_bed(), dx, dy)
}
