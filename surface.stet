// What a body is touching, and which way that ground faces.

part of terrain

// `pixel` is the solid pixel that's nearest to the middle of all those that the body touches.
pub data Surface { pixel: Point, normal: Normal }

// Estimates the direction of the surface from the ground within 5 pixels. For a thin wall, ask
// beside it and not on it. Returns none if the ground there is balanced, as in open air or deep
// inside rock.
pub fn Terrain.normal_at(self, at: Point) -> Normal? { normal.normal_at(@ground, at) }

// Returns the ground that a body would hit if it went one pixel toward `side`, or none if there's
// room. The normal always points back toward the body.
pub fn Terrain.surface(self, sprite: Mask, at: Point, side: Direction) -> Surface? fails Buried {
  tested claim fails == @overlaps(sprite, at)
  tested claim if succeeds { (result is not none) == @overlaps(sprite, at.toward(side)) }

  if @overlaps(sprite, at) { fail Buried {} }
  pixel = try @middle_of_overlap(sprite, at.toward(side))

  // The estimate is made from the body's own pixel, so that a thin wall is all on one side of it.
  // In a crack, the far side can still outweigh the near one, and then the blocked step is all
  // that's known.
  inside_body = Point { x: pixel.x - side.x, y: pixel.y - side.y }
  if @normal_at(inside_body) is some(estimate)
      and estimate.x * F64(side.x) + estimate.y * F64(side.y) < 0.0 {
    return Surface { pixel, normal: estimate }
  }

  Surface { pixel, normal: Normal { x: F64(-side.x), y: F64(-side.y) } }
}

// Returns the shared pixel that's nearest to the mean of them all. Of two that are as near, it's
// the upper one, and then the left one.
fn Terrain.middle_of_overlap(self, sprite: Mask, at: Point) -> Point? {
  var count = 0, sum_x = 0, sum_y = 0
  @ground.each_overlap(sprite, at, pixel => {
    count += 1
    sum_x += pixel.x
    sum_y += pixel.y
  })

  if count == 0 { return none }
  var best = (F64.infinity(), 0, 0)
  @ground.each_overlap(sprite, at, pixel => {
    (across, down) = (F64(pixel.x * count - sum_x), F64(pixel.y * count - sum_y))
    candidate = (across * across + down * down, pixel.y, pixel.x)
    if candidate < best { best = candidate }
  })

  Point { x: best.2, y: best.1 }
}
