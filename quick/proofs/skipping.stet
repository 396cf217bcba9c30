// Lemmas that show that a shot only skips places where its tiles are empty.

part of skipping

spec fn Edges.are_of(self, start: Int, size: Int, sign: Int) -> Bool {
  @front == @back + size - 1
    and 8 * @tile + mirrored(@back, 7, sign) == start + mirrored(0, size - 1, sign)
}

// Returns about how many columns the ray has gone when it leaves a row, counting both from `used`.
spec fn rough_row_end(ray: Ray, used: Progress, rows: Int) -> Int {
  opaque
  cut_down(ray.columns_left_in_row(used), ray.run, rows) >> 11
}

spec fn cut_down(end: Int, run: Int, rows: Int) -> Int {
  min(end >> 22, 256 << 11) + rows * min(run >> 21, 256 << 11)
}

spec fn is_swept_row(word: u32, ray: Ray, used: Progress, x: Edges, y: Edges, row: Int) -> Bool {
  opaque
  first = (x.back - 1 + rough_row_end(ray, used, 8 * row - y.front - 1)) >> 3
  last = (x.front + 1 + rough_row_end(ray, used, 8 * row + 7 - y.back)) >> 3
  every k in 0..32 {
    if first <= mirrored(k, 31, ray.sign_x) <= last { has_bit(word, k) }
  }
}

spec fn precedes_hits(first: Point, hits: Band, ray: Ray) -> Bool {
  opaque
  every j in 0..band_rows {
    every k in 0..32 {
      if has_bit(hits[j], k) {
        first.x <= mirrored(k, 31, ray.sign_x) and first.y <= mirrored(j, last_row, ray.sign_y)
      }
    }
  }
}

proof fn rough_ends_are_close(
  ray: Ray,
  used: Progress,
  column: Int,
  row: Int,
  earlier: Int,
  later: Int,
) {
  require ray.reaches(used), passes(ray.offset, used.across + column, used.along + row)
  require 0 <= column < 256, 0 <= row < 128, earlier < row <= later
  claim rough_row_end(ray, used, earlier) - 1 <= column <= rough_row_end(ray, used, later) + 1

  place_ahead_is_between_row_ends(ray, used, 0, 0)
  place_ahead_is_between_row_ends(ray, used, column, row)
}

// All that `skip` works out about one band of tiles.
spec data View {
  way: Track,
  ray: Ray,
  used: Progress,
  x: Edges,
  y: Edges,
  tiles: Mask,
  corner: Point,
  band: Band,
  swept: Band,
  hits: Band,
}

spec fn View.is_valid(self) -> Bool {
  @tiles.is_tiles_of(@way.ground)
    and @way.offset == @ray.offset
    and @ray.reaches(@used)
    and @x.are_of(@way.x + signed(@used.across, @way.offset.x), @way.sprite.width, @ray.sign_x)
    and @y.are_of(@way.y + signed(@used.along, @way.offset.y), @way.sprite.height, @ray.sign_y)
    and @corner.x + mirrored(0, 31, @ray.sign_x) == @x.tile
    and @corner.y + mirrored(0, last_row, @ray.sign_y) == @y.tile
    and every k in 0..band_rows {
      @tiles.reads_as(@band[k], @corner.x, @corner.y + k, 32)
        and is_swept_row(@swept[k], @ray, @used, @x, @y, mirrored(k, last_row, @ray.sign_y))
        and @hits[k] == @band[k] & @swept[k]
    }
}

// If the body is `column` and `row` steps on, and its pixel (u, v) is in the ground, then its front
// edges have reached the first hits.
proof fn solid_pixel_is_hit(view: View, first: Point, column: Int, row: Int, u: Int, v: Int) {
  spec (way, ray, used) = (view.way, view.ray, view.used)
  spec x = way.x + signed(used.across + column, way.offset.x) + u
  spec y = way.y + signed(used.along + row, way.offset.y) + v

  require view.is_valid(), precedes_hits(first, view.hits, ray)
  require passes(ray.offset, used.across + column, used.along + row)
  require 0 <= column < 8 * 32 - view.x.front, 0 <= row < 8 * band_rows - view.y.front
  require way.sprite.pixel(u, v), way.ground.pixel(x, y)

  claim column + view.x.front >= 8 * first.x and row + view.y.front >= 8 * first.y

  tile_x = (view.x.back + column + mirrored(u, way.sprite.width - 1, ray.sign_x)) >> 3
  tile_y = (view.y.back + row + mirrored(v, way.sprite.height - 1, ray.sign_y)) >> 3
  (k, j) = (mirrored(tile_x, 31, ray.sign_x), mirrored(tile_y, last_row, ray.sign_y))
  prove 0 <= k < 32 and x >> 3 == view.corner.x + k
  mask.pixel_marks_tile(view.tiles, way.ground, x, y)
  mask.bit_is_pixel(view.tiles, view.band[j], view.corner.x, view.corner.y + j, 32, k)
  rough_ends_are_close(
    ray,
    used,
    column,
    row,
    8 * tile_y - view.y.front - 1,
    8 * tile_y + 7 - view.y.back,
  )
  prove is_swept_row(view.swept[j], ray, used, view.x, view.y, tile_y)
  prove has_bit(view.hits[j], k)
}

proof fn clear_before_first_hit(view: View, first: Point, to: Progress) {
  spec (way, used) = (view.way, view.used)
  spec (right, bottom) =
    (to.across - used.across + view.x.front, to.along - used.along + view.y.front)

  require view.is_valid(), precedes_hits(first, view.hits, view.ray), view.ray.reaches(to)
  require right < 8 * 32, bottom < 8 * band_rows

  claim if right < 8 * first.x or bottom < 8 * first.y {
    way.is_clear(used.steps(), to.steps())
  } by {
    prove every j in 0..way.offset.y.abs() + 1 {
      every i in 0..way.offset.x.abs() + 1 {
        if passes(way.offset, i, j) and used.steps() <= i + j <= to.steps() {
          not way.is_blocked(i, j)
        }
      }
    } by {
      one_place_is_first(way.offset, used.across, used.along, i, j)
      one_place_is_first(way.offset, to.across, to.along, i, j)
      (x, y) = (way.x + signed(i, way.offset.x), way.y + signed(j, way.offset.y))
      prove every v in 0..way.sprite.height {
        every u in 0..way.sprite.width {
          not (way.sprite.pixel(u, v) and way.ground.pixel(x + u, y + v))
        }
      } by {
        solid_pixel_is_hit(view, first, i - used.across, j - used.along, u, v)
      }
    }
  }
}
