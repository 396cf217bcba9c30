// Lemmas that show that a ray's rounding never changes a step.
//
// A ray that misses a corner misses it by at least 1 / 2max_ray of a pixel, which is 2^20 in the
// units of `row_end`. All the rounding adds up to less, and it only favors the side that wins a
// tie.

part of ray

// This is the most that a board's coarser numbers add to a row's end.
const slack = 1 << 17

spec fn are_slopes(run: Int, rise: Int, width: Int, height: Int) -> Bool {
  opaque
  (if height == 0 { run == width << 33 } else { 0 <= run * height - (width << 32) < height })
    and if width == 0 { rise == height << 33 } else { 0 <= (height << 32) - rise * width < width }
}

proof fn row_end_tells(ray: Ray, across: Int, along: NearbySteps, end: Int) {
  require along >= 0, ray.height > 0 or across < ray.width
  require ray.row_end(along) <= end <= ray.row_end(along) + slack
  claim (across < end >> 33) == goes_sideways(ray.offset, across, along)

  if ray.height > 0 {
    rounding_up_is_harmless(
      ray.width,
      ray.height,
      ray.run,
      2 * across + 1,
      2 * along + 1,
      end - ray.row_end(along),
    )
  }
}

proof fn rounding_up_is_harmless(width: Int, height: Int, run: Int, i: Int, j: Int, extra: Int) {
  require 0 < height <= max_ray, 0 <= j <= 4 * max_ray, 0 <= extra <= slack
  require 0 <= run * height - (width << 32) < height
  claim (i << 32 <= j * run + extra) == (i * height <= j * width)

  mul_nonnegative(j, run * height - (width << 32))
}

proof fn rounding_down_is_harmless(width: Int, height: Int, rise: Int, i: Int, j: Int) {
  require 0 < width <= max_ray, 0 <= i <= 4 * max_ray, 0 <= (height << 32) - rise * width < width
  claim (i * rise <= j << 32) == (i * height <= j * width)

  mul_nonnegative(i, (height << 32) - rise * width)
}

spec fn Ray.column_end(self, across: Int) -> Int {
  ((2 * across + 1) * @rise + (1 << 32) - 1) >> 33
}

proof fn column_end_tells(ray: Ray, across: NearbySteps, along: Int) {
  require across >= 0, ray.width > 0 or 0 <= along < ray.height
  claim (along >= ray.column_end(across)) == goes_sideways(ray.offset, across, along)

  if ray.width > 0 {
    rounding_down_is_harmless(ray.width, ray.height, ray.rise, 2 * across + 1, 2 * along + 1)
  }
}

proof fn row_ends_on_line(ray: Ray, along: NearbySteps) {
  spec end = ray.row_end(along) >> 33

  claim if along < 0 {
    end <= 0
  } else if along < ray.height {
    passes(ray.offset, end, along) and passes(ray.offset, end, along + 1)
  } else {
    end >= ray.width
  }

  if along >= 0 {
    if along < ray.height {
      row_end_tells(ray, end - 1, along, ray.row_end(along))
      row_end_tells(ray, end, along, ray.row_end(along))
    }
  }
}

proof fn column_ends_on_line(ray: Ray, across: NearbySteps) {
  spec end = ray.column_end(across)

  claim if across < 0 {
    end <= 0
  } else if across < ray.width {
    passes(ray.offset, across, end) and passes(ray.offset, across + 1, end)
  } else {
    end >= ray.height
  }

  if across >= 0 {
    if across < ray.width { column_end_tells(ray, across, end - 1) }
  }
}

proof fn place_is_between_row_ends(ray: Ray, across: Steps, along: Steps) {
  require passes(ray.offset, across, along)
  claim across << 33 <= ray.row_end(along)
  claim ray.row_end(along) - 2 * ray.run + slack < (across + 1) << 33

  row_end_tells(ray, across - 1, along, ray.row_end(along))
  if along > 0 {
    row_end_tells(ray, across, along - 1, ray.row_end(along - 1) + slack)
  }
}

// The same, for a place that's some columns and rows beyond another.
pub proof fn place_ahead_is_between_row_ends(ray: Ray, from: Progress, columns: Int, rows: Int) {
  spec end = ray.columns_left_in_row(from) + 2 * rows * ray.run

  require passes(ray.offset, from.across + columns, from.along + rows)

  claim columns << 33 <= end and end - 2 * ray.run < (columns + 1) << 33

  place_is_between_row_ends(ray, from.across + columns, from.along + rows)
}
