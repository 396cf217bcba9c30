// Lemmas that show that a trace finds the first blocked place on a board.

part of ray

// Says that a board has the body in the corner that its track leads away from.
pub spec fn lies_ahead(board: Board, way: Track, from: Progress) -> Bool {
  board.shows(way.ground, way.sprite)
    and board.last_column > 0
    and board.corner.x
      == way.x + (if way.offset.x < 0 { -from.across - board.last_column } else { from.across })
    and board.corner.y
      == way.y + (if way.offset.y < 0 { -from.along - last_row } else { from.along })
}

spec fn Ray.is_path_in_row(
  self,
  word: u32,
  from: Progress,
  columns: Int,
  rows: Int,
  row: Int,
) -> Bool {
  opaque
  every k in 0..32 {
    column = mirrored(k, 31, @sign_x)
    has_bit(word, k)
      == (column <= columns
        and row <= rows
        and passes(@offset, from.across + column, from.along + row))
  }
}

pub spec fn mirrored(position: Int, last: Int, sign: Int) -> Int {
  if sign < 0 { last - position } else { position }
}

spec fn Ray.is_path(self, path: Band, from: Progress, columns: Int, rows: Int) -> Bool {
  every j in 0..band_rows {
    @is_path_in_row(path[j], from, columns, rows, mirrored(j, last_row, @sign_y))
  }
}

// Says that `marks` has just the places on the path where the body is in the ground.
spec fn Ray.marks_blocks(
  self,
  way: Track,
  marks: Band,
  from: Progress,
  columns: Int,
  rows: Int,
) -> Bool {
  opaque
  every j in 0..band_rows {
    every k in 0..32 {
      has_bit(marks[j], k) == @is_block(way, from, columns, rows, k, j)
    }
  }
}

spec fn Ray.is_block(
  self,
  way: Track,
  from: Progress,
  columns: Int,
  rows: Int,
  k: Int,
  j: Int,
) -> Bool {
  (column, row) = (mirrored(k, 31, @sign_x), mirrored(j, last_row, @sign_y))
  column <= columns
    and row <= rows
    and passes(@offset, from.across + column, from.along + row)
    and way.is_blocked(from.across + column, from.along + row)
}

spec fn Ray.is_cut_down_to(self, from: Progress, row_end: Int, run: Int) -> Bool {
  row_end == min((@columns_left_in_row(from) >> 13) + 1, 48 << 20)
    and run == min((@run >> 12) + 1, 64 << 20)
}

proof fn cut_row_end_tells(
  ray: Ray,
  from: Progress,
  row_end: Int,
  run: Int,
  column: Int,
  row: BoardRow,
) {
  require ray.reaches(from), ray.is_cut_down_to(from, row_end, run)
  require column < 32, ray.height > 0 or from.across + column < ray.width
  claim (column < (row_end + row * run) >> 20)
    == goes_sideways(ray.offset, from.across + column, from.along + row)

  place_is_between_row_ends(ray, from.across, from.along)
  exact = ray.row_end(from.along + row)
  row_end_tells(ray, from.across + column, from.along + row, exact)
  cut = ((row_end + row * run) << 13) + (from.across << 33)
  if exact <= cut <= exact + slack {
    row_end_tells(ray, from.across + column, from.along + row, cut)
  }
}

proof fn span_is_path(
  ray: Ray,
  from: Progress,
  columns: BitIndex,
  rows: BoardRow,
  row: BoardRow,
  row_end: Int,
  run: Int,
  first: Int,
  last: Int,
  word: u32,
) {
  require ray.reaches(from), ray.is_cut_down_to(from, row_end, run)
  require from.across + columns <= ray.width, from.along + rows <= ray.height
  require first == max((row_end + row * run - run) >> 20, 0)
  require last == min((row_end + row * run) >> 20, if row <= rows { columns } else { -1 })
  require every k in 0..32 {
    has_bit(word, k) == (first <= mirrored(k, 31, ray.sign_x) <= last)
  }

  claim ray.is_path_in_row(word, from, columns, rows, row)

  place_is_between_row_ends(ray, from.across, from.along)
  if row <= rows {
    prove every column in 0..columns + 1 {
      (first <= column <= last) == passes(ray.offset, from.across + column, from.along + row)
    } by {
      cut_row_end_tells(ray, from, row_end, run, column - 1, row)
      if row > 0 { cut_row_end_tells(ray, from, row_end, run, column, row - 1) }
    }
  }
}

proof fn path_meets_board(
  ray: Ray,
  way: Track,
  board: Board,
  from: Progress,
  columns: BitIndex,
  rows: BoardRow,
  path: Band,
  unused: BitIndex,
  marks: Band,
) {
  require way.offset == ray.offset, lies_ahead(board, way, from), columns <= board.last_column
  require ray.is_path(path, from, columns, rows)
  require unused == if ray.sign_x < 0 { 31 - board.last_column } else { 0 }
  require every j in 0..band_rows { marks[j] == (board.rows[j] <<% unused) & path[j] }
  claim ray.marks_blocks(way, marks, from, columns, rows)

  prove every j in 0..band_rows {
    every k in 0..32 {
      has_bit(marks[j], k) == ray.is_block(way, from, columns, rows, k, j)
    }
  }
}

proof fn block_is_marked(
  ray: Ray,
  way: Track,
  from: Progress,
  columns: BitIndex,
  rows: BoardRow,
  marks: Band,
  across: Int,
  along: Int,
) {
  spec (k, j) = (
    mirrored(across - from.across, 31, ray.sign_x),
    mirrored(along - from.along, last_row, ray.sign_y),
  )

  require ray.marks_blocks(way, marks, from, columns, rows), passes(ray.offset, across, along)
  require 0 <= across - from.across <= columns, 0 <= along - from.along <= rows

  claim if way.is_blocked(across, along) { has_bit(marks[j], k) and marks[j] != 0 }

  prove has_bit(marks[j], k) == ray.is_block(way, from, columns, rows, k, j)
}

proof fn unmarked_path_is_clear(
  ray: Ray,
  way: Track,
  from: Progress,
  columns: BitIndex,
  rows: BoardRow,
  marks: Band,
  to: Progress,
) {
  require way.offset == ray.offset, ray.reaches(from), ray.reaches(to)
  require to.across <= from.across + columns, to.along <= from.along + rows
  require ray.marks_blocks(way, marks, from, columns, rows), bands.is_all_zero(marks)
  claim way.is_clear(from.steps(), to.steps())

  prove every j in 0..ray.height + 1 {
    every i in 0..ray.width + 1 {
      if passes(way.offset, i, j) and from.steps() <= i + j <= to.steps() {
        not way.is_blocked(i, j)
      }
    }
  } by {
    one_place_is_first(way.offset, from.across, from.along, i, j)
    one_place_is_first(way.offset, to.across, to.along, i, j)
    block_is_marked(ray, way, from, columns, rows, marks, i, j)
  }
}

proof fn first_mark_is_first_block(
  ray: Ray,
  way: Track,
  from: Progress,
  columns: BitIndex,
  rows: BoardRow,
  marks: Band,
  x: BitIndex,
  y: BoardRow,
  to: Progress,
) {
  require way.offset == ray.offset,
    ray.reaches(from),
    ray.marks_blocks(way, marks, from, columns, rows)
  require to.across == from.across + mirrored(x, 31, ray.sign_x)
  require to.along == from.along + mirrored(y, last_row, ray.sign_y)
  require has_bit(marks[y], x)
  require every j in 0..band_rows {
    if marks[j] != 0 {
      if ray.sign_y > 0 { y <= j } else { y >= j }
    }
  }

  require every k in 0..32 {
    if has_bit(marks[y], k) {
      if ray.sign_x > 0 { x <= k } else { x >= k }
    }
  }

  claim ray.reaches(to) and way.is_blocked(to.across, to.along)
  claim way.is_clear(from.steps(), to.steps() - 1)

  prove ray.is_block(way, from, columns, rows, x, y)
  prove every j in 0..ray.height + 1 {
    every i in 0..ray.width + 1 {
      if passes(way.offset, i, j) and from.steps() <= i + j < to.steps() {
        not way.is_blocked(i, j)
      }
    }
  } by {
    one_place_is_first(way.offset, from.across, from.along, i, j)
    one_place_is_first(way.offset, to.across, to.along, i, j)
    block_is_marked(ray, way, from, columns, rows, marks, i, j)
  }
}
