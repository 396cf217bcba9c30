// A picture with one bit for each pixel. It serves as a sprite, as a brush and as the ground.

part proofs/counting, proofs/mask, proofs/overlaps, proofs/painting, proofs/tiles

import masks

import ./geometry { Area, Point }
import ./quick/stamp { Stroke, draws, max_stamp_height, max_stamp_width, strokes_of }

// A width or a height. The limit leaves room to multiply two of them in an Int.
pub type Extent = Int where 0 <= it <= 1 << 31

// The pixels are cut into strips that are 32 wide, so that a strip's row is one word, with its
// leftmost pixel in the lowest bit. A strip's rows are stored one after another, so a sprite covers
// one or two short runs of memory, however wide the terrain is.
//
// Every bit outside the picture is 0. There's a band of empty rows before and after each strip, so
// a band that hangs over an edge is read like any other.
pub type Mask {
  pub readonly width: Extent,
  pub readonly height: Extent,
  words: List<u32>,
  internal readonly strokes: List<Stroke> = [],  // Only a small mask that's never painted has any.
}
  where words.size == word_count(width, height),
    strokes.size == 0 or 0 < width <= max_stamp_width and 0 < height <= max_stamp_height
  claim is_padded(@words, @width, @height)
  claim @strokes.is_empty() or draws(@strokes, @words[band_rows..band_rows + @height])

// Says whether a pixel is solid. Every claim about masks and ground comes down to this.
pub spec fn Mask.pixel(self, x: Int, y: Int) -> Bool { pixel_in(@words, @width, @height, x, y) }

// Counts the solid pixels that are to the left of `right` and above `bottom`.
pub spec fn Mask.pixel_count(self, right: Int, bottom: Int) -> Int {
  range_list(0, bottom).sum(y => @row_count(right, y))
}

spec fn Mask.row_count(self, right: Int, y: Int) -> Int {
  range_list(0, right).count(x => @pixel(x, y))
}

// Says whether a sprite at (x, y) has a solid pixel on one of this mask's.
pub spec fn Mask.blocks(self, sprite: Mask, x: Int, y: Int) -> Bool {
  opaque

  claim if result { -sprite.width < x < @width and -sprite.height < y < @height }

  any row in 0..sprite.height {
    any column in 0..sprite.width { sprite.pixel(column, row) and @pixel(x + column, y + row) }
  }
}

// Says that this is `before` with every pixel under a brush made solid or empty, and no other
// changed.
pub spec fn Mask.is_painted(self, before: Mask, brush: Mask, at: Point, solid: Bool) -> Bool {
  @width == before.width and @height == before.height and every y in 0..@height {
    every x in 0..@width {
      @pixel(x, y) == if brush.pixel(x - at.x, y - at.y) { solid } else { before.pixel(x, y) }
    }
  }
}

// Says that no pixel of a rectangle is solid.
internal spec fn Mask.is_blank(self, left: Int, top: Int, right: Int, bottom: Int) -> Bool {
  opaque
  every y in top..bottom {
    every x in left..right { not @pixel(x, y) }
  }
}

// Says whether any pixel of a tile is solid.
internal spec fn Mask.tile(self, x: Int, y: Int) -> Bool {
  opaque

  claim if result { 0 <= 8 * x < @width and 0 <= 8 * y < @height }

  any row in 8 * y..8 * y + 8 {
    any column in 8 * x..8 * x + 8 { @pixel(column, row) }
  }
}

// Says that this has a pixel for each tile of `fine`, which is solid if any of the tile is.
internal spec fn Mask.is_tiles_of(self, fine: Mask) -> Bool {
  opaque

  claim if result {
    @width == (fine.width + 7) >> 3 and @height == (fine.height + 7) >> 3 and @strokes.is_empty()
  }

  @width == (fine.width + 7) >> 3
    and @height == (fine.height + 7) >> 3
    and @strokes.is_empty()
    and every y in 0..@height {
      every x in 0..@width { @pixel(x, y) == fine.tile(x, y) }
    }
}

// Says that an area has some pixels, and that they're all inside this mask.
internal spec fn Mask.holds(self, area: Area) -> Bool {
  0 <= area.left < area.right <= @width and 0 <= area.top < area.bottom <= @height
}

internal spec fn Mask.is_same_outside(self, other: Mask, area: Area) -> Bool {
  opaque

  claim if result { @width == other.width and @height == other.height }

  @width == other.width and @height == other.height and every y in 0..@height {
    every x in 0..@width {
      area.left <= x < area.right and area.top <= y < area.bottom
        or @pixel(x, y) == other.pixel(x, y)
    }
  }
}

// Says that a word's lowest bits are the `width` pixels from (x, y) rightward.
internal spec fn Mask.reads_as(self, word: u32, x: Int, y: Int, width: Int) -> Bool {
  opaque
  every k in 0..width { has_bit(word, k) == @pixel(x + k, y) }
}

// The strokes are only another form of the pixels.
Mask is Equal {
  fn equals(self, other: Mask) -> Bool {
    @width == other.width and @height == other.height and @words == other.words
  }
}

// A band is 32 by 16 pixels, with a word for each row. It fills one or two vector registers.
internal type Band = [u32; band_rows]
internal const band_rows = 16
internal type BandWidth = Int where 0 < it <= 32

// A column is up to four bands, one above another.
type Column = [u32; 4 * band_rows]
type ColumnRows = Int where band_rows <= it <= 4 * band_rows

// A picture's text was refused. Rows and columns are counted from 0.
pub type BadPicture = uneven_row(Int) | unknown_character(Int, Int)

BadPicture is Shown {
  fn text(self) -> Text {
    match self {
      :uneven_row(y) => "row {y} isn't as long as row 0"
      :unknown_character(x, y) => "column {x} of row {y} is neither '#' nor '.'"
    }
  }
}

pub fn Mask.empty(width: Extent, height: Extent) -> Mask {
  claim result.width == width and result.height == height and result.strokes.is_empty()

  Mask { width, height, words: List.filled(word_count(width, height), u32(0)) }
}

// Calls `is_solid(x, y)` for each pixel, as when reading an image's alpha or a height map.
pub fn Mask.of_pixels(width: Extent, height: Extent, is_solid: fn(Int, Int) -> Bool) -> Mask {
  var mask = Mask.empty(width, height)
  for y in 0..height {
    for strip in 0..mask.strips() {
      var word: u32 = 0
      for k in 0..min(width - 32 * strip, 32) {
        invariant word.bit_width() <= k

        word |= u32(Int(is_solid(32 * strip + k, y))) << k
      }

      proof fits_in_strip(word, width, height, strip, y)

      // The system supplies no memory for a page that's never written.
      if word != 0 { mask.words[mask.index(strip, y)] = word }
    }
  }

  mask.add_stamp()
  mask
}

pub fn Mask.rectangle(width: Extent, height: Extent) -> Mask {
  Mask.of_insets(width, height, _ => 0)
}

// Has the pixels whose centers are inside the circle that fits a square of this size.
pub fn Mask.disc(diameter: Extent) -> Mask {
  Mask.of_insets(diameter, diameter, y => {
    // These are in half pixels, since an even disc's center is between pixels.
    down = 2 * y + 1 - diameter
    across = (diameter * diameter - down * down).isqrt()
    (diameter - across) / 2
  })
}

// Each row is solid, apart from `inset(y)` pixels at both of its ends.
fn Mask.of_insets(width: Extent, height: Extent, inset: fn(Int) -> Size) -> Mask {
  var mask = Mask.empty(width, height)
  if width == 0 { return mask }
  for y in 0..height {
    left = inset(y)
    for strip in left >> 5..(width - left + 31) >> 5 {
      proof bits_fit(columns_in(strip, left, width - left), width, height, strip, y)
      mask.words[mask.index(strip, y)] = columns_in(strip, left, width - left)
    }
  }

  mask.add_stamp()
  mask
}

fn Mask.add_stamp(edit self) {
  if 0 < @width <= max_stamp_width and @height <= max_stamp_height {
    prove every y in 0..@height { @words[band_rows + y] < 1 << max_stamp_width }

    @strokes = strokes_of(@words[@index(0, 0)..@index(0, @height)])
  }
}

internal inline fn Mask.has_stamp(self) -> Bool { not @strokes.is_empty() }

// Reads a line of text for each row, with '#' for a solid pixel and '.' for an empty one.
pub fn Mask.parse(picture: Str) -> Mask fails BadPicture {
  rows = picture.lines()
  width = rows.first()?.size else 0
  for y, row in rows {
    if row.bytes.find_where(c => c is not ('#' | '.')) is some(x) { fail :unknown_character(x, y) }
    if row.size != width { fail :uneven_row(y) }
  }

  if max(width, rows.size) > 1 << 31 { panic("the picture is more than 2^31 pixels wide or tall") }
  Mask.of_pixels(width, rows.size, (x, y) => rows[y][x] == '#')
}

// Draws the mask in the form that `parse` reads.
pub fn Mask.picture(self) -> Text {
  var text = ""
  for y in 0..@height {
    if y > 0 { text.push('\n') }
    for x in 0..@width {
      text.push(if @is_solid(x, y) { '#' } else { '.' })
    }
  }

  text
}

// Any pixel outside the mask is empty.
pub fn Mask.is_solid(self, x: Int, y: Int) -> Bool {
  claim result == @pixel(x, y)

  (@word(x >> 5, y) >> (x & 31)) & 1 == 1
}

// Returns 64 pixels of a row, from x rightward, with the one at x in the lowest bit.
pub fn Mask.row_bits(self, x: Int, y: Int) -> u64 {
  strip = x >> 5
  (left, middle, right) = if 0 <= x < @width - 64 and 0 <= y < @height {
    (@words[@index(strip, y)], @words[@index(strip + 1, y)], @words[@index(strip + 2, y)])
  } else {
    (@word(strip, y), @word(strip + 1, y), @word(strip + 2, y))
  }

  u64(straddle(left, middle, x & 31)) | (u64(straddle(middle, right, x & 31)) << 32)
}

pub simd fn Mask.solid_count(self) -> Size {
  claim result == @pixel_count(@width, @height)

  proof bits_count_pixels(self)
  @words.sum(word => word.count_ones())
}

// Returns the band whose top left pixel is at (x, y), which may be anywhere.
internal inline fn Mask.band(self, x: Int, y: Int) -> Band {
  claim every k in 0..band_rows { @reads_as(result[k], x, y + k, 32) }

  (left, right) = (@band_of_strip(x >> 5, y), @band_of_strip((x >> 5) + 1, y))

  join_bands(left, right, x & 31)
}

// Says whether `inner_band` can read a column of bands, `rows` tall, with its top left at `at`.
internal inline fn Mask.has_column(self, at: Point, rows: Size) -> Bool {
  0 <= at.x < @width - 32 and 0 <= at.y < @height - rows
}

// Is a quicker `band`, for one that's away from the edges. Only the first `width` pixels of each
// row are right, which often saves reading a second strip.
internal inline fn Mask.inner_band(self, x: Int, y: Int, width: BandWidth) -> Band {
  require @has_column(Point { x, y }, 0)
  claim every k in 0..band_rows { @reads_as(result[k], x, y + k, width) }

  left = @words[@index(x >> 5, y)..][..band_rows]
  right = @words[@index((x + width - 1) >> 5, y)..][..band_rows]
  proof inner_rows_have_pixels(self, left, right, x, y, width)
  join_bands(left, right, x & 31)
}

// Returns the `width` by `rows` pixels whose top left is at `at`. The rest of the result is junk.
internal inline fn Mask.column(self, at: Point, width: BandWidth, rows: ColumnRows) -> Column {
  proved require at.is_in_range()
  claim every k in 0..rows { @reads_as(result[k], at.x, at.y + k, width) }

  var column = [u32(0); 4 * band_rows]
  if not @has_column(at, 3 * band_rows) {
    for top in 0..rows by band_rows {
      invariant every k in 0..top { @reads_as(column[k], at.x, at.y + k, 32) }

      band = @band(at.x, at.y + top)
      for k in 0..band_rows { column[top + k] = band[k] }
    }

    return column
  }

  left = @words[@index(at.x >> 5, at.y)..][..4 * band_rows]
  right = @words[@index((at.x + width - 1) >> 5, at.y)..][..4 * band_rows]
  proof inner_rows_have_pixels(self, left, right, at.x, at.y, width)
  for i in 0..4 {
    invariant every k in 0..i * band_rows { column[k] == straddle(left[k], right[k], at.x & 31) }

    top = i * band_rows
    for k in 0..band_rows {
      column[top + k] = straddle(left[top + k], right[top + k], at.x & 31)
    }

    if top + band_rows >= rows { break }
  }

  column
}

// Starts loading what `column` will read, so that other work can be done during the wait.
internal inline fn Mask.prefetch_column(self, at: Point, width: BandWidth, rows: ColumnRows) {
  if not @has_column(at, rows) { return }
  (left, right) = (@index(at.x >> 5, at.y), @index((at.x + width - 1) >> 5, at.y))
  last_band = (rows - 1) & ~(band_rows - 1)
  @prefetch_band(left)
  @prefetch_band(right)
  @prefetch_band(left + last_band)
  @prefetch_band(right + last_band)
}

// Starts loading a band at each end of a row of pixels.
internal inline fn Mask.prefetch_ends(self, at: Point, width: Size) {
  if not @has_column(at, 0) { return }
  @prefetch_band(@index(at.x >> 5, at.y))
  @prefetch_band(@index((at.x + width - 1) >> 5, at.y))
}

// A band is as long as a line of the cache, so it usually lies across two.
inline fn Mask.prefetch_band(self, index: Size) {
  @words.prefetch(index)
  @words.prefetch(index + band_rows - 1)
}

// Returns a band of one strip. The first strip is all of a narrow mask's width.
internal inline fn Mask.rows_from(self, strip: Int, y: Int) -> [u32] {
  proved require 0 <= 32 * strip < @width, 0 <= y < @height
  claim result.size == band_rows
  claim every k in 0..band_rows { @reads_as(result[k], 32 * strip, y + k, 32) } by {
    word_has_pixels(self, strip, y + k)
  }

  @words[@index(strip, y)..][..band_rows]
}

// A band that misses the mask is read from the empty rows around a strip.
inline fn Mask.band_of_strip(self, strip: Int, y: Int) -> [u32] {
  claim result.size == band_rows
  claim every k in 0..band_rows { @reads_as(result[k], 32 * strip, y + k, 32) } by {
    word_has_pixels(self, strip, y + k)
    first_band_is_empty(self, k)
  }

  is_near = (0 <= strip) & (strip < @strips()) & (-band_rows < y) & (y < @height)
  @words[if is_near { @index(strip, y) } else { 0 }..][..band_rows]
}

// Says whether any solid pixel of `other`, placed at `at` on this mask, lands on a solid pixel.
pub simd fn Mask.overlaps(self, other: Mask, at: Point) -> Bool {
  claim result == @blocks(other, at.x, at.y)

  if not @has_column(at, other.height) or at.x + other.width > @width - 32 {
    return @overlaps_anywhere(other, at)
  }

  for strip in 0..other.strips() {
    invariant misses_before(self, other, at, strip, 0)  // No earlier strip overlaps.

    width = min(other.width - 32 * strip, 32)
    var shared = [u32(0); band_rows], y = 0
    while y < other.height {
      invariant if is_all_zero(shared) {
        misses_before(self, other, at, strip, y)
      } else {
        @blocks(other, at.x, at.y)
      }

      mine = @inner_band(at.x + 32 * strip, at.y + y, width)
      theirs = other.rows_from(strip, y)
      proof bands_overlap(self, other, at, strip, y, mine, theirs, width)
      add_shared(edit shared, mine, theirs)
      y += band_rows
    }

    if solid_rows(shared) != 0 { return true }
  }

  false
}

// Is like `overlaps`, but only looks at the lowest band of `other`, and not near the edges.
internal inline fn Mask.overlaps_feet(self, other: Mask, at: Point) -> Bool {
  claim if result { @blocks(other, at.x, at.y) }

  if not @has_column(at, other.height) or at.x + other.width > @width - 32 { return false }
  y = max(other.height - band_rows, 0)
  for strip in 0..other.strips() {
    width = min(other.width - 32 * strip, 32)
    (mine, theirs) = (@inner_band(at.x + 32 * strip, at.y + y, width), other.rows_from(strip, y))
    proof bands_overlap(self, other, at, strip, y, mine, theirs, width)
    var shared = [u32(0); band_rows]
    add_shared(edit shared, mine, theirs)
    if solid_rows(shared) != 0 { return true }
  }

  false
}

// This is slower, since it clips each band.
simd fn Mask.overlaps_anywhere(self, other: Mask, at: Point) -> Bool {
  claim result == @blocks(other, at.x, at.y)

  area = @area_under(at, other.width, other.height) else return false
  for strip in (area.left - at.x) >> 5..(area.right - at.x + 31) >> 5 {
    invariant misses_before(self, other, at, strip, area.top - at.y)  // No earlier strip overlaps.

    var shared = [u32(0); band_rows], y = area.top
    while y < area.bottom {
      invariant if is_all_zero(shared) {
        misses_before(self, other, at, strip, y - at.y)
      } else {
        @blocks(other, at.x, at.y)
      }

      mine = @band(at.x + 32 * strip, y)
      theirs = other.rows_from(strip, y - at.y)
      proof bands_overlap(self, other, at, strip, y - at.y, mine, theirs, 32)
      add_shared(edit shared, mine, theirs)
      y += band_rows
    }

    if solid_rows(shared) != 0 { return true }
  }

  false
}

// Visits the x and y of each solid pixel of this mask that a solid pixel of `other` lands on.
internal simd fn Mask.each_overlap(self, other: Mask, at: Point, visit: fn(Size, Size)) {
  area = @area_under(at, other.width, other.height) else return
  for strip in area.left >> 5..=(area.right - 1) >> 5 {
    for y in area.top..area.bottom by band_rows {
      var shared = other.band(32 * strip - at.x, y - at.y)
      mine = @words[@index(strip, y)..][..band_rows]
      for k in 0..band_rows { shared[k] &= mine[k] }

      var rows = solid_rows(shared)
      while rows != 0 {
        row = rows.trailing_zeros()
        var bits = shared[row]
        while bits != 0 {
          visit(32 * strip + bits.trailing_zeros(), y + row)
          bits &= bits - 1
        }

        rows &= rows - 1
      }
    }
  }
}

// Makes the pixels under a brush solid or empty, and returns how many of them changed.
internal simd fn Mask.paint(edit self, brush: Mask, at: Point, solid: Bool) -> Size {
  claim @width == old @width and @height == old @height
  claim @is_painted(old self, brush, at, solid)
  claim @pixel_count(@width, @height)
      == (old self).pixel_count(@width, @height) + (if solid { result } else { -result }) by {
    bits_count_pixels(self)
    bits_count_pixels(old self)  // The loop counts bits, and these say that bits are pixels.
  }

  claim if result == 0 { self == old self }

  area = @area_under(at, brush.width, brush.height) else return 0
  @strokes.clear()
  var count = 0
  for strip in area.left >> 5..(area.right + 31) >> 5 {
    invariant is_painted_up_to(self, old self, brush, at, solid, strip, area.top)
    invariant bit_count(@words) == bit_count(old @words) + if solid { count } else { -count }
    invariant count >= 0 and (count > 0 or @words == old @words)

    var y = area.top
    while y < area.bottom {
      invariant is_painted_up_to(self, old self, brush, at, solid, strip, y)

      count += @paint_band(brush, at, solid, strip, y)
      y += band_rows
    }
  }

  count
}

// Paints the band that starts at row `top` of a strip.
inline fn Mask.paint_band(
  edit self,
  brush: Mask,
  at: Point,
  solid: Bool,
  strip: Int,
  top: Int,
) -> u32 {
  proved require 0 <= strip < @strips(), 0 <= top < @height, @strokes.is_empty()
  claim is_band_painted(self, old self, brush, at, solid, strip, top)
  claim bit_count(@words) == bit_count(old @words) + if solid { Int(result) } else { -Int(result) }
  claim if result == 0 { @words == old @words }

  var under = brush.band(32 * strip - at.x, top - at.y)
  spec whole = under
  (columns, rows) = (columns_in(strip, 0, @width), u32(min(@height - top, band_rows)))
  for k in 0..band_rows {
    under[k] &= if u32(k) < rows { columns } else { 0 }
  }

  prove every j in 0..band_rows {
    is_clipped_brush(under[j], @width, @height, brush, at, strip, top + j)
  } by {
    brush_is_clipped(whole[j], columns, @width, @height, brush, at, strip, top + j)
  }

  start = @index(strip, top)
  count = paint_words(edit @words[start..][..band_rows], under, solid)
  proof band_is_painted(old self, @words, under, brush, at, solid, strip, top)
  proof count_after_write(old @words, @words, start, start + band_rows)
  count
}

// Sets or clears the bits of `under` in some words, and returns how many of them changed.
inline fn paint_words(edit words: [u32], under: Band, solid: Bool) -> u32 {
  require words.size == band_rows
  claim every k in 0..band_rows { words[k] == painted_word((old words)[k], under[k], solid) }
  claim bit_count(words) == bit_count(old words) + if solid { Int(result) } else { -Int(result) }
  claim if result == 0 { words == old words }

  color = if solid { u32.max_value() } else { 0 }
  var changed = [u32(0); band_rows]
  for k in 0..band_rows { changed[k] = under[k] & (words[k] ^ color) }
  for k in 0..band_rows { words[k] ^= changed[k] }
  prove every k in 0..band_rows { words[k] == painted_word((old words)[k], under[k], solid) }
  prove every k in 0..band_rows {
    words[k].count_ones()
        == (old words)[k].count_ones()
          + (if solid { changed[k].count_ones() } else { -changed[k].count_ones() })
      and (changed[k].count_ones() > 0 or words[k] == (old words)[k])
  } by {
    flipping_changes_count((old words)[k], under[k], changed[k], solid)
  }

  var count: u32 = 0
  for k in 0..band_rows {
    invariant bit_count(words[..k])
      == bit_count((old words)[..k]) + if solid { Int(count) } else { -Int(count) }
    invariant if count == 0 {
      every j in 0..k { words[j] == (old words)[j] }
    }

    count += u32(changed[k].count_ones())
  }

  count
}

internal fn Mask.is_empty_in(self, area: Area) -> Bool {
  require 0 <= area.left < area.right <= @width, 0 <= area.top < area.bottom <= @height
  claim if result { @is_blank(area.left, area.top, area.right, area.bottom) }

  for strip in area.left >> 5..(area.right + 31) >> 5 {
    invariant @is_blank(area.left, area.top, min(32 * strip, area.right), area.bottom)

    proof strip_is_stored(self, strip)
    rows = @words[@index(strip, area.top)..@index(strip, area.bottom)]
    (solid, columns) = (union_of(rows), columns_in(strip, area.left, area.right))
    if solid & columns != 0 { return false }
  }

  true
}

// Is like `is_empty_in`, for an area that fits in a band, and may be anywhere.
internal inline fn Mask.is_empty_in_band(self, area: Area) -> Bool {
  proved require 0 < area.right - area.left <= 32, 0 <= area.bottom - area.top <= band_rows
  claim if result { @is_blank(area.left, area.top, area.right, area.bottom) }

  corner = Point { x: area.left, y: area.top }
  columns = span(0, area.right - area.left - 1)
  var rows: u32 = 0
  if @has_column(corner, 0) {
    band = @inner_band(area.left, area.top, area.right - area.left)
    rows = masks.bitmask_x16(k => band[k] & columns != 0)
    proof band_is_blank(self, area, band, area.right - area.left, columns, rows)
  } else {
    band = @band(area.left, area.top)
    rows = masks.bitmask_x16(k => band[k] & columns != 0)
    proof band_is_blank(self, area, band, 32, columns, rows)
  }

  rows.trailing_zeros() >= area.bottom - area.top
}

// Returns a mask with a pixel for each tile of this one, which is solid if any of the tile is.
internal fn Mask.tiles(self) -> Mask {
  claim result.is_tiles_of(self)

  var coarse = Mask.empty(@width.ceil_div(8), @height.ceil_div(8))
  if @height == 0 { return coarse }
  _ = coarse.refresh_tiles(self, Area {
    left: 0,
    top: 0,
    right: coarse.width,
    bottom: coarse.height,
  })

  coarse
}

// Makes an area of this mask match `fine.tiles()`, and says whether that changed it. Eight rows of
// one of its strips are four bits here.
internal fn Mask.refresh_tiles(edit self, fine: Mask, area: Area) -> Bool {
  require @width == (fine.width + 7) >> 3, @height == (fine.height + 7) >> 3
  proved require 0 <= area.left <= area.right <= @width, 0 <= area.top < area.bottom <= @height
  proved require @strokes.is_empty()
  claim is_refreshed(self, old self, fine, area.left, area.right, area.top, area.bottom)
  claim result or identical(self, old self)

  var changed: u32 = 0
  for strip in area.left >> 2..(area.right + 3) >> 2 {
    invariant is_refreshed(self, old self, fine, area.left, 4 * strip, area.top, area.bottom)

    changed |= @refresh_strip(fine, strip, area.top, area.bottom)
  }

  changed != 0
}

// Refreshes the four columns that stand for one strip of `fine`. Returns 0 if nothing changed.
inline fn Mask.refresh_strip(edit self, fine: Mask, strip: Int, top: Int, bottom: Int) -> u32 {
  proved require @width == (fine.width + 7) >> 3, @height == (fine.height + 7) >> 3
  require 0 <= strip < fine.strips(), 0 <= top < bottom <= @height
  proved require @strokes.is_empty()
  claim is_refreshed(self, old self, fine, 4 * strip, 4 * strip + 4, top, bottom)
  claim result != 0 or @words == old @words

  rows = fine.words[fine.index(strip, 8 * top)..fine.index(strip, 8 * bottom)]
  (start, end) = (@index(strip >> 3, top), @index(strip >> 3, bottom))
  changed = refresh_words(edit @words[start..end], rows, 4 * (strip & 7))
  proof strip_is_refreshed(old self, @words, fine, rows, strip, top, bottom)
  changed
}

// Sets the four bits of each word that start at `shift`, from eight of the rows.
inline fn refresh_words(edit words: [u32], rows: [u32], shift: Int) -> u32 {
  require 0 <= shift <= 28
  proved require rows.size == 8 * words.size
  claim every y in 0..words.size { words[y] == refreshed_word((old words)[y], rows, y, shift) }
  claim result != 0 or words == old words

  var changed: u32 = 0
  for y in 0..words.size {
    invariant changed != 0 or words == old words

    solid = union_of(rows[8 * y..8 * y + 8])
    difference = (words[y] & (u32(0xf) << shift)) ^ (nonzero_bytes(solid) << shift)
    words[y] ^= difference
    changed |= difference
  }

  changed
}

// Returns the bits that any of the words has.
internal inline fn union_of(words: [u32]) -> u32 {
  claim every k in 0..32 {
    has_bit(result, k) == any i in 0..words.size { has_bit(words[i], k) }
  }

  var union: u32 = 0
  for word in words { union |= word }

  union
}

// Returns the part of this mask that a rectangle covers, or none if it misses. `at` may be any
// point, so nothing is added to it until it's known to be near.
internal fn Mask.area_under(self, at: Point, width: Size, height: Size) -> Area? {
  if at.x >= @width or at.y >= @height { return none }
  area = Area {
    left: max(at.x, 0),
    top: max(at.y, 0),
    right: min(at.x + width, @width),
    bottom: min(at.y + height, @height),
  }

  if area.left < area.right and area.top < area.bottom { area } else { none }
}

fn Mask.strips(self) -> Int { strip_count(@width, @height) }

inline fn Mask.index(self, strip: Int, y: Int) -> Int {
  strip * (@height + band_rows) + band_rows + y
}

fn Mask.word(self, strip: Int, y: Int) -> u32 {
  if 0 <= strip < @strips() and 0 <= y < @height { @words[@index(strip, y)] } else { 0 }
}

// A mask with no rows needs no memory, however wide it is.
fn strip_count(width: Extent, height: Extent) -> Int {
  if height > 0 { (width + 31) >> 5 } else { 0 }
}

fn word_count(width: Extent, height: Extent) -> Int {
  strip_count(width, height) * (height + band_rows) + band_rows
}

inline fn join_bands(left: [u32], right: [u32], shift: BitIndex) -> Band {
  require left.size == band_rows, right.size == band_rows
  claim every k in 0..band_rows { result[k] == straddle(left[k], right[k], shift) }

  var band = [u32(0); band_rows]
  for k in 0..band_rows { band[k] = straddle(left[k], right[k], shift) }
  band
}

// Adds the pixels that two bands both have.
internal inline fn add_shared(edit shared: Band, mine: Band, theirs: [u32]) {
  require theirs.size == band_rows
  claim is_all_zero(shared) == (is_all_zero(old shared) and are_apart(mine, theirs))

  for k in 0..band_rows { shared[k] |= mine[k] & theirs[k] }
}

// Returns a bit for each row of a band, which is set unless the row is empty.
internal inline fn solid_rows(band: Band) -> u32 {
  claim result < 1 << band_rows
  claim every k in 0..band_rows { has_bit(result, k) == (band[k] != 0) }
  claim (result == 0) == is_all_zero(band)

  masks.bitmask_x16(k => band[k] != 0)
}

// Returns the bits of a strip that are from `left` to just short of `right`.
fn columns_in(strip: Int, left: Int, right: Int) -> u32 {
  require 0 <= strip < 1 << 26, 0 <= left < 32 * strip + 32, right > 32 * strip
  claim every k in 0..32 { has_bit(result, k) == (left <= 32 * strip + k < right) }

  span(max(left - 32 * strip, 0), min(right - 32 * strip, 32) - 1)
}

internal type BitIndex = Int where 0 <= it < 32

// Returns the 32 pixels that start `shift` pixels into two words that are side by side.
fn straddle(left: u32, right: u32, shift: BitIndex) -> u32 {
  claim every k in 0..32 {
    has_bit(result, k) == (has_bit(left, k + shift) or has_bit(right, k + shift - 32))
  }

  // The right word is shifted in two goes, since a shift by 32 isn't allowed.
  (left >> shift) | ((right <<% 1) <<% (31 - shift))
}

// Returns a word with just the bits from `first` to `last` set.
internal fn span(first: BitIndex, last: BitIndex) -> u32 {
  claim every k in 0..32 { has_bit(result, k) == (first <= k <= last) }

  (u32.max_value() <<% first) & (u32.max_value() >> (31 - last))
}

// Returns a bit for each byte of a word, which is set unless the byte is 0.
fn nonzero_bytes(word: u32) -> u32 {
  claim result < 16
  claim every k in 0..4 { has_bit(result, k) == ((word >> (8 * k)) & 0xff != 0) }

  // Adding 127 to a byte's low bits carries into its top bit unless they're all 0. The product then
  // gathers the four top bits at the top of the word.
  low_bits: u32 = 0x7f7f_7f7f
  top_bits = (((word & low_bits) +% low_bits) | word) & ~low_bits
  (top_bits *% 0x0020_4081) >> 28
}

spec fn pixel_in(words: [u32], width: Int, height: Int, x: Int, y: Int) -> Bool {
  opaque

  claim if result { 0 <= x < width and 0 <= y < height }

  0 <= x < width and 0 <= y < height and has_bit(word_in(words, height, x >> 5, y), x & 31)
}

spec fn word_in(words: [u32], height: Int, strip: Int, y: Int) -> u32 {
  words.get(strip * (height + band_rows) + band_rows + y) else 0
}

// Says that every bit which doesn't stand for a pixel is 0.
spec fn is_padded(words: [u32], width: Extent, height: Extent) -> Bool {
  opaque
  every i, word in words { fits_at(word, width, height, i) }
}

spec fn fits_at(word: u32, width: Extent, height: Extent, index: Int) -> Bool {
  opaque
  (strip, row) = (index / (height + band_rows), index % (height + band_rows))
  word == 0 or row >= band_rows and 32 * strip + word.bit_width() <= width
}
