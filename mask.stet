// A picture with one bit for each pixel. It serves as a sprite, as a brush and as the ground.

import ./geometry { Area, Point }

// A width or a height. The limit leaves room to multiply two of them in an Int.
pub type Extent = Int where 0 <= it <= 1 << 31

// The pixels are cut into strips that are 64 wide, so that a strip's row is one word, with its
// leftmost pixel in the lowest bit. A strip's rows are stored one after another, so a sprite covers
// one or two short runs of memory, however wide the terrain is.
//
// Each strip is padded to `stride` rows. Every bit outside the picture is 0.
pub type Mask {
  pub readonly width: Extent,
  pub readonly height: Extent,
  stride: Extent,
  words: List<u64>,
} where stride == height.round_up(band_rows), words.size == width.ceil_div(64) * stride
  tested claim every i, word in @words { word & ~bits_inside(@width, @height, @stride, i) == 0 }

Mask is Equal

// Strips are padded to a whole number of tiles, so loops can take this many rows at a time.
const band_rows = 8

// A picture's text was refused. Rows and columns are counted from 0.
pub type BadPicture = uneven_row(Int) | unknown_character(Int, Int)

BadPicture is Shown {
  fn text(self) -> Text {
    match self {
      :uneven_row(y) => "row {y} isn't as long as row 0"
      :unknown_character(x, y) => "column {x} of row {y} is neither '#' nor '.'"
    }
  }
}

pub fn Mask.empty(width: Extent, height: Extent) -> Mask {
  stride = height.round_up(band_rows)
  Mask { width, height, stride, words: List.filled(width.ceil_div(64) * stride, u64(0)) }
}

// Calls `is_solid(x, y)` for each pixel, as when reading an image's alpha or a height map.
pub fn Mask.of_pixels(width: Extent, height: Extent, is_solid: fn(Int, Int) -> Bool) -> Mask {
  var mask = Mask.empty(width, height)
  for y in 0..height {
    for x in 0..width {
      if is_solid(x, y) { mask.words[(x >> 6) * mask.stride + y] |= u64(1) << (x & 63) }
    }
  }

  mask
}

pub fn Mask.rectangle(width: Extent, height: Extent) -> Mask {
  Mask.of_pixels(width, height, (_, _) => true)
}

// Has the pixels whose centers are inside the circle that fits a square of this size.
pub fn Mask.disc(diameter: Extent) -> Mask {
  Mask.of_pixels(diameter, diameter, (x, y) => {
    // These are in half pixels, since an even disc's center is between pixels.
    across = 2 * x + 1 - diameter
    down = 2 * y + 1 - diameter
    across * across <= diameter * diameter - down * down
  })
}

// Reads a line of text for each row, with '#' for a solid pixel and '.' for an empty one.
pub fn Mask.parse(picture: Str) -> Mask fails BadPicture {
  rows = picture.lines()
  width = rows.first()?.size else 0
  for y, row in rows {
    if row.bytes.find_where(c => c is not ('#' | '.')) is some(x) { fail :unknown_character(x, y) }
    if row.size != width { fail :uneven_row(y) }
  }

  Mask.of_pixels(width, rows.size, (x, y) => rows[y][x] == '#')
}

// Draws the mask in the form that `parse` reads.
pub fn Mask.picture(self) -> Text {
  var text = ""
  for y in 0..@height {
    if y > 0 { text.push('\n') }
    for x in 0..@width {
      text.push(if @is_solid(x, y) { '#' } else { '.' })
    }
  }

  text
}

// Any pixel outside the mask is empty.
pub fn Mask.is_solid(self, x: Int, y: Int) -> Bool { (@word(x >> 6, y) >> (x & 63)) & 1 == 1 }

// Returns 64 pixels of a row, from x rightward, with the one at x in the lowest bit.
pub fn Mask.row_bits(self, x: Int, y: Int) -> u64 {
  straddle(@word(x >> 6, y), @word((x >> 6) + 1, y), x & 63)
}

pub fn Mask.solid_count(self) -> Size { @words.sum(word => word.count_ones()) }

// Says whether any solid pixel of `other`, placed at `at` on this mask, lands on a solid pixel.
pub simd fn Mask.overlaps(self, other: Mask, at: Point) -> Bool {
  is_inside = 0 <= at.x <= @width - other.width and 0 <= at.y <= @stride - other.stride
  if not is_inside { return @overlaps_at_edge(other, at) }

  // Each strip of `other` lies over two strips here. If it's narrow enough to lie over just one,
  // that one is read twice, and the extra pixels only meet its padding.
  for strip in 0..other.strips() {
    left = ((at.x >> 6) + strip) * @stride + at.y
    right = ((at.x + min(64 * (strip + 1), other.width) - 1) >> 6) * @stride + at.y
    rows = other.words[strip * other.stride..][..other.stride]
    left_rows = @words[left..left + rows.size]
    right_rows = @words[right..right + rows.size]
    if strip_overlaps(rows, left_rows, right_rows, at.x & 63) { return true }
  }

  false
}

// This is slower, since it clips each row.
fn Mask.overlaps_at_edge(self, other: Mask, at: Point) -> Bool {
  area = @area_under(at, other.width, other.height) else return false
  for strip in area.left >> 6..=(area.right - 1) >> 6 {
    for y in area.top..area.bottom {
      if @words[strip * @stride + y] & other.bits_over(at, strip, y) != 0 { return true }
    }
  }

  false
}

// Visits each solid pixel of this mask that a solid pixel of `other` lands on.
internal fn Mask.each_overlap(self, other: Mask, at: Point, visit: fn(Point)) {
  area = @area_under(at, other.width, other.height) else return
  for strip in area.left >> 6..=(area.right - 1) >> 6 {
    for y in area.top..area.bottom {
      var shared = @words[strip * @stride + y] & other.bits_over(at, strip, y)
      while shared != 0 {
        visit(Point { x: 64 * strip + shared.trailing_zeros(), y })
        shared &= shared - 1
      }
    }
  }
}

// Makes the pixels under a brush solid or empty, and returns how many of them changed.
internal fn Mask.paint(edit self, brush: Mask, at: Point, solid: Bool) -> Size {
  area = @area_under(at, brush.width, brush.height) else return 0
  color = if solid { u64.max_value() } else { 0 }
  var count = 0
  for strip in area.left >> 6..=(area.right - 1) >> 6 {
    inside = span(0, min(@width - 64 * strip, 64) - 1)
    for y in area.top..area.bottom {
      edit word = @words[strip * @stride + y]
      changed = (word ^ color) & brush.bits_over(at, strip, y) & inside
      word ^= changed
      count += changed.count_ones()
    }
  }

  count
}

// The area has to be inside the mask, and can't have a width of 0.
internal fn Mask.is_empty_in(self, area: Area) -> Bool {
  for strip in area.left >> 6..=(area.right - 1) >> 6 {
    var solid: u64 = 0
    for y in area.top..area.bottom { solid |= @words[strip * @stride + y] }
    columns = span(max(area.left - 64 * strip, 0), min(area.right - 64 * strip, 64) - 1)
    if solid & columns != 0 { return false }
  }

  true
}

// Returns a mask with a pixel for each tile of this one, which is solid if any of the tile is.
internal fn Mask.tiles(self) -> Mask {
  var coarse = Mask.empty(@width.ceil_div(8), @height.ceil_div(8))
  coarse.refresh_tiles(self, Area { left: 0, top: 0, right: coarse.width, bottom: coarse.height })
  coarse
}

// Makes an area of this mask match `fine.tiles()`. A band of one of its strips is one byte here.
internal fn Mask.refresh_tiles(edit self, fine: Mask, area: Area) {
  for strip in area.left >> 3..(area.right + 7) >> 3 {
    shift = 8 * (strip & 7)
    for y in area.top..area.bottom {
      start = strip * fine.stride + y * band_rows
      var solid: u64 = 0
      for row in fine.words[start..start + band_rows] { solid |= row }

      edit word = @words[(strip >> 3) * @stride + y]
      word = (word & ~(u64(0xff) << shift)) | (nonzero_bytes(solid) << shift)
    }
  }
}

// Returns the part of this mask that a rectangle covers, or none if it misses. `at` may be any
// point, so nothing is added to it until it's known to be near.
internal fn Mask.area_under(self, at: Point, width: Size, height: Size) -> Area? {
  if at.x >= @width or at.y >= @height { return none }
  area = Area {
    left: max(at.x, 0),
    top: max(at.y, 0),
    right: min(at.x + width, @width),
    bottom: min(at.y + height, @height),
  }

  if area.left < area.right and area.top < area.bottom { area } else { none }
}

// Returns this mask's pixels that lie over one word of another mask, when it's placed at `at`
// there.
fn Mask.bits_over(self, at: Point, strip: Int, y: Int) -> u64 {
  @row_bits(64 * strip - at.x, y - at.y)
}

internal fn Mask.word_count(self) -> Size { @words.size }

fn Mask.strips(self) -> Int { (@width + 63) >> 6 }

fn Mask.word(self, strip: Int, y: Int) -> u64 {
  if 0 <= strip < @strips() and 0 <= y < @height { @words[strip * @stride + y] } else { 0 }
}

type BitIndex = Int where 0 <= it < 64

// Returns the 64 pixels that start `shift` pixels into two words that are side by side.
fn straddle(left: u64, right: u64, shift: BitIndex) -> u64 {
  claim every k in 0..64 {
    has_bit(result, k) == (has_bit(left, k + shift) or has_bit(right, k + shift - 64))
  }

  // The right word is shifted in two goes, since a shift by 64 isn't allowed.
  (left >> shift) | ((right <<% 1) <<% (63 - shift))
}

// Tests the rows of a strip against the two strips that it straddles, a band at a time in vectors.
inline fn strip_overlaps(rows: [u64], left: [u64], right: [u64], shift: BitIndex) -> Bool {
  require rows.size % band_rows == 0, left.size == rows.size, right.size == rows.size

  var shared = [u64(0); 4], y = 0
  while y + band_rows <= rows.size {
    for k in 0..4 {
      (upper, lower) = (y + k, y + k + 4)
      shared[k] |= rows[upper] & straddle(left[upper], right[upper], shift)
      shared[k] |= rows[lower] & straddle(left[lower], right[lower], shift)
    }

    y += band_rows
  }

  shared[0] | shared[1] | shared[2] | shared[3] != 0
}

// Returns a word with just the bits from `first` to `last` set.
fn span(first: BitIndex, last: BitIndex) -> u64 {
  claim every k in 0..64 { has_bit(result, k) == (first <= k <= last) }

  (u64.max_value() <<% first) & (u64.max_value() >> (63 - last))
}

// Returns a bit for each byte of a word, which is set unless the byte is 0.
fn nonzero_bytes(word: u64) -> u64 {
  claim result < 256
  claim every k in 0..8 { has_bit(result, k) == ((word >> (8 * k)) & 0xff != 0) }

  // Adding 127 to a byte's low bits carries into its top bit unless they're all 0. The product then
  // gathers the eight top bits in the highest byte.
  low_bits: u64 = 0x7f7f_7f7f_7f7f_7f7f
  top_bits = (((word & low_bits) +% low_bits) | word) & ~low_bits
  (top_bits *% 0x0002_0408_1020_4081) >> 56
}

// Returns the bits of a mask's word that stand for pixels, and not for padding.
spec fn bits_inside(width: Int, height: Int, stride: Int, index: Int) -> u64 {
  if index % stride < height { span(0, min(width - 64 * (index / stride), 64) - 1) } else { 0 }
}
