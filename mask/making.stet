// Makes masks, from a rule for each pixel, a shape or a picture.

part of mask

// A picture's text was refused. Rows and columns are counted from 0.
pub type BadPicture = uneven_row(Int) | unknown_character(Int, Int)

BadPicture is Shown {
  fn text(self) -> Text {
    match self {
      :uneven_row(y) => "row {y} isn't as long as row 0"
      :unknown_character(x, y) => "column {x} of row {y} is neither '#' nor '.'"
    }
  }
}

pub fn Mask.empty(width: Extent, height: Extent) -> Mask {
  claim result.width == width and result.height == height and result.strokes.is_empty()
  claim every y in 0..height {
    every x in 0..width { not result.pixel(x, y) }
  }

  Mask { width, height, words: List.filled(word_count(width, height), u32(0)) }
}

// Calls `is_solid(x, y)` for each pixel, as when reading an image's alpha or a height map.
pub fn Mask.of_pixels(width: Extent, height: Extent, is_solid: fn(Int, Int) -> Bool) -> Mask {
  var mask = Mask.empty(width, height)
  for y in 0..height {
    for strip in 0..mask.strips() {
      var word: u32 = 0
      for k in 0..min(width - 32 * strip, 32) {
        invariant word.bit_width() <= k

        word |= u32(Int(is_solid(32 * strip + k, y))) << k
      }

      proof fits_in_strip(word, width, height, strip, y)

      // The system supplies no memory for a page that's never written.
      if word != 0 { mask.words[mask.index(strip, y)] = word }
    }
  }

  mask.add_stamp()
  mask
}

pub fn Mask.rectangle(width: Extent, height: Extent) -> Mask {
  Mask.of_insets(width, height, _ => 0)
}

// Has the pixels whose centers are inside the circle that fits a square of this size.
pub fn Mask.disc(diameter: Extent) -> Mask {
  Mask.of_insets(diameter, diameter, y => {
    // These are in half pixels, since an even disc's center is between pixels.
    down = 2 * y + 1 - diameter
    across = (diameter * diameter - down * down).isqrt()
    (diameter - across) / 2
  })
}

// Each row is solid, apart from `inset(y)` pixels at both of its ends.
fn Mask.of_insets(width: Extent, height: Extent, inset: fn(Int) -> Size) -> Mask {
  var mask = Mask.empty(width, height)
  if width == 0 { return mask }
  for y in 0..height {
    left = inset(y)
    for strip in left >> 5..(width - left + 31) >> 5 {
      proof bits_fit(columns_in(strip, left, width - left), width, height, strip, y)
      mask.words[mask.index(strip, y)] = columns_in(strip, left, width - left)
    }
  }

  mask.add_stamp()
  mask
}

fn Mask.add_stamp(edit self) {
  if 0 < @width <= max_stamp_width and @height <= max_stamp_height {
    prove every y in 0..@height { @words[band_rows + y] < 1 << max_stamp_width }

    @strokes = strokes_of(@words[@index(0, 0)..@index(0, @height)])
  }
}

// Reads a line of text for each row, with '#' for a solid pixel and '.' for an empty one.
pub fn Mask.parse(picture: Str) -> Mask fails BadPicture {
  rows = picture.lines()
  width = rows.first()?.size else 0
  for y, row in rows {
    if row.bytes.find_where(c => c is not ('#' | '.')) is some(x) { fail :unknown_character(x, y) }
    if row.size != width { fail :uneven_row(y) }
  }

  if max(width, rows.size) > 1 << 31 { panic("the picture is more than 2^31 pixels wide or tall") }
  Mask.of_pixels(width, rows.size, (x, y) => rows[y][x] == '#')
}
