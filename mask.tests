test "a picture reads back as it was written" {
  picture = "#..\n.##"
  mask = Mask.parse(picture)
  expect mask.width == 3 and mask.height == 2 and mask.solid_count() == 3
  expect mask.is_solid(0, 0) and not mask.is_solid(0, 1)
  expect mask.picture() == picture
}

expect Mask.parse("#.\r\n.#\n") == Mask.parse("#.\n.#")
expect Mask.parse("") == Mask.empty(0, 0)
expect Mask.parse("##\n#") fails :uneven_row(1)
expect Mask.parse("##\n#é") fails :unknown_character(1, 1)

expect Mask.rectangle(3, 2).picture() == "###\n###"
expect Mask.disc(1).picture() == "#"
expect Mask.disc(4).picture() == ".##.\n####\n####\n.##."
expect Mask.disc(5).picture() == ".###.\n#####\n#####\n#####\n.###."

test "every pixel outside a mask is empty" {
  mask = Mask.rectangle(64, 8)
  outside = each(Int.min_value(), -64, 64, Int.max_value())
  expect not mask.is_solid(outside, 0) and not mask.is_solid(0, outside)
  expect mask.row_bits(outside, 0) == 0 and mask.row_bits(0, outside) == 0
}

test "a row's bits are its pixels, from any column" {
  width = each(1, 63, 64, 65, 130)
  mask = Mask.of_pixels(width, 2, (x, y) => (x * x + y) % 7 < 3)
  for x in -66..width + 2 {
    bits = mask.row_bits(x, 1)
    for k in 0..64 {
      expect ((bits >> k) & 1 == 1) == (0 <= x + k < width and ((x + k) * (x + k) + 1) % 7 < 3)
    }
  }
}

test "a disc has the pixels whose centers are inside its circle" {
  diameter = each(0..70)
  expect Mask.disc(diameter) == Mask.of_pixels(diameter, diameter, (x, y) => {
    (2 * x + 1 - diameter).pow(2) + (2 * y + 1 - diameter).pow(2) <= diameter.pow(2)
  })
}

test "a rectangle is all solid" {
  (width, height) = (each(0, 1, 31, 32, 33, 64, 70), each(0, 1, 17))
  expect Mask.rectangle(width, height) == Mask.of_pixels(width, height, (_, _) => true)
}

test "pixels are asked for once each, a row at a time" {
  var asked = List<(Int, Int)>()
  _ = Mask.of_pixels(70, 3, (x, y) => {
    asked.push((x, y))
    true
  })

  expect asked == List.filled_by(210, i => (i % 70, i / 70))
}

test "a mask that's been painted is its new picture, and loses its stamp" {
  var mask = Mask.rectangle(2, 2)
  _ = mask.paint(Mask.rectangle(1, 1), Point { x: 0, y: 0 }, solid: false)
  expect mask == Mask.parse(".#\n##") and not mask.has_stamp()
}

expect Mask.empty(1 << 31, 0).words.size == band_rows
