// Lemmas that tie a band's bits to the pixels around a bubble.

part of bubble_search

proof fn band_has_pixels(band: Band, ground: Mask, x: Int, y: Int) {
  require is_band_of(band, ground, x, y)
  claim every k in 0..band_rows {
    every bit in 0..32 { has_bit(band[k], bit) == ground.pixel(x + bit, y + k) }
  }
}
