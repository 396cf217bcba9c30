// Works on the bits of a word, which are 32 pixels of a row with the leftmost in the lowest bit.

pub type BitIndex = Int where 0 <= it < 32

// Returns the 32 pixels that start `shift` pixels into two words that are side by side.
pub fn straddle(left: u32, right: u32, shift: BitIndex) -> u32 {
  claim every k in 0..32 {
    has_bit(result, k) == (has_bit(left, k + shift) or has_bit(right, k + shift - 32))
  }

  // The right word is shifted in two goes, since a shift by 32 isn't allowed.
  (left >> shift) | ((right <<% 1) <<% (31 - shift))
}

// Returns a word with just the bits from `first` to `last` set.
pub fn span(first: BitIndex, last: BitIndex) -> u32 {
  claim every k in 0..32 { has_bit(result, k) == (first <= k <= last) }

  (u32.max_value() <<% first) & (u32.max_value() >> (31 - last))
}

// Returns the bits that any of the words has.
pub inline fn union_of(words: [u32]) -> u32 {
  claim every k in 0..32 {
    has_bit(result, k) == any i in 0..words.size { has_bit(words[i], k) }
  }

  var union: u32 = 0
  for word in words { union |= word }

  union
}

// Returns a bit for each byte of a word, which is set unless the byte is 0.
pub fn nonzero_bytes(word: u32) -> u32 {
  claim result < 16
  claim every k in 0..4 { has_bit(result, k) == ((word >> (8 * k)) & 0xff != 0) }

  // Adding 127 to a byte's low bits carries into its top bit unless they're all 0. The product then
  // gathers the four top bits at the top of the word.
  low_bits: u32 = 0x7f7f_7f7f
  top_bits = (((word & low_bits) +% low_bits) | word) & ~low_bits
  (top_bits *% 0x0020_4081) >> 28
}
