// What a length whose width varies means. None of this is compiled.
//
// Each function takes the bytes from a header's start, and reads any that are missing as zeros.
// Those end a length as soon as it can end, and never make it malformed.
part of framing

spec data Varying { form: LengthForm, at: Int, widest: Int }

// How many bytes the length takes. A malformed one ends at the first byte that shows it.
spec fn Varying.width(self, bytes: [u8]) -> Int {
  claim 1 <= result <= max(@widest, 1)

  if @form is :base_128 { return base_128_width(bytes, @at, @widest) }
  first = byte_at(bytes, @at)
  if first < 128 or @is_malformed(bytes) { 1 } else { 1 + (first - 128) }
}

spec fn Varying.is_malformed(self, bytes: [u8]) -> Bool {
  if @form is :base_128 {
    width = base_128_width(bytes, @at, @widest)
    byte_at(bytes, @at + width - 1) >= 128 or base_128_number(bytes, @at, width) > (1 << 64) - 1
  } else {
    first = byte_at(bytes, @at)
    first == 128 or (first > 128 and 1 + (first - 128) > @widest)
  }
}

// The number in a length that's all there, and isn't malformed.
spec fn Varying.number(self, bytes: [u8]) -> Int {
  require 0 <= @at, @at + @width(bytes) <= bytes.size

  if @form is :base_128 { return base_128_number(bytes, @at, @width(bytes)) }
  if bytes[@at] < 128 { bytes[@at] } else { big_endian(bytes[@at + 1..@at + @width(bytes)]) }
}

// The largest number that a length of this width can say.
spec fn Varying.largest(self, width: Int) -> Int {
  if width <= 1 { return 127 }
  if @form is :base_128 { min(1 << (7 * width), 1 << 64) - 1 } else { (1 << (8 * (width - 1))) - 1 }
}

// It ends at the first byte whose top bit is clear, or else at its widest.
spec fn base_128_width(bytes: [u8], at: Int, widest: Int) -> Int {
  decreases widest

  claim 1 <= result <= max(widest, 1)
  claim every earlier in at..at + result - 1 { byte_at(bytes, earlier) >= 128 }
  claim result >= widest or byte_at(bytes, at + result - 1) < 128

  if widest <= 1 or byte_at(bytes, at) < 128 { return 1 }
  1 + base_128_width(bytes, at + 1, widest - 1)
}

pub spec fn base_128_number(bytes: [u8], at: Int, width: Int) -> Int {
  decreases width

  claim result >= 0

  if width <= 0 { return 0 }
  byte_at(bytes, at) % 128 + 128 * base_128_number(bytes, at + 1, width - 1)
}
