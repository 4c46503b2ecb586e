// Lengths whose width varies from frame to frame.
part of framing

type Width = Int where 1 <= it <= 10

// How many bytes a length takes. A malformed one ends at the first byte that shows it.
data Span { width: Width, is_malformed: Bool }

// Measures the length at this position. Bytes that are missing count as zeros, which end a length
// as soon as it can end.
fn measure_base_128(bytes: [u8], at: Size, widest: Width) -> Span {
  for width in 1..widest {
    if (bytes.get(at + width - 1) else 0) < 0x80 { return Span { width, is_malformed: false } }
  }

  // No byte may follow this one, and a tenth has room for only the 64th bit.
  last = bytes.get(at + widest - 1) else 0
  Span { width: widest, is_malformed: last > if widest == 10 { 1 } else { 0x7f } }
}

fn read_base_128(field: [u8]) -> u64 {
  var number: u64 = 0
  for byte in reverse field { number = (number <<% 7) | u64(byte & 0x7f) }
  number
}

fn write_base_128(edit field: [u8], number: u64) {
  var rest = number
  for at in 0..field.size {
    field[at] = u8(rest % 128) + (if at < field.size - 1 { 0x80 } else { 0 })
    rest /= 128
  }
}
