// Lengths whose width varies from frame to frame.
part of framing

type Width = Int where 1 <= it <= 10

// How many bytes a length takes. A malformed one ends at the first byte that shows it.
data Span { width: Width, is_malformed: Bool }

// Measures the length at this position. Bytes that are missing count as zeros, which end a length
// as soon as it can end.
fn measure_base_128(bytes: [u8], at: Size, widest: Width) -> Span {
  for width in 1..widest {
    if (bytes.get(at + width - 1) else 0) < 0x80 { return Span { width, is_malformed: false } }
  }

  // No byte may follow this one, and a tenth has room for only the 64th bit.
  last = bytes.get(at + widest - 1) else 0
  Span { width: widest, is_malformed: last > if widest == 10 { 1 } else { 0x7f } }
}

fn read_base_128(field: [u8]) -> u64 {
  var number: u64 = 0
  for byte in reverse field { number = (number <<% 7) | u64(byte & 0x7f) }
  number
}

fn write_base_128(edit field: [u8], number: u64) {
  var rest = number
  for at in 0..field.size {
    field[at] = u8(rest % 128) + (if at < field.size - 1 { 0x80 } else { 0 })
    rest /= 128
  }
}

// The first byte alone says how wide this form is, and whether it's malformed.
fn measure_short_or_long(bytes: [u8], at: Size, widest: Width) -> Span {
  first = bytes.get(at) else 0
  if first < 0x80 { return Span { width: 1, is_malformed: false } }

  // In BER, a count of 0 means that the payload has an end marker in place of a length.
  count = Int(first - 0x80)
  if count == 0 or count >= widest { return Span { width: 1, is_malformed: true } }
  Span { width: 1 + count, is_malformed: false }
}

fn read_short_or_long(field: [u8]) -> u64 {
  require 1 <= field.size <= 9

  if field.size == 1 { u64(field[0]) } else { read_number(field[1..], :big_endian) }
}

fn write_short_or_long(edit field: [u8], number: u64) {
  require 1 <= field.size <= 9, number <= max_length(:short_or_long, field.size, :absent)

  if field.size == 1 {
    field[0] = u8(number)
  } else {
    field[0] = u8(0x80 + field.size - 1)
    write_number(edit field[1..], :big_endian, number)
  }
}
