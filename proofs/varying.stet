// Why a length that varies is read as its definition says, and written as narrow as it can be.
part of framing

// Only a tenth byte can take a number in base 128 over 64 bits.
proof fn base_128_fits(bytes: [u8], at: Int, width: Int) {
  require 1 <= width <= 10

  spec number = base_128_number(bytes, at, width)
  claim number < 1 << (7 * width)
  claim (number > (1 << 64) - 1) == (width == 10 and byte_at(bytes, at + 9) % 128 > 1)
}

proof fn base_128_is_local(bytes: [u8], at: Int, other: [u8], other_at: Int, width: Int) {
  require every i in 0..width { byte_at(bytes, at + i) == byte_at(other, other_at + i) }
  decreases width

  claim base_128_number(bytes, at, width) == base_128_number(other, other_at, width)

  if width > 0 {
    base_128_is_local(bytes, at + 1, other, other_at + 1, width - 1)
  }
}

// More bytes can only widen a length, and don't change one that's all there.
proof fn length_is_kept(length: Varying, bytes: [u8], longer: [u8]) {
  require 0 <= length.at, 1 <= length.widest <= 10, bytes.is_prefix_of(longer)

  claim length.width(bytes) <= length.width(longer)
  claim if length.at + length.width(bytes) <= bytes.size {
    length.width(bytes) == length.width(longer)
      and length.is_malformed(bytes) == length.is_malformed(longer)
  } else {
    not length.is_malformed(bytes)
  }

  if length.form is :base_128 {
    last = length.at + length.width(bytes) - 1
    prove byte_at(bytes, last) == if last < bytes.size { byte_at(longer, last) } else { 0 }
  }
}

// No header announces more than its length's width can say.
proof fn announced_size_fits(format: Format, header: [u8]) {
  require format.length_form is not :fixed, format.announced_size(header) >= 0

  spec width = format.width(header)
  claim header.size == format.header_size + width - 1
  claim format.announced_size(header) <= format.max_payload_at(width)
}

// The most payload that a length of this width can count.
spec fn Format.max_payload_at(self, width: Int) -> Int {
  @varying().largest(width) - @counted(width)
}

proof fn narrowest_is_shortest(format: Format, header: [u8]) {
  require format.length_form is not :fixed, format.announced_size(header) >= 0
  require every narrower in 1..format.width(header) {
    format.announced_size(header) > format.max_payload_at(narrower)
  }

  claim format.is_shortest(header)

  prove every other: Stream {
    if format.announced_size(other.bytes) == format.announced_size(header) {
      header.size <= other.bytes.size
    }
  } by {
    announced_size_fits(format, other.bytes)
  }
}

proof fn digits_add_up(field: [u8], number: u64, at: Int) {
  require 0 <= at < field.size <= 10, number < 1 << (7 * field.size)
  require every i in 0..field.size { field[i] % 128 == (number >> (7 * i)) % 128 }
  decreases field.size - at

  claim base_128_number(field, at, field.size - at) == number >> (7 * at)

  if at + 1 < field.size { digits_add_up(field, number, at + 1) }
}

// Whether these bytes are a whole length that says this number.
spec fn spells(form: LengthForm, field: [u8], number: Int) -> Bool {
  require field.size >= 1

  if form is :base_128 {
    (every at in 0..field.size { (field[at] >= 128) == (at < field.size - 1) })
      and base_128_number(field, 0, field.size) == number
  } else if field.size == 1 {
    field[0] == number and number < 128
  } else {
    field[0] == 127 + field.size and big_endian(field[1..]) == number
  }
}

proof fn field_is_read(length: Varying, header: [u8], width: Int, number: Int) {
  require 0 <= length.at, 1 <= width <= length.widest, length.at + width <= header.size
  require spells(length.form, header[length.at..length.at + width], number), number < 1 << 64

  claim length.width(header) == width and not length.is_malformed(header)
  claim length.number(header) == number

  field = header[length.at..length.at + width]
  if length.form is :base_128 { base_128_is_local(header, length.at, field, 0, width) }
}
