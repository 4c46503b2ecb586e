// Lengths of a fixed width, which may hold the bit for continued parts. That width is both the
// format's `narrowest` and its `widest`.
part of framing

type FixedWidth = Int where 1 <= it <= 8

fn Format.read_fixed_header(self, header: [u8]) -> Frame? {
  require @length_form is :fixed, header.size == @header_size

  claim @says(header, result)

  number = read_number(header[@length_at..@length_at + @narrowest], @byte_order)
  (length, is_set) = match @flag {
    :absent => (number, false)
    :in_length(place) => remove_bit(number, place)
    :in_byte(at, bit) => (number, ((header[at] >> bit) & 1) == 1)
  }

  @frame_for(length, u64(@overhead), is_set)
}

// Sets a fixed length and the bit for continued parts in a header, and leaves the rest of it alone.
fn Format.write_fixed_header(self, edit header: [u8], frame: Frame) {
  require @length_form is :fixed, header.size == @header_size
  require frame.payload_size <= @max_frame_payload()

  claim @is_header_for(header, frame, old header)

  is_set = frame.is_last == (@flag_means is :last_part)
  var number = frame.payload_size + u64(@overhead)
  match @flag {
    :absent => {}
    :in_length(place) => number = insert_bit(number, @narrowest, place, is_set)
    :in_byte(at, bit) => header[at] = set_bit(header[at], bit, is_set)
  }

  write_number(edit header[@length_at..@length_at + @narrowest], @byte_order, number)
}

// Takes one bit out of a number, and moves the higher ones down.
fn remove_bit(number: u64, place: BitInLength) -> (u64, Bool) {
  claim result.0 == without_bit(number, place) and result.1 == has_bit(number, place)

  below = (u64(1) << place) - 1
  (((number >> 1) & ~below) | (number & below), ((number >> place) & 1) == 1)
}

// Puts one bit into the number for a field of this size, and moves the higher ones up.
fn insert_bit(number: u64, size: FixedWidth, place: BitInLength, is_set: Bool) -> u64 {
  require place < 8 * size, number <= u64.max_value() >> (65 - 8 * size)

  claim result <= u64.max_value() >> (64 - 8 * size)
  claim without_bit(result, place) == number and has_bit(result, place) == is_set

  below = (u64(1) << place) - 1
  ((number & ~below) << 1) | (u64(is_set) << place) | (number & below)
}
