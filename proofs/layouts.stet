// Why a format that reads its length as one number agrees with a layout's, a byte at a time.
part of framing

// How `Format.new` fills in a format.
spec fn Format.is_made_from(self, layout: Layout) -> Bool {
  @header_size == layout.header_end()
    and @length_at == layout.length_at
    and @length_form == layout.length_form
    and @narrowest == layout.stated_width()
    and @widest == layout.length_size
    and @byte_order == layout.byte_order
    and @overhead == layout.counted_header_bytes(0)
    and @counts_itself == (layout.counts is :from_length | :whole_frame)
    and if layout.more_bit is some(more) {
      more.bit < 8 and @flag_means == more.means and match @flag {
        :absent => false
        :in_length(place) => layout.is_in_length(more.byte)
          and place == 8 * (@narrowest - 1 - higher_bytes(layout, more.byte)) + more.bit
        :in_byte(at, bit) => at == more.byte and bit == more.bit
      }
    } else {
      @flag is :absent
    }
}

// How many of the length's bytes are more significant than the one at this position.
spec fn higher_bytes(layout: Layout, at: Int) -> Int {
  if layout.byte_order is :big_endian {
    at - layout.length_at
  } else {
    layout.length_end() - 1 - at
  }
}

proof fn layout_is_followed(format: Format, layout: Layout) {
  require format.is_made_from(layout)

  claim format.follows(layout)

  prove every stream: Stream { format.reads_as(layout, stream.bytes) } by {
    header_is_read_alike(format, layout, stream.bytes)
  }
}

proof fn header_is_read_alike(format: Format, layout: Layout, header: [u8]) {
  require format.is_made_from(layout)

  claim format.reads_as(layout, header)

  if format.length_form is :fixed and header.size == format.header_size {
    leading_bytes_agree(layout, header, layout.length_size)
  }
}

proof fn leading_bytes_agree(layout: Layout, header: [u8], count: Int) {
  require layout.length_form is :fixed
  require 0 <= count <= layout.length_size <= 8, layout.length_end() <= header.size
  require if layout.more_bit is some(more) { more.bit < 8 }
  decreases count

  spec number = leading_number(layout, header, count)
  claim number >= 0
  claim if layout.more_bit is some(more) and 0 <= higher_bytes(layout, more.byte) < count {
    place = 8 * (count - 1 - higher_bytes(layout, more.byte)) + more.bit
    layout.leading_length(header, count) == without_bit(number, place)
      and has_bit(number, place) == has_bit(header[more.byte], more.bit)
  } else {
    layout.leading_length(header, count) == number
  }

  if count > 0 {
    leading_bytes_agree(layout, header, count - 1)
    higher = leading_number(layout, header, count - 1)
    at = if layout.byte_order is :big_endian {
      layout.length_at + count - 1
    } else {
      layout.length_end() - count
    }

    prove number == 256 * higher + header[at]
    if layout.more_bit is some(more) and 0 <= higher_bytes(layout, more.byte) < count {
      if more.byte == at {
        bit_in_low_byte(higher, header[at], more.bit)
      } else {
        bit_above_low_byte(
          higher,
          header[at],
          8 * (count - 2 - higher_bytes(layout, more.byte)) + more.bit,
        )
      }
    }
  }
}

spec fn leading_number(layout: Layout, header: [u8], count: Int) -> Int {
  require layout.length_form is :fixed
  require 0 <= count <= layout.length_size, layout.length_end() <= header.size

  match layout.byte_order {
    :big_endian => big_endian(header[layout.length_at..layout.length_at + count])
    :little_endian => little_endian(header[layout.length_end() - count..layout.length_end()])
  }
}

proof fn bit_in_low_byte(higher: Int, low: u8, bit: BitInByte) {
  require higher >= 0

  claim without_bit(256 * higher + low, bit) == 128 * higher + without_bit(low, bit)
  claim has_bit(256 * higher + low, bit) == has_bit(low, bit)
}

proof fn bit_above_low_byte(higher: Int, low: u8, place: BitInLength) {
  require higher >= 0, place < 56

  claim without_bit(256 * higher + low, place + 8) == 256 * without_bit(higher, place) + low by {
    cases place
  }

  claim has_bit(256 * higher + low, place + 8) == has_bit(higher, place)
}
