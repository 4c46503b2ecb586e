// What a `Layout` means, in terms of the fields that a user writes. None of this is compiled.
// The `% 8` and `byte_at` only give a value to impossible layouts and to headers that are too
// short.
part of framing

// Whether a format is the one that a layout describes. meaning.stet asks nothing else of a format,
// so each law about that format is one about the layout.
pub spec fn Format.follows(self, layout: Layout) -> Bool {
  @header_size == layout.header_end()
    and @max_frame_payload() == layout.max_payload()
    and (@flag is :absent) == (layout.more_bit is none)
    and (every at in 0..@header_size { @other_bits(at) == layout.other_bits(at) })
    and every header: Stream {
      header.bytes.size != @header_size or @reads_as(layout, header.bytes)
    }
}

spec fn Format.reads_as(self, layout: Layout, header: [u8]) -> Bool {
  require header.size == @header_size

  @announced_size(header) == layout.announced_size(header)
    and @marks_last_part(header) == layout.marks_last_part(header)
}

// The first reason that a layout is impossible, or none if it's possible.
pub spec fn Layout.problem(self) -> LayoutError? {
  if not (1 <= @length_size <= 8) { return :bad_length_size }
  if not (@length_end() <= @header_end() <= Size.largest()) { return :length_outside_header }
  if @more_bit is some(more) and (more.byte >= @header_end() or more.bit > 7) {
    return :bit_outside_header
  }

  if @max_payload() < 1 { :no_room_for_payload } else { none }
}

// The size of a header's payload. It's negative if the length is too small to count the header.
pub spec fn Layout.announced_size(self, header: [u8]) -> Int {
  @leading_length(header, @length_size) - @counted_header_bytes()
}

pub spec fn Layout.marks_last_part(self, header: [u8]) -> Bool {
  more = @more_bit else return true
  is_set = has_bit(byte_at(header, more.byte), more.bit % 8)
  match more.means {
    :more_follow => not is_set
    :last_part => is_set
  }
}

// The payload that's announced when every bit of the length is 1.
pub spec fn Layout.max_payload(self) -> Int {
  has_bit_in_length = @more_bit is some(more) and @is_in_length(more.byte)
  length_bits = 8 * @length_size - (if has_bit_in_length { 1 } else { 0 })
  (1 << length_bits) - 1 - @counted_header_bytes()
}

// The number in the length's `count` most significant bytes. One that has the bit for continued
// parts only gives its other seven.
spec fn Layout.leading_length(self, header: [u8], count: Int) -> Int {
  decreases count

  if count <= 0 { return 0 }
  at = match @byte_order {
    :big_endian => @length_at + count - 1
    :little_endian => @length_end() - count
  }

  higher = @leading_length(header, count - 1)
  if @more_bit is some(more) and more.byte == at {
    128 * higher + without_bit(byte_at(header, at), more.bit % 8)
  } else {
    256 * higher + byte_at(header, at)
  }
}

spec fn Layout.counted_header_bytes(self) -> Int {
  counted_from = match @counts {
    :payload => @header_end()
    :after_length => @length_end()
    :from_length => @length_at
    :whole_frame => 0
  }

  @header_end() - counted_from
}

// A mask of the bits in this byte of a header that are the user's own.
spec fn Layout.other_bits(self, at: Int) -> u8 {
  if @is_in_length(at) { return 0 }
  if @more_bit is some(more) and more.byte == at { all_but(more.bit % 8) } else { 0xff }
}

spec fn Layout.is_in_length(self, at: Int) -> Bool { @length_at <= at < @length_end() }
spec fn Layout.length_end(self) -> Int { @length_at + @length_size }

pub spec fn Layout.header_end(self) -> Int {
  if @header_size is some(size) { size } else { @length_end() }
}

spec fn byte_at(bytes: [u8], at: Int) -> u8 { bytes.get(at) else 0 }
