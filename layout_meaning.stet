// What a `Layout` means, in terms of the fields that a user writes. None of this is compiled.
// The `% 8` and `byte_at` only give a value to impossible layouts and to headers that are too
// short.
part of framing

// Whether a format is the one that a layout describes. The other definitions ask nothing else of a
// format, so each law about that format is one about the layout.
pub spec fn Format.follows(self, layout: Layout) -> Bool {
  @header_size == layout.header_end()
    and @widest_header_size == layout.widest_header_end()
    and @max_frame_payload() == layout.max_payload()
    and (@flag is :absent) == (layout.more_bit is none)
    and (every at in 0..@header_size { @other_bits(at) == layout.other_bits(at) })
    and every stream: Stream { @reads_as(layout, stream.bytes) }
}

spec fn Format.reads_as(self, layout: Layout, bytes: [u8]) -> Bool {
  @extent(bytes) == layout.extent(bytes)
    and @is_malformed(bytes) == layout.is_malformed(bytes)
    and (every at in 0..@header_size { @stated_byte(bytes, at) == layout.stated_byte(bytes, at) })
    and if @is_header(bytes) {
      @announced_size(bytes) == layout.announced_size(bytes)
        and @marks_last_part(bytes) == layout.marks_last_part(bytes)
    }
}

// The first reason that a layout is impossible, or none if it's possible.
pub spec fn Layout.problem(self) -> LayoutError? {
  if @length_form is :fixed and not (1 <= @length_size <= 8) { return :bad_length_size }
  if @length_form is :base_128 and not (1 <= @length_size <= 10) { return :bad_widest }
  if @length_form is :short_or_long and not (1 <= @length_size <= 9) { return :bad_widest }
  if @length_end() > @header_end() or @widest_header_end() > Size.largest() {
    return :length_outside_header
  }

  if @more_bit is some(more) and (more.byte >= @header_end() or more.bit > 7) {
    return :bit_outside_header
  }

  if @length_form is not :fixed and @more_bit is some(more) and @is_in_length(more.byte) {
    return :bit_in_length
  }

  if @max_payload() < 1 { :no_room_for_payload } else { none }
}

// The size of the header that these bytes start with. If they stop sooner, it's the least that it
// could be. If its length is malformed, it ends with the byte that shows that.
pub spec fn Layout.extent(self, bytes: [u8]) -> Int {
  (if @is_malformed(bytes) { @length_end() } else { @header_end() }) + @growth(bytes)
}

pub spec fn Layout.is_malformed(self, bytes: [u8]) -> Bool {
  @length_form is not :fixed and @varying().is_malformed(bytes)
}

// The size of a header's payload. It's negative if the length is malformed, or too small to count
// the header.
pub spec fn Layout.announced_size(self, header: [u8]) -> Int {
  if @length_form is :fixed {
    return @leading_length(header, @length_size) - @counted_header_bytes(0)
  }

  if @is_malformed(header) or header.size < @length_end() + @growth(header) { return -1 }
  @varying().number(header) - @counted_header_bytes(@growth(header))
}

pub spec fn Layout.marks_last_part(self, header: [u8]) -> Bool {
  more = @more_bit else return true
  is_set = has_bit(@stated_byte(header, more.byte), more.bit % 8)
  match more.means {
    :more_follow => not is_set
    :last_part => is_set
  }
}

// The payload that's announced by the largest number that the length can say.
pub spec fn Layout.max_payload(self) -> Int {
  if @length_form is not :fixed {
    return @varying().largest(@length_size) - @counted_header_bytes(@length_size - 1)
  }

  has_bit_in_length = @more_bit is some(more) and @is_in_length(more.byte)
  length_bits = 8 * @length_size - (if has_bit_in_length { 1 } else { 0 })
  (1 << length_bits) - 1 - @counted_header_bytes(0)
}

// The number in a fixed length's `count` most significant bytes. One that has the bit for continued
// parts only gives its other seven.
spec fn Layout.leading_length(self, header: [u8], count: Int) -> Int {
  decreases count

  if count <= 0 { return 0 }
  at = match @byte_order {
    :big_endian => @length_at + count - 1
    :little_endian => @length_end() - count
  }

  higher = @leading_length(header, count - 1)
  if @more_bit is some(more) and more.byte == at {
    128 * higher + without_bit(byte_at(header, at), more.bit % 8)
  } else {
    256 * higher + byte_at(header, at)
  }
}

// What the length counts of a header, once it has grown by this many bytes.
spec fn Layout.counted_header_bytes(self, growth: Int) -> Int {
  counted_from = match @counts {
    :payload => @header_end() + growth
    :after_length => @length_end() + growth
    :from_length => @length_at
    :whole_frame => 0
  }

  @header_end() + growth - counted_from
}

// How many bytes wider this header's length is than the layout states.
spec fn Layout.growth(self, bytes: [u8]) -> Int {
  if @length_form is :fixed { 0 } else { @varying().width(bytes) - 1 }
}

// A header's byte, by the position that the layout states for it.
spec fn Layout.stated_byte(self, bytes: [u8], at: Int) -> u8 {
  byte_at(bytes, if at < @length_at { at } else { at + @growth(bytes) })
}

spec fn Layout.varying(self) -> Varying {
  Varying { form: @length_form, at: @length_at, widest: @length_size }
}

// A mask of the bits in this byte of a header that are the user's own.
spec fn Layout.other_bits(self, at: Int) -> u8 {
  if @is_in_length(at) { return 0 }
  if @more_bit is some(more) and more.byte == at { all_but(more.bit % 8) } else { 0xff }
}

spec fn Layout.is_in_length(self, at: Int) -> Bool { @length_at <= at < @length_end() }
spec fn Layout.length_end(self) -> Int { @length_at + @stated_width() }

spec fn Layout.stated_width(self) -> Int {
  if @length_form is :fixed { @length_size } else { 1 }
}

spec fn Layout.widest_header_end(self) -> Int { @header_end() + @length_size - @stated_width() }

pub spec fn Layout.header_end(self) -> Int {
  if @header_size is some(size) { size } else { @length_end() }
}

spec fn byte_at(bytes: [u8], at: Int) -> u8 { bytes.get(at) else 0 }
