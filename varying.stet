// Lengths whose width varies from frame to frame. They're kept apart from fixed.stet, so that a
// fixed length doesn't pay for them.
part of framing

// How many bytes a length takes. A malformed one ends at the first byte that shows it.
data Span { width: Width, is_malformed: Bool }

// Measures the length of the header that starts with these bytes, filled out with zeros.
fn Format.measure_length(self, bytes: [u8]) -> Span {
  proved require @length_form is not :fixed

  claim result.width <= @widest
  claim result.width == @width(bytes) and result.is_malformed == @is_malformed(bytes)

  if @length_form is :base_128 {
    measure_base_128(bytes, @length_at, @widest)
  } else {
    measure_short_or_long(bytes, @length_at, @widest)
  }
}

fn Format.measure_varying_header(self, bytes: [u8]) -> Size {
  require @length_form is not :fixed

  claim result == @extent(bytes)

  length = @measure_length(bytes)
  length.width + (if length.is_malformed { @length_at } else { @header_size - 1 })
}

fn Format.next_varying_stop(self, bytes: [u8]) -> Size {
  require @length_form is not :fixed, bytes.size < @measure_varying_header(bytes)
  proved require not @is_malformed(bytes)

  claim result == @stop(bytes)

  width = @measure_length(bytes).width
  if bytes.size < @length_at + width { @length_at + width } else { @header_size + width - 1 }
}

fn Format.read_varying_header(self, header: [u8]) -> Frame? {
  require @length_form is not :fixed, header.size >= @measure_varying_header(header)
  proved require header.size == @extent(header)

  claim @says(header, result)

  Span { width, is_malformed } = @measure_length(header)
  if is_malformed { return none }

  field = header[@length_at..@length_at + width]
  proof base_128_is_local(header, @length_at, field, 0, width)
  length = if @length_form is :base_128 { read_base_128(field) } else { read_short_or_long(field) }
  is_set = @flag is :in_byte(at, bit) and ((header[@moved(at, width)] >> bit) & 1) == 1
  @frame_for(length, @overhead_at(width), is_set)
}

// Appends the given header bytes, filled out with zeros, with this frame's length and bit in place
// of their own.
fn Format.append_varying_header(self, edit wire: List<u8>, given: [u8], frame: Frame) {
  require @length_form is not :fixed, given.size <= @measure_varying_header(given)
  require frame.payload_size <= @max_frame_payload()
  proved require @starts_header(given)

  claim (old wire).is_prefix_of(wire) and @is_header_for(wire[old wire.size..], frame, given)

  width = @narrowest_width(frame.payload_size)
  given_length_end = @length_at + @measure_length(given).width

  start = wire.size
  wire.extend(given.first_items(@length_at))
  wire.grow_to(start + @length_at + width, 0)
  wire.extend(given[min(given_length_end, given.size)..])
  wire.grow_to(start + @header_size + width - 1, 0)
  @write_varying_header(edit wire[start..], width, frame)
  proof narrowest_is_shortest(self, wire[start..])
}

// Sets the length and the bit for continued parts in a header that has a length of this width.
fn Format.write_varying_header(self, edit header: [u8], width: Width, frame: Frame) {
  require @length_form is not :fixed, width <= @widest, header.size == @header_size + width - 1
  require frame.payload_size + @overhead_at(width) <= max_length(@length_form, width, @flag)

  claim @width(header) == width and @announced_size(header) == frame.payload_size
  claim @marks_last_part(header) == (frame.is_last or @flag is :absent)
  claim every at in 0..@header_size {
    (@stated_byte(header, at) & @other_bits(at))
      == ((old header)[@moved(at, width)] & @other_bits(at))
  }

  if @flag is :in_byte(at, bit) {
    edit byte = header[@moved(at, width)]
    byte = set_bit(byte, bit, frame.is_last == (@flag_means is :last_part))
  }

  number = frame.payload_size + @overhead_at(width)
  edit field = header[@length_at..@length_at + width]
  if @length_form is :base_128 {
    write_base_128(edit field, number)
  } else {
    write_short_or_long(edit field, number)
  }

  proof field_is_read(@varying(), header, width, Int(number))
}

// The narrowest width at which the length can count this much payload.
fn Format.narrowest_width(self, payload_size: u64) -> Width {
  require @length_form is not :fixed, payload_size <= @max_frame_payload()

  claim result <= @widest
  claim payload_size <= @max_payload_at(result)
  claim payload_size + @overhead_at(result) <= max_length(@length_form, result, @flag)
  claim every narrower in 1..result { payload_size > @max_payload_at(narrower) }

  for width in 1..@widest {
    // No narrower width could count it.
    invariant every narrower in 1..width { payload_size > @max_payload_at(narrower) }

    most = max_length(@length_form, width, @flag)
    if @overhead_at(width) <= most and payload_size <= most - @overhead_at(width) { return width }
  }

  @widest
}

// How many of the header's bytes a length of this width counts.
fn Format.overhead_at(self, width: Width) -> u64 {
  counted_bytes(@overhead, @counts_itself, width - 1)
}

// Where one of the header's other bytes is, once the length has this width.
fn Format.moved(self, at: Size, width: Width) -> Int {
  if at < @length_at { at } else { at + width - 1 }
}

// Measures the length at this position. Bytes that are missing count as zeros, which end a length
// as soon as it can end.
fn measure_base_128(bytes: [u8], at: Size, widest: Width) -> Span {
  spec length = Varying { form: :base_128, at, widest }
  claim result.width <= widest
  claim result.is_malformed or result.width < 10 or (bytes.get(at + 9) else 0) <= 1
  claim result.width == length.width(bytes) and result.is_malformed == length.is_malformed(bytes)

  proof base_128_fits(bytes, at, base_128_width(bytes, at, widest))
  for width in 1..widest {
    if (bytes.get(at + width - 1) else 0) < 0x80 { return Span { width, is_malformed: false } }
  }

  // No byte may follow this one, and a tenth has room for only the 64th bit.
  last = bytes.get(at + widest - 1) else 0
  Span { width: widest, is_malformed: last > if widest == 10 { 1 } else { 0x7f } }
}

fn read_base_128(field: [u8]) -> u64 {
  require field.size <= 9 or (field.size == 10 and field[9] <= 1)

  claim result == base_128_number(field, 0, field.size)

  var number: u64 = 0
  for at, byte in reverse field {
    // The number so far is that of the more significant bytes.
    invariant number == base_128_number(field, at, field.size - at)

    number = 128 * number + u64(byte % 128)
  }

  number
}

fn write_base_128(edit field: [u8], number: u64) {
  require 1 <= field.size <= 10
  proved require number < 1 << (7 * field.size)

  claim spells(:base_128, field, Int(number))

  for at in 0..field.size {
    field[at] = u8((number >> (7 * at)) % 128) + (if at < field.size - 1 { 0x80 } else { 0 })
  }

  proof digits_add_up(field, number, 0)
}

// The first byte alone says how wide this form is, and whether it's malformed.
fn measure_short_or_long(bytes: [u8], at: Size, widest: Width) -> Span {
  spec length = Varying { form: :short_or_long, at, widest }
  claim result.width == length.width(bytes) and result.is_malformed == length.is_malformed(bytes)

  first = bytes.get(at) else 0
  if first < 0x80 { return Span { width: 1, is_malformed: false } }

  // In BER, a count of 0 means that the payload has an end marker in place of a length.
  count = Int(first - 0x80)
  if count == 0 or count >= widest { return Span { width: 1, is_malformed: true } }
  Span { width: 1 + count, is_malformed: false }
}

fn read_short_or_long(field: [u8]) -> u64 {
  require 1 <= field.size <= 9

  if field.size == 1 { u64(field[0]) } else { read_number(field[1..], :big_endian) }
}

fn write_short_or_long(edit field: [u8], number: u64) {
  require 1 <= field.size <= 9, number <= max_length(:short_or_long, field.size, :absent)

  claim spells(:short_or_long, field, Int(number))

  if field.size == 1 {
    field[0] = u8(number)
  } else {
    field[0] = u8(0x80 + field.size - 1)
    write_number(edit field[1..], :big_endian, number)
  }
}
