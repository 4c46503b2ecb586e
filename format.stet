// A checked layout, and what every form of length shares in reading and writing a header. Each
// form's own work is in fixed.stet or varying.stet.
part of framing

type Width = Int where 1 <= it <= 10  // How many bytes a length takes.
type BitInLength = Int where 0 <= it < 64
type BitInByte = Int where 0 <= it < 8

// Where the bit for continued parts is.
type Flag =
  | absent
  | in_length(BitInLength)    // It holds the bit's place in the length field's number.
  | in_byte(Size, BitInByte)  // The byte is outside the length field.

// What a header says about its frame.
data Frame { payload_size: u64, is_last: Bool }

// A layout that has been checked. Its sizes and positions are those of a header whose length is at
// its narrowest, unless their names say otherwise.
pub type Format {
  pub readonly header_size: Size,
  pub readonly widest_header_size: Size,
  length_at: Size,
  narrowest: FixedWidth,  // The length's width is from this to `widest`.
  widest: Width,
  overhead: Size,  // How many of the header's bytes the length counts.
  max_payload: u64,
  flag: Flag,

  // Side by side, these four share one word. Each decoder holds a format.
  flag_means: BitMeaning,
  length_form: LengthForm,
  byte_order: ByteOrder,
  counts_itself: Bool,
}
  where length_at + narrowest <= header_size,
    widest_header_size == header_size + widest - narrowest,
    match length_form {
      :fixed => widest == narrowest
      :base_128 => narrowest == 1
      :short_or_long => narrowest == 1 and widest <= 9
    },
    max_payload > 0,
    i128(max_payload) + counted_bytes(overhead, counts_itself, widest - narrowest)
      == max_length(length_form, widest, flag),
    match flag {
      :absent => true
      :in_length(place) => length_form is :fixed and place < 8 * narrowest
      :in_byte(at, _) => at < length_at or length_at + narrowest <= at < header_size
    }

// The most bytes of payload that one frame can carry.
pub fn Format.max_frame_payload(self) -> u64 {
  spec length_bits = 8 * @narrowest - (if @flag is :in_length(_) { 1 } else { 0 })
  claim if @length_form is :fixed {
    result + @overhead == (1 << length_bits) - 1
  } else {
    result + @counted(@widest) == @varying().largest(@widest)
  }

  @max_payload
}

// How many of the header's bytes a length counts, once it's `growth` bytes over its narrowest.
fn counted_bytes(overhead: Size, counts_itself: Bool, growth: Size) -> u64 {
  u64(overhead + (if counts_itself { growth } else { 0 }))
}

// The largest number that a length of this width can say.
fn max_length(form: LengthForm, width: Width, flag: Flag) -> u64 {
  bits = match form {
    :fixed => 8 * width - (if flag is :in_length(_) { 1 } else { 0 })
    :base_128 => 7 * width
    :short_or_long => if width == 1 { 7 } else { 8 * (width - 1) }
  }

  u64.max_value() >> (64 - min(bits, 64))
}

// The size of the shortest header that starts with these bytes. If they have a malformed length,
// the header ends at the byte that shows it.
inline fn Format.measure_header(self, bytes: [u8]) -> Size {
  claim result == @extent(bytes)

  if @length_form is :fixed { @header_size } else { @measure_varying_header(bytes) }
}

// How far to read an unfinished header before looking at it again. That's its end, but first the
// end of a length that varies, whose last byte may turn out to be malformed or to ask for more.
inline fn Format.next_stop(self, bytes: [u8]) -> Size {
  proved require bytes.size < @extent(bytes)

  claim result == @stop(bytes) and bytes.size < result <= @extent(bytes)

  if @length_form is :fixed { @header_size } else { @next_varying_stop(bytes) }
}

// Returns none if the header's length is malformed, or less than the header bytes that it has to
// count.
inline fn Format.read_header(self, header: [u8]) -> Frame? {
  require @measure_header(header) <= header.size <= @widest_header_size
  proved require header.size == @extent(header)

  claim @says(header, result)

  if @length_form is :fixed { @read_fixed_header(header) } else { @read_varying_header(header) }
}

// What a header says, given its length's number and whether its bit for continued parts is set.
fn Format.frame_for(self, length: u64, overhead: u64, is_set: Bool) -> Frame? {
  if length < overhead { return none }
  Frame {
    payload_size: length - overhead,
    is_last: @flag is :absent or is_set == (@flag_means is :last_part),
  }
}

fn set_bit(byte: u8, bit: BitInByte, is_set: Bool) -> u8 {
  claim has_bit(result, bit) == is_set
  claim (result & all_but(bit)) == (byte & all_but(bit))

  (byte & ~(u8(1) << bit)) | (u8(is_set) << bit)
}

fn read_number(field: [u8], order: ByteOrder) -> u64 {
  require 1 <= field.size <= 8

  claim result == number_in(field, order)

  // One load is quicker than the loop at these widths.
  if field.size == 4 {
    return if order is :big_endian { field.load_be32(0) } else { field.load_le32(0) }
  }

  if field.size == 8 {
    return if order is :big_endian { field.load_be64(0) } else { field.load_le64(0) }
  }

  var number: u64 = 0
  match order {
    :big_endian => for byte in field { number = (number <<% 8) | u64(byte) }
    :little_endian => for byte in reverse field { number = (number <<% 8) | u64(byte) }
  }

  number
}

fn write_number(edit field: [u8], order: ByteOrder, number: u64) {
  require 1 <= field.size <= 8, number <= u64.max_value() >> (64 - 8 * field.size)

  claim number_in(field, order) == number

  match order {
    :big_endian => field.copy_from(number.be_bytes()[8 - field.size..])
    :little_endian => field.copy_from(number.le_bytes()[..field.size])
  }
}
