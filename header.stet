// Describing a header, and reading and writing one.
part of framing

pub type ByteOrder = big_endian | little_endian

// How a length is written. The byte order only matters to a fixed one.
pub type LengthForm =
  | fixed
  // Each byte gives seven bits, the least significant first, and its top bit says that another
  // follows, as in MQTT and protobuf. Its widest is 1 to 10 bytes.
  | base_128
  // A first byte below 128 is the length. Otherwise its low seven bits count the bytes that follow,
  // which hold it big-endian, as in ASN.1 BER and LDAP. Its widest is 1 to 9 bytes, with the first.
  | short_or_long

// Which bytes of a frame its length counts. Each of these includes the payload.
pub type Counts =
  | payload
  | after_length  // Also the header's bytes that follow the length field, as in Modbus TCP.
  | from_length   // Also the length field itself and all that follows it, as in PostgreSQL.
  | whole_frame   // Also the whole header.

// What it means when the bit for continued parts is 1.
pub type BitMeaning = more_follow | last_part

// The bit of a header that says whether more parts of the message follow.
//
// It may be inside a fixed length field, and is then no part of the length. If it's the field's top
// bit, the length is the bits below it. Anywhere else, the bits above it move down one place.
pub data MoreBit {
  byte: Size,  // Its byte's position in the header.
  bit: Size,   // From 0, the least significant, to 7.
  means: BitMeaning = :more_follow,
}

// Describes a header. Positions and sizes are in bytes, and the first byte is at 0.
//
// If the length's width varies, state the positions and the header's size as if it took one byte.
// What follows it moves along as it widens.
pub data Layout {
  length_at: Size = 0,
  length_form: LengthForm = :fixed,
  length_size: Size,  // A fixed length's width, from 1 to 8, or the widest that another may be.
  byte_order: ByteOrder = :big_endian,
  counts: Counts = :payload,
  header_size: Size? = none,  // If it's left out, the header ends with the length field.
  more_bit: MoreBit? = none,  // If it's left out, every frame is a whole message.
}

pub type LayoutError =
  | bad_length_size
  | length_outside_header
  | bit_outside_header
  | no_room_for_payload
  | bad_widest     // The `length_size` is out of range for a length whose width varies.
  | bit_in_length  // Only a fixed length can hold the bit for continued parts.

LayoutError is Shown {
  fn text(self) -> Text {
    match self {
      :bad_length_size => "the length field has to be 1 to 8 bytes wide"
      :length_outside_header => "the length field doesn't fit in the header"
      :bit_outside_header => "the bit for continued parts isn't in the header"
      :no_room_for_payload => "the length field is too narrow to count the header and a payload"
      :bad_widest =>
        "a length's widest has to be 1 to 10 bytes in base 128, or 1 to 9 if it's short or long"
      :bit_in_length => "the bit for continued parts can't be in a length whose width varies"
    }
  }
}

type LengthSize = Int where 1 <= it <= 8
type BitInLength = Int where 0 <= it < 64
type BitInByte = Int where 0 <= it < 8

// Where the bit for continued parts is.
type Flag =
  | absent
  | in_length(BitInLength)    // It holds the bit's place in the length field's number.
  | in_byte(Size, BitInByte)  // The byte is outside the length field.

// What a header says about its frame.
data Frame { payload_size: u64, is_last: Bool }

// A layout that has been checked. Its sizes and positions are those of a header whose length is at
// its narrowest, unless their names say otherwise.
pub type Format {
  pub readonly header_size: Size,
  pub readonly widest_header_size: Size,
  length_at: Size,
  length_size: LengthSize,
  widest: Width,
  overhead: Size,  // How many of the header's bytes the length counts.
  max_payload: u64,
  flag: Flag,

  // Side by side, these four share one word. Each decoder holds a format.
  flag_means: BitMeaning,
  length_form: LengthForm,
  byte_order: ByteOrder,
  counts_itself: Bool,
}
  where length_at + length_size <= header_size,
    widest_header_size == header_size + widest - length_size,
    match length_form {
      :fixed => widest == length_size
      :base_128 => length_size == 1
      :short_or_long => length_size == 1 and widest <= 9
    },
    overhead + (if counts_itself { widest - length_size } else { 0 })
      < max_length(length_form, widest, flag),
    max_payload
      == max_length(length_form, widest, flag)
        - u64(overhead + (if counts_itself { widest - length_size } else { 0 })),
    match flag {
      :absent => true
      :in_length(place) => length_form is :fixed and place < 8 * length_size
      :in_byte(at, _) => at < length_at or length_at + length_size <= at < header_size
    }

pub fn Format.new(layout: Layout) -> Format fails LayoutError {
  claim fails == (layout.problem() is not none)
  claim if fails error { layout.problem() == error }
  claim if succeeds { result.follows(layout) }

  length_form = layout.length_form
  widest = find_widest(layout)
  length_size = if length_form is :fixed { widest } else { 1 }
  length_at = layout.length_at
  length_end = length_at + length_size
  header_size = (layout.header_size else Size.of(length_end)) else fail :length_outside_header
  if length_end > header_size { fail :length_outside_header }
  growth = widest - length_size
  widest_header_size = Size.of(header_size + growth) else fail :length_outside_header

  counts_itself = layout.counts is :from_length | :whole_frame
  overhead = match layout.counts {
    :payload => 0
    :after_length => header_size - length_end
    :from_length => header_size - length_at
    :whole_frame => header_size
  }

  flag = find_flag(layout, length_size, header_size)
  widest_overhead = overhead + (if counts_itself { growth } else { 0 })
  most = max_length(length_form, widest, flag)
  if widest_overhead >= most { fail :no_room_for_payload }
  format = Format {
    header_size,
    widest_header_size,
    length_at,
    length_form,
    length_size,
    widest,
    byte_order: layout.byte_order,
    overhead,
    counts_itself,
    max_payload: most - u64(widest_overhead),
    flag,
    flag_means: layout.more_bit?.means else :more_follow,
  }

  proof layout_is_followed(format, layout)
  format
}

fn find_widest(layout: Layout) -> Width fails LayoutError {
  match layout.length_form {
    :fixed => LengthSize.of(layout.length_size) else fail :bad_length_size
    :base_128 => Width.of(layout.length_size) else fail :bad_widest
    :short_or_long => if 1 <= layout.length_size <= 9 {
      layout.length_size
    } else {
      fail :bad_widest
    }
  }
}

fn find_flag(layout: Layout, length_size: LengthSize, header_size: Size) -> Flag fails LayoutError {
  more = layout.more_bit else return :absent
  if more.byte >= header_size or more.bit >= 8 { fail :bit_outside_header }
  offset = more.byte - layout.length_at
  if offset < 0 or offset >= length_size { return :in_byte(more.byte, more.bit) }
  if layout.length_form is not :fixed { fail :bit_in_length }

  lower_bytes = match layout.byte_order {
    :big_endian => length_size - 1 - offset
    :little_endian => offset
  }

  :in_length(8 * lower_bytes + more.bit)
}

// The most bytes of payload that one frame can carry.
pub fn Format.max_frame_payload(self) -> u64 {
  spec length_bits = 8 * @length_size - (if @flag is :in_length(_) { 1 } else { 0 })
  claim if @length_form is :fixed {
    result + @overhead == (1 << length_bits) - 1
  } else {
    result + @counted(@widest) == @varying().largest(@widest)
  }

  @max_payload
}

// The largest number that a length of this width can say.
fn max_length(form: LengthForm, width: Width, flag: Flag) -> u64 {
  bits = match form {
    :fixed => 8 * width - (if flag is :in_length(_) { 1 } else { 0 })
    :base_128 => 7 * width
    :short_or_long => if width == 1 { 7 } else { 8 * (width - 1) }
  }

  u64.max_value() >> (64 - min(bits, 64))
}

// The size of the shortest header that starts with these bytes. If they have a malformed length,
// the header ends at the byte that shows it.
inline fn Format.measure_header(self, bytes: [u8]) -> Size {
  claim result == @extent(bytes)

  if @length_form is :fixed { @header_size } else { @measure_varying_header(bytes) }
}

// How far to read an unfinished header before looking at it again. That's its end, but first the
// end of a length that varies, whose last byte may turn out to be malformed or to ask for more.
inline fn Format.next_stop(self, bytes: [u8]) -> Size {
  proved require bytes.size < @extent(bytes)

  claim result == @stop(bytes) and bytes.size < result <= @extent(bytes)

  if @length_form is :fixed { @header_size } else { @next_varying_stop(bytes) }
}

// Returns none if the header's length is malformed, or less than the header bytes that it has to
// count.
inline fn Format.read_header(self, header: [u8]) -> Frame? {
  require @measure_header(header) <= header.size <= @widest_header_size
  proved require header.size == @extent(header)

  claim @says(header, result)

  if @length_form is :fixed { @read_fixed_header(header) } else { @read_varying_header(header) }
}

fn Format.read_fixed_header(self, header: [u8]) -> Frame? {
  require @length_form is :fixed, header.size == @header_size

  claim @says(header, result)

  number = read_number(header[@length_at..@length_at + @length_size], @byte_order)
  (length, is_set) = match @flag {
    :absent => (number, false)
    :in_length(place) => remove_bit(number, place)
    :in_byte(at, bit) => (number, ((header[at] >> bit) & 1) == 1)
  }

  @frame_for(length, u64(@overhead), is_set)
}

// What a header says, given its length's number and whether its bit for continued parts is set.
fn Format.frame_for(self, length: u64, overhead: u64, is_set: Bool) -> Frame? {
  if length < overhead { return none }
  Frame {
    payload_size: length - overhead,
    is_last: @flag is :absent or is_set == (@flag_means is :last_part),
  }
}

// Sets a fixed length and the bit for continued parts in a header, and leaves the rest of it alone.
fn Format.write_fixed_header(self, edit header: [u8], frame: Frame) {
  require @length_form is :fixed, header.size == @header_size
  require frame.payload_size <= @max_frame_payload()

  claim @is_header_for(header, frame, old header)

  is_set = frame.is_last == (@flag_means is :last_part)
  var number = frame.payload_size + u64(@overhead)
  match @flag {
    :absent => {}
    :in_length(place) => number = insert_bit(number, @length_size, place, is_set)
    :in_byte(at, bit) => header[at] = set_bit(header[at], bit, is_set)
  }

  write_number(edit header[@length_at..@length_at + @length_size], @byte_order, number)
}

fn set_bit(byte: u8, bit: BitInByte, is_set: Bool) -> u8 {
  claim has_bit(result, bit) == is_set
  claim (result & all_but(bit)) == (byte & all_but(bit))

  (byte & ~(u8(1) << bit)) | (u8(is_set) << bit)
}

// Takes one bit out of a number, and moves the higher ones down.
fn remove_bit(number: u64, place: BitInLength) -> (u64, Bool) {
  claim result.0 == without_bit(number, place) and result.1 == has_bit(number, place)

  below = (u64(1) << place) - 1
  (((number >> 1) & ~below) | (number & below), ((number >> place) & 1) == 1)
}

// Puts one bit into the number for a field of this size, and moves the higher ones up.
fn insert_bit(number: u64, size: LengthSize, place: BitInLength, is_set: Bool) -> u64 {
  require place < 8 * size, number <= u64.max_value() >> (65 - 8 * size)

  claim result <= u64.max_value() >> (64 - 8 * size)
  claim without_bit(result, place) == number and has_bit(result, place) == is_set

  below = (u64(1) << place) - 1
  ((number & ~below) << 1) | (u64(is_set) << place) | (number & below)
}

fn read_number(field: [u8], order: ByteOrder) -> u64 {
  require 1 <= field.size <= 8

  claim result == number_in(field, order)

  // One load is quicker than the loop at these widths.
  if field.size == 4 {
    return if order is :big_endian { field.load_be32(0) } else { field.load_le32(0) }
  }

  if field.size == 8 {
    return if order is :big_endian { field.load_be64(0) } else { field.load_le64(0) }
  }

  var number: u64 = 0
  match order {
    :big_endian => for byte in field { number = (number <<% 8) | u64(byte) }
    :little_endian => for byte in reverse field { number = (number <<% 8) | u64(byte) }
  }

  number
}

fn write_number(edit field: [u8], order: ByteOrder, number: u64) {
  require 1 <= field.size <= 8, number <= u64.max_value() >> (64 - 8 * field.size)

  claim number_in(field, order) == number

  match order {
    :big_endian => field.copy_from(number.be_bytes()[8 - field.size..])
    :little_endian => field.copy_from(number.le_bytes()[..field.size])
  }
}
