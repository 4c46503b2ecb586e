// The `Layout` by which a user describes a header, and the checks that make a `Format` of it.
part of framing

pub type ByteOrder = big_endian | little_endian

// How a length is written. The byte order only matters to a fixed one.
pub type LengthForm =
  | fixed
  // Each byte gives seven bits, the least significant first, and its top bit says that another
  // follows, as in MQTT and protobuf. Its widest is 1 to 10 bytes.
  | base_128
  // A first byte below 128 is the length. Otherwise its low seven bits count the bytes that follow,
  // which hold it big-endian, as in ASN.1 BER and LDAP. Its widest is 1 to 9 bytes, with the first.
  | short_or_long

// Which bytes of a frame its length counts. Each of these includes the payload.
pub type Counts =
  | payload
  | after_length  // Also the header's bytes that follow the length field, as in Modbus TCP.
  | from_length   // Also the length field itself and all that follows it, as in PostgreSQL.
  | whole_frame   // Also the whole header.

// What it means when the bit for continued parts is 1.
pub type BitMeaning = more_follow | last_part

// The bit of a header that says whether more parts of the message follow.
//
// It may be inside a fixed length field, and is then no part of the length. If it's the field's top
// bit, the length is the bits below it. Anywhere else, the bits above it move down one place.
pub data MoreBit {
  byte: Size,  // Its byte's position in the header.
  bit: Size,   // From 0, the least significant, to 7.
  means: BitMeaning = :more_follow,
}

// Describes a header. Positions and sizes are in bytes, and the first byte is at 0.
//
// If the length's width varies, state the positions and the header's size as if it took one byte.
// What follows it moves along as it widens.
pub data Layout {
  length_at: Size = 0,
  length_form: LengthForm = :fixed,
  length_size: Size,  // A fixed length's width, from 1 to 8, or the widest that another may be.
  byte_order: ByteOrder = :big_endian,
  counts: Counts = :payload,
  header_size: Size? = none,  // If it's left out, the header ends with the length field.
  more_bit: MoreBit? = none,  // If it's left out, every frame is a whole message.
}

pub type LayoutError =
  | bad_length_size
  | length_outside_header
  | bit_outside_header
  | no_room_for_payload
  | bad_widest     // The `length_size` is out of range for a length whose width varies.
  | bit_in_length  // Only a fixed length can hold the bit for continued parts.

LayoutError is Shown {
  fn text(self) -> Text {
    match self {
      :bad_length_size => "the length field has to be 1 to 8 bytes wide"
      :length_outside_header => "the length field doesn't fit in the header"
      :bit_outside_header => "the bit for continued parts isn't in the header"
      :no_room_for_payload => "the length field is too narrow to count the header and a payload"
      :bad_widest =>
        "a length's widest has to be 1 to 10 bytes in base 128, or 1 to 9 if it's short or long"
      :bit_in_length => "the bit for continued parts can't be in a length whose width varies"
    }
  }
}

pub fn Format.new(layout: Layout) -> Format fails LayoutError {
  claim fails == (layout.problem() is not none)
  claim if fails error { layout.problem() == error }
  claim if succeeds { result.follows(layout) }

  length_form = layout.length_form
  widest = find_widest(layout)
  narrowest = if length_form is :fixed { widest } else { 1 }
  length_at = layout.length_at
  length_end = length_at + narrowest
  header_size = (layout.header_size else Size.of(length_end)) else fail :length_outside_header
  if length_end > header_size { fail :length_outside_header }
  growth = widest - narrowest
  widest_header_size = Size.of(header_size + growth) else fail :length_outside_header

  counts_itself = layout.counts is :from_length | :whole_frame
  overhead = match layout.counts {
    :payload => 0
    :after_length => header_size - length_end
    :from_length => header_size - length_at
    :whole_frame => header_size
  }

  flag = find_flag(layout, narrowest, header_size)
  widest_overhead = counted_bytes(overhead, counts_itself, growth)
  most = max_length(length_form, widest, flag)
  if widest_overhead >= most { fail :no_room_for_payload }
  format = Format {
    header_size,
    widest_header_size,
    length_at,
    length_form,
    narrowest,
    widest,
    byte_order: layout.byte_order,
    overhead,
    counts_itself,
    max_payload: most - widest_overhead,
    flag,
    flag_means: layout.more_bit?.means else :more_follow,
  }

  proof layout_is_followed(format, layout)
  format
}

fn find_widest(layout: Layout) -> Width fails LayoutError {
  match layout.length_form {
    :fixed => FixedWidth.of(layout.length_size) else fail :bad_length_size
    :base_128 => Width.of(layout.length_size) else fail :bad_widest
    :short_or_long => if 1 <= layout.length_size <= 9 {
      layout.length_size
    } else {
      fail :bad_widest
    }
  }
}

fn find_flag(layout: Layout, narrowest: FixedWidth, header_size: Size) -> Flag fails LayoutError {
  more = layout.more_bit else return :absent
  if more.byte >= header_size or more.bit >= 8 { fail :bit_outside_header }
  offset = more.byte - layout.length_at
  if offset < 0 or offset >= narrowest { return :in_byte(more.byte, more.bit) }
  if layout.length_form is not :fixed { fail :bit_in_length }

  lower_bytes = match layout.byte_order {
    :big_endian => narrowest - 1 - offset
    :little_endian => offset
  }

  :in_length(8 * lower_bytes + more.bit)
}
