// Describing a header, and reading and writing one.
part of framing

pub type ByteOrder = big_endian | little_endian

// Which bytes of a frame its length counts. Each of these includes the payload.
pub type Counts =
  | payload
  | after_length  // Also the header's bytes that follow the length field, as in Modbus TCP.
  | from_length   // Also the length field itself and all that follows it, as in PostgreSQL.
  | whole_frame   // Also the whole header.

// Describes a header. Positions and sizes are in bytes, and the first byte is at 0.
pub data Layout {
  length_at: Size = 0,
  length_size: Size,  // From 1 to 8.
  byte_order: ByteOrder = :big_endian,
  counts: Counts = :payload,
  header_size: Size? = none,  // If it's left out, the header ends with the length field.
}

pub type LayoutError = bad_length_size | length_outside_header | no_room_for_payload

LayoutError is Shown {
  fn text(self) -> Text {
    match self {
      :bad_length_size => "the length field has to be 1 to 8 bytes wide"
      :length_outside_header => "the length field doesn't fit in the header"
      :no_room_for_payload => "the length field is too narrow to count the header and a payload"
    }
  }
}

type LengthSize = Int where 1 <= it <= 8

// A layout that has been checked.
pub type Format {
  pub readonly header_size: Size,
  length_at: Size,
  length_size: LengthSize,
  byte_order: ByteOrder,
  overhead: u64,  // How many of the header's bytes the length counts.
} where length_at + length_size <= header_size, overhead < max_length(length_size)

pub fn Format.new(layout: Layout) -> Format fails LayoutError {
  length_size = LengthSize.of(layout.length_size) else fail :bad_length_size
  length_at = layout.length_at
  length_end = length_at + length_size
  header_size = (layout.header_size else Size.of(length_end)) else fail :length_outside_header
  if length_end > header_size { fail :length_outside_header }

  overhead = u64(match layout.counts {
    :payload => 0
    :after_length => header_size - length_end
    :from_length => header_size - length_at
    :whole_frame => header_size
  })

  if overhead >= max_length(length_size) { fail :no_room_for_payload }
  Format { header_size, length_at, length_size, byte_order: layout.byte_order, overhead }
}

// The most bytes of payload that one frame can carry.
pub fn Format.max_frame_payload(self) -> u64 { max_length(@length_size) - @overhead }

fn max_length(length_size: LengthSize) -> u64 { u64.max_value() >> (64 - 8 * length_size) }

// Returns the size of the payload that a header announces, or none if its length is less than the
// header bytes that it has to count.
fn Format.payload_size(self, header: [u8]) -> u64? {
  require header.size == @header_size

  length = read_number(header[@length_at..@length_at + @length_size], @byte_order)
  if length < @overhead { none } else { length - @overhead }
}

// Sets the length in a header, and leaves its other bytes alone.
fn Format.write_header(self, edit header: [u8], payload_size: u64) {
  require header.size == @header_size, payload_size <= @max_frame_payload()

  write_number(
    edit header[@length_at..@length_at + @length_size],
    @byte_order,
    payload_size + @overhead,
  )
}

fn read_number(field: [u8], order: ByteOrder) -> u64 {
  require 1 <= field.size <= 8

  var number: u64 = 0
  match order {
    :big_endian => for byte in field { number = (number <<% 8) | u64(byte) }
    :little_endian => for byte in reverse field { number = (number <<% 8) | u64(byte) }
  }

  number
}

fn write_number(edit field: [u8], order: ByteOrder, number: u64) {
  require 1 <= field.size <= 8

  match order {
    :big_endian => field.copy_from(number.be_bytes()[8 - field.size..])
    :little_endian => field.copy_from(number.le_bytes()[..field.size])
  }
}
