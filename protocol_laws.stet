// The README's layouts mean what their protocols say, for every header. These would fail if
// layout_meaning.stet and the code shared a misreading.
part of proved

import leb128
import ./framing { MoreBit, base_128_number }

pub proof fn postgres_is_described(header: [u8; 5]) {
  spec layout = Layout { length_at: 1, length_size: 4, counts: :from_length }
  claim layout.problem() is none and layout.header_end() == 5
  claim layout.announced_size(header) == big_endian(header[1..]) - 4
}

pub proof fn modbus_is_described(header: [u8; 7]) {
  spec layout = Layout { length_at: 4, length_size: 2, counts: :after_length, header_size: 7 }
  claim layout.problem() is none and layout.header_end() == 7
  claim layout.announced_size(header) == big_endian(header[4..6]) - 1
}

pub proof fn plan9_is_described(header: [u8; 7]) {
  spec layout = Layout {
    length_size: 4,
    byte_order: :little_endian,
    counts: :whole_frame,
    header_size: 7,
  }

  claim layout.problem() is none and layout.header_end() == 7
  claim layout.announced_size(header) == little_endian(header[..4]) - 7
}

pub proof fn onc_rpc_is_described(header: [u8; 4]) {
  spec layout = Layout { length_size: 4, more_bit: MoreBit { byte: 0, bit: 7, means: :last_part } }
  claim layout.problem() is none and layout.header_end() == 4
  claim layout.announced_size(header) == big_endian(header) % (1 << 31)
  claim layout.marks_last_part(header) == (header[0] >= 0x80)
}

// These three are given bytes that start with a header, since its size depends on them. std's
// leb128 says where a varint ends, independently of this package.
pub proof fn mqtt_is_described(bytes: [u8; 5]) {
  spec layout = Layout { length_at: 1, length_form: :base_128, length_size: 4 }
  claim layout.problem() is none and layout.max_payload() == 268_435_455
  claim layout.is_malformed(bytes) == every byte in bytes[1..] { byte >= 128 }
  claim if not layout.is_malformed(bytes) {
    end = layout.extent(bytes)
    end == 1 + leb128.end(bytes[1..], 0)
      and layout.announced_size(bytes[..end]) == leb128.first(bytes[1..])
  }
}

pub proof fn protobuf_is_described(bytes: [u8; 10]) {
  spec layout = Layout { length_form: :base_128, length_size: 10 }
  claim layout.problem() is none and layout.max_payload() == (1 << 64) - 1
  claim layout.is_malformed(bytes) == (leb128.end(bytes, 0) == 0)
  claim if not layout.is_malformed(bytes) {
    end = layout.extent(bytes)
    end == leb128.end(bytes, 0) and layout.announced_size(bytes[..end]) == varint(bytes, end)
  } by {
    varint_splits(bytes, 0, layout.extent(bytes))
  }
}

// Protobuf's formula for the number in a varint's first `size` bytes.
spec fn varint(bytes: [u8], size: Int) -> Int {
  if not (1 <= size <= bytes.size) { return 0 }
  varint(bytes, size - 1) + bytes[size - 1] % 128 * (1 << (7 * (size - 1)))
}

proof fn varint_splits(bytes: [u8], at: Int, size: Int) {
  require 0 <= at <= size <= bytes.size <= 10
  decreases size - at

  claim varint(bytes, size)
    == varint(bytes, at) + (1 << (7 * at)) * base_128_number(bytes[..size], at, size - at)

  if at < size { varint_splits(bytes, at + 1, size) }
}

pub proof fn ldap_is_described(bytes: [u8; 6]) {
  spec layout = Layout { length_at: 1, length_form: :short_or_long, length_size: 5 }
  claim layout.problem() is none and layout.max_payload() == (1 << 32) - 1
  claim layout.is_malformed(bytes) == (bytes[1] == 0x80 or bytes[1] > 0x84)
  claim if bytes[1] < 0x80 {
    layout.extent(bytes) == 2 and layout.announced_size(bytes[..2]) == bytes[1]
  }

  claim if 0x81 <= bytes[1] <= 0x84 {
    end = 2 + bytes[1] % 128
    layout.extent(bytes) == end and layout.announced_size(bytes[..end]) == big_endian(bytes[2..end])
  }
}
