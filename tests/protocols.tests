// Formats that several test files use, most of them from real protocols.
import framing { Format, Layout, MoreBit }

pub fn one_byte() -> Format { Format(Layout { length_size: 1 }) }

pub fn postgres() -> Format {
  Format(Layout { length_at: 1, length_size: 4, counts: :from_length })
}

pub fn modbus() -> Format {
  Format(Layout { length_at: 4, length_size: 2, counts: :after_length, header_size: 7 })
}

pub fn plan9() -> Format {
  Format(Layout {
    length_size: 4,
    byte_order: :little_endian,
    counts: :whole_frame,
    header_size: 7,
  })
}

// One byte, whose top bit says that more parts follow.
pub fn seven_bits() -> Format {
  Format(Layout { length_size: 1, more_bit: MoreBit { byte: 0, bit: 7 } })
}

pub fn onc_rpc() -> Format {
  Format(Layout { length_size: 4, more_bit: MoreBit { byte: 0, bit: 7, means: :last_part } })
}

// SQL Server's packets.
pub fn tds() -> Format {
  Format(Layout {
    length_at: 2,
    length_size: 2,
    counts: :whole_frame,
    header_size: 8,
    more_bit: MoreBit { byte: 1, bit: 0, means: :last_part },
  })
}

// Messages that are each written after their length, as by `writeDelimitedTo`.
pub fn protobuf() -> Format { Format(Layout { length_form: :base_128, length_size: 10 }) }

pub fn mqtt() -> Format {
  Format(Layout { length_at: 1, length_form: :base_128, length_size: 4 })
}

pub fn ldap() -> Format {
  Format(Layout { length_at: 1, length_form: :short_or_long, length_size: 5 })
}

// One or two bytes in base 128, which count themselves.
pub fn self_counting() -> Format {
  Format(Layout { length_form: :base_128, length_size: 2, counts: :whole_frame })
}

// One or two bytes in base 128, and then a byte whose lowest bit says that more parts follow.
pub fn trailing_flags() -> Format {
  Format(Layout {
    length_form: :base_128,
    length_size: 2,
    header_size: 2,
    more_bit: MoreBit { byte: 1, bit: 0 },
  })
}
