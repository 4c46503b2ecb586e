// Formats that several test files use, most of them from real protocols.
import framing { Format, Layout }

pub fn one_byte() -> Format { Format(Layout { length_size: 1 }) }

pub fn postgres() -> Format {
  Format(Layout { length_at: 1, length_size: 4, counts: :from_length })
}

pub fn modbus() -> Format {
  Format(Layout { length_at: 4, length_size: 2, counts: :after_length, header_size: 7 })
}

pub fn plan9() -> Format {
  Format(Layout {
    length_size: 4,
    byte_order: :little_endian,
    counts: :whole_frame,
    header_size: 7,
  })
}
