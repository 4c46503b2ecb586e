import framing { Format, Layout, MoreBit }

test "a length is 1 to 8 bytes wide" {
  expect Format(Layout { length_size: each(0, 9) }) fails :bad_length_size
  expect Format(Layout { length_size: 1 }).max_frame_payload() == 255
  expect Format(Layout { length_size: 8 }).max_frame_payload() == u64.max_value()
}

test "the header ends with the length, unless its size is given" {
  expect Format(Layout { length_at: 2, length_size: 3 }).header_size == 5
  expect Format(Layout { length_at: 2, length_size: 3, header_size: 9 }).header_size == 9
  expect Format(Layout {
    length_at: 2,
    length_size: 3,
    header_size: 4,
  }) fails :length_outside_header
}

test "a length that counts the header has to leave room for a payload" {
  layout = Layout { length_size: 1, counts: :whole_frame, header_size: 254 }
  expect Format(layout).max_frame_payload() == 1
  expect Format(Layout { ..layout, header_size: 255 }) fails :no_room_for_payload
}

test "the bit for continued parts has to be in the header" {
  more_bit = each(MoreBit { byte: 2, bit: 0 }, MoreBit { byte: 0, bit: 8 })
  expect Format(Layout { length_size: 2, more_bit }) fails :bit_outside_header
}

test "a bit in the length field leaves one less for the length" {
  layout = Layout { length_at: 1, length_size: 1, header_size: 3 }
  rooms = [0, 1, 2].map(
    byte => Format(Layout { ..layout, more_bit: MoreBit { byte, bit: 7 } }).max_frame_payload()
  )
  expect rooms == [255, 127, 255]
}

test "a length at the furthest position is refused without overflow" {
  expect Format(Layout { length_at: 1 << 56, length_size: 8 }) fails :length_outside_header
}
