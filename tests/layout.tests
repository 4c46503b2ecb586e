import framing { Format, Layout, LayoutError, MoreBit }

test "a length is 1 to 8 bytes wide" {
  expect Format(Layout { length_size: each(0, 9) }) fails :bad_length_size
  expect Format(Layout { length_size: 1 }).max_frame_payload() == 255
  expect Format(Layout { length_size: 8 }).max_frame_payload() == u64.max_value()
}

test "the header ends with the length, unless its size is given" {
  expect Format(Layout { length_at: 2, length_size: 3 }).header_size == 5
  expect Format(Layout { length_at: 2, length_size: 3, header_size: 9 }).header_size == 9
  expect Format(Layout {
    length_at: 2,
    length_size: 3,
    header_size: 4,
  }) fails :length_outside_header
}

test "a length that counts the header has to leave room for a payload" {
  layout = Layout { length_size: 1, counts: :whole_frame, header_size: 254 }
  expect Format(layout).max_frame_payload() == 1
  expect Format(Layout { ..layout, header_size: 255 }) fails :no_room_for_payload
}

test "the bit for continued parts has to be in the header" {
  more_bit = each(MoreBit { byte: 2, bit: 0 }, MoreBit { byte: 0, bit: 8 })
  expect Format(Layout { length_size: 2, more_bit }) fails :bit_outside_header
}

test "a bit in the length field leaves one less for the length" {
  layout = Layout { length_at: 1, length_size: 1, header_size: 3 }
  rooms = [0, 1, 2].map(
    byte => Format(Layout { ..layout, more_bit: MoreBit { byte, bit: 7 } }).max_frame_payload()
  )
  expect rooms == [255, 127, 255]
}

test "a length at the furthest position is refused without overflow" {
  expect Format(Layout { length_at: 1 << 56, length_size: 8 }) fails :length_outside_header
}

test "a length in base 128 has a widest of 1 to 10 bytes" {
  layout = Layout { length_form: :base_128, length_size: 1 }
  expect Format(Layout { ..layout, length_size: each(0, 11) }) fails :bad_widest
  rooms =
    [1, 4, 9, 10].map(length_size => Format(Layout { ..layout, length_size }).max_frame_payload())
  expect rooms == [127, 268_435_455, (1 << 63) - 1, u64.max_value()]
}

test "a length that's short or long has a widest of 1 to 9 bytes" {
  layout = Layout { length_form: :short_or_long, length_size: 1 }
  expect Format(Layout { ..layout, length_size: each(0, 10) }) fails :bad_widest
  rooms =
    [1, 2, 5, 9].map(length_size => Format(Layout { ..layout, length_size }).max_frame_payload())
  expect rooms == [127, 255, (1 << 32) - 1, u64.max_value()]
}

test "a header is described as if a length that varies took one byte" {
  layout = Layout { length_at: 2, length_form: each(:base_128, :short_or_long), length_size: 4 }
  expect Format(layout).header_size == 3 and Format(layout).widest_header_size == 6
  expect Format(Layout { ..layout, header_size: 2 }) fails :length_outside_header
  expect Format(Layout {
    ..layout,
    more_bit: MoreBit { byte: 3, bit: 0 },
  }) fails :bit_outside_header

  expect Format(Layout { ..layout, more_bit: MoreBit { byte: 2, bit: 0 } }) fails :bit_in_length
}

test "a length that varies has to leave room for a payload at its widest" {
  layout = Layout { length_form: :base_128, length_size: 1, counts: :whole_frame, header_size: 127 }
  expect Format(layout) fails :no_room_for_payload
  expect Format(Layout { ..layout, length_size: 2 }).max_frame_payload() == 16_383 - 128
  expect Format(Layout { ..layout, length_size: 2, header_size: 16_381 }).max_frame_payload() == 1
  expect Format(Layout { ..layout, length_size: 2, header_size: 16_382 }) fails :no_room_for_payload
}

test "a header that would be over 2^56 bytes at its widest is refused" {
  layout = Layout { length_form: :base_128, length_size: 1, header_size: 1 << 56 }
  expect Format(layout) succeeds
  expect Format(Layout { ..layout, length_size: 2 }) fails :length_outside_header
}

test "a layout with several problems gets the first" {
  far_bit = MoreBit { byte: 20, bit: 0 }
  expect Format(Layout { length_size: 9, more_bit: far_bit }) fails :bad_length_size

  too_small = Layout { length_size: 2, header_size: 1, more_bit: far_bit }
  expect Format(too_small) fails :length_outside_header

  full = Layout { length_size: 1, counts: :whole_frame, header_size: 255 }
  expect Format(Layout {
    ..full,
    more_bit: MoreBit { byte: 255, bit: 0 },
  }) fails :bit_outside_header

  expect Format(full) fails :no_room_for_payload
}

test "a layout's error is shown as a sentence" {
  expect "{LayoutError.bad_length_size}" == "the length field has to be 1 to 8 bytes wide"
}
