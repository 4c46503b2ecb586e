import framing { Format, Layout, WrapOptions }
import ./protocols { modbus, one_byte, plan9, postgres, seven_bits, tds }

test "a length is written in either byte order" {
  payload = List.filled(0x0102, u8(7))
  little = Format(Layout { length_size: 3, byte_order: :little_endian })
  expect Format(Layout { length_size: 3 }).wrap(payload) == concat([[0, 1, 2], payload])
  expect little.wrap(payload) == concat([[2, 1, 0], payload])
}

test "a PostgreSQL length counts itself, but not the type before it" {
  expect postgres().wrap("", WrapOptions { header: "X" }) == ['X', 0, 0, 0, 4]
  expect postgres().wrap("I", WrapOptions { header: "Z" }) == ['Z', 0, 0, 0, 5, 'I']
}

test "a Modbus length counts the unit that follows it" {
  options = WrapOptions { header: [0, 1, 0, 0, 0xff, 0xff, 0x11] }
  expect modbus().wrap([3, 0, 0x6b, 0, 3], options) == [0, 1, 0, 0, 0, 6, 0x11, 3, 0, 0x6b, 0, 3]
}

test "a 9P length counts the whole frame" {
  options = WrapOptions { header: [0, 0, 0, 0, 120, 1] }
  expect plan9().wrap([5, 0, 0, 0], options) == [11, 0, 0, 0, 120, 1, 0, 5, 0, 0, 0]
}

test "what doesn't fit is refused, and nothing is appended" {
  var wire = List<u8>()
  one_byte().wrap_into(edit wire, "a")
  expect one_byte().wrap_into(edit wire, List.filled(256, u8(0))) fails :payload_too_long(255)
  expect one_byte().wrap_into(edit wire, "b", WrapOptions { header: "xy" }) fails :header_too_long
  expect wire == [1, 'a']

  one_byte().wrap_into(edit wire, List.filled(255, u8(0)))
  expect wire.size == 258 and wire[..3] == [1, 'a', 255]
}

test "a message is only split when it doesn't fit, and never gets an empty last part" {
  full = List.filled(127, u8(1))
  expect seven_bits().wrap("") == [0]
  expect seven_bits().wrap(full) == concat([[0x7f], full])
  expect seven_bits().wrap(concat([full, "a"])) == concat([[0xff], full, [1], "a"])
  expect seven_bits().wrap(concat([full, full])) == concat([[0xff], full, [0x7f], full])
}

test "each part gets the header's other fields, and its own bit" {
  options = WrapOptions { header: [1, each(0x08, 0x09)], max_part_size: 2 }
  expect tds().wrap("abc", options)
    == concat([[1, 0x08, 0, 10, 0, 0, 0, 0], "ab", [1, 0x09, 0, 9, 0, 0, 0, 0], "c"])
}

test "a format that has no parts can't split a message" {
  expect one_byte().wrap("abc", WrapOptions { max_part_size: 2 }) fails :payload_too_long(2)
}

test "a header that's too long is reported before a payload that is" {
  options = WrapOptions { header: "xy", max_part_size: 2 }
  expect one_byte().wrap("abc", options) fails :header_too_long
}

test "the error for a long message says how much would fit" {
  var shown = ""
  _ = one_byte().wrap(List.filled(256, u8(0))) catch error { shown = "{error}" }
  expect shown == "the message is longer than the 255 bytes that fit in a frame"
}
