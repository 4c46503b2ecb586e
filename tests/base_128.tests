import framing { Decoder, Event, Format, Layout, MoreBit, WrapOptions }
import ./answers { message, too_large }
import ./payloads { filler }
import ./protocols { mqtt, protobuf, self_counting, trailing_flags }

const protobuf_headers: List<(Size, List<u8>)> = [
  (0, [0]),
  (127, [0x7f]),
  (128, [0x80, 1]),
  (300, [0xac, 2]),
  (16_384, [0x80, 0x80, 1]),
]

test "protobuf frames are read a byte at a time" {
  var decoder = Decoder(protobuf(), 16_384), events = List<Event>()
  for (size, header) in protobuf_headers {
    for byte in header + filler(size) { events.append(decoder.feed([byte])) }
  }

  expect events == protobuf_headers.map(((size, header)) => message(header, filler(size)))
  expect decoder.finish() succeeds
}

test "an MQTT decoder needs the fewest bytes that could complete the header" {
  var decoder = Decoder(mqtt(), 100)
  expect decoder.needed() == 2
  for byte in [u8(0x30), 0xc8] {
    expect decoder.feed([byte]).is_empty()
    expect decoder.needed() == 1
    expect decoder.finish() fails :cut_short
  }

  expect decoder.feed([1]) == [too_large([0x30, 0xc8, 1], 200)]
  expect decoder.needed() == 200
  expect decoder.feed(concat([filler(200), [0xc0, 0]])) == [message([0xc0, 0], "")]
  expect decoder.finish() succeeds
}

test "a length that's wider than it needs to be is accepted, up to the widest" {
  header: List<u8> = each([0x30, 2], [0x30, 0x82, 0], [0x30, 0x82, 0x80, 0x80, 0])
  expect Decoder(mqtt(), 100).feed(concat([header, "ab"])) == [message(header, "ab")]
}

test "a length that would be wider than the widest is bad at the byte that shows it" {
  var decoder = Decoder(mqtt(), 100)
  expect decoder.feed_until_event([0x30, 0xff, 0xff, 0xff, 0xff, 0x7f])
    == (5, some(:bad_length([0x30, 0xff, 0xff, 0xff, 0xff])))

  expect decoder.needed() == 0 and decoder.buffered() == 0
  expect decoder.finish() fails :bad_length
}

test "a number can be 2^64 - 1, and no more" {
  largest = concat([[0xff; 9], [1]])
  expect Decoder(protobuf(), 100).feed(largest) == [too_large(largest, u64.max_value())]

  bad = concat([[0xff; 9], [each(2, 0x7f, 0x80, 0x81)]])
  expect Decoder(protobuf(), 100).feed(bad) == [:bad_length(bad)]
}

test "a length that counts itself counts the width that it has" {
  expect Decoder(self_counting(), 100).feed([0x82, 0]) == [message([0x82, 0], "")]
  expect Decoder(self_counting(), 100).feed([0x81, 0]) == [:bad_length([0x81, 0])]
}

test "the bit for parts moves along as the length widens" {
  var decoder = Decoder(trailing_flags(), 130)
  expect decoder.needed() == 2
  expect decoder.feed([0x80]).is_empty() and decoder.needed() == 2

  payload = filler(130)
  wire = concat([[0x80, 1, 0x41], payload[..128], [2, 0x40], payload[128..]])
  expect decoder.feed(wire[1..]) == [message([2, 0x40], payload)]
  expect Decoder(trailing_flags(), 129).feed(wire) == [too_large([2, 0x40], 130)]
}

test "a malformed length doesn't wait for the bytes after it, and drops the earlier parts" {
  stream = [u8(1), 1, 'a', 0x80, 0x80, 0, 0]
  cut = each(0..5)
  var decoder = Decoder(trailing_flags(), 9)
  expect decoder.feed_until_event(stream[..cut]) == (cut, none)
  expect decoder.feed_until_event(stream[cut..]) == (5 - cut, some(:bad_length([0x80, 0x80])))
  expect decoder.buffered() == 0
}

test "a length that's too small is only bad at the header's end" {
  layout = Layout { length_form: :base_128, length_size: 2, counts: :from_length, header_size: 2 }
  expect Decoder(Format(layout), 9).feed_until_event([0x82, 0, 7, 7])
    == (3, some(:bad_length([0x82, 0, 7])))
}

test "a protobuf length is as narrow as it can be" {
  for (size, header) in protobuf_headers {
    expect protobuf().wrap(filler(size)) == header + filler(size)
  }
}

test "a length that counts itself widens when its own byte takes it over" {
  (size, header): (Size, List<u8>) = each((126, [0x7f]), (127, [0x81, 1]), (16_381, [0xff, 0x7f]))
  expect self_counting().wrap(filler(size)) == header + filler(size)
  expect self_counting().wrap(filler(16_382)) fails :payload_too_long(16_381)
}

test "a length is wide enough for its header, even with no payload" {
  layout = Layout { length_form: :base_128, length_size: 3, counts: :whole_frame, header_size: 128 }
  expect Format(layout).wrap("") == concat([[0x81, 1], [0; 127]])
}

test "each part gets its own width, and the given bytes after the length" {
  payload = filler(130)
  header: List<u8> = each([0, 0x40], [0xff, 0x7f, 0x41])
  expect trailing_flags().wrap(payload, WrapOptions { header, max_part_size: 128 })
    == concat([[0x80, 1, 0x41], payload[..128], [2, 0x40], payload[128..]])
}

test "given bytes that stop before or inside the length are filled out with zeros" {
  expect mqtt().wrap(filler(128)) == concat([[0, 0x80, 1], filler(128)])

  header: List<u8> = each([0x30], [0x30, 0x80], [0x30, 0xff, 0xff, 0xff])
  expect mqtt().wrap("ab", WrapOptions { header }) == [0x30, 2, 'a', 'b']
}

test "given bytes that aren't a header are refused ahead of a long payload, with nothing appended" {
  var wire: List<u8> = [7]
  malformed = WrapOptions { header: [0x80, 0x80, 0], max_part_size: 1 }
  expect self_counting().wrap_into(edit wire, "ab", malformed) fails :malformed_length
  too_long = WrapOptions { header: [0, 0], max_part_size: 1 }
  expect self_counting().wrap_into(edit wire, "ab", too_long) fails :header_too_long
  expect wire == [7]
}

test "the bit for parts can come before the length" {
  more_bit = MoreBit { byte: 0, bit: 7 }
  format = Format(Layout { length_at: 1, length_form: :base_128, length_size: 2, more_bit })
  wire = format.wrap("abc", WrapOptions { header: [5], max_part_size: 2 })
  expect wire == [0x85, 2, 'a', 'b', 5, 1, 'c']
  expect Decoder(format, 3).feed(wire) == [message([5, 1], "abc")]
}
