import framing { Decoder, Event, Format, Layout, MoreBit }
import ./answers { message, too_large }
import ./protocols { onc_rpc, seven_bits, tds }

test "parts are joined, even empty ones, wherever the stream is cut" {
  stream = concat([[0x82], "ab", [0x80], [0x81], "c", [0], [1], "d"])
  var decoder = Decoder(seven_bits(), 3), events = List<Event>()
  for chunk in stream.chunks(each(1..=9)) { events.append(decoder.feed(chunk)) }
  expect events == [message([0], "abc"), message([1], "d")]
  expect decoder.finish() succeeds
}

test "ONC RPC marks the last part, in the length's top bit" {
  expect Decoder(onc_rpc(), 9).feed([0, 0, 0, 1, 'a', 0x80, 0, 0, 2, 'b', 'c'])
    == [message([0x80, 0, 0, 2], "abc")]

  expect onc_rpc().wrap("a") == [0x80, 0, 0, 1, 'a']
}

test "TDS marks the last part in a byte of flags, whose other bits don't matter" {
  last = [u8(1), 0x09, 0, 9, 0, 0, 2, 0]
  stream = concat([[1, 0x08, 0, 10, 0, 0, 1, 0], "ab", last, "c"])
  expect Decoder(tds(), 9).feed(stream) == [message(last, "abc")]
}

test "the length can be above the bit" {
  format = Format(Layout {
    length_size: 2,
    byte_order: :little_endian,
    more_bit: MoreBit { byte: 0, bit: 0 },
  })

  expect Decoder(format, 9).feed([3, 0, 'a', 4, 0, 'b', 'c']) == [message([4, 0], "abc")]
  expect format.wrap(List.filled(128, u8(0)))[..2] == [0, 1]
}

test "parts that add up to too much are reported once, and all of them are skipped" {
  var decoder = Decoder(seven_bits(), 3)
  expect decoder.feed([0x82, 'a', 'b', 0x82]) == [too_large([0x82], 4)]
  expect decoder.buffered() == 1
  expect decoder.feed(concat(["cd", [0x85], "large", [1], "e", [2], "ok"])) == [message([2], "ok")]
}

test "a part's size can't wrap around the total" {
  format = Format(Layout { length_at: 1, length_size: 8, more_bit: MoreBit { byte: 0, bit: 0 } })
  expect Decoder(format, 9).feed(concat([[1, 0, 0, 0, 0, 0, 0, 0, 1], "a", [0xff; 9]]))
    == [too_large([0xff; 9], 1 << 64)]
}

test "a stream that ends between two parts isn't clean" {
  var decoder = Decoder(seven_bits(), 1)
  first_part: List<u8> = each([0x80], [0x81, 'a'], [0x82, 'a', 'b'])
  _ = decoder.feed(first_part)
  expect decoder.needed() == 1
  expect decoder.finish() fails :cut_short

  _ = decoder.feed([0])
  expect decoder.finish() succeeds
}

test "a bad length between parts ends the stream, and the earlier parts are never delivered" {
  var decoder = Decoder(tds(), 9)
  bad = [u8(1), 1, 0, 7, 0, 0, 0, 0]
  expect decoder.feed(concat([[1, 0, 0, 10, 0, 0, 0, 0], "ab", bad])) == [:bad_length(bad)]
  expect decoder.feed(tds().wrap("c")).is_empty()
  expect decoder.buffered() == 0
  expect decoder.finish() fails :bad_length
}
