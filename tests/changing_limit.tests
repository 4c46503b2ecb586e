import framing { Decoder, TooLarge }
import ./answers { message, too_large }
import ./payloads { filler }
import ./protocols { mqtt, onc_rpc, protobuf, seven_bits, tds, trailing_flags }

test "a limit that's raised between messages judges the next ones" {
  var decoder = Decoder(mqtt(), 4)
  expect decoder.max_message_size() == 4
  expect decoder.feed([0x10, 2, 'a', 'b']) == [message([0x10, 2], "ab")]

  expect decoder.set_max_message_size(200) is none
  expect decoder.max_message_size() == 200 and decoder.needed() == 2 and decoder.buffered() == 0
  expect decoder.finish() succeeds
  expect decoder.feed(concat([[0x30, 0xc8, 1], filler(200)]))
    == [message([0x30, 0xc8, 1], filler(200))]
  expect decoder.feed([0x30, 0xc9, 1]) == [too_large([0x30, 0xc9, 1], 201)]
}

test "a message that's partly read carries on under any limit that it fits" {
  var decoder = Decoder(mqtt(), 4)
  expect decoder.feed([0x10, 0, 0x30, 3, 'a']) == [message([0x10, 0], "")]

  expect decoder.set_max_message_size(each(3, 4, 200, 1 << 56)) is none
  expect decoder.needed() == 2 and decoder.buffered() == 3
  expect decoder.finish() fails :cut_short
  expect decoder.feed("bc") == [message([0x30, 3], "abc")]
}

test "a limit that's raised after a sign-in applies to the next message of the same read" {
  chunk = concat([[0x10, 0, 0x30, 5], "hello"])
  var decoder = Decoder(mqtt(), 4)
  expect decoder.feed_until_event(chunk) == (2, some(message([0x10, 0], "")))
  expect decoder.set_max_message_size(5) is none
  expect decoder.feed(chunk[2..]) == [message([0x30, 5], "hello")]
}

test "a header that has begun is judged by a higher limit" {
  var decoder = Decoder(mqtt(), 4)
  expect decoder.feed([0x30, 0xc8]).is_empty()
  expect decoder.set_max_message_size(200) is none
  expect decoder.feed([1]).is_empty()
  expect decoder.needed() == 200
}

test "a header that has begun is judged by a lower limit" {
  var decoder = Decoder(mqtt(), 200)
  expect decoder.feed([0x30, 0xc8]).is_empty()
  expect decoder.set_max_message_size(199) is none
  expect decoder.feed([1]) == [too_large([0x30, 0xc8, 1], 200)]
}

test "a limit that's lowered to 0 lets only empty messages through" {
  var decoder = Decoder(mqtt(), 100)
  expect decoder.feed([0x30, 1, 'a']) == [message([0x30, 1], "a")]
  expect decoder.set_max_message_size(0) is none
  expect decoder.feed([0xc0, 0, 0x30, 1, 'a', 0xc0, 0])
    == [message([0xc0, 0], ""), too_large([0x30, 1], 1), message([0xc0, 0], "")]
  expect decoder.finish() succeeds
}

test "a message that was reported stays skipped, and isn't reported again" {
  var decoder = Decoder(mqtt(), 2)
  expect decoder.feed([0x30, 3, 'a']) == [too_large([0x30, 3], 3)]
  expect decoder.set_max_message_size(each(0, 100)) is none
  expect decoder.set_max_message_size(100) is none
  expect decoder.feed(concat(["bc", [0x30, 3], "xyz"])) == [message([0x30, 3], "xyz")]
  expect decoder.finish() succeeds
}

test "a new limit doesn't bring a decoder back after a bad length" {
  var decoder = Decoder(mqtt(), 4)
  expect decoder.feed([0x30, 0xff, 0xff, 0xff, 0xff]) is [:bad_length(_)]
  expect decoder.set_max_message_size(100) is none
  expect decoder.feed([0xc0, 0]).is_empty()
  expect decoder.needed() == 0 and decoder.max_message_size() == 100
  expect decoder.finish() fails :bad_length
}

test "a message's earlier parts count toward a new limit" {
  (limit, expected) = each((5, message([3], "abcde")), (4, too_large([3], 5)))
  var decoder = Decoder(seven_bits(), 3)
  expect decoder.feed([0x82, 'a', 'b']).is_empty()
  expect decoder.set_max_message_size(limit) is none
  expect decoder.feed([3, 'c', 'd', 'e']) == [expected]
  expect decoder.finish() succeeds
}

test "a payload that a lower limit doesn't allow is freed and reported at once, and only once" {
  var decoder = Decoder(mqtt(), 100)
  expect decoder.feed([0x30, 5, 'h', 'e']).is_empty()
  expect decoder.set_max_message_size(each(0..=4)) == TooLarge { header: [0x30, 5], min_size: 5 }
  expect decoder.needed() == 3 and decoder.buffered() == 2
  expect decoder.finish() fails :cut_short

  expect decoder.set_max_message_size(each(0, 100)) is none
  expect decoder.feed(concat(["llo", [0xc0, 0]])) == [message([0xc0, 0], "")]
  expect decoder.finish() succeeds
}

test "a lower limit counts the earlier parts, and skips the later ones" {
  var decoder = Decoder(seven_bits(), 100)
  expect decoder.feed([0x82, 'a', 'b', 0x82]).is_empty()
  expect decoder.set_max_message_size(each(0..=3)) == TooLarge { header: [0x82], min_size: 4 }
  expect decoder.feed(['c', 'd', 1, 'e', 0]) == [message([0], "")]
}

test "parts that are over a lower limit are freed at once, and reported at the next header" {
  // The next part may be empty, and may be the last. Its length takes two bytes.
  (size, has_more) = (each(0, 2), each(false, true))
  header = [u8(0x80 + size), 0, u8(has_more)]
  var rest = filler(size)
  if has_more { rest.extend([1, 0, 'x']) }
  cut = each(0..header.size)
  var decoder = Decoder(trailing_flags(), 100)
  expect decoder.feed(concat([[5, 1], "hello", header[..cut]])).is_empty()
  expect decoder.set_max_message_size(4) is none
  expect decoder.buffered() == cut
  expect decoder.finish() fails :cut_short

  // The parts are gone, so a higher limit mustn't deliver what's left of the message.
  expect decoder.set_max_message_size(each(0, 4, 100)) is none
  expect decoder.feed(concat([header[cut..], rest, [0, 0]]))
    == [too_large(header, 5 + size), message([0, 0], "")]
  expect decoder.finish() succeeds
}

test "parts that just fill a lower limit are kept" {
  var decoder = Decoder(seven_bits(), 100)
  expect decoder.feed([0x82, 'a', 'b']).is_empty()
  expect decoder.set_max_message_size(2) is none
  expect decoder.feed([0]) == [message([0], "ab")]
}

test "the largest message that a limit allows is dropped by the next limit down" {
  header = concat([[0x80; 8], [1]])
  var decoder = Decoder(protobuf(), 1 << 56)
  expect decoder.feed(concat([header, "a"])).is_empty()
  expect decoder.set_max_message_size((1 << 56) - 1) == TooLarge { header, min_size: 1 << 56 }
}

test "a bad length is the only report of parts that a lower limit has dropped" {
  var decoder = Decoder(tds(), 9)
  expect decoder.feed([1, 0, 0, 10, 0, 0, 0, 0, 'a', 'b']).is_empty()
  expect decoder.set_max_message_size(1) is none
  expect decoder.buffered() == 0

  bad = [u8(1), 1, 0, 7, 0, 0, 0, 0]
  expect decoder.feed(bad) == [:bad_length(bad)]
  expect decoder.needed() == 0
  expect decoder.finish() fails :bad_length
}

test "a copy keeps its own limit and parts when the original drops them" {
  var original = Decoder(seven_bits(), 9)
  expect original.feed([0x82, 'a', 'b']).is_empty()
  var copied = copy original
  expect original.set_max_message_size(1) is none
  expect original.feed([1, 'c', 1, 'd']) == [too_large([1], 3), message([1], "d")]
  expect copied.max_message_size() == 9
  expect copied.feed([1, 'c', 1, 'd']) == [message([1], "abc"), message([1], "d")]
}

test "a message that rising limits have split into pieces is dropped with its whole size" {
  last_header = [u8(0x80), 0, 0, 100]
  var decoder = Decoder(onc_rpc(), 5000)
  expect decoder.feed(concat([[0, 0, 0x13, 0x88], filler(5000)])).is_empty()
  expect decoder.set_max_message_size(5100) is none
  expect decoder.feed(concat([[0, 0, 0, 100], filler(100)])).is_empty()
  expect decoder.set_max_message_size(5200) is none
  expect decoder.feed(concat([last_header, filler(50)])).is_empty()
  expect decoder.buffered() == 5154

  expect decoder.set_max_message_size(5199) == TooLarge { header: last_header, min_size: 5200 }
  expect decoder.buffered() == 4 and decoder.needed() == 50
  expect decoder.feed(filler(50)).is_empty()
  expect decoder.feed([0x80, 0, 0, 1, 'a']) == [message([0x80, 0, 0, 1], "a")]
  expect decoder.finish() succeeds
}
