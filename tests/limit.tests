import framing { Decoder, Event, Format, Layout }
import ./answers { message, too_large }
import ./protocols { one_byte, postgres }

test "a message over the limit is reported once, and the next one is read" {
  // The skipped payload looks like frames, and mustn't be read as any.
  stream = concat([[4, 1, 'x', 1, 'y'], [3], "abc"])
  var decoder = Decoder(one_byte(), 3), events = List<Event>()
  for chunk in stream.chunks(each(1..=9)) { events.append(decoder.feed(chunk)) }
  expect events == [too_large([4], 4), message([3], "abc")]
  expect decoder.finish() succeeds
}

test "the limit leaves out the header, even if the length counts it" {
  expect Decoder(postgres(), 0).feed(['S', 0, 0, 0, 4, 'Z', 0, 0, 0, 5, 'I'])
    == [message(['S', 0, 0, 0, 4], ""), too_large(['Z', 0, 0, 0, 5], 1)]
}

test "the largest length is reported at its header, and skipped without being buffered" {
  var decoder = Decoder(Format(Layout { length_size: 8 }), 1000)
  expect decoder.feed([0xff; 8]) == [too_large([0xff; 8], u64.max_value())]
  expect decoder.needed() == u64.max_value()

  expect decoder.feed([0; 500]).is_empty()
  expect decoder.needed() == u64.max_value() - 500 and decoder.buffered() == 8
  expect decoder.finish() fails :cut_short
}

test "a length that's allowed takes no memory until its bytes arrive" {
  var decoder = Decoder(Format(Layout { length_size: 7 }), 1 << 56)
  expect decoder.feed([0xff; 10]).is_empty()
  expect decoder.buffered() == 10
}

test "nothing is held between messages" {
  var decoder = Decoder(one_byte(), 2)
  _ = decoder.feed([2, 'a'])
  expect decoder.buffered() == 2
  _ = decoder.feed(['b', 3, 'c', 'd', 'e'])
  expect decoder.buffered() == 0
}
