import framing { Decoder, Event, Format, Layout }
import ./events { message }
import ./protocols { modbus, one_byte, plan9, postgres }

test "the same messages come out wherever the stream is cut" {
  stream = concat([['Z', 0, 0, 0, 5], "I", ['S', 0, 0, 0, 4], ['Q', 0, 0, 0, 7], "end"])
  first = each(0..=18)
  second = each(first..=18)
  var decoder = Decoder(postgres(), 100), events = List<Event>()
  for chunk in [stream[..first], stream[first..second], stream[second..]] {
    events.append(decoder.feed(chunk))
  }

  expect events == [
    message(['Z', 0, 0, 0, 5], "I"),
    message(['S', 0, 0, 0, 4], ""),
    message(['Q', 0, 0, 0, 7], "end"),
  ]

  expect decoder.finish() succeeds
}

test "Modbus and 9P frames are read" {
  expect Decoder(modbus(), 100).feed([0, 1, 0, 0, 0, 3, 0x11, 0x83, 2])
    == [message([0, 1, 0, 0, 0, 3, 0x11], [0x83, 2])]

  expect Decoder(plan9(), 100).feed([11, 0, 0, 0, 120, 1, 0, 5, 0, 0, 0])
    == [message([11, 0, 0, 0, 120, 1, 0], [5, 0, 0, 0])]
}

test "it says how much it needs, and only a whole message is a clean end" {
  var decoder = Decoder(Format(Layout { length_size: 2 }), 100), needs = List<u64>()
  expect decoder.needed() == 2
  expect decoder.finish() succeeds
  for byte in [u8(0), 3, 'a', 'b'] {
    expect decoder.feed([byte]).is_empty()
    expect decoder.finish() fails :cut_short
    needs.push(decoder.needed())
  }

  expect needs == [1, 3, 2, 1]
  expect decoder.feed("c") == [message([0, 3], "abc")]
  expect decoder.needed() == 2
  expect decoder.finish() succeeds
}

test "a length too small to count itself ends the stream, after the messages before it" {
  var decoder = Decoder(postgres(), 100)
  expect decoder.feed(['S', 0, 0, 0, 4, 'Q', 0, 0, 0, 3, 'S', 0, 0, 0, 4])
    == [message(['S', 0, 0, 0, 4], ""), :bad_length(['Q', 0, 0, 0, 3])]

  expect decoder.feed(['S', 0, 0, 0, 4]).is_empty()
  expect decoder.needed() == 0
  expect decoder.finish() fails :bad_length
}

test "a caller can stop after one message, and keep the bytes that follow" {
  var decoder = Decoder(one_byte(), 100)
  expect decoder.feed_until_event([2, 'h']) == (2, none)
  expect decoder.feed_until_event("i, and then another protocol") == (1, some(message([2], "hi")))
  expect decoder.finish() succeeds
}
