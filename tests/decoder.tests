import framing { Decoder, EndError, Event, Format, Layout }
import ./answers { is_clean, message, too_large }
import ./protocols { modbus, mqtt, one_byte, plan9, postgres, seven_bits }

test "the same messages come out wherever the stream is cut" {
  stream = concat([['Z', 0, 0, 0, 5], "I", ['S', 0, 0, 0, 4], ['Q', 0, 0, 0, 7], "end"])
  first = each(0..=18)
  second = each(first..=18)
  var decoder = Decoder(postgres(), 100), events = List<Event>()
  for chunk in [stream[..first], stream[first..second], stream[second..]] {
    events.append(decoder.feed(chunk))
  }

  expect events == [
    message(['Z', 0, 0, 0, 5], "I"),
    message(['S', 0, 0, 0, 4], ""),
    message(['Q', 0, 0, 0, 7], "end"),
  ]

  expect decoder.finish() succeeds
}

test "Modbus and 9P frames are read" {
  expect Decoder(modbus(), 100).feed([0, 1, 0, 0, 0, 3, 0x11, 0x83, 2])
    == [message([0, 1, 0, 0, 0, 3, 0x11], [0x83, 2])]

  expect Decoder(plan9(), 100).feed([11, 0, 0, 0, 120, 1, 0, 5, 0, 0, 0])
    == [message([11, 0, 0, 0, 120, 1, 0], [5, 0, 0, 0])]
}

test "it says how much it needs, and only a whole message is a clean end" {
  var decoder = Decoder(Format(Layout { length_size: 2 }), 100), needs = List<u64>()
  expect decoder.needed() == 2
  expect decoder.finish() succeeds
  for byte in [u8(0), 3, 'a', 'b'] {
    expect decoder.feed([byte]).is_empty()
    expect decoder.finish() fails :cut_short
    needs.push(decoder.needed())
  }

  expect needs == [1, 3, 2, 1]
  expect decoder.feed("c") == [message([0, 3], "abc")]
  expect decoder.needed() == 2
  expect decoder.finish() succeeds
}

test "a length too small to count itself ends the stream, after the messages before it" {
  var decoder = Decoder(postgres(), 100)
  expect decoder.feed(['S', 0, 0, 0, 4, 'Q', 0, 0, 0, 3, 'S', 0, 0, 0, 4])
    == [message(['S', 0, 0, 0, 4], ""), :bad_length(['Q', 0, 0, 0, 3])]

  expect decoder.feed(['S', 0, 0, 0, 4]).is_empty()
  expect decoder.needed() == 0
  expect decoder.finish() fails :bad_length
}

test "a caller can stop after one message, and keep the bytes that follow" {
  var decoder = Decoder(one_byte(), 100)
  expect decoder.feed_until_event([2, 'h']) == (2, none)
  expect decoder.feed_until_event("i, and then another protocol") == (1, some(message([2], "hi")))
  expect decoder.finish() succeeds
}

test "a caller is stopped at the last byte of each kind of event, wherever the stream is cut" {
  (wire, expected): (List<u8>, Event) = each(
    ([0], message([0], "")),
    ([0x81, 'a', 0x80, 2, 'b', 'c'], message([2], "abc")),
    ([0x81, 'a', 0], message([0], "a")),
    ([4], too_large([4], 4)),
    ([0x82, 'a', 'b', 0x82], too_large([0x82], 4)),
  )

  stream = concat([wire, [0, 0, 0]])  // These would be three more messages.
  cut = each(0..wire.size)
  var decoder = Decoder(seven_bits(), 3)
  expect decoder.feed_until_event(stream[..cut]) == (cut, none)
  expect decoder.feed_until_event(stream[cut..]) == (wire.size - cut, some(expected))
}

test "a caller is stopped after a bad length, and later chunks are used up" {
  var decoder = Decoder(postgres(), 100)
  expect decoder.feed_until_event(['Q', 0, 0, 0, 3, 'x', 'y'])
    == (5, some(:bad_length(['Q', 0, 0, 0, 3])))

  expect decoder.feed_until_event("xy") == (2, none)
}

test "the end of a skipped message is no event, but feeding what's needed stops there" {
  rest = concat(["abcd", [1], "e", [2], "ok"])
  var decoder = Decoder(seven_bits(), 3), at = 0
  expect decoder.feed_until_event([0x84]) == (1, some(too_large([0x84], 4)))

  var other = copy decoder
  expect other.feed_until_event(rest) == (rest.size, some(message([2], "ok")))

  while not is_clean(decoder) {
    needed = Int(decoder.needed())
    expect decoder.feed(rest[at..at + needed]).is_empty()
    at += needed
  }

  expect rest[at..] == [2, 'o', 'k']
}

test "an empty chunk changes nothing, by either call" {
  var decoder = Decoder(mqtt(), 9)
  expect decoder.feed([0x30, 2, 'a']).is_empty()
  expect decoder.feed([]).is_empty()
  expect decoder.feed_until_event([]) == (0, none)
  expect decoder.needed() == 1 and decoder.buffered() == 3
  expect decoder.finish() fails :cut_short

  expect decoder.feed("b") == [message([0x30, 2], "ab")]
  expect decoder.finish() succeeds
}

test "an end that's cut short is shown as a sentence" {
  expect "{EndError.cut_short}" == "the stream ended in the middle of a message"
}
