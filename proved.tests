import ./tests/protocols { seven_bits, tds, trailing_flags }

test "a caller who feeds what's needed is stopped at the end of a skipped message" {
  var decoder = Decoder(tds(), 1)
  expect decoder.feed([1, 0, 0, 10, 0, 0, 0, 0]) is [:too_large(_)]

  rest = concat(["ab", [1, 1, 0, 9, 0, 0, 0, 0], "c", "later"])
  used = feed_to_message_end(edit decoder, rest, buffer_size: each(1, 3, 100))
  expect rest[used..] == "later"
  expect decoder.finish() succeeds
}

test "a caller who feeds what's needed is stopped by a bad length in a skipped message" {
  var decoder = Decoder(tds(), 1)
  expect decoder.feed([1, 0, 0, 10, 0, 0, 0, 0]) is [:too_large(_)]

  // The second part's length is 7, which can't count its header.
  rest = concat(["ab", [1, 1, 0, 7, 0, 0, 0, 0], "later"])
  used = feed_to_message_end(edit decoder, rest, buffer_size: each(1, 3, 100))
  expect rest[used..] == "later"
  expect decoder.finish() fails :bad_length
}

test "a caller who feeds what's needed is stopped at the byte that makes a length malformed" {
  var decoder = Decoder(trailing_flags(), 1)
  expect decoder.feed([2, 1]) is [:too_large(_)]

  rest = concat(["ab", [0x80, 0x80], "later"])
  used = feed_to_message_end(edit decoder, rest, buffer_size: each(1, 2, 100))
  expect rest[used..] == "later"
  expect decoder.finish() fails :bad_length
}

test "a caller who lowers and raises the limit at any byte gets one event for each message" {
  cut = each(0..=6)
  var decoder = Decoder(seven_bits(), 4)
  steps: List<Step> = [:feed(cut), :set_limit(1), :set_limit(4)]
  events = feed_with_changes(edit decoder, [0x82, 'a', 'b', 2, 'c', 'd', 1, 'e'], steps)
  expect events is [first, :message(second)]
    and (first is :too_large(_)) == (0 < cut < 6)
    and second.payload == "e"
  expect decoder.finish() succeeds
}
