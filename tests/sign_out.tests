// The README's way to let the current message finish before the limit changes.
import framing { Decoder, Event }
import ./events { message, too_large }
import ./protocols { mqtt }

// Reads a chunk, and sets `next_limit` after the current message's event.
fn read_chunk(edit decoder: Decoder, edit next_limit: Size?, chunk: [u8]) -> List<Event> {
  limit = next_limit else return decoder.feed(chunk)
  (used, found) = decoder.feed_until_event(chunk)
  event = found else return []
  _ = decoder.set_max_message_size(limit)
  next_limit = none
  [event] + decoder.feed(chunk[used..])
}

test "the message after one that's being skipped gets the new limit" {
  var decoder = Decoder(mqtt(), 5), next_limit: Size? = 2
  expect decoder.feed([0x30, 6, 1]) == [too_large([0x30, 6], 6)]
  expect read_chunk(edit decoder, edit next_limit, [2, 3, 4, 5, 6, 0x30, 5, 1, 2, 3, 4, 5])
    == [too_large([0x30, 5], 5)]
  expect decoder.finish() succeeds
}

test "a message that's under way is delivered, and the next gets the new limit" {
  var decoder = Decoder(mqtt(), 5), next_limit: Size? = 2
  expect decoder.feed([0x30, 5, 1]).is_empty()
  expect read_chunk(edit decoder, edit next_limit, [2, 3, 4, 5, 0x30, 5, 1, 2, 3, 4, 5])
    == [message([0x30, 5], [1, 2, 3, 4, 5]), too_large([0x30, 5], 5)]
  expect decoder.finish() succeeds
}
