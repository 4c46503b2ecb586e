// The README's way to let the current message finish before the limit changes.
import framing { Decoder, Event, WrapOptions }
import ./answers { message, too_large }
import ./payloads { Conversation, filler }
import ./protocols { mqtt, trailing_flags }

// How many more bytes surely belong to the current message. It's 0 if none is under way.
fn still_to_come(decoder: Decoder) -> u64 {
  decoder.finish() catch _ { return decoder.needed() }  // After a bad length, that's 0 too.
  0
}

fn read_chunk(edit decoder: Decoder, edit next_limit: Size?, chunk: [u8]) -> List<Event> {
  limit = next_limit else return decoder.feed(chunk)
  var events = List<Event>(), at = 0
  while at < chunk.size and still_to_come(decoder) > 0 {
    count = Int(min(still_to_come(decoder), u64(chunk.size - at)))
    (used, found) = decoder.feed_until_event(chunk[at..at + count])
    at += used
    if found is some(event) { events.push(event) }
  }

  if still_to_come(decoder) == 0 {
    _ = decoder.set_max_message_size(limit)  // No message is under way, so there's nothing to drop.
    next_limit = none
  }

  events + decoder.feed(chunk[at..])
}

test "the message after one that's being skipped gets the new limit" {
  var decoder = Decoder(mqtt(), 5), next_limit: Size? = 2
  expect decoder.feed([0x30, 6, 1]) == [too_large([0x30, 6], 6)]
  expect read_chunk(edit decoder, edit next_limit, [2, 3, 4, 5, 6, 0x30, 5, 1, 2, 3, 4, 5])
    == [too_large([0x30, 5], 5)]
  expect decoder.finish() succeeds
}

test "a message that's under way is delivered, and the next gets the new limit" {
  var decoder = Decoder(mqtt(), 5), next_limit: Size? = 2
  expect decoder.feed([0x30, 5, 1]).is_empty()
  expect read_chunk(edit decoder, edit next_limit, [2, 3, 4, 5, 0x30, 5, 1, 2, 3, 4, 5])
    == [message([0x30, 5], [1, 2, 3, 4, 5]), too_large([0x30, 5], 5)]
  expect decoder.finish() succeeds
}

type Limit = Int where 0 <= it <= 8
type ShortSize = Int where 1 <= it <= 20

test "the new limit starts just where the current message ends, or at once if there's none" (
  old_limit: Limit,
  new_limit: Limit,
  sent: Conversation<Limit, ShortSize>,
  has_bad_length: Bool,
  read_size: ShortSize,
) {
  format = trailing_flags()
  var wires = sent.map(outgoing => {
    format.wrap(filler(outgoing.size), WrapOptions { max_part_size: outgoing.part_size })
  })

  // This message's second part has a malformed length, which ends the stream.
  if has_bad_length { wires.push([1, 1, 'a', 0x80, 0x80]) }
  stream = wires.flatten()
  for sign_out_at in 0..stream.size {
    var end = 0
    for wire in wires {
      if end < sign_out_at { end += wire.size }
    }

    var decoder = Decoder(format, old_limit), next_limit: Size? = new_limit
    var events = decoder.feed(stream[..sign_out_at])
    for chunk in stream[sign_out_at..].chunks(read_size) {
      events.append(read_chunk(edit decoder, edit next_limit, chunk))
    }

    before = Decoder(format, old_limit).feed(stream[..end])
    expect events == before + Decoder(format, new_limit).feed(stream[end..])
    expect decoder.max_message_size() == new_limit and next_limit is none
  }
}
