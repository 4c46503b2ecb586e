// The README's way to raise the limit after a sign-in.
import framing { Decoder, Event, Message }
import ./protocols { mqtt }

fn is_valid_sign_in(message: Message) -> Bool { message.header[0] == 0x10 }

fn read_chunk(edit decoder: Decoder, chunk: [u8]) -> List<Event> {
  var events = List<Event>(), at = 0
  while at < chunk.size {
    (used, found) = decoder.feed_until_event(chunk[at..])
    at += used
    event = found else break
    events.push(event)
    if event is :message(message) and is_valid_sign_in(message) {
      _ = decoder.set_max_message_size(1 << 20)  // Between messages, there's nothing to drop.
    }
  }

  events
}

test "the higher limit starts at the very next message, however the reads fall" {
  publish = concat([[0x30, 5], "hello"])
  stream = concat([publish, [0x10, 0], publish])
  var decoder = Decoder(mqtt(), 4), events = List<Event>()
  for chunk in stream.chunks(each(1..=16)) { events.append(read_chunk(edit decoder, chunk)) }
  expect events is [:too_large(_), :message(_), :message(last)] and last.payload == "hello"
  expect decoder.finish() succeeds
}
