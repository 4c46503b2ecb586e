# framing
A connection delivers bytes with no regard for where messages end. This package cuts them into whole messages, by a length header that you describe. It joins messages that come in parts, skips those over your size limit without buffering them, and wraps the ones that you send. It does no input or output, so it works with any connection, pipe or file.

Add it to a project with `stet add DIR my/framing`, where DIR is this folder. This program prints `hello` and `world`.

```stet
import my/framing { Decoder, EndError, Format, Layout }

fn main() {
  format = Format(Layout { length_size: 4 })  // A big-endian length of four bytes.
  wire = format.wrap("hello") + format.wrap("world")

  var decoder = Decoder(format, max_message_size: 1024)  // One for each connection.
  for chunk in wire.chunks(3) {  // Feed it whatever each read returns.
    for event in decoder.feed(chunk) {
      match event {
        :message(message) => Console.print(message.payload.utf8_lossy())
        :too_large(skipped) => Console.print("skipped at least {skipped.min_size} bytes")
        :bad_length(_) => fail EndError.bad_length  // The rest can't be read, so hang up.
      }
    }
  }

  decoder.finish()  // This fails if the stream stopped in the middle of a message.
}
```

demo/main.stet does the same with parts and a message that's too large.

## Describing a header
A frame is a header and then a payload, and a message is one frame or several parts. You describe the header with a `Layout`, and `Format(layout)` fails if that's impossible.

| Field of `Layout` | What it says | Default |
|-|-|-|
| `length_at` | The position of the length's first byte | 0 |
| `length_form` | `:fixed`, or one of the two forms below, whose width varies | `:fixed` |
| `length_size` | A fixed length's width, from 1 to 8 bytes, or the widest that another may be. It's unsigned. | |
| `byte_order` | `:big_endian` or `:little_endian`, for a fixed length | `:big_endian` |
| `counts` | What it counts: the `:payload`, everything `:after_length`, everything `:from_length` on (so itself too), or the `:whole_frame` | `:payload` |
| `header_size` | The header's size in bytes | It ends with the length |
| `more_bit` | The `byte` of the header and the `bit` in it (0 is the lowest) that marks continued parts, and whether a 1 `means` `:more_follow` (the default) or `:last_part` | There are no parts |

If that bit is inside a fixed length, the length is the field's other bits, closed up. It can't be inside one that varies.

| `length_form` | How it's written | Its widest |
|-|-|-|
| `:base_128` | Each byte gives seven bits, the least significant first. A set top bit means that another byte follows. | 1 to 10 bytes |
| `:short_or_long` | A first byte below 128 is the length. Otherwise its low seven bits say how many bytes follow, and those hold the length, big-endian, as in ASN.1 BER. | 1 to 9 bytes, counting the first |

For these, state the positions and `header_size` as if the length took one byte. What follows it moves along as it widens, and a length that counts itself counts the width that it has. `format.header_size` and `format.widest_header_size` give the two extremes. Any width up to the widest is accepted, and the narrowest is sent.

| Protocol | Layout |
|-|-|
| PostgreSQL, after startup | `Layout { length_at: 1, length_size: 4, counts: :from_length }` |
| Modbus TCP | `Layout { length_at: 4, length_size: 2, counts: :after_length, header_size: 7 }` |
| 9P | `Layout { length_size: 4, byte_order: :little_endian, counts: :whole_frame, header_size: 7 }` |
| ONC RPC | `Layout { length_size: 4, more_bit: MoreBit { byte: 0, bit: 7, means: :last_part } }` |
| MQTT | `Layout { length_at: 1, length_form: :base_128, length_size: 4 }` |
| Delimited protobuf | `Layout { length_form: :base_128, length_size: 10 }` |
| LDAP | `Layout { length_at: 1, length_form: :short_or_long, length_size: 5 }` |

Only the length can vary in size. The headers of a message's parts aren't compared, so interleaved parts of different messages are joined with no warning.

## Calls
| Call | What it does |
|-|-|
| `format.wrap(payload)` | Returns the bytes to send. A payload that doesn't fit in one frame is split into parts, or refused if there's no `more_bit`. |
| `format.wrap(payload, WrapOptions { header: "Q", max_part_size: 4096 })` | Also sets the header's other bytes, and limits each frame's payload. `header` starts at the header's first byte, so pad it to reach a field after the length. It's filled out with zeros and its length is replaced, so you can relay a message with the header that it came with. |
| `format.wrap_into(edit wire, payload)` | Appends those bytes to a list, or nothing if it fails. |
| `format.max_frame_payload()` | Says the most payload that one frame can carry. |
| `decoder.feed(chunk)` | Returns the events that the chunk completes. A message has its `payload` and its last part's `header`. |
| `decoder.feed_until_event(chunk)` | Stops at the byte that completes the first event, and returns `(bytes_used, event?)`. Use it to take one message at a time, or to switch protocols. |
| `decoder.needed()` | Says the fewest bytes that could complete the current header or frame. The peer chooses that number, so read at most a buffer's worth at a time. |
| `decoder.buffered()` | Says how many bytes the decoder holds. |
| `decoder.max_message_size()` | Says what its limit is. |
| `decoder.set_max_message_size(limit)` | Changes the limit at once, and may return a `TooLarge`. |
| `decoder.finish()` | Fails with `:cut_short` or `:bad_length` unless the stream is between two messages. |

A `:bad_length` is one that's malformed or too small to count its header. The decoder then ignores the rest of the stream and needs 0 bytes, so stop reading. A peer can also keep a message open forever with empty parts, so give your reads a deadline.

## Limits
The limit is on a message's joined payload. It can be from 0 to 2^56, as can a layout's numbers, and a `max_part_size` is at least 1. Other values can panic in your own code, so check one that comes from a setting. For no limit, use `1 << 56`, and not `Int.max_value()`.

A message is reported as `:too_large` as soon as a header takes it over the limit, and is then skipped. Its end is no event. To stop there, give `feed_until_event` at most what's `needed()` for as long as `finish()` fails with `:cut_short`.

You can change the limit at any point, as often as you like, and it judges each header that's completed afterward. A partly read message carries on if what it has announced still fits. Otherwise it's dropped, and a higher limit never brings back a message that's being skipped. If you drop one in a part's payload, `set_max_message_size` returns the only report, so handle that as you would a `:too_large`. Between parts, the next header gives the `:too_large`.

**To raise it after a sign-in,** take one event at a time, since `feed` would judge the whole read by the old limit.

```stet
fn read_chunk(edit decoder: Decoder, chunk: [u8]) -> List<Event> {
  var events = List<Event>(), at = 0
  while at < chunk.size {
    (used, found) = decoder.feed_until_event(chunk[at..])
    at += used
    event = found else break
    events.push(event)
    if event is :message(message) and is_valid_sign_in(message) {
      _ = decoder.set_max_message_size(1 << 20)  // Between messages, there's nothing to drop.
    }
  }

  events
}
```

**To let the current message finish under the old limit,** as after a sign-out, feed at most what's `needed()` until it has ended. Don't wait for an event, since a message that's being skipped has already had its own.

```stet
// How many more bytes surely belong to the current message. It's 0 if none is under way.
fn still_to_come(decoder: Decoder) -> u64 {
  decoder.finish() catch _ { return decoder.needed() }  // After a bad length, that's 0 too.
  0
}

fn read_chunk(edit decoder: Decoder, edit next_limit: Size?, chunk: [u8]) -> List<Event> {
  limit = next_limit else return decoder.feed(chunk)
  var events = List<Event>(), at = 0
  while at < chunk.size and still_to_come(decoder) > 0 {
    count = Int(min(still_to_come(decoder), u64(chunk.size - at)))
    (used, found) = decoder.feed_until_event(chunk[at..at + count])
    at += used
    if found is some(event) { events.push(event) }
  }

  if still_to_come(decoder) == 0 {
    _ = decoder.set_max_message_size(limit)  // No message is under way, so there's nothing to drop.
    next_limit = none
  }

  events + decoder.feed(chunk[at..])
}
```

## Memory
**Between calls,** a decoder reserves at most its limit plus the widest header, as the allocator rounds them, and nothing between messages. Its memory grows as bytes arrive, and not when a header announces them. It gives back what's over a lower limit at once, so you can share out memory by setting the limit around each read. A message that a moving limit has split into pieces may take up to 3 KiB beyond its bytes, even if the limit is closer than that. JavaScript builds may reserve more.

**During a call,** it can take more than the limit, which can stop a task that's short of memory.
- A buffer that grows may keep its old block until its bytes have moved, and joining pieces takes up to a seventh more.
- Lowering the limit for a message that carries on takes up to the new limit, on top of what the decoder has. Dropping one takes only its report.
- The limit doesn't count the events that `feed` returns. Each takes about 75 bytes, even for an empty message, so keep chunks small or use `feed_until_event`.

**Wrapping** in parts can reserve twice the message, such as 200 MiB for 100, and more if the parts are smaller than their headers.

## What's proved
These hold for every layout and limit.
- A layout is refused just when it's impossible. Any other reads and writes the length and the bit as the tables say, and the seven above give the payload sizes that their protocols' formulas do.
- Under a steady limit, the events, what's needed and whether the end is clean don't depend on how the stream is cut into chunks.
- A message gives exactly one event, whatever its parts and the widths of their lengths. That's its payload if it's within a steady limit, and `:too_large` if it isn't. What follows it is read as if the stream began there.
- A decoder never needs a byte beyond the current message, and the end is clean only between messages. `feed_until_event` stops at the very byte that completes its event, and the loop for a skipped message stops at its end.
- A decoder never holds more bytes than its current limit plus the widest header, or delivers a message that's over that limit.
- Changing the limit never alters what's needed or whether the end is clean. A message that arrives in full still gives exactly one event, counting a `TooLarge` that the change returns, and is only dropped if it's over one of the limits. After a change between messages, the decoder reads as a new one would.
- Wrapping fills every part but the last, sends each length at its narrowest, and keeps your other header bits. It fails only for a `header` that's malformed or too long, or a payload that needs parts when the format has none.
- No call panics or loops forever, unless memory runs out, so your program can say `must not panic` and `must terminate`.

The proofs rest on the definitions in meaning.stet and the `*_meaning.stet` files, which a person has to check. The laws are in laws.stet, proved.stet and protocol_laws.stet.

## What's only tested
- The definitions are compared with a plain reader and writer, and with frames of the protocols above that were written by hand, and not captured from real peers.
- The memory that a decoder reserves between calls, and what dropping a message allocates, are measured in native code. The other figures under Memory have no test.
- Tests check that reading takes time in step with the bytes and the calls, however the limit moves, with messages of 100 MiB.
- The three examples here are released under both `must` lines, and tested.
