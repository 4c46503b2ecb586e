# framing
Cuts a byte stream into whole messages by a length header that you describe. It joins messages that are sent in continued parts, skips those over your size limit without buffering them, and wraps outgoing ones. It does no input or output, so it works with any connection, pipe or file.

Add it to a project with `stet add DIR my/framing`, where DIR is this folder.

```stet
import my/framing { Decoder, EndError, Format, Layout }

fn main() {
  format = Format(Layout { length_size: 4 })  // A big-endian length of four bytes.
  wire = format.wrap("hello") + format.wrap("world")

  var decoder = Decoder(format, max_message_size: 1024)  // One for each connection.
  for chunk in wire.chunks(3) {  // Feed it whatever each read returns.
    for event in decoder.feed(chunk) {
      match event {
        :message(message) => Console.print(message.payload.utf8_lossy())
        :too_large(skipped) => Console.print("skipped at least {skipped.min_size} bytes")
        :bad_length(_) => fail EndError.bad_length  // The rest can't be read, so hang up.
      }
    }
  }

  decoder.finish()  // This fails if the stream stopped in the middle of a message.
}
```

demo/main.stet does the same with continued parts and a message that's too large. Build it with `stet build demo/main.stet -o tmp/demo`, and run `tmp/demo`.

## Describing a header
A frame is a header and then a payload. `Format(layout)` fails if the layout is impossible.

| Field of `Layout` | What it says | Default |
|-|-|-|
| `length_at` | The position of the length's first byte | 0 |
| `length_form` | `:fixed`, or one of the two forms below, whose width varies | `:fixed` |
| `length_size` | A fixed length's width, from 1 to 8 bytes, or the widest that another may be. It's unsigned. | |
| `byte_order` | `:big_endian` or `:little_endian`, for a fixed length | `:big_endian` |
| `counts` | What it counts: the `:payload`, everything `:after_length`, everything `:from_length` on (so itself too), or the `:whole_frame` | `:payload` |
| `header_size` | The header's size in bytes | It ends with the length |
| `more_bit` | The `byte` of the header and the `bit` in it (0 is the lowest) that marks continued parts, and whether a 1 `means` `:more_follow` (the default) or `:last_part` | There are no parts |

If that bit is inside a fixed length, the length is the field's other bits, closed up. It can't be inside one that varies.

| `length_form` | How it's written | Its widest |
|-|-|-|
| `:base_128` | Each byte gives seven bits, the least significant first. A set top bit means that another byte follows. | 1 to 10 bytes |
| `:short_or_long` | A first byte below 128 is the length. Otherwise its low seven bits say how many bytes follow, and those hold the length, big-endian, as in ASN.1 BER. | 1 to 9 bytes, counting the first |

For these, state the positions and `header_size` as if the length took one byte. What follows it moves along as it widens, and a length that counts itself counts the width that it has in that frame. `format.header_size` is then the narrowest header's size, and `format.widest_header_size` is the widest one's.

Each frame is sent with the narrowest length that can say its number. A wider one is accepted, up to the widest. A length is malformed if it would be wider than that, if its number is over 2^64 - 1, or if it's short or long and begins with 128. That's a `:bad_length`, with the header's bytes up to and including the first that shows it.

| Protocol | Layout |
|-|-|
| PostgreSQL, after startup | `Layout { length_at: 1, length_size: 4, counts: :from_length }` |
| Modbus TCP | `Layout { length_at: 4, length_size: 2, counts: :after_length, header_size: 7 }` |
| 9P | `Layout { length_size: 4, byte_order: :little_endian, counts: :whole_frame, header_size: 7 }` |
| ONC RPC | `Layout { length_size: 4, more_bit: MoreBit { byte: 0, bit: 7, means: :last_part } }` |
| MQTT | `Layout { length_at: 1, length_form: :base_128, length_size: 4 }` |
| Delimited protobuf | `Layout { length_form: :base_128, length_size: 10 }` |
| LDAP | `Layout { length_at: 1, length_form: :short_or_long, length_size: 5 }` |

Only the length can vary in size, and not a header's other fields. The decoder doesn't compare the headers of a message's parts, so if a peer interleaves the parts of different messages, they're joined with no warning.

## Calls
| Call | What it does |
|-|-|
| `format.wrap(payload)` | Returns the bytes to send. A payload that doesn't fit in one frame is split into parts, or refused if there's no `more_bit`. |
| `format.wrap(payload, WrapOptions { header: "Q", max_part_size: 4096 })` | Also sets the header's other bytes, and limits each frame's payload. `header` starts at the header's first byte, and the length is written over it, so pad it to reach a field that follows the length. It's filled out with zeros and read as a header, so a length that varies is replaced whatever its width, and you can relay a message with the header that it came with. |
| `format.wrap_into(edit wire, payload)` | Appends those bytes to a list. |
| `decoder.feed(chunk)` | Returns the events that the chunk completes. A message has its `payload` and its last part's `header`, just as it arrived. |
| `decoder.feed_until_event(chunk)` | Stops at the byte that completes the first event, and returns `(bytes_used, event?)`. Use it to take one message at a time, or to switch protocols. |
| `decoder.needed()` | Says the fewest bytes that could complete the current header or frame. The peer chooses that number, so read at most a buffer's worth at a time. It's 0 after a `:bad_length`, so stop reading then. |
| `decoder.buffered()` | Says how many bytes the decoder holds. |
| `decoder.max_message_size()` | Says what its limit is. |
| `decoder.set_max_message_size(limit)` | Changes the limit at once. It returns a `TooLarge` if that drops a message whose payload was being read (see below). |
| `decoder.finish()` | Fails with `:cut_short` or `:bad_length` unless the stream is between two messages. |

The size limit is on a message's joined payload. A message is reported as `:too_large` as soon as a header takes it over the limit, so you can hang up if you'd rather not wait while it's skipped. The end of a skipped message is no event, so `feed_until_event` reads on past it. To switch protocols there, give `feed_until_event` at most what's `needed()`, for as long as `finish()` fails with `:cut_short`. It then succeeds, or fails with `:bad_length` if a later part had one. `feed_to_message_end` in proved.stet is that loop.

## Changing the limit
You can set a decoder's limit at any point in the stream, as often as you like. The decoder keeps its place, and each header that's completed from then on is judged by the new limit, along with its message's earlier parts. A message that's being skipped stays skipped, and a bad length stays final.

**To raise it after a sign-in,** take one event at a time with `feed_until_event`, and set the limit before you pass in the rest of the read. `feed` would already have judged the whole read by the old limit.

```stet
fn read_chunk(edit decoder: Decoder, chunk: [u8]) -> List<Event> {
  var events = List<Event>(), at = 0
  while at < chunk.size {
    (used, found) = decoder.feed_until_event(chunk[at..])
    at += used
    event = found else break
    events.push(event)
    if event is :message(message) and is_valid_sign_in(message) {
      _ = decoder.set_max_message_size(1 << 20)  // Between messages, there's nothing to drop.
    }
  }

  events
}
```

**If you lower it partway through a message,** that message carries on if what its headers have announced so far is within the new limit. Otherwise its payload is freed at once, which takes no memory but the report's, and it's skipped, even if you raise the limit again. It's reported once, with a whole header:
- In a part's payload, `set_max_message_size` returns the `TooLarge`, and `feed` doesn't repeat it. So handle that result as you would a `:too_large`.
- Between two parts, or inside a later part's header, you get the usual `:too_large` when that header is complete.

For a message that carries on, lowering the limit may briefly take more memory: **up to the new limit, on top of what the decoder has.** Its bytes move to a smaller block before the old one is freed, and that can stop a task that's short of memory.

**You can share out memory by setting the limit around each read.** However it moves, reading takes time in step with the bytes and the calls, and a decoder gives back its spare room as soon as that's over the limit. To do both, it may keep a message in a few pieces until it's complete. Those take up to 3 KiB beyond their bytes, even if the limit is closer than that, and joining them briefly takes up to a seventh more.

**To let the current message finish under the old limit,** as after a sign-out, keep the new limit in a variable, and feed at most what's `needed()` until the message has ended. Don't wait for an event, since a message that's being skipped has already had its own. This works whether the message is delivered, is skipped or meets a bad length, and when none is under way.

```stet
// How many more bytes surely belong to the current message. It's 0 if none is under way.
fn still_to_come(decoder: Decoder) -> u64 {
  decoder.finish() catch _ { return decoder.needed() }  // After a bad length, that's 0 too.
  0
}

fn read_chunk(edit decoder: Decoder, edit next_limit: Size?, chunk: [u8]) -> List<Event> {
  limit = next_limit else return decoder.feed(chunk)
  var events = List<Event>(), at = 0
  while at < chunk.size and still_to_come(decoder) > 0 {
    count = Int(min(still_to_come(decoder), u64(chunk.size - at)))
    (used, found) = decoder.feed_until_event(chunk[at..at + count])
    at += used
    if found is some(event) { events.push(event) }
  }

  if still_to_come(decoder) == 0 {
    _ = decoder.set_max_message_size(limit)  // No message is under way, so there's nothing to drop.
    next_limit = none
  }

  events + decoder.feed(chunk[at..])
}
```

If the sign-out is itself a message on this stream, none is under way, so set the limit as for a sign-in.

## What's proved
These hold for every layout and limit.

**Layouts**
- A layout is refused just when its `length_size` is out of range for its form, its length or its bit is outside the header, its widest header would be over 2^56 bytes, its bit is in a length that varies, or its length at its widest can't count a byte of payload. The error names the first problem.
- Any other layout gives a `Format` that reads and writes the length and the bit as the tables above say. For the seven protocols above, the payload's size is also proved equal to that protocol's own formula, for every header.

**Receiving, while the limit stays the same**
- The events, what's needed and whether the end is clean depend only on the stream, and not on how it's cut into chunks.
- A message that was wrapped, or split into parts in any other way and with any widths that are allowed, gives exactly one event: its payload if it's within the limit, and `:too_large` if it isn't. What follows it is read as if the stream began there.
- Partway through a header, a decoder needs the fewest bytes that could complete it. A malformed length is reported at the first byte that shows it.
- `feed_until_event` stops at the very byte that completes the event, however the stream is cut. After a message that's within the limit, it has used all of that message's bytes, and none that follow.
- The loop under Calls for the rest of a skipped message stops exactly at that message's end, or at a bad length in it, unless the bytes run out first.
- A decoder never holds more bytes than its limit plus one header, the widest that the layout allows. It holds at most a header while it skips, and nothing between messages or after a bad length. That counts bytes, and not the memory that's reserved for them.
- Partway through a message, a decoder needs at least one byte and no more than the rest of that message, and the end isn't clean. Between messages it is. `finish` fails with `:bad_length` just when the stream had one.

**Changing the limit.** In these rules, a `TooLarge` that `set_max_message_size` returns counts as an event. If you discard it, nothing else tells you that the message was dropped.
- Whatever the bytes are and wherever the limit changes, what's needed and whether the end is clean are as they would have been with no change. At a clean end, so is the number of events.
- After a change between messages, the rest of the stream is read as a new decoder with that limit would read it.
- A partly read message that fits the new limit keeps its bytes, and later headers are judged by that limit. A message that's being skipped stays skipped.
- A partly read message that doesn't fit is dropped, and reported at once if a part's payload was being read. Otherwise it's reported at the next part's header, so not at all if the stream ends first or that header has a bad length.
- A message that arrives in full gives exactly one event, however the limit changes meanwhile. That's its whole payload, or `:too_large`, which it only gets if it's over one of those limits.
- No message is delivered that's over the limit in force, and the bound on the bytes held is by that limit, from the moment that it's set.

**Sending**
- Each part but the last has as much payload as the length and `max_part_size` allow, and the last has the rest. So only an empty message gets an empty frame.
- Every length is as narrow as it can be: no shorter header announces the same payload.
- Every part's header has the bytes that you gave and then zeros, apart from the length and the bit. Those reach the receiver with the message, or with its `:too_large`.
- Wrapping fails just when the given header bytes have a malformed length or run past their header's end, or the payload needs parts and the format has none. The error says which, and nothing is appended.

**No call panics or loops forever,** whatever the bytes are, so your program can say `must not panic` and `must terminate`. Running out of memory isn't covered, and nor is time. A peer can keep a message open forever with empty parts, so give your reads a deadline.

A limit or a number in a layout has to be from 0 to 2^56, and a `max_part_size` at least 1. Any other value can panic in your own code, so check one that comes from a setting. For no limit, use `1 << 56`, and not `Int.max_value()`.

The proofs stop at three definitions, which are for a person to check: layout_meaning.stet says what a layout means, varying_meaning.stet what a length that varies does, and meaning.stet what a stream and a wrapping do. laws.stet and proved.stet state the laws that span several calls.

## What's only tested
- That those definitions are what real peers do. The tests have frames of the protocols above, written by hand and not captured, and compare generated layouts, streams and changes of limit with a plain reader, and for lengths that vary, a plain writer.
- The memory that a decoder reserves. tests/memory.tests measures the heap between calls, in native code. (JavaScript builds may reserve more.) The heap stays within the limit plus one header, as the allocator rounds them, grows only as bytes arrive, and is all freed after each message, in a copied decoder too. It's within a lower limit as soon as that's set, apart from the 3 KiB for pieces, and dropping a message allocates only its report. The function that chooses a buffer's next size is proved to stay within twice its bytes and the bound that it's given, and each piece to be over eight times as large as the next, but what's reserved is only tested.
- That the time is in step with the bytes and the calls, however the limit moves. tests/memory.tests bounds what's allocated under generated limits. test/large.stet times 100 MiB under limits that are set around each read (about 0.2 s), and 400 decoders that take turns.
- That a program with those two `must` lines can be released. test/release.sh releases the examples above, and a program that makes every call.
- The examples for a sign-in and a sign-out. The second is tried at every byte of generated streams.
- Real sizes. test/large.stet reads 5 million small messages (about 30 ns each when built, or 60 if the length varies), joins 100 MiB from a million parts, skips 8 GiB, and measures the heap at a limit of 33 MiB, and under one that falls 100,000 times. It also delivers MQTT's largest frame, and skips LDAP's.

Nothing bounds the peak during a call. A buffer that grows, or is trimmed for a lower limit, may keep its old block until its bytes have moved, and the limit doesn't count the events that `feed` returns. Those take about 75 bytes each, even for an empty message, so keep chunks small, or take one at a time with `feed_until_event`.
