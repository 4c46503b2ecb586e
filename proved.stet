// Laws about several calls, each stated on a function that makes them. This file has no
// "pub module" line, so the package's users can't import it.
part protocol_laws

import ./framing {
  Decoder, Event, Format, Layout, Outcome, WrapOptions, comes_with, has_no_event, header_is_read,
  message_is_read, outcome, outcome_if_any, outcomes, read_stream, reads_join, reports,
  is_cut_short, frame_is_carried, too_few_bytes_are_cut_short, unfinished_message_is_awaited,
  end_alike, next_message_is_judged, is_judged, highest_limit,
}

// All that a caller can see of a decoder after it has read some chunks.
pub data Received { events: List<Event>, needed: u64, is_clean: Bool, buffered: Int }

pub spec fn Received.outcomes(self) -> [Outcome] {
  outcomes(@events) + [Outcome.end(Int(@needed), @is_clean)]
}

// What a decoder reports depends only on the stream, and not on how it's cut. The chunks have these
// sizes, as far as the stream goes, and one more has whatever is left.
pub fn receive(format: Format, limit: Size, stream: [u8], chunk_sizes: [Size]) -> Received {
  claim result.outcomes() == read_stream(format, limit, stream)
  claim result.buffered <= limit + format.widest_header_size

  var decoder = Decoder(format, limit), events = List<Event>(), at = 0
  for size in chunk_sizes {
    invariant read_stream(format, limit, stream) == outcomes(events) + decoder.future(stream[at..])

    end = min(at + size, stream.size)
    events.append(decoder.feed(stream[at..end]))
    at = end
  }

  events.append(decoder.feed(stream[at..]))
  is_clean = {
    decoder.finish()
    true
  } catch _ {
    false
  }

  Received { events, needed: decoder.needed(), is_clean, buffered: decoder.buffered() }
}

// From end to end: two messages are wrapped and cut into any chunks. Each is delivered if it's
// within the limit and reported if it isn't, whatever became of the other, and the end is clean.
pub fn send_two(
  format: Format,
  options: WrapOptions,
  limit: Size,
  first: [u8],
  second: [u8],
  chunk_sizes: [Size],
) -> Received {
  claim fails == (format.cannot_wrap(first, options) or format.cannot_wrap(second, options))
  claim if succeeds {
    result.is_clean
      and result.events.size == 2
      and reports(outcome(result.events[0]), first, limit)
      and reports(outcome(result.events[1]), second, limit)
  }

  // Both come with the header's other fields, such as a message's type.
  claim if succeeds {
    every event in result.events { comes_with(format, outcome(event), options.header) }
  }

  first_wire = format.wrap(first, options)
  second_wire = format.wrap(second, options)
  proof message_is_read(format, limit, first_wire, first, second_wire)
  proof message_is_read(format, limit, second_wire, second, [])
  proof header_is_read(format, limit, first_wire, first, options, second_wire)
  proof header_is_read(format, limit, second_wire, second, options, [])
  receive(format, limit, first_wire + second_wire, chunk_sizes)
}

// Where a caller is left after it has read chunks until the first event.
pub data Stop { bytes_used: Size, event: Event? }

// However the stream is cut, reading stops at the very byte that completes its first event.
pub fn receive_first(format: Format, limit: Size, stream: [u8], chunk_sizes: [Size]) -> Stop {
  claim result.bytes_used <= stream.size
  claim if result.event is some(event) {
    result.bytes_used > 0
      and has_no_event(read_stream(format, limit, stream[..result.bytes_used - 1]))
      and read_stream(format, limit, stream[..result.bytes_used]) is [first, :end(_, _)]
      and first == outcome(event)
  } else {
    has_no_event(read_stream(format, limit, stream))
  }

  var decoder = Decoder(format, limit), at = 0
  spec start = decoder
  for turn in 0..chunk_sizes.size + 1 {
    // The bytes so far have given no event.
    invariant start.reads(stream[..at], [], decoder)
    invariant turn <= chunk_sizes.size or at == stream.size

    chunk = stream[at..].first_items(chunk_sizes.get(turn) else stream.size)
    spec before = decoder
    (used, event) = decoder.feed_until_event(chunk)
    proof reads_join(start, before, decoder, stream[..at + used], at, [], outcome_if_any(event))
    if event is not none {
      prove stream[..at + used - 1] == stream[..at] + chunk[..used - 1]
      prove has_no_event(decoder.future([]))
      return Stop { bytes_used: at + used, event }
    }

    at += used
  }

  prove has_no_event(decoder.future([]))
  Stop { bytes_used: at, event: none }
}

// A caller who switches protocols after a message gets that message, and loses no byte of the next
// protocol, nor is left with one of the message's. The message is the stream's first `size` bytes.
pub fn switch_protocols(
  format: Format,
  limit: Size,
  stream: [u8],
  size: Size,
  payload: [u8],
  chunk_sizes: [Size],
) -> Stop {
  proved require size <= stream.size and format.carries(stream[..size], payload)
  proved require payload.size <= limit

  claim result.bytes_used == size
  claim result.event is some(:message(message)) and message.payload == payload

  stop = receive_first(format, limit, stream, chunk_sizes)
  spec wire = stream[..size]
  proof message_is_read(format, limit, wire, payload, stream[size..])
  prove stop.bytes_used >= size by {
    if stop.bytes_used < size {
      unfinished_message_is_awaited(format, limit, wire, payload, stop.bytes_used)
    }
  }

  prove stop.bytes_used <= size by {
    if stop.bytes_used > size {
      message_is_read(format, limit, wire, payload, stream[size..stop.bytes_used - 1])
    }
  }

  proof message_is_read(format, limit, wire, payload, [])
  stop
}

pub type BufferSize = Int where it >= 1

// The README's way to stop at the end of a skipped message, with reads of at most `buffer_size`.
// Whatever the peer sends, it stops as soon as the stream isn't cut short, or when the bytes run
// out. Returns how many it used.
pub fn feed_to_message_end(edit decoder: Decoder, bytes: [u8], buffer_size: BufferSize) -> Size {
  claim terminates
  claim result <= bytes.size
  claim every sooner in 0..result { is_cut_short((old decoder).future(bytes[..sooner])) }
  claim result == bytes.size or not is_cut_short((old decoder).future(bytes[..result]))

  var at = 0
  spec var so_far: [Outcome] = []
  while at < bytes.size {
    invariant (old decoder).reads(bytes[..at], so_far, decoder)

    // There was no place to stop before this one.
    invariant every sooner in 0..at { is_cut_short((old decoder).future(bytes[..sooner])) }
    decreases bytes.size - at

    is_partway = {
      decoder.finish()
      false
    } catch error {
      error is :cut_short
    }

    if not is_partway { break }
    count = Int(min(decoder.needed(), u64(min(buffer_size, bytes.size - at))))
    spec before = decoder
    (used, event) = decoder.feed_until_event(bytes[at..at + count])

    // These are what the lemma below requires, which takes a long search to find all at once.
    prove is_cut_short(before.future([]))
    prove has_no_event(before.future(bytes[at..at + used]))
      or has_no_event(before.future(bytes[at..at + used][..used - 1]))
    prove every sooner in at..at + used { is_cut_short((old decoder).future(bytes[..sooner])) } by {
      prove bytes[..sooner] == bytes[..at] + bytes[at..sooner]
      too_few_bytes_are_cut_short(before, bytes[at..at + used], sooner - at)
    }

    proof reads_join(
      old decoder,
      before,
      decoder,
      bytes[..at + used],
      at,
      so_far,
      outcome_if_any(event),
    )
    spec so_far = so_far + outcome_if_any(event)
    at += used
  }

  at
}

pub type Step = feed(Size) | set_limit(Size)

// Whatever the bytes are, and wherever the limit changes, a decoder ends up where it would have
// with no change. If that's a clean end, it has given as many events. What the steps leave is fed
// last.
pub fn feed_with_changes(edit decoder: Decoder, stream: [u8], steps: [Step]) -> List<Event> {
  claim decoder.future([]).size == 1
  claim end_alike((old decoder).future(stream), decoder.future([]), result.size)

  // The first message is delivered whole, unless it's reported for being over one of the limits.
  spec unlimited = (old decoder).unlimited_future(stream)
  spec lowest = lowest_limit((old decoder).max_message_size(), steps)
  claim if unlimited is [:message(_, payload), ..] {
    starts_with_event_for(outcomes(result), payload, lowest)
  }

  var events = List<Event>(), at = 0
  for step in steps {
    invariant end_alike((old decoder).future(stream), decoder.future(stream[at..]), events.size)
    invariant lowest <= decoder.max_message_size()
    invariant if unlimited is [:message(_, payload), ..] {
      all = if events.is_empty() {
        decoder.unlimited_future(stream[at..])
      } else {
        outcomes(events)
      }

      starts_with_event_for(all, payload, lowest)
    }

    (used, found) = take_step(edit decoder, stream[at..], step)
    events.append(found)
    at += used
  }

  events.append(take_step(edit decoder, stream[at..], :feed(stream.size)).1)
  events
}

// Returns how many of the stream's remaining bytes the step used, and its events.
fn take_step(edit decoder: Decoder, rest: [u8], step: Step) -> (Size, List<Event>) {
  spec before = (old decoder).max_message_size()
  claim match step {
    :feed(size) => result.0 == min(size, rest.size) and decoder.max_message_size() == before
    :set_limit(limit) => result.0 == 0 and decoder.max_message_size() == limit
  }

  claim end_alike((old decoder).future(rest), decoder.future(rest[result.0..]), result.1.size)

  // The next message is either left as it was, or judged by the limit.
  spec unlimited = (old decoder).unlimited_future(rest)
  claim if result.1.is_empty() {
    after = decoder.unlimited_future(rest[result.0..])
    after == unlimited or is_judged(after, unlimited, decoder.max_message_size())
  } else {
    is_judged(outcomes(result.1), unlimited, decoder.max_message_size())
  }

  proof next_message_is_judged(decoder, rest)
  match step {
    :feed(size) => {
      used = min(size, rest.size)
      prove rest == rest[..used] + rest[used..]
      (used, decoder.feed(rest[..used]))
    }
    :set_limit(limit) => {
      skipped = decoder.set_max_message_size(limit) else return (0, [])
      (0, [:too_large(skipped)])
    }
  }
}

pub spec fn lowest_limit(first: Int, steps: [Step]) -> Int {
  claim result <= first
  claim every step in steps {
    if step is :set_limit(limit) { result <= limit }
  }

  last = steps.last() else return first
  earlier = lowest_limit(first, steps[..steps.size - 1])
  if last is :set_limit(limit) { min(earlier, limit) } else { earlier }
}

pub spec fn starts_with_event_for(all: [Outcome], sent: [u8], lowest: Int) -> Bool {
  match all {
    [:message(_, payload), ..] => payload == sent
    [:too_large(_, _), ..] => lowest < sent.size
    else => false
  }
}

// However the limit changes while a message arrives, it gives exactly one event, and the end is
// clean. That's its whole payload, unless it's reported for being over one of the limits.
pub fn receive_with_changes(
  format: Format,
  limit: Size,
  wire: [u8],
  payload: [u8],
  steps: [Step],
) -> (List<Event>, Decoder) {
  proved require format.carries(wire, payload)

  claim result.0.size == 1 and result.1.future([]) is [:end(_, true)]
  claim starts_with_event_for(outcomes(result.0), payload, lowest_limit(limit, steps))

  var decoder = Decoder(format, limit)
  proof message_is_read(format, limit, wire, payload, [])
  proof message_is_read(format, highest_limit, wire, payload, [])
  events = feed_with_changes(edit decoder, wire, steps)
  (events, decoder)
}

// From a layout alone: a whole message that a peer framed as the layout says is reported rightly.
pub fn receive_frame(layout: Layout, limit: Size, frame: [u8], chunk_sizes: [Size]) -> Received {
  spec header = frame.first_items(layout.extent(frame))
  spec payload = frame[header.size..]
  proved require header.size == layout.extent(frame)
  proved require layout.announced_size(header) == payload.size and layout.marks_last_part(header)

  claim fails == (layout.problem() is not none)
  claim if succeeds {
    result.is_clean
      and result.events.size == 1
      and reports(outcome(result.events[0]), payload, limit)
  }

  format = Format(layout)
  proof frame_is_carried(format, layout, frame)
  proof message_is_read(format, limit, frame, payload, [])
  receive(format, limit, frame, chunk_sizes)
}

// And the other way: a payload that fits is sent as one frame, which the layout reads rightly.
pub fn send_frame(layout: Layout, payload: [u8]) -> List<u8> {
  proved require layout.problem() is none and payload.size <= layout.max_payload()

  claim succeeds and result.size == layout.extent(result) + payload.size
  claim succeeds and result[layout.extent(result)..] == payload
  claim succeeds and layout.announced_size(result[..layout.extent(result)]) == payload.size
  claim succeeds and layout.marks_last_part(result[..layout.extent(result)])

  Format(layout).wrap(payload)
}

// No header that the layout allows for this payload is shorter than the one that's sent.
pub fn send_shortest(layout: Layout, payload: [u8], other: [u8]) -> List<u8> {
  proved require layout.problem() is none and payload.size <= layout.max_payload()
  proved require other.size == layout.extent(other) and layout.announced_size(other) == payload.size

  claim succeeds and result.size <= other.size + payload.size

  Format(layout).wrap(payload)
}
