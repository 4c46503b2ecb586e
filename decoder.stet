// Turning incoming chunks into messages.
part of framing

pub data Message {
  header: List<u8>,  // Its last part's, for other fields such as the message's type.
  payload: List<u8>,
}

// A message that's over the limit. It's reported as soon as a header shows that. For one that a
// lower limit drops, see `set_max_message_size`.
pub data TooLarge {
  header: List<u8>,  // That of the part where it's found to be over the limit.
  min_size: i128,    // Its payload's size up to the end of that part. More parts may follow.
}

pub type Event =
  | message(Message)
  | too_large(TooLarge)  // The decoder skips this message, and carries on with the next.
  // This header's length is less than the header bytes that it has to count, or it's malformed, and
  // the header stops at the byte that shows it. Nothing says where the next frame starts, so the
  // decoder ignores the rest of the stream. Close the connection.
  | bad_length(List<u8>)

// Why a stream didn't end cleanly.
pub type EndError = cut_short | bad_length

EndError is Shown {
  fn text(self) -> Text {
    match self {
      :cut_short => "the stream ended in the middle of a message"
      :bad_length => "the stream had a length that's malformed or too small to count its own header"
    }
  }
}

type Phase =
  | in_header
  | in_payload(Frame)  // It holds what's still to come of the frame.
  | broken

// Reads one stream.
pub type Decoder {
  format: Format,
  phase: Phase = :in_header,
  header: List<u8> = [],  // As much of the current frame's header as has arrived.
  joiner: Joiner,
}
  where header.size <= format.widest_header_size,
    match phase {
      :in_header => header.size < format.measure_header(header)
      :in_payload(rest) =>
        rest.payload_size > 0 and not joiner.would_overflow(rest.payload_size, joiner.limit)
      :broken => true
    }
  claim match @phase {
    :in_header => @header.size < @format.extent(@header)
    :in_payload(_) => @header.size == @format.extent(@header)
      and @joiner.progress is not :between_messages
      and @joiner.unreported is none
    :broken => @header.is_empty() and @joiner.payload.size() == 0
  }
  claim every method { @format == old @format }
  claim every method except [set_max_message_size] { @joiner.limit == old @joiner.limit }

// The limit is on a message's payload, with all of its parts joined. It has no default, since it's
// how much memory you let the peer take.
pub fn Decoder.new(format: Format, max_message_size: Size) -> Decoder {
  claim result.max_message_size() == max_message_size
  claim every stream: [u8] {
    result.future(stream) == read_stream(format, max_message_size, stream)
  }

  Decoder { format, joiner: Joiner { limit: max_message_size } }
}

pub fn Decoder.max_message_size(self) -> Size { @joiner.limit }

// Changes the limit at once, at any point in the stream.
//
// A message that's partly read carries on, unless it has already announced more than the new limit.
// Then its payload is freed, and it's skipped. If a part's payload was being read, this returns the
// only report of that. Between two parts there's no header to report, so the next one gives the
// `too_large`, whatever the limit is by then.
pub fn Decoder.set_max_message_size(edit self, max_message_size: Size) -> TooLarge? {
  claim @max_message_size() == max_message_size

  // It needs the same bytes as before, and `finish` gives the same answer, now and after any bytes.
  claim every later: Stream {
    end_alike(
      (old self).future(later.bytes),
      @future(later.bytes),
      if result is none { 0 } else { 1 },
    )
  } by {
    decoders_end_alike(old self, self, later.bytes)
  }

  // Between messages, it becomes just like a new decoder.
  claim if @future([]) is [:end(_, true)] {
    result is none and every stream: [u8] {
      @future(stream) == read_stream(@format, max_message_size, stream)
    }
  }

  spec announced = (old self).announced_so_far()
  claim if announced <= max_message_size {
    result is none and @buffered() == (old self).buffered() and every later: Stream {
      @future(later.bytes) == (old self).future_under(max_message_size, later.bytes)
    }
  } else if @phase is :in_payload(_) {
    @so_far() is :dropped
      and result is some(skipped)
      and skipped.header == old @header
      and skipped.min_size == announced
  } else {
    @so_far() == :unreported(announced) and result is none
  }

  :in_payload(rest) = @phase else {
    @joiner.set_limit(max_message_size, 0)
    return none
  }

  @joiner.set_limit(max_message_size, rest.payload_size)
  min_size = try @joiner.take_report(rest.payload_size)
  TooLarge { header: @header, min_size }
}

// Reads all of a chunk, and returns what it completed, in order.
pub fn Decoder.feed(edit self, chunk: [u8]) -> List<Event> {
  claim (old self).reads(chunk, outcomes(result), self)
  claim every event in result { @allows(event) }

  var events = List<Event>(), at = 0
  while at < chunk.size {
    // The events so far are just those of the bytes so far.
    invariant (old self).reads(chunk[..at], outcomes(events), self)

    spec before = self
    (used, event) = @feed_until_event(chunk[at..])

    // Reading the earlier bytes and then these is reading all of them.
    proof reads_join(
      old self,
      before,
      self,
      chunk[..at + used],
      at,
      outcomes(events),
      outcome_if_any(event),
    )
    if event is some(found) { events.push(found) }
    at += used
  }

  events
}

// Reads a chunk as far as the byte that completes the first event, and returns that event with the
// number of bytes that it used. If there's no event, it used them all. The others are still yours,
// to pass in again later or to hand to another protocol.
//
// A `too_large` is complete at the end of a header, and the end of the skipped message is no event.
// To stop there, pass this at most what's `needed`, for as long as `finish` fails with `cut_short`.
pub fn Decoder.feed_until_event(edit self, chunk: [u8]) -> (Size, Event?) {
  claim if result.1 is none { result.0 == chunk.size } else { 0 < result.0 <= chunk.size }
  claim if result.1 is some(event) { @allows(event) }

  // The bytes that it used give just this event, and one byte fewer gives none.
  claim (old self).reads(chunk[..result.0], outcome_if_any(result.1), self)
  claim if result.1 is not none { has_no_event((old self).future(chunk[..result.0 - 1])) }

  var at = 0
  while at < chunk.size {
    // The bytes so far have given no event.
    invariant (old self).reads(chunk[..at], [], self)

    spec before = self
    (count, event) = match @phase {
      :in_header => {
        // This may be less than what's needed, since a malformed length gives an event sooner.
        size = min(@format.next_stop(@header) - @header.size, chunk.size - at)
        (size, @accept_header(chunk[at..at + size]))
      }
      :in_payload(rest) => {
        size = Int(min(rest.payload_size, u64(chunk.size - at)))
        (size, @accept_payload(chunk[at..at + size], rest))
      }
      :broken => {
        proof reads_join(old self, self, self, chunk, at, [], [])
        break
      }
    }

    prove has_no_event((old self).future(chunk[..at + count - 1])) by {
      extent_is_kept(@format, before.header, before.header + chunk[at..at + count - 1])
      prove has_no_event(before.future(chunk[at..at + count - 1]))
    }

    proof reads_join(old self, before, self, chunk[..at + count], at, [], outcome_if_any(event))
    at += count
    if event is not none { return (at, event) }
  }

  (chunk.size, none)
}

// The fewest bytes that could complete the header or the frame that's being read. It's safe to wait
// for that many, since they all belong to one message. It's 0 only after a `bad_length`.
//
// The peer chooses this number, so don't allocate a buffer of its size.
pub fn Decoder.needed(self) -> u64 {
  claim @future([]) is [:end(needed, _)] and needed == result

  match @phase {
    :in_header => u64(@format.measure_header(@header) - @header.size)
    :in_payload(rest) => rest.payload_size
    :broken => 0
  }
}

// How many bytes of the stream it's holding. That's never more than the limit plus one header,
// the widest that the layout allows.
pub fn Decoder.buffered(self) -> Int {
  claim result == @header.size + @joiner.payload.size()
  claim result <= @joiner.limit + @format.widest_header_size
  claim if @joiner.progress is :skipping { result <= @format.widest_header_size }

  // It holds nothing unless it's partway through a message that more bytes could complete.
  claim if @future([]) is [:end(_, true) | :end(0, _)] { result == 0 }

  @header.size + @joiner.payload.size()
}

// Call this when the stream ends. It fails unless that was between two messages.
pub fn Decoder.finish(self) fails EndError {
  claim @future([]) is [:end(_, is_clean)] and is_clean == succeeds
  claim if fails error { (error is :bad_length) == (@future([]) is [:end(0, _)]) }

  if @phase is :broken { fail :bad_length }
  if not @header.is_empty() or @joiner.progress is not :between_messages { fail :cut_short }
}

// Takes in more of a header, and starts its frame if that completes it.
fn Decoder.accept_header(edit self, bytes: [u8]) -> Event? {
  require @phase is :in_header, 0 < bytes.size <= @format.widest_header_size - @header.size
  proved require @header.size + bytes.size <= @format.stop(@header)

  claim (old self).reads(bytes, outcome_if_any(result), self)
  claim if result is some(event) { @allows(event) }

  proof extent_is_kept(@format, @header, @header + bytes)
  prove every later: Stream {
    if @format.extent(@header + bytes) == @header.size + bytes.size {
      @format.extent(@header + (bytes + later.bytes)) == @header.size + bytes.size
    }
  } by {
    extent_is_kept(@format, @header + bytes, @header + (bytes + later.bytes))
  }

  _ = extend_within(edit @header, bytes, @format.widest_header_size)
  if @header.size < @format.measure_header(@header) { return none }
  frame = @format.read_header(@header) else {
    @phase = :broken
    @joiner.abandon_message()
    return :bad_length(@header.take())
  }

  @joiner.start_part(frame.payload_size)
  if frame.payload_size == 0 { return @joiner.end_part(@header.take(), frame.is_last) }

  @phase = :in_payload(frame)
  min_size = try @joiner.take_report(frame.payload_size)
  :too_large(TooLarge { header: @header, min_size })
}

// Takes in the first bytes of `rest`, and ends the frame if they're all of it.
fn Decoder.accept_payload(edit self, bytes: [u8], rest: Frame) -> Event? {
  require @phase == :in_payload(rest), 0 < bytes.size <= rest.payload_size

  claim (old self).reads(bytes, outcome_if_any(result), self)
  claim if result is some(event) { @allows(event) }

  @joiner.add(bytes, rest)
  payload_size = rest.payload_size - u64(bytes.size)
  if payload_size > 0 {
    @phase = :in_payload(Frame { ..rest, payload_size })
    return none
  }

  @phase = :in_header
  @joiner.end_part(@header.take(), rest.is_last)
}
