// Where a decoder stands in its stream, in the terms of meaning.stet. None of this is compiled.
//
// A decoder's claims are written with these. Those for a steady limit add up to `receive` in
// proved.stet, which doesn't depend on how a decoder is represented. But the claims about changing
// the limit take this file's word for what a decoder has read so far.
part of framing

// What a decoder has yet to report, if this is the rest of its stream.
pub spec fn Decoder.future(self, stream: [u8]) -> [Outcome] { @future_under(@joiner.limit, stream) }

// The same, if each header from here on were judged by this limit.
pub spec fn Decoder.future_under(self, limit: Int, stream: [u8]) -> [Outcome] {
  match @phase {
    :in_header => read_frames(@format, limit, @so_far(), @header + stream)
    :in_payload(rest) =>
      read_payload(@format, limit, @so_far(), @header, Int(rest.payload_size), rest.is_last, stream)
    :broken => [:end(0, false)]
  }
}

internal const highest_limit = 1 << 56  // The most that a `Size` can be.

pub spec fn Decoder.unlimited_future(self, stream: [u8]) -> [Outcome] {
  @future_under(highest_limit, stream)
}

spec fn Decoder.so_far(self) -> SoFar {
  match @joiner.progress {
    :between_messages => :nothing
    :joining => :joined(@joiner.payload.bytes())
    :skipping => if @joiner.unreported is some(size) { :unreported(size) } else { :dropped }
  }
}

// How much payload the headers so far have announced for the message that it's joining, if any.
pub spec fn Decoder.announced_so_far(self) -> Int {
  :joined(payload) = @so_far() else return 0
  payload.size + (if @phase is :in_payload(rest) { Int(rest.payload_size) } else { 0 })
}

// Whether these bytes give these events, and leave `after` to report the rest, whatever follows.
// If there's no event, nothing has been lost that a higher limit would deliver.
pub spec fn Decoder.reads(self, bytes: [u8], events: [Outcome], after: Decoder) -> Bool {
  opaque

  every later: Stream {
    @future(bytes + later.bytes) == events + after.future(later.bytes)
      and (events.size > 0
        or @unlimited_future(bytes + later.bytes) == after.unlimited_future(later.bytes))
  }
}

// No message is delivered that's over the limit in force, whatever that was when it began.
pub spec fn Decoder.allows(self, event: Event) -> Bool {
  if event is :message(message) { message.payload.size <= @max_message_size() } else { true }
}
