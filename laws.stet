// Laws about streams, which follow from the definitions of their meaning. In order, they say
// what a sender's message comes to at the receiver, how a header that has partly arrived is read,
// and what a decoder will go on to report. The terms that they use are at the end.
//
// The first two kinds would fail if `read_stream` were a wrong account of the format, which the
// decoder's own claims wouldn't notice.
part of framing

// A message gives exactly one event, and what follows it is read as if the stream began there.
pub proof fn message_is_read(format: Format, limit: Size, wire: [u8], payload: [u8], later: [u8]) {
  require format.carries(wire, payload)

  spec all = read_stream(format, limit, wire + later)
  claim all.size > 0 and reports(all[0], payload, limit)
  claim all[1..] == read_stream(format, limit, later)

  rest_is_read(format, limit, :nothing, wire, payload, later)
}

// The header that comes with a wrapped message's event has the other bits that the sender gave.
pub proof fn header_is_read(
  format: Format,
  limit: Size,
  wire: [u8],
  payload: [u8],
  options: WrapOptions,
  later: [u8],
) {
  require format.is_wrapping(wire, payload, options)

  spec all = read_stream(format, limit, wire + later)
  claim all.size > 0 and comes_with(format, all[0], options.header)

  rest_has_header(format, limit, :nothing, wire, payload, options, later)
}

// While only some of a message has arrived, the decoder needs more, but no more than the rest of
// it. Unless none has arrived, that isn't a clean end. One that's within the limit gives no event
// yet.
pub proof fn unfinished_message_is_awaited(
  format: Format,
  limit: Size,
  wire: [u8],
  payload: [u8],
  arrived: Int,
) {
  require format.carries(wire, payload), 0 <= arrived < wire.size

  spec all = read_stream(format, limit, wire[..arrived])
  claim awaits(all, wire.size - arrived, arrived == 0)
  claim if payload.size <= limit { has_no_event(all) }

  rest_is_awaited(format, limit, :nothing, wire, payload, arrived)
}

// A frame that's a whole message by a layout is one by its format.
pub proof fn frame_is_carried(format: Format, layout: Layout, frame: [u8]) {
  spec end = layout.extent(frame)

  require format.follows(layout), 0 <= end <= frame.size
  require layout.announced_size(frame[..end]) == frame.size - end
  require layout.marks_last_part(frame[..end])

  claim format.carries(frame, frame[end..])

  extent_is_kept(format, frame[..end], frame)
}

// Partway through a header, what's needed is the fewest bytes that could complete it: none of these
// is shorter, and that many zeros do. So a length isn't found malformed later than it could be.
pub proof fn fewest_bytes_are_needed(format: Format, limit: Size, start: [u8], header: [u8]) {
  require start.size < format.extent(start)

  spec needed = format.extent(start) - start.size
  claim read_stream(format, limit, start) == [Outcome.end(needed, start.size == 0)]
  claim if start.is_prefix_of(header) and format.is_header(header) {
    needed <= header.size - start.size
  }

  claim format.is_header(start + repeated_byte(0, needed))

  if start.is_prefix_of(header) { extent_is_kept(format, start, header) }
  zeros_change_nothing(format, start, needed)
}

// Nor is it found malformed too soon. No bytes that follow could have mended it.
pub proof fn malformed_length_is_final(format: Format, limit: Size, start: [u8], later: [u8]) {
  require format.is_malformed(start)

  claim format.is_malformed(start + later)
  claim format.extent(start) <= start.size
    and read_stream(format, limit, start + later)
      == [Outcome.bad_length(start[..format.extent(start)]), :end(0, false)]

  extent_is_kept(format, start, start + later)
  extent_is_kept(format, start[..format.extent(start)], start)
}

// A stream that's cut short stays so until the last of the bytes that are needed, unless an earlier
// one gives an event.
pub proof fn too_few_bytes_are_cut_short(decoder: Decoder, bytes: [u8], arrived: Int) {
  require is_cut_short(decoder.future([])), 0 <= arrived < bytes.size <= decoder.needed()
  require has_no_event(decoder.future(bytes))
    or has_no_event(decoder.future(bytes[..bytes.size - 1]))

  claim is_cut_short(decoder.future(bytes[..arrived]))

  so_far = decoder.header + bytes[..arrived]
  extent_is_kept(decoder.format, decoder.header, so_far)
  extent_is_kept(decoder.format, so_far, decoder.header + bytes)
  extent_is_kept(decoder.format, so_far, decoder.header + bytes[..bytes.size - 1])
}

// All that a limit does to the next message is to have it reported in place of being delivered.
pub proof fn next_message_is_judged(decoder: Decoder, stream: [u8]) {
  spec unlimited = decoder.unlimited_future(stream)
  claim is_judged(decoder.future(stream), unlimited, decoder.max_message_size())
  claim if unlimited is [:message(_, payload), ..] { decoder.announced_so_far() <= payload.size }

  (so_far, rest) = decoder.at_next_header(stream)
  frames_are_judged(decoder.format, decoder.joiner.limit, so_far, rest)
}

// Reading the bytes before a cut, and then those after it, is reading all of them.
pub proof fn reads_join(
  start: Decoder,
  middle: Decoder,
  end: Decoder,
  bytes: [u8],
  cut: Int,
  first: [Outcome],
  second: [Outcome],
) {
  require 0 <= cut <= bytes.size
  require start.reads(bytes[..cut], first, middle), middle.reads(bytes[cut..], second, end)

  claim start.reads(bytes, first + second, end)
}

// Whether this is the right event for a message that was sent.
pub spec fn reports(outcome: Outcome, sent: [u8], limit: Int) -> Bool {
  if sent.size <= limit {
    outcome is :message(_, payload) and payload == sent
  } else {
    outcome is :too_large(_, min_size) and limit < min_size <= sent.size
  }
}

pub spec fn comes_with(format: Format, outcome: Outcome, given: [u8]) -> Bool {
  outcome is :message(header, _) | :too_large(header, _) and format.has_other_bits(header, given)
}

pub spec fn awaits(all: [Outcome], missing: Int, should_be_clean: Bool) -> Bool {
  all.last() is some(:end(needed, is_clean))
    and 0 < needed <= missing
    and is_clean == should_be_clean
}

// Whether a stream with these outcomes stops partway through a message, with no bad length.
pub spec fn is_cut_short(all: [Outcome]) -> Bool {
  all.last() is some(:end(needed, false)) and needed > 0
}

// Whether two readings of a stream need the same bytes and agree on whether the end is clean. If it
// is, the first also has just `extra` more events.
pub spec fn end_alike(one: [Outcome], other: [Outcome], extra: Int) -> Bool {
  one.last() is some(:end(_, is_clean))
    and one.last() == other.last()
    and (not is_clean or one.size == other.size + extra)
}

// Whether a limit has done right by the message that would come first without it.
pub spec fn is_judged(limited: [Outcome], unlimited: [Outcome], limit: Int) -> Bool {
  match unlimited {
    [:message(_, payload), ..] if payload.size <= limit => limited.first() == unlimited.first()
    [:message(_, _) | :too_large(_, _), ..] => limited is [:too_large(_, _), ..]
    else => true
  }
}
