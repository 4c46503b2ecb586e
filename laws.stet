// What a sender's message comes to at the receiver. These would fail if `read_stream` were a
// wrong account of the format, which the decoder's own claims wouldn't notice.
part of framing

// A message gives exactly one event, and what follows it is read as if the stream began there.
pub proof fn message_is_read(format: Format, limit: Size, wire: [u8], payload: [u8], later: [u8]) {
  require format.carries(wire, payload)

  spec all = read_stream(format, limit, wire + later)
  claim all.size > 0 and reports(all[0], payload, limit)
  claim all[1..] == read_stream(format, limit, later)

  rest_is_read(format, limit, :nothing, wire, payload, later)
}

// While only some of a message has arrived, the decoder needs more, but no more than the rest of
// it. Unless none has arrived, that isn't a clean end.
pub proof fn unfinished_message_is_awaited(
  format: Format,
  limit: Size,
  wire: [u8],
  payload: [u8],
  arrived: Int,
) {
  require format.carries(wire, payload), 0 <= arrived < wire.size

  claim awaits(read_stream(format, limit, wire[..arrived]), wire.size - arrived, arrived == 0)

  rest_is_awaited(format, limit, :nothing, wire, payload, arrived)
}

// Whether this is the right event for a message that was sent.
pub spec fn reports(outcome: Outcome, sent: [u8], limit: Int) -> Bool {
  if sent.size <= limit {
    outcome is :message(_, payload) and payload == sent
  } else {
    outcome is :too_large(_, min_size) and limit < min_size <= sent.size
  }
}

pub spec fn awaits(all: [Outcome], missing: Int, should_be_clean: Bool) -> Bool {
  all.last() is some(:end(needed, is_clean))
    and 0 < needed <= missing
    and is_clean == should_be_clean
}
