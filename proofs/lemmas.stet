part of framing

// If the bytes before a cut start a message, and those after it go on with it, so do all of them.
proof fn parts_join(
  format: Format,
  wire: [u8],
  payload: [u8],
  wire_cut: Int,
  payload_cut: Int,
  is_whole: Bool,
) {
  require 0 <= wire_cut <= wire.size, 0 <= payload_cut <= payload.size
  require format.are_parts(wire[..wire_cut], payload[..payload_cut], false)
  require format.are_parts(wire[wire_cut..], payload[payload_cut..], is_whole)
  decreases wire_cut

  claim format.are_parts(wire, payload, is_whole)

  if wire_cut > 0 {
    size = format.announced_size(wire[..format.header_size])
    end = format.header_size + size
    parts_join(format, wire[end..], payload[size..], wire_cut - end, payload_cut - size, is_whole)
  }
}

// `message_is_read`, for the rest of a message whose earlier parts have come to `so_far`.
proof fn rest_is_read(
  format: Format,
  limit: Int,
  so_far: SoFar,
  wire: [u8],
  payload: [u8],
  later: [u8],
) {
  require format.are_parts(wire, payload, true)
  decreases wire.size

  spec all = read_frames(format, limit, so_far, wire + later)
  spec after = read_frames(format, limit, :nothing, later)
  claim if extended(so_far, payload) is :joined(whole) {
    all.size > 0 and reports(all[0], whole, limit) and all[1..] == after
  } else {
    all == after
  }

  header = wire[..format.header_size]
  size = format.announced_size(header)
  end = format.header_size + size
  prove (wire + later)[format.header_size..][..size] == payload[..size]
  if not format.marks_last_part(header) {
    rest_is_read(format, limit, :dropped, wire[end..], payload[size..], later)
    rest_is_read(
      format,
      limit,
      extended(extended(so_far, []), payload[..size]),
      wire[end..],
      payload[size..],
      later,
    )
  }
}

// `unfinished_message_is_awaited`, likewise.
proof fn rest_is_awaited(
  format: Format,
  limit: Int,
  so_far: SoFar,
  wire: [u8],
  payload: [u8],
  arrived: Int,
) {
  require format.are_parts(wire, payload, true), 0 <= arrived < wire.size
  decreases wire.size

  spec all = read_frames(format, limit, so_far, wire[..arrived])
  claim awaits(all, wire.size - arrived, arrived == 0 and so_far is :nothing)
  claim if extended(so_far, payload) is :joined(whole) and whole.size <= limit { has_no_event(all) }

  header = wire[..format.header_size]
  size = format.announced_size(header)
  end = format.header_size + size
  if arrived >= end {
    rest_is_awaited(format, limit, :dropped, wire[end..], payload[size..], arrived - end)
    rest_is_awaited(
      format,
      limit,
      extended(extended(so_far, []), payload[..size]),
      wire[end..],
      payload[size..],
      arrived - end,
    )
  }
}

proof fn nothing_is_read(decoder: Decoder) { claim decoder.reads([], [], decoder) }
