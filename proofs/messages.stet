// Why what holds of one frame holds of a message in any number of parts, as it's wrapped and as
// it's read. Each lemma goes through the parts in turn.
part of framing

// If the bytes before a cut start a message, and those after it go on with it, so do all of them.
proof fn parts_join(
  format: Format,
  wire: [u8],
  payload: [u8],
  options: WrapOptions,
  wire_cut: Int,
  payload_cut: Int,
  is_whole: Bool,
) {
  require 0 <= wire_cut <= wire.size, 0 <= payload_cut <= payload.size
  require payload_cut == 0 or payload_cut < payload.size
  require format.are_full_parts(wire[..wire_cut], payload[..payload_cut], options, false)
  require format.are_full_parts(wire[wire_cut..], payload[payload_cut..], options, is_whole)
  decreases wire_cut

  claim format.are_full_parts(wire, payload, options, is_whole)

  if wire_cut > 0 {
    extent_is_kept(format, wire[..wire_cut], wire)
    size = format.part_size(options)
    end = format.extent(wire) + size
    parts_join(
      format,
      wire[end..],
      payload[size..],
      options,
      wire_cut - end,
      payload_cut - size,
      is_whole,
    )
  }
}

proof fn wrapping_carries(format: Format, wire: [u8], payload: [u8], options: WrapOptions) {
  require format.is_wrapping(wire, payload, options)
  decreases wire.size

  claim format.carries(wire, payload)

  size = format.part_size(options)
  if payload.size > size {
    wrapping_carries(format, wire[format.extent(wire) + size..], payload[size..], options)
  }
}

// `message_is_read`, for the rest of a message whose earlier parts have come to `so_far`.
proof fn rest_is_read(
  format: Format,
  limit: Int,
  so_far: SoFar,
  wire: [u8],
  payload: [u8],
  later: [u8],
) {
  require format.are_parts(wire, payload, true), so_far is not :unreported(_)
  decreases wire.size

  spec all = read_frames(format, limit, so_far, wire + later)
  spec after = read_frames(format, limit, :nothing, later)
  claim if extended(so_far, payload) is :joined(whole) {
    all.size > 0 and reports(all[0], whole, limit) and all[1..] == after
  } else {
    all == after
  }

  extent_is_kept(format, wire, wire + later)
  header = wire[..format.extent(wire)]
  size = format.announced_size(header)
  end = format.extent(wire) + size
  if not format.marks_last_part(header) {
    rest_is_read(format, limit, :dropped, wire[end..], payload[size..], later)
    rest_is_read(
      format,
      limit,
      extended(extended(so_far, []), payload[..size]),
      wire[end..],
      payload[size..],
      later,
    )
  }
}

// `header_is_read`, likewise.
proof fn rest_has_header(
  format: Format,
  limit: Int,
  so_far: SoFar,
  wire: [u8],
  payload: [u8],
  options: WrapOptions,
  later: [u8],
) {
  require format.is_wrapping(wire, payload, options), so_far is :nothing | :joined(_)
  decreases wire.size

  spec all = read_frames(format, limit, so_far, wire + later)
  claim all.size > 0 and comes_with(format, all[0], options.header)

  size = format.part_size(options)
  end = format.extent(wire) + size
  extent_is_kept(format, wire, wire + later)
  if payload.size > size {
    joined = extended(extended(so_far, []), payload[..size])
    rest_has_header(format, limit, joined, wire[end..], payload[size..], options, later)
  }
}

// `unfinished_message_is_awaited`, likewise.
proof fn rest_is_awaited(
  format: Format,
  limit: Int,
  so_far: SoFar,
  wire: [u8],
  payload: [u8],
  arrived: Int,
) {
  require format.are_parts(wire, payload, true), 0 <= arrived < wire.size
  decreases wire.size

  spec all = read_frames(format, limit, so_far, wire[..arrived])
  claim awaits(all, wire.size - arrived, arrived == 0 and so_far is :nothing)
  claim if extended(so_far, payload) is :joined(whole) and whole.size <= limit { has_no_event(all) }

  extent_is_kept(format, wire[..arrived], wire)
  header = wire[..format.extent(wire)]
  size = format.announced_size(header)
  end = format.extent(wire) + size
  if arrived >= end {
    rest_is_awaited(format, limit, :dropped, wire[end..], payload[size..], arrived - end)
    rest_is_awaited(
      format,
      limit,
      extended(extended(so_far, []), payload[..size]),
      wire[end..],
      payload[size..],
      arrived - end,
    )
  }
}
